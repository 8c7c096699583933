# Bismuth Staircases

You look down into a pot of molten bismuth. Crystals grow in it from their corners, and when their edges outrun their faces they become hollow square staircases. Lift one out, and the air colors each terrace by the heat that it has left. It's written in Stet, and needs a browser with WebGPU.

    stet run     # serves it at http://127.0.0.1:8080
    stet prove   # proves the claims
    stet test    # takes about twenty minutes, since the page's tests draw in software

## What you can do

- **Drop a seed** by touching the melt, or with S. One that lands under an overhang drifts to the nearest open melt. Seeds that are close together lock into one cluster.
- **Set the cooling.** Slow cooling fills the faces and raises stepped pyramids. Fast cooling leaves nested rims and square spirals, whose corners bud into new staircases. Crowd a fast pot, or let it run low, and the corners race ahead of their edges.
- **Lift a cluster** by touching it, or lift the heaviest with L. Its newest steps turn green, violet and rose, older ones gold and blue, and cold ones purple or amber. Point at it first to see what you'd get.
- **Look at a specimen** by touching it on the shelf. The pointer turns and tips it, but a finger can't turn it by dragging, since a touch puts it back. You can melt it down, or keep it: a full shelf makes room by melting the oldest specimen that isn't kept.
- **Undo a melt** with the button on its message, or with U, within 30 seconds, if the melt still has enough metal.
- **Give a specimen away** with "Download" on its card, and cast one from anyone's file with "Add a specimen".
- **Just watch.** An attendant works the pot until you do. "Tend it for me" brings it back. When less than a fifth of the metal is molten, it melts the heaviest specimen that isn't kept.
- **Use the keyboard.** Tab to the picture, and the arrow keys move the pointer, and Enter touches. Holding S, L, U or Enter counts as one press.

Your shelf is saved in the browser, so it's there when you come back. Crystals left in the pot melt back.

## The rules

**The melt and all the crystals always come to 15 kg.** This is proved, as is that the melt is never negative, that a crystal's metal is the volume of its steps, and that each crystal is either in the pot or in one niche of the shelf. The two figures in grams are proved to add up too, though each specimen's label is rounded up by itself. That the page shows them, and draws all of the metal, is only tested.

**Every step rests on earlier metal.** It's proved that each step after a crystal's first sits directly on top of an earlier one, by at least one cell, that no two steps of a crystal share any space, and that growing never changes a step that has frozen. That crystals stay inside the pot is only tested.

**Every step keeps to its crystal's axes.** A step is a rectangle of whole cells in its crystal's own lattice, so there's no way to write one that's askew. It's proved that no tick, seed or lift moves or turns a crystal that's in the pot. That it keeps its angle as it's lifted, and is drawn along those axes, is only tested.

**When metal runs short, corners are served before edges, and edges before faces.** It's proved that, among the sites that ask for metal in one tick, no edge freezes if a corner goes short, and no face if either does. That holds across all crystals, at any cooling. At a cooling of 50 or more, it's proved that each staircase asks for every corner and edge that's ready. It's also proved that crystals gain just the sites that were served, and that a site that asks is only turned away for good if it's buried or has nothing beneath it.

Only a small ration of the melt reaches the crystals in each tick, so metal can run short in a pot that's nearly full. It's proved that nothing goes short unless the rest of that ration couldn't fill one of the waiting sites from the ground up. These are only tested: the size of the ration, which sites are ready, that only a neighbor stops a site's request from being heard, and that a site that went short isn't overtaken in the next tick.

The order of serving has limits. Fast cooling means 50 and up, and below that a corner that's ready may sit out a tick while an edge is fed. A new seed never waits its turn.

**A corner reaches two sides of its terrace, an edge one, and a face none.** That goes by the terrace as it was planned, so the end of a rim that a neighbor has cut is served as an edge, and so is the tip of a spiral's bar. It's proved of each piece of a rim, of a spiral's bar and of a floor, for any outline that's wider than its bars. That hoppers give those the right outlines is only tested, in rims, spirals, buds and crowns.

**Crystals that meet are locked, and are lifted together.** They meet if they share any space, or if one lies less than five terraces over the other. So they needn't touch, and in about a third of crowded pots a crystal is lifted with a cluster that it doesn't. It's proved that they're in one cluster, that no tick splits a cluster, and that a lift shelves the whole cluster and nothing else. The proof takes on trust the floating-point sums that find one crystal's step in another's lattice, which are only tested. A crystal also locks to a neighbor that it really grows up to, within five terraces of its own height. That's only tested, and so is that nothing else locks them, which is checked at every tick of drawn pots.

**Neighbors bite a little way into each other, and shared space counts toward both weights.** How far is only tested. Two seeds that are 24 cells apart share under 3% of the lighter crystal, from the slowest cooling to the fastest. With a dozen seeds in a square 120 cells wide, no bite is over 8 cells thick, and together they come to under 2% of the crystals. Closer seeds can share far more: in a tight knot it has reached 9% of the metal, and over half of one stunted crystal.

**Whichever crystal reaches a place first has it at every height.** Apart from those bites, crystals don't grow over or under each other. So a seed notches a rim that passes far above it, and the notch stays when the seed is lifted. That a crystal stops at its neighbor is only tested.

**Each terrace is colored by the heat that it had left when it was lifted.** It's proved that each step is stamped with the pot's clock as it freezes, that the clock moves on at every tick, that a specimen is stamped as it's lifted, and that it then stops growing. The picture is only tested: each step is drawn with its own heat, give or take 2% of a fresh step's, an older step gets a thinner film, the films have the colors given above, and the heat that colors a specimen doesn't change on the shelf.

**The three shares total exactly 100, or are all 0.** They show where metal has frozen lately, with older steps counting for less, and all read 0% within 30 seconds of the last step. The total is proved, as is that the rounding leaves each less than a point from its share of the tallies. That the tallies follow the metal, when they go to 0, and that the page shows them are only tested.

**One tap, double click or pinch never melts more than one specimen,** and any that it melts is named in a message with Undo. The exception is the yes to "Start afresh", which melts everything. That one lift or Undo melts at most one is proved, but that a gesture makes only one of them rests on the next four rules, which are only tested, with emulated fingers.

**A press acts only on what was under it when it landed,** however long it's held. So a message that comes up under a finger isn't pressed as the finger leaves. This is only tested.

**A double click on the picture counts once.** A touch on the picture, by pointer or Enter, is ignored if it's within both half a second and 10 cells of the last touch that did something: one that dropped a seed, lifted a cluster, put a specimen back or was refused with a message. A touch that's ignored changes nothing, not even "Tend it for me". This is only tested.

**So does a double click on Lift, on Undo, or on a button that goes away.** A click or tap is ignored if it lands within both half a second and 10 pixels of where and when the last one that pressed a button was let go, and that button was Lift or Undo, or has since gone or been covered. It changes nothing, and doesn't restart the half second. A touch on the picture that melts a specimen is treated as a press of Lift, so a double click there can't press the message that comes up, or lift a second cluster. Otherwise the buttons, which include the niches, count every press, and so do the keys. This is only tested.

**A pinch counts as its first finger.** A finger that lands on the picture while another is on it does nothing, and doesn't even point. The shelf and the card are part of the picture, and the bar isn't. Once all are up, or the browser has cancelled them, the next touch counts as usual. This is only tested.

**A touch doesn't go through a specimen.** Until one reaches its niche, after a lift or a look, touching it does nothing and pointing at it previews nothing. The pot around it still works. Touching one that you're looking at puts it back, and one that's melting stops no touch. This is only tested.

**Only you can melt a kept specimen.** "Melt down" asks first, naming it, and only a yes lets it go. One that isn't kept melts at once. It's proved that a specimen stays on the shelf, step for step, for as long as it's kept, through any lift, any Undo, the melting of another and anything that the attendant does, and that the attendant melts nothing while it's switched off or you're looking at a specimen. A lift is proved to take an empty niche, or else that of the specimen that was lifted longest ago and isn't kept, and only to be refused when all nine are kept. That the page's buttons do what they say is only tested, including that "Melt down" asks first, as does "Start afresh", which melts everything.

**You're told when you melt a specimen,** with its label's number and weight: "No. 3 (1,496 g) was melted down", or "No. 1 (111 g) was melted to make room". Only your next melt pushes that message out, and the attendant stays silent. It's proved that a lift melts at most one specimen, and that the message is given that one to name. That the message appears, has the label's weight and stays on screen is only tested.

**Undo is offered for your latest melt, for as long as its message shows.** That's 30 seconds. It stays while the pointer or the keyboard's focus is on it, and the 30 seconds start again when that leaves. The offer ends sooner if you dismiss it, start afresh or reload, or another tab takes the pot. It's proved that each melt of yours, by choice or by a lift, is remembered in place of the last, that the attendant can't change which one is remembered, and that none is after a reload. When the offer ends, the message and the U key are only tested. Like the other keys, U does nothing while the page is asking a question, though the button still works. If that question was "Melt down", it just goes, and its specimen stays kept. All messages lie over the pot, with this one on top, and it's tested at eight phones' sizes that it leaves the shelf and the bar uncovered.

**Undo brings a specimen back as it was, and only once.** It's proved that it has the steps, angles, times, number and Keep mark that it had before you melted it, and that no number is ever on the shelf twice, or both on the shelf and on offer. It's proved that it returns to its own niche if that's empty, or else to the first empty one. On a full shelf it returns to its own, where the newcomer is melted to make room and can be brought back in turn. It's also proved that Undo melts nothing else, puts back any that you're looking at, switches the attendant off, leaves the count of lifts alone, and changes nothing if there's no melt to undo. That it's drawn in its niche at once, in the same colors, and is saved, is only tested. On the densest shelf, an Undo and its save take under a tenth of a second.

**Undo never melts a kept specimen, or makes metal, so it can be refused.** That happens when the newcomer that it would melt is kept, or when the melt has too little metal for the specimen, even with the newcomer's. Nothing holds that metal back for you: in a dry pot with crystals growing, a melt can be final within a second. It's proved that Undo is refused for just those two reasons, and that nothing then changes. The page says which it was, and the offer starts its 30 seconds again, so you can let the newcomer go and try once more. That's only tested. That melting the newcomer really frees enough metal is checked on every call.

**The shelf comes back as it was.** Each specimen is saved with its niche, its number, its Keep mark, and its steps, angles and colors, along with the cooling, "Tend it for me" and the count of lifts. The pot comes back empty, and the melt is 15 kg less the shelf. It's proved that just those things are taken from the world to be saved, and that a world restored from them has them all, with that melt. That they get into the browser and back is only tested: a change to the shelf is saved at once, and any other within a second. So is that the same steps, angles and times are drawn in the same colors. The densest shelf that we could grow has 76,000 steps, and takes 1.9 of the 5 MB that a browser allows.

**A save is whole, or it isn't used.** If the browser won't save, the page says so once a visit, carries on, and keeps trying, and the last good save stays. A file that's too big for the browser to save is still added, and stops all saving for as long as its specimen is on the shelf. If what's saved is unreadable or breaks a rule, the page says so and opens as on a first visit, which replaces that save. Both messages stay until they're dismissed. It's proved that a collection is restored just when its numbers all differ, none is beyond the count of lifts or below 1, and it weighs no more than 15 kg. Its specimens are checked as a file's are. The rest is only tested, including that every shelf you can make passes those checks.

**The tab opened last has the pot.** A reload counts as opening it. Any other stops, even in a browser that won't save, and any question that it was asking goes. "Use it here" brings back the latest save. It's proved that a tab that knows it has stopped saves nothing. That it finds out before it saves, that it changes nothing, and that no reload or second tab loses a kept specimen while the browser keeps its saves, are only tested. A browser that's killed can itself lose its last minute of saves.

**A specimen from a file is cast from your own melt.** It's proved that exactly its metal leaves the melt, that it arrives kept, in the first empty niche, with the next number and the steps, angles and times that were read, and that this puts back any that you're looking at, switches the attendant off and melts nothing. It's also proved that a sound specimen is refused just when the shelf is full, or else the melt has too little metal, and that nothing then changes. It's in its niche at once. The messages are only tested, as is that an unsound file is refused first and that "Download" changes nothing.

**A sound file keeps this world's rules.** It has a crystal, and each crystal starts with a seed. Within a crystal, each later step sits right on top of the highest earlier metal beneath it, so no two share space, and none is tucked under an overhang. A crystal's steps froze in order and none after the lift, no lattice is stretched, and all of the metal is within the pot's radius. A file gives no weight, which is always the volume of its steps. It's proved that whatever is read keeps those rules, taking on trust the floating-point sums for the radius and the stretch, and that it has the steps, angles and times of the specimen that was written. The trip through JSON is only tested, as is that every specimen that grows is sound. A step whose base or thickness is more than all 15 kg could reach isn't sound either. Nothing compares one of a file's crystals with another: they needn't meet, and two may fill the same space, which then weighs double.

**It fits a phone.** From 320 × 568 up, either way round, every control and reading is on screen, and sideways the picture gets at least 60% of the height. In any window, a specimen that you're looking at moves up and shrinks as far as it must to stay clear of its card, until you tip it. This is only tested, in Chromium at eight phones' sizes.

**Every label can be read.** In any window from 320 × 568 up, either way round, each label is whole and keeps to its own niche, in type of at least 9 pixels. If it's too long for one line, its weight takes a second. An upright phone always has the shelf under the pot, where the niches are wider. This is only tested, in Chromium at over a hundred sizes, with labels as long as "No. 10000 · 10,000 g". A longer one, or a wider typeface, may take a third line.

A few conditions that only a bug could break are checked as the page runs, such as that a crystal being lifted is in the pot. The proofs say nothing of a call that fails one.

Everything else is only tested, including the shapes that each rate of cooling makes, and the picture. The page's tests run its shaders on a software GPU, and it hasn't been tried on a real one.

## The code

It's all in site/src.

- rules/ is the world without its picture. Start with crystal.stet and ledger.stet, and then locking.stet and pot.stet. A mold is a specimen apart from any pot, and a collection is all that outlasts a visit. A hopper only proposes where metal might freeze, and the ledger decides, so you can change how hoppers grow without touching its proofs. survey.tests measures a pot cell by cell, for the tests.
- scene/ draws it. Everything is a flat quad, painted from the lowest level up. It looks deep because each level is shifted a little from the last.
- world.stet joins the two and has the claims about the shelf and Undo, and picture.stet draws each frame. session.stet holds the page's state, gesture.stet stops the presses that shouldn't count, touch.stet tells a double click, and app.stet, controls.stet and labels.stet have its views.
- specimen_file.stet and save_file.stet are the two formats, whose types are recorded in saved/. vault.stet has the browser's storage, and decides which tab has the pot.

The page uses Stet's look, icons, dialog, toasts, shortcuts and the file button from uploads. The specimen's card isn't a dialog, because a modal one would cut the pointer off from the picture and the shelf. extra/zoomable and extra/sortable are left out because they move markup, and the specimens are drawn on the one canvas. extra/undo is left out because it takes a whole document back to an earlier value, and here the pot goes on growing. It uses `Storage` and not `storage.slot`, which keeps every tab's value the same, where here one tab has the pot.
