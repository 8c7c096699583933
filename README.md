# Bismuth Staircases

This is a web page for growing bismuth crystals, made for people who love their sunken steps and rainbow skin. You look down into a pot of molten bismuth, drop seeds and set the cooling. When a crystal's edges outrun its faces, it becomes a hollow square staircase. When you lift it out, the air colors each terrace by the heat that it has left, and it goes on your shelf.

## Your first crystal

You need Stet, and a browser with WebGPU. Run this in the project's folder, and open http://127.0.0.1:8080.

    stet run

On a first visit, there are four samples on the shelf, and an attendant is working the pot.

1. Press **Start afresh**, and then **Melt everything**. The shelf and the pot are now empty, and the melt reads 15,000 g.
2. Press **Drop a seed**, and watch it grow for ten seconds.
3. Press **Lift**. The crystal rises, takes on its colors and goes to the first niche. Its label reads something like "No. 1 · 112 g", since no two grow alike.
4. Click it on the shelf, press **Keep**, and then press **Put back**. Its label now has a star.
5. Reload the page. No. 1 is still there, and still kept.

### What else you can do

- **Drop a seed where you like** by touching the melt. One that lands under an overhang drifts to the nearest open melt.
- **Set the cooling.** Slow cooling fills the faces and raises stepped pyramids. Fast cooling, which is 50 and up, leaves nested rims and square spirals, whose corners bud into new staircases. In a crowded or low pot, they race ahead of their edges.
- **Lift any cluster** by touching it. Point at it first to see the colors that you'd get. The Lift button takes the heaviest.
- **Look at a specimen** by touching it on the shelf. The pointer turns and tips it, and its card lets you keep it, melt it down, or download it for anyone to load with "Add a specimen".
- **Just watch.** The attendant works the pot until you do, and "Tend it for me" brings it back.
- **Use the keyboard.** S drops a seed, L lifts, U undoes a melt, and Escape puts a specimen back. If you Tab to the picture, the arrow keys point and Enter touches.

## The rules

A *step* is one block of frozen metal, and a *site* is a place where one could freeze. A *specimen* is a cluster that has been lifted, and it stands in one of the shelf's nine *niches*. Distances in the pot are in *cells*, and a seed is four cells wide. The pot moves on by twenty *ticks* a second.

### Metal and growth

- **The melt and all the crystals always come to 15 kg.** The melt is never negative, a crystal's metal is the volume of its steps, and each crystal is either in the pot or in one niche. The two figures in the bar add up exactly, though each label is rounded up by itself.
- **Every step rests on earlier metal, and keeps to its crystal's axes.** Each step after the first sits directly on an earlier one, by at least one cell. No two steps of a crystal share any space, and growing never changes a frozen step. A crystal stays inside the pot, never moves or turns there, and keeps its angle as it's lifted.
- **A corner reaches two sides of its terrace, an edge one, and a face none.** That goes by the terrace as it was planned, so the end of a rim that a neighbor has cut counts as an edge, and so does the tip of a spiral's bar.
- **When metal runs short, corners are served before edges, and edges before faces.** That holds across all crystals, among the sites that ask in one tick, and a site that went short isn't overtaken in the next. At fast cooling, every corner and edge that's ready asks. Only a small ration of the melt reaches the crystals in each tick, so metal can run short in a pot that's nearly full.
- **The three shares in the bar total exactly 100, or are all 0.** They show where metal has frozen lately, with older steps counting for less. They all read 0% within 30 seconds of the last step.

### Neighbors

- **Crystals that meet are locked, and are lifted together.** They meet if they share any space, or if one lies less than five terraces over the other. A crystal also locks to a neighbor that it grows up to, within five terraces of its own height. Nothing else locks them, and a cluster never splits.
- **Whichever crystal reaches a place first has it at every height.** So a seed notches a rim that passes far above it, and the notch stays when the seed is lifted. Neighbors do bite a little way into each other, and the shared space counts toward both weights.

### Color

- **Each terrace is colored by the heat that it had left when it was lifted.** An older step gets a thinner film, so the newest turn green, violet and rose, older ones gold and blue, and cold ones purple or amber. A specimen stops growing as it's lifted, and its colors don't change on the shelf.

### The shelf

- **A lift takes an empty niche, or else melts the oldest specimen that isn't kept.** It's refused only when all nine are kept.
- **Only you can melt a kept specimen.** "Melt down" asks first, naming it, while one that isn't kept melts at once. "Start afresh" also asks first, and then melts everything. S, L and U do nothing while the page is asking.
- **The attendant spares what you're keeping.** When less than a fifth of the metal is molten, it melts the heaviest specimen that isn't kept. It melts nothing while it's switched off, or while you're looking at a specimen.
- **You're told when you melt a specimen,** with its label's number and weight, as in "No. 3 (1,496 g) was melted down" or "No. 1 (111 g) was melted to make room". Only your next melt pushes that message out. The attendant's melts are silent, and can't be undone.

### Undo

- **Undo is offered for your latest melt, for as long as its message shows.** That's 30 seconds. The message stays while the pointer or the keyboard's focus is on it, and the 30 seconds start again when that leaves. The offer ends sooner if you dismiss it, start afresh or reload, or if another tab takes the pot.
- **Undo brings a specimen back as it was, and only once.** It has the same steps, angles, colors, number and Keep mark, and it's in its niche at once. It returns to its own niche if that's empty, or else to the first empty one. On a full shelf it returns to its own, where the newcomer is melted to make room and can be brought back in turn.
- **Undo melts nothing else, and makes no metal,** so it has [two refusals](#limits). The page says which it was, and the 30 seconds start again. When it works, it puts back any specimen that you're looking at, switches the attendant off, and uses up no number.
- **Its button still works while the page is asking a question.** If that question was "Melt down", it just goes, and its specimen stays kept.

### Presses

- **One tap, double click or pinch never melts more than one specimen,** and any that it melts is named in a message with Undo. The exception is the yes to "Start afresh".
- **A press acts only on what was under it when it landed,** however long it's held. So a message that comes up under a finger isn't pressed as the finger leaves. Holding S, L, U or Enter counts as one press.
- **A double click on the picture counts once.** A touch, by pointer or Enter, is ignored if it's within both half a second and 10 cells of the last one that dropped a seed, lifted a cluster, put a specimen back or was refused with a message.
- **So does a double click on Lift, on Undo, or on a button that goes away.** A click or tap is ignored if it lands within both half a second and 10 pixels of where and when the last one that pressed a button was let go, and that button was Lift or Undo, or has since gone or been covered. A touch on the picture that melts a specimen is treated as a press of Lift. Otherwise the buttons, which include the niches, count every press, and so do the keys.
- **A press that's ignored changes nothing.** It doesn't switch the attendant off, or restart the half second.
- **A pinch counts as its first finger.** A finger that lands on the picture while another is on it does nothing, and doesn't even point. The shelf and the card are part of the picture, and the bar isn't. Once all the fingers are up, or the browser has cancelled them, the next touch counts as usual.
- **A touch doesn't go through a specimen.** Until one reaches its niche, after a lift or a look, touching it does nothing and pointing at it previews nothing. The pot around it still works. Touching one that you're looking at puts it back, and one that's melting stops no touch.

### Saving

- **The shelf comes back as it was.** The browser saves each specimen with its niche, number, Keep mark, steps, angles and colors, along with the cooling, "Tend it for me" and the last number that was given out. A change to the shelf is saved at once, and any other within a second. The pot comes back empty, so the melt is 15 kg less the shelf.
- **A save is whole, or it isn't used.** If the browser won't save, the page says so once a visit and keeps trying, and the last good save stays. If a save is unreadable or breaks a rule, the page says so and opens as on a first visit. Both messages stay until they're dismissed. A save's specimens must be as sound as a file's, have different numbers from 1 to the last one, and weigh no more than 15 kg together.
- **The tab opened last has the pot,** and a reload counts as opening it. Any other tab stops, even in a browser that won't save, and any question that it was asking goes. "Use it here" brings back the latest save. While the browser keeps its saves, no reload or second tab loses a kept specimen.

### Specimen files

- **A specimen from a file is cast from your own melt.** It arrives at once and kept, in the first empty niche, with the next number and the file's steps, angles and times. That melts nothing, puts back any specimen that you're looking at, and switches the attendant off. "Download" changes nothing.
- **A file is refused if it isn't sound, or else if the shelf is full, or else if the melt has too little metal.** The page says which, and nothing changes.
- **A sound file keeps this world's rules.** It has a crystal, and each crystal starts with a seed. Each later step sits right on top of the highest earlier metal beneath it, so no two share space, and none is tucked under an overhang. A crystal's steps froze in order and none after the lift, no lattice is stretched, and all of the metal is within the pot's radius. No step's base or thickness is more than all 15 kg could reach. A file gives no weight, since that's always the volume of its steps.

### The screen

- **The page fits a phone.** From 320 × 568 up, either way round, every control and reading is on screen, and sideways the picture gets at least 60% of the height. An upright window up to 450 pixels wide always has the shelf under the pot.
- **Every label can be read.** In those same windows, each label is whole and keeps to its own niche, in type of at least 9 pixels. If it's too long for one line, its weight takes a second.
- **Messages lie over the pot,** with the one that has Undo on top, so that it leaves the shelf and the bar uncovered.
- **A specimen that you're looking at stays clear of its card,** until you tip it. It moves up and shrinks as far as it must.

## What's proved

`stet prove` shows that these hold for every input, in the world behind the page.

- **Metal.** The whole of the 15 kg rule is proved, apart from the labels' rounding. So is that the shares total 100 or 0, each within a point of its tally.
- **Steps.** Each rests on an earlier one, shares no space within its crystal and never changes. No tick, seed or lift moves or turns a crystal in the pot, and there's no way to write a step that's askew. Each piece of a rim, bar or floor is rightly called a corner, edge or face, for any outline that's wider than its bars.
- **Shortages.** The order of serving holds within a tick, and at fast cooling every ready corner and edge asks. Crystals gain just the sites that were served, and a site is only turned away for good if it's buried or has nothing beneath it. Nothing goes short unless the rest of the ration couldn't fill a waiting site from the ground up.
- **Clusters.** Crystals that meet are in one cluster, no tick splits it, and a lift shelves all of it and nothing else.
- **Heat.** The pot's clock moves on at every tick. It stamps each step as it freezes, and each specimen as it's lifted, which ends its growth.
- **The shelf.** A lift takes its niche by the rule, melts at most one specimen, and is only refused when all nine are kept. A kept specimen outlasts any lift, Undo, other melt or attendant, step for step. The attendant melts nothing while it's off or you're looking at a specimen. No number is on the shelf twice, or both there and on offer.
- **Undo.** Just your latest melt is remembered, whatever the attendant does, and none is after a reload. Undo does what its rules say to the shelf, the look, the attendant and the numbers. It's refused for just its two reasons, and nothing changes then, or if there's no melt to undo.
- **Saving.** Just the things in the rule are taken from the world. They're restored, with the right melt, just when their numbers and weight are allowed. A tab that knows it has stopped saves nothing.
- **Files.** Whatever is read is sound, and has the steps, angles and times that were written. A sound specimen is added as its rule says, taking exactly its metal, or else refused for just those reasons with nothing changed.

The proofs take on trust the floating-point sums that find one crystal's step in another's lattice, and a file's radius and stretch. A few conditions that only a bug could break are checked on every call instead, such as that a lifted crystal is in the pot, and that melting the newcomer frees enough metal for an Undo. The proofs say nothing of a call that fails one.

## What's only tested

`stet test` checks everything else. It takes over twenty minutes, since the page's tests draw in Chromium on a software GPU.

- **Growth.** The shapes and outlines that each cooling makes are only tested, as are the ration's size, which sites are ready, that only a neighbor stops one from asking, that none is overtaken in the next tick, and that crystals stay inside the pot.
- **Neighbors.** It's only tested that a crystal stops at its neighbor, how far it bites, that it locks to one that it grows up to, and that nothing else locks them.
- **The picture.** All that's drawn is only tested, including its axes, angles and colors. Each step is drawn with its own heat, give or take 2% of a fresh step's.
- **The page.** Its buttons, keys, questions, messages and readings are only tested. So are the shares' tallies, the attendant's choices, and when the offer of Undo ends.
- **Presses.** These rules are all only tested, with emulated fingers, including that one gesture makes only one lift or Undo.
- **Saves and files.** JSON, the browser's storage and the timing of saves are only tested. So is that whatever you grow is sound, and that a tab learns in time that it has stopped, and then changes nothing.
- **The screen.** The layout is tested at eight phones' sizes, and labels as long as "No. 10000 · 10,000 g" at over a hundred sizes.

## Limits

- **Undo is refused if the newcomer that it would melt is kept.** You can let it go and try once more.
- **Undo is also refused if the melt has too little metal,** even with the newcomer's. Nothing holds the metal back for you, so in a dry pot with crystals growing, a melt can be final within a second.
- **A damaged save is lost whole,** even if only one specimen in it is damaged. The first visit's samples are saved over it.
- **While the browser isn't saving, opening a second tab loses whatever is unsaved.** The first tab stops, and "Use it here" goes back to the last good save.
- **A browser that's killed can lose its last minute of saves.** Only a download is safe from that.
- **A file that's too big to save is still added,** and stops all saving for as long as its specimen is on the shelf. The densest shelf that we could grow has 76,000 steps, takes 1.9 of the 5 MB that a browser allows, and needs under a tenth of a second for an Undo and its save.
- **A finger can't turn a specimen** by dragging it, since a touch puts it back.
- **Nothing compares one of a file's crystals with another.** They needn't meet, and two may fill the same space, which then weighs double.
- **The order of serving has two exceptions.** Below a cooling of 50, a corner that's ready may sit out a tick while an edge is fed. A new seed never waits its turn.
- **Locked crystals needn't touch.** In about a third of crowded pots, a crystal is lifted with a cluster that it doesn't touch.
- **Close seeds can share a lot of metal.** Two that are 24 cells apart share under 3% of the lighter crystal, at any cooling. With a dozen in a square 120 cells wide, no bite is over 8 cells thick, and together they come to under 2% of the crystals. But in a tight knot it has reached 9% of the metal, and over half of one stunted crystal.
- **A label may take a third line** if it's longer than those that were tested, or in a wider typeface.
- **It hasn't been tried on a real GPU or a real phone.**

## The code

It's all in site/src.

- **rules/** has the pot and the shelf without their picture. Start with crystal.stet and ledger.stet, and then read locking.stet and pot.stet. A hopper only proposes where metal might freeze, and the ledger decides, so you can change how hoppers grow without touching its proofs. A mold is a specimen apart from any pot, a holding adds its number and mark, and a collection is all that outlasts a visit.
- **world.stet** joins the pot and the shelf, and has the claims about keeping, melting and Undo. opening.stet grows a first visit's world.
- **scene/** and picture.stet draw it, and scene/scenery.stet keeps what's animated. Everything is a flat quad, painted from the lowest level up. It looks deep because each level is shifted a little from the last.
- **session.stet** holds the page's one world, and makes every change to it. app.stet, controls.stet and labels.stet have the views.
- **gesture.stet** decides whether a press counts. aiming.stet knows where you're pointing, and pointer.stet finds what's there.
- **questions.stet, undo.stet, sharing.stet and saving.stet** have the two questions, the offer of Undo, downloading and adding, and saving. wording.stet words the weights, melts and refusals.
- **specimen_file.stet and save_file.stet** are the two formats, whose types are recorded in saved/. vault.stet has the browser's storage, and decides which tab has the pot.

Each .tests file is named for its module or its subject, and `stet test site/src/undo.tests` runs just one. Their shared helpers are in page_helpers.tests, world_helpers.tests and rules/grid.tests. Some things look like copies because they check the code, and must stay apart from it: the spec functions, `PlainShelf`, rules/survey.tests, and the tests' own geometry and wording.

The page uses Stet's look, icons, dialog, toasts, shortcuts and the file button from uploads. The specimen's card isn't a dialog, because a modal one would cut the pointer off from the picture and the shelf. extra/zoomable and extra/sortable are left out because they move markup, and the specimens are drawn on the one canvas. extra/undo is left out because it takes a whole document back to an earlier value, and here the pot goes on growing. The page uses `Storage` and not `storage.slot`, which keeps every tab's value the same, where here one tab has the pot.
