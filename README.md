# Bismuth Staircases

You look down into a pot of molten bismuth. Crystals grow in it from their corners, and when their edges outrun their faces they become hollow square staircases. Lift one out, and the air colors each terrace by the heat that it has left. It's written in Stet, and needs a browser with WebGPU.

    stet run     # serves it at http://127.0.0.1:8080
    stet prove   # proves the claims
    stet test    # takes about ten minutes, since the page's tests draw in software

## What you can do

- **Drop a seed** by touching the melt, or with S. Seeds that are close together lock into one cluster.
- **Set the cooling.** Slow cooling fills the faces and raises stepped pyramids. Fast cooling leaves nested rims and square spirals, whose corners bud into new staircases. Crowd a fast pot, or let it run low, and the corners race ahead of their edges.
- **Lift a cluster** by touching it, or lift the heaviest with L. Its newest steps turn green, violet and rose, older ones gold and blue, and cold ones purple or amber. Point at it first to see what you'd get.
- **Look at a specimen** by touching it on the shelf. The pointer turns and tips it. You can melt it down, or keep it: a full shelf makes room by melting the oldest specimen that isn't kept.
- **Just watch.** An attendant works the pot until you do. "Tend it for me" brings it back.

Nothing is saved, so a reload starts a new pot.

## The rules

**The melt and all the crystals always come to 15 kg.** This is proved, as is that the melt is never negative, that a crystal's metal is the volume of its steps, and that each crystal is either in the pot or in one niche of the shelf. The two figures in grams are proved to add up too. That the page shows them, and draws all of the metal, is only tested.

**Every step rests on earlier metal.** It's proved that each step after a crystal's first sits directly on top of an earlier one, by at least one cell, that no two steps of a crystal share any space, and that growing never changes a step that has frozen. That crystals stay inside the pot is only tested.

**Every step keeps to its crystal's axes.** A step is a rectangle of whole cells in its crystal's own lattice, so there's no way to write one that's askew. It's proved that no tick, seed or lift moves or turns a crystal that's in the pot. That it's drawn along those axes is only tested.

**When metal runs short, corners are served before edges, and edges before faces.** It's proved that, among the sites that ask for metal in one tick, no edge freezes if a corner goes short, and no face if either does. That holds across all crystals, at any cooling. It's also proved that crystals gain just the sites that were served, and that nothing goes short unless what's left couldn't fill one of the waiting sites from the ground up. Which sites ask, how much metal reaches them in a tick, and that one that went short isn't overtaken in the next, are only tested.

**A corner reaches two sides of its terrace, an edge one, and a face none.** That goes by the terrace as it was planned, even if a neighbor cuts it short, and the tip of a spiral's bar counts as an edge. It's proved of each piece of a rim, of a spiral's bar and of a floor, for any outline that's wider than its bars. That hoppers give those the right outlines is only tested, in rims, spirals, buds and crowns.

**Crystals that share any space are locked, and are lifted together.** It's proved that they're in one cluster, that no tick splits a cluster, and that a lift shelves the whole cluster and nothing else. The proof takes on trust the floating-point sums that find one crystal's step in another's lattice, which are only tested. So is the rest: neighbors also lock where they meet within five terraces of each other's height, and far ones stay apart.

**Neighbors only bite a little way into each other.** This is only tested. Two seeds that are 24 cells apart share under 3% of the lighter crystal, from the slowest cooling to the fastest. In crowded pots, no bite is over 8 cells thick, and together they come to under 2% of the crystals. A crystal that's stunted beside a large one can have far more of itself in the bite. Shared space counts toward both crystals' weights.

**Each terrace is colored by the heat that it had left when it was lifted.** It's proved that each step is stamped with the pot's clock as it freezes, that the clock moves on at every tick, that a specimen is stamped as it's lifted, and that it then stops growing. The picture is only tested: each step is drawn with its own heat, give or take 2% of a fresh step's, an older step gets a thinner film, the films have the colors given above, and the heat that colors a specimen doesn't change on the shelf.

**Only you can melt a kept specimen.** It's proved that a kept specimen stays on the shelf, step for step, through any lift and anything that the attendant does, and that the attendant melts nothing while it's switched off or you're looking at a specimen. A lift is proved to take an empty niche, or else the oldest specimen's that isn't kept, and only to be refused when all nine are kept. That the page's buttons do what they say is only tested, including that "Start afresh", which melts everything, asks first.

A few conditions that only a bug could break are checked as the page runs, such as that a crystal being lifted is in the pot. The proofs say nothing of a call that fails one.

Everything else is only tested, including the shapes that each rate of cooling makes, and the picture. The page's tests run its shaders on a software GPU, and it hasn't been tried on a real one.

## The code

It's all in site/src.

- rules/ is the world without its picture. Start with crystal.stet and ledger.stet, and then locking.stet and pot.stet. A hopper only proposes where metal might freeze, and the ledger decides, so you can change how hoppers grow without touching a proof. survey.tests measures a pot cell by cell, for the tests.
- scene/ draws it. Everything is a flat quad, painted from the lowest level up. It looks deep because each level is shifted a little from the last.
- world.stet joins the two and has the claims about the shelf, and picture.stet draws each frame. session.stet holds the page's state, and app.stet, controls.stet and labels.stet have its views.

The page uses Stet's look, icons, dialog, toasts and shortcuts. The specimen's card isn't a dialog, because a modal one would cut the pointer off from the picture and the shelf. extra/zoomable and extra/sortable are left out because they move markup, and the specimens are drawn on the one canvas.
