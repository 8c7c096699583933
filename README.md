# Bismuth Staircases

You look down into a pot of molten bismuth. Crystals grow in it from their corners, and when their edges outrun their faces they become hollow square staircases. Lift one out, and the air colors each terrace by the heat that it has left. It's written in Stet, and needs a browser with WebGPU.

    stet run     # serves it at http://127.0.0.1:8080
    stet prove   # proves the claims
    stet test    # takes a few minutes, since the page's tests draw in software

## What you can do

- **Drop a seed** by touching the melt, or with S. Seeds that are close together lock into one cluster.
- **Set the cooling.** Slow cooling fills the faces and raises stepped pyramids. Fast cooling leaves nested rims and square spirals, whose corners bud into new staircases. Crowd a fast pot, or let it run low, and the corners race ahead of their edges.
- **Lift a cluster** by touching it, or lift the heaviest with L. Its newest steps turn green, violet and rose, older ones gold and blue, and cold ones purple or amber. Point at it first to see what you'd get.
- **Look at a specimen** by touching it on the shelf. The pointer turns and tips it. You can melt it down, or keep it: a full shelf makes room by melting the oldest specimen that isn't kept.
- **Just watch.** An attendant works the pot until you do. "Tend it for me" brings it back.

Nothing is saved, so a reload starts a new pot.

## The rules

**The melt and all the crystals always come to 15 kg.** This is proved of the ledger that holds the metal, as is that the melt is never negative, and that a crystal's metal is the volume of its steps. It's only tested that the ledger's crystals are just those in the pot and on the shelf, and that the page's figures add up.

**Every step rests on earlier metal.** It's proved that each step after a crystal's first sits directly on top of an earlier one, by at least one cell, and that no two steps of a crystal share any space. Different crystals bite a little way into each other where they lock. That they stop there, and stay inside the pot, is only tested.

**Every step keeps to its crystal's axes.** A step is a rectangle of whole cells in its crystal's own lattice, so there's no way to write one that's askew. That it's drawn along the axes that its seed was given is only tested.

**When metal runs short, corners are served before edges, and edges before faces.** It's proved that, among the sites that ask for metal in one tick, no edge freezes if a corner goes short, and no face if either does. That holds across all crystals, at any cooling. It's also proved that crystals gain just the sites that were served, and that nothing goes short unless what's left couldn't fill one of the waiting sites from the ground up. Which sites ask, and how much metal reaches them in a tick, is only tested.

**A full shelf never gives up a kept specimen.** The choice of slot is proved. That lifting and the attendant respect it is only tested.

Everything else is only tested, including the shapes that each rate of cooling makes, the colors and the picture. The page's tests run its shaders on a software GPU, and it hasn't been tried on a real one.

## The code

It's all in site/src.

- rules/ is the world without its picture. Start with crystal.stet and ledger.stet, which have most of the proofs. A hopper only proposes where metal might freeze, and the ledger decides, so you can change how crystals grow without touching a proof.
- scene/ draws it. Everything is a flat quad, painted from the lowest level up. It looks deep because each level is shifted a little from the last.
- world.stet joins the two, and picture.stet draws each frame. session.stet holds the page's state, and app.stet, controls.stet and labels.stet have its views.

The page uses Stet's look, icons, dialog, toasts and shortcuts. The specimen's card isn't a dialog, because a modal one would cut the pointer off from the picture and the shelf. extra/zoomable and extra/sortable are left out because they move markup, and the specimens are drawn on the one canvas.
