# Bismuth Staircases

A pot of molten bismuth in which crystals grow, written in Stet. SPEC.md has the brief.
