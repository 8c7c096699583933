import shading { vec2 }
import ../rules/pot { Pot }
import ./slabs { Model }

test "every step is drawn along the axes that its crystal was seeded with" {
  var pot = Pot(each(0..3))
  _ = pot.drop_seed(vec2(-15, 0))
  _ = pot.drop_seed(vec2(15, 0))
  seeded = pot.afloat.values().map(floating => floating.placement.axis)
  expect seeded[0] != seeded[1]
  for _ in 0..500 { _ = pot.tick() }

  // This turns the whole cluster by a right angle.
  pose = Pose {
    pivot: vec2(5, 5),
    center: vec2(300, 200),
    scale: 2,
    angle: 1.5708,
    lean: vec2(0, -0.4),
  }

  for id, floating in pot.afloat {
    var model = Model()
    model.catch_up(pot.ledger.crystal(id), floating.placement)
    for facet in stack(model.slabs).filter(facet => facet.layer == :tread) {
      quad = facet.quad(pose)
      expect (quad.across.normalize_or_zero() - vec2(-seeded[id].y, seeded[id].x)).length() < 0.001
      expect (quad.down.normalize_or_zero() + seeded[id]).length() < 0.001

      // The shader has to find the slab again, to cut it out.
      found = pose.to_lattice(floating.placement, quad.center, facet.slab.top)
      expect (found - facet.slab.middle()).length() < 0.01
    }
  }
}

test "each slab has one tread, and lower treads are painted first" {
  var pot = Pot(1), model = Model()
  id = pot.drop_seed(Vec2.zero()) else panic("the pot is empty")
  for _ in 0..500 { _ = pot.tick() }
  model.catch_up(pot.ledger.crystal(id), pot.afloat.values()[0].placement)

  levels = stack(model.slabs).filter(facet => facet.layer == :tread).map(facet => facet.slab.top)
  expect levels.size == model.slabs.size
  for at in 1..levels.size { expect levels[at - 1] <= levels[at] }
}
