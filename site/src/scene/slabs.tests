import ../rules/pot { Pot }

test "the slabs that are drawn hold just the crystal's metal, in far fewer pieces" {
  var pot = Pot(each(0..3)), model = Model()
  pot.cooling = each(30, 90)
  id = pot.drop_seed(Vec2.zero()) else panic("the pot is empty")
  for _ in 0..600 {
    _ = pot.tick()
    model.catch_up(pot.ledger.crystal(id), Placement { origin: Vec2.zero(), axis: vec2(1, 0) })
  }

  volume = model.slabs.sum(slab => {
    size = slab.high - slab.low
    (size.x * size.y * (slab.top - slab.base)).to_int_clamped()
  })

  expect volume == pot.ledger.crystal(id).metal
  expect model.slabs.size * 3 < pot.ledger.crystal(id).steps.size * 2
}
