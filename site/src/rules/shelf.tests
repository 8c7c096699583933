test "a full shelf gives up its oldest specimen that isn't being kept" {
  var shelf = Shelf()
  for slot, number in [5, 3, 9, 1, 2, 8, 7, 6, 4] {
    expect shelf.next_slot() == slot
    shelf.put(slot, Specimen { number, crystals: [number], placements: [], lifted_at: 0 })
  }

  expect shelf.next_slot() == 3
  shelf.set_kept(3, true)
  expect shelf.next_slot() == 4
  for slot in 0..slot_count { shelf.set_kept(slot, true) }
  expect shelf.next_slot() is none
  expect shelf.remove(6)?.number == 7
  expect shelf.next_slot() == 6
}
