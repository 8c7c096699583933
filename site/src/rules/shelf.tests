test "a full shelf gives up its oldest specimen that isn't being kept" {
  var shelf = Shelf()
  for niche, number in [5, 3, 9, 1, 2, 8, 7, 6, 4] {
    expect shelf.next_niche() == niche
    shelf.put(niche, Specimen { number, crystals: [number], placements: [], lifted_at: 0 })
  }

  expect shelf.next_niche() == 3
  shelf.set_kept(3, true)
  expect shelf.next_niche() == 4
  for niche in 0..niche_count { shelf.set_kept(niche, true) }
  expect shelf.next_niche() is none
  expect shelf.remove(6)?.number == 7
  expect shelf.next_niche() == 6
}
