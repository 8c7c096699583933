import ./lattice { Facing, Rect }

// Three sites on a seed, which take 36, 24 and 4 units.
const corner: Site = Site {
  footprint: Rect { left: 1, top: 1, right: 4, bottom: 4 },
  top: 8,
  facing: Facing { x: 1, y: 1 },
}

const edge: Site = Site {
  footprint: Rect { left: 1, top: -1, right: 4, bottom: 1 },
  top: 8,
  facing: Facing { x: 1 },
}

const face: Site = Site { footprint: Rect { left: 0, top: 0, right: 1, bottom: 1 }, top: 8 }

// The corner is asked for last, and by a younger crystal than the others.
fn parts_fed(supply: Size) -> List<Part> {
  var ledger = Ledger()
  older = ledger.seed(0) else panic("the pot is full")
  younger = ledger.seed(0) else panic("the pot is full")
  requests = [
    Request { crystal: older, site: face },
    Request { crystal: older, site: edge },
    Request { crystal: younger, site: corner },
  ]
  ledger.serve(requests, supply, 0).filter(it => it.outcome == :frozen).map(it => it.request.part())
}

test "corners are served first, then edges, then faces" {
  expect parts_fed(64) == [:corner, :edge, :face]
  expect parts_fed(63) == [:corner, :edge]
  expect parts_fed(36) == [:corner]
}

test "a cheap face can't slip in ahead of a corner or an edge that's waiting" {
  expect parts_fed(59) == [:corner]
  expect parts_fed(35) == []
}

test "melting a crystal gives back all that it took" {
  var ledger = Ledger()
  id = ledger.seed(0) else panic("the pot is full")
  _ = ledger.serve([Request { crystal: id, site: corner }], 999, 0)
  expect ledger.melt == total_metal - 64 - 36
  ledger.remelt(id)
  ledger.remelt(id)
  expect ledger.melt == total_metal
}

test "an empty pot has no seed to give" {
  var ledger = Ledger()
  id = ledger.seed(0) else panic("the pot is full")
  tower = Site { ..face, top: 4 + ledger.melt }
  _ = ledger.serve([Request { crystal: id, site: tower }], 2 * total_metal, 0)
  expect ledger.melt == 0
  expect ledger.seed(0) is none
}
