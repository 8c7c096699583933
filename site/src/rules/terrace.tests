type Tread = Int where 1 <= it <= 9

const inside: Rect = Rect { left: -3, top: -2, right: 4, bottom: 3 }

fn sites_of(runs: [Run]) -> List<Site> {
  var sites = List<Site>()
  for planned in runs {
    var run = planned
    while not run.is_done() {
      sites.push(run.next_site())
      run.advance()
    }
  }

  sites
}

test "a rim and its floor cover each cell of their outline once" (
  a: Tread,
  b: Tread,
  c: Tread,
  d: Tread,
) {
  treads = Treads { cells: [a, b, c, d] }
  outline = treads.around(inside)
  sites = sites_of(rim(outline, treads, 8) + [floor(inside.grown(-lap), 8)])
  for x in -14..14 {
    for y in -14..14 {
      expect sites.count(site => site.footprint.has(x, y)) == if outline.has(x, y) { 1 } else { 0 }
    }
  }
}

test "a rim begins with its four corners, each of which faces away from the middle" {
  corners = rim(Rect.around(0, 0, 6), Treads { cells: [2; 4] }, 8)[..4].map(run => run.next_site())
  expect corners.map(it => (it.footprint.left, it.footprint.top, it.facing.x, it.facing.y))
    == [(-6, -6, -1, -1), (3, -6, 1, -1), (3, 3, 1, 1), (-6, 3, -1, 1)]
}

test "a spiral is one unbroken path that climbs a level at each right angle" (
  hand: Hand,
  a: Tread,
  b: Tread,
) {
  (first, second) = (Treads { cells: [a, b, b, a] }, Treads { cells: [b, a, a, b] })
  path = sites_of(
    turn(inside, first, first, hand, 8) + turn(first.around(inside), second, first, hand, 12)
  )
  expect path.count(site => site.facing.part() == :corner) == 8
  for at in 1..path.size {
    climb = if path[at].facing.part() == :corner { 1 } else { 0 }
    expect path[at].top == path[at - 1].top + climb
    expect path[at].footprint.grown(1).overlaps(path[at - 1].footprint)
  }
}
