const square_on: Placement = Placement { origin: Vec2.zero(), axis: vec2(1, 0) }

// Crystal 0 stands in the middle, and crystal 1 has posts to its east, its west and its south.
fn with_posts() -> Territory {
  var territory = Territory()
  territory.occupy(square_on, Rect.around(0, 0, 4), Owner { crystal: 0, level: 4 })
  for (x, y) in [(10, 0), (16, 0), (-14, 0), (0, 8)] {
    territory.occupy(square_on, Rect.around(x, y, 2), Owner { crystal: 1, level: 4 })
  }

  territory
}

test "each end of a strip stops one cell into the nearest metal of another crystal" {
  across = Rect { left: -20, top: -1, right: 20, bottom: 1 }
  expect with_posts().trim(square_on, across, 0) == Rect { ..across, left: -13, right: 9 }
  down = Rect { left: -1, top: -20, right: 1, bottom: 20 }
  expect with_posts().trim(square_on, down, 0) == Rect { ..down, bottom: 7 }
}

test "a strip that meets no other crystal is left whole" {
  short = Rect { left: -12, top: -1, right: 8, bottom: 1 }
  expect with_posts().trim(square_on, short, 0) == short
}
