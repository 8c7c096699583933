// The plans of terraces. A plan is a list of runs, in the order in which they can begin.
import ./crystal { Site, riser }
import ./lattice { Rect, Side }

// Each terrace covers the outermost cell of the one inside it, which is what holds it up.
pub const lap = 1

// A corner, an edge or a face that has yet to freeze. It freezes `stride` cells at a time, starting
// from one of its sides.
pub data Run { rest: Site, from: Side, stride: Int }

pub fn Run.next_site(self) -> Site {
  claim every outline: Rect {
    if is_true_part(self, outline) { faces_truly(result, outline) }
  }

  Site { ..@rest, footprint: @rest.footprint.strip(@from, @stride) }
}

// A face closes in from all around, so its middle is the last part to fill.
pub fn Run.advance(edit self) {
  claim every outline: Rect {
    if is_true_part(old self, outline) { is_true_part(self, outline) }
  }

  @rest.footprint = @rest.footprint.pushed(@from, -@stride)
  if @rest.facing.part() == :face { @from = @from.turned(1) }
}

pub fn Run.is_done(self) -> Bool { @rest.footprint.is_empty() }

// How far a terrace reaches beyond the last one, on each side.
pub data Treads { cells: [Int; 4] }

pub fn Treads.on(self, side: Side) -> Int { @cells[Int(side)] }

pub fn Treads.around(self, outline: Rect) -> Rect {
  var wider = outline
  for side in Side.all { wider = wider.pushed(side, @on(side)) }
  wider
}

// A closed rim just inside `outline`. Its corners come first, and then each edge grows from both
// ends until it meets in the middle.
pub fn rim(outline: Rect, treads: Treads, top: Int) -> List<Run> {
  spec has_hollow = every side: Side { fits(treads.on(side), outline, side) }
  claim if has_hollow {
    every run in result { is_true_part(run, outline) }
  }

  var corners = List<Run>(), edges = List<Run>()
  for side in Side.all {
    (behind, ahead) = (side.turned(-1), side.turned(1))
    bar = outline.strip(side, treads.on(side) + lap)
    corners.push(corner(bar, side, behind, treads.on(behind), top))

    between = bar.pushed(behind, -treads.on(behind) - lap).pushed(ahead, -treads.on(ahead) - lap)
    half = between.depth_from(behind) / 2
    edges.push(edge(between.strip(behind, half), side, behind, top))
    edges.push(edge(between.pushed(behind, -half), side, ahead, top))
  }

  corners + edges
}

pub table Hand     | quarters: Int {
  clockwise        | 1
  counterclockwise | -1
}

// One turn of a spiral around `inside`, which climbs a level at each corner until it reaches `top`.
// It takes up where a turn with the treads `earlier` left off.
pub fn turn(inside: Rect, treads: Treads, earlier: Treads, hand: Hand, top: Int) -> List<Run> {
  var runs = List<Run>(), outline = inside
  for quarter in 0..riser {
    side = Side.north.turned(quarter * hand.quarters)
    behind = side.turned(-hand.quarters)
    tread_behind = if quarter == 0 { earlier.on(behind) } else { treads.on(behind) }
    level = top - riser + quarter + 1

    outline = outline.pushed(side, treads.on(side))
    runs += spiral_bar(outline, side, treads.on(side), behind, tread_behind, level)
  }

  runs
}

// One side of a spiral's outline. It starts with the corner where the spiral turned.
fn spiral_bar(
  outline: Rect,
  side: Side,
  tread: Int,
  behind: Side,
  tread_behind: Int,
  level: Int,
) -> List<Run> {
  require side.is_beside(behind)

  // The edge ends in a tip, which isn't a corner, since the next bar will go around it.
  claim if fits(tread, outline, side) and fits(tread_behind, outline, behind) {
    result is [start, rest] and is_true_part(start, outline) and every wider: Rect {
      if wider == outline.pushed(behind.turned(2), 1) { is_true_part(rest, wider) }
    }
  }

  bar = outline.strip(side, tread + lap)

  // A spiral has only one growing tip, which makes up for that with longer strides.
  [
    corner(bar, side, behind, tread_behind, level),
    Run { ..edge(bar.pushed(behind, -tread_behind - lap), side, behind, level), stride: 4 },
  ]
}

// The flat face that would fill a terrace whose hollow is `hollow`.
pub fn floor(hollow: Rect, top: Int) -> Run {
  claim is_true_part(result, hollow.grown(1))

  Run { rest: Site { footprint: hollow, top }, from: :north, stride: 2 }
}

// A corner freezes all at once.
fn corner(bar: Rect, side: Side, end: Side, tread: Int, top: Int) -> Run {
  rest = Site { footprint: bar.strip(end, tread + lap), top, facing: side.corner_with(end) }
  Run { rest, from: end, stride: tread + lap }
}

fn edge(footprint: Rect, side: Side, from: Side, top: Int) -> Run {
  Run { rest: Site { footprint, top, facing: side.facing() }, from, stride: 2 }
}

// A site lies within the outline, and faces just those sides of it that it reaches. That's two for
// a corner, one for an edge and none for a face.
spec fn faces_truly(site: Site, outline: Rect) -> Bool {
  (rect, facing) = (site.footprint, site.facing)
  rect.is_empty()
    or (is_flush(rect.left - outline.left, facing.x == -1)
      and is_flush(outline.right - rect.right, facing.x == 1)
      and is_flush(rect.top - outline.top, facing.y == -1)
      and is_flush(outline.bottom - rect.bottom, facing.y == 1))
}

spec fn is_flush(gap: Int, is_faced: Bool) -> Bool {
  if is_faced { gap == 0 } else { gap > 0 }
}

// A run's pieces face as it does, since a corner freezes whole and an edge grows along its side.
spec fn is_true_part(run: Run, outline: Rect) -> Bool {
  faces_truly(run.rest, outline) and run.stride > 0 and match run.rest.facing.part() {
    :corner => run.stride >= run.rest.footprint.depth_from(run.from)
    :edge => (run.from.x == 0) != (run.rest.facing.x == 0)
    :face => true
  }
}

// A bar with this tread doesn't reach right across the outline.
spec fn fits(tread: Int, outline: Rect, side: Side) -> Bool {
  0 <= tread and tread + lap < outline.depth_from(side)
}
