// Each crystal has a square lattice of its own, with its seed at the origin. All of its metal is
// described in whole cells of that lattice, so there is no way to write a step that's askew.

// The right and bottom bounds are just outside the rectangle.
pub data Rect { left: Int, top: Int, right: Int, bottom: Int }

pub fn Rect.around(x: Int, y: Int, reach: Int) -> Rect {
  Rect { left: x - reach, top: y - reach, right: x + reach, bottom: y + reach }
}

pub fn Rect.width(self) -> Int { @right - @left }
pub fn Rect.height(self) -> Int { @bottom - @top }
pub fn Rect.is_empty(self) -> Bool { @right <= @left or @bottom <= @top }

pub fn Rect.area(self) -> Int {
  if @is_empty() { 0 } else { @width() * @height() }
}

pub fn Rect.overlaps(self, other: Rect) -> Bool {
  // They overlap just when the first cell that could be in both of them is in both.
  spec x = max(@left, other.left)
  spec y = max(@top, other.top)
  claim result == (@has(x, y) and other.has(x, y))

  @left < other.right
    and other.left < @right
    and @top < other.bottom
    and other.top < @bottom
    and not @is_empty()
    and not other.is_empty()
}

pub fn Rect.has(self, x: Int, y: Int) -> Bool { @left <= x < @right and @top <= y < @bottom }

pub spec fn Rect.holds(self, other: Rect) -> Bool {
  @left <= other.left and @top <= other.top and other.right <= @right and other.bottom <= @bottom
}

pub type Sign = Int where -1 <= it <= 1

// The way that a piece of a terrace looks out into the melt, along each axis.
pub data Facing { x: Sign = 0, y: Sign = 0 }

// A lower rank is served sooner.
pub table Part | rank: Int | label: Str {
  corner       | 0         | "Corners"
  edge         | 1         | "Edges"
  face         | 2         | "Faces"
}

// A corner meets the melt on two sides and an edge on one. A face only looks up.
pub fn Facing.part(self) -> Part {
  if @x != 0 and @y != 0 { :corner } else if @x != 0 or @y != 0 { :edge } else { :face }
}

claim Facing { x: 1, y: -1 }.part() == :corner and Facing {}.part() == :face
claim Facing { x: -1 }.part() == :edge and Facing { y: 1 }.part() == :edge
claim Part.corner.rank < Part.edge.rank < Part.face.rank

// The sides are in clockwise order, with y running down.
pub table Side | x: Sign | y: Sign {
  north        | 0       | -1
  east         | 1       | 0
  south        | 0       | 1
  west         | -1      | 0
}

pub fn Side.turned(self, quarters: Int) -> Side { Side.all[(Int(self) + quarters).floor_mod(4)] }
pub fn Side.is_beside(self, other: Side) -> Bool { (@x == 0) != (other.x == 0) }
pub fn Side.facing(self) -> Facing { Facing { x: @x, y: @y } }

// The corner where this side meets a neighboring one.
pub fn Side.corner_with(self, other: Side) -> Facing {
  if @x == 0 { Facing { x: other.x, y: @y } } else { Facing { x: @x, y: other.y } }
}

// Moves one side outward, or inward by a negative number of cells.
pub fn Rect.pushed(self, side: Side, cells: Int) -> Rect {
  match side {
    :north => Rect { ..self, top: @top - cells }
    :east => Rect { ..self, right: @right + cells }
    :south => Rect { ..self, bottom: @bottom + cells }
    :west => Rect { ..self, left: @left - cells }
  }
}

pub fn Rect.grown(self, cells: Int) -> Rect {
  Rect { left: @left - cells, top: @top - cells, right: @right + cells, bottom: @bottom + cells }
}

// The smallest rectangle that holds both.
pub fn Rect.joined(self, other: Rect) -> Rect {
  Rect {
    left: min(@left, other.left),
    top: min(@top, other.top),
    right: max(@right, other.right),
    bottom: max(@bottom, other.bottom),
  }
}

// How far it is from this side to the opposite one.
pub fn Rect.depth_from(self, side: Side) -> Int {
  if side.x == 0 { @height() } else { @width() }
}

// The part of the rectangle that's within so many cells of one side.
pub fn Rect.strip(self, side: Side, cells: Int) -> Rect {
  @pushed(side.turned(2), min(cells - @depth_from(side), 0))
}
