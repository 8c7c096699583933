// A crystal's steps, joined into as few slabs as will draw them. An edge freezes in dozens of small
// steps, but it looks like a single bar.
import shading { Vec2, mix, saturate, vec2 }
import ../rules/crystal { Crystal, Step }
import ../rules/mold { Mold }
import ../rules/territory { Placement }
import ./pose { Pose }

// A step's neighbor in its run is never far back in the list.
const search_depth = 80

// A slab's time runs evenly from end to end, which would miscolor an edge that had to wait for
// metal. So a join may only shift a step this far on the pot's clock, which is under 2% of its
// heat.
const most_blur = 500

// A touch may miss a slab by this many cells.
const finger_reach = 1.5

// `low` and `high` are opposite corners in the crystal's lattice. `frozen_at` has the times of the
// slab's low and high ends, in its x and y.
pub data Slab {
  placement: Placement,
  low: Vec2,
  high: Vec2,
  base: F32,
  top: F32,
  facing: Vec2,
  frozen_at: Vec2,
}

fn Slab.new(step: Step, placement: Placement) -> Slab {
  (rect, facing) = (step.site.footprint, step.site.facing)
  Slab {
    placement,
    low: vec2(F32(rect.left), F32(rect.top)),
    high: vec2(F32(rect.right), F32(rect.bottom)),
    base: F32(step.base),
    top: F32(step.site.top),
    facing: vec2(F32(facing.x), F32(facing.y)),
    frozen_at: vec2(F32(step.frozen_at), F32(step.frozen_at)),
  }
}

pub fn Slab.middle(self) -> Vec2 { (@low + @high) / 2 }
pub fn Slab.half_size(self) -> Vec2 { (@high - @low) / 2 }
pub fn Slab.is_corner(self) -> Bool { @facing.x != 0 and @facing.y != 0 }
pub fn Slab.is_face(self) -> Bool { @facing.x == 0 and @facing.y == 0 }

pub fn Slab.corners(self) -> [Vec2; 4] {
  [@low, vec2(@high.x, @low.y), @high, vec2(@low.x, @high.y)]
}

// When the metal at a point of the lattice is drawn as having frozen.
pub fn Slab.time_at(self, point: Vec2) -> F32 {
  progress = (point - @low) / (@high - @low)
  mix(@frozen_at.x, @frozen_at.y, saturate(if @facing.x == 0 { progress.x } else { progress.y }))
}

// Whether its tread is drawn at the pixel, or near enough for a finger.
pub fn Slab.is_at(self, pixel: Vec2, pose: Pose) -> Bool {
  outside = (pose.to_lattice(@placement, pixel, @top) - @middle()).abs() - @half_size()
  max(outside.x, outside.y) < finger_reach
}

// The same, for its tread and its risers together.
pub fn Slab.covers(self, pixel: Vec2, pose: Pose) -> Bool {
  rise = pose.along_axes(@placement, pose.lean * (@top - @base))
  offset = pose.to_lattice(@placement, pixel, (@base + @top) / 2) - @middle()
  outside = offset.abs() - @half_size() - rise.abs() / 2
  max(outside.x, outside.y) < finger_reach
}

// Whether `other` carries the same edge on from this slab's high end.
fn Slab.leads_to(self, other: Slab) -> Bool {
  if @top != other.top or @base != other.base or @facing != other.facing { return false }
  if @is_corner() or @is_face() { return false }
  if @facing.x == 0 {
    other.low == vec2(@high.x, @low.y) and other.high.y == @high.y
  } else {
    other.low == vec2(@low.x, @high.y) and other.high.x == @high.x
  }
}

// The slab that the two make, if the piece carries the same edge on from either end.
fn Slab.joined(self, piece: Slab) -> Slab? {
  if @leads_to(piece) {
    Slab { ..self, high: piece.high, frozen_at: vec2(@frozen_at.x, piece.frozen_at.y) }
  } else if piece.leads_to(self) {
    Slab { ..self, low: piece.low, frozen_at: vec2(piece.frozen_at.x, @frozen_at.y) }
  } else {
    none
  }
}

// Where a step is, and when it really froze.
data Mark { middle: Vec2, frozen_at: F32 }

fn Slab.is_true_to(self, mark: Mark) -> Bool {
  (@time_at(mark.middle) - mark.frozen_at).abs() <= most_blur
}

// `marks` has those of the steps that each slab stands for.
pub type Model {
  pub readonly slabs: List<Slab> = [],
  marks: List<List<Mark>> = [],
  steps_seen: Size = 0,
}

pub fn Model.new() -> Model { Model {} }

// Adds the steps that have frozen since the last call.
pub fn Model.catch_up(edit self, crystal: Crystal, placement: Placement) {
  for step in crystal.steps[@steps_seen..] { @add(Slab(step, placement)) }
  @steps_seen = crystal.steps.size
}

// These are the slabs that its crystals had as they grew.
pub fn of_mold(mold: Mold) -> List<Slab> {
  var slabs = List<Slab>()
  for at, crystal in mold.crystals {
    var model = Model()
    model.catch_up(crystal, mold.placements[at])
    slabs += model.slabs
  }

  slabs
}

fn Model.add(edit self, piece: Slab) {
  mark = Mark { middle: piece.middle(), frozen_at: piece.frozen_at.x }
  for at in reverse max(@slabs.size - search_depth, 0)..@slabs.size {
    joined = @slabs[at].joined(piece) else continue
    if joined.is_true_to(mark) and @marks[at].all(earlier => joined.is_true_to(earlier)) {
      @slabs[at] = joined
      @marks[at].push(mark)
      return
    }
  }

  @slabs.push(piece)
  @marks.push([mark])
}
