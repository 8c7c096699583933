// A crystal's steps, joined into as few slabs as will draw them. An edge freezes in dozens of small
// steps, but it looks like a single bar.
import shading { Vec2, vec2 }
import ../rules/crystal { Crystal, Step }
import ../rules/territory { Placement }
import ./pose { Pose }

// A step's neighbor in its run is never far back in the list.
const search_depth = 80

// `low` and `high` are opposite corners in the crystal's lattice. `frozen_at` has the times of the
// slab's low and high ends, in its x and y.
pub data Slab {
  placement: Placement,
  low: Vec2,
  high: Vec2,
  base: F32,
  top: F32,
  facing: Vec2,
  frozen_at: Vec2,
}

fn Slab.new(step: Step, placement: Placement) -> Slab {
  (rect, facing) = (step.site.footprint, step.site.facing)
  Slab {
    placement,
    low: vec2(F32(rect.left), F32(rect.top)),
    high: vec2(F32(rect.right), F32(rect.bottom)),
    base: F32(step.base),
    top: F32(step.site.top),
    facing: vec2(F32(facing.x), F32(facing.y)),
    frozen_at: vec2(F32(step.frozen_at), F32(step.frozen_at)),
  }
}

pub fn Slab.middle(self) -> Vec2 { (@low + @high) / 2 }
pub fn Slab.half_size(self) -> Vec2 { (@high - @low) / 2 }
pub fn Slab.is_corner(self) -> Bool { @facing.x != 0 and @facing.y != 0 }
pub fn Slab.is_face(self) -> Bool { @facing.x == 0 and @facing.y == 0 }

pub fn Slab.corners(self) -> [Vec2; 4] {
  [@low, vec2(@high.x, @low.y), @high, vec2(@low.x, @high.y)]
}

// Whether its tread is drawn at the pixel, or near enough for a finger.
pub fn Slab.is_at(self, pixel: Vec2, pose: Pose) -> Bool {
  outside = (pose.to_lattice(@placement, pixel, @top) - @middle()).abs() - @half_size()
  max(outside.x, outside.y) < 1.5
}

// Whether `other` carries the same edge on from this slab's high end.
fn Slab.leads_to(self, other: Slab) -> Bool {
  if @top != other.top or @base != other.base or @facing != other.facing { return false }
  if @is_corner() or @is_face() { return false }
  if @facing.x == 0 {
    other.low == vec2(@high.x, @low.y) and other.high.y == @high.y
  } else {
    other.low == vec2(@low.x, @high.y) and other.high.x == @high.x
  }
}

pub type Model { pub readonly slabs: List<Slab> = [], steps_seen: Size = 0 }

pub fn Model.new() -> Model { Model {} }

// Adds the steps that have frozen since the last call.
pub fn Model.catch_up(edit self, crystal: Crystal, placement: Placement) {
  for step in crystal.steps[@steps_seen..] { @add(Slab(step, placement)) }
  @steps_seen = crystal.steps.size
}

fn Model.add(edit self, piece: Slab) {
  for at in reverse max(@slabs.size - search_depth, 0)..@slabs.size {
    edit slab = @slabs[at]
    if slab.leads_to(piece) {
      (slab.high, slab.frozen_at.y) = (piece.high, piece.frozen_at.y)
      return
    }

    if piece.leads_to(slab) {
      (slab.low, slab.frozen_at.x) = (piece.low, piece.frozen_at.x)
      return
    }
  }

  @slabs.push(piece)
}
