// Rings that spread across the melt from wherever it's disturbed. Distances are in cells.
import shading { Vec2, exp, sin }

const most_rings = 6
const cells_per_second = 55
const lifetime = 4

data Ring { center: Vec2 = Vec2.zero(), strength: F32 = 0, age: F32 = lifetime }

pub type Ripples { rings: [Ring; most_rings] }

pub fn Ripples.new() -> Ripples { Ripples { rings: [Ring {}; most_rings] } }

fn Ring.height(self) -> F32 { @strength * (1 - @age / lifetime).powi(3) }

// The new ring takes the place of the faintest.
pub fn Ripples.start(edit self, center: Vec2, strength: F32) {
  var faintest = 0
  for at, ring in @rings {
    if ring.height() < @rings[faintest].height() { faintest = at }
  }

  @rings[faintest] = Ring { center, strength, age: 0 }
}

pub fn Ripples.advance(edit self, seconds: F32) {
  for edit ring in @rings { ring.age = min(ring.age + seconds, lifetime) }
}

pub fn Ripples.slope_at(self, at: Vec2) -> Vec2 {
  var slope = Vec2.zero()
  for ring in @rings {
    if ring.age >= lifetime { continue }
    outward = at - ring.center
    past_front = outward.length() - ring.age * cells_per_second
    train = exp(-(past_front / (8 + ring.age * 12)).powi(2))
    slope += outward.normalize_or_zero() * sin(past_front * 0.5) * train * ring.height()
  }

  slope
}
