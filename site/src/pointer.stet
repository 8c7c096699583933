// What the pointer finds in the picture, and what it does there without being pressed.
import shading { Vec2, clamp }
import ./rules/attendant { Chore }
import ./rules/ledger { CrystalId }
import ./rules/territory { pot_radius }
import ./world { World }

// `cluster` is the one in the pot that it rests on, and `dwell` rises from 0 to 1 while it stays
// there. `tilt` follows it smoothly, from -1 to 1 each way across the hearth.
pub type Pointer {
  pub pixel: Vec2? = none,
  pub readonly cluster: List<CrystalId> = [],
  pub readonly dwell: F32 = 0,
  pub readonly tilt: Vec2 = Vec2.zero(),
}

pub fn Pointer.new() -> Pointer { Pointer {} }

pub fn Pointer.advance(edit self, world: World, seconds: F32) {
  @cluster = @cluster_beneath(world) else []
  @dwell = if @cluster.is_empty() { 0 } else { min(@dwell + seconds * 3, 1) }

  hearth = world.scenery.layout.hearth
  offset = ((@pixel else hearth.center()) - hearth.center()) / hearth.size * 2
  @tilt = @tilt.mix(offset.map(it => clamp(it, -1, 1)), min(seconds * 5, 1))
}

fn Pointer.cluster_beneath(self, world: World) -> List<CrystalId>? {
  pixel = try @pixel
  if world.inspected is not none or @is_blocked_at(world, pixel) { return none }
  world.pot.cluster_of(try world.scenery.crystal_at(pixel))
}

// Nothing can be reached through a specimen that's still on its way to its niche.
pub fn Pointer.is_blocked_at(self, world: World, pixel: Vec2) -> Bool {
  world.scenery.is_carrying_at(pixel, @tilt, world.shelf, world.inspected)
}

// Touching a crystal lifts it, and touching the melt drops a seed.
pub fn chore_at(world: World, pixel: Vec2) -> Chore? {
  if world.scenery.crystal_at(pixel) is some(id) { return :lift(id) }
  place = world.scenery.layout.to_pot(pixel)
  if place.length() >= pot_radius { return none }
  if not world.pot.is_covered(place) { return :seed(place) }

  // Melt shows beneath a tall crystal's overhang. Nothing grows there, so the seed drifts clear.
  :seed(
    world.pot.open_places().min_by(it => (it - place).length_squared().to_int_clamped()) else place
  )
}
