// What the pointer does to the picture without being pressed.
import shading { Vec2, clamp }
import ./rules/ledger { CrystalId }
import ./world { World }

// `cluster` is the one in the pot that it rests on, and `dwell` rises from 0 to 1 while it stays
// there. `tilt` follows it smoothly, from -1 to 1 each way across the hearth.
pub type Pointer {
  pub pixel: Vec2? = none,
  pub readonly cluster: List<CrystalId> = [],
  pub readonly dwell: F32 = 0,
  pub readonly tilt: Vec2 = Vec2.zero(),
}

pub fn Pointer.new() -> Pointer { Pointer {} }

pub fn Pointer.advance(edit self, world: World, seconds: F32) {
  @cluster = @cluster_beneath(world) else []
  @dwell = if @cluster.is_empty() { 0 } else { min(@dwell + seconds * 3, 1) }

  hearth = world.layout.hearth
  offset = ((@pixel else hearth.center()) - hearth.center()) / hearth.size * 2
  @tilt = @tilt.mix(offset.map(it => clamp(it, -1, 1)), min(seconds * 5, 1))
}

fn Pointer.cluster_beneath(self, world: World) -> List<CrystalId>? {
  pixel = try @pixel
  if world.inspected is not none or world.is_carrying_at(pixel, @tilt) { return none }
  world.pot.cluster_of(try world.crystal_at(pixel))
}
