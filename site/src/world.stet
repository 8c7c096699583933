// Everything that changes as time passes, and all that a person can do to it.
import shading { Vec2, vec2 }
import ./rules/cooling { Cooling, ticks_per_second }
import ./rules/ledger { CrystalId }
import ./rules/pot { Pot }
import ./scene/layout { Layout }
import ./scene/slabs { Model }

const tick_seconds: F32 = 1 / F32(ticks_per_second)

// `flame` follows the cooling smoothly, and `unspent` is time that hasn't yet added up to a tick.
pub type World {
  pub readonly pot: Pot,
  pub readonly models: Map<CrystalId, Model> = Map(),
  pub readonly layout: Layout = Layout(vec2(1280, 720)),
  pub readonly time: F64 = 0.0,
  pub readonly flame: F32 = 0.3,
  unspent: F32 = 0,
}

pub fn World.new(seed: Int) -> World { World { pot: Pot(seed) } }

pub fn World.resize(edit self, size: Vec2) { @layout = Layout(size) }

pub fn World.touch(edit self, pixel: Vec2) { _ = @pot.drop_seed(@layout.to_pot(pixel)) }

pub fn World.advance(edit self, seconds: F32) {
  @time += seconds
  @flame += (1 - F32(@pot.cooling) / 100 - @flame) * min(seconds * 3, 1)
  @unspent += seconds
  while @unspent >= tick_seconds {
    @unspent -= tick_seconds
    _ = @pot.tick()
  }

  for id, floating in @pot.afloat {
    @models.get_or_insert(id, Model()).catch_up(@pot.ledger.crystal(id), floating.placement)
  }
}
