// All that the picture keeps from one frame to the next. It follows the pot and the shelf, and no
// rule about them depends on it.
import shading { Vec2, vec2 }
import ../rules/ledger { CrystalId, total_metal }
import ../rules/mold { Mold }
import ../rules/pot { Pot }
import ../rules/shelf { Niche, Shelf, Specimen }
import ./exhibit { Destination, Exhibit }
import ./layout { Layout }
import ./ripples { Ripples }
import ./slabs { Model, Slab }

// `models` are the pictures of the crystals in the pot, and `exhibits` of those that have left it.
// `flame` and `fullness` follow the cooling and the melt smoothly.
pub type Scenery {
  pub readonly exhibits: List<Exhibit> = [],
  pub readonly models: Map<CrystalId, Model> = Map(),
  pub readonly layout: Layout = Layout(vec2(1280, 720)),
  pub readonly ripples: Ripples = Ripples(),
  pub readonly time: F64 = 0.0,
  pub readonly flame: F32 = 0.3,
  pub readonly fullness: F32 = 1,
}

pub fn Scenery.new() -> Scenery { Scenery {} }

pub fn Scenery.resize(edit self, size: Vec2, card_height: F32, is_narrow: Bool = false) {
  @layout = Layout { ..Layout(size, is_narrow: is_narrow), card_height }
}

// ## Showing what the world has done

pub fn Scenery.show_growth(edit self, pot: Pot) {
  for id, floating in pot.afloat {
    @models.get_or_insert(id, Model()).catch_up(pot.ledger.crystal(id), floating.placement)
  }
}

pub fn Scenery.show_seed(edit self, pot: Pot, at: Vec2) {
  @ripples.start(at, 0.7)
  @show_growth(pot)
}

pub fn Scenery.show_lift(edit self, specimen: Specimen, niche: Niche) {
  slabs = @slabs_of(specimen.crystals)
  @models.retain((id, _) => not specimen.crystals.has(id))
  @ripples.start(slabs[0].placement.origin, 1.2)
  @exhibits.push(Exhibit(specimen, niche, slabs))
}

pub fn Scenery.show_cast(edit self, specimen: Specimen, niche: Niche, mold: Mold) {
  // One whose melt is undone may still be drawn on its way into the pot.
  @exhibits.retain(exhibit => exhibit.number != specimen.number)
  @exhibits.push(Exhibit.shelved(specimen, niche, slabs.of_mold(mold)))
}

// ## Moving on

// A second is enough to catch up altogether.
pub fn Scenery.follow_pot(edit self, pot: Pot, seconds: F32) {
  @flame += (1 - F32(pot.cooling) / 100 - @flame) * min(seconds * 3, 1)
  @fullness += (F32(pot.ledger.melt) / total_metal - @fullness) * min(seconds, 1)
}

pub fn Scenery.advance(edit self, seconds: F32, shelf: Shelf, inspected: Niche?) {
  @time += seconds
  @move_exhibits(seconds, shelf, inspected)
  @ripples.advance(seconds)
}

fn Scenery.move_exhibits(edit self, seconds: F32, shelf: Shelf, inspected: Niche?) {
  // The others hurry out of the way of one that's being looked at.
  haste: F32 = if inspected is none { 1 } else { 4 }
  for edit exhibit in @exhibits {
    destination = destination_of(exhibit, shelf, inspected)
    exhibit.advance(if destination == :viewer { seconds } else { seconds * haste }, destination)
  }

  if @exhibits.any(exhibit => exhibit.is_gone()) { @ripples.start(Vec2.zero(), 1) }
  @exhibits.retain(exhibit => not exhibit.is_gone())
  @exhibits.sort_with((one, other) => one.height() < other.height())
}

fn destination_of(exhibit: Exhibit, shelf: Shelf, inspected: Niche?) -> Destination {
  if shelf.niches[exhibit.niche]?.number != exhibit.number { return :melt }
  if inspected == exhibit.niche { :viewer } else { :niche }
}

// ## What's drawn where

pub fn Scenery.slabs_of(self, crystals: [CrystalId]) -> List<Slab> {
  crystals.flat_map(id => (@models.get(id) else panic("every crystal afloat has a model")).slabs)
}

// The crystal in the pot that's drawn on top at a pixel.
pub fn Scenery.crystal_at(self, pixel: Vec2) -> CrystalId? {
  pose = @layout.pot_pose()
  var found: CrystalId? = none, highest: F32 = 0
  for id, model in @models {
    for slab in model.slabs {
      if slab.top > highest and slab.is_at(pixel, pose) { (found, highest) = (id, slab.top) }
    }
  }

  found
}

// Whether a specimen that's still on its way to its niche is drawn at a pixel.
pub fn Scenery.is_carrying_at(
  self,
  pixel: Vec2,
  tilt: Vec2,
  shelf: Shelf,
  inspected: Niche?,
) -> Bool {
  for exhibit in @exhibits {
    if exhibit.is_in_niche() or destination_of(exhibit, shelf, inspected) != :niche { continue }
    pose = exhibit.pose(@layout, tilt, F32(@time))
    if exhibit.slabs.any(slab => slab.covers(pixel, pose)) { return true }
  }

  false
}
