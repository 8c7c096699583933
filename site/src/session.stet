// The one world that the page shows, and the changes that the rest of the page can make to it.
import browser
import page
import random
import shading { Vec2, vec2 }
import widgets/toasts
import ./pointer
import ./rules/attendant { Chore, roomy_place }
import ./rules/mold { Mold }
import ./rules/shelf { Niche }
import ./wording
import ./world { AdditionRefusal, UndoRefusal, World }

pub var world = World(0)
pub live layout = @world.scenery.layout

pub fn set_world(take world: World) { @world = world }

pub fn advance(canvas: HTMLCanvasElement, seconds: F32) {
  size = vec2(F32(canvas.width), F32(canvas.height))

  // The last card still counts once it's gone, so that its specimen doesn't jump as it's put back.
  card = card_height(canvas) else @layout.card_height
  @world.scenery.resize(size, card, is_narrow: is_narrow())
  @world.advance(seconds)
}

// The bar can leave an upright phone a picture that's wider than it's tall. Niches beside the pot
// would then be too narrow for their labels.
fn is_narrow() -> Bool {
  Window.matches_media("(orientation: portrait) and (max-width: 450px)")
}

// How many of the canvas's own pixels a specimen's card takes, which depends on how its words wrap.
fn card_height(canvas: HTMLCanvasElement) -> F32? {
  card = try page.rect("#card")
  F32(card.height * F64(canvas.height) / F64(max(canvas.client_height, 1)))
}

// ## The pot

pub fn perform(chore: Chore) {
  if @world.work(chore) is some(refusal) { toasts.show(wording.explain_chore(refusal)) }
}

// A touch outside the pot has no effect, and one that's refused with a message has some.
pub type Effect = nothing | something | melt

// Does what a touch on the picture asks for. gesture.stet has decided that it counts.
pub fn touch(pixel: Vec2) -> Effect {
  if @world.inspected is not none {
    put_back()
    return :something
  }

  chore = pointer.chore_at(@world, pixel) else return :nothing
  is_melt = @world.displaced_by(chore) is not none
  perform(chore)
  if is_melt { :melt } else { :something }
}

pub fn drop_seed_anywhere() {
  var rng = random.new(Random.below(1_000_000))
  perform(:seed(roomy_place(@world.pot, edit rng)))
}

pub fn lift_heaviest() {
  if @world.pot.in_heaviest_cluster() is some(id) { perform(:lift(id)) }
}

pub fn set_attended(is_attended: Bool) { @world.is_attended = is_attended }

// ## The shelf

pub fn toggle_inspection(niche: Niche) {
  if @world.inspected == niche { put_back() } else { @world.inspect(niche) }
}

pub fn put_back() { @world.inspect(none) }
pub fn set_kept(niche: Niche, is_kept: Bool) { @world.set_kept(niche, is_kept) }

// It melts even a kept specimen, which questions.stet asks about first.
pub fn melt_down(niche: Niche) { @world.melt_down(niche) }

pub fn undo() -> UndoRefusal? { @world.undo() }
pub fn forget_melt() { @world.forget_melt() }
pub fn add(mold: Mold) -> AdditionRefusal? { @world.add(mold) }
