// The one world that the page shows, and the changes that its views can make to it.
import browser
import page
import random
import shading { Vec2, vec2 }
import widgets/toasts
import ./gesture
import ./pointer { Pointer }
import ./rules/attendant { Chore, roomy_place }
import ./rules/shelf { Slot }
import ./rules/territory { pot_radius }
import ./scene/layout { Area }
import ./specimen_file
import ./touch { Touch }
import ./vault
import ./wording
import ./world { World }

pub var world = World(0)
pub var hover = Pointer()

pub fn set_world(take world: World) { @world = world }

pub fn advance(canvas: HTMLCanvasElement, seconds: F64) {
  // The last card still counts once it's gone, so that its specimen doesn't jump as it's put back.
  size = vec2(F32(canvas.width), F32(canvas.height))
  @world.resize(size, card_height(canvas) else @world.layout.card_height, is_narrow: is_narrow())
  @world.advance(F32(seconds))
  @hover.advance(@world, F32(seconds))
}

// The bar can leave an upright phone a picture that's wider than it's tall. Niches beside the pot
// would then be too narrow for their labels.
fn is_narrow() -> Bool {
  Window.matches_media("(orientation: portrait) and (max-width: 450px)")
}

// How many of the canvas's own pixels a specimen's card takes, which depends on how its words wrap.
fn card_height(canvas: HTMLCanvasElement) -> F32? {
  card = try page.rect("#card")
  F32(card.height * F64(canvas.height) / F64(max(canvas.client_height, 1)))
}

// ## The pointer

// Where the pointer is, in the canvas's own pixels. The event's element lies over `area`.
fn pixel_of(event: PointerEvent, area: Area) -> Vec2 {
  (across, down) = (event.x / max(event.width, 1.0), event.y / max(event.height, 1.0))
  area.at(F32(across), F32(down))
}

pub fn point(event: PointerEvent) { @hover.pixel = pixel_of(event, @world.layout.whole) }
pub fn stop_pointing() { @hover.pixel = none }

pub fn touch(event: PointerEvent) {
  // Those clicks belong to the browser. On a Mac, one with Ctrl opens its menu.
  claim if event.button != 0 or event.ctrl { perform never called }

  if event.button != 0 or event.ctrl { return }
  earlier_offer = @offer
  if touch_pixel(pixel_of(event, @world.layout.whole), event.time_stamp) { @aim = none }
  if @offer != earlier_offer { gesture.note_melt(event) }
}

// The last touch that did something.
var last_touch: Touch? = none

// Returns false if the touch is ignored, and then nothing has changed.
fn touch_pixel(pixel: Vec2, time_stamp: F64) -> Bool {
  latest = Touch { place: @world.layout.to_pot(pixel), time_stamp }
  if @last_touch is some(last) and latest.repeats(last) { return false }
  if @world.is_carrying_at(pixel, @hover.tilt) { return false }

  // A seed should grow up silver, even if the pointer is left where it was dropped.
  stop_pointing()

  if @world.inspected is not none {
    put_back()
  } else {
    perform(@world.chore_at(pixel) else return true)
  }

  @last_touch = latest
  true
}

// ## The arrow keys, which stand in for the pointer

// This is the width of a seed, so that none can be missed.
const cells_per_press = 4

// The place in the pot that they point at.
pub var aim: Vec2? = none

pub fn move_aim(across: F32, down: F32) {
  place = (@aim else Vec2.zero()) + vec2(across, down) * cells_per_press
  if place.length() >= pot_radius { return }
  @aim = place
  @hover.pixel = @world.layout.from_pot(place)
}

pub fn touch_aim(event: KeyEvent) {
  if @aim is some(place) {
    _ = touch_pixel(@world.layout.from_pot(place), event.time_stamp)
  }
}

pub fn stop_aiming() {
  @aim = none
  stop_pointing()
}

// ## The pot

pub fn perform(chore: Chore) {
  if @world.work(chore) is some(refusal) { toasts.show(wording.explain_chore(refusal)) }
}

pub fn drop_seed_anywhere() {
  var rng = random.new(Random.below(1_000_000))
  perform(:seed(roomy_place(@world.pot, edit rng)))
}

pub fn lift_heaviest() {
  if @world.pot.in_heaviest_cluster() is some(id) { perform(:lift(id)) }
}

pub fn set_attended(is_attended: Bool) { @world.is_attended = is_attended }

// ## The shelf

// The number of the specimen that the latest press on a niche landed on.
var pressed_number: Int? = none

pub fn press_niche(slot: Slot, event: PointerEvent) {
  // A specimen may be carried past in front of the niche.
  is_hidden = @world.is_carrying_at(pixel_of(event, @world.layout.niche(slot)), @hover.tilt)
  @pressed_number = if is_hidden { none } else { @world.shelf.slots[slot]?.number }
}

pub fn toggle_inspection(slot: Slot, event: PointerEvent) {
  // A click by the keyboard has no count.
  if event.click_count > 0 and @pressed_number != @world.shelf.slots[slot]?.number { return }
  if @world.inspected == slot { put_back() } else { @world.inspect(slot) }
}

pub fn put_back() { @world.inspect(none) }
pub fn set_kept(slot: Slot, is_kept: Bool) { @world.set_kept(slot, is_kept) }

// It melts even a kept specimen, which questions.stet asks about first.
pub fn melt_down(slot: Slot) { @world.melt_down(slot) }

// ## Undoing a melt

const time_to_undo = 30s

live offer = @world.undoable.map(melted => wording.report(melted))

// Pressing its button takes a message away, so each refusal has to show it again.
var refused_undos = 0

// The message follows the world, so it also goes when the world is replaced.
task offer_undo {
  run while vault.has_pot and @offer is some(message)
  restart on @offer, @refused_undos

  if await toasts.show_with_button(message, "Undo", kind: :warning, duration: time_to_undo) {
    undo()
  } else {
    @world.forget_melt()
  }
}

pub fn undo() {
  obstacle = @world.undo() else return
  toasts.show(wording.explain_undo(obstacle, @world))
  @refused_undos += 1
}

// ## Specimen files

pub fn download(slot: Slot) {
  specimen = @world.shelf.slots[slot] else panic("the niche has a specimen")
  text = specimen_file.write(@world.pot.mold_of(specimen))
  Files.download(File([text], "bismuth-{specimen.number}.json"))
}

const unsound = "That isn't a sound specimen file."

pub action add_specimen(file: File) {
  queue if running

  text = await Files.read_text(file)
  if vault.has_pot and add_from(text) is some(refusal) { toasts.show(refusal) }
}

// Returns why it was refused, if it was.
fn add_from(text: Str?) -> Text? {
  mold = specimen_file.read(text else return unsound) else return unsound
  wording.explain_addition(try @world.add(mold), mold)
}
