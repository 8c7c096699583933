// What lies over the picture: the title, a label for each niche, a card for the specimen that's
// being looked at, and a ring where the arrow keys point.
import icons { Icon }
import shading { Vec2 }
import ./aiming
import ./gesture
import ./questions
import ./rules/shelf { Slot, Specimen, slot_count }
import ./scene/layout { Area }
import ./session
import ./sharing
import ./wording

pub view Labels() {
  for slot in 0..slot_count { <NicheButton slot={slot}/> }
  <Over area={session.layout.hearth}>
    // The key gives each niche's card its own buttons, so a press that's held on one specimen's
    // can't end on another's.
    if session.world.inspected is some(slot) { <Card key={slot} slot={slot}/> } else { <Welcome/> }
  </Over>
  if aiming.aim is some(place) {
    <Over area={Area { top_left: session.layout.from_pot(place), size: Vec2.zero() }}>
      <span class="sight"></span>
    </Over>
  }
}

view Welcome() {
  <h1>"Bismuth Staircases"</h1>
  <p class="hint">"Touch the melt to drop a seed."</p>
  <p class="hint">"Touch a crystal to lift it out."</p>
}

// Lays its children over an area of the canvas.
view Over(area: Area, children: view()) {
  live corner = area.top_left / session.layout.whole.size * 100
  live size = area.size / session.layout.whole.size * 100

  <div
    class="over"
    style.left="{@corner.x}%"
    style.top="{@corner.y}%"
    style.width="{@size.x}%"
    style.height="{@size.y}%"
  >
    children()
  </div>
}

fn weight(specimen: Specimen) -> Text { wording.weight(session.world.pot.metal_of(specimen)) }

view NicheButton(slot: Slot) {
  live shown = session.world.shelf.slots[slot]

  if @shown is some(specimen) {
    <Over area={session.layout.area_of(slot)}>
      <button
        class="plain niche"
        aria-pressed={session.world.inspected == slot}
        on.pointerdown={gesture.press_niche(slot, event)}
        on.click={gesture.click_niche(slot, event)}
      >
        <span class="plate">
          <span>
            if specimen.is_kept { <Icon name={icons.star}/> } "No. {specimen.number} ·"
          </span>
          " "
          <span>{weight(specimen)}</span>
        </span>
      </button>
    </Over>
  }
}

view Card(slot: Slot) {
  live shown = session.world.shelf.slots[slot]

  if @shown is some(specimen) {
    <section id="card" aria-label="Specimen">
      <hgroup>
        <h2>"No. {specimen.number} · {weight(specimen)}"</h2>
        <p>
          if specimen.crystals.size == 1 {
            "A single crystal"
          } else {
            "{specimen.crystals.size} locked crystals"
          }
        </p>
      </hgroup>
      <div class="actions">
        <button
          class="small"
          aria-pressed={specimen.is_kept}
          on.click={session.set_kept(slot, not specimen.is_kept)}
        >
          <Icon name={icons.star}/>"Keep"
        </button>
        <button class="small" on.click={sharing.download(slot)}>
          <Icon name={icons.download}/>"Download"
        </button>
        <button class="small" on.click={questions.melt_down(slot)}>
          <Icon name={icons.flame}/>"Melt down"
        </button>
        <button class="small" on.click={session.put_back()}>"Put back"</button>
      </div>
    </section>
  }
}
