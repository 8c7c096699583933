// What lies over the picture: the title, a label for each niche, a card for the specimen that's
// being looked at, and a ring where the arrow keys point.
import icons { Icon }
import shading { Vec2 }
import ./aiming
import ./gesture
import ./questions
import ./rules/shelf { Niche, Specimen, niche_count }
import ./scene/layout { Area }
import ./session
import ./sharing
import ./wording

pub view Labels() {
  for niche in 0..niche_count { <NicheButton niche={niche}/> }
  <Over area={session.layout.hearth}>
    // The key gives each niche's card its own buttons, so a press that's held on one specimen's
    // can't end on another's.
    if session.world.inspected is some(niche) {
      <Card key={niche} niche={niche}/>
    } else {
      <Welcome/>
    }
  </Over>
  if aiming.aim is some(place) {
    <Over area={Area { top_left: session.layout.from_pot(place), size: Vec2.zero() }}>
      <span class="sight"></span>
    </Over>
  }
}

view Welcome() {
  <h1>"Bismuth Staircases"</h1>
  <p class="hint">"Touch the melt to drop a seed."</p>
  <p class="hint">"Touch a crystal to lift it out."</p>
}

// Lays its children over an area of the canvas.
view Over(area: Area, children: view()) {
  live corner = area.top_left / session.layout.whole.size * 100
  live size = area.size / session.layout.whole.size * 100

  <div
    class="over"
    style.left="{@corner.x}%"
    style.top="{@corner.y}%"
    style.width="{@size.x}%"
    style.height="{@size.y}%"
  >
    children()
  </div>
}

fn weight(specimen: Specimen) -> Text { wording.weight(session.world.pot.metal_of(specimen)) }

view NicheButton(niche: Niche) {
  live shown = session.world.shelf.niches[niche]

  if @shown is some(specimen) {
    <Over area={session.layout.area_of(niche)}>
      <button
        class="plain niche"
        aria-pressed={session.world.inspected == niche}
        on.pointerdown={gesture.press_niche(niche, event)}
        on.click={gesture.click_niche(niche, event)}
      >
        <span class="plate">
          <span>
            if specimen.is_kept { <Icon name={icons.star}/> } "No. {specimen.number} ·"
          </span>
          " "
          <span>{weight(specimen)}</span>
        </span>
      </button>
    </Over>
  }
}

view Card(niche: Niche) {
  live shown = session.world.shelf.niches[niche]

  if @shown is some(specimen) {
    <section id="card" aria-label="Specimen">
      <hgroup>
        <h2>"No. {specimen.number} · {weight(specimen)}"</h2>
        <p>
          if specimen.crystals.size == 1 {
            "A single crystal"
          } else {
            "{specimen.crystals.size} locked crystals"
          }
        </p>
      </hgroup>
      <div class="actions">
        <button
          class="small"
          aria-pressed={specimen.is_kept}
          on.click={session.set_kept(niche, not specimen.is_kept)}
        >
          <Icon name={icons.star}/>"Keep"
        </button>
        <button class="small" on.click={sharing.download(niche)}>
          <Icon name={icons.download}/>"Download"
        </button>
        <button class="small" on.click={questions.melt_down(niche)}>
          <Icon name={icons.flame}/>"Melt down"
        </button>
        <button class="small" on.click={session.put_back()}>"Put back"</button>
      </div>
    </section>
  }
}
