// The bar of controls and readings under the picture.
import icons { Icon }
import uploads
import ./questions
import ./rules/cooling { Cooling }
import ./rules/lattice { Part }
import ./session
import ./sharing

table describe(cooling: Cooling) -> Str {
  0..=19  => "Slow: faces fill in, and pyramids rise"
  20..=49 => "Gentle: broad rims around flat floors"
  50..=84 => "Fast: hollow stairs and spirals"
  else    => "Quenching: corners run ahead and bud"
}

pub view Controls() {
  <footer>
    <CoolingSlider/>
    <Actions/>
    <Shares/>
    <Balance/>
  </footer>
}

view CoolingSlider() {
  live rate = session.world.pot.cooling

  <div class="cooling">
    <label for="cooling">"Cooling"</label>
    <input
      id="cooling"
      type="range"
      min="0"
      max="100"
      aria-describedby="effect"
      value={@rate}
      on.input={session.perform(:cool(value))}
    />
    <small id="effect">{describe(@rate)}</small>
  </div>
}

view Actions() {
  <div class="actions">
    <button aria-keyshortcuts="s" on.click={session.drop_seed_anywhere()}>
      <Icon name={icons.sparkle}/>"Drop a seed"
    </button>
    // A second lift could melt a second specimen, so gesture.stet counts a double click once here.
    <button
      data-once-only="true"
      class="primary"
      aria-keyshortcuts="l"
      disabled={session.world.pot.afloat.size == 0}
      on.click={session.lift_heaviest()}
    >
      <Icon name={icons.arrow_up_from_line}/>"Lift"
    </button>
    <uploads.FileButton
      class="add small"
      multiple={false}
      on.files={for file in value { sharing.add_specimen(file) }}
    >
      "Add a specimen"
    </uploads.FileButton>
    <label>
      <input
        type="checkbox"
        role="switch"
        checked={session.world.is_attended}
        on.change={session.set_attended(checked)}
      />
      "Tend it for me"
    </label>
    <button class="ghost small" on.click={questions.start_afresh()}>"Start afresh"</button>
  </div>
}

view Shares() {
  <ul class="shares" aria-label="Where the metal is going">
    for part in Part.all { <Share part={part}/> }
  </ul>
}

view Share(part: Part) {
  live percent = session.world.gauge.percent_to(part)
  live is_short = session.world.gauge.is_short(part)

  <li class.short={@is_short}>
    <span>{part.label}</span>
    <span class="bar"><span style.width="{@percent}%"></span></span>
    <span>
      "{@percent}%" if @is_short { " · short" }
    </span>
  </li>
}

view Balance() {
  live molten = session.world.pot.ledger.grams().0
  live frozen = session.world.pot.ledger.grams().1

  <dl class="balance">
    <dt>"Melt"</dt><dd>"{@molten.with_commas()} g"</dd>
    <dt>"Crystals"</dt><dd>"{@frozen.with_commas()} g"</dd>
    <dt>"In all"</dt><dd>"{(@molten + @frozen).with_commas()} g"</dd>
  </dl>
}
