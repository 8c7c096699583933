// How the page words weights, melts and refusals.
import ./rules/ledger { units_per_gram }
import ./rules/mold { Mold }
import ./rules/shelf { Niche }
import ./world { AdditionRefusal, ChoreRefusal, Melted, UndoRefusal, World }

// The weight on a specimen's label, wherever it's given. Any part of a gram counts as a whole one.
pub fn weight(metal: Int) -> Text { "{metal.ceil_div(units_per_gram).with_commas()} g" }

test weight {
  100       => "1 g"
  101       => "2 g"
  1_500_000 => "15,000 g"
}

fn name(number: Int, metal: Int) -> Text { "No. {number} ({weight(metal)})" }

pub fn name_at(world: World, niche: Niche) -> Text {
  specimen = world.shelf.niches[niche] else panic("the niche has a specimen")
  name(specimen.number, world.pot.metal_of(specimen))
}

pub fn report(melted: Melted) -> Text {
  why = if melted.is_displaced { "to make room" } else { "down" }
  "{name(melted.holding.number, melted.holding.mold.metal())} was melted {why}."
}

// ## Refusals

pub table explain_chore(refusal: ChoreRefusal) -> Str {
  :no_room          => "A seed needs open melt, a little way from the wall."
  :too_little_metal => "The pot is dry. Melt a specimen down to refill it."
  :shelf_is_kept    => "The shelf is full of specimens that you're keeping. Let one go first."
}

pub fn explain_undo(refusal: UndoRefusal, world: World) -> Text {
  melted = world.undoable else panic("a refusal leaves the offer open")
  match refusal {
    :kept_newcomer =>
      "You're keeping {name_at(world, melted.niche)} in that niche. Let it go first."
    :too_little_metal => too_little_metal(melted.holding.mold)
  }
}

pub const unsound_file = "That isn't a sound specimen file."

pub fn explain_addition(refusal: AdditionRefusal, mold: Mold) -> Text {
  match refusal {
    :shelf_is_full => "The shelf is full. Melt a specimen down first."
    :too_little_metal => too_little_metal(mold)
  }
}

fn too_little_metal(mold: Mold) -> Text {
  "The melt has too little metal for this specimen ({weight(mold.metal())})."
}
