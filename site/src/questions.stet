// The two questions that the page asks before it melts a kept specimen.
import widgets/dialog
import ./rules/shelf { Niche }
import ./session
import ./vault
import ./wording
import ./world { World }

pub action start_afresh() {
  skip if running

  detail = "Every crystal goes back into the pot, even those that you're keeping."
  if await dialog.confirm(
    "Start afresh?",
    detail: detail,
    accept: "Melt everything",
    is_destructive: true,
  ) {
    session.set_world(World(Random.below(1_000_000)))
  }
}

pub action melt_down(niche: Niche) {
  skip if running

  if session.world.shelf.niches[niche]?.is_kept == true {
    // Whatever changes the shelf under the question ends the look, and the question with it. The
    // attendant waits for the look to end. So the same specimen is there after a yes.
    is_sure = await dialog.confirm(
      "Melt down {wording.name_at(session.world, niche)}?",
      detail: "You're keeping this specimen.",
      accept: "Melt it",
      is_destructive: true,
    )
    if not is_sure { return }
  }

  session.melt_down(niche)
}

task withdraw {
  restart on vault.is_stopped, session.world.inspected

  // Once another tab has the pot, an answer would be about a shelf that's since changed.
  if vault.is_stopped { start_afresh.stop() }

  // Stet would decline a question whose card had gone, and leave a notice over the bar to say so.
  if vault.is_stopped or session.world.inspected is none { melt_down.stop() }
}
