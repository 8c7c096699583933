// The offer to undo a person's latest melt, which lasts as long as its message.
import widgets/toasts
import ./session
import ./vault
import ./wording

const time_to_undo = 30s

live offer = session.world.undoable.map(melted => wording.report(melted))

// Pressing its button takes a message away, so each refusal has to show it again.
var refusals = 0

// The message follows the world, so it also goes when the world is replaced.
task show_offer {
  run while vault.has_pot and @offer is some(message)
  restart on @offer, @refusals

  if await toasts.show_with_button(message, "Undo", kind: :warning, duration: time_to_undo) {
    accept()
  } else {
    session.forget_melt()
  }
}

// This does nothing once the offer has ended.
pub fn accept() {
  refusal = session.undo() else return
  toasts.show(wording.explain_undo(refusal, session.world))
  @refusals += 1
}
