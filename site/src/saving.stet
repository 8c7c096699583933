// When the world is saved, and how it comes back. vault.stet has the storage itself.
import storage
import widgets/toasts
import ./opening
import ./rules/cooling { Cooling }
import ./rules/shelf { Shelf }
import ./save_file
import ./session
import ./vault
import ./world { World }

// A save follows from these, since a specimen's steps never change.
data Outline { seed: Int, shelf: Shelf, last_number: Int, is_attended: Bool, cooling: Cooling }

live outline = Outline {
  seed: session.world.seed,
  shelf: session.world.shelf,
  last_number: session.world.pot.last_number,
  is_attended: session.world.is_attended,
  cooling: session.world.pot.cooling,
}

// The outline of the browser's save, and whether this tab has written one since it took the pot.
var saved: Outline? = none
var has_saved_here = false

live is_unsaved = vault.has_pot and @saved != @outline

// ## Opening

task open { take_pot() }

pub fn take_pot() {
  text = vault.take_turn()
  (@saved, @has_saved_here) = (none, false)
  if text is some(it) {
    if restore(it) { return }
    toasts.show("Your saved shelf couldn't be read.", kind: :warning, duration: 0s)
  }

  session.set_world(opening.open(Random.below(1_000_000)))
}

// Returns false, and changes nothing, if the save is unreadable or breaks a rule.
fn restore(text: Str) -> Bool {
  collection = save_file.read(text) else return false
  session.set_world(World.restore(Random.below(1_000_000), collection) else return false)
  @saved = @outline
  true
}

// News takes a moment to cross between tabs, so the last one's final save may arrive after this
// one has opened.
live late_saves = storage.watch(vault.save_key, on.outside_change: take_late_save())

fn take_late_save() {
  if vault.has_pot and not @has_saved_here and vault.latest() is some(text) { _ = restore(text) }
}

// ## Saving

// A specimen is saved at once, so that even the quickest reload can't lose it.
task save_shelf {
  run while vault.has_pot
  restart on session.world.shelf

  save()
}

// The cooling can change at every tick, and a heavy shelf takes a frame or two to write. This also
// tries a refused save again.
task save_the_rest {
  run while @is_unsaved

  loop {
    await sleep(500ms)
    save()
  }
}

fn save() {
  if @is_unsaved and vault.save(save_file.write(session.world.collection())) {
    (@saved, @has_saved_here) = (@outline, true)
  }
}
