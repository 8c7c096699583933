// The browser's storage, where the collection is kept between visits, and which tab may use it.
import browser
import json { Json }
import page
import widgets/toasts

pub const save_key = "bismuth/collection"
const turn_key = "bismuth/turn"

// ## Which tab has the pot

// The tab with the latest turn has the pot. `tie_break` is for two that open at the same moment.
data Turn { number: Size, tie_break: Text }
Turn is Json, Ordered

type Tenure = opening | here(Turn) | lost_to(Turn)

var tenure = Tenure.opening
pub live has_pot = @tenure is :here(_)
pub live is_stopped = @tenure is :lost_to(_)

// Turns are announced as well as stored, since a browser that won't save has tabs too.
var channel = BroadcastChannel(turn_key)

fn turn_in(text: Str?) -> Turn? { json.try_decode<Turn>(try text) }
fn stored_turn() -> Turn? { turn_in(Storage.get(:local, turn_key)) }

// Stops any other tab, and returns the latest save.
pub fn take_turn() -> Text? {
  heard = if @tenure is :lost_to(other) { other.number } else { 0 }
  after_all_known = Size.of(max(heard, stored_turn()?.number else 0) + 1) else 0
  turn = Turn { number: max(after_all_known, Clock.now().ms()), tie_break: page.uuid() }
  @tenure = :here(turn)
  _ = Storage.set(:local, turn_key, json.encode(turn))
  @channel.post_message(json.encode(turn))
  latest()
}

fn give_way_to(turn: Turn?) {
  if turn is some(other) and @tenure is :here(own) and own < other { @tenure = :lost_to(other) }
}

task listen {
  loop {
    message = await @channel.next_message()
    give_way_to(turn_in(message.data?.as_text()))
  }
}

// A tab that the browser has frozen hears nothing, so it looks for itself when it's shown again.
task look_on_return {
  loop {
    await Window.wait_for(["visibilitychange"])
    give_way_to(stored_turn())
  }
}

// ## The save

var has_warned = false

pub fn latest() -> Text? { Storage.get(:local, save_key) }

// Returns false if another tab has the pot or the browser refuses, and the last save then stays.
pub fn save(text: Str) -> Bool {
  claim if old @tenure is not :here(_) { Storage.set never called }

  stored = stored_turn()
  give_way_to(stored)
  :here(own) = @tenure else return false

  // No save goes in without its turn, or an older tab that hadn't heard could write over it.
  has_turn = stored == own or Storage.set(:local, turn_key, json.encode(own))
  if has_turn and Storage.set(:local, save_key, text) { return true }
  if not @has_warned {
    toasts.show("This browser isn't saving your shelf.", kind: :warning, duration: 0s)
  }

  @has_warned = true
  false
}
