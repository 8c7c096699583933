// The browser's storage, where the collection is kept between visits.
import widgets/toasts

const save_key = "bismuth/collection"

var has_warned = false

pub fn latest() -> Text? { Storage.get(:local, save_key) }

// Returns false if the browser refuses, and then the last save is still there.
pub fn save(text: Str) -> Bool {
  if Storage.set(:local, save_key, text) { return true }
  if not @has_warned {
    toasts.show("This browser isn't saving your shelf.", kind: :warning, duration: 0s)
  }

  @has_warned = true
  false
}
