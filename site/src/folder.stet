// Saved values that each have a key of their own. A browser has no lock on its storage, so two tabs
// can only be sure to keep both their changes if they write different keys.
import calls
import json { Json }
import storage

// Unlike `storage.records`, this is read and written at once, so a tab that slept can catch up in
// the middle of a move. A text that can't be read counts as `blank`.
pub helper folder<T: Json + Copy + Owned>(name: Str, blank: T, on.outside_change) {
  // What storage held when this tab last read or wrote it.
  var texts = texts_in(name)

  pub var all =
    Map.of(@texts.keys(), key => (copy key, json.try_decode<T>(@texts[key]) else copy blank))

  // The keys whose latest change storage refused. Each save tries them again.
  var unsaved = Set<Text>()

  live other_tabs = storage.watch("{name}/", on.outside_change: read_again())

  pub fn read_again() {
    now = texts_in(name)
    if now == @texts { return }
    for key in Set.of(@texts.keys() + now.keys()) {
      if now.get(key) == @texts.get(key) { continue }
      put(edit @all, key, now.get(key).map(text => json.try_decode<T>(text) else copy blank))
      _ = @unsaved.swap_remove(key)
    }

    @texts = now
    on.outside_change()
  }

  // This removes the key if `value` is none.
  pub fn set(key: Str, value: T?) {
    put(edit @all, key, value)
    @unsaved.add(key)
    for waiting in copy @unsaved { write(waiting) }
  }

  fn write(key: Str) {
    if @texts.get(key) is some(old_text) and json.try_decode<T>(old_text) is none {
      _ = Storage.set(:local, "{name}.unread/{key}", old_text)
    }

    text = @all.get(key).map(value => json.encode(value))
    if not Storage.set(:local, "{name}/{key}", text) { return report_failed_save() }
    put(edit @texts, key, text)
    _ = @unsaved.swap_remove(key)
  }
}

fn texts_in(name: Str) -> Map<Text, Text> {
  var texts = Map<Text, Text>()
  for full_key in Storage.keys(:local) {
    key = full_key.strip_prefix("{name}/") else continue
    put(edit texts, key, Storage.get(:local, full_key))
  }

  texts
}

fn put<T: Copy + Owned>(edit values: Map<Text, T>, key: Str, value: T?) {
  if value is some(kept) { values[key] = kept } else { _ = values.swap_remove(key) }
}

// The page shows an action's failure as a notice, and the move that called it goes on.
pub action report_failed_save() {
  fail calls.invalid("Your changes couldn't be saved on this device.")
}
