// Keeps the journal across reloads and tabs. Only what the player chose is saved, and the results
// and patches are worked out again, so saved text can't hold a wrong one.
import storage
import ./journal { Journal, Throw }
import ./save { Reading }

const save_key = "journal"

live saved =
  storage.slot(save_key, Reading {}, from_text: text => some(save.read(text)), to_text: save.write)

live other_tabs = storage.watch(save_key, on.outside_change: @copies = copy_keys())

pub var journal = Journal()
var copies = copy_keys()

pub live handfuls = @journal.handfuls()
pub live damage = @saved.value.damage
pub live is_empty = @journal.throws.is_empty() and @damage is none and @copies.is_empty()

task follow_saved_throws {
  restart on @saved.value

  @journal.catch_up(@saved.value.throws)
}

pub fn record(throw: Throw) {
  copy_if_damaged()
  @saved.change(it => {
    it.throws.push(throw)
    it.damage = none
  })

  @journal.catch_up(@saved.value.throws)
}

pub fn erase() {
  // A key can be removed even when storage is too full for the slot to save.
  _ = Storage.set(:local, save_key, none)
  @saved.set(Reading {})
  for key in copy_keys() { _ = Storage.set(:local, key, none) }
  @copies = copy_keys()
}

// Keeps a damaged save's text, without replacing an earlier one's. Play goes on if there's no room.
fn copy_if_damaged() {
  text = Storage.get(:local, save_key) else return
  if save.read(text).damage is none { return }

  var key = "{save_key}.unread", number = 1
  while Storage.get(:local, key) is some(kept) and kept != text {
    number += 1
    key = "{save_key}.unread.{number}"
  }

  _ = Storage.set(:local, key, text)
  @copies = copy_keys()
}

// These include "journal.replaced", which the slot makes by itself.
fn copy_keys() -> List<Text> {
  Storage.keys(:local).filter(key => key.starts_with("{save_key}."))
}
