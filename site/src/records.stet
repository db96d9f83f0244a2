// The player's best game in each crypt, which the browser keeps.
//
// If a save fails, the records last in this tab for the visit. They're tried again after each game,
// and the first save that works keeps them all, along with any that another tab has saved.
import json
import storage
import ./rules/scores { Records, Score }

const storage_key = "records"

// The verdict tells of a failed save, since the slot's own notice would cover the levers.
live saved = storage.slot(storage_key, Records {}, shows_notice: false)

pub live all: Records = @saved.value
pub live are_unsaved = @saved.has_failed

// Whether the last score that was added beat an earlier record.
pub var has_new_best = false

// A claim in app.stet lets only the end of a game call this.
pub fn add(crypt_name: Str, score: Score) {
  if @are_unsaved { save_again() }

  // Only `change` sees the newest records, since a tab that's asleep misses what others save.
  @has_new_best = @saved.change(it => it.add(crypt_name, score))
}

// Once a save has failed, `change` won't save over what another tab has written since. So this
// saves the best of both.
fn save_again() {
  var merged = copy @all
  if Storage.get(:local, storage_key) is some(text)
      and json.try_decode<Records>(text) is some(stored) {
    merged.add_all(stored)
  }

  @saved.set(merged)
}
