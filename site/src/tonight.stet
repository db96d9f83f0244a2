// Keeps up with the player's own date, and the crypt that goes with it.
import locale
import time
import ./rules/game { Level }
import ./rules/nightly

var today = local_date()

pub live level: Level = nightly.level_for(@today)

fn local_date() -> time.Date {
  locale.local_date(Clock.now()) else panic("the clock is out of range")
}

task follow_calendar {
  loop {
    await sleep(1m)
    date = local_date()
    if date != @today { @today = date }
  }
}
