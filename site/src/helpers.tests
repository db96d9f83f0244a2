import test_tabs { BrowserTab, TestColor, css, open_tab, wait }
import ./picture/frame
import ./rules/scores { Score }

// Five frames a second is enough for the game to keep time, and is quick to test.
pub fn open_game() -> BrowserTab {
  tab = open_tab("/")
  tab.set_frame_rate(5)
  wait(1s)
  tab
}

pub fn hold_for(tab: BrowserTab, time: Duration) {
  tab.key_down("space")
  wait(time)
  tab.key_up("space")
}

pub fn is_flooding(tab: BrowserTab) -> Bool {
  tab.attribute(css("#sluice"), "aria-pressed") == "true"
}

// Returns the figures for the cistern, the crypt, the drain and the total.
pub fn buckets(tab: BrowserTab) -> List<Int> {
  tab.texts(css(".buckets dd"))
    .map(text => text.replace(",", "").to_int() else panic("not a number"))
}

// Reads one of the two canvases, in the picture's own units.
pub fn paint_at(tab: BrowserTab, x: F64, y: F64, canvas: Str = "#crypt") -> TestColor {
  scale = tab.bounding_box(css(canvas)).width / frame.width
  tab.color_at(css(canvas), x * scale, y * scale)
}

// One long flood and a wait are enough to clear the first crypt.
pub fn clear_first_crypt(tab: BrowserTab) {
  hold_for(tab, 6s)
  wait(11s)
}

pub fn open_cooperage() -> BrowserTab {
  tab = open_game()
  tab.click("The Cooperage, 0 stars")
  tab
}

// Holds and waits in turn, for these lengths of time.
pub fn play(tab: BrowserTab, turns: [Duration]) {
  for turn, time in turns {
    if turn % 2 == 0 { hold_for(tab, time) } else { wait(time) }
  }
}

// This is a crypt's name, and its best game.
pub type Best = (Text, Score)

pub fn best(crypt: Str, delivered: Size, barrels: Size, spare: Int = 0) -> Best {
  (crypt, Score { delivered, barrels, buckets_left: spare })
}

// The text is written out by hand, so that a change to how players' records are stored is noticed.
pub fn stored_text(bests: [Best]) -> Text {
  entries = bests.map(((crypt, score)) => {
    counts = "\"delivered\":{score.delivered},\"barrels\":{score.barrels}"
    "\"{crypt}\":\{{counts},\"buckets_left\":{score.buckets_left}}"
  })

  `{"best":{` + entries.join(",") + "}}"
}

// Saves these as another tab would, or clears the storage if there are none. A tab that's asleep
// doesn't hear of it.
pub fn store_records(tab: BrowserTab, bests: [Best], is_heard: Bool = true) {
  text: Text? = if bests.is_empty() { none } else { stored_text(bests) }
  tab.store(:local, "records", text, is_heard: is_heard)
}
