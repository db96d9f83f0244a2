# Reviews

The three bugs below have since been fixed, and the owner has answered the four questions. README.md
says what holds today.

## 2027-01-08, at 8359124, a second look

I looked where the review below didn't, and found two small bugs in the page, and none in the rules.
The page was tried as built, in Chromium. The code hasn't changed, so the bug below is still open.

### Bug: in high contrast, a game that earned no stars shows three

- **Input.** Turn on forced colors, as Windows' contrast themes do. I used Chromium's emulation of
  `forced-colors: active`, in light and in dark. With no records, choose The Low Arch, and hold Space
  to the end.
- **Right answer.** No star is shown as earned. README.md says "You earn a star for each third of the
  barrels", and none was delivered.
- **What it did.** The verdict showed three solid, bright stars over "A dry supper" and "0 of 4
  barrels delivered". A one-star game in The Undercroft showed three too. Crypts that had never been
  played showed three on their buttons, so a player can't see which are left to clear. The saved
  records and the labels for screen readers are right.

### Bug: the keypad's ↑ can leave the sluice open until the cistern is empty

- **Input.** In The Undercroft, hold the keypad's ↑ for a second, and let it go once it has become an
  8 again. With Num Lock on, that's holding Shift and 8, and letting go of Shift first. I sent those
  events through DevTools, and had no real keypad: a keydown of `ArrowUp` and a keyup of `8`, both
  with the code `Numpad8`.
- **Right answer.** The sluice shuts, since no key is down. SPEC.md says "release to drain it", and
  README.md says that six ticks after the last press "it's open just while something still holds it".
- **What it did.** It went on flooding. A tap of Space and a click on the big button didn't shut it,
  and the game was lost, at 0, 5,280 and 720, with 1 of 3 barrels delivered. Another tap of ↑, or a
  pause, does shut it. The keypad's ↑ is fine if it's still ↑ when it's let go.

### For the owner to decide

- **Should every failed save be announced?** With full storage, I finished a game, and dismissed
  "Your changes couldn't be saved on this device." The next game earned three stars and "That's a new
  best." with no notice, and a reload lost it.
- **Should that notice keep clear of the buttons?** Until it's dismissed, it stays through later
  games and takes the presses. It covers all of "Hold to flood" and nearly all of the flush at 320 by
  480, and four fifths of each at 1280 by 720 and 1440 by 900. Space and the picture still work.
- **Should P, R, W and M work in other alphabets?** With the letters that a Russian keyboard sends,
  those four keys do nothing, and nor does P in Greek or Hebrew. Their buttons still work.
- **Should a second finger be able to pause?** While one holds the sluice, a tap on Pause does
  nothing, though a tap on the flush works.

### What I tried that was right

- 2,700 random steps of overlapping keys, mouse presses, Tab, dialogs and changes of crypt, with 35
  verdicts. The buckets always added up, no record got worse, the sluice shut whenever everything was
  let go, Space always opened it again, and the console had no errors.
- The caption at every tick of 600 random games with a flush, in the twelve crypts and 300 nightly
  ones. What it said of the walls and the door was always true.
- The 3,650 nights from 2031-01-05. Each can be cleared with water to spare, and none by just holding.
- A game in tonight's crypt that runs past midnight on New Year's Eve, which is saved under its own
  date. Four time zones from UTC−11 to UTC+14, with Thai, Persian, Arabic and German settings.
- Storage that's forbidden, where the game plays on and keeps its records for the visit. Storage
  that's full and then freed, where the next save also keeps the record that had failed.
- Keeping the mouse or a finger down until the verdict opens, and turning the phone in mid-hold. A
  finger that's lifted over "Next crypt" doesn't press it in the touch emulation that recognizes long
  presses. One sent by `Input.dispatchTouchEvent` does, which I didn't count.
- A verdict with a burst keg and a new best, and the help, in ten sizes of window from 320 by 480.
  Each fits or scrolls, and the flush's button stays put as the caption changes.
- Caps Lock, the keypad's ↓, and the cart with the last crypt's ten barrels on it.

## 2027-01-08, at 3030b77, after the flush

I found one small bug. The page was tried as built, in Chromium, and not on a real phone.
No gap that README.md names needs a new decision from the owner.

### Bug: a long press on "Flush the grates" pauses the game and shuts the sluice

- **Input.** On a touch screen, in The Undercroft, hold "Hold to flood" for 3 seconds and let go.
  Then keep a finger on "Flush the grates" for a second. Or keep Space down, and press the flush in
  the same way.
- **Right answer.** The water falls twelve inches and the game carries on, with a held sluice still
  open. The ticket says "If I'm holding the sluice, it stays open" and "Using it mustn't take Space
  away from the sluice", and README.md says "A sluice that you're holding stays open". A press just
  as long on the big button or the picture doesn't pause.
- **What it did.** It flushed, and about 0.7 seconds later it said "Paused. Hold to carry on." With
  fingers alone, the figures stuck at 4,548, 1,100 and 352. With Space still down, the sluice shut
  and stayed shut. A press of 0.6 seconds was fine, and one of 0.75 wasn't. No water is lost, and a
  fresh hold carries on.
- **To see it,** use the touch emulation of Chromium's device mode, which recognizes long presses:
  `Emulation.setEmitTouchEventsForMouse`, and then `Input.emulateTouchFromMouseEvent`. Fingers that
  are sent by `Input.dispatchTouchEvent` don't show it.

### What I tried that was right

- The ticket's seven cases, by the figures, the captions and the records.
- 67 random games with flushes, over all twelve crypts, against a separate model of the rules. The
  figures, deliveries, captions, flush button and records agreed at all 4,237 checks.
- The cellarer in all thirteen crypts, who cleared each and earned no record. The 1,100 nights from
  2028-01-01 can each be cleared, and none by just holding.
- Holding throughout with one flush, which README.md says wasn't measured. In my model, with the
  flush at every tenth tick in turn, that clears none of the twelve and earns no extra star.
- Flushing twice, by a double click, by a held Enter, by a second finger and behind the help.
  Dragging from the sluice onto the flush, and using the keys after the focused button is disabled.
- A worse game after a better one, a reload, records that are cut short or aren't records, and full
  storage. Unreadable records are kept aside, and the player is told of a save that fails.
- 41 sizes of window, with five-digit figures and a long record. Only two overflowed, 480 by 320
  and 568 by 270, which are lower than README.md promises.
