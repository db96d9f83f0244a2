# Reviews

## 2027-01-08, at 3030b77, after the flush

I found one small bug. The page was tried as built, in Chromium, and not on a real phone.
No gap that README.md names needs a new decision from the owner.

### Bug: a long press on "Flush the grates" pauses the game and shuts the sluice

- **Input.** On a touch screen, in The Undercroft, hold "Hold to flood" for 3 seconds and let go.
  Then keep a finger on "Flush the grates" for a second. Or keep Space down, and press the flush in
  the same way.
- **Right answer.** The water falls twelve inches and the game carries on, with a held sluice still
  open. The ticket says "If I'm holding the sluice, it stays open" and "Using it mustn't take Space
  away from the sluice", and README.md says "A sluice that you're holding stays open". A press just
  as long on the big button or the picture doesn't pause.
- **What it did.** It flushed, and about 0.7 seconds later it said "Paused. Hold to carry on." With
  fingers alone, the figures stuck at 4,548, 1,100 and 352. With Space still down, the sluice shut
  and stayed shut. A press of 0.6 seconds was fine, and one of 0.75 wasn't. No water is lost, and a
  fresh hold carries on.
- **To see it,** use the touch emulation of Chromium's device mode, which recognizes long presses:
  `Emulation.setEmitTouchEventsForMouse`, and then `Input.emulateTouchFromMouseEvent`. Fingers that
  are sent by `Input.dispatchTouchEvent` don't show it.

### What I tried that was right

- The ticket's seven cases, by the figures, the captions and the records.
- 67 random games with flushes, over all twelve crypts, against a separate model of the rules. The
  figures, deliveries, captions, flush button and records agreed at all 4,237 checks.
- The cellarer in all thirteen crypts, who cleared each and earned no record. The 1,100 nights from
  2028-01-01 can each be cleared, and none by just holding.
- Holding throughout with one flush, which README.md says wasn't measured. In my model, with the
  flush at every tenth tick in turn, that clears none of the twelve and earns no extra star.
- Flushing twice, by a double click, by a held Enter, by a second finger and behind the help.
  Dragging from the sluice onto the flush, and using the keys after the focused button is disabled.
- A worse game after a better one, a reload, records that are cut short or aren't records, and full
  storage. Unreadable records are kept aside, and the player is told of a save that fails.
- 41 sizes of window, with five-digit figures and a long record. Only two overflowed, 480 by 320
  and 568 by 270, which are lower than README.md promises.
