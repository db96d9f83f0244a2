// The ways to hold the sluice open.
import ./long_press
import ./rules/sluice { Grip }
import ./session

pub fn press_key(event: KeyEvent) {
  // A Mac doesn't report a key that's let go while Command is down, so none holds through that.
  if event.meta { session.release_keys() }
  if event.key != " " and event.key != "ArrowUp" { return }
  event.prevent_default()
  hold_key(event)
}

fn hold_key(event: KeyEvent) {
  // A key that's still down from before doesn't start a game, or end a pause.
  if not event.repeat and not event.meta { session.hold(grip_of(event)) }
}

pub fn release_key(event: KeyEvent) { session.release(grip_of(event)) }

// A key is known by its place, since two can share a name, and Shift can change one's name while
// it's down. A keyboard on the screen may give no place.
fn grip_of(event: KeyEvent) -> Grip {
  :key(if event.code.is_empty() { event.key } else { event.code })
}

// Pressing anywhere on this holds the sluice open.
pub view Handle(children: view()) {
  <div
    class="handle"
    on.pointerdown={if event.button == 0 { session.hold(:pointer(event.id)) }}
    // This keeps hold of a pointer that strays outside, so that its release is heard.
    on.pointermove={}
    on.pointerup={session.release(:pointer(event.id))}
    on.pointercancel={session.release(:pointer(event.id))}
    on.contextmenu={long_press.refuse_every_menu(event)}
  >
    children()
  </div>
}

pub view SluiceButton() {
  <Handle>
    <button
      id="sluice"
      class="big"
      aria-pressed={session.is_flooding}
      on.keydown.enter={hold_key(event)}
    >
      "Hold to flood"
    </button>
  </Handle>
}
