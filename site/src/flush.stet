// The button for a game's one flush.
import icons { Icon }
import ./long_press
import ./session

pub view FlushButton() {
  <button
    id="flush"
    disabled={not session.can_flush}
    on.click={session.flush()}
    on.pointerdown={if long_press.could_begin(event) { flush_on_landing(event) }}
  >
    <Icon name={icons.arrow_down}/>
    "Flush the grates"
  </button>
}

// A long press makes no click, and nor does a finger while another is holding the sluice.
fn flush_on_landing(event: PointerEvent) {
  // Otherwise lifting it would take the focus back off the sluice.
  event.prevent_default()
  session.flush()
}
