// The button for a game's one flush.
import icons { Icon }
import ./session

pub view FlushButton() {
  <button
    id="flush"
    disabled={not session.can_flush}
    on.click={session.flush()}
    on.pointerdown={if event.touch { flush_by_finger(event) }}
  >
    <Icon name={icons.arrow_down}/>
    "Flush the grates"
  </button>
}

// A finger makes no click while another is holding the sluice, so it flushes as it lands.
fn flush_by_finger(event: PointerEvent) {
  // Otherwise lifting it would take the focus back off the sluice.
  event.prevent_default()
  session.flush()
}
