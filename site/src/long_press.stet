// The rule for a long press, and for the browser's menu that it asks for.
//
// A menu that opens pauses the game. But a long press should interrupt a game no more than a click
// does, so each control whose click leaves the game running refuses it a menu:
//
// - A `Handle`, which is the picture or the big button, refuses every menu, even a right click's.
//   A long press is the very way to use it.
// - The flush and the sound's switch refuse only a finger's or a pen's, and leave a mouse its menu.
//
// The flush's handler is on the box around the levers, and not on its button. There it also hears a
// press in the gap beside the button, and doesn't rely on a disabled button to get events.
import browser
import ./session

// Only these can make a long press. A mouse asks for the menu by a right click.
fn is_finger_or_pen(event: PointerEvent) -> Bool { event.touch or event.pen }

// A long press makes no click, so the flush acts as soon as a press that could be one lands.
pub fn could_begin(event: PointerEvent) -> Bool { is_finger_or_pen(event) and event.button == 0 }

pub fn refuse_every_menu(event: PointerEvent) { event.prevent_default() }

pub fn refuse_its_menu(event: PointerEvent) {
  if is_finger_or_pen(event) { event.prevent_default() }
}

// A key that's let go in the menu is never reported, and would empty the cistern.
task pause_for_menu {
  window.on_contextmenu(event => if not event.default_prevented { session.pause() })
}
