#!/usr/bin/env python3
"""Rests a finger on the page, in the touch emulation that recognizes a long press."""
import contextlib

from support.chromium import open_game
from support.play import CLOCK, choose, figures, is_flooding, is_paused, wait

EARS = """
  for (const name of ["contextmenu", "pointerup"]) {
    addEventListener(name, event => { window[name] = event }, true)
  }
"""


@contextlib.contextmanager
def long_press(page, point):
    """Keeps a finger there, from when the browser has taken it for a long press."""
    touch = {"x": round(point["x"]), "y": round(point["y"]), "button": "left", "clickCount": 1}
    page.run("window.contextmenu = window.pointerup = null")
    page.call("Input.emulateTouchFromMouseEvent", type="mousePressed", **touch)
    page.wait_until("contextmenu != null")
    yield
    page.call("Input.emulateTouchFromMouseEvent", type="mouseReleased", **touch)
    page.wait_until("pointerup != null")


def flush_once_and_carry_on(page):
    page.key_down(" ")
    wait(page, 3)
    with long_press(page, page.middle("#flush")):
        assert figures(page) == [4548, 1188, 264], figures(page)
        wait(page, 1)
        assert not is_paused(page), "the flush paused the game"
        assert is_flooding(page) and figures(page) == [4064, 1672, 264], figures(page)

    with long_press(page, page.middle("#flush:disabled")):
        wait(page, 1)
    assert not is_paused(page), "the disabled button paused the game"
    assert is_flooding(page) and figures(page) == [3580, 2156, 264], figures(page)


def begin_flooding(page):
    page.run("document.querySelector('dialog .primary')?.click()")
    choose(page, "The Undercroft")
    page.key_up(" ")
    page.key_down(" ")
    wait(page, 1)


def carries_on(page):
    cistern = figures(page)[0]
    wait(page, 0.2)
    return is_flooding(page) and figures(page)[0] < cistern < 6000


def interrupt_no_more_than_a_click(page):
    """Tries the picture and every button, so one that's added later is tried too."""
    selector = "button, #crypt"
    controls = f"document.querySelectorAll('{selector}')"
    harmless, faults = 0, []
    for index in range(page.run(f"{controls}.length")):
        control = f"{controls}[{index}]"
        begin_flooding(page)
        page.run(f"{control}.click()")
        if not carries_on(page):
            continue

        harmless += 1
        begin_flooding(page)
        with long_press(page, page.middle(selector, index)):
            pass
        if not carries_on(page):
            faults.append(page.run(f"{control}.ariaLabel ?? {control}.textContent"))
    assert harmless == 4 and not faults, (harmless, faults)


def pause_for_a_menu_that_opens(page):
    for selector in "h1", "nav button", "[aria-label='Start over']":
        begin_flooding(page)
        with long_press(page, page.middle(selector)):
            assert not page.run("contextmenu.defaultPrevented") and is_paused(page), selector


def flush_as_a_pen_lands(page):
    """Chromium emulates no long press for a pen. A real one would be followed by no click."""
    begin_flooding(page)
    pen = {"pointerType": "pen", "button": "left", "clickCount": 1, **page.middle("#flush")}
    page.call("Input.dispatchMouseEvent", type="mousePressed", **pen)
    assert figures(page) == [5516, 352, 132], figures(page)
    page.call("Input.dispatchMouseEvent", type="mouseReleased", **pen)
    assert carries_on(page)


with open_game(CLOCK + EARS) as page:
    page.resize(1280, 720)
    page.call("Emulation.setEmitTouchEventsForMouse", enabled=True, configuration="mobile")
    flush_once_and_carry_on(page)
    interrupt_no_more_than_a_click(page)
    pause_for_a_menu_that_opens(page)
    page.call("Emulation.setEmitTouchEventsForMouse", enabled=False)
    flush_as_a_pen_lands(page)
