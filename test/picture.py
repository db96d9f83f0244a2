#!/usr/bin/env python3
"""Checks that the picture comes back after the browser has lost it."""
from support.chromium import open_game
from support.play import choose


def lose(page, canvas):
    """Does what a browser does to a canvas when its graphics are reset, and gives the blank."""
    return page.run(f"""
      {canvas}.dispatchEvent(new Event("contextlost", {{ cancelable: true }}))
      {canvas}.getContext("2d").reset()
      var blank = {canvas}.toDataURL()
      {canvas}.dispatchEvent(new Event("contextrestored"))
      blank
    """)


def expect_each_canvas_back(page):
    count = page.run("document.querySelectorAll('canvas').length")
    assert count > 0
    for index in range(count):
        canvas = f"document.querySelectorAll('canvas')[{index}]"

        # The streams take a moment to stop.
        page.wait_until(f"""(async () => {{
          window.before = {canvas}.toDataURL()
          for (let frame = 0; frame < 5; frame++) await new Promise(requestAnimationFrame)
          return {canvas}.toDataURL() == before
        }})()""")
        assert lose(page, canvas) != page.run("before"), "there was nothing to lose"
        page.wait_until(f"{canvas}.toDataURL() == before")


with open_game() as page:
    no_ripples = {"name": "prefers-reduced-motion", "value": "reduce"}
    page.call("Emulation.setEmulatedMedia", features=[no_ripples])
    expect_each_canvas_back(page)

    choose(page, "The Low Arch")
    page.key_down(" ")
    page.wait_until("document.querySelector('.in-crypt dd').textContent.length > 2")
    page.press("p")
    expect_each_canvas_back(page)
