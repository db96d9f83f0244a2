#!/usr/bin/env python3
"""Checks that the picture comes back after the browser has lost it."""
from support.chromium import open_game


def lose(page, canvas):
    """Does what a browser does to a canvas when its graphics are reset."""
    page.run(f"""
      {canvas}.dispatchEvent(new Event("contextlost", {{ cancelable: true }}))
      {canvas}.getContext("2d").reset()
      {canvas}.dispatchEvent(new Event("contextrestored"))
    """)


with open_game() as page:
    has_wall = "backdrop.getContext('2d').getImageData(600, 510, 1, 1).data[3] == 255"
    page.wait_until(has_wall)
    lose(page, "backdrop")
    page.wait_until(has_wall)
