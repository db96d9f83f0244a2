#!/usr/bin/env python3
"""Reads the color of the cistern's figure, which turns red once less than an eighth is left."""
from support.chromium import open_game
from support.play import CLOCK, figures, wait

BLUE, RED = "rgb(143, 220, 240)", "rgb(255, 143, 120)"


def expect_cistern(page, buckets, color):
    seen = page.run("getComputedStyle(document.querySelector('.cistern dd')).color")
    assert (figures(page)[0], seen) == (buckets, color), (figures(page), seen)


with open_game(CLOCK) as page:
    page.key_down(" ")
    wait(page, 10)
    expect_cistern(page, 1182, BLUE)
    wait(page, 1)
    expect_cistern(page, 720, RED)
    page.press("r")
    expect_cistern(page, 6000, BLUE)
