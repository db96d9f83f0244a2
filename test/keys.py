#!/usr/bin/env python3
"""Holds the sluice with keys that share a name, or that change theirs while they're down."""
from support.chromium import open_game
from support.play import CLOCK, figures, is_flooding, wait


def let_go_as_an_eight(page):
    page.key_down("ArrowUp", code="Numpad8")
    wait(page, 1)
    page.key_up("8", code="Numpad8")
    assert not is_flooding(page), "the sluice stayed open"
    assert figures(page) == [5516, 484, 0], figures(page)
    wait(page, 1)
    assert figures(page) == [5516, 418, 66], figures(page)


def let_go_of_one_arrow(page):
    page.key_down("ArrowUp", code="Numpad8")
    page.key_down("ArrowUp", code="ArrowUp")
    wait(page, 1)
    page.key_up("ArrowUp", code="Numpad8")
    wait(page, 1)
    assert is_flooding(page), "the other arrow lost its hold"
    page.key_up("ArrowUp", code="ArrowUp")
    assert not is_flooding(page)


with open_game(CLOCK) as page:
    let_go_as_an_eight(page)
    let_go_of_one_arrow(page)
