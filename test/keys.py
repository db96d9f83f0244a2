#!/usr/bin/env python3
"""Holds the sluice with keys that share a name, or that change theirs while they're down."""
import itertools
from collections import namedtuple

from support.chromium import open_game
from support.play import CLOCK, figures, is_flooding, wait

Stroke = namedtuple("Stroke", "code first_name last_name holds")

STROKES = [
    Stroke("Space", " ", " ", True),
    Stroke("ArrowUp", "ArrowUp", "ArrowUp", True),
    Stroke("Enter", "Enter", "Enter", True),
    Stroke("NumpadEnter", "Enter", "Enter", True),
    Stroke("Numpad8", "ArrowUp", "ArrowUp", True),
    Stroke("Numpad8", "ArrowUp", "8", True),
    Stroke("Numpad8", "8", "ArrowUp", False),
    Stroke("Digit8", "8", "8", False),
    # Some layouts put arrows on the letters, or another character on Space, under a modifier.
    Stroke("KeyE", "ArrowUp", "l", True),
    Stroke("Space", " ", "0", True),
    # A keyboard on the screen may not say where its keys are.
    Stroke("", " ", " ", True),
    Stroke("", "x", "x", False),
]


def let_go_as_an_eight(page):
    page.key_down("ArrowUp", code="Numpad8")
    wait(page, 1)
    page.key_up("8", code="Numpad8")
    assert not is_flooding(page), "the sluice stayed open"
    assert figures(page) == [5516, 484, 0], figures(page)
    wait(page, 1)
    assert figures(page) == [5516, 418, 66], figures(page)


def let_go_of_one_arrow(page):
    page.key_down("ArrowUp", code="Numpad8")
    page.key_down("ArrowUp", code="ArrowUp")
    wait(page, 1)
    page.key_up("ArrowUp", code="Numpad8")
    wait(page, 1)
    assert is_flooding(page), "the other arrow lost its hold"
    page.key_up("ArrowUp", code="ArrowUp")
    assert not is_flooding(page)


def faults_in(page, first, second):
    """Overlaps two strokes. Six ticks after each step, the sluice is open just if one holds it."""
    page.press("r")
    for stroke in first, second:
        page.key_down(stroke.first_name, code=stroke.code)

    for stroke, is_held in (first, second.holds), (second, False):
        page.key_down(stroke.last_name, code=stroke.code, autoRepeat=True)
        page.key_up(stroke.last_name, code=stroke.code)
        wait(page, 0.1)
        if is_flooding(page) != is_held:
            return [(first, second)]
    return []


def end_just_its_own_hold(page):
    faults = []
    for first, second in itertools.permutations(STROKES, 2):
        if first.code != second.code or not first.code:
            faults += faults_in(page, first, second)
    assert not faults, f"{len(faults)} pairs went wrong, such as {faults[0]}"


with open_game(CLOCK) as page:
    let_go_as_an_eight(page)
    let_go_of_one_arrow(page)
    end_just_its_own_hold(page)
