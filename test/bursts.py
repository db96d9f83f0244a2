#!/usr/bin/env python3
"""Listens as a steady flood bursts both of The Cooperage's kegs."""
from support.chromium import open_game
from support.microphone import MICROPHONE, TONES
from support.play import choose


def tones_of_a_steady_flood(first_script=""):
    with open_game(MICROPHONE + TONES + first_script) as page:
        choose(page, "The Cooperage")
        page.wait_for_text("Dark tuns")
        page.key_down(" ")
        page.wait_for_text("2 kegs burst.")
        return page.run("tones")


# A plop slides up and a bell holds its pitch, so only a burst falls.
cracks = [tone for tone in tones_of_a_steady_flood() if tone["to"] < tone["from"]]
frames = {tone["frame"] for tone in cracks}
assert len(frames) == 2, f"there were {len(frames)} cracks"
assert max(tone["peak"] for tone in cracks) > 0.01, "no crack reached the speakers"

assert tones_of_a_steady_flood('localStorage.muted = "true"') == [], "a muted game has tones"
