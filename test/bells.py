#!/usr/bin/env python3
"""Counts the plops and the bells as the cellarer takes three barrels over a wall and out."""
from support.chromium import open_game
from support.microphone import MICROPHONE, TONES

with open_game(MICROPHONE + TONES) as page:
    page.press("w")
    page.wait_for_text("Your turn")
    tones = page.run("tones")

# Tones that start in the same frame make one sound. A plop slides up, and a bell holds its pitch.
frames = sorted({tone["frame"] for tone in tones})
sounds = [[tone for tone in tones if tone["frame"] == frame] for frame in frames]
kinds = ["plop" if sound[0]["to"] > sound[0]["from"] else "bell" for sound in sounds]
assert kinds == ["plop"] * 3 + ["bell"] * 3, f"the sounds were {kinds}"

pitches = [round(min(tone["from"] for tone in bell)) for bell in sounds[3:]]
assert pitches[0] < pitches[1] < pitches[2], f"the bells don't climb: {pitches} hertz"
assert max(plop[0]["peak"] for plop in sounds[:3]) > 0.01, "no plop reached the speakers"
