#!/usr/bin/env python3
"""Listens to what the game sends to the speakers."""
from support.chromium import open_game
from support.microphone import MICROPHONE

# This is a thousandth of full volume. The quietest sound, the grates', is ten times louder.
SILENCE = 0.001


def switch_sound(page, state):
    page.run(f"""document.querySelector('[aria-label="Turn the sound {state}"]').click()""")


def listen_for(page, seconds):
    # This goes by the sound's own clock, which falls behind on a busy machine.
    start = page.run("microphone.context.currentTime")
    page.wait_until(f"microphone.context.currentTime > {start + seconds}")


def expect_silence(page, when, after_seconds=0.3):
    listen_for(page, after_seconds)
    loudness = page.run("loudness()")
    assert loudness < SILENCE, f"there's sound {when}, at {loudness:.3f} of full volume"


def expect_sound_until_muted(page, name, at_least):
    page.wait_until(f"loudness() > {at_least}")
    switch_sound(page, "off")
    expect_silence(page, f"after muting {name}")
    switch_sound(page, "on")


with open_game(MICROPHONE) as page:
    page.press(" ")
    page.wait_until("sluice.ariaPressed == 'false'")
    listen_for(page, 0.7)
    expect_sound_until_muted(page, "the grates", at_least=0.005)
    page.key_down(" ")
    expect_sound_until_muted(page, "the sluice", at_least=0.05)
    page.key_up(" ")
    page.press("p")
    expect_silence(page, "in a pause", after_seconds=1)

    # The water stops with the game, which leaves only the last bell to hear.
    page.press("w")
    page.wait_for_text("3 of 3")
    listen_for(page, 0.3)
    expect_sound_until_muted(page, "a bell", at_least=0.005)

# Sound can't start until a finger is lifted, by when its tap has already opened the sluice. With no
# frames, the six ticks last for as long as it takes to listen.
with open_game(MICROPHONE) as page:
    page.run("requestAnimationFrame = () => 0")
    page.tap("#crypt")
    page.wait_until("window.microphone != null")
    listen_for(page, 0.3)
    assert page.run("loudness()") > 0.05, "the sluice isn't heard for a finger's first tap"

with open_game(MICROPHONE + 'localStorage.muted = "true"') as page:
    page.press("w")
    page.run("var loudest = 0; setInterval(() => loudest = Math.max(loudest, loudness()), 10)")
    page.wait_for_text("Your turn")
    assert page.run("loudest") < SILENCE, "there's sound in a game that was muted from the start"
