#!/usr/bin/env python3
"""Counts the plops and the bells as the cellarer takes three barrels over a wall and out."""
from support.chromium import open_game
from support.microphone import MICROPHONE

# This notes each tone as it starts. It also stills the water's noise, so that only tones are heard.
TONES = """{
  window.tones = []
  for (const name of ["setValueAtTime", "exponentialRampToValueAtTime"]) {
    const schedule = AudioParam.prototype[name]
    AudioParam.prototype[name] = function (value, time) {
      (this.values ??= []).push(value)
      return schedule.call(this, value, time)
    }
  }

  const start = OscillatorNode.prototype.start
  OscillatorNode.prototype.start = function (time) {
    const hertz = this.frequency.values
    tones.push({ frame: document.timeline.currentTime, from: hertz[0], to: hertz.at(-1), peak: 0 })
    return start.call(this, time)
  }

  AudioBufferSourceNode.prototype.start = () => {}
  setInterval(() => {
    const latest = tones.at(-1)
    if (latest) latest.peak = Math.max(latest.peak, loudness())
  }, 5)
}"""

with open_game(MICROPHONE + TONES) as page:
    page.press("w")
    page.wait_for_text("Your turn")
    tones = page.run("tones")

# Tones that start in the same frame make one sound. A plop slides up, and a bell holds its pitch.
frames = sorted({tone["frame"] for tone in tones})
sounds = [[tone for tone in tones if tone["frame"] == frame] for frame in frames]
kinds = ["plop" if sound[0]["to"] > sound[0]["from"] else "bell" for sound in sounds]
assert kinds == ["plop"] * 3 + ["bell"] * 3, f"the sounds were {kinds}"

pitches = [round(min(tone["from"] for tone in bell)) for bell in sounds[3:]]
assert pitches[0] < pitches[1] < pitches[2], f"the bells don't climb: {pitches} hertz"
assert max(plop[0]["peak"] for plop in sounds[:3]) > 0.01, "no plop reached the speakers"
