#!/usr/bin/env python3
"""Listens to what the game sends to the speakers."""
from support.chromium import open_game

# This is a thousandth of full volume. The quietest sound, the grates', is ten times louder.
SILENCE = 0.001

MICROPHONE = """{
  const connect = AudioNode.prototype.connect
  AudioNode.prototype.connect = function (to, ...rest) {
    if (to instanceof AudioDestinationNode) {
      window.microphone ??= new AnalyserNode(this.context)
      connect.call(this, microphone)
    }
    return connect.call(this, to, ...rest)
  }

  window.loudness = () => {
    const samples = new Float32Array(microphone.fftSize)
    microphone.getFloatTimeDomainData(samples)
    return Math.max(...samples.map(Math.abs))
  }
}"""


def switch_sound(page, state):
    page.run(f"""document.querySelector('[aria-label="Turn the sound {state}"]').click()""")


def expect_silence(page, when, after_seconds=0.3):
    # This goes by the sound's own clock, which falls behind on a busy machine.
    start = page.run("microphone.context.currentTime")
    page.wait_until(f"microphone.context.currentTime > {start + after_seconds}")
    loudness = page.run("loudness()")
    assert loudness < SILENCE, f"there's sound {when}, at {loudness:.3f} of full volume"


with open_game(MICROPHONE) as page:
    page.press("w")
    page.wait_for_text("3 of 3")
    switch_sound(page, "off")
    expect_silence(page, "after muting a bell")
