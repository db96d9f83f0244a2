"""A first script for a page, whose `loudness()` measures what's being sent to the speakers."""

MICROPHONE = """{
  const connect = AudioNode.prototype.connect
  AudioNode.prototype.connect = function (to, ...rest) {
    if (to instanceof AudioDestinationNode) {
      window.microphone ??= new AnalyserNode(this.context)
      connect.call(this, microphone)
    }
    return connect.call(this, to, ...rest)
  }

  window.loudness = () => {
    const samples = new Float32Array(microphone.fftSize)
    microphone.getFloatTimeDomainData(samples)
    return Math.max(...samples.map(Math.abs))
  }
}"""

# This notes each tone as it starts. It also stills the water's noise, so that only tones are heard.
TONES = """{
  window.tones = []
  for (const name of ["setValueAtTime", "exponentialRampToValueAtTime"]) {
    const schedule = AudioParam.prototype[name]
    AudioParam.prototype[name] = function (value, time) {
      (this.values ??= []).push(value)
      return schedule.call(this, value, time)
    }
  }

  const start = OscillatorNode.prototype.start
  OscillatorNode.prototype.start = function (time) {
    const hertz = this.frequency.values
    tones.push({ frame: document.timeline.currentTime, from: hertz[0], to: hertz.at(-1), peak: 0 })
    return start.call(this, time)
  }

  AudioBufferSourceNode.prototype.start = () => {}
  setInterval(() => {
    const latest = tones.at(-1)
    if (latest) latest.peak = Math.max(latest.peak, loudness())
  }, 5)
}"""
