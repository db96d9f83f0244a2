"""A first script for a page, whose `loudness()` measures what's being sent to the speakers."""

MICROPHONE = """{
  const connect = AudioNode.prototype.connect
  AudioNode.prototype.connect = function (to, ...rest) {
    if (to instanceof AudioDestinationNode) {
      window.microphone ??= new AnalyserNode(this.context)
      connect.call(this, microphone)
    }
    return connect.call(this, to, ...rest)
  }

  window.loudness = () => {
    const samples = new Float32Array(microphone.fftSize)
    microphone.getFloatTimeDomainData(samples)
    return Math.max(...samples.map(Math.abs))
  }
}"""
