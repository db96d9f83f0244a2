// What the picture remembers from one frame to the next. None of it affects the game.

pub data Scene {
  seconds: F64 = 0.0,
  // These go from 0 to 1, and ease in and out so that quick taps don't flicker.
  inflow: F64 = 0.0,
  outflow: F64 = 0.0,
  // This has the seconds since each delivered barrel reached the door.
  deliveries: List<F64> = [],
}

pub type Tide = still | flooding | ebbing

pub fn Scene.advance(edit self, seconds: F64, tide: Tide, delivered: Int) {
  @seconds += seconds
  @inflow = ease(@inflow, tide == :flooding, seconds * 9.0)
  @outflow = ease(@outflow, tide == :ebbing, seconds * 5.0)
  for edit age in @deliveries { age += seconds }
  @deliveries.truncate(delivered)
  while @deliveries.size < delivered { @deliveries.push(0.0) }
}

fn ease(value: F64, is_on: Bool, step: F64) -> F64 {
  if is_on { min(value + step, 1.0) } else { max(value - step, 0.0) }
}
