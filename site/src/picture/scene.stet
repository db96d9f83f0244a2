// What the picture remembers from one frame to the next. None of it affects the game.
import ../rules/barrels { Barrel }

pub data Scene {
  seconds: F64 = 0.0,
  is_still: Bool = false,
  // These go from 0 to 1, and ease in and out so that quick taps don't flicker.
  inflow: F64 = 0.0,
  outflow: F64 = 0.0,
  // This has the seconds since each barrel was delivered or burst, or none if it's in the crypt.
  seconds_gone: List<F64?> = [],
}

pub type Tide = still | flooding | ebbing

pub fn Scene.advance(edit self, seconds: F64, tide: Tide, barrels: [Barrel]) {
  @seconds += seconds
  @inflow = ease(@inflow, tide == :flooding, seconds * 9.0)
  @outflow = ease(@outflow, tide == :ebbing, seconds * 5.0)
  @seconds_gone = List.filled_by(barrels.size, i => {
    if barrels[i].is_in_crypt() { return none }
    @gone_for(i).map(age => age + seconds) else 0.0
  })
}

pub fn Scene.gone_for(self, barrel: Int) -> F64? { try @seconds_gone.get(barrel) }

fn ease(value: F64, is_on: Bool, step: F64) -> F64 {
  if is_on { min(value + step, 1.0) } else { max(value - step, 0.0) }
}
