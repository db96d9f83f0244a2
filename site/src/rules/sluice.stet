// Whether the player has the sluice open, from one tick to the next.

const shortest_press_ticks = 6

type TicksLeft = Int where 0 <= it <= shortest_press_ticks
pub type Grip = key(Text) | pointer(Int)

// It stays open until the last key or finger has let go of it, and the last press has had its
// ticks. A key's are counted apart from a pointer's, since Command drops only those.
pub type Sluice { grips: List<Grip> = [], key_ticks: TicksLeft = 0, pointer_ticks: TicksLeft = 0 }

pub fn Sluice.new() -> Sluice {
  claim not result.is_open()

  Sluice {}
}

pub fn Sluice.is_open(self) -> Bool {
  claim result or @grips.is_empty()

  not @grips.is_empty() or @key_ticks > 0 or @pointer_ticks > 0
}

pub fn Sluice.hold(edit self, grip: Grip) {
  claim every other: Grip {
    @grips.has(other) == (other == grip or (old @grips).has(other))
  }

  if not @grips.has(grip) { @grips.push(grip) }
  match grip {
    :key(_) => @key_ticks = shortest_press_ticks
    :pointer(_) => @pointer_ticks = shortest_press_ticks
  }
}

pub fn Sluice.release(edit self, grip: Grip) {
  claim every other: Grip {
    @grips.has(other) == (other != grip and (old @grips).has(other))
  }

  @grips.retain(other => other != grip)
}

pub fn Sluice.release_keys(edit self) {
  claim every grip: Grip {
    @grips.has(grip) == (grip is :pointer(_) and (old @grips).has(grip))
  }

  @grips.retain(grip => grip is :pointer(_))
  @key_ticks = 0
}

pub fn Sluice.tick(edit self) {
  claim @grips == old @grips

  @key_ticks = max(@key_ticks - 1, 0)
  @pointer_ticks = max(@pointer_ticks - 1, 0)
}

// The rest of this file is for the prover. Its rules hold for any run of these events.
type Event = press(Grip) | release(Grip) | command | tick

fn Sluice.following(self, events: [Event]) -> Sluice {
  spec key_left = max(@key_ticks - events.count_of(:tick), 0)
  spec pointer_left = max(@pointer_ticks - events.count_of(:tick), 0)
  claim result.pointer_ticks >= pointer_left
  claim result.key_ticks >= key_left or events.has(:command)
  claim if events.all(event => event is not :press(_)) {
    result.pointer_ticks <= pointer_left
      and result.key_ticks <= key_left
      and result.grips.size <= @grips.size
  }

  last = events.last() else return copy self
  var sluice = @following(events[..events.size - 1])
  match last {
    :press(grip) => sluice.hold(grip)
    :release(grip) => sluice.release(grip)
    :command => sluice.release_keys()
    :tick => sluice.tick()
  }

  sluice
}

// A press keeps it open for the next six ticks. Only Command cuts that short, and only for a key.
pub proof fn every_press_counts(sluice: Sluice, grip: Grip, later: [Event]) {
  require later.count_of(:tick) < 6 and (grip is :pointer(_) or not later.has(:command))
  claim sluice.following([:press(grip)]).following(later).is_open()
}

// Presses don't save up: six ticks after the last, it's shut unless something still holds it.
pub proof fn shuts_in_time(sluice: Sluice, later: [Event]) {
  require later.count_of(:tick) >= 6 and later.all(event => event is not :press(_))
  claim sluice.following(later).is_open() == not sluice.following(later).grips.is_empty()
}

// Nothing but a press opens it.
pub proof fn stays_shut(sluice: Sluice, later: [Event]) {
  require not sluice.is_open() and later.all(event => event is not :press(_))
  claim not sluice.following(later).is_open()
}
