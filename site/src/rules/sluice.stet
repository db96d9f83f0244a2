// Whether the player has the sluice open, from one tick to the next.

pub type Grip = key(Text) | pointer(Int)

// It stays open until the last key or finger has let go of it.
pub type Sluice { grips: List<Grip> = [] }

pub fn Sluice.new() -> Sluice {
  claim not result.is_open()

  Sluice {}
}

pub fn Sluice.is_open(self) -> Bool {
  claim result or @grips.is_empty()

  not @grips.is_empty()
}

pub fn Sluice.hold(edit self, grip: Grip) {
  claim every other: Grip { @grips.has(other) == (other == grip or (old @grips).has(other)) }

  if not @grips.has(grip) { @grips.push(grip) }
}

pub fn Sluice.release(edit self, grip: Grip) {
  claim every other: Grip { @grips.has(other) == (other != grip and (old @grips).has(other)) }

  @grips.retain(other => other != grip)
}

pub fn Sluice.release_keys(edit self) {
  claim every grip: Grip { @grips.has(grip) == (grip is :pointer(_) and (old @grips).has(grip)) }

  @grips.retain(grip => grip is :pointer(_))
}

pub fn Sluice.tick(edit self) {}

// These are all that can happen to a sluice. The rules below hold for any run of them.
type Event = press(Grip) | release(Grip) | command | tick

spec fn Sluice.following(self, events: [Event]) -> Sluice {
  last = events.last() else return self
  var sluice = @following(events[..events.size - 1])
  match last {
    :press(grip) => sluice.hold(grip)
    :release(grip) => sluice.release(grip)
    :command => sluice.release_keys()
    :tick => sluice.tick()
  }

  sluice
}

// A press keeps it open for the next six ticks. Only Command cuts that short, and only for a key.
pub proof fn every_press_counts(sluice: Sluice, grip: Grip, later: [Event]) {
  require later.count_of(:tick) < 6 and (grip is :pointer(_) or not later.has(:command))
  claim sluice.following([:press(grip)]).following(later).is_open()
}

// Presses don't save up: six ticks after the last, it's shut unless something still holds it.
pub proof fn shuts_in_time(sluice: Sluice, later: [Event]) {
  require later.count_of(:tick) >= 6 and later.all(event => event is not :press(_))
  claim sluice.following(later).is_open() == not sluice.following(later).grips.is_empty()
}

// Nothing but a press opens it.
pub proof fn stays_shut(sluice: Sluice, later: [Event]) {
  require not sluice.is_open() and later.all(event => event is not :press(_))
  claim not sluice.following(later).is_open()

  if later.size > 0 { stays_shut(sluice, later[..later.size - 1]) }
}
