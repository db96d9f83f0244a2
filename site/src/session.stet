// The game that's being played, and the hands that are on its sluice.
import ./records
import ./rules/cellarer { Cellarer }
import ./rules/game { Game, Level, ticks_per_second }
import ./rules/levels
import ./rules/scores { Score }
import ./rules/sluice { Grip, Sluice }
import ./tonight

const tick_ms = 1000.0 / F64(ticks_per_second)

// After a longer stall than this, the game slows down and doesn't leap ahead.
const longest_frame_ms = 250.0

pub type Phase = ready | playing | paused | ending | over

pub var level: Level =
  levels.all.first_where(it => records.all.stars(it.name) == 0) else levels.all[0]

pub var game = Game(@level)
pub var phase = Phase.ready
var sluice = Sluice()

// He's here only while the player is watching him.
var demonstrator: Cellarer? = none

pub live is_watching = @demonstrator is not none
live is_open = @demonstrator?.is_holding else @sluice.is_open()
pub live is_flooding = @phase == :playing and @is_open
pub live can_flush = @phase == :playing and not @is_watching and @game.can_flush()

// The game is always in the crypt that's drawn, and under whose name its score is kept.
tested claim @game.water.crypt == @level.crypt and @game.water.total == @level.cistern

// Every game that ends gets a verdict, and no other does.
tested claim @game.is_over() == (@phase == :ending or @phase == :over)

// No press is left on the sluice of a game that's waiting, or of the cellarer's.
tested claim if @phase == :ready or @phase == :paused or @is_watching { not @sluice.is_open() }

// A game that's yet to start has its flush, and the cellarer's keeps it.
tested claim if @phase == :ready or @is_watching { not @game.has_flushed }

// Tonight's crypt follows the last of the abbey's, and nothing follows that.
pub live next_level: Level? = {
  place = levels.all.find_where(it => it.name == @level.name)
  place.map(i => levels.all.get(i + 1) else tonight.level)
}

pub fn start(take chosen: Level) {
  @game = Game(chosen)
  @level = chosen
  @phase = :ready
  @sluice = Sluice()
  @demonstrator = none
  Window.focus("sluice")
}

pub fn restart() { start(@level) }

pub fn watch_cellarer() {
  restart()
  @demonstrator = Cellarer()
  @phase = :playing
}

// Taking hold of the sluice also starts or resumes the game.
pub fn hold(grip: Grip) {
  if @game.is_over() { return }
  if @is_watching { restart() }
  @sluice.hold(grip)
  @phase = :playing
}

pub fn release(grip: Grip) { @sluice.release(grip) }

pub fn release_keys() { @sluice.release_keys() }

pub fn flush() {
  if not @can_flush { return }
  @game.flush()

  // The flush's button is disabled now, and would swallow keys if it kept the focus.
  Window.focus("sluice")
}

pub fn pause() {
  @sluice = Sluice()
  if @phase == :playing { @phase = :paused }
}

pub fn resume() {
  if @phase == :paused { @phase = :playing }
}

task play {
  run while @phase == :playing

  // Starting halfway through a tick keeps a 60 Hz screen from wavering between none and two.
  var unplayed_ms = tick_ms / 2.0
  var last_frame = await Window.next_frame()
  while not @game.is_over() {
    now = await Window.next_frame()
    unplayed_ms += min(now - last_frame, longest_frame_ms)
    last_frame = now
    while unplayed_ms >= tick_ms {
      tick()
      unplayed_ms -= tick_ms
    }
  }

  if not @is_watching { keep_score() }
  @phase = :ending
}

fn tick() {
  if edit @demonstrator is some(monk) {
    monk.play_tick(edit @game)
  } else {
    @game.tick(@sluice.is_open())
    @sluice.tick()
  }
}

// By app.stet's claim, only this may save a record. It's private, so no other file can save one.
fn keep_score() { records.add(@level.name, Score(@game)) }

// This lets the last barrel land on the cart, and a tapping hand come to rest.
task end_shortly {
  run while @phase == :ending

  await sleep(1.5s)
  @phase = :over
}

// A key that's let go in another window is never reported, and would empty the cistern.
task pause_when_away {
  loop {
    await Window.wait_for(["blur", "visibilitychange"])
    pause()
  }
}
