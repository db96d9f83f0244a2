// What's said when a game ends.
import widgets/dialog
import ./commands
import ./picker { Stars }
import ./records
import ./rules/game { Game }
import ./rules/scores { Score }
import ./session
import ./sound

fn title(score: Score) -> Str {
  claim (result == "A dry supper") == (score.delivered == 0 and score.barrels > 0)
  claim (result == "A sip for the cellarer") == (0 < score.delivered * 3 < score.barrels)
  claim (result == "Cider for the whole abbey!") == (score.delivered >= score.barrels)

  match score.stars() {
    0 if score.delivered == 0 => "A dry supper"
    0 => "A sip for the cellarer"
    1 => "A cup for the abbot"
    2 => "A merry refectory"
    else => "Cider for the whole abbey!"
  }
}

pub fn summary(score: Score, bursts: Int) -> Text {
  count = "{score.delivered} of {score.barrels}"
  if score.delivered + bursts < score.barrels {
    return "The cistern ran dry with {count} barrels delivered."
  }

  if bursts > 0 { return "No barrels are left, and {count} reached the door." }
  "All {score.barrels} barrels are delivered, with {spare(score)}."
}

fn spare(score: Score) -> Text {
  noun = if score.buckets_left == 1 { "bucket" } else { "buckets" }
  "{score.buckets_left.with_commas()} {noun} to spare"
}

pub fn in_brief(score: Score) -> Text {
  count = "{score.delivered} of {score.barrels}"
  if score.delivered < score.barrels and score.buckets_left == 0 { return count }
  "{count}, {spare(score)}"
}

pub view Verdict() {
  var is_open = true

  // It waits for the help, since its buttons would start a game behind that.
  if @is_open and not commands.shows_help {
    <dialog.Dialog
      class="verdict"
      aria-labelledby="verdict"
      on.close={@is_open = false}
      on.keydown={
        sound.wake()
        commands.press_key_at_verdict(event)
      }
    >
      if session.is_watching {
        <CellarersGame game={session.game}/>
      } else {
        <PlayersGame game={session.game}/>
      }
    </dialog.Dialog>
  }
}

// The focus starts here, so that a Space meant for the sluice doesn't press a button. Enter
// does what the main button does.
view Heading(children: view(), on.enter) {
  <h2 id="verdict" tabindex="-1" autofocus on.keydown.enter={if not event.repeat { on.enter() }}>
    children()
  </h2>
}

fn move_on(stars: Int) {
  if stars > 0 and session.next_level is some(next) {
    session.start(next)
  } else {
    session.restart()
  }
}

view Account(game: Game) {
  bursts = game.bursts()

  <p>{summary(Score(game), bursts)}</p>
  if bursts > 0 { <p>"{bursts.with_noun("keg", "kegs")} burst."</p> }
}

view PlayersGame(game: Game) {
  score = Score(game)
  stars = score.stars()

  <Stars count={stars}/>
  <Heading on.enter={move_on(stars)}>{title(score)}</Heading>
  <Account game={game}/>
  if records.has_new_best { <p class="record">"That's a new best."</p> }
  if records.are_unsaved {
    <p class="unsaved" role="alert">
      "Your records couldn't be saved on this device, so a reload may lose this game."
    </p>
  }
  <div class="row">
    if stars < 3 {
      <button on.click={session.watch_cellarer()}>"Show me"</button>
    }
    <button class.primary={stars == 0 or session.next_level is none} on.click={session.restart()}>
      "Try again"
    </button>
    if session.next_level is some(next) {
      <button class.primary={stars > 0} on.click={session.start(next)}>"Next crypt"</button>
    }
  </div>
}

view CellarersGame(game: Game) {
  <Heading on.enter={session.restart()}>"That's how the cellarer does it"</Heading>
  <Account game={game}/>
  <div class="row"><button class="primary" on.click={session.restart()}>"Your turn"</button></div>
}
