import widgets/tooltips
import ./commands { Toolbar }
import ./controls { SluiceButton }
import ./flush { FlushButton }
import ./long_press
import ./picker { Picker }
import ./rules/advice { advise }
import ./rules/scores { Score }
import ./session
import ./sound
import ./stage { Stage }
import ./tally { Buckets, Deliveries }
import ./verdict { Verdict }

// Nothing saves but the end of a game and the sound's switch, so nothing else can spoil a record.
claim never uses Storage.set except [session.keep_score, sound.toggle]

live caption: Text = match session.phase {
  :ready => session.level.hint
  :playing if session.is_watching => "The cellarer is playing. Hold to start a game of your own."
  :playing => advise(session.game)
  :paused if session.is_watching => "The cellarer is resting. Hold to start a game of your own."
  :paused => "Paused. Hold to carry on."
  :ending | :over => verdict.summary(Score(session.game), session.game.bursts())
}

view Page() {
  <main
    class="dark"
    on.keydown={
      sound.wake()
      controls.press_key(event)
      commands.press_key(event)
    }
    on.keyup={controls.release_key(event)}
    on.pointerdown={if not event.touch { sound.wake() }}
    on.pointerup={sound.wake()}
  >
    <header>
      <hgroup><h1>"Barrels in the Crypt"</h1><p>{session.level.name}</p></hgroup>
      <Picker/>
      <Toolbar/>
    </header>
    <Stage/>
    <p class="caption" role="status">{@caption}</p>
    <footer>
      <Buckets/>
      <div class="levers" on.contextmenu={long_press.refuse_its_menu(event)}>
        <FlushButton/>
        if session.phase == :over {
          <button class="big" on.click={session.restart()}>"Play again"</button>
        } else {
          <SluiceButton/>
        }
      </div>
      <Deliveries/>
    </footer>
    <p class="turn-hint muted">"Turn your screen sideways for a larger crypt."</p>
    if session.phase == :over { <Verdict/> }
    <tooltips.Tooltips/>
  </main>
}
