import ./controls { SluiceButton }
import ./rules/advice { advise }
import ./session
import ./stage { Stage }
import ./tally { Buckets, Deliveries }

live caption: Text = match session.phase {
  :ready => session.level.hint
  :playing => advise(session.game)
  :paused => "Paused. Hold to carry on."
  :over if session.game.is_won() => "Every barrel is delivered."
  :over => "The cistern is empty."
}

view Page() {
  <main class="dark" on.keydown={controls.press_key(event)} on.keyup={controls.release_key(event)}>
    <header><h1>"Barrels in the Crypt"</h1></header>
    <Stage/>
    <p class="caption" role="status">{@caption}</p>
    <footer>
      <Buckets/>
      <SluiceButton/>
      <Deliveries/>
    </footer>
  </main>
}
