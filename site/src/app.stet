import ./controls { SluiceButton }
import ./stage { Stage }
import ./tally { Buckets, Deliveries }

view Page() {
  <main class="dark" on.keydown={controls.press_key(event)} on.keyup={controls.release_key(event)}>
    <header><h1>"Barrels in the Crypt"</h1></header>
    <Stage/>
    <footer>
      <Buckets/>
      <SluiceButton/>
      <Deliveries/>
    </footer>
  </main>
}
