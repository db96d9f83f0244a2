import ./rules/levels
import ./stage { Stage }

view Page() {
  <main class="dark">
    <header><h1>"Barrels in the Crypt"</h1></header>
    <Stage crypt={levels.all[3].crypt}/>
  </main>
}
