// The row of crypts to choose from.
import ./rules/game { Level }
import ./rules/levels
import ./session

pub view Picker() {
  <nav aria-label="Crypts">
    for i, level in levels.all key i { <Choice level={level}>"{i + 1}"</Choice> }
  </nav>
}

view Choice(level: Level, children: view()) {
  stars = session.records.stars(level.name)

  <button
    aria-label="{level.name}, {stars.with_noun("star", "stars")}"
    aria-current={level.name == session.level.name}
    data-tip={level.name}
    on.click={session.start(level)}
  >
    children()
    <Stars count={stars}/>
  </button>
}

pub view Stars(count: Int) {
  <span class="stars" role="img" aria-label="{count} of 3 stars">
    for star in 0..3 { <span class.earned={star < count}>"★"</span> }
  </span>
}
