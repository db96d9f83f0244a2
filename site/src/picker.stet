// The row of crypts to choose from.
import icons { Icon }
import ./records
import ./rules/game { Level }
import ./rules/levels
import ./session
import ./tonight

pub view Picker() {
  <nav aria-label="Crypts">
    for i, level in levels.all key i {
      <Choice level={level} label={level.name}>"{i + 1}"</Choice>
    }
    <Choice level={tonight.level} label="Tonight's crypt"><Icon name={icons.moon}/></Choice>
  </nav>
}

view Choice(level: Level, label: Str, children: view()) {
  stars = records.all.stars(level.name)

  <button
    aria-label="{label}, {stars.with_noun("star", "stars")}"
    aria-current={level.name == session.level.name}
    data-tip={label}
    on.click={session.start(level)}
  >
    children()
    <Stars count={stars}/>
  </button>
}

pub view Stars(count: Int) {
  <span class="stars" role="img" aria-label="{count} of 3 stars">
    for star in 0..3 { <span class.earned={star < count}>"★"</span> }
  </span>
}
