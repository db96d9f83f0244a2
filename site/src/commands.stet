// What a player can ask for besides water, by a button or by a key.
import icons { Icon }
import widgets/dialog
import widgets/shortcuts
import ./long_press
import ./session
import ./sound

type Command = flush | pause | restart | watch | mute | help

const keys: List<shortcuts.Command<Command>> = [
  shortcuts.Command { id: Command.flush, label: "Flush the grates", keys: "down" },
  shortcuts.Command { id: Command.pause, label: "Pause or carry on", keys: "p" },
  shortcuts.Command { id: Command.restart, label: "Start over", keys: "r" },
  shortcuts.Command { id: Command.watch, label: "Watch the cellarer", keys: "w" },
  shortcuts.Command { id: Command.mute, label: "Turn the sound off or on", keys: "m" },
  shortcuts.Command { id: Command.help, label: "How to play", keys: "?" },
]

const verdict_keys = keys.filter(it => it.id is :restart | :watch | :mute)

var listener = shortcuts.Listener()
pub var shows_help = false

// No game goes on behind the help.
tested claim if @shows_help { session.phase != :playing }

pub fn press_key(event: KeyEvent) { run_shortcut(event, keys) }

// A key never leaves a dialog, so the verdict has to listen for itself.
pub fn press_key_at_verdict(event: KeyEvent) { run_shortcut(event, verdict_keys) }

fn run_shortcut(event: KeyEvent, choices: [shortcuts.Command<Command>]) {
  // The listener hears repeats too, or a ↓ that's held would scroll the page.
  if @listener.press(event, choices) is some(command) and not event.repeat { run(command) }
}

fn run(command: Command) {
  match command {
    :flush => session.flush()
    :pause => if session.phase == :paused { session.resume() } else { session.pause() }
    :restart => session.restart()
    :watch => session.watch_cellarer()
    :mute => sound.toggle()
    :help => {
      session.pause()
      @shows_help = true
    }
  }
}

pub view Toolbar() {
  is_paused = session.phase == :paused

  <div class="toolbar">
    <Tool
      command={:pause}
      label={if is_paused { "Carry on" } else { "Pause" }}
      disabled={not is_paused and session.phase != :playing}
    >
      <Icon name={if is_paused { icons.play } else { icons.pause }}/>
    </Tool>
    <Tool command={:restart} label="Start over"><Icon name={icons.rotate_ccw}/></Tool>
    <Tool command={:watch} label="Watch the cellarer"><Icon name={icons.eye}/></Tool>
    <Tool
      command={:mute}
      label="Turn the sound {if sound.is_muted { "on" } else { "off" }}"
      on.contextmenu={long_press.refuse_its_menu(event)}
    >
      <Icon name={if sound.is_muted { icons.volume_x } else { icons.volume_2 }}/>
    </Tool>
    <Tool command={:help} label="How to play"><Icon name={icons.circle_question_mark}/></Tool>
  </div>
  if @shows_help { <Help/> }
}

view Tool(command: Command, label: Str, children: view(), ...button) {
  <button class="ghost icon" aria-label={label} data-tip={label} on.click={run(command)} ...>
    children()
  </button>
}

view Help() {
  <dialog.Dialog class="help" aria-labelledby="help" on.close={@shows_help = false}>
    <h2 id="help" tabindex="-1" autofocus>"Float the cider to the door"</h2>
    <p>
      "Hold the big button, the picture, Space or ↑ to let water in. It fills each chamber and "
      "spills into the next. Let go, and it drains away for good. The game ends when the cistern is "
      "empty, or no barrels are left."
    </p>
    <p>
      "Too high? Once in each game, ↓ or “Flush the grates” drops the water by twelve inches at "
      "once. A chamber with no grate falls only while its water tops every wall on the way to one. "
      "The flush works only while your game is running, and costs no stars."
    </p>
    <ul>
      <li><span class="too-shallow">"▲"</span>"Too shallow: a barrel would strike the wall."</li>
      <li><span class="clear">"●"</span>"Clear: the water is in the wall's green band."</li>
      <li><span class="too-high">"▼"</span>"Too high: a barrel would strike the arch."</li>
    </ul>
    <p>
      "A wall's band and sign are for the next barrel to cross it. Big dark tuns need deeper water "
      "and more headroom than plain barrels, and small pale kegs need less."
    </p>
    <p>
      "A keg cracks while it's under an arch in water that's too high for it. Cracks never heal, "
      "and after two seconds in all it bursts, and is crossed off the cart. One that only touches "
      "the wall is safe."
    </p>
    <p>
      "You earn a star for each third of the barrels that you deliver. A cracked keg counts in full, "
      "but a burst costs the third star."
    </p>
    <shortcuts.Sheet commands={keys}/>
    <button class="primary" on.click={@shows_help = false}>"Back to the crypt"</button>
  </dialog.Dialog>
}
