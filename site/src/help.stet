// The keyboard's shortcuts, and the dialog that explains the game.
import widgets/dialog
import widgets/shortcuts { Command }
import ./aiming
import ./design
import ./dirt
import ./game
import ./jobs { custom_goals }
import ./shelf
import ./sound

type Shortcut = fling | rinse | speed | sound | give_up | help

// As a constant, this would stop the proof of app.stet's claim about Surprise me.
fn commands() -> List<Command<Shortcut>> {
  [
    Command { id: Shortcut.fling, label: "Fling", keys: "f" },
    Command { id: Shortcut.rinse, label: "Rinse", keys: "r" },
    Command { id: Shortcut.speed, label: "Fast or slow", keys: "s" },
    Command { id: Shortcut.sound, label: "Sound on or off", keys: "m" },
    Command { id: Shortcut.give_up, label: "Give up a pull", keys: "escape" },
    Command { id: Shortcut.help, label: "This help", keys: "?" },
  ]
}

var listener = shortcuts.Listener()
var is_open = false

pub fn open() { @is_open = true }

pub fn press_key(event: KeyEvent) {
  if event.repeat { return }
  shortcut = @listener.press(event, commands()) else return
  match shortcut {
    :fling => game.fling()
    :rinse => game.rinse()
    :speed => game.toggle_speed()
    :sound => sound.toggle()
    :give_up => aiming.give_up()
    :help => open()
  }
}

pub view Help() {
  if @is_open {
    <dialog.Dialog class="help light" aria-label="How to play" on.close={@is_open = false}>
      <h2 tabindex="-1" autofocus>"How to play"</h2>
      <ul>
        <li>
          <strong>"Aim. "</strong>
          "Click the tower, or Tab to it and use the arrow keys, with Shift for small steps. The "
          "dots show the first few strides, and a cross marks a foot that will miss the glass. "
          "Frames offer no hold."
        </li>
        <li>
          <strong>"Fling. "</strong>
          "Press on the tower, pull back like a slingshot and let go, or use the Fling button. Force "
          "spreads the splat, and spin curves the route."
        </li>
        <li>
          <strong>"Bend. "</strong>
          "Drag a foot, or Tab to it and use the arrow keys. Short limbs scrub a narrow strip "
          "well. Long ones sweep wide and miss more, and uneven ones wander. Mine brings back "
          "the last pose that you made."
        </li>
        <li>
          <strong>"Rinse. "</strong>
          "Each speck that a foot picks up costs it 1% of its stickiness, and filthy feet end in a "
          "long fall. Only the bucket or a pane of running water gets them clean."
        </li>
        <li>
          <strong>"Full feet. "</strong>
          "A foot that carries {dirt.foot_capacity} specks is full, as its gauge says, and picks up "
          "nothing until it's rinsed. What it has no room for stays on the glass."
        </li>
        <li>
          <strong>"Earn stars "</strong>
          "by cleaning as much as you can before the flings run out. A window lights up when three "
          "quarters of its dirt is gone."
        </li>
        <li>
          <strong>"Build "</strong>
          "a tower of your own from a copy of the one on show, or let Surprise me draw one. Pick a "
          "brush and click or drag over the bays, or use the arrow keys and Space. Set its frame, "
          "flings and rinses, and give it a name of up to {design.longest_name} characters. It needs "
          "some dirt, and every bay but sky needs a path to the lowest floor. Corners don't count."
        </li>
        <li>
          <strong>"My towers "</strong>
          "holds up to {shelf.most_towers} different designs in this browser, each with Edit, Share "
          "and Delete. Their stars come at {custom_goals[0]}%, {custom_goals[1]}% and "
          "{custom_goals[2]}%. A best score belongs to a design, so it outlasts a new name, and comes "
          "back with the design after an edit or Delete."
        </li>
        <li>
          <strong>"Carry on. "</strong>
          "Edit your own tower in the middle of a shift there, and change only its name, flings or "
          "rinses. The shift carries on at the edited tower, even in mid-fling. What you've used "
          "stays used, and with no fling left, it ends once the toy is down. A score that took more "
          "flings or rinses than the tower now has isn't its best. Other bays or another frame need "
          "a new shift, and so does a tower that was opened from a link."
        </li>
        <li>
          <strong>"Share "</strong>
          "copies a link to your tower, with your best as the score to beat. A tie doesn't beat it. "
          "A friend's tower only joins My towers if you press Keep, and their score never becomes "
          "yours."
        </li>
      </ul>
      <shortcuts.Sheet commands={commands()}/>
      <footer><button class="primary" on.click={@is_open = false}>"Back to work"</button></footer>
    </dialog.Dialog>
  }
}
