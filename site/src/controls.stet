// The controls for throwing the toy, and for rinsing it.
import icons { Icon }
import ./fling { Fling, Force, Spin }
import ./game

pub view Controls() {
  <section class="panel controls" aria-label="Throw">
    <label class="dial">
      "Force"
      <input
        type="range"
        aria-label="Force"
        min="0"
        max="100"
        step="5"
        value={game.aim.force}
        on.input={game.set_aim(Fling { ..game.aim, force: value })}
      />
      <span id="force">{describe_force(game.aim.force)}</span>
    </label>
    <label class="dial">
      "Spin"
      <input
        type="range"
        aria-label="Spin"
        min="-100"
        max="100"
        step="5"
        value={game.aim.spin}
        on.input={game.set_aim(Fling { ..game.aim, spin: value })}
      />
      <span id="spin">{describe_spin(game.aim.spin)}</span>
    </label>
    <div class="actions">
      <button
        id="fling"
        class="primary"
        disabled={not game.shift.can_fling()}
        on.click={game.fling()}
      >
        <Icon name={icons.send}/>
        "Fling"
        <small>"{game.shift.flings_left} left"</small>
      </button>
      <button id="rinse" disabled={not game.shift.can_rinse()} on.click={game.rinse()}>
        <Icon name={icons.droplets}/>
        "Rinse"
        <small>"{game.shift.rinses_left} left"</small>
      </button>
    </div>
  </section>
}

table describe_force(force: Force) -> Str {
  0..=24  => "a pat"
  25..=54 => "a slap"
  55..=84 => "a smack"
  else    => "a splat"
}

fn describe_spin(spin: Spin) -> Text {
  if spin == 0 { "none" } else if spin < 0 { "{-spin} left" } else { "{spin} right" }
}
