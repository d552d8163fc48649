// The controls for throwing the toy, and for rinsing it.
import icons { Icon }
import ./dial { Dial }
import ./fling { Fling, Force, Spin }
import ./game

pub view Controls() {
  <section class="panel controls" aria-label="Throw">
    <Dial
      id="force"
      label="Force"
      setting={game.aim.force}
      least={0}
      most={fling.most_force}
      step={5}
      words={describe_force(game.aim.force)}
      on.input={game.set_aim(Fling { ..game.aim, force: value })}
    />
    <Dial
      id="spin"
      label="Spin"
      setting={game.aim.spin}
      least={-fling.most_spin}
      most={fling.most_spin}
      step={5}
      words={describe_spin(game.aim.spin)}
      on.input={game.set_aim(Fling { ..game.aim, spin: value })}
    />
    <div class="actions">
      <button
        id="fling"
        class="primary"
        disabled={not game.shift.can_fling()}
        on.click={game.fling()}
      >
        <Icon name={icons.send}/>
        "Fling"
        <small>"{game.shift.flings_left} left"</small>
      </button>
      <button id="rinse" disabled={not game.shift.can_rinse()} on.click={game.rinse()}>
        <Icon name={icons.droplets}/>
        "Rinse"
        <small>"{game.shift.rinses_left} left"</small>
      </button>
    </div>
  </section>
}

table describe_force(force: Force) -> Str {
  0..=24  => "a pat"
  25..=54 => "a slap"
  55..=84 => "a smack"
  else    => "a splat"
}

fn describe_spin(spin: Spin) -> Text {
  if spin == 0 { "none" } else if spin < 0 { "{-spin} left" } else { "{spin} right" }
}
