// The controls for throwing the toy, and for rinsing it.
import icons { Icon }
import ./game

pub view Controls() {
  <section class="panel controls" aria-label="Throw">
    <div class="actions">
      <button
        id="fling"
        class="primary"
        disabled={not game.shift.can_fling()}
        on.click={game.fling()}
      >
        <Icon name={icons.send}/>
        "Fling"
        <small>"{game.shift.flings_left} left"</small>
      </button>
      <button id="rinse" disabled={not game.shift.can_rinse()} on.click={game.rinse()}>
        <Icon name={icons.droplets}/>
        "Rinse"
        <small>"{game.shift.rinses_left} left"</small>
      </button>
    </div>
  </section>
}
