// The list of My towers, which stands below the six jobs.
import icons { Icon }
import ./builder
import ./game
import ./job_board { JobButton }
import ./my_towers

pub view TowerList() {
  <section class="my-towers" aria-label="My towers">
    <header>
      <h2>"My towers"</h2>
      <button id="build" on.click={builder.open_copy(game.shift.job)}>
        <Icon name={icons.hammer}/>
        "Build"
      </button>
    </header>
    if my_towers.all.is_empty() {
      <p class="hint">"Build a tower of your own, and send it to a friend."</p>
    } else {
      <ul class="jobs">
        for tower in my_towers.all key tower.design.key() {
          <li>
            <JobButton job={:own(tower)}/>
          </li>
        }
      </ul>
    }
  </section>
}
