// A game in which the player flings a sticky toy at a glass tower, to clean it on the way down.
import ./bench { Bench }
import ./controls { Controls }
import ./game
import ./gauges { Gauges }
import ./jobs { Job }
import ./scoreboard { Scoreboard }
import ./stage { Stage }

view Page() {
  <main class="game light">
    <Stage/>
    <div class="side-panels">
      <Scoreboard/>
      <nav class="panel jobs" aria-label="Jobs">
        for job in Job.all {
          <button aria-pressed={job == game.shift.job} on.click={game.start(job)}>
            {job.brief.title}
          </button>
        }
      </nav>
    </div>
    <div class="side-panels">
      <section class="panel workshop" aria-label="The toy">
        <h2>"Drag a foot to bend its limb"</h2>
        <Bench/>
        <Gauges/>
      </section>
      <Controls/>
    </div>
  </main>
}
