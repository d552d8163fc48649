import ./game
import ./jobs { Job }
import ./stage { Stage }

view Page() {
  <main class="game">
    <Stage/>
    <nav class="panel jobs" aria-label="Jobs">
      for job in Job.all {
        <button aria-pressed={job == game.shift.job} on.click={game.start(job)}>
          {job.brief.title}
        </button>
      }
    </nav>
  </main>
}
