// Taking a job, and asking first if that or leaving the page would drop a shift that's half done.
import router
import widgets/dialog
import ./address
import ./game
import ./jobs { Job }

// Asks first, if that would throw away a shift that's half done.
pub action take_job(job: Job) {
  // A link can be opened while the question about another job is showing.
  restart if running

  if game.shift.is_half_done() {
    verb = if job.is_like(game.shift.job) { "Start over" } else { "Leave" }
    detail = "The dirt will come back. Your best score is kept."
    if not await dialog.confirm("{verb} with the job half done?", detail: detail, accept: verb) {
      return address.update()
    }
  }

  game.start(job)
  address.update()

  // On a phone, this also scrolls back up to the tower.
  Window.focus("stage")
}

// A shift isn't saved, so leaving the page would throw it away too.
task ask_before_leaving {
  run while game.shift.is_half_done()

  await router.ask_before_leaving("Leave with the job half done?")
}
