// The player's best scores, which are saved in the browser as soon as they're reached.
import storage
import ./grip { Percent }
import ./jobs { Job }
import ./prior_best { PriorBest }
import ./records { Records, read }
import ./shift { Shift }

// The game has the one scorekeeper, and tells it how the shift is going. That includes calling
// `hear_other_tab` from `on.outside_change`, since only the game has the shift.
pub helper scorekeeper(on.outside_change) {
  live saved =
    storage.slot("records", Records(), from_text: read, on.outside_change: on.outside_change())

  // The job that the page opens with.
  pub var opening_job = @saved.value.next_job()

  var prior_best = PriorBest(best_at(@opening_job))

  pub fn best_at(job: Job) -> Percent { @saved.value.best_at(job) }

  pub fn is_new_best(shift: Shift) -> Bool { @prior_best.is_beaten_by(shift.fair_score()) }

  pub fn begin(job: Job) { @prior_best = PriorBest(best_at(job)) }

  // An edit has just moved `shift` on from the job `left`, whose design may be the same.
  pub fn follow_edit(left: Job, shift: Shift) {
    (record_left, record) = (best_at(left), best_at(shift.job))
    @prior_best.leave(left, record_left)
    @prior_best.arrive_at(shift.job, record)
    save_if_best(shift)
  }

  // Another tab may have beaten this shift's score, or saved over it at the same moment.
  pub fn hear_other_tab(shift: Shift) {
    record = best_at(shift.job)
    @prior_best.hear_of(record, shift.percent_clean())
    save_if_best(shift)
  }

  pub fn save_if_best(shift: Shift) {
    if shift.fair_score() > best_at(shift.job) { save(shift) }
  }

  pub fn save(shift: Shift) { save_score(@saved, shift) }
}

// This is outside the helper so that app.stet's claims can name it.
fn save_score(saved: storage.slot<Records>, shift: Shift) {
  (job, percent) = (shift.job, shift.fair_score())
  saved.change(it => it.note(job, percent))
}
