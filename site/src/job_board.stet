// The list of jobs, and the verdict at the end of one.
import router
import widgets/dialog
import ./game
import ./jobs { Job }
import ./landmarks { Landmark }
import ./modals
import ./sharing { KeepButton }

pub view JobBoard() {
  <nav class="jobs" aria-label="Jobs">
    for landmark in Landmark.all { <JobButton job={:landmark(landmark)}/> }
  </nav>
}

pub view JobButton(job: Job) {
  live best = game.scores.best_at(job)

  <button aria-pressed={job.is_like(game.shift.job)} on.click={take_job(job)}>
    <span class="job-title">{job.brief().title}</span>
    <small>
      if @best > 0 { "{@best}%" }
    </small>
    <Stars count={job.stars_for(@best)}/>
  </button>
}

view Stars(count: Int) {
  <span class="stars" role="img" aria-label="{count} of 3 stars">
    for star in 0..3 { <span class.earned={star < count}>"★"</span> }
  </span>
}

// Asks first, if that would throw away a shift that's half done.
pub action take_job(job: Job) {
  // A link can be opened while the question about another job is showing.
  restart if running

  if game.shift.is_half_done() {
    verb = if job.is_like(game.shift.job) { "Start over" } else { "Leave" }
    detail = "The dirt will come back. Your best score is kept."
    if not await dialog.confirm("{verb} with the job half done?", detail: detail, accept: verb) {
      return sharing.update_address()
    }
  }

  game.start(job)
  sharing.update_address()

  // On a phone, this also scrolls back up to the tower.
  Window.focus("stage")
}

// A shift isn't saved, so leaving the page would throw it away too.
task ask_before_leaving {
  run while game.shift.is_half_done()

  await router.ask_before_leaving("Leave with the job half done?")
}

// This is drawn while a shift is over. It waits a moment, so that the landing can be seen, and then
// until any other dialog has closed. If the tower has been scrolled away, it's brought back.
pub view Verdict() {
  var is_open = false
  live job = game.shift.job
  live percent = game.shift.percent_clean()

  task open_soon {
    await sleep(1200ms)
    await modals.wait_until_all_are_closed()
    Window.scroll_into_view("stage")
    @is_open = true
  }

  if @is_open {
    <dialog.Dialog class="verdict light" aria-label="The verdict" on.close={@is_open = false}>
      <Stars count={game.shift.stars()}/>
      <h2>{headline(game.shift.stars())}</h2>
      <p id="summary">
        <bdi>{@job.brief().title}</bdi>
        " is {@percent}% clean, with "
        "{game.shift.lit_panes().size.with_noun("window", "windows")} lit. "
        if @job is :shared(sent) and sent.best > 0 { "{contest(@percent, sent.best)} " }
        if game.scores.is_new_best(game.shift) { "That's a new best. " }
        if @job.brief().goals.first_where(goal => goal > @percent) is some(goal) {
          "The next star is at {goal}%."
        }
      </p>
      <footer>
        <button on.click={@is_open = false}>"Look at it"</button>
        <KeepButton/>
        <button class.primary={game.shift.stars() == 0} on.click={take_job(@job)}>
          "Try again"
        </button>
        if @job.next() is some(next) {
          <button class.primary={game.shift.stars() > 0} on.click={take_job(next)}>
            "Next job"
          </button>
        }
      </footer>
    </dialog.Dialog>
  }
}

fn contest(percent: Int, to_beat: Int) -> Text {
  if percent > to_beat {
    "You beat your friend's {to_beat}%!"
  } else if percent == to_beat {
    "A tie doesn't beat your friend's {to_beat}%."
  } else {
    "You didn't beat your friend's {to_beat}%."
  }
}

table headline(stars: Int) -> Str {
  0    => "Still rather grubby"
  1    => "Daylight at last"
  2    => "The tenants are delighted"
  else => "Employee of the month"
}
