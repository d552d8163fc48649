// The verdict at the end of a shift.
import widgets/dialog
import ./game
import ./hiring
import ./job_board { Stars }
import ./modals
import ./sharing { KeepButton }

// This is drawn while a shift is over. It waits a moment, so that the landing can be seen, and then
// until any other dialog has closed. If the tower has been scrolled away, it's brought back.
pub view Verdict() {
  var is_open = false
  live job = game.shift.job
  live percent = game.shift.percent_clean()

  task open_soon {
    await sleep(1200ms)
    await modals.wait_until_all_are_closed()
    Window.scroll_into_view("stage")
    @is_open = true
  }

  if @is_open {
    <dialog.Dialog class="verdict light" aria-label="The verdict" on.close={@is_open = false}>
      <Stars count={game.shift.stars()}/>
      <h2>{headline(game.shift.stars())}</h2>
      <p id="summary">
        <bdi>{@job.brief().title}</bdi>
        " is {@percent}% clean, with "
        "{game.shift.lit_panes().size.with_noun("window", "windows")} lit. "
        if @job is :shared(sent) and sent.best > 0 { "{contest(@percent, sent.best)} " }
        if game.scores.is_new_best(game.shift) { "That's a new best. " }
        if @job.brief().goals.first_where(goal => goal > @percent) is some(goal) {
          "The next star is at {goal}%."
        }
      </p>
      <footer>
        <button on.click={@is_open = false}>"Look at it"</button>
        <KeepButton/>
        <button class.primary={game.shift.stars() == 0} on.click={hiring.take_job(@job)}>
          "Try again"
        </button>
        if @job.next() is some(next) {
          <button class.primary={game.shift.stars() > 0} on.click={hiring.take_job(next)}>
            "Next job"
          </button>
        }
      </footer>
    </dialog.Dialog>
  }
}

fn contest(percent: Int, to_beat: Int) -> Text {
  if percent > to_beat {
    "You beat your friend's {to_beat}%!"
  } else if percent == to_beat {
    "A tie doesn't beat your friend's {to_beat}%."
  } else {
    "You didn't beat your friend's {to_beat}%."
  }
}

table headline(stars: Int) -> Str {
  0    => "Still rather grubby"
  1    => "Daylight at last"
  2    => "The tenants are delighted"
  else => "Employee of the month"
}
