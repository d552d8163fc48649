// How the shift is going.
import ./game
import ./sharing { KeepButton }
import ./shift { Report, Shift }

pub view Scoreboard() {
  live brief = game.shift.job.brief()
  live percent = game.shift.percent_clean()
  live cleaned = game.shift.washer.dirt.cleaned()

  <section class="panel score" aria-label="Score">
    <h1>"The Sticky Window Washer"</h1>
    <div class="job-brief" class.custom={game.shift.job is not :landmark(_)}>
      <h2>{@brief.title}</h2>
      <p>
        if game.shift.is_overspent() {
          "You used too many flings or rinses for a best."
        } else {
          "{@brief.note}"
        }
      </p>
      <KeepButton/>
    </div>
    <p class="tally">
      <strong id="percent">"{@percent}% clean"</strong>
      <span id="specks">
        "{@cleaned.with_commas()} of {game.shift.washer.dirt.total.with_commas()} specks"
      </span>
    </p>
    <div class="progress">
      <div class="filled" style.width="{@percent}%"></div>
      for goal in @brief.goals {
        <span class="goal" class.earned={@percent >= goal} style.left="{goal}%">
          <b aria-hidden="true">"★"</b>
          <span class="sr-only">"A star at "</span>
          "{goal}%"
        </span>
      }
    </div>
    <p class="news" role="status">{news(game.shift)}</p>
  </section>
}

fn news(shift: Shift) -> Text {
  match shift.phase {
    :in_hand if shift.is_over() => "That's the end of the shift."
    :in_hand => if shift.report is some(report) { describe(report) } else { "Ready to fling." }
    :tumbling(tumble) if tumble.stage == :falling => "It has lost its hold!"
    else => "Cleaning…"
  }
}

fn describe(report: Report) -> Text {
  haul = "Picked up {report.specks.with_noun("speck", "specks")}"
  if report.floors_fallen < 2 {
    "{haul}."
  } else {
    "{haul}, and fell {report.floors_fallen} floors."
  }
}
