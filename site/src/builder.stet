// The builder, where the player makes a tower. It works on a copy, so the shift behind it goes on.
import icons { Icon }
import random
import router
import widgets/dialog
import ./design { Custom, Design, Draft }
import ./dial { Dial }
import ./game
import ./hiring
import ./jobs { Job }
import ./my_towers
import ./plot { Plot }
import ./shelf
import ./surprise
import ./tower { Bay }

// What the builder was opened with. `replaces` is the one of My towers that's being edited.
data Original { name: Text, draft: Draft, replaces: Design? = none }

// Whether a draft holds none of the player's work.
fn Original.is_ready_made(self, draft: Draft, latest_surprise: Draft?) -> Bool {
  draft == latest_surprise or (@replaces is none and draft == @draft)
}

var original: Original? = none
pub live is_open = @original is not none

pub fn open_copy(job: Job) {
  @original = Original { name: job.brief().title, draft: job.draft() }
}

pub fn open_to_edit(tower: Custom) {
  @original = Original { name: tower.name, draft: tower.design, replaces: tower.design }
}

// Saves a tower, closes the builder, and carries on or takes that job. If it's refused, this
// returns the reason.
fn save(name: Str, draft: Draft, replaces: Design?) -> Text? {
  tower = Custom(name, draft) catch flaw { return flaw.reason }
  my_towers.save(tower, replaced: replaces) catch refusal { return refusal.reason() }
  @original = none
  if replaces is some(replaced) and game.carry_on(replaced, tower) {
    // The Edit button may be gone, so the focus can't go back there.
    Window.focus("stage")
  } else {
    hiring.take_job(:own(tower))
  }

  none
}

fn agrees_to_lose_work(question: Str, detail: Str, accept: Str) -> Bool {
  await dialog.confirm(
    question,
    detail: detail,
    accept: accept,
    decline: "Keep building",
    is_destructive: true,
  )
}

// A design that's neither `draft` nor one of My towers.
fn surprise_after(draft: Draft) -> Design {
  var rng = random.new(Random.bytes(8).load_le64(0))
  var known: List<Draft> = [draft]
  for tower in my_towers.all { known.push(tower.design) }
  surprise.new_design(edit rng, known)
}

pub view Builder() {
  if @original is some(start) { <Editor start={start}/> }
}

view Editor(start: Original) {
  var name = copy start.name
  var draft = copy start.draft
  var brush = Bay.glass5
  var latest_surprise: Draft? = none

  // Why the tower wasn't saved, until it's next changed.
  var refusal: Text? = none

  live has_changes = @name != start.name or @draft != start.draft

  action surprise_me() {
    skip if running

    if not start.is_ready_made(@draft, @latest_surprise) {
      detail = "A surprise will take the place of its bays, frame, flings and rinses."
      if not await agrees_to_lose_work("Replace this design?", detail, "Replace") { return }
    }

    @draft = surprise_after(@draft)
    @latest_surprise = @draft
  }

  task forget_refusal {
    restart on @name, @draft

    @refusal = none
  }

  action close() {
    skip if running

    if @has_changes {
      detail = "Your changes to this tower will be lost."
      if not await agrees_to_lose_work("Close without saving?", detail, "Discard") { return }
    }

    @original = none
  }

  task ask_before_leaving {
    run while @has_changes

    await router.ask_before_leaving("Leave without saving the tower?")
  }

  <dialog.AlertDialog
    class="builder light"
    role="dialog"
    aria-label="The builder"
    on.close={close()}
  >
    <Particulars is_new={start.replaces is none} name={edit @name} draft={edit @draft}/>
    <Plot name={@name} draft={edit @draft} brush={edit @brush}/>
    <section class="panel paintbox">
      <Brushes brush={edit @brush}/>
      if @refusal is some(reason) { <p class="refusal" role="alert">{reason}</p> }
      <footer>
        <button on.click={surprise_me()}><Icon name={icons.dices}/>"Surprise me"</button>
        <button on.click={close()}>"Close"</button>
        <button
          class="primary"
          disabled={my_towers.is_loading}
          on.click={@refusal = save(@name, @draft, start.replaces)}
        >
          "Save"
        </button>
      </footer>
    </section>
  </dialog.AlertDialog>
}

// Everything about a tower but its bays.
view Particulars(is_new: Bool, edit name: Text, edit draft: Draft) {
  <section class="panel particulars">
    <header>
      <h2 tabindex="-1" autofocus>
        if is_new { "Build a tower" } else { "Edit a tower" }
      </h2>
      <output id="speck-count">"{@draft.speck_count().with_commas()} specks"</output>
    </header>
    if is_new and my_towers.all.size >= shelf.most_towers {
      <p class="hint">"My towers is full. Delete one before you build another."</p>
    }
    <label class="dial name">"Name" <input autocomplete="off" value={edit @name}/></label>
    <Dial
      label="Frame"
      setting={@draft.frame}
      least={design.thinnest_frame}
      most={design.thickest_frame}
      on.input={@draft.frame = value}
    />
    <Dial
      label="Flings"
      setting={@draft.flings}
      least={design.fewest_flings}
      most={design.most_flings}
      on.input={@draft.flings = value}
    />
    <Dial
      label="Rinses"
      setting={@draft.rinses}
      least={design.fewest_rinses}
      most={design.most_rinses}
      on.input={@draft.rinses = value}
    />
  </section>
}

view Brushes(edit brush: Bay) {
  <h2>"Pick a brush, and paint the bays"</h2>
  <div class="brushes" role="group" aria-label="Brushes">
    for bay in Bay.all {
      <button
        class="plain brush-{bay.name}"
        style.--filth={bay.filth}
        aria-label={bay.label}
        aria-pressed={bay == @brush}
        on.click={@brush = bay}
      >
        match bay {
          :sky | :wall => "{bay.label}"
          :water => "Water"
          else => "{bay.mark}"
        }
      </button>
    }
  </div>
  <p class="hint">
    "A number is glass of that filth, with {design.specks_per_filth} specks for each step. On the "
    "tower, arrow keys move and Space paints. So do 0 to 9, S for sky, W for wall and R for water."
  </p>
}
