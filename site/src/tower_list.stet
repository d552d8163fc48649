// The list of My towers, which stands below the six jobs.
import icons { Icon }
import widgets/dialog
import ./builder
import ./design { Custom }
import ./game
import ./job_board { JobButton }
import ./my_towers
import ./sharing

pub view TowerList() {
  <section class="my-towers" aria-label="My towers">
    <header>
      <h2>"My towers"</h2>
      <button id="build" on.click={builder.open_copy(game.shift.job)}>
        <Icon name={icons.hammer}/>
        "Build"
      </button>
    </header>
    if my_towers.all.is_empty() {
      <p class="hint">"Build a tower of your own, and send it to a friend."</p>
    } else {
      <ul class="jobs">
        for tower in my_towers.all key tower.design.key() {
          <Row tower={tower}/>
        }
      </ul>
    }
  </section>
}

view Row(tower: Custom) {
  <li>
    <JobButton job={:own(tower)}/>
    <div class="tower-tools">
      <button class="ghost" aria-label="Edit {tower.name}" on.click={builder.open_to_edit(tower)}>
        <Icon name={icons.pencil}/>
        "Edit"
      </button>
      <button class="ghost" aria-label="Share {tower.name}" on.click={sharing.share(tower)}>
        <Icon name={icons.share_2}/>
        "Share"
      </button>
      <button class="ghost" aria-label="Delete {tower.name}" on.click={ask_to_delete(tower)}>
        <Icon name={icons.trash_2}/>
        "Delete"
      </button>
    </div>
  </li>
}

action ask_to_delete(tower: Custom) {
  skip if running

  is_sure = await dialog.confirm(
    "Delete “{tower.name}”?",
    detail: "Your best score comes back if you build the same design again.",
    accept: "Delete",
    is_destructive: true,
  )
  if not is_sure { return }
  my_towers.delete(tower.design)
  Window.focus("build")
}
