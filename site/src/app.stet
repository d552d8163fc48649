// A game in which the player flings a sticky toy at a glass tower, to clean it on the way down.
import widgets/dialog
import widgets/toasts
import ./bench { Bench }
import ./builder { Builder }
import ./controls { Controls }
import ./dirt { Dirt }
import ./game
import ./gauges { Gauges }
import ./help { Help }
import ./hiring
import ./job_board { JobBoard }
import ./my_pose
import ./my_scores
import ./my_towers
import ./poses { Poses }
import ./presses { DoublePressGuard }
import ./records { Records }
import ./scoreboard { Scoreboard }
import ./sharing { ShareDialog }
import ./shift { Shift }
import ./sound
import ./stage { Stage }
import ./surprise
import ./toolbar { Toolbar }
import ./tower_list { TowerList }
import ./tumble { Tumble }
import ./verdict { Verdict }
import ./washer { Washer }

// In a splat, a stride or a catch, a foot only takes hold by being pressed onto the dirt there.
claim never uses Washer.take_hold except [Tumble.plant]

// Dirt moves and holds loosen in no other ways than these.
claim never uses Dirt.pick_up except [Washer.touch]
claim never uses Dirt.wash_away except [Washer.touch]
claim never uses Dirt.rinse except [Washer.touch, Washer.dunk]
claim never uses Washer.touch except [Tumble.brush]
claim never uses Washer.dunk except [Shift.rinse]
claim never uses Washer.bear except [Tumble.advance]

// Only the game's clock moves a shift on, so no handler can skip a landing.
claim never uses Shift.advance except [game.tick]

// A shift is only replaced by taking a job.
claim never uses game.start except [hiring.take_job]
claim never uses Shift.new except [game.start, game.opening_shift]

// Only the builder's Save makes a shift carry on at another job.
claim never uses game.carry_on except [builder.save]
claim never uses Shift.carry_on except [game.carry_on]

// Only a drag or a key on the bench changes Mine.
claim never uses Poses.reshape except [my_pose.reshape]
claim never uses my_pose.reshape except [bench.bend, bench.nudge]

// Scores are saved in one place, and nothing else but a pose or the sound button writes text to
// storage. My towers are kept as files, and package.stet lets no other module write those.
claim never uses Storage.set except [
  my_scores.save_score,
  my_pose.choose,
  my_pose.reshape,
  sound.toggle,
  Storage.set_file,
]

claim never uses Records.note except [my_scores.save_score]

// Opening a link adds nothing to My towers. Only Save and Keep do, and only Delete takes one out.
claim never uses my_towers.save except [builder.save, sharing.keep]

claim never uses my_towers.delete except [tower_list.ask_to_delete]

// No surprise is drawn over the player's own work unless they've agreed.
claim before surprise.new_design(_, _) {
  builder.Original.is_ready_made returned true or dialog.confirm returned true
}

view Page() {
  <main class="game light" on.keydown={help.press_key(event)}>
    <DoublePressGuard/>
    <Stage/>
    <div class="side-panels">
      <Scoreboard/>
      <div class="panel office">
        <JobBoard/>
        <TowerList/>
        <Toolbar/>
      </div>
    </div>
    <div id="clearing"></div>
    <div class="side-panels">
      <section class="panel workshop" aria-label="The toy">
        <h2>"Drag a foot to bend its limb"</h2>
        <Bench/>
        <Gauges/>
      </section>
      <Controls/>
    </div>
    if game.shift.is_over() { <Verdict/> }
    <Help/>
    <Builder/>
    <ShareDialog/>
    <dialog.ConfirmDialog/>
    <toasts.ToastList/>
  </main>
}
