// A game in which the player flings a sticky toy at a glass tower, to clean it on the way down.
import widgets/dialog
import ./toolbar { Toolbar }
import ./bench { Bench }
import ./controls { Controls }
import ./game
import ./gauges { Gauges }
import ./help { Help }
import ./job_board { JobBoard, Verdict }
import ./scoreboard { Scoreboard }
import ./stage { Stage }
import ./tumble { Tumble }
import ./washer { Washer }

// In a splat, a stride or a catch, a foot only takes hold by being pressed onto the dirt there.
claim never uses Washer.take_hold except [Tumble.plant]

view Page() {
  <main class="game light" on.keydown={help.press_key(event)}>
    <Stage/>
    <div class="side-panels">
      <Scoreboard/>
      <div class="panel office">
        <JobBoard/>
        <Toolbar/>
      </div>
    </div>
    <div class="side-panels">
      <section class="panel workshop" aria-label="The toy">
        <h2>"Drag a foot to bend its limb"</h2>
        <Bench/>
        <Gauges/>
      </section>
      <Controls/>
    </div>
    if game.shift.is_over() { <Verdict/> }
    <Help/>
    <dialog.ConfirmDialog/>
  </main>
}
