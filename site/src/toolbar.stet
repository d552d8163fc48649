// The buttons that aren't part of a fling.
import icons { Icon }
import ./game
import ./help
import ./hiring
import ./sound

pub view Toolbar() {
  <div class="toolbar">
    <button class="ghost" on.click={hiring.take_job(game.shift.job)}>
      <Icon name={icons.rotate_ccw}/>
      "Restart"
    </button>
    <button class="ghost" aria-pressed={game.is_fast} on.click={game.toggle_speed()}>
      <Icon name={icons.fast_forward}/>
      "Fast"
    </button>
    <button class="ghost" aria-pressed={sound.is_on} on.click={sound.toggle()}>
      <Icon name={if sound.is_on { icons.volume_2 } else { icons.volume_x }}/>
      "Sound"
    </button>
    <button class="ghost" on.click={help.open()}>
      <Icon name={icons.circle_question_mark}/>
      "Help"
    </button>
  </div>
}
