// A gauge for each foot, which shows the rule for letting go at work.
import ./dirt { Foot }
import ./game
import ./grip
import ./toy { FootColor }

pub view Gauges() {
  <ul class="gauges" aria-label="The feet">
    for foot, color in FootColor.all key foot { <Gauge foot={foot} color={color}/> }
  </ul>
  <p class="hint">
    "A bar is a foot's grip. It lets go when its load, the dark mark, gets past it."
  </p>
}

view Gauge(foot: Foot, color: FootColor) {
  live specks = game.shift.washer.dirt.on_feet[foot]
  live grip_left = share_of_full_grip(game.shift.washer.grip_of(foot))
  live load = game.shift.load_on(foot).map(it => share_of_full_grip(it))

  <li>
    <span class="sr-only">"{color.label} foot: {@grip_left}% grip, "</span>
    <span class="foot-name" aria-hidden="true">{color.label}</span>
    <span class="gauge">
      <span class="grip" style.width="{@grip_left}%" style.background-color={color.paint}></span>
      if @load is some(load) { <span class="load" style.left="{load}%"></span> }
    </span>
    <span class="specks" class.filthy={grip.is_filthy(@specks)}>
      if game.shift.washer.dirt.is_full(foot) {
        "full"
      } else {
        {@specks.with_noun("speck", "specks")}
      }
    </span>
  </li>
}

fn share_of_full_grip(force: Int) -> Int { min(100, force * 100 / grip.grip_when_clean) }
