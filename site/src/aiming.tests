import test_tabs { BrowserTab, css, wait }
import ./helpers {
  aim_shown, click_on_tower, fling_and_wait, open_game, pixel_on_stage, point_on_stage, stage,
  text_of, wait_for_landing,
}

with test_tabs

const first_aim = "Aimed 220 across and 165 down."

fn flings_shown(tab: BrowserTab) -> Text { text_of(tab, "#fling small") }

// Presses on the tower and pulls, without letting go.
fn pull(tab: BrowserTab, by: Vector) {
  start = pixel_on_stage(tab, 300.0, 200.0)
  point_on_stage(tab, start)
  tab.pointer_down()
  point_on_stage(tab, start + by)
}

test "a click aims, and doesn't fling" {
  tab = open_game()
  pull(tab, at(3.0, 3.0))
  tab.pointer_up()
  expect aim_shown(tab) == "Aimed 300 across and 200 down."
  expect flings_shown(tab) == "5 left"
}

test "a pull sets the force and the spin, and letting go flings" {
  tab = open_game()
  pull(tab, at(40.0, 90.0))
  expect text_of(tab, "#force, #spin") == "a splat | 40 left"
  expect flings_shown(tab) == "5 left"
  tab.pointer_up()
  expect flings_shown(tab) == "4 left" and aim_shown(tab) == "Aimed 300 across and 200 down."
}

test "a pull that's brought back to where it began is only a click" {
  tab = open_game()
  pull(tab, at(40.0, 90.0))
  point_on_stage(tab, pixel_on_stage(tab, 300.0, 200.0))
  tab.pointer_up()
  expect text_of(tab, "#force, #spin") == "a slap | none" and flings_shown(tab) == "5 left"
}

test "Escape gives up a pull, and puts the aim back" {
  tab = open_game()
  pull(tab, at(40.0, 90.0))
  tab.press("escape")
  tab.pointer_up()
  expect text_of(tab, "#force, #spin") == "a slap | none"
  expect flings_shown(tab) == "5 left" and aim_shown(tab) == first_aim
}

// The page never hears of a button that's let go in another window.
test "going to another window gives up a pull" {
  tab = open_game()
  pull(tab, at(40.0, 90.0))
  tab.hide()
  tab.show()
  tab.pointer_up()
  expect text_of(tab, "#force, #spin") == "a slap | none"
  expect flings_shown(tab) == "5 left" and aim_shown(tab) == first_aim
}

test "a pull that's held through a fling from the keyboard doesn't fling again" {
  tab = open_game()
  pull(tab, at(0.0, 50.0))
  tab.press("space")
  wait_for_landing(tab)
  tab.pointer_up()
  expect flings_shown(tab) == "4 left"
}

test "a pull that's let go behind the help doesn't fling" {
  tab = open_game()
  pull(tab, at(40.0, 90.0))
  tab.press("?")
  tab.pointer_up()
  expect tab.is_visible("How to play") and flings_shown(tab) == "5 left"
}

type Gesture = slingshot | carry

test "whichever dialog opens during a drag, the drag is given up and the next one works" {
  set_time_limit(2m)
  (gesture, opener) = (each(Gesture.slingshot, Gesture.carry), each("Help", "Restart"))
  tab = open_game()
  tab.set_reduced_motion(true)
  click_on_tower(tab, 0.0, 700.0)
  fling_and_wait(tab)
  match gesture {
    :slingshot => pull(tab, at(40.0, 90.0))
    :carry => {
      point_on_stage(tab, pixel_on_stage(tab, figure.home.x, figure.home.y))
      tab.pointer_down()
      point_on_stage(tab, pixel_on_stage(tab, 300.0, 200.0))
    }
  }

  expect aim_shown(tab) == "Aimed 300 across and 200 down."
  tab.press_in(opener, "enter")
  tab.pointer_up()
  expect tab.count(css("dialog")) == 1 and flings_shown(tab) == "4 left"
  expect aim_shown(tab) == "Aimed 0 across and 700 down."
  expect text_of(tab, "#force, #spin") == "a slap | none"

  tab.press("escape")
  pull(tab, at(40.0, 90.0))
  tab.pointer_up()
  expect flings_shown(tab) == "3 left"
}

test "a press in the sky does nothing" {
  tab = open_game()
  point_on_stage(tab, pixel_on_stage(tab, -60.0, 300.0))
  tab.pointer_down()
  point_on_stage(tab, pixel_on_stage(tab, 200.0, 400.0))
  tab.pointer_up()
  expect flings_shown(tab) == "5 left" and aim_shown(tab) == first_aim
}

test "the toy can be dragged onto the glass, or put back down" {
  tab = open_game()
  for (drop_height, flings) in [(860.0, "5 left"), (300.0, "4 left")] {
    point_on_stage(tab, pixel_on_stage(tab, figure.home.x, figure.home.y))
    tab.pointer_down()
    point_on_stage(tab, pixel_on_stage(tab, 120.0, 400.0))
    point_on_stage(tab, pixel_on_stage(tab, 120.0, drop_height))
    tab.pointer_up()
    expect flings_shown(tab) == flings
  }

  expect aim_shown(tab) == "Aimed 120 across and 300 down."
}

test "a second finger doesn't disturb the first one's pull" {
  tab = open_game()
  start = pixel_on_stage(tab, 300.0, 200.0)
  tab.finger_down(stage(), start.x, start.y)
  tab.finger_move(stage(), start.x, start.y + 70.0)
  tab.finger_down(stage(), start.x - 90.0, start.y, finger: 2)
  tab.finger_up(finger: 2)
  expect text_of(tab, "#force, #spin") == "a smack | none" and flings_shown(tab) == "5 left"
  tab.finger_up()
  expect flings_shown(tab) == "4 left"
}

test "the arrow keys aim as far as the tower's edge, and Space flings" {
  tab = open_game()
  for _ in 0..17 { tab.press("up") }
  tab.press("right")
  tab.press("shift+left")
  expect aim_shown(tab) == "Aimed 229 across and 0 down."
  tab.press("space")
  tab.press("space")
  wait(1s)
  expect flings_shown(tab) == "4 left"
}
