import test_tabs { BrowserTab, css, wait }
import ./helpers { fling_and_wait, open_game, text_of, wait_for_landing }
import ./saves { save_of, store_save, stored_save }

with test_tabs

fn limb_shown(tab: BrowserTab, color: Str) -> Text {
  Text((tab.attribute("{color} foot", "aria-description") else "").cut('.').0)
}

// The pixel of a place on the bench, which is measured from the toy's middle.
fn pixel_on_bench(tab: BrowserTab, place: Vector) -> Vector {
  (place / half_side + at(1.0, 1.0)) * tab.bounding_box(css("#mat")).width / 2.0
}

fn point_on_bench(tab: BrowserTab, x: F64, y: F64) {
  pixel = pixel_on_bench(tab, at(x, y))
  tab.point_at(css("#mat"), pixel.x, pixel.y)
}

// Where a foot is when its limb is straight.
fn pixel_along(tab: BrowserTab, foot: Foot, reach: Int) -> Vector {
  pixel_on_bench(tab, plane.polar(pose.root_angle(foot), F64(reach)))
}

test "a foot follows a drag, and stays where it's dropped" {
  tab = open_game()
  point_on_bench(tab, 0.0, -44.0)
  tab.pointer_down()
  point_on_bench(tab, 20.0, -48.0)
  tab.pointer_up()
  point_on_bench(tab, -20.0, -30.0)
  expect limb_shown(tab, "Yellow") == "Bent 23 degrees, and 52 long"
  expect limb_shown(tab, "Green") == "Bent 0 degrees, and 44 long"
  expect tab.attribute("Star", "aria-pressed") == "false"

  // The yellow foot is drawn in its new place.
  wait(500ms)
  scale = tab.bounding_box(css("#mat")).width / 2.0 / half_side
  color = tab.color_at(css("#mat canvas"), (half_side + 22.0) * scale, (half_side - 46.0) * scale)
  expect (color.r, color.g, color.b, color.a) == (0xff, 0xd4, 0x3b, 0xff)
}

test "a second finger doesn't take a foot from the first" {
  tab = open_game()
  (yellow, green) = (pixel_along(tab, 0, 44), pixel_along(tab, 1, 44))
  tab.finger_down(css("#mat"), yellow.x, yellow.y)
  tab.finger_down(css("#mat"), green.x, green.y, finger: 2)
  tab.finger_up(finger: 2)
  further = pixel_along(tab, 0, 60)
  tab.finger_move(css("#mat"), further.x, further.y)
  expect limb_shown(tab, "Yellow") == "Bent 0 degrees, and 60 long"
}

// The page never hears of a button that's let go in another window.
test "a foot is dropped when the player goes to another window" {
  tab = open_game()
  point_on_bench(tab, 0.0, -44.0)
  tab.pointer_down()
  point_on_bench(tab, 20.0, -48.0)
  tab.hide()
  tab.show()
  point_on_bench(tab, -20.0, -30.0)
  expect limb_shown(tab, "Yellow") == "Bent 23 degrees, and 52 long"
}

type Interruption = nothing | lift_first | lift_second | switch_window

test "each finger bends its own foot, until it lifts or the window is left" {
  set_time_limit(2m)
  interruption = Interruption.all[each(0..4)]
  tab = open_game()
  for foot in 0..2 {
    pixel = pixel_along(tab, foot, 44)
    tab.finger_down(css("#mat"), pixel.x, pixel.y, finger: foot + 1)
  }

  match interruption {
    :nothing => {}
    :lift_first => tab.finger_up(finger: 1)
    :lift_second => tab.finger_up(finger: 2)
    :switch_window => {
      tab.hide()
      tab.show()
    }
  }

  for foot, (color, lift, reach) in [
    ("Yellow", Interruption.lift_first, 60),
    ("Green", :lift_second, 32),
  ] {
    pixel = pixel_along(tab, foot, reach)
    if interruption != lift {
      tab.finger_move(css("#mat"), pixel.x, pixel.y, finger: foot + 1)
    }

    is_held = interruption != lift and interruption != :switch_window
    expect limb_shown(tab, color) == "Bent 0 degrees, and {if is_held { reach } else { 44 }} long"
  }
}

test "the arrow keys bend a limb, and a preset puts them all in place" {
  tab = open_game()
  tab.press_in("Blue foot", "left")
  tab.press_in("Blue foot", "up")
  expect limb_shown(tab, "Blue") == "Bent -4 degrees, and 46 long"
  tab.click("Crab")
  expect limb_shown(tab, "Blue") == "Bent -26 degrees, and 50 long"
  expect tab.attribute("Crab", "aria-pressed") == "true"
}

test "with Shift, the arrow keys bend a limb by one" {
  tab = open_game()
  tab.press_in("Blue foot", "shift+left")
  tab.press_in("Blue foot", "shift+up")
  expect limb_shown(tab, "Blue") == "Bent -1 degrees, and 45 long"
}

test "the keys reach every bend and every length that a drag can" {
  set_time_limit(2m)
  tab = open_game()
  tab.focus("Green foot")
  for _ in 0..8 {
    tab.press("left")
    tab.press("down")
  }

  for bend in -pose.widest_bend..=pose.widest_bend {
    expect limb_shown(tab, "Green") == "Bent {bend} degrees, and 30 long"
    tab.press("shift+right")
  }

  for reach in pose.shortest_reach..=pose.longest_reach {
    expect limb_shown(tab, "Green") == "Bent 28 degrees, and {reach} long"
    tab.press("shift+up")
  }
}

test "a pose changes the next fling, and not the one that's under way" {
  set_time_limit(2m)
  tab = open_game()
  tab.click(css("#fling"))
  tab.click("Stilts")
  wait_for_landing(tab)
  changed_late = text_of(tab, "#specks")

  tab.reload()
  tab.click("Star")
  fling_and_wait(tab)
  expect text_of(tab, "#specks") == changed_late

  tab.reload()
  tab.click("Stilts")
  fling_and_wait(tab)
  expect text_of(tab, "#specks") != changed_late
}

fn limbs_shown(tab: BrowserTab) -> List<Text> {
  FootColor.all.map(color => limb_shown(tab, color.label))
}

fn straight(reaches: [Int]) -> List<Text> {
  reaches.map(reach => "Bent 0 degrees, and {reach} long")
}

fn marked_poses(tab: BrowserTab) -> Text { text_of(tab, `.presets [aria-pressed="true"]`) }

test "a pose that's bent by keys becomes Mine, and outlasts the presets and a reload" {
  tab = open_game()
  expect text_of(tab, ".presets button") == "Star | Tuck | Stilts | Crab | Mine"
  expect tab.is_disabled("Mine") and marked_poses(tab) == "Star"
  tab.press_in("Yellow foot", "right")
  tab.press("up")
  expect limb_shown(tab, "Yellow") == "Bent 4 degrees, and 46 long" and marked_poses(tab) == "Mine"
  tab.click("Tuck")
  tab.reload()
  expect limbs_shown(tab) == straight([32; 5]) and marked_poses(tab) == "Tuck"
  tab.click("Mine")
  expect limbs_shown(tab)[0] == "Bent 4 degrees, and 46 long" and marked_poses(tab) == "Mine"
  expect limbs_shown(tab)[1..] == straight([44; 4])

  tab.click("Stilts")
  tab.press_in("Green foot", "down")
  tab.click("Star")
  tab.click("Mine")
  expect limbs_shown(tab) == straight([60, 58, 60, 60, 60])
  tab.reload()
  expect limbs_shown(tab) == straight([60, 58, 60, 60, 60]) and marked_poses(tab) == "Mine"
}

test "a drag only makes a pose Mine once it has changed a limb" {
  tab = open_game()
  tab.click("Tuck")
  point_on_bench(tab, 0.0, -32.0)
  tab.pointer_down()
  point_on_bench(tab, 0.0, -32.3)
  expect tab.is_disabled("Mine")
  point_on_bench(tab, 0.0, -50.0)
  tab.pointer_up()
  tab.click("Crab")
  tab.click("Mine")
  expect limbs_shown(tab) == straight([50, 32, 32, 32, 32])
}

test "Mine is marked beside a preset that it matches" {
  tab = open_game()
  tab.press_in("Blue foot", "up")
  tab.press("down")
  expect marked_poses(tab) == "Star | Mine"
}

test "of two tabs, the last to change a pose decides what a reload brings" {
  (first, second) = (open_game(), open_game())
  first.press_in("Yellow foot", "up")
  expect limbs_shown(second) == straight([44; 5]) and marked_poses(second) == "Star"
  second.click("Tuck")
  expect limbs_shown(first) == straight([46, 44, 44, 44, 44]) and marked_poses(first) == "Mine"
  first.reload()
  expect marked_poses(first) == "Tuck"
  first.click("Mine")
  expect limbs_shown(first) == straight([46, 44, 44, 44, 44]) and marked_poses(second) == "Tuck"

  second.press_in("Green foot", "up")
  expect limbs_shown(first) == straight([46, 44, 44, 44, 44]) and marked_poses(first) == ""
  first.reload()
  expect limbs_shown(first) == straight([32, 34, 32, 32, 32]) and marked_poses(first) == "Mine"
}

// Each of the first four limbs is 50 long.
fn pose_ending_in(last_limb: Str) -> Text {
  `{"limbs":[` + `{"bend":0,"reach":50},`.repeat(4) + last_limb + "]}"
}

fn saved_poses(latest: Str, mine: Str) -> Text { `{"latest":` + latest + `,"mine":` + mine + "}" }

const good_pose = pose_ending_in(`{"bend":0,"reach":62}`)

test "a preset doesn't save over a Mine that its tab hasn't heard of" {
  tab = open_game()
  tab.store(:local, "poses", saved_poses(good_pose, good_pose), is_heard: false)
  tab.click("Crab")
  tab.reload()
  expect marked_poses(tab) == "Crab"
  tab.click("Mine")
  expect limbs_shown(tab) == straight([50, 50, 50, 50, 62])
}

test "a key that can't move a limb any further doesn't make the pose Mine" {
  tab = open_game()
  tab.store(:local, "poses", saved_poses(good_pose, "null"))
  tab.reload()
  tab.press_in("Orange foot", "up")
  expect limbs_shown(tab) == straight([50, 50, 50, 50, 62]) and tab.is_disabled("Mine")
}

test "a saved pose that's unreadable or out of range gives Star and no Mine, and costs no score" {
  set_time_limit(2m)
  scores = save_of([("dewdrop", 70)])
  tab = open_game()
  store_save(tab, scores)
  for saved in [
    saved_poses(pose_ending_in(`{"bend":0,"reach":99}`), good_pose),
    saved_poses(good_pose, pose_ending_in(`{"bend":-29,"reach":44}`)),
    saved_poses(good_pose, `{"limbs":[{"bend":0,"reach":44}]}`),
    Text("not a pose"),
  ] {
    tab.store(:local, "poses", saved)
    tab.reload()
    expect marked_poses(tab) == "Star" and tab.is_disabled("Mine")
    expect tab.texts(css(".jobs small"))[0] == "70%"
  }

  tab.press_in("Yellow foot", "up")
  tab.reload()
  expect marked_poses(tab) == "Mine" and stored_save(tab) == scores
}

test "Mine still works when the browser can't save, and is saved once it can" {
  tab = open_game()
  tab.click("Tuck")
  tab.set_storage_full(true)
  tab.press_in("Yellow foot", "up")
  tab.click("Crab")
  tab.click("Mine")
  expect limbs_shown(tab) == straight([34, 32, 32, 32, 32])
  tab.set_storage_full(false)
  tab.click("Star")
  tab.reload()
  tab.click("Mine")
  expect limbs_shown(tab) == straight([34, 32, 32, 32, 32])
}
