import test_tabs { BrowserTab, css, wait }
import ./helpers { fling_and_wait, open_game, text_of, wait_for_landing }

with test_tabs

fn limb_shown(tab: BrowserTab, color: Str) -> Text {
  Text((tab.attribute("{color} foot", "aria-description") else "").cut('.').0)
}

// Points at a place on the bench, measured from the toy's middle.
fn point_at(tab: BrowserTab, x: F64, y: F64) {
  half = tab.bounding_box(css("#mat")).width / 2.0
  tab.point_at(css("#mat"), half + x * half / half_side, half + y * half / half_side)
}

test "a foot follows a drag, and stays where it's dropped" {
  tab = open_game()
  point_at(tab, 0.0, -44.0)
  tab.pointer_down()
  point_at(tab, 20.0, -48.0)
  tab.pointer_up()
  point_at(tab, -20.0, -30.0)
  expect limb_shown(tab, "Yellow") == "Bent 23 degrees, and 52 long"
  expect limb_shown(tab, "Green") == "Bent 0 degrees, and 44 long"
  expect tab.attribute("Star", "aria-pressed") == "false"

  // The yellow foot is drawn in its new place.
  wait(500ms)
  scale = tab.bounding_box(css("#mat")).width / 2.0 / half_side
  color = tab.color_at(css("#mat canvas"), (half_side + 22.0) * scale, (half_side - 46.0) * scale)
  expect (color.r, color.g, color.b, color.a) == (0xff, 0xd4, 0x3b, 0xff)
}

test "the arrow keys bend a limb, and a preset puts them all in place" {
  tab = open_game()
  tab.press_in("Blue foot", "left")
  tab.press_in("Blue foot", "up")
  expect limb_shown(tab, "Blue") == "Bent -4 degrees, and 46 long"
  tab.click("Crab")
  expect limb_shown(tab, "Blue") == "Bent -26 degrees, and 50 long"
  expect tab.attribute("Crab", "aria-pressed") == "true"
}

test "a pose changes the next fling, and not the one that's under way" {
  set_time_limit(2m)
  tab = open_game()
  tab.click(css("#fling"))
  tab.click("Stilts")
  wait_for_landing(tab)
  changed_late = text_of(tab, "#specks")

  tab.reload()
  fling_and_wait(tab)
  expect text_of(tab, "#specks") == changed_late

  tab.reload()
  tab.click("Stilts")
  fling_and_wait(tab)
  expect text_of(tab, "#specks") != changed_late
}
