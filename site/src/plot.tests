import test_tabs { BrowserTab, TestColor, css, wait }
import ./helpers { open_game, open_on_phone, paint_bay, pause, plan_in_builder, text_of }
import ./landmarks { Landmark }

with test_tabs

fn open_builder() -> BrowserTab {
  tab = open_game()
  tab.click("Build")
  pause()
  tab
}

// A point of the grid, given in bays.
fn pixel_in_grid(tab: BrowserTab, column: F64, floor: F64) -> Vector {
  grid = tab.bounding_box(css("#bays"))
  at(grid.width * column / 6.0, grid.height * floor / 8.0)
}

fn point_in_grid(tab: BrowserTab, column: F64, floor: F64) {
  pixel = pixel_in_grid(tab, column, floor)
  tab.point_at(css("#bays"), pixel.x, pixel.y)
}

test "a click paints one bay with any brush" {
  tab = open_builder()
  for place, bay in Bay.all { paint_bay(tab, place + 6, bay) }
  expect plan_in_builder(tab)[..4] == ["......", "012345", "6789.#", "~2552."]

  // The first two floors had 24 steps of filth, and now have 45.
  expect text_of(tab, "#speck-count") == "{688 + 21 * 8} specks"
}

test "a drag paints every bay that it crosses, and none once it's outside or let go" {
  tab = open_builder()
  tab.click("Wall")
  point_in_grid(tab, 0.5, 0.5)
  tab.pointer_down()
  point_in_grid(tab, 6.5, 0.5)
  point_in_grid(tab, 6.5, 2.5)
  point_in_grid(tab, 4.5, 2.5)
  tab.pointer_up()
  point_in_grid(tab, 1.5, 3.5)
  expect plan_in_builder(tab)[..4] == ["######", ".2332.", ".344##", ".2552."]
}

test "going to another window ends a stroke" {
  tab = open_builder()
  tab.click("Wall")
  point_in_grid(tab, 1.5, 1.5)
  tab.pointer_down()
  expect text_of(tab, "#speck-count") == "672 specks"
  tab.hide()
  tab.show()
  point_in_grid(tab, 4.5, 1.5)
  expect text_of(tab, "#speck-count") == "672 specks"
}

test "on a phone either way up, each finger paints its own stroke" {
  (width, height) = each((390, 800), (844, 390))
  tab = open_on_phone(width, height)
  tab.tap("Build")
  pause()
  tab.tap("Running water")
  tab.tap(css("#bay-2"))
  for finger, column in [0.5, 5.5] {
    pixel = pixel_in_grid(tab, column, 7.5)
    tab.finger_down(css("#bays"), pixel.x, pixel.y, finger: finger + 1)
  }

  for finger, column in [0.5, 5.5] {
    pixel = pixel_in_grid(tab, column, 5.5)
    tab.finger_move(css("#bays"), pixel.x, pixel.y, finger: finger + 1)
  }

  for finger in 1..=2 { tab.finger_up(finger: finger) }
  plan = plan_in_builder(tab)
  expect plan[0] == "..~..." and plan[4..] == [".3443.", "~4334~", "~3223~", "~2332~"]
}

test "keys alone paint, and neither fling nor rinse" {
  tab = open_game()
  tab.press_in("Build", "enter")
  pause()
  for _ in 0..5 { tab.press("tab") }
  expect tab.is_focused(css("#bay-0"))
  for key in ["up", "left", "space", "right", "9", "right", "enter", "right", "w", "right", "r"] {
    tab.press(key)
  }

  for key in ["down", "s", "f", "end", "right", "0"] { tab.press(key) }
  expect plan_in_builder(tab)[..2] == ["599#~.", ".233.0"]
  expect text_of(tab, "#fling small") == "5 left"

  // The brushes come next, and Tab comes back to the same bay.
  tab.press("tab")
  tab.press("tab")
  tab.press("space")
  tab.press("shift+tab")
  tab.press("shift+tab")
  tab.press("space")
  expect plan_in_builder(tab)[1] == ".233.1"
}

fn color_in_world(tab: BrowserTab, point: Vector) -> TestColor {
  (picture, grid) = (tab.bounding_box(css("#preview")), tab.bounding_box(css("#bays")))
  pixel = at(grid.x - picture.x, grid.y - picture.y) + point * grid.width / 480.0
  tab.color_at(css("#preview"), pixel.x, pixel.y)
}

fn is_dirt(color: TestColor) -> Bool { color.b < color.g < color.r < 135 }

test "the picture shows each speck under its own bay, and none once it's painted over" {
  set_time_limit(2m)
  tab = open_builder()
  tab.resize(1600, 1400)
  var draft = copy Landmark.dewdrop.brief.draft
  draft.bays[6] = :glass1
  points = soiling.specks_on(draft.tower(), :by_pane)[..8].map(speck => plane.point_of(speck.spot))

  for bay in [Bay.glass1, Bay.sky] {
    paint_bay(tab, 6, bay)
    wait(500ms)
    for point in points {
      expect is_dirt(color_in_world(tab, point)) == (bay == :glass1)
    }
  }
}

test "bays with no path to the lowest floor are marked" {
  tab = open_builder()
  paint_bay(tab, 0, :glass9)
  expect tab.count(css(".floating")) == 1 and tab.count(css("#bay-0.floating")) == 1
  paint_bay(tab, 6, :wall)
  expect tab.count(css(".floating")) == 0
}
