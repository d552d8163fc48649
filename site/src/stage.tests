import test_tabs { BrowserTab, TestColor, css, wait }
import ./design { Custom }
import ./drafts
import ./jobs { Job }
import ./throws { after_opening_fling }
import ./tower
import ./helpers {
  choose_job, click_on_tower, edit_field, fling_and_wait, open_game, open_home, pixel_on_stage,
  stage,
}

with test_tabs

fn color_at(tab: BrowserTab, point: Vector) -> TestColor {
  pixel = pixel_on_stage(tab, point.x, point.y)
  tab.color_at(stage(), pixel.x, pixel.y)
}

// Dirt is the only thing on a pane that's dark brown.
fn is_dirt(color: TestColor) -> Bool {
  color.b < color.g < color.r < 135 and color.r - color.g < 35
}

// Lets the camera settle, and moves the ghost of the toy out of the way.
fn clear_the_view(tab: BrowserTab) {
  wait(3s)
  click_on_tower(tab, 0.0, 760.0)
  wait(500ms)
}

test "the canvas shows the specks that are left, and lights the windows that were cleaned" {
  model = after_opening_fling()
  left = model.washer.dirt.on_glass
  gone = model.job.specks().filter(speck => not left.has(speck))

  tab = open_game()
  tab.resize(1600, 1300)
  fling_and_wait(tab)
  clear_the_view(tab)
  for index in 0..left.size by 20 {
    expect is_dirt(color_at(tab, plane.point_of(left[index].spot)))
  }

  for index in 0..gone.size by 8 {
    point = plane.point_of(gone[index].spot)
    if left.any(speck => (plane.point_of(speck.spot) - point).length() < 6.0) { continue }
    expect not is_dirt(color_at(tab, point))
  }

  // Lamplight is redder than it's blue, and the glass is the other way round.
  lit = model.lit_panes()
  expect lit.size >= 2
  for index, pane in model.washer.tower.panes {
    if index < 2 or index > 23 { continue }
    color = color_at(tab, plane.at(F64(pane.glass.left + 1), F64(pane.glass.top + 4)))
    expect (color.r > 200 and color.r > color.b + 30) == lit.has(index)
  }
}

test "nothing of one job is left on the canvas in the next" {
  tab = open_game()
  tab.click("Fast")
  fling_and_wait(tab)
  choose_job(tab, "Soot Spire")
  tab.click("Leave")
  clear_the_view(tab)

  // Dewdrop House had dirt in this bay, where Soot Spire has only the night sky.
  for speck in Job.landmark(:dewdrop).specks()[..16] {
    color = color_at(tab, plane.point_of(speck.spot))
    expect color.b > color.r
  }

  // No window is lit.
  for pane in Job.landmark(:soot).tower().panes {
    color = color_at(tab, plane.at(F64(pane.glass.left + 1), F64(pane.glass.top + 10)))
    expect color.r < 220
  }
}

// Every eighth speck of a job, which takes in each dirty pane.
fn colors_at_specks(tab: BrowserTab, job: Job) -> List<TestColor> {
  job.specks().chunks(8).map(specks => color_at(tab, plane.point_of(specks[0].spot)))
}

fn shows_dirt_of(tab: BrowserTab, job: Job) -> Bool { colors_at_specks(tab, job).all(is_dirt) }

test "a job shows its own specks after its copy, which has as many on each pane" {
  set_time_limit(2m)
  dewdrop = Job.landmark(:dewdrop)
  its_copy = Job.own(Custom("Dewdrop House", dewdrop.draft()))
  tab = open_game()
  tab.click("Build")
  tab.click("Save")
  clear_the_view(tab)
  expect shows_dirt_of(tab, its_copy) and not shows_dirt_of(tab, dewdrop)

  tab.click(css("nav .job-title", text: "Dewdrop House"))
  clear_the_view(tab)
  expect shows_dirt_of(tab, dewdrop) and not shows_dirt_of(tab, its_copy)
  after_copy = colors_at_specks(tab, dewdrop) + colors_at_specks(tab, its_copy)

  tab.reload()
  clear_the_view(tab)
  expect after_copy == colors_at_specks(tab, dewdrop) + colors_at_specks(tab, its_copy)
}

// Whether there's lettering near the left end of the lobby's sign, which only a long name reaches.
fn has_long_sign(tab: BrowserTab) -> Bool {
  List
    .filled_by(12, step => plane.at(145.0 + F64(step), F64(tower.lobby_top + 37)))
    .any(point => color_at(tab, point).g > 150)
}

fn lit_windows(tab: BrowserTab) -> List<Bool> {
  Job.own(drafts.home()).tower().panes.map(pane => {
    color = color_at(tab, plane.at(F64(pane.glass.left + 1), F64(pane.glass.top + 4)))
    color.r > 200 and color.r > color.b + 30
  })
}

test "a new name shows on the sign at once, and the same windows stay lit" {
  set_time_limit(2m)
  tab = open_home()
  tab.resize(1600, 1300)
  fling_and_wait(tab)
  clear_the_view(tab)
  lit = lit_windows(tab)
  expect lit.has(true) and not has_long_sign(tab)
  edit_field(tab, "Home", "Name", "W".repeat(24))
  wait(250ms)
  expect has_long_sign(tab) and lit_windows(tab) == lit
}

// At night, nothing but glass is this blue.
fn is_glass(color: TestColor) -> Bool { color.b > 200 and color.r < 190 }

// Looks down the window at `x`, whatever lies over the canvas there.
fn has_glass_down(tab: BrowserTab, x: F64) -> Bool {
  height = tab.bounding_box(stage()).height
  List
    .filled_by(7, row => height * F64(row + 6) / 14.0)
    .any(y => is_glass(tab.color_at(stage(), x, y)))
}

test "three seconds into a fling at Soot Spire, the right-hand panels hide no glass" {
  set_time_limit(2m)
  tab = open_game()
  choose_job(tab, "Soot Spire")
  tab.click(css("#fling"))
  wait(3s)
  edge = tab.bounding_box(css(".controls")).x
  expect has_glass_down(tab, edge - 100.0) and not has_glass_down(tab, edge)
}

test "in a narrow window or a low one, a close view slides no glass behind a panel" {
  set_time_limit(2m)
  (width, height, x) = each((1000, 800, 60.0), (1366, 650, 420.0))
  tab = open_game()
  tab.resize(width, height)
  choose_job(tab, "Soot Spire")
  click_on_tower(tab, x, 440.0)
  tab.click(css("#fling"))
  wait(2s)
  (left, right) = (tab.bounding_box(css(".score")), tab.bounding_box(css(".controls")))
  expect has_glass_down(tab, F64(width) / 2.0 + 40.0)
  expect not has_glass_down(tab, left.x + left.width) and not has_glass_down(tab, right.x)
}
