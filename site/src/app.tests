import test_tabs { BrowserTab, css, open_blank_tab, wait }
import ./design { Custom }
import ./drafts
import ./landmarks { Landmark }
import ./link { Challenge }
import ./helpers {
  choose_job, click_on_tower, edit_field, fling_and_wait, is_on_screen, load, open_game,
  pixel_on_stage, specks_on_feet, store_towers, text_of, tower_box, wait_for_landing,
}
import ./saves { store_bests }
import ./throws { after_opening_fling }

with test_tabs

test "each job starts with its own dirt, flings and rinses" {
  tab = open_game()
  expect text_of(tab, "#percent, #specks") == "0% clean | 0 of 688 specks"
  expect text_of(tab, ".actions small") == "5 left | 3 left"
  choose_job(tab, "Soot Spire")
  expect text_of(tab, "#percent, #specks") == "0% clean | 0 of 1,784 specks"
  expect text_of(tab, ".actions small") == "7 left | 2 left"
}

// README.md gives this as its example.
test "the opening fling at Dewdrop House cleans 129 specks" {
  tab = open_game()
  expect text_of(tab, ".job-brief h2") == "Dewdrop House"
  fling_and_wait(tab)
  expect text_of(tab, "#percent, #specks, .news, #fling small")
    == "18% clean | 129 of 688 specks | Picked up 129 specks. | 4 left"
  expect specks_on_feet(tab) == [26, 61, 15, 8, 19]
}

test "the score and the gauges show what a fling picked up" {
  model = after_opening_fling()
  specks = model.washer.dirt.on_feet.sum()

  tab = open_game()
  fling_and_wait(tab)
  expect text_of(tab, "#percent, #specks") == "{specks * 100 / 688}% clean | {specks} of 688 specks"
  expect text_of(tab, ".news") == "Picked up {specks} specks."

  for foot, count in model.washer.dirt.on_feet {
    expect tab.texts(css(".specks"))[foot] == count.with_noun("speck", "specks")
    style = tab.attribute(css(".gauges li:nth-child({foot + 1}) .grip"), "style") else ""
    expect style.contains("width: {100 - count}%")
  }
}

test "the toy can't be flung or rinsed while it's away, or rinsed when it's clean" {
  tab = open_game()
  expect tab.is_disabled(css("#rinse"))
  tab.click(css("#fling"))
  wait(2s)
  expect tab.count(css(".load")) > 0
  expect tab.is_disabled(css("#fling")) and tab.is_disabled(css("#rinse"))
  wait_for_landing(tab)
  tab.click(css("#rinse"))
  expect text_of(tab, ".actions small") == "4 left | 2 left"
  expect tab.texts(css(".specks")) == List.filled(5, "0 specks") and tab.count(css(".load")) == 0
  expect tab.is_disabled(css("#rinse"))
}

test "a fling that misses the glass is reported as a fall" {
  tab = open_game()

  // This is in the sky, six and a half floors above the lobby.
  click_on_tower(tab, 0.0, 144.0)
  tab.click(css("#fling"))
  wait(1250ms)
  expect text_of(tab, ".news") == "It has lost its hold!"
  wait_for_landing(tab)
  expect text_of(tab, ".news") == "Picked up 0 specks, and fell 6 floors."
}

test "the sliders set the force and the spin" {
  tab = open_game()
  expect text_of(tab, "#force, #spin") == "a slap | none"
  tab.type("Force", "100")
  tab.type("Spin", "-35")
  expect text_of(tab, "#force, #spin") == "a splat | 35 left"
}

test "by keys, Force and Spin go from end to end in steps of five" {
  tab = open_game()
  for (key, force, spin) in [
    ("home", "0", "100 left"), ("right", "5", "95 left"), ("end", "100", "100 right"),
  ] {
    for slider in ["Force", "Spin"] { tab.press_in(slider, key) }
    expect tab.value("Force") == force and text_of(tab, "#spin") == spin
  }
}

test "on a phone, the score, the tower and the buttons fit on the first screen" {
  tab = open_game()
  tab.resize(390, 750)

  // The jobs are far down the page, and choosing one comes back to the top.
  choose_job(tab, "The Leaky Arms")
  wait(1s)
  expect not tab.overflows_horizontally(css("html"))
  buttons = tab.bounding_box(css(".actions"))
  expect tab.bounding_box(css("h1")).y >= 0.0 and buttons.y + buttons.height <= 750.0
}

fn expect_play_in_view(tab: BrowserTab, width: Int, height: Int) {
  tower = tower_box(tab)
  expect is_on_screen(tower, width, height)
  expect tab.bounding_boxes(css(".panel")).all(panel => not panel.overlaps(tower))
  for box in tab.bounding_boxes(css("#percent, #fling, #rinse")) {
    expect is_on_screen(box, width, height)
  }

  expect not tab.overflows_horizontally(css("html, .panel, .actions button"))
}

test "on a phone on its side, each tower can be flung at and watched without scrolling" {
  set_time_limit(2m)
  (width, height) = each((844, 390), (667, 375))
  tab = open_game()
  tab.resize(width, height)
  expect_play_in_view(tab, width, height)
  expect tower_box(tab).height > 0.9 * F64(height)
  tab.click("Fast")
  for landmark in Landmark.all {
    choose_job(tab, landmark.brief.title)
    if landmark != :dewdrop { tab.click("Leave") }
    expect_play_in_view(tab, width, height)
    tab.click(css("#fling"))
    wait(1s)
    expect_play_in_view(tab, width, height)
    wait_for_landing(tab)
    expect_play_in_view(tab, width, height)
  }
}

// These run from the smallest phones to a large monitor, with a size on each side of every limit in
// the style sheet.
test "in a window of any shape, the tower, the toy, the score and both buttons are in view" {
  set_time_limit(5m)
  tab = open_blank_tab()
  if each(false, true) { tab.add_touch_screen() }

  // A score makes a row of the jobs wider.
  store_bests(tab, [("dewdrop", 100), ("ledger", 100)])
  load(tab)

  // This job has the longest note.
  choose_job(tab, "The Leaky Arms")
  wait(1s)
  for width in [320, 375, 559, 560, 667, 740, 851, 999, 1000, 1280, 2560] {
    for height in [280, 320, 373, 375, 480, 567, 568, 667, 800, 801, 1400] {
      if width < 560 and height < 480 { continue }
      tab.resize(width, height)
      expect_play_in_view(tab, width, height)
    }
  }
}

test "with twenty towers and the widest name, the tower, the score and both buttons are in view" {
  set_time_limit(5m)
  tab = open_blank_tab()
  if each(false, true) { tab.add_touch_screen() }
  tower = Custom("W".repeat(24), drafts.filled_with(:glass9))
  load(tab, address: "/#{link.write(Challenge { tower, best: 100 })}")
  store_towers(tab, 20)
  for is_own in [false, true] {
    if is_own { tab.click(css(".my-towers li:last-child .job-title")) }
    wait(1s)
    expect text_of(tab, ".job-brief h2, #specks") == "{tower.name} | 0 of 3,456 specks"
    for (width, height) in [
      (1280, 800), (844, 390), (390, 800), (1000, 568), (667, 375), (560, 280), (375, 667),
      (320, 480),
    ] {
      tab.resize(width, height)
      expect_play_in_view(tab, width, height)
      expect not tab.overflows_horizontally(css(".my-towers button"))
      if not is_own { expect is_on_screen(tab.bounding_box("Keep"), width, height) }
    }
  }
}

test "with the widest name, the note on a score that sets no best leaves play in view" {
  set_time_limit(2m)
  tab = open_game()
  store_towers(tab, 1)
  tab.click("Fast")
  tab.click(css(".my-towers .job-title"))
  fling_and_wait(tab)
  tab.click(css("#fling"))
  edit_field(tab, "W".repeat(24), "Flings", "1")
  wait_for_landing(tab)
  wait(2s)
  tab.click("Look at it")
  expect text_of(tab, ".job-brief p") == "You used too many flings or rinses for a best."
  for (width, height) in [(1280, 800), (1000, 568), (560, 280), (375, 667), (320, 480)] {
    tab.resize(width, height)
    expect_play_in_view(tab, width, height)
  }
}

test "on a wide screen, the panels are clear of the tower" {
  tab = open_game()
  for (width, height) in [(1000, 800), (1024, 768), (1366, 650), (2560, 1300)] {
    tab.resize(width, height)
    score = tab.bounding_box(css(".score"))
    expect score.x + score.width < pixel_on_stage(tab, -9.0, 0.0).x
    expect tab.bounding_box(css(".controls")).x > pixel_on_stage(tab, 489.0, 0.0).x
  }
}

test "random clicking never breaks the page" {
  set_time_limit(2m)
  open_game().run_random_steps(40)
}
