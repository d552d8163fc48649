import test_tabs { BrowserTab, css, wait }
import ./design { Custom }
import ./drafts
import ./helpers {
  aim_shown, choose_job, click_on_tower, fling_and_wait, is_on_screen, open_game,
  play_to_last_fling, text_of, tower_box, wait_for_landing,
}
import ./link { Challenge }
import ./saves { store_bests }
import ./throws { after_opening_fling, opening_fling, play }

with test_tabs

fn expect_verdict_beside_tower(tab: BrowserTab, width: Int, height: Int) {
  (verdict, tower) = (tab.bounding_box(css(".verdict")), tower_box(tab))
  expect is_on_screen(tower, width, height) and not verdict.overlaps(tower)
  expect not tab.overflows_horizontally(css(".verdict"))
  for box in tab.bounding_boxes(css(".verdict, .verdict button")) {
    expect is_on_screen(box, width, height)
  }
}

test "a shift ends with a verdict, and can be tried again" {
  set_time_limit(2m)
  var model = after_opening_fling()
  while model.can_fling() { play(edit model, opening_fling) }
  percent = model.washer.dirt.cleaned() * 100 / 688
  tab = open_game()
  store_bests(tab, [("dewdrop", 3)])
  tab.reload()
  for _ in 0..5 { fling_and_wait(tab) }
  wait(2s)
  expect text_of(tab, ".verdict h2") == "Still rather grubby"
  expect text_of(tab, "#summary")
    == "Dewdrop House is {percent}% clean, with {model.lit_panes().size} windows lit. "
      + "That's a new best. The next star is at 45%."
  expect_verdict_beside_tower(tab, 1280, 800)

  tab.click("Try again")
  expect text_of(tab, "#percent, #fling small") == "0% clean | 5 left"
  expect tab.count(css(".verdict")) == 0 and tab.texts(css(".jobs small"))[0] == "{percent}%"
}

test "the verdict can be put away, and leads on to the next job" {
  set_time_limit(2m)
  tab = open_game()
  tab.click("Fast")
  click_on_tower(tab, 0.0, 700.0)
  for _ in 0..5 { fling_and_wait(tab) }
  wait(2s)
  tab.click("Look at it")
  expect tab.count(css(".verdict")) == 0 and tab.is_disabled(css("#fling"))

  // A finished shift has nothing to lose, so this doesn't ask.
  tab.click("Restart")
  click_on_tower(tab, 0.0, 700.0)
  for _ in 0..5 { fling_and_wait(tab) }
  wait(2s)
  expect text_of(tab, "#summary")
    == "Dewdrop House is 0% clean, with 0 windows lit. The next star is at 45%."
  tab.click("Next job")
  expect text_of(tab, ".job-brief h2, #fling small") == "Pigeon Plaza | 4 left"
}

test "a spotless tower ends the shift early, with three stars and no word of a next" {
  var dot = drafts.filled_with(:glass0)
  dot.bays[32] = :glass1
  tab = open_game(address: "/#{link.write(Challenge { tower: Custom("Dot", dot), best: 0 })}")
  fling_and_wait(tab)
  wait(2s)
  expect text_of(tab, "#specks, .actions small") == "8 of 8 specks | 4 left | 3 left"
  expect tab.is_disabled(css("#fling")) and tab.is_disabled(css("#rinse"))
  expect tab.count(css(".verdict .earned")) == 3
  expect text_of(tab, ".verdict h2, #summary")
    == "Employee of the month | Dot is 100% clean, with 1 window lit."
  expect text_of(tab, ".verdict button") == "Look at it | Keep | Try again"
}

test "in every window with room for both, the whole tower shows beside the verdict" {
  set_time_limit(2m)
  tab = open_game()
  play_to_last_fling(tab)

  // The panels are stacked in a window this tall, and the page can be scrolled down to the jobs.
  tab.resize(1280, 1100)
  tab.click(css("#fling"))
  tab.focus("Help")
  wait_for_landing(tab)
  wait(2s)
  expect_verdict_beside_tower(tab, 1280, 1100)

  for width in [1280, 1440, 1920, 3840] {
    for height in [800, 1024, 1025, 1440, 2560] {
      tab.resize(width, height)
      expect_verdict_beside_tower(tab, width, height)
    }
  }

  for (width, height) in [(1000, 800), (1366, 650), (844, 390), (667, 375), (568, 320)] {
    tab.resize(width, height)
    expect_verdict_beside_tower(tab, width, height)
  }
}

test "a shift that's begun from the verdict can be aimed with the keys at once" {
  set_time_limit(2m)
  tab = open_game()
  play_to_last_fling(tab)
  fling_and_wait(tab)
  wait(2s)
  tab.press_in(each("Try again", "Next job"), "enter")
  tab.press("left")
  expect aim_shown(tab) == "Aimed 210 across and 165 down."
}

test "a question that's asked during the last fling can still be answered after it" {
  tab = open_game()
  play_to_last_fling(tab)
  tab.click(css("#fling"))
  choose_job(tab, "The Leaky Arms")
  wait(4s)
  expect text_of(tab, ".news") == "That's the end of the shift."
  tab.click("Leave")
  wait(2s)
  expect text_of(tab, ".job-brief h2") == "The Leaky Arms" and tab.count(css("dialog")) == 0
}

test "whichever dialog is open as a shift ends, the verdict comes after it, and only once" {
  set_time_limit(2m)
  tab = open_game()
  play_to_last_fling(tab)
  tab.click(css("#fling"))
  tab.click(each("Help", "Restart"))
  wait(4s)
  expect text_of(tab, ".news") == "That's the end of the shift."
  expect tab.count(css("dialog")) == 1 and tab.count(css(".verdict")) == 0

  tab.press("escape")
  wait(2s)
  tab.click("Look at it")
  tab.click("Help")
  tab.click("Back to work")
  wait(2s)
  expect tab.count(css("dialog")) == 0
}
