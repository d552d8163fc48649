// Carrying on with a shift after an edit of its tower.
import json
import test_tabs { BrowserTab, css, wait }
import ./design { Custom, Draft, Flings }
import ./drafts { home }
import ./helpers {
  aim_shown, choose_job, click_on_tower, edit_field, fling_and_wait, marked_job, my_towers_in,
  open_game, open_home, pause, play_to_verdict, specks_on_feet, stage, store_tower, text_of,
  wait_for_landing,
}
import ./saves { store_save, stored_save }
import ./grip { Percent }
import ./records { Records }

with test_tabs

fn edit_counts(tab: BrowserTab, flings: Int, rinses: Int) {
  tab.click("Edit Home")
  tab.type("Flings", "{flings}")
  tab.type("Rinses", "{rinses}")
  tab.click("Save")
}

fn press_rinse(tab: BrowserTab) { tab.click(css("#rinse")) }

// The specks that have been cleaned, and the flings and rinses that are left.
fn standing(tab: BrowserTab) -> Text { text_of(tab, "#specks, .actions small") }

test "a new name asks nothing, and the shift carries on under it" {
  set_time_limit(2m)
  tab = open_home()
  fling_and_wait(tab)
  expect text_of(tab, "#percent") == "20% clean" and specks_on_feet(tab) == [31, 37, 25, 32, 34]
  edit_field(tab, "Home", "Name", "Flat")
  expect tab.count(css("dialog")) == 0 and tab.is_focused(stage())
  expect text_of(tab, ".job-brief h2") == "Flat" and specks_on_feet(tab) == [31, 37, 25, 32, 34]
  expect standing(tab) == "159 of 760 specks | 4 left | 3 left"
  fling_and_wait(tab)
  expect standing(tab) == "169 of 760 specks | 3 left | 3 left"
}

test "more flings and rinses can be used at once, and the best follows the edited design" {
  set_time_limit(2m)
  tab = open_home()
  fling_and_wait(tab)
  press_rinse(tab)
  fling_and_wait(tab)
  edit_counts(tab, 7, 5)
  expect standing(tab) == "169 of 760 specks | 5 left | 4 left" and tab.is_focused(stage())
  expect marked_job(tab) == "Home" and my_towers_in(tab) == ["Home 22%"]

  press_rinse(tab)
  tab.click("Tuck")
  fling_and_wait(tab)
  expect standing(tab) == "219 of 760 specks | 4 left | 3 left"
  expect my_towers_in(tab) == ["Home 28%"]

  tab.click("Restart")
  tab.click("Start over")
  expect standing(tab) == "0 of 760 specks | 7 left | 5 left"
  edit_counts(tab, 5, 3)
  expect my_towers_in(tab) == ["Home 22%"]
}

test "a rinse that was used stays used" {
  set_time_limit(2m)
  tab = open_home()
  fling_and_wait(tab)
  press_rinse(tab)
  edit_field(tab, "Home", "Rinses", "1")
  expect standing(tab) == "159 of 760 specks | 4 left | 0 left"
  fling_and_wait(tab)
  expect standing(tab) == "169 of 760 specks | 3 left | 0 left"
    and specks_on_feet(tab) == [2, 1, 7, 0, 0]
  expect tab.is_disabled(css("#rinse"))
}

test "an edit that leaves no fling ends the shift, and Try again has the new numbers" {
  set_time_limit(2m)
  tab = open_home()
  for _ in 0..2 { fling_and_wait(tab) }
  edit_field(tab, "Home", "Flings", "2")
  wait(2s)
  expect text_of(tab, "#summary").starts_with("Home is 22% clean")
  expect tab.count(css(".verdict .earned")) == 0 and my_towers_in(tab) == ["Home 22%"]
  tab.click("Try again")
  expect standing(tab) == "0 of 760 specks | 2 left | 3 left"
}

test "a toy that's in the air or on the glass lands as it would have" {
  set_time_limit(2m)
  is_on_glass = each(false, true)
  tab = open_home()
  tab.click("Fast")
  tab.click(css("#fling"))
  if is_on_glass { wait(3s) }
  edit_field(tab, "Home", "Flings", "6")
  expect text_of(tab, ".news") == "Cleaning…" and (specks_on_feet(tab).sum() > 0) == is_on_glass
  wait_for_landing(tab)
  expect standing(tab) == "159 of 760 specks | 5 left | 3 left"
  expect specks_on_feet(tab) == [31, 37, 25, 32, 34]
    and text_of(tab, ".news") == "Picked up 159 specks."
}

test "a Save that's refused changes nothing in the shift, and a new frame asks first" {
  set_time_limit(2m)
  tab = open_home()
  fling_and_wait(tab)
  tab.click("Edit Home")
  tab.type("Flings", "7")
  tab.type("Name", "   ")
  tab.click("Save")
  expect text_of(tab, ".refusal") == "The name needs 1 to 24 characters."
  expect standing(tab) == "159 of 760 specks | 4 left | 3 left"

  tab.type("Name", "Home")
  tab.type("Frame", "5")
  tab.click("Save")
  expect tab.is_visible("Leave with the job half done?")
  tab.click("Cancel")
  expect standing(tab) == "159 of 760 specks | 4 left | 3 left"
  tab.click("Build")
  expect tab.value("Frame") == "4"
}

test "an edit after the shift is over starts a new one" {
  set_time_limit(2m)
  tab = open_home()
  play_to_verdict(tab)
  expect text_of(tab, "#percent, #specks") == "32% clean | 245 of 760 specks"
  tab.click("Look at it")
  edit_field(tab, "Home", "Flings", "6")
  expect standing(tab) == "0 of 760 specks | 6 left | 3 left" and my_towers_in(tab) == ["Home"]
}

test "a shift that came from a link doesn't carry on, even at one's own design" {
  set_time_limit(2m)
  tab = open_home()
  tab.click("Share Home")
  address = "/#{tab.value("Link").cut('#').1 else ""}"
  tab.click("Done")
  tab.visit(address)
  wait(1s)
  fling_and_wait(tab)
  edit_field(tab, "Home", "Flings", "7")
  expect tab.is_visible("Leave with the job half done?")
  tab.click("Cancel")
  expect standing(tab) == "159 of 760 specks | 4 left | 3 left"
}

const overspent_note = "You used too many flings or rinses for a best."

test "a score that took more flings than the edited tower has isn't its best, or shared" {
  set_time_limit(2m)
  tab = open_home()
  for _ in 0..2 { fling_and_wait(tab) }
  edit_field(tab, "Home", "Flings", "1")
  expect standing(tab) == "169 of 760 specks | 0 left | 3 left"
  wait(2s)
  expect text_of(tab, "#summary").starts_with("Home is 22% clean")
  expect text_of(tab, ".job-brief p") == overspent_note and my_towers_in(tab) == ["Home"]
  tab.click("Look at it")
  tab.click("Share Home")
  expect tab.has_text(css(".share p"), "there's none to beat")
  tab.click("Done")
  edit_field(tab, "Home", "Flings", "5")
  expect my_towers_in(tab) == ["Home 22%"]
}

test "a score that took too many rinses counts again once an edit allows them" {
  set_time_limit(2m)
  tab = open_home()
  fling_and_wait(tab)
  press_rinse(tab)
  edit_field(tab, "Home", "Rinses", "0")
  expect standing(tab) == "159 of 760 specks | 4 left | 0 left"
  expect my_towers_in(tab) == ["Home 20%"]

  fling_and_wait(tab)
  expect text_of(tab, "#percent, .job-brief p") == "{overspent_note} | 22% clean"
  expect my_towers_in(tab) == ["Home 20%"]
  edit_field(tab, "Home", "Rinses", "2")
  expect standing(tab) == "169 of 760 specks | 3 left | 1 left"
  expect text_of(tab, ".job-brief p") == "A tower of your own."
    and my_towers_in(tab) == ["Home 22%"]
}

// Saves a best for Home with so many flings, as another tab would, and keeps the other scores.
fn store_best(tab: BrowserTab, flings: Flings, percent: Percent) {
  var saved = json.try_decode<Records>(stored_save(tab) else "") else Records()
  saved.note(:own(Custom("Home", Draft { ..home().design, flings })), percent)
  store_save(tab, json.encode(saved))
}

// Throws the rest of the flings wide, so that the score stays as it is.
fn ends_with_new_best(tab: BrowserTab) -> Bool {
  tab.click("Tuck")
  click_on_tower(tab, 0.0, 700.0)
  play_to_verdict(tab)
  expect tab.has_text(css("#summary"), "is 20% clean")
  tab.has_text(css("#summary"), "new best")
}

test "after an edit, a new best is one that beats the edited design's" {
  set_time_limit(3m)
  (old_best, edited_best) = each((10, 0), (50, 19), (10, 20), (10, 50))
  tab = open_home()
  store_best(tab, 5, old_best)
  store_best(tab, 2, edited_best)
  fling_and_wait(tab)
  edit_field(tab, "Home", "Flings", "2")
  expect my_towers_in(tab) == ["Home {max(edited_best, 20)}%"]
  expect ends_with_new_best(tab) == (edited_best == 19)
}

test "a new name, or an edit there and back, doesn't make a shift compete with its own score" {
  set_time_limit(3m)
  (flings, rival) = each((5, 0), (7, 0), (7, 21))
  tab = open_home()
  store_best(tab, 5, 10)
  fling_and_wait(tab)
  edit_field(tab, "Home", "Flings", "{flings}")
  store_best(tab, 5, rival)
  pause()
  edit_field(tab, "Home", "Flings", "5")
  pause()
  edit_field(tab, "Home", "Name", "Flat")
  expect ends_with_new_best(tab) == (rival == 0)
}

test "a score that doesn't count isn't called a new best" {
  set_time_limit(2m)
  tab = open_home()
  store_best(tab, 1, 10)
  for _ in 0..2 { fling_and_wait(tab) }
  edit_field(tab, "Home", "Flings", "1")
  wait(2s)
  expect tab.has_text(css("#summary"), "is 22% clean") and my_towers_in(tab) == ["Home 10%"]
  expect not tab.has_text(css("#summary"), "new best")
}

test "the aim and the pose stay as they were" {
  set_time_limit(2m)
  tab = open_home()
  fling_and_wait(tab)
  tab.click("Crab")
  tab.press_in(stage(), "left")
  tab.type("Force", "90")
  tab.type("Spin", "-30")
  edit_counts(tab, 9, 9)
  expect aim_shown(tab) == "Aimed 210 across and 165 down."
  expect text_of(tab, "#force, #spin") == "a splat | 30 left"
  expect tab.attribute("Crab", "aria-pressed") == "true"
}

test "with no fling left, the verdict waits for the toy, and an edit before then can add one" {
  set_time_limit(2m)
  is_extended = each(false, true)
  tab = open_home()
  tab.click("Fast")
  tab.click(css("#fling"))
  edit_field(tab, "Home", "Flings", "1")
  wait(3s)
  expect text_of(tab, ".news, #fling small") == "Cleaning… | 0 left"
  expect tab.count(css("dialog")) == 0
  if is_extended { edit_field(tab, "Home", "Flings", "2") }
  tab.click("Fast")
  wait_for_landing(tab)
  wait(2s)
  expect my_towers_in(tab) == ["Home 20%"] and tab.is_enabled(css("#fling")) == is_extended
  expect tab.count(css(".verdict")) == if is_extended { 0 } else { 1 }
}

test "a tower that differs only in its flings is another tower, to copy, edit or build" {
  set_time_limit(2m)
  tab = open_home()
  store_tower(tab, Custom("Away", Draft { ..home().design, flings: 7 }))
  fling_and_wait(tab)
  edit_field(tab, "Home", "Flings", "7")
  expect text_of(tab, ".refusal") == "My towers already has this design, as “Away”."
  tab.click("Close")
  tab.click("Discard")

  edit_field(tab, "Away", "Flings", "8")
  tab.click("Cancel")
  pause()
  tab.click("Build")
  tab.type("Name", "Annex")
  tab.type("Flings", "9")
  tab.click("Save")
  tab.click("Cancel")
  expect standing(tab) == "159 of 760 specks | 4 left | 3 left" and marked_job(tab) == "Home"
  expect my_towers_in(tab) == ["Away", "Home 20%", "Annex"]
}

test "two tabs that play one tower and edit it each carry on, and keep both edits" {
  set_time_limit(2m)
  (first, second) = (open_home(), open_game())
  second.click("Fast")
  choose_job(second, "Home")
  for (tab, flings) in [(first, "6"), (second, "7")] {
    tab.click(css("#fling"))
    tab.click("Edit Home")
    tab.type("Flings", flings)
  }

  first.click("Save")
  wait(1s)
  expect text_of(second, "#fling small") == "4 left"
  second.click("Save")
  for (tab, left) in [(first, 5), (second, 6)] {
    wait_for_landing(tab)
    expect standing(tab) == "159 of 760 specks | {left} left | 3 left"
  }

  for tab in [first, second] { expect my_towers_in(tab) == ["Home 20%", "Home 20%"] }
}
