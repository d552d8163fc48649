import test_tabs { css, wait }
import ./design { Draft }
import ./drafts { home, plan_of }
import ./helpers {
  build_home, choose_job, edit_field, fling_and_wait, my_towers_in, open_game, open_home, paint_bay,
  pause, percent_shown, plan_in_builder, play_to_verdict, store_tower, store_towers, text_of,
}
import ./saves { store_bests }

with test_tabs

test "a best follows its design through a new name, edits and Delete" {
  set_time_limit(2m)
  tab = open_game()
  store_bests(tab, [("dewdrop", 2)])
  tab.click("Fast")
  build_home(tab)
  fling_and_wait(tab)
  (best, specks) = (percent_shown(tab), text_of(tab, "#specks"))
  expect best != "0%" and my_towers_in(tab) == ["Home {best}"]

  edit_field(tab, "Home", "Name", "Flat")
  tab.click("Restart")
  tab.click("Start over")
  expect my_towers_in(tab) == ["Flat {best}"]

  pause()
  edit_field(tab, "Flat", "Rinses", "2")
  expect my_towers_in(tab) == ["Flat"] and text_of(tab, "#rinse small") == "2 left"
  pause()
  edit_field(tab, "Flat", "Rinses", "3")
  expect my_towers_in(tab) == ["Flat {best}"]

  tab.click("Delete Flat")
  tab.click("Cancel")
  expect my_towers_in(tab) == ["Flat {best}"]
  pause()
  tab.click("Delete Flat")
  tab.click("Delete")
  wait(1s)
  tab.reload()
  wait(1s)
  expect my_towers_in(tab).is_empty()
  build_home(tab)
  expect my_towers_in(tab) == ["Home {best}"] and tab.texts(css(".jobs small"))[0] == "2%"

  // With other rinses, the same fling finds the same specks.
  edit_field(tab, "Home", "Rinses", "2")
  tab.click("Fast")
  fling_and_wait(tab)
  expect text_of(tab, "#specks") == specks
}

test "after a repaint, declining to leave keeps the shift at the old design, and its score too" {
  set_time_limit(2m)
  tab = open_home()
  fling_and_wait(tab)
  (first_score, specks) = (percent_shown(tab), text_of(tab, "#specks"))
  tab.click("Edit Home")
  paint_bay(tab, 0, :sky)
  expect text_of(tab, "#speck-count") == "688 specks"
  tab.click("Save")
  tab.click("Cancel")
  expect my_towers_in(tab) == ["Home"] and tab.count(css("dialog")) == 0
  expect specks.ends_with("of 760 specks")
  expect text_of(tab, "#specks, #fling small") == "{specks} | 4 left"

  play_to_verdict(tab)
  best = percent_shown(tab)
  tab.click("Look at it")
  expect best != first_score and my_towers_in(tab) == ["Home"]
  choose_job(tab, "Home")
  expect text_of(tab, "#specks") == "0 of 688 specks"
  tab.click("Edit Home")
  paint_bay(tab, 0, :glass9)
  tab.click("Save")
  expect my_towers_in(tab) == ["Home {best}"]
}

test "a shift goes on after its tower is deleted" {
  tab = open_home()
  fling_and_wait(tab)
  before = text_of(tab, ".score, .actions small")
  tab.click("Delete Home")
  tab.click("Delete")
  expect my_towers_in(tab).is_empty() and text_of(tab, ".score, .actions small") == before
}

test "Edit saves with twenty towers, keeps the tower's place, and can't copy another" {
  set_time_limit(2m)
  tab = open_game()
  store_tower(tab, home(), second: -1)
  store_tower(tab, Custom("Away", Draft { ..home().design, frame: 5 }), second: 99)
  store_towers(tab, 18)
  edit_field(tab, "Home", "Frame", "5")
  expect text_of(tab, ".refusal") == "My towers already has this design, as “Away”."
  expect plan_in_builder(tab) == plan_of(home().design.bays)
  tab.type("Frame", "6")
  tab.type("Name", "Flat")
  tab.click("Save")
  wait(1s)
  tab.reload()
  wait(1s)
  expect my_towers_in(tab) == ["Flat"] + List.filled(18, "W".repeat(24)) + ["Away"]
}

test "an edit is saved even if another tab has deleted its tower meanwhile" {
  set_time_limit(2m)
  (first, second) = (open_game(), open_game())
  build_home(first)
  first.click("Edit Home")
  first.type("Name", "Flat")
  second.click("Delete Home")
  second.click("Delete")
  wait(1s)
  first.click("Save")
  wait(1s)
  expect my_towers_in(first) == ["Flat"] and my_towers_in(second) == ["Flat"]
}
