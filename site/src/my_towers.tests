import json
import test_tabs { BrowserTab, css, wait }
import ./design { Draft }
import ./drafts { bunker, home }
import ./helpers {
  build_home, choose_job, fling_and_wait, marked_job, my_towers_in, open_game, paint_bay,
  paint_home, pause, plan_in_builder, store_tower, store_towers, text_of, wait_for_landing,
}
import ./tower { Bay }

with test_tabs

fn refusal_of_save(tab: BrowserTab) -> Text {
  tab.click("Save")
  text_of(tab, ".builder .refusal")
}

fn paint_all(tab: BrowserTab, bay: Bay) {
  tab.click(bay.label)
  grid = tab.bounding_box(css("#bays"))
  tab.point_at(css("#bays"), 5.0, 5.0)
  tab.pointer_down()
  for floor in 0..8 {
    for x in [5.0, grid.width - 5.0] {
      tab.point_at(css("#bays"), x, grid.height * (F64(floor) + 0.5) / 8.0)
    }
  }

  tab.pointer_up()
}

fn paint_bunker(tab: BrowserTab) {
  tab.click("Build")
  tab.type("Name", "Bunker")
  paint_all(tab, :wall)
  paint_bay(tab, 47, :glass1)
  tab.type("Flings", "1")
  tab.type("Rinses", "0")
}

test "a bay that only touches at a corner is refused, and saved once it's joined" {
  tab = open_game()
  tab.click("Build")
  expect text_of(tab, "#speck-count, .builder .dial span") == "688 specks | 4 | 5 | 3"
  tab.type("Name", "Home")
  paint_bay(tab, 0, :glass9)
  expect text_of(tab, "#speck-count") == "760 specks"
  expect refusal_of_save(tab).contains("no path to the lowest floor")
  expect tab.value("Name") == "Home" and plan_in_builder(tab)[0] == "9....."

  paint_bay(tab, 6, :wall)
  expect tab.count(css(".refusal")) == 0
  tab.click("Save")
  expect my_towers_in(tab) == ["Home"] and tab.count(css("dialog")) == 0
  expect text_of(tab, ".job-brief h2, #specks, .actions small")
    == "Home | 0 of 760 specks | 5 left | 3 left"
  expect text_of(tab, ".goal") == "★ A star at 40% | ★ A star at 55% | ★ A star at 70%"
  expect marked_job(tab) == "Home"
  expect tab.is_focused(css("#stage"))
}

test "a tower of wall needs one dirty pane, and a fling that misses it earns nothing" {
  set_time_limit(2m)
  tab = open_game()
  paint_bunker(tab)
  for bay in [Bay.water, Bay.glass0] {
    paint_bay(tab, 47, bay)
    expect refusal_of_save(tab).starts_with("There's nothing to clean.")
  }

  paint_bay(tab, 47, :glass1)
  tab.click("Save")
  expect text_of(tab, "#specks, .actions small") == "0 of 8 specks | 1 left | 0 left"
  tab.click(css("#fling"))
  wait(1250ms)
  expect text_of(tab, ".news") == "It has lost its hold!"
  wait_for_landing(tab)
  wait(2s)
  expect text_of(tab, "#summary")
    == "Bunker is 0% clean, with 0 windows lit. The next star is at 40%."
  expect tab.count(css(".verdict .earned")) == 0
  expect text_of(tab, ".verdict button") == "Look at it | Try again"
}

test "the filthiest tower has 3,456 specks, and needs a name of 1 to 24 characters" {
  set_time_limit(2m)
  tab = open_game()
  tab.click("Build")
  paint_all(tab, :glass9)
  expect text_of(tab, "#speck-count") == "3,456 specks"
  for name in ["   ", "W".repeat(25)] {
    tab.type("Name", name)
    expect refusal_of_save(tab) == "The name needs 1 to 24 characters."
  }

  tab.type("Name", " {"W".repeat(24)} ")
  tab.click("Save")
  expect text_of(tab, ".job-brief h2, #specks") == "{"W".repeat(24)} | 0 of 3,456 specks"
}

test "a twentieth tower is saved, and a twenty-first is refused" {
  set_time_limit(2m)
  tab = open_game()
  store_towers(tab, 19)
  paint_home(tab)
  expect tab.count(css(".particulars .hint")) == 0
  tab.click("Save")
  pause()
  tab.click("Build")
  expect text_of(tab, ".particulars .hint").starts_with("My towers is full.")
  tab.type("Frame", "5")
  expect refusal_of_save(tab) == "My towers is full, at 20. Delete one to make room."
  expect my_towers_in(tab).size == 20 and my_towers_in(tab)[19] == "Home"
}

test "two tabs keep each other's towers, and neither can save the same design again" {
  set_time_limit(2m)
  (first, second) = (open_game(), open_game())
  paint_home(first)
  paint_bunker(second)
  first.click("Save")
  second.click("Save")
  wait(1s)
  for tab in [first, second] {
    expect my_towers_in(tab).sorted() == ["Bunker", "Home"]
    tab.reload()
    wait(1s)
    expect my_towers_in(tab).sorted() == ["Bunker", "Home"]
  }

  paint_home(second, name: "Away")
  expect refusal_of_save(second) == "My towers already has this design, as “Home”."
}

test "a saved tower that can't be read is left out, and costs nothing else" {
  set_time_limit(2m)
  tab = open_game()
  tab.click("Fast")
  tab.click("Crab")
  build_home(tab)
  fling_and_wait(tab)
  before = my_towers_in(tab)
  expect before[0].ends_with("%")

  tower = Custom("Bunker", bunker(:glass1))
  whole = json.encode(Kept { tower, added: Clock.now() })
  damaged = [
    Text(whole.first_bytes(whole.size - 1)),
    whole.replace("glass1", "glass0"),
    whole.replace("glass1", "glass2"),
    whole.replace("Bunker", ""),
  ]
  tab.reload()
  for text in damaged {
    tab.store_file("towers/{tower.design.key()}", text.bytes)
    tab.reload()
    wait(1s)
    expect my_towers_in(tab) == before and tab.attribute("Crab", "aria-pressed") == "true"
  }

  paint_bunker(tab)
  tab.click("Save")
  expect my_towers_in(tab) == before + ["Bunker"]
}

test "a tower that the browser can't store can still be played, and the player is told" {
  tab = open_game()
  tab.set_storage_full(true)
  build_home(tab)
  expect text_of(tab, ".job-brief h2") == "Home" and my_towers_in(tab) == ["Home"]
  expect tab.is_visible("Your changes couldn't be saved on this device.")
}

test "a verdict that comes due while the builder is open waits for it to close" {
  tab = open_game()
  store_tower(tab, Custom("Bunker", bunker(:glass1)))
  wait(1s)
  choose_job(tab, "Bunker")
  tab.click(css("#fling"))
  tab.click("Edit Bunker")
  wait_for_landing(tab)
  wait(2s)
  expect tab.count(css(".verdict")) == 0
  tab.click("Close")
  wait(1s)
  expect tab.count(css(".verdict")) == 1
}
