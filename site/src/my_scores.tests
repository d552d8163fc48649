import test_tabs { css, wait }
import ./helpers {
  choose_job, click_on_tower, fling_and_wait, open_game, percent_shown, play_to_last_fling, text_of,
  wait_for_landing,
}
import ./saves { raw_save_of, save_of, store_bests, store_save, stored_save }
import ./throws { after_opening_fling }

with test_tabs

test "a worse fling, a restart and the sound button leave the saved scores alone" {
  saved = save_of([("dewdrop", 44), ("annex", 7)])
  tab = open_game()
  store_save(tab, saved)
  tab.click("Fast")
  fling_and_wait(tab)
  tab.click("Sound")
  tab.click("Restart")
  tab.click("Start over")
  expect stored_save(tab) == saved
}

test "two tabs that play at the same time keep each other's scores" {
  set_time_limit(2m)
  (first, second) = (open_game(), open_game())
  choose_job(second, "The Leaky Arms")
  first.click(css("#fling"))
  fling_and_wait(second)
  wait_for_landing(first)

  dewdrop = "{after_opening_fling().percent_clean()}%"
  leaky = percent_shown(second)
  expect leaky != "0%" and leaky != dewdrop
  first.reload()
  for tab in [first, second] {
    scores = tab.texts(css(".jobs small"))
    expect scores[0] == dewdrop and scores[2] == leaky
  }
}

// A browser has no lock on its storage, so of two saves at the same moment, one can be lost.
test "a score that another tab has saved over is put back" {
  tab = open_game()
  click_on_tower(tab, 200.0, 700.0)
  fling_and_wait(tab)
  store_bests(tab, [("dewdrop", 0), ("pigeon", 9)])
  expect stored_save(tab) == save_of([("dewdrop", 3), ("pigeon", 9)])
}

test "a score that another tab has beaten meanwhile isn't called a new best" {
  tab = open_game()
  store_bests(tab, [("dewdrop", 2)])
  tab.reload()
  play_to_last_fling(tab)
  store_bests(tab, [("dewdrop", 70)])
  fling_and_wait(tab)
  wait(2s)
  expect text_of(tab, "#summary")
    == "Dewdrop House is 3% clean, with 1 window lit. The next star is at 45%."
}

test "a new best has beaten every score that came before it, from any tab" {
  set_time_limit(2m)
  (rival, is_set_midway) = (each(2, 3), each(false, true))
  tab = open_game()
  store_bests(tab, [("dewdrop", if is_set_midway { 1 } else { rival }), ("pigeon", 0)])
  tab.reload()
  store_bests(tab, [("dewdrop", rival), ("pigeon", 0)])
  play_to_last_fling(tab)
  expect text_of(tab, "#percent") == "3% clean"

  // A save at another job carries this shift's own score with it.
  store_bests(tab, [("dewdrop", 3), ("pigeon", 9)])
  fling_and_wait(tab)
  wait(2s)
  expect tab.has_text(css("#summary"), "3% clean")
  expect tab.has_text(css("#summary"), "new best") == (rival < 3)
}

test "a saved score that makes no sense counts as none, and costs no other" {
  set_time_limit(2m)
  (job, saved, shown) = each(
    ("dewdrop", "7500", ""),
    ("pigeon", "250", ""),
    ("pigeon", "101", ""),
    ("pigeon", "-1", ""),
    ("pigeon", `"x"`, ""),
    ("pigeon", "100", "100%"),
  )
  tab = open_game()
  store_save(tab, raw_save_of([("soot", "70"), (job, saved)]))
  tab.reload()
  expect tab.texts(css(".jobs small")) == ["", shown, "", "", "", "70%"]

  // It earns no star, so the page doesn't pass over its job. Soot Spire's 70% has two.
  expect text_of(tab, ".job-brief h2") == "Dewdrop House"
  expect tab.count(css(".jobs .earned")) == if shown.is_empty() { 2 } else { 5 }
  tab.click("Fast")
  fling_and_wait(tab)
  tab.reload()
  expect tab.texts(css(".jobs small")) == ["18%", shown, "", "", "", "70%"]
}

test "the game goes on when the browser can't save" {
  tab = open_game()
  tab.set_storage_full(true)
  tab.click("Fast")
  fling_and_wait(tab)
  tab.click(css("#fling"))
  wait(8s)
  expect text_of(tab, ".news").starts_with("Picked up") and text_of(tab, "#fling small") == "3 left"
}

test "a score that couldn't be saved is tried again at the next landing" {
  tab = open_game()
  tab.click("Fast")
  click_on_tower(tab, 200.0, 700.0)
  tab.set_storage_full(true)
  fling_and_wait(tab)
  expect stored_save(tab) is none

  tab.set_storage_full(false)
  wait(2s)
  click_on_tower(tab, 0.0, 700.0)
  fling_and_wait(tab)
  expect text_of(tab, "#percent, .news") == "3% clean | Picked up 0 specks."
  expect stored_save(tab) == save_of([("dewdrop", 3)])
}
