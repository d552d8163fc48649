import test_tabs { css, wait }
import ./helpers { choose_job, click_on_tower, fling_and_wait, open_game, pause, text_of }
import ./throws { after_opening_fling }

with test_tabs

test "leaving a job half done asks first, and keeps the score so far" {
  tab = open_game()
  fling_and_wait(tab)
  choose_job(tab, "Pigeon Plaza")
  tab.click("Cancel")
  expect text_of(tab, ".job-brief h2, #fling small") == "Dewdrop House | 4 left"
  pause()

  // The toy is in the air this time.
  tab.click(css("#fling"))
  choose_job(tab, "Pigeon Plaza")
  tab.click("Leave")
  wait(2s)
  expect text_of(tab, ".job-brief h2, #percent, .news")
    == "Pigeon Plaza | 0% clean | Ready to fling."
  tab.reload()
  expect tab.texts(css(".jobs small"))[0] == "{after_opening_fling().percent_clean()}%"
}

test "starting over while the toy is on the glass keeps the score that was showing" {
  tab = open_game()
  tab.click(css("#fling"))
  wait(6s)
  expect text_of(tab, "#percent, .news") == "13% clean | Cleaning…"
  tab.click("Restart")
  tab.click("Start over")
  tab.reload()
  expect tab.texts(css(".jobs small"))[0] == "13%"
}

test "the browser asks before a reload drops a shift that's half done, and at no other time" {
  tab = open_game()
  for (flings, questions) in [(0, 0), (5, 0), (1, 1), (0, 1)] {
    tab.click("Fast")
    click_on_tower(tab, 0.0, 700.0)
    for _ in 0..flings { fling_and_wait(tab) }
    tab.reload()
    expect tab.browser_messages() == List.filled(questions, "Leave site?")
    wait(1s)
  }
}
