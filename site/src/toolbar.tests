import test_tabs { css, wait }
import ./helpers { open_game, text_of }
import ./throws { after_opening_fling }

with test_tabs

test "Fast gets a fling over sooner, with the same result" {
  tab = open_game()
  tab.click("Fast")
  tab.click(css("#fling"))
  wait(5s)
  expect text_of(tab, ".news") == "Picked up {after_opening_fling().washer.dirt.cleaned()} specks."
}

test "Restart puts the dirt back" {
  tab = open_game()
  tab.click(css("#fling"))
  wait(5s)
  expect text_of(tab, ".news") == "Cleaning…" and text_of(tab, "#percent") != "0% clean"
  tab.click("Restart")
  tab.click("Start over")
  wait(1s)
  expect text_of(tab, "#percent, #fling small") == "0% clean | 5 left"
}

test "the sound stays off after a reload" {
  tab = open_game()
  expect tab.attribute("Sound", "aria-pressed") == "true"
  tab.click("Sound")
  tab.reload()
  expect tab.attribute("Sound", "aria-pressed") == "false"
}
