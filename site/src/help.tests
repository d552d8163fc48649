import test_tabs { css }
import ./helpers { open_game, text_of, wait_for_landing }

with test_tabs

test "the keys fling and rinse, wherever the focus is" {
  tab = open_game()
  tab.press_in("Spin", "s")
  expect tab.attribute("Fast", "aria-pressed") == "true"
  tab.press("f")
  wait_for_landing(tab)
  tab.press("r")
  tab.press("r")
  expect text_of(tab, ".actions small") == "4 left | 2 left"
}

test "nothing is flung from behind the help" {
  tab = open_game()
  tab.press("?")
  expect tab.is_visible("How to play")
  tab.press("f")
  tab.click("Back to work")
  expect not tab.is_visible("How to play") and text_of(tab, "#fling small") == "5 left"
}

test "the help explains a full foot" {
  tab = open_game()
  tab.click("Help")
  expect tab.has_text(css(".help"), "A foot that carries 100 specks is full")
}

test "the help explains building and sharing" {
  tab = open_game()
  tab.click("Help")
  for words in [
    "a path to the lowest floor",
    "up to 20 different designs",
    "stars come at 40%, 55% and 70%.",
    "if you press Keep",
  ] {
    expect tab.has_text(css(".help"), words)
  }
}

test "the help explains carrying on after an edit" {
  tab = open_game()
  tab.click("Help")
  for words in ["change only its name, flings or rinses", "stays used", "isn't its best"] {
    expect tab.has_text(css(".help"), words)
  }
}
