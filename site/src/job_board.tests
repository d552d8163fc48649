import test_tabs { css }
import ./helpers { open_game, text_of }
import ./saves { store_bests }

with test_tabs

test "saved scores show as stars, and the page opens at the first job without one" {
  tab = open_game()
  store_bests(tab, [("dewdrop", 75), ("pigeon", 52), ("leaky", 39)])
  tab.reload()
  expect text_of(tab, ".job-brief h2") == "The Leaky Arms"
  earned = [1, 2, 3, 4].map(row => tab.count(css(".jobs button:nth-child({row}) .earned")))
  expect earned == [3, 2, 0, 0]
}
