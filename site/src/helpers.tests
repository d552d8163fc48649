import test_tabs { BrowserTab, css, open_tab, wait }

// The game takes up to a quarter of a second from each frame, so this loses no time.
pub fn open_game() -> BrowserTab {
  tab = open_tab("/")
  tab.set_frame_rate(4)
  wait(1s)
  tab
}

pub fn text_of(tab: BrowserTab, selector: Str) -> Text { tab.texts(css(selector)).join(" | ") }

pub fn wait_for_landing(tab: BrowserTab) {
  while text_of(tab, ".news") is "Cleaning…" | "It has lost its hold!" { wait(1s) }
}

pub fn fling_and_wait(tab: BrowserTab) {
  tab.click(css("#fling"))
  wait_for_landing(tab)
}
