// Saved scores for the tests to share. The text is spelled out here, and doesn't come from Records,
// so the tests also show that a save from an earlier version still opens.
import test_tabs { BrowserTab }

// Each entry is a job's key, and whatever stands in the place of its score.
pub fn raw_save_of(entries: [(Text, Text)]) -> Text {
  members = entries.map(((key, score)) => "\"{key}\":{score}")
  `{"best":{` + members.join(",") + "}}"
}

pub fn save_of(bests: [(Text, Int)]) -> Text {
  raw_save_of(bests.map(((key, best)) => (key, "{best}")))
}

// The page hears of this as it would of another tab's save.
pub fn store_save(tab: BrowserTab, save: Str) { tab.store(:local, "records", save) }

pub fn store_bests(tab: BrowserTab, bests: [(Text, Int)]) { store_save(tab, save_of(bests)) }

pub fn stored_save(tab: BrowserTab) -> Text? { tab.stored(:local, "records") }
