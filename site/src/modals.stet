// Which dialogs are open. This asks the page itself, so it covers any dialog, including the builder
// and the questions of `dialog.confirm`.

const open_dialog = "dialog[open]"

// The class of each one.
pub fn open_now() -> List<Text> { Window.find(open_dialog, "class").map(found => found.0) }

pub fn wait_until_one_is_open() {
  while open_now().is_empty() { await wait_for_change() }
}

pub fn wait_until_all_are_closed() {
  while not open_now().is_empty() { await wait_for_change() }
}

// Whatever its name suggests, `wait_for_match` returns when the first match comes, goes or changes.
fn wait_for_change() { await Window.wait_for_match(open_dialog) }
