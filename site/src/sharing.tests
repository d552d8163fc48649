import test_tabs { BrowserTab, css, wait }
import ./drafts { home }
import ./helpers {
  choose_job, click_on_tower, fling_and_wait, marked_job, my_towers_in, open_game, open_home, pause,
  percent_shown, play_to_verdict, store_tower, store_towers, text_of,
}
import ./saves { save_of, store_bests, stored_save }

with test_tabs

const cafe = "Café <b> & #1?"

fn address_of(best: Int, name: Str = cafe) -> Text {
  "/#{link.write(Challenge { tower: Custom(name, home().design), best })}"
}

// This is a browser of its own, with nothing saved.
fn open_as_friend(address: Str) -> BrowserTab { open_game(address: address, browser: "friend") }

// Spends a shift near the street, where each fling is soon over.
fn play_a_shift(tab: BrowserTab) {
  tab.click("Crab")
  click_on_tower(tab, 200.0, 600.0)
  fling_and_wait(tab)
  tab.click(css("#rinse"))
  tab.click("Tuck")
  click_on_tower(tab, 300.0, 700.0)
  play_to_verdict(tab)
}

test "a friend gets the same tower, and the same flings tie with the sender's best" {
  set_time_limit(3m)
  sender = open_home()
  play_a_shift(sender)
  (best, outcome) = (percent_shown(sender), text_of(sender, "#specks, .specks"))
  sender.click("Look at it")
  sender.click("Edit Home")
  sender.type("Name", cafe)
  sender.click("Save")
  sender.click("Share {cafe}")
  copied = sender.copied() else ""
  expect copied == sender.value("Link") and copied.starts_with("http")
  expect text_of(sender, ".share p")
    == "The link is copied. Your friend will have your {best} to beat."

  friend = open_as_friend("/#{copied.cut('#').1 else ""}")
  expect text_of(friend, ".job-brief :is(h2, p), #specks")
    == "{cafe} | Score to beat: {best}. | 0 of 760 specks"
  expect my_towers_in(friend).is_empty() and stored_save(friend) is none
  friend.click("Fast")
  play_a_shift(friend)
  expect text_of(friend, "#specks, .specks") == outcome
  expect friend.has_text(css("#summary"), "A tie doesn't beat your friend's {best}.")
  expect friend.count(css(".verdict button", text: "Next job")) == 0
    and my_towers_in(friend).is_empty()

  friend.click(css(".verdict .keep"))
  wait(1s)
  friend.reload()
  wait(1s)
  expect my_towers_in(friend) == ["{cafe} {best}"]
}

test "the verdict says whether the sender's best was beaten, and only the player's own is saved" {
  set_time_limit(2m)
  (best, words) =
    each((0, ""), (2, "You beat your friend's 2%! "), (100, "You didn't beat your friend's 100%. "))
  tab = open_as_friend(address_of(best))
  note = if best == 0 { Text("A friend's tower.") } else { "Score to beat: {best}%." }
  tab.click("Fast")
  click_on_tower(tab, 200.0, 640.0)
  play_to_verdict(tab)
  expect percent_shown(tab) == "3%"
  expect text_of(tab, "#summary").ends_with(" lit. {words}The next star is at 40%.")
  expect stored_save(tab) == save_of([(home().design.key(), 3)])
  tab.click("Try again")
  expect text_of(tab, ".job-brief p") == note
}

test "a link that's cut short says that it's damaged, and opens the usual game" {
  whole = address_of(34)
  tab = open_as_friend(whole.first_bytes(each(whole.size - 1, whole.size - 10, 3)))
  expect tab.is_visible("That link is damaged. Ask for it again.")
  expect text_of(tab, ".job-brief h2, #specks") == "Dewdrop House | 0 of 688 specks"
  expect my_towers_in(tab).is_empty() and tab.address() == "/"
}

test "a reload comes back to a friend's tower, until another job is taken" {
  tab = open_as_friend(address_of(34))
  tab.reload()
  wait(1s)
  expect text_of(tab, ".job-brief h2") == cafe
  choose_job(tab, "Soot Spire")
  tab.reload()
  wait(1s)
  expect text_of(tab, ".job-brief h2") == "Dewdrop House" and tab.count(css(".toast")) == 0
}

fn paste_over_address(tab: BrowserTab, address: Str) {
  tab.visit(address)
  wait(1s)
}

test "a link that's opened in the middle of a shift asks first, and a damaged one leaves it be" {
  set_time_limit(2m)
  tab = open_game()
  tab.click("Fast")
  fling_and_wait(tab)
  paste_over_address(tab, address_of(34).first_bytes(50))
  expect tab.count(css(".toast")) == 1 and tab.count(css("dialog")) == 0
  paste_over_address(tab, address_of(34))
  tab.click("Cancel")
  expect text_of(tab, ".job-brief h2, #fling small") == "Dewdrop House | 4 left"

  if each(false, true) { tab.click("Restart") }
  paste_over_address(tab, address_of(34))
  tab.click("Leave")
  expect text_of(tab, ".job-brief h2, #fling small") == "{cafe} | 5 left"
  expect tab.address() == address_of(34)
}

test "a link to one's own design starts over there, and can beat both the friend and one's best" {
  set_time_limit(2m)
  tab = open_home()
  fling_and_wait(tab)
  expect my_towers_in(tab) == ["Home 20%"]
  paste_over_address(tab, address_of(30, name: "Flat"))
  expect tab.is_visible("Start over with the job half done?")
  tab.click("Start over")
  expect marked_job(tab) == "Home"
  pause()
  play_to_verdict(tab)
  expect text_of(tab, "#summary")
    == "Flat is 32% clean, with 7 windows lit. You beat your friend's 30%! That's a new best. "
      + "The next star is at 40%."
  expect my_towers_in(tab) == ["Home 32%"]
}

test "a tower with no best is shared without one" {
  tab = open_game()
  store_tower(tab, Custom(cafe, home().design))
  wait(1s)
  tab.click("Share {cafe}")
  expect tab.has_text(css(".share p"), "there's none to beat")
  expect tab.value("Link").ends_with(address_of(0)) and tab.is_focused("Link")
}

test "Keep adds a friend's tower without their best, and doesn't stop the shift" {
  tab = open_as_friend(address_of(34))
  click_on_tower(tab, 0.0, 700.0)
  fling_and_wait(tab)
  tab.click("Keep")
  expect tab.is_visible("It's now in My towers.") and my_towers_in(tab) == [cafe]
  expect text_of(tab, ".job-brief p, #fling small") == "Score to beat: 34%. | 4 left"
}

test "Keep leaves a design that's there already with its own name and best" {
  tab = open_as_friend(address_of(34))
  store_bests(tab, [(home().design.key(), 20)])
  store_tower(tab, home())
  wait(1s)
  tab.click("Keep")
  expect tab.is_visible("My towers already has this design, as “Home”.")
  tab.reload()
  wait(1s)
  expect my_towers_in(tab) == ["Home 20%"]
}

test "Keep refuses a twenty-first tower" {
  set_time_limit(2m)
  tab = open_as_friend(address_of(34))
  store_towers(tab, 20)
  tab.click("Keep")
  expect tab.is_visible("My towers is full, at 20. Delete one to make room.")
  expect my_towers_in(tab) == List.filled(20, "W".repeat(24))
}

test "a link that's opened while the builder is open leaves the work in it" {
  tab = open_game()
  tab.click("Build")
  tab.type("Name", "Half built")
  paste_over_address(tab, address_of(34))
  expect tab.value("Name") == "Half built" and tab.count(css("dialog[open]")) == 1
  tab.click("Save")
  expect text_of(tab, ".job-brief h2") == "Half built" and tab.address() == "/"
}
