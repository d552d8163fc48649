import math
import random
import test_tabs { BrowserTab, css, wait }
import ./design { Custom }
import ./drafts
import ./helpers {
  aim_shown, choose_job, click_on_tower, fling_and_wait, my_towers_in, open_game, open_home,
  open_on_phone, pause, play_to_verdict, stage, store_tower, text_of,
}
import ./plane { at }

with test_tabs

fn middle_of(tab: BrowserTab, target: Str) -> Vector {
  box = tab.bounding_box(target)
  at(box.x + box.width / 2.0, box.y + box.height / 2.0)
}

type Pointer = mouse | finger

// What can be pressed. A dialog's backdrop covers the rest of the window.
fn top_layer(tab: BrowserTab) -> Text {
  css([".confirm", "dialog"].first_where(selector => tab.count(css(selector)) > 0) else "html")
}

// Presses a point of the window, whatever is there.
fn press_at(tab: BrowserTab, pointer: Pointer, point: Vector) {
  layer = top_layer(tab)
  box = tab.bounding_box(layer)
  match pointer {
    :mouse => {
      tab.point_at(layer, point.x - box.x, point.y - box.y)
      tab.pointer_down()
      tab.pointer_up()
    }
    :finger => {
      tab.finger_down(layer, point.x - box.x, point.y - box.y)
      tab.finger_up()
    }
  }
}

fn press_twice(tab: BrowserTab, pointer: Pointer, target: Str) {
  point = middle_of(tab, target)
  press_at(tab, pointer, point)
  wait(150ms)
  press_at(tab, pointer, point)
  wait(1s)
}

fn enter_twice(tab: BrowserTab, target: Str) {
  tab.press_in(target, "enter")
  wait(120ms)
  tab.press("enter")
  wait(1s)
}

test "tapping Edit twice opens the tower as it was saved" {
  set_time_limit(2m)
  tab = open_home(is_on_phone: true)
  fling_and_wait(tab)
  for rinses in 4..=6 {
    tab.click("Build")
    pause()
    tab.type("Name", "Copy")
    tab.type("Rinses", "{rinses}")
    tab.click("Save")
    pause()
    tab.click("Cancel")
    pause()
  }

  tab.scroll_by(css(".toolbar"), 0.0, 5000.0)
  wait(1s)
  press_twice(tab, :finger, "Edit Home")
  expect text_of(tab, "#speck-count, .builder .dial span") == "760 specks | 4 | 5 | 3"
  tab.type("Name", "Flat")
  tab.click("Save")
  expect tab.count(css("dialog")) == 0 and text_of(tab, "#specks") == "159 of 760 specks"
  expect my_towers_in(tab)[0] == "Flat 20%"
}

test "double-clicking Save leaves the force as it was" {
  set_time_limit(2m)
  tab = open_home()
  fling_and_wait(tab)
  tab.click("Edit Home")
  tab.type("Name", "Flat")
  press_twice(tab, :mouse, "Save")
  expect tab.value("Force") == "40" and tab.is_focused(stage())
  fling_and_wait(tab)
  expect text_of(tab, "#specks") == "169 of 760 specks"
}

test "Enter twice on Save spends no fling, and Enter a second later does" {
  set_time_limit(2m)
  tab = open_home()
  fling_and_wait(tab)
  tab.click("Edit Home")
  tab.type("Name", "Flat")
  enter_twice(tab, "Save")
  expect text_of(tab, ".news, #fling small") == "Picked up 159 specks. | 4 left"
  tab.press("enter")
  expect text_of(tab, ".news, #fling small") == "Cleaning… | 3 left"
}

test "Enter twice on Try again spends no fling" {
  set_time_limit(2m)
  tab = open_home()
  fling_and_wait(tab)
  tab.click(css("#rinse"))
  tab.type("Force", "90")
  for pose in ["Tuck", "Stilts", "Crab", "Star"] {
    tab.click(pose)
    fling_and_wait(tab)
  }

  wait(2s)
  expect text_of(tab, "#percent, #specks") == "48% clean | 368 of 760 specks"
  enter_twice(tab, "Try again")
  expect text_of(tab, "#specks, #fling small") == "0 of 760 specks | 5 left"
}

type Means = pointer(Pointer) | key(Text)

// All that a press could change: what shows, the aim, and where the next key would go.
fn state_of(tab: BrowserTab) -> Text {
  focused = if tab.count(css(":focus")) == 0 { Text() } else { tab.name_of(css(":focus")) }
  "{tab.screen()}\n{aim_shown(tab)}\nThe focus is on {focused}."
}

// Presses a control that opens or closes something, and then presses again, at a moment and a place
// that are drawn from within the rule's limits.
fn expect_one_press(tab: BrowserTab, means: Means, target: Str, edit rng: random.Rng) {
  tab.focus(target)
  (point, dialogs) = (middle_of(tab, target), tab.texts(css("dialog")))
  match means {
    :pointer(pointer) => press_at(tab, pointer, point)
    :key(key) => tab.press(key)
  }

  wait(Duration.from_ms(rng.below(390)))
  expect tab.texts(css("dialog")) != dialogs
  after_one = state_of(tab)
  slip = plane.polar(rng.float() * math.tau, rng.float() * 20.0)
  match means {
    :pointer(pointer) => press_at(tab, pointer, point + slip)
    :key(key) => tab.press(key)
  }

  wait(600ms)
  expect state_of(tab) == after_one
}

// Each way of pressing, on a monitor or a phone.
fn open_with(means: Means) -> BrowserTab {
  tab = if means == :pointer(:finger) { open_on_phone(390, 844) } else { open_game() }
  tab.click("Fast")
  store_tower(tab, drafts.home())
  wait(1s)
  choose_job(tab, "Home")
  fling_and_wait(tab)
  wait(2s)
  tab
}

const every_means: List<Means> = [:pointer(:mouse), :pointer(:finger), :key("enter"), :key("space")]

test "on each button that opens or closes something, a double press does what a single one does" {
  set_time_limit(5m)
  choice = each(0..every_means.size)
  (means, tab) = (every_means[choice], open_with(every_means[choice]))
  var rng = random.new(choice)
  for (targets, field) in [
    (["Help", "Back to work", "Share Home", "Done", "Build"], "Frame"),
    (["Close", "Keep building", "Save", "Cancel", "Edit Home"], "Rinses"),
    (["Surprise me", "Keep building", "Surprise me", "Replace"], "Rinses"),
    (["Close", "Discard", "Edit Home", "Close", "Edit Home"], "Flings"),
  ] {
    for target in targets { expect_one_press(tab, means, target, edit rng) }
    tab.type(field, "6")
    if field == "Frame" { tab.type("Name", "Copy") }
  }

  for target in ["Save", "Delete Copy", "Delete", "Restart", "Start over"] {
    expect_one_press(tab, means, target, edit rng)
  }
}

test "on each of the verdict's buttons, a double press does what a single one does" {
  set_time_limit(5m)
  choice = each(0..every_means.size)
  (means, tab) = (every_means[choice], open_with(every_means[choice]))
  var rng = random.new(choice)
  expect_one_press(tab, means, css(".jobs button", showing: "Pigeon Plaza"), edit rng)
  expect_one_press(tab, means, "Leave", edit rng)
  for target in ["Try again", "Next job", "Look at it"] {
    click_on_tower(tab, 0.0, 700.0)
    play_to_verdict(tab)
    expect_one_press(tab, means, target, edit rng)
  }
}

test "Escape twice closes one thing, or asks one question" {
  tab = open_game()
  var rng = random.new(0)
  tab.click("Build")
  tab.type("Frame", "6")
  for target in ["Close", "Keep building"] {
    expect_one_press(tab, :key("escape"), target, edit rng)
  }
}

test "a double click outside a dialog closes it, and doesn't reach the page behind" {
  tab = open_game()
  tab.click("Help")
  pause()
  press_twice(tab, each(Pointer.mouse, Pointer.finger), "Force")
  expect tab.count(css("dialog")) == 0 and tab.value("Force") == "40"
}

test "an echo comes within 400 ms, and is of the same key or within 30 pixels" {
  (key, point) = (Source.key("Enter"), Source.point(at(100.0, 100.0)))
  for (first, second, delay, is_echo) in [
    (key, key, 400.0, true),
    (key, key, 401.0, false),
    (key, Source.key(" "), 0.0, false),
    (key, point, 0.0, false),
    (point, key, 0.0, false),
    (point, point, 401.0, false),
    (point, Source.point(at(82.0, 124.0)), 400.0, true),
    (point, Source.point(at(122.0, 122.0)), 0.0, false),
  ] {
    press = Press { source: second, time: 5000.0 + delay }
    expect press.is_echo_of(Press { source: first, time: 5000.0 }) == is_echo
  }
}

test "another key or another place works at once, and doesn't let an echo through" {
  tab = open_game()
  tab.press("?")
  tab.press("escape")
  tab.press("left")
  tab.press("?")
  expect tab.count(css("dialog")) == 0
  expect aim_shown(tab) == "Aimed 210 across and 165 down."

  tab.click("Build")
  tab.click(css("#bay-6"))
  expect text_of(tab, "#speck-count") == "728 specks"
}

test "presses that open and close nothing all count, however quick" {
  tab = open_game()
  tab.double_click("Fast")
  tab.press("s")
  tab.press("s")
  expect tab.attribute("Fast", "aria-pressed") == "false"
}

test "an echo doesn't put off the next press, and does nothing however long it's held" {
  tab = open_game()
  tab.press_in("Help", "space")
  tab.focus("Back to work")
  wait(390ms)
  tab.key_down("space")
  if each(false, true) {
    wait(1s)
    tab.key_repeat("space")
  }

  tab.key_up("space")
  expect tab.is_visible("How to play")
  wait(300ms)
  tab.press("space")
  expect not tab.is_visible("How to play")
}

test "the verdict opens by itself, so a press just before it holds up no other" {
  set_time_limit(2m)
  tab = open_game()
  store_tower(tab, Custom("Bunker", drafts.bunker(:glass1)))
  wait(1s)
  choose_job(tab, "Bunker")
  tab.click(css("#fling"))
  while tab.count(css(".verdict")) == 0 {
    tab.press("escape")
    wait(100ms)
  }

  tab.press("escape")
  expect tab.count(css(".verdict")) == 0
}
