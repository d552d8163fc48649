import random
import test_tabs { BrowserTab, css, wait }
import ./drafts { plan_of }
import ./helpers {
  build_home, choose_job, fling_and_wait, is_on_screen, my_towers_in, open_game, paint_bay, pause,
  plan_in_builder, specks_on_feet, text_of, wait_for_landing,
}
import ./landmarks { Landmark }
import ./throws { after_opening_fling }

with test_tabs

fn settings(tab: BrowserTab) -> List<Text> {
  ["Name", "Frame", "Flings", "Rinses"].map(label => tab.value(label))
}

test "Build opens a copy of the tower on show" {
  set_time_limit(2m)
  tab = open_game()
  for landmark in Landmark.all {
    (title, draft) = (landmark.brief.title, landmark.brief.draft)
    choose_job(tab, title)
    specks = text_of(tab, "#specks")
    tab.click("Build")
    expect plan_in_builder(tab) == plan_of(draft.bays) and tab.count(css(".floating")) == 0
    expect settings(tab) == [title, "{draft.frame}", "{draft.flings}", "{draft.rinses}"]
    expect "0 of {text_of(tab, "#speck-count")}" == specks
    tab.click("Close")
    pause()
  }
}

test "the opening fling cleans what it always has, at each of the six jobs and at its copy" {
  set_time_limit(3m)
  tab = open_game()
  tab.click("Fast")
  for row, (at_job, at_copy) in [
    (129, 159), (113, 139), (144, 133), (78, 78), (161, 199), (308, 267),
  ] {
    landmark = Landmark.all[row]
    tab.click(css("nav .job-title", text: landmark.brief.title))
    if row > 0 { tab.click("Leave") }
    pause()
    fling_and_wait(tab)
    expect text_of(tab, "#specks").starts_with("{at_job} of ")
    if landmark == :ledger { expect specks_on_feet(tab) == [17, 35, 4, 8, 14] }

    for label in ["Build", "Save", "Leave"] {
      tab.click(label)
      pause()
    }

    fling_and_wait(tab)
    expect text_of(tab, "#specks").starts_with("{at_copy} of ")
    if landmark == :ledger { expect specks_on_feet(tab) == [15, 41, 7, 3, 12] }
  }
}

test "by keys, Frame, Flings and Rinses go from end to end in steps of one" {
  tab = open_game()
  tab.click("Build")
  for (key, shown) in [("home", "4 | 1 | 0"), ("right", "5 | 2 | 1"), ("end", "13 | 9 | 9")] {
    for slider in ["Frame", "Flings", "Rinses"] { tab.press_in(slider, key) }
    expect settings(tab)[1..].join(" | ") == shown and text_of(tab, ".builder .dial span") == shown
  }
}

test "closing asks first if anything has changed, and not if it's been changed back" {
  (label, before, after) = each(("Name", "Dewdrop House", "Home"), ("Rinses", "3", "0"))
  tab = open_game()
  tab.click("Build")
  tab.type(label, after)
  tab.click("Close")
  tab.click("Keep building")
  expect tab.value(label) == after
  pause()
  tab.type(label, before)
  tab.click("Close")
  expect tab.count(css("dialog")) == 0
}

test "however often Escape is pressed, only Discard drops the work" {
  tab = open_game()
  tab.click("Build")
  paint_bay(tab, 6, :glass9)
  for _ in 0..5 {
    tab.press("escape")
    pause()
  }

  expect text_of(tab, ".builder[open] #speck-count") == "760 specks"
  tab.click("Discard")
  expect tab.count(css("dialog")) == 0
  tab.click("Build")
  expect text_of(tab, "#speck-count") == "688 specks"
}

test "the browser asks before a reload drops unsaved changes" {
  tab = open_game()
  tab.click("Build")
  tab.type("Frame", "13")
  tab.reload()
  expect tab.browser_messages() == ["Leave site?"]
}

test "Surprise me gives a new design each time, which is saved as it's shown" {
  set_time_limit(2m)
  tab = open_game()
  var plans = Set<List<Text>>()
  for _ in 0..3 {
    tab.click("Build")
    tab.click("Surprise me")
    plan = plan_in_builder(tab)
    plans.add(plan)
    expect plan.join("").bytes.count(mark => mark is '1'..='9') >= 20
    shown = "0 of {text_of(tab, "#speck-count")} | {tab.value("Flings")} left"
    tab.click("Save")
    expect text_of(tab, "#specks, #fling small") == shown
    pause()
  }

  expect plans.size == 3 and my_towers_in(tab).size == 3
}

fn is_asking(tab: BrowserTab) -> Bool { tab.count(css(".confirm")) == 1 }

// The bays, the frame, the flings and the rinses.
fn design_shown(tab: BrowserTab) -> List<Text> { plan_in_builder(tab) + settings(tab)[1..] }

test "Surprise me asks only once the design has been changed, and leaves the name" {
  set_time_limit(2m)
  tab = open_game()
  tab.click("Build")
  pause()
  tab.type("Name", "Folly")
  for _ in 0..2 {
    before = design_shown(tab)
    tab.click("Surprise me")
    pause()
    expect not is_asking(tab) and design_shown(tab) != before
  }

  tab.type("Frame", "13")
  made = design_shown(tab)
  tab.click("Surprise me")
  pause()
  expect is_asking(tab)
  tab.click("Keep building")
  pause()
  expect design_shown(tab) == made and tab.value("Name") == "Folly"
  tab.click("Surprise me")
  pause()
  tab.click("Replace")
  pause()
  expect design_shown(tab) != made and tab.value("Name") == "Folly"
}

test "Surprise me asks about the tower that Edit opened, and about one painted bay" {
  set_time_limit(2m)
  tab = open_game()
  build_home(tab)
  tab.click("Edit Home")
  pause()
  tab.double_click("Surprise me")
  pause()
  expect is_asking(tab)
  tab.click("Keep building")
  pause()
  expect text_of(tab, "#speck-count") == "760 specks"
  tab.click("Close")
  pause()
  expect tab.count(css("dialog")) == 0

  choose_job(tab, "Dewdrop House")
  tab.click("Build")
  pause()
  paint_bay(tab, 7, :glass9)
  tab.click("Surprise me")
  pause()
  expect is_asking(tab)
}

type Move = paint | slide | rename | accept | decline | save_and_edit

// There are few bays and values to choose from, so a change is often undone.
test "over drawn moves, Surprise me asks just when the design is one that would be lost" {
  set_time_limit(3m)
  var rng = random.new(each(0..2))
  tab = open_game()
  tab.click("Build")
  pause()
  var copied = some(design_shown(tab)), latest_surprise: List<Text>? = none
  var moves = List.filled(3, Move.all).flat_map(all => all)
  rng.shuffle(edit moves)
  for move in moves {
    match move {
      :paint => paint_bay(tab, 43, if rng.chance(0.5) { :glass2 } else { :glass3 })
      :slide => tab.type("Flings", "{5 + rng.below(2)}")
      :rename => tab.type("Name", "Folly {rng.below(9)}")
      :accept | :decline => {
        (before, name) = (design_shown(tab), tab.value("Name"))
        is_mine = before != copied and before != latest_surprise
        tab.click("Surprise me")
        pause()
        expect is_asking(tab) == is_mine
        if is_mine {
          tab.click(if move == :accept { "Replace" } else { "Keep building" })
          pause()
        }

        after = design_shown(tab)
        expect (after == before) == (is_mine and move == :decline) and tab.value("Name") == name
        if after != before { latest_surprise = after }
      }
      :save_and_edit => {
        name = tab.value("Name")
        tab.click("Save")
        pause()
        tab.click("Edit {name}")
        pause()
        (copied, latest_surprise) = (none, none)
      }
    }
  }
}

test "a fling goes on unchanged behind the builder" {
  tab = open_game()
  tab.click("Fast")
  tab.click(css("#fling"))
  tab.click("Build")
  paint_bay(tab, 8, :sky)
  tab.type("Flings", "9")
  wait_for_landing(tab)
  tab.click("Close")
  tab.click("Discard")
  cleaned = after_opening_fling().washer.dirt.cleaned()
  expect text_of(tab, "#specks, #fling small") == "{cleaned} of 688 specks | 4 left"
}

test "on a phone either way up, or a monitor, the whole builder shows without scrolling" {
  set_time_limit(2m)
  tab = open_game()
  tab.click("Build")
  pause()
  for (width, height) in [
    (390, 800), (360, 640), (844, 390), (568, 320), (768, 1024), (1280, 800),
  ] {
    tab.resize(width, height)
    grid = tab.bounding_box(css("#bays"))
    expect grid.width / 6.0 >= 24.0
    expect tab.bounding_boxes(css(".builder .panel")).all(panel => not panel.overlaps(grid))
    expect not tab.overflows_horizontally(css(".builder, .builder .panel, .builder footer button"))
    for box in tab.bounding_boxes(css(".builder :is(button, input, output)")) {
      expect is_on_screen(box, width, height)
    }
  }
}

test "after a click on the builder's sky, no key flings from behind it" {
  tab = open_game()
  tab.click("Build")
  pause()
  tab.point_at(css("#preview"), 20.0, 20.0)
  tab.pointer_down()
  tab.pointer_up()
  tab.press("f")
  expect tab.is_visible("Build a tower") and text_of(tab, "#fling small") == "5 left"
}

test "random clicking never breaks the builder" {
  set_time_limit(2m)
  tab = open_game()
  tab.click("Build")
  tab.run_random_steps(40)
}
