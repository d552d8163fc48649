import test_tabs { BrowserTab, css, wait }
import ./helpers { choose_job, fling_and_wait, open_game, text_of }
import ./shift { Shift }
import ./throws { at_opening_fling }

with test_tabs

// The grip and the load are percentages of a clean foot's grip.
data Reading { grip: Int?, load: Int?, specks: Int? }

fn percent_in_style(tab: BrowserTab, selector: Str, property: Str) -> Int? {
  if tab.count(css(selector)) == 0 { return none }
  style = try tab.attribute(css(selector), "style")
  (try style.cut_text("{property}: ").1).cut('%').0.to_int()
}

fn shown(tab: BrowserTab) -> List<Reading> {
  List.filled_by(5, foot => Reading {
    grip: percent_in_style(tab, ".gauges li:nth-child({foot + 1}) .grip", "width"),
    load: percent_in_style(tab, ".gauges li:nth-child({foot + 1}) .load", "left"),
    specks: tab.texts(css(".specks"))[foot].cut(' ').0.to_int(),
  })
}

// This does its own sums, so that it shares no mistake with the gauges.
fn worked_out(shift: Shift) -> List<Reading> {
  :tumbling(trip) = shift.phase else return []
  List.filled_by(5, foot => {
    (hold, specks) = (shift.washer.holds[foot], shift.washer.dirt.on_feet[foot])
    Reading {
      grip: max(0, 100 - specks) * (1000 - (hold?.peeled else 0)) / 1000,
      load: hold.map(_ => min(100, trip.loads[foot] / 50)),
      specks,
    }
  })
}

test "during a tumble, the gauges show every foot's own grip, load and dirt at the same tick" {
  var model = at_opening_fling()
  tab = open_game()
  tab.click(css("#fling"))
  var ticks = 0
  for second in 1..=8 {
    wait(1s)
    readings = shown(tab)

    // The page is as of its latest frame, which can be a quarter of a second either way.
    while ticks < second * 120 + 30
        and (ticks < second * 120 - 31 or worked_out(model) != readings) {
      _ = model.advance()
      ticks += 1
    }

    expect readings == worked_out(model)
  }
}

test "a full foot's gauge says so, until it's rinsed" {
  set_time_limit(2m)
  tab = open_game()
  tab.click("Fast")
  choose_job(tab, "Soot Spire")
  fling_and_wait(tab)
  expect text_of(tab, "#specks") == "308 of 1,784 specks"
  expect text_of(tab, ".specks") == "42 specks | 13 specks | 22 specks | full | 90 specks"
  fling_and_wait(tab)
  expect text_of(tab, "#specks") == "417 of 1,784 specks"
  expect text_of(tab, ".specks") == "57 specks | 36 specks | 69 specks | full | 24 specks"
  tab.click(css("#rinse"))
  expect tab.texts(css(".specks")) == List.filled(5, "0 specks")
}
