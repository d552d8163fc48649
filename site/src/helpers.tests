import test_tabs { BoundingBox, BrowserTab, css, open_tab, wait }
import ./design { Bay }
import ./fling { Fling }
import ./pose { Pose }
import ./shift { Shift }
import ./camera { Camera }
import ./plane { Vector }
import ./tower

// The game takes up to a quarter of a second from each frame, so this loses no time.
pub fn open_game() -> BrowserTab {
  tab = open_tab("/")
  tab.set_frame_rate(4)
  wait(1s)
  tab
}

pub fn text_of(tab: BrowserTab, selector: Str) -> Text { tab.texts(css(selector)).join(" | ") }

pub fn wait_for_landing(tab: BrowserTab) {
  while text_of(tab, ".news") is "Cleaning…" | "It has lost its hold!" { wait(1s) }
}

pub fn fling_and_wait(tab: BrowserTab) {
  tab.click(css("#fling"))
  wait_for_landing(tab)
}

pub fn stage() -> Text { css("#stage") }

// Where a point of the world is on the canvas, when the whole tower is in view.
pub fn pixel_at(tab: BrowserTab, x: F64, y: F64) -> Vector {
  box = tab.bounding_box(stage())
  Camera { size: plane.at(box.width, box.height) }.to_pixel(plane.at(x, y))
}

// The part of the window that has the widest tower in it, from its roof to the toy's feet.
pub fn tower_box(tab: BrowserTab) -> BoundingBox {
  canvas = tab.bounding_box(stage())
  from = pixel_at(tab, -9.0, -9.0)
  size = pixel_at(tab, F64(tower.width + 9), F64(tower.street + 45)) - from
  BoundingBox { x: canvas.x + from.x, y: canvas.y + from.y, width: size.x, height: size.y }
}

pub fn is_on_screen(box: BoundingBox, width: Int, height: Int) -> Bool {
  box.x >= 0.0
    and box.y >= 0.0
    and box.x + box.width <= F64(width)
    and box.y + box.height <= F64(height)
}

pub fn point_at(tab: BrowserTab, pixel: Vector) { tab.point_at(stage(), pixel.x, pixel.y) }

// What the rules make of the fling that the page opens with, to compare with what the page shows.
pub fn at_first_fling() -> Shift {
  var shift = Shift(:landmark(:dewdrop))
  expect shift.fling(Pose {}, Fling { target: plane.at(220.0, 165.0) })
  shift
}

pub fn after_first_fling() -> Shift {
  var shift = at_first_fling()
  while shift.phase is not :in_hand { _ = shift.advance() }
  shift
}

// Aims at a point of the world.
pub fn click_on_tower(tab: BrowserTab, x: F64, y: F64) {
  point_at(tab, pixel_at(tab, x, y))
  tab.pointer_down()
  tab.pointer_up()
}

pub fn paint_bay(tab: BrowserTab, place: Int, bay: Bay) {
  tab.click(bay.label)
  tab.click(css("#bay-{place}"))
}

// The bays that the builder shows, read from their labels.
pub fn plan_in_builder(tab: BrowserTab) -> List<Text> {
  var plan = List.filled(8, Text())
  for place in 0..48 {
    label = tab.attribute(css("#bay-{place}"), "aria-label") else ""
    plan[place / 6].add(Bay.all.first_where(bay => label.ends_with(": {bay.label}"))?.mark else "?")
  }

  plan
}
