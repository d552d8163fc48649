// Steps and readings for the page tests to share.
import json
import test_tabs { BoundingBox, BrowserTab, css, open_blank_tab, wait }
import ./design { Custom, Draft }
import ./drafts
import ./shelf { Kept }
import ./camera { Camera }
import ./plane { Vector }
import ./tower { Bay }

// The game takes up to a quarter of a second from each frame, so this loses no time.
pub fn load(tab: BrowserTab, address: Str = "/") {
  tab.visit(address)
  tab.set_frame_rate(4)
  wait(1s)
}

// Tabs of one browser share what's saved.
pub fn open_game(address: Str = "/", browser: Str = "tab") -> BrowserTab {
  tab = open_blank_tab(browser: browser)
  load(tab, address: address)
  tab
}

// The same on a touch screen.
pub fn open_on_phone(width: Int, height: Int) -> BrowserTab {
  tab = open_blank_tab()
  tab.add_touch_screen()
  tab.resize(width, height)
  load(tab)
  tab
}

// Time stands still between a test's steps, so without this, pressing the same place or key again
// after a dialog has opened or closed would be a double press.
pub fn pause() { wait(500ms) }

pub fn text_of(tab: BrowserTab, selector: Str) -> Text { tab.texts(css(selector)).join(" | ") }

pub fn choose_job(tab: BrowserTab, title: Str) { tab.click(css(".job-title", text: title)) }

pub fn marked_job(tab: BrowserTab) -> Text {
  text_of(tab, `.jobs [aria-pressed="true"] .job-title`)
}

pub fn wait_for_landing(tab: BrowserTab) {
  while text_of(tab, ".news") is "Cleaning…" | "It has lost its hold!" { wait(1s) }
}

pub fn fling_and_wait(tab: BrowserTab) {
  tab.click(css("#fling"))
  wait_for_landing(tab)
}

pub fn stage() -> Text { css("#stage") }

pub fn aim_shown(tab: BrowserTab) -> Text { tab.attribute(stage(), "aria-description") else "" }

// Where a point of the world is on the canvas, when the whole tower is in view.
pub fn pixel_on_stage(tab: BrowserTab, x: F64, y: F64) -> Vector {
  box = tab.bounding_box(stage())
  Camera { size: plane.at(box.width, box.height) }.to_pixel(plane.at(x, y))
}

// The part of the window that has the widest tower in it, from its roof to the toy's feet.
pub fn tower_box(tab: BrowserTab) -> BoundingBox {
  canvas = tab.bounding_box(stage())
  from = pixel_on_stage(tab, -9.0, -9.0)
  size = pixel_on_stage(tab, F64(tower.width + 9), F64(tower.street + 45)) - from
  BoundingBox { x: canvas.x + from.x, y: canvas.y + from.y, width: size.x, height: size.y }
}

pub fn is_on_screen(box: BoundingBox, width: Int, height: Int) -> Bool {
  box.x >= 0.0
    and box.y >= 0.0
    and box.x + box.width <= F64(width)
    and box.y + box.height <= F64(height)
}

pub fn point_on_stage(tab: BrowserTab, pixel: Vector) { tab.point_at(stage(), pixel.x, pixel.y) }

// Aims at a point of the world.
pub fn click_on_tower(tab: BrowserTab, x: F64, y: F64) {
  point_on_stage(tab, pixel_on_stage(tab, x, y))
  tab.pointer_down()
  tab.pointer_up()
}

pub fn paint_bay(tab: BrowserTab, place: Int, bay: Bay) {
  tab.click(bay.label)
  tab.click(css("#bay-{place}"))
}

// The bays that the builder shows, read from their labels.
pub fn plan_in_builder(tab: BrowserTab) -> List<Text> {
  var plan = List.filled(8, Text())
  for place in 0..48 {
    label = tab.attribute(css("#bay-{place}"), "aria-label") else ""
    plan[place / 6].add(Bay.all.first_where(bay => label.ends_with(": {bay.label}"))?.mark else "?")
  }

  plan
}

// Paints `drafts.home()` on a copy of Dewdrop House, and leaves it in the builder.
pub fn paint_home(tab: BrowserTab, name: Str = "Home") {
  tab.click("Build")
  tab.type("Name", name)
  paint_bay(tab, 0, :glass9)
  paint_bay(tab, 6, :wall)
}

pub fn build_home(tab: BrowserTab) {
  paint_home(tab)
  tab.click("Save")
  pause()
}

// A game that's set to Fast, at the start of a shift at Home.
pub fn open_home(is_on_phone: Bool = false) -> BrowserTab {
  tab = if is_on_phone { open_on_phone(390, 844) } else { open_game() }
  tab.click("Fast")
  build_home(tab)
  tab
}

pub fn edit_field(tab: BrowserTab, tower: Str, field: Str, value: Str) {
  tab.click("Edit {tower}")
  tab.type(field, value)
  tab.click("Save")
}

// Saves a tower as another tab would.
pub fn store_tower(tab: BrowserTab, tower: Custom, second: Int = 0) {
  kept = Kept { tower, added: Moment.checked_from_ms(second * 1000) else panic("a bad time") }
  tab.store_file("towers/{tower.design.key()}", json.encode(kept).bytes)
}

// These are all as filthy as can be, and have names as wide as can be.
pub fn store_towers(tab: BrowserTab, count: Int) {
  for n in 0..count {
    draft = Draft { ..drafts.filled_with(:glass9), frame: 4 + n % 10, rinses: n / 10 }
    store_tower(tab, Custom("W".repeat(24), draft), second: n)
  }

  wait(1s)
}

// Each of My towers, as its name and then its best, if it has one.
pub fn my_towers_in(tab: BrowserTab) -> List<Text> {
  bests = tab.texts(css(".my-towers small"))
  names = tab.texts(css(".my-towers .job-title"))
  List.filled_by(names.size, row => Text("{names[row]} {bests[row]}".trim()))
}

// Spends all but one of Dewdrop House's flings near the street, where they're soon over.
pub fn play_to_last_fling(tab: BrowserTab) {
  tab.click("Fast")
  click_on_tower(tab, 200.0, 700.0)
  for _ in 0..4 { fling_and_wait(tab) }
}

// Plays the rest of a shift with the aim that it has, and waits for the verdict.
pub fn play_to_verdict(tab: BrowserTab) {
  while tab.is_enabled(css("#fling")) { fling_and_wait(tab) }
  wait(2s)
}

pub fn percent_shown(tab: BrowserTab) -> Text { text_of(tab, "#percent").replace(" clean", "") }

// From the yellow foot on.
pub fn specks_on_feet(tab: BrowserTab) -> List<Int> {
  tab.texts(css(".specks")).map(text => text.cut(' ').0.to_int() else panic("no count in {text}"))
}
