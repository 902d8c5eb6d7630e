// Steps that the page's tests share. The farms that they open are built in rules/helpers.tests.
import json
import test_tabs { BrowserTab, css, open_blank_tab, wait }
import ./art/layout { Point }
import ./art/marks { flag_handle }
import ./rules/ducks { Brood }
import ./rules/farm { Farm }
import ./rules/hillside { Spot }
import ./rules/season { Season }

// It's spelled out again here, so that the tests fail if the game stops finding its players' saves.
const save_key = "ducklings-farm"

pub data Device { width: Int, height: Int, has_touch: Bool = false }

const desktop = Device { width: 1280, height: 800 }
pub const phone = Device { width: 390, height: 800, has_touch: true }

// Frames are slow to paint in a test, so there are few of them.
fn blank_tab(device: Device) -> BrowserTab {
  tab = open_blank_tab()
  if device.has_touch { tab.add_touch_screen() }
  tab.resize(device.width, device.height)
  tab.set_frame_rate(4)
  tab
}

// Opens the page on whatever the browser has saved, which at first is nothing.
pub fn open_farm(device: Device = desktop) -> BrowserTab {
  tab = blank_tab(device)
  tab.visit("/")
  tab
}

// Opens the page on a farm that was saved earlier.
pub fn open_saved(farm: Farm, device: Device = desktop) -> BrowserTab {
  tab = blank_tab(device)
  store_farm(tab, farm)
  tab.visit("/")
  tab
}

// A new farm's season, paused on its first morning.
pub fn open_season(device: Device = desktop) -> BrowserTab {
  tab = open_farm(device: device)
  start_paused(tab)
  tab
}

pub fn start_paused(tab: BrowserTab) {
  tab.click("Start the season")
  tab.click("Pause")
}

// Saves a farm as another tab would. A tab that's frozen doesn't hear of that.
pub fn store_farm(tab: BrowserTab, farm: Farm, is_heard: Bool = true) {
  store_save(tab, json.encode(farm), is_heard: is_heard)
}

// The same for any text, or none, in place of the save.
pub fn store_save(tab: BrowserTab, text: Str?, is_heard: Bool = true) {
  tab.store(:local, save_key, text, is_heard: is_heard)
}

pub fn saved_farm(tab: BrowserTab) -> Farm {
  json.decode<Farm>(tab.stored(:local, save_key) else panic("nothing has been saved"))
}

pub fn saved_season(tab: BrowserTab) -> Season {
  saved_farm(tab).season else panic("there's no season")
}

pub fn skip_days(tab: BrowserTab, days: Int) {
  for _ in 0..days { tab.click("Skip to evening") }
}

pub fn text_of(tab: BrowserTab, selector: Str) -> Text { tab.texts(css(selector)).join(" | ") }

// Where a point of the picture is on the canvas.
pub fn on_canvas(tab: BrowserTab, point: Point) -> Point {
  scale = tab.bounding_box(css("#hillside")).width / layout.width
  Point { x: point.x * scale, y: point.y * scale }
}

pub fn point_at(tab: BrowserTab, point: Point) {
  Point { x, y } = on_canvas(tab, point)
  tab.point_at(css("#hillside"), x, y)
}

pub fn click_at(tab: BrowserTab, point: Point) {
  point_at(tab, point)
  tab.pointer_down()
  tab.pointer_up()
}

// The color of the picture at a point, once it has had time to be painted.
pub fn color_at(tab: BrowserTab, point: Point) -> (Int, Int, Int) {
  wait(500ms)
  color_now(tab, point)
}

pub fn color_now(tab: BrowserTab, point: Point) -> (Int, Int, Int) {
  Point { x, y } = on_canvas(tab, point)
  color = tab.color_at(css("#hillside"), x, y)
  (color.r, color.g, color.b)
}

pub table cloth_color(brood: Brood) -> (Int, Int, Int) {
  :blue   => (0x1f, 0x6f, 0xe0)
  :violet => (0xa0, 0x3f, 0xd0)
  :red    => (0xe0, 0x33, 0x2b)
}

pub fn has_flag(tab: BrowserTab, brood: Brood, spot: Spot) -> Bool {
  color_at(tab, flag_handle(brood, spot)) == cloth_color(brood)
}
