// Steps that the page's tests share. The farms that they open are built in rules/helpers.tests.
import json
import test_tabs { BrowserTab, css, open_blank_tab, wait }
import ./art/layout { Point }
import ./rules/farm { Farm }
import ./rules/season { Season }

// Frames are slow to paint in a test, so there are few of them.
pub fn open_farm() -> BrowserTab {
  tab = open_blank_tab()
  tab.resize(1280, 800)
  tab.set_frame_rate(4)
  tab.visit("/")
  tab
}

// Opens the page on a farm that was saved earlier.
pub fn open_saved(farm: Farm) -> BrowserTab {
  tab = open_farm()
  tab.store(:local, "ducklings-farm", json.encode(farm))
  tab.reload()
  tab
}

// The same with a touch screen of 390 by 800.
pub fn open_saved_on_phone(farm: Farm) -> BrowserTab {
  tab = open_blank_tab()
  tab.add_touch_screen()
  tab.resize(390, 800)
  tab.set_frame_rate(4)
  tab.store(:local, "ducklings-farm", json.encode(farm))
  tab.visit("/")
  tab
}

pub fn saved_season(tab: BrowserTab) -> Season {
  saved_farm(tab).season else panic("there's no season")
}

pub fn saved_farm(tab: BrowserTab) -> Farm {
  json.decode<Farm>(tab.stored(:local, "ducklings-farm") else panic("nothing has been saved"))
}

// A season that's paused on its first morning.
pub fn open_season() -> BrowserTab {
  tab = open_farm()
  tab.click("Start the season")
  tab.click("Pause")
  tab
}

pub fn skip_days(tab: BrowserTab, days: Int) {
  for _ in 0..days { tab.click("Skip to evening") }
}

pub fn text_of(tab: BrowserTab, selector: Str) -> Text { tab.texts(css(selector)).join(" | ") }

// Where a point of the picture is on the canvas.
pub fn on_canvas(tab: BrowserTab, point: Point) -> Point {
  scale = tab.bounding_box(css("#hillside")).width / layout.width
  Point { x: point.x * scale, y: point.y * scale }
}

pub fn point_at(tab: BrowserTab, point: Point) {
  Point { x, y } = on_canvas(tab, point)
  tab.point_at(css("#hillside"), x, y)
}

pub fn click_at(tab: BrowserTab, point: Point) {
  point_at(tab, point)
  tab.pointer_down()
  tab.pointer_up()
}

// The color of the picture at a point, once it has had time to be painted.
pub fn color_at(tab: BrowserTab, point: Point) -> (Int, Int, Int) {
  wait(500ms)
  color_now(tab, point)
}

pub fn color_now(tab: BrowserTab, point: Point) -> (Int, Int, Int) {
  Point { x, y } = on_canvas(tab, point)
  color = tab.color_at(css("#hillside"), x, y)
  (color.r, color.g, color.b)
}
