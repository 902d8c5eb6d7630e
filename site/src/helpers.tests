// Steps that the page's tests share.
import test_tabs { BrowserTab, css, open_blank_tab }

// Frames are slow to paint in a test, so there are few of them.
pub fn open_farm() -> BrowserTab {
  tab = open_blank_tab()
  tab.resize(1280, 800)
  tab.set_frame_rate(4)
  tab.visit("/")
  tab
}

// A season that's paused on its first morning.
pub fn open_season() -> BrowserTab {
  tab = open_farm()
  tab.click("Start the season")
  tab.click("Pause")
  tab
}

pub fn skip_days(tab: BrowserTab, days: Int) {
  for _ in 0..days { tab.click("Skip to evening") }
}

pub fn text_of(tab: BrowserTab, selector: Str) -> Text { tab.texts(css(selector)).join(" | ") }
