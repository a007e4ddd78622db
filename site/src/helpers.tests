import test_tabs { BrowserTab, css, open_tab, wait }

// Starts a flight on day 1. Frames are costly in a test, so there are only four a second.
pub fn begin(crossing: Str = "#sound") -> BrowserTab {
  tab = open_tab("/?day=1")
  tab.set_frame_rate(4)
  wait(500ms)
  tab.click(css(crossing))
  tab.click("Begin")
  tab
}

pub fn text_of(tab: BrowserTab, selector: Str) -> Text { tab.texts(css(selector)).join(" | ") }
