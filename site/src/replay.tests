import test_tabs { BrowserTab, css, wait }
import ./helpers { begin, give_up, text_of }

with test_tabs

// Sixteen of the hawk's seconds: one flap from 210 m, and then a glide.
fn short_replay() -> BrowserTab {
  tab = begin()
  tab.press("space")
  wait(4s)
  give_up(tab)
  tab
}

test "a replay plays to its end, can be scrubbed, and plays again from the start" {
  set_time_limit(120s)
  tab = short_replay()
  wait(1500ms)
  expect text_of(tab, "#moment") == "0:16 · 203 m"
  tab.click("1×")
  tab.click("Play replay")
  wait(1s)
  expect text_of(tab, "#moment") == "0:04 · 219 m"
  tab.type("Time", "10")
  wait(500ms)
  expect text_of(tab, "#moment") == "0:10 · 211 m"
}

// Which of a row of pixels glow orange.
fn warm_spots(tab: BrowserTab) -> List<Bool> {
  List.filled_by(20, i => {
    color = tab.color_at(css("#sky"), 400.0 + F64(i) * 44.0, 440.0)
    color.r > color.g + 15
  })
}

test "the air glows in the replay and not before, and a drag turns the view of it" {
  set_time_limit(120s)
  tab = begin()
  wait(500ms)
  expect not warm_spots(tab).has(true)
  give_up(tab)
  wait(3s)
  before = warm_spots(tab)
  expect before.has(true)
  tab.point_at(css("#sky"), 600.0, 300.0)
  tab.pointer_down()
  tab.point_at(css("#sky"), 800.0, 300.0)
  tab.pointer_up()
  wait(1s)
  expect warm_spots(tab) != before
}
