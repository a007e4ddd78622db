import test_tabs { BrowserTab, css, wait }
import ./helpers { begin, give_up, text_of }

with test_tabs

// Sixteen of the hawk's seconds: one flap from 210 m, and then a glide.
fn short_replay() -> BrowserTab {
  tab = begin()
  tab.press("space")
  wait(4s)
  give_up(tab)
  tab
}

test "a replay plays to its end, can be scrubbed, and plays again from the start" {
  set_time_limit(120s)
  tab = short_replay()
  wait(3s)
  expect text_of(tab, "#moment") == "0:16 · 203 m"
  tab.click("1×")
  tab.click("Play replay")
  wait(1s)
  expect text_of(tab, "#moment") == "0:04 · 219 m"
  tab.type("Time", "10")
  wait(500ms)
  expect text_of(tab, "#moment") == "0:10 · 211 m"
}

// Which of a row of pixels glow orange.
fn warm_spots(tab: BrowserTab) -> List<Bool> {
  List.filled_by(20, i => {
    color = tab.color_at(css("#sky"), 400.0 + F64(i) * 44.0, 440.0)
    color.r > color.g + 15
  })
}

test "the air glows in the replay and not before, and a drag turns the view of it" {
  set_time_limit(120s)
  tab = begin()
  wait(500ms)
  expect not warm_spots(tab).has(true)
  give_up(tab)
  wait(4500ms)
  before = warm_spots(tab)
  expect before.has(true)
  tab.point_at(css("#sky"), 600.0, 300.0)
  tab.pointer_down()
  tab.point_at(css("#sky"), 800.0, 300.0)
  tab.pointer_up()
  wait(1s)
  expect warm_spots(tab) != before
}

test "the report gives the flight's time, flaps and greatest height" {
  set_time_limit(120s)
  expect text_of(short_replay(), ".report dd") == "0:16 | 1 | 221 m"
}

test "a hawk that circles down into a field is told so, and can jump to that moment" {
  set_time_limit(5m)
  tab = begin()
  tab.press("space")

  // It turns about, and flies behind the roost, where there are no columns.
  tab.key_down("left")
  wait(4500ms)
  tab.key_up("left")
  wait(8s)
  tab.key_down("left")
  tab.key_down("down")
  wait(20s)
  expect text_of(tab, "h1") == "Down in the fields"
  expect text_of(tab, ".report li") == "0:51 Circled with no good lift nearby"
  tab.click(css(".report li button"))
  expect text_of(tab, "#moment").starts_with("0:51")
}
