// The page's address, which is how a sky is shared.
import test_tabs { BrowserTab, open_tab }
import ./helpers { begin, give_up, text_of }

with test_tabs

// Gives up the flight, and returns the crossing and the day that its report names.
fn reported_sky(tab: BrowserTab) -> (Text, Text) {
  give_up(tab)
  heading = text_of(tab, ".eyebrow")
  (title, some(day)) = heading.cut_text(" · day ") else panic("the report names no day")
  (title, day)
}

test "after a new day on the Narrows, a reload gives that crossing and that day" {
  set_time_limit(120s)
  tab = begin(crossing: "#narrows")
  expect tab.address() == "/?crossing=narrows&day=1"
  give_up(tab)
  tab.click("New day")
  (_, day) = reported_sky(tab)
  expect day != "1" and tab.address() == "/?crossing=narrows&day={day}"
  tab.reload()
  tab.click("Begin")
  expect reported_sky(tab) == ("The Narrows", day)
}
