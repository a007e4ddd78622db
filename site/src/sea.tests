// What the page says to a hawk that's too low at sea. Each flight is a morning on day 101.
import test_tabs { becomes_true, css, wait }
import ./helpers { advice_to_the_end, next_morning, text_of, wait_for_report }
import ./rules/migration { after, roosted_on_the_island }

with test_tabs

test "a hawk that turns back, and spends the flaps that it's told to, gets to land" {
  set_time_limit(5m)
  tab = next_morning(after([:roosted]))
  tab.press("space")
  expect becomes_true(30s, () => text_of(tab, "#height") == "54 m")

  // It's about 400 m out, which takes 43 m, and 20 m more for the turn.
  expect text_of(tab, ".coach")
    == "You’re too low for this glide. Turn back. 1 more flap will get you to land."
  tab.key_down("right")
  tab.key_down("down")
  wait(2250ms)
  tab.key_up("right")
  wait(500ms)

  // Its heading doesn't lead to the very nearest shore, so that takes one more.
  expect text_of(tab, ".coach") == "2 more flaps will get you back to land. Hold this heading."
  for _ in 0..2 { tab.press("space") }
  wait(250ms)
  expect text_of(tab, ".coach") == "You have the height to get back to land. Hold this heading."
  wait_for_report(tab, 30s)
  expect text_of(tab, "h1") == "Down in the fields"
}

test "a hawk that leaves the island too low is told to turn back from the shore on" {
  set_time_limit(5m)
  tab = next_morning(roosted_on_the_island())
  for _ in 0..3 { tab.press("space") }
  expect becomes_true(30s, () => tab.has_text(css(".coach"), "Turn back"))

  // That's the shore. The report's figure is from the recording's next frame, a meter or so lower.
  expect text_of(tab, "#height") == "74 m"
  expect advice_to_the_end(tab).all(words => words.contains("Turn back"))
  expect tab.texts(css(".report li span")).last() == "Left land at 73 m, needing 350 m"
}
