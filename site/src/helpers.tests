// How the page's tests open it, drive it and read it. The migrations that they start from are built
// in rules/migration.tests.
import json
import test_tabs { BrowserTab, becomes_true, css, open_blank_tab, open_tab, wait }
import ./rules/crossing { Crossing }
import ./rules/flight { Flight }
import ./rules/instinct { Temper }
import ./rules/journal { Journal, Tally }
import ./rules/migration { Migration }
import ./rules/pilots { Pilot, careful }

// Frames are costly in a test, so there are only four a second.
const frame_rate = 4

pub fn open(address: Str) -> BrowserTab {
  tab = open_tab(address)
  tab.set_frame_rate(frame_rate)
  tab
}

// The title, in a browser that has kept this journal.
pub fn open_with(journal: Journal, address: Str = "/?crossing=migration&day=100") -> BrowserTab {
  tab = open_blank_tab()
  tab.store(:local, "migration", json.encode(journal))
  tab.visit(address)
  tab.set_frame_rate(frame_rate)
  tab
}

pub fn reload(tab: BrowserTab) {
  tab.reload()
  tab.set_frame_rate(frame_rate)
}

// These two choose on the title, and leave the hawk on its first roost.
pub fn single_crossing(crossing: Crossing = :sound, date: Int = 1) -> BrowserTab {
  chosen_on_title(crossing.name, date)
}

pub fn new_migration(date: Int = 100) -> BrowserTab { chosen_on_title("migration", date) }

fn chosen_on_title(id: Str, date: Int) -> BrowserTab {
  tab = open("/?day={date}")
  wait(500ms)
  click_each(tab, [css("#{id}"), "Begin"])
  tab
}

// A small window, which is quick to draw, at this migration's last report.
pub fn continued(migration: Migration, best: Tally? = none) -> BrowserTab {
  tab = open_with(Journal { migration, best })
  tab.resize(360, 500)
  tab.click("Continue")
  tab
}

// The same, with the sky waiting over the next crossing.
pub fn flying_on(migration: Migration, best: Tally? = none) -> BrowserTab {
  tab = continued(migration, best: best)
  tab.click("Fly on")
  tab
}

// The same, with the hawk on the next morning's roost.
pub fn next_morning(migration: Migration) -> BrowserTab {
  tab = continued(migration)
  tab.click("Next morning")
  tab
}

pub fn click_each(tab: BrowserTab, buttons: [Text]) {
  for button in buttons { tab.click(button) }
}

pub fn give_up(tab: BrowserTab) { click_each(tab, ["Pause", "Give up and see the air"]) }

pub fn wait_for_report(tab: BrowserTab, limit: Duration) {
  expect becomes_true(limit, () => tab.count(css(".report")) == 1)
}

// Ends the wait without a turn, and lets the hawk glide as far as it's going to.
pub fn glide_to_report(tab: BrowserTab) {
  tab.press("down")
  wait_for_report(tab, 3m)
}

pub fn text_of(tab: BrowserTab, selector: Str) -> Text { tab.texts(css(selector)).join(" | ") }

// The height, the day, the light and the flaps that a migrating hawk is shown to have.
pub fn standing(tab: BrowserTab) -> Text { text_of(tab, "#height, #day, #light, #flaps") }

// A report's heading and its buttons.
pub fn outcome(tab: BrowserTab) -> Text { text_of(tab, "h1, .report footer button") }

pub fn first_date_in_address(tab: BrowserTab) -> Int {
  tab.address().strip_prefix("/?crossing=migration&day=")?.to_int()
    else panic("it names no migration")
}

// Each line of advice that's given from now until the flight ends, if nothing more is pressed.
pub fn advice_to_the_end(tab: BrowserTab) -> List<Text> {
  var heard = List<Text>()
  while tab.texts(css(".coach")) is [words] {
    if heard.last() != words { heard.push(words) }
    wait(250ms)
  }

  heard
}

// Flies the Sound with the arrow keys. A pilot flies a twin of the page's flight, and
// the page is given the same keys.
pub fn fly_with_keys(tab: BrowserTab, seconds: Int) {
  var twin = Flight(:sound, 1), held = List<Text>()
  var pilot = Pilot(:sound, 1, temper: Temper { ..careful, hand: -1.0, circle_radius: 46.0 })
  tab.press("space")
  twin.flap()
  for _ in 0..seconds * 4 {
    pose = twin.player().pose
    is_gliding = twin.player().status == :flying and not pose.is_flapping()
    lift = if is_gliding { pose.climb + 1.4 + 0.8 * pose.bank * pose.bank } else { 0.0 }
    flock = twin.frame().flock

    // A frame has five ticks.
    var wanted = 0.0
    for _ in 0..5 { wanted = pilot.decide(twin.player(), lift, flock).bank }
    bank = (wanted.clamp(-1.0, 1.0) * 2.0).round() / 2.0
    hold_only(tab, keys_for(bank), edit held)
    twin.advance(0.25, bank)
    wait(250ms)
    if twin.ending is not none { break }
  }
}

fn keys_for(bank: F64) -> List<Text> {
  if bank == 0.0 { return [] }
  side = if bank < 0.0 { "left" } else { "right" }
  if bank.abs() == 1.0 { [side, "down"] } else { [side] }
}

fn hold_only(tab: BrowserTab, keys: [Text], edit held: List<Text>) {
  for key in held {
    if not keys.has(key) { tab.key_up(key) }
  }

  for key in keys {
    if not held.has(key) { tab.key_down(key) }
  }

  held = keys
}
