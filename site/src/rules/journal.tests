import ./flight { Ending }
import ./migration { after, begin, end_flight, flying_after }

// Roosts after 9 flaps and 25:00, loses a day, and gets across after 5 flaps and 31:10.
pub fn three_days() -> Migration {
  var migration = flying_after([:across])
  end_flight(edit migration, :roosted, flaps: 9, time: 25m + 800ms)
  _ = migration.choose(:next_morning)
  end_flight(edit migration, :ditched, flaps: 12, time: 8m)
  _ = migration.choose(:next_morning)
  end_flight(edit migration, :across, flaps: 2, time: 10m)
  _ = migration.choose(:fly_on)
  end_flight(edit migration, :across, flaps: 5, time: 31m + 10s + 800ms)
  migration
}

const score = Tally { days: 3, flaps: 14, seconds: 56 * 60 + 10 }

test "a lost day counts as a day, but adds no flaps or time" {
  expect score_of(three_days()) == score
}

test "a day that ends with Roost here counts its flaps and time" {
  var migration = after([:across])
  for _ in 0..2 {
    _ = migration.choose(:roost_here)
    end_flight(edit migration, :across, flaps: 1, time: 10m)
  }

  expect score_of(migration) == Tally { days: 3, flaps: 7, seconds: 570 + 1200 }
}

test "the best has the fewest days, then the fewest flaps, and then the least time" {
  (days, flaps, minutes, is_beaten) = each(
    (3, 15, 40, true),
    (2, 24, 90, false),
    (4, 3, 30, true),
    (3, 13, 90, false),
    (3, 14, 57, true),
    (3, 14, 56, false),
  )
  best = Tally { days, flaps, seconds: minutes * 60 }
  var journal = Journal { best }
  expect journal.update(none, three_days()) and journal.best == if is_beaten { score } else { best }
}

test "a migration that's unfinished, or that winter ended, sets no best" {
  endings: List<Ending> =
    each([:across, :across], [:roosted, :ditched, :ditched, :ditched, :roosted])
  var journal = Journal {}
  expect journal.update(none, after(endings)) and journal.best is none
}

test "of two tabs that saw the same migration, only the first can move it on" {
  seen = after([:across])
  var journal = Journal { migration: seen }
  expect journal.update(seen, after([:across, :ditched]))
  expect not journal.update(seen, after([:across, :across]))
  expect journal.migration == after([:across, :ditched])
}

test "a journal reads back as it was saved" {
  migration = each(three_days(), after([:across]), begin(Int.max_value()).0)
  journal = Journal { migration, best: score }
  expect json.try_decode<Journal>(json.encode(journal)) == journal
}

test "a journal that breaks the rules isn't read" {
  saved = json.encode(Journal { migration: three_days() })
  (right, wrong) = each(
    (`"flaps_left":7`, `"flaps_left":13`),
    (`"beats_due":0`, `"beats_due":500`),
    (`"crag":"cape"`, `"crag":"island"`),
    (`"x":-330`, `"x":-331`),
  )
  expect saved.contains(right) and json.try_decode<Journal>(saved.replace(right, wrong)) is none
}

test "a journal is saved and read in the very text that browsers already have" {
  text = `{"latest":{"first_day":100,"past":[{"began":{"crossing":"sound","crag":"first"},`
    + `"progress":{"crossing":"sound","ending":"roosted","spot":{"x":-330,"y":2150},`
    + `"condition":{"height":96,"flaps_left":12,"flaps_spent":5,"beats_due":0},"ticks":2850}}],`
    + `"today":{"began":{"crossing":"sound","crag":"cape"},`
    + `"progress":{"crossing":"sound","ending":"across","spot":{"x":0,"y":6000},`
    + `"condition":{"height":96,"flaps_left":7,"flaps_spent":5,"beats_due":0},"ticks":2850}}},`
    + `"best":{"days":3,"flaps":14,"seconds":3370}}`
  journal = Journal { migration: after([:roosted, :across]), best: score }
  expect json.encode(journal) == text and json.try_decode<Journal>(text) == journal
}
