import ./hawk { Hawk }
import ./migration { across_after, after, days_lost }
import ./pilots { fly_at }
import ./vector { Vector }

expect perch_words(Perch { crossing: :sound }) == "the Sound’s first roost"
expect perch_words(Perch { crossing: :skerry, crag: :island }) == "the Skerry’s island crag"

test "a report says how the flight ended, and where the next morning starts" {
  (endings, words): (List<Ending>, Text) = each(
    (
      [:across, :roosted],
      "Roosted for the night. The next morning starts on the Narrows’ cape crag.",
    ),
    (
      [:across, :benighted],
      "Night fell. This day is lost. The next morning starts on the Sound’s first roost.",
    ),
    ([:across, :across, :across], "Migration complete. You’re across all three straits."),
  )
  migration = after(endings)
  expect "{headline(migration)}. {outlook(migration)}" == words
}

test "nothing that's said on the fifth day offers a roost" {
  migration = after(days_lost(4) + [:across, each(Ending.all)])
  words = "{headline(migration)} {outlook(migration)} {warning(migration)}"
  expect not words.lower_ascii().contains("roost")
  expect (headline(migration) == "Winter came") == not migration.today.is_across()
}

test "a day's story says where it began and how it ended" {
  var migration = after([:across])
  _ = migration.choose(:roost_here)
  _ = migration.choose(:next_morning)
  expect migration.past.map(day => day_story(day)) == [
    "From the Sound’s first roost. Roosted on the Narrows’ first roost.",
    "From the Narrows’ first roost. Lost on the Narrows: flight cut short.",
  ]
}

// Whether a hawk that flies on, and makes straight for the far lighthouse, is there before night.
fn gets_across(migration: Migration, crossing: Crossing) -> Bool {
  progress = migration.today.progress
  lighthouse = Vector { y: 2800.0 + crossing.width }
  (hawk, ticks) = fly_at(Hawk.flying_on(progress.condition), lighthouse, crossing, _ => false)
  hawk.status == :across and progress.ticks + ticks <= 18000
}

test "a report warns of the light just when a hawk that flew on would be benighted" (
  is_across_the_narrows: Bool,
  is_last_day: Bool,
  light: u8,
) {
  var before = days_lost(if is_last_day { 4 } else { 0 })
  if is_across_the_narrows { before.push(:across) }
  migration = across_after(before, time: 1h - 4s * Int(light), height: 1300.0)
  next = if is_across_the_narrows { Crossing.skerry } else { :narrows }
  expect outlook(migration).contains("light won’t last") == not gets_across(migration, next)
}
