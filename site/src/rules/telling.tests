import ./migration { after }

expect perch_words(Perch { crossing: :sound }) == "the Sound’s first roost"
expect perch_words(Perch { crossing: :skerry, crag: :island }) == "the Skerry’s island crag"

test "a report says how the flight ended, and where the next morning starts" {
  (endings, words): (List<Ending>, Text) = each(
    (
      [:across, :roosted],
      "Roosted for the night. The next morning starts on the Narrows’ cape crag.",
    ),
    (
      [:across, :benighted],
      "Night fell. This day is lost. The next morning starts on the Sound’s first roost.",
    ),
    ([:across, :across, :across], "Migration complete. You’re across all three straits."),
  )
  migration = after(endings)
  expect "{headline(migration)}. {outlook(migration)}" == words
}

test "nothing that's said on the fifth day offers a roost" {
  migration = after([:ditched, :ditched, :ditched, :ditched, :across, each(Ending.all)])
  words = "{headline(migration)} {outlook(migration)} {warning(migration)}"
  expect not words.lower_ascii().contains("roost")
  expect (headline(migration) == "Winter came") == not migration.today.is_across()
}

test "a day's story says where it began and how it ended" {
  var migration = after([:across])
  _ = migration.choose(:roost_here)
  _ = migration.choose(:next_morning)
  expect migration.past.map(day => day_story(day)) == [
    "From the Sound’s first roost. Roosted on the Narrows’ first roost.",
    "From the Narrows’ first roost. Lost on the Narrows: flight cut short.",
  ]
}
