// How flights and migrations are put into words.
import ./crossing { Crossing }
import ./flight { Ending }
import ./migration { Crag, Day, Migration, Perch, day_limit }

// A flight has no ending if the page was closed in the middle of it.
pub table ending_words(ending: Ending?) -> Str {
  some(:across)    => "Across!"
  some(:grounded)  => "Down in the fields"
  some(:ditched)   => "Down in the sea"
  some(:benighted) => "Night fell"
  some(:abandoned) => "Flight given up"
  some(:roosted)   => "Roosted for the night"
  none             => "Flight cut short"
}

// Its title, for the middle of a sentence.
fn name_of(crossing: Crossing) -> Text { crossing.title.replace("The", "the") }

table crag_words(crag: Crag) -> Str {
  :first  => "first roost"
  :cape   => "cape crag"
  :island => "island crag"
}

pub fn perch_words(perch: Perch) -> Text {
  name = name_of(perch.crossing)
  "{name}’{if name.ends_with("s") { "" } else { "s" }} {crag_words(perch.crag)}"
}

pub fn day_words(number: Int) -> Text { "Day {number} of {day_limit}" }

pub fn headline(migration: Migration) -> Str {
  if migration.is_complete() { return "Migration complete" }
  if migration.is_over() { "Winter came" } else { ending_words(migration.today.progress.ending) }
}

// Where and on which day a migration that isn't over would be continued.
pub fn whereabouts(migration: Migration) -> Text {
  today = migration.today
  if today.is_across() {
    return "{day_words(migration.days_used())}, across {name_of(today.progress.crossing)}"
  }

  "{day_words(migration.days_used() + 1)}, on {perch_words(today.next_perch())}"
}

// What a report says of the way ahead.
pub fn outlook(migration: Migration) -> Text {
  today = migration.today
  if migration.is_complete() { return "You’re across all three straits." }
  if migration.is_over() {
    return "The fifth day ended short of the Skerry’s far shore."
  }

  if today.onward() is some(crossing) {
    stakes = if migration.is_last_day() {
      "It’s the last day, and {name_of(crossing)} is next."
    } else {
      "Roosting ends the day. Fly on and lose it, and you’re back on {perch_words(today.began)}."
    }

    return if today.is_short_of_light() {
      "The light won’t last the next crossing. {stakes}"
    } else {
      stakes
    }
  }

  morning = "The next morning starts on {perch_words(today.next_perch())}."
  if today.is_lost() { "This day is lost. {morning}" } else { morning }
}

// How a day went, for the last report.
pub fn day_story(day: Day) -> Text {
  name = name_of(day.progress.crossing)
  ending = match day.progress.ending {
    some(:across) if day.onward() is none => "Across {name}"
    some(:across | :roosted) => "Roosted on {perch_words(day.next_perch())}"
    else => "Lost on {name}: {ending_words(day.progress.ending).lower_ascii()}"
  }

  "From {perch_words(day.began)}. {ending}."
}

// What the pause dialog says.
pub fn warning(migration: Migration) -> Text {
  loss = "Giving up loses the day, and so does closing or reloading the page."
  if migration.is_last_day() { return "{loss} It’s the last day, so winter would come." }
  "{loss} The next morning would start on {perch_words(migration.today.began)}."
}
