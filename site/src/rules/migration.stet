// The three crossings in order, within five days. This is all that passes from one flight to the
// next.
import json { Json }
import ./crossing { Crossing, Roost, onward_spot }
import ./flight { Leg, Progress }
import ./hawk { Condition }

pub const day_limit = 5

// These are in the order of a crossing's roosts.
pub type Crag = first | cape | island
pub Crag is Json

// One of the roosts along the way.
pub data Perch { crossing: Crossing, crag: Crag = :first }
  where crag != :island or crossing.has_island

pub Perch is Json

pub fn Perch.roost(self) -> Roost { @crossing.roosts()[Int(@crag)] }

table crossing_after(crossing: Crossing) -> Crossing? {
  :sound   => some(:narrows)
  :narrows => some(:skerry)
  :skerry  => none
}

// `progress` is that of the day's latest flight, and counts flaps and time from the morning. A
// flight is noted as it begins, with no ending, so one that's cut short is already a lost day.
pub data Day { began: Perch, progress: Progress }
  where progress.ending != some(:roosted)
    or progress.crossing.roosts().any(roost => roost.spot == progress.spot)

pub Day is Json

fn Day.new(began: Perch) -> Day {
  Roost { spot, height } = began.roost()
  Day {
    began,
    progress: Progress { crossing: began.crossing, spot, condition: Condition { height } },
  }
}

pub fn Day.is_across(self) -> Bool { @progress.ending == some(:across) }
pub fn Day.is_lost(self) -> Bool { not @is_across() and @progress.ending != some(:roosted) }

// The crossing that the hawk has got to the start of, if it has.
pub fn Day.onward(self) -> Crossing? {
  if @is_across() { crossing_after(@progress.crossing) } else { none }
}

// Where the next morning would start if this day went no further.
pub fn Day.next_perch(self) -> Perch {
  if @onward() is some(crossing) { Perch { crossing } } else { @fallback() }
}

// The last roost that the hawk was on, which is where a lost day puts it.
pub fn Day.fallback(self) -> Perch {
  if @progress.ending != some(:roosted) { return @began }
  at = @progress.crossing.roosts().find_where(roost => roost.spot == @progress.spot)
  Perch { crossing: @progress.crossing, crag: Crag.all[at else panic("it roosted on a roost")] }
}

pub table Choice | label: Str {
  fly_on         | "Fly on"
  roost_here     | "Roost here"
  next_morning   | "Next morning"
}

pub type Migration {
  pub readonly first_day: Int,
  pub readonly past: List<Day> = [],
  pub readonly today: Day,
}
  claim @past.size < day_limit

pub Migration is Json

// A new migration, and its first flight.
pub fn begin(first_day: Int) -> (Migration, Leg) {
  migration = Migration { first_day, today: Day(Perch { crossing: :sound }) }
  (migration, migration.morning())
}

pub fn Migration.days(self) -> List<Day> { @past + [@today] }
pub fn Migration.days_used(self) -> Int { @past.size + 1 }
pub fn Migration.is_last_day(self) -> Bool { @days_used() == day_limit }

// The number of today's air. Any number is a day, so the greatest is followed by the least.
pub fn Migration.date(self) -> Int { @first_day +% @past.size }

fn Migration.morning(self) -> Leg {
  Leg { crossing: @today.began.crossing, day: @date(), start: :roost(@today.began.roost()) }
}

pub fn Migration.offers(self, choice: Choice) -> Bool {
  match choice {
    :fly_on => @today.onward() is not none
    :roost_here => @today.onward() is not none and not @is_last_day()
    :next_morning => not @today.is_across() and not @is_last_day()
  }
}

pub fn Migration.is_over(self) -> Bool { not Choice.all.any(choice => @offers(choice)) }
pub fn Migration.is_complete(self) -> Bool { @today.is_across() and @today.onward() is none }

// Returns the flight that the choice leads to.
pub fn Migration.choose(edit self, choice: Choice) -> Leg {
  require @offers(choice)

  if choice == :fly_on and @today.onward() is some(crossing) {
    @today.progress = Progress { ..@today.progress, crossing, ending: none, spot: onward_spot }
    Progress { condition, ticks, .. } = @today.progress
    return Leg { crossing, day: @date(), start: :aloft(condition, ticks) }
  }

  @past.push(@today)
  @today = Day(@today.next_perch())
  @morning()
}

// Notes how the flight that's under way stands, or how it ended.
pub fn Migration.record(edit self, progress: Progress) {
  require @today.progress.ending is none and progress.crossing == @today.progress.crossing

  @today.progress = progress
}
