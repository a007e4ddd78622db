// The three crossings in order, within five days. This is all that passes from one flight to the
// next.
import json { Json }
import ./crossing { Crossing, Roost, onward_spot }
import ./flight { Leg, Progress }
import ./hawk { Condition, seconds_to_glide }

pub const day_limit = 5

// These are in the order of a crossing's roosts.
pub type Crag = first | cape | island
pub Crag is Json

// One of the roosts along the way.
pub data Perch { crossing: Crossing, crag: Crag = :first }
  where crag != :island or crossing.has_island

pub Perch is Json

pub fn Perch.roost(self) -> Roost { @crossing.roosts()[Int(@crag)] }

table crossing_after(crossing: Crossing) -> Crossing? {
  :sound   => some(:narrows)
  :narrows => some(:skerry)
  :skerry  => none
}

// One of a migration's five days. `progress` is that of its latest flight, and counts flaps and
// time from the morning. A flight is noted as it begins, with no ending, so one that's cut short is
// already a lost day.
pub data Day { began: Perch, progress: Progress }
  where progress.ending != some(:roosted)
    or progress.crossing.roosts().any(roost => roost.spot == progress.spot)

pub Day is Json

fn Day.new(began: Perch) -> Day {
  Roost { spot, height } = began.roost()
  Day {
    began,
    progress: Progress { crossing: began.crossing, spot, condition: Condition { height } },
  }
}

pub fn Day.is_across(self) -> Bool { @progress.ending == some(:across) }
pub fn Day.is_lost(self) -> Bool { not @is_across() and @progress.ending != some(:roosted) }

// The crossing that the hawk has got to the start of, if it has.
pub fn Day.onward(self) -> Crossing? {
  if @is_across() { crossing_after(@progress.crossing) } else { none }
}

// Whether night would fall before a straight glide over the whole of that crossing was done.
pub fn Day.is_short_of_light(self) -> Bool {
  crossing = @onward() else return false
  not @progress.light().lasts(seconds_to_glide(crossing.lighthouse() - onward_spot, crossing))
}

// Where the next morning would start if this day went no further.
pub fn Day.next_perch(self) -> Perch {
  if @onward() is some(crossing) { Perch { crossing } } else { @fallback() }
}

// The last roost that the hawk was on, which is where a lost day puts it.
pub fn Day.fallback(self) -> Perch {
  if @progress.ending != some(:roosted) { return @began }
  at = @progress.crossing.roosts().find_where(roost => roost.spot == @progress.spot)
  Perch { crossing: @progress.crossing, crag: Crag.all[at else panic("it roosted on a roost")] }
}

pub table Choice | label: Str {
  fly_on         | "Fly on"
  roost_here     | "Roost here"
  next_morning   | "Next morning"
}

pub type Migration {
  pub readonly first_date: Int,
  pub readonly past: List<Day> = [],
  pub readonly today: Day,
}
  claim @past.size < 5
  claim every method { @first_date == old @first_date and @stage() >= old @stage() }

// The name that's saved is the one that browsers already have.
pub Migration is Json { first_date as "first_day" }

// This counts the crossings of each day in turn. A flight is at the stage that it takes the
// migration to.
spec fn Migration.stage(self) -> Int { @past.size * 3 + Int(@today.progress.crossing) }

spec fn Migration.is_flying(self, leg: Leg) -> Bool {
  leg.crossing == @today.progress.crossing
    and leg.date == @date()
    and @today.progress.ending is none
}

// Each flight is at a later stage than the last, so it's never in air that a replay has shown.
pub proof fn no_air_is_flown_twice(earlier: Migration, later: Migration, a: Leg, b: Leg) {
  require earlier.first_date == later.first_date and earlier.stage() < later.stage()
  require earlier.is_flying(a) and later.is_flying(b)

  claim a.crossing != b.crossing or a.date != b.date
}

// A new migration, and its first flight.
pub fn begin(first_date: Int) -> (Migration, Leg) {
  claim result.0.is_flying(result.1) and result.0.first_date == first_date and result.0.stage() == 0

  migration = Migration { first_date, today: Day(Perch { crossing: :sound }) }
  (migration, migration.morning())
}

pub fn Migration.days(self) -> List<Day> { @past + [@today] }
pub fn Migration.days_used(self) -> Int { @past.size + 1 }
pub fn Migration.is_last_day(self) -> Bool { @days_used() == day_limit }

// Each day has the next date. Any number is a date, so the greatest is followed by the least.
pub fn Migration.date(self) -> Int { @first_date +% @past.size }

fn Migration.morning(self) -> Leg {
  Leg { crossing: @today.began.crossing, date: @date(), start: :roost(@today.began.roost()) }
}

pub fn Migration.offers(self, choice: Choice) -> Bool {
  // No roost is offered on the fifth day.
  claim if result and @past.size == 4 { choice == :fly_on }

  match choice {
    :fly_on => @today.onward() is not none
    :roost_here => @today.onward() is not none and not @is_last_day()
    :next_morning => not @today.is_across() and not @is_last_day()
  }
}

// The choice that a report highlights.
pub fn Migration.suggestion(self) -> Choice {
  claim @offers(result) or @is_over()

  if @today.is_short_of_light() and @offers(:roost_here) { return :roost_here }
  if @today.is_across() { :fly_on } else { :next_morning }
}

pub fn Migration.is_over(self) -> Bool {
  claim result == (@is_complete() or (@past.size == 4 and @today.progress.ending != some(:across)))

  not Choice.all.any(choice => @offers(choice))
}

pub fn Migration.is_complete(self) -> Bool {
  claim result == (@today.progress.crossing == :skerry and @today.progress.ending == some(:across))

  @today.is_across() and @today.onward() is none
}

// Returns the flight that the choice leads to.
pub fn Migration.choose(edit self, choice: Choice) -> Leg {
  spec was = old @today

  require @offers(choice)

  claim @stage() > old @stage() and @is_flying(result)

  // Flying on gains nothing, and anything else costs a day and starts on a roost.
  claim if choice == :fly_on {
    identical(result.start, :aloft(was.progress.condition, was.progress.ticks))
      and identical(@past, old @past)
      and @today.began == was.began
  } else {
    identical(result.start, :roost(@today.began.roost())) and @past.size == old @past.size + 1
  }

  // The only way to the next crossing is across this one, and a lost day gains no ground.
  claim if was.progress.ending == some(:across) {
    Int(result.crossing) == Int(was.progress.crossing) + 1
  } else if was.progress.ending == some(:roosted) {
    result.crossing == was.progress.crossing
  } else {
    @today.began == was.began and result.crossing == was.began.crossing
  }

  if choice == :fly_on and @today.onward() is some(crossing) {
    @today.progress = Progress { ..@today.progress, crossing, ending: none, spot: onward_spot }
    Progress { condition, ticks, .. } = @today.progress
    return Leg { crossing, date: @date(), start: :aloft(condition, ticks) }
  }

  @past.push(@today)
  @today = Day(@today.next_perch())
  @morning()
}

// Notes how the flight that's under way stands, or how it ended.
pub fn Migration.record(edit self, progress: Progress) {
  require @today.progress.ending is none and progress.crossing == @today.progress.crossing

  claim identical(self, Migration { ..old self, today: Day { began: old @today.began, progress } })

  @today.progress = progress
}
