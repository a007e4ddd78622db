import ./crossing { cape }
import ./flight { Ending }
import ./vector { Vector }

// Ends the flight that's under way at this time of day, with so many flaps spent since the morning.
pub fn end_flight(
  edit migration: Migration,
  ending: Ending,
  flaps: Int = 5,
  time: Duration = 570s,
  crag: Crag = :cape,
  height: F64 = 96.0,
  beats_due: Int = 0,
) {
  crossing = migration.today.progress.crossing
  spot = match ending {
    :across => cape + Vector { y: crossing.width }
    :roosted => Perch { crossing, crag }.roost().spot
    else => cape + Vector { y: 1000.0 }
  }

  flaps_left = if ending == :roosted { 12 } else { 12 - flaps }
  condition = Condition { height, flaps_left, flaps_spent: flaps, beats_due }
  migration.record(Progress { crossing, ending, spot, condition, ticks: time.ms() / 200 })
}

// The migration from date 100 whose flights had these endings. It flies on whenever it can.
pub fn after(endings: [Ending]) -> Migration {
  var migration = begin(100).0
  for i, ending in endings {
    if i > 0 { _ = migration.choose(choices_of(migration)[0]) }
    end_flight(edit migration, ending)
  }

  migration
}

// The migration whose next flight follows these endings. That flight has begun and hasn't ended, so
// to a page that opens it, it was cut short.
pub fn flying_after(endings: [Ending]) -> Migration {
  var migration = after(endings)
  if not endings.is_empty() { _ = migration.choose(choices_of(migration)[0]) }
  migration
}

// The migration that got across on its next flight after these endings.
pub fn across_after(
  endings: [Ending],
  flaps: Int = 5,
  time: Duration = 570s,
  height: F64 = 96.0,
  beats_due: Int = 0,
) -> Migration {
  var migration = flying_after(endings)
  end_flight(
    edit migration,
    :across,
    flaps: flaps,
    time: time,
    height: height,
    beats_due: beats_due,
  )
  migration
}

// Unless it's told otherwise, it's across at 9:30 on the first day, at 96 m and with 7 flaps left.
pub fn across_the_sound(
  day: Int = 1,
  flaps: Int = 5,
  time: Duration = 570s,
  height: F64 = 96.0,
  beats_due: Int = 0,
) -> Migration {
  across_after(days_lost(day - 1), flaps: flaps, time: time, height: height, beats_due: beats_due)
}

pub fn days_lost(days: Int) -> List<Ending> { List.filled(days, Ending.ditched) }

// Its next morning is the second day's, on the island's crag.
pub fn roosted_on_the_island() -> Migration {
  var migration = flying_after([:across, :across])
  end_flight(edit migration, :roosted, crag: :island)
  migration
}

fn choices_of(migration: Migration) -> List<Choice> {
  Choice.all.filter(it => migration.offers(it))
}

const first_roost = Roost { spot: Vector {}, height: 210.0 }
const cape_crag = Roost { spot: Vector { x: -330.0, y: 2150.0 }, height: 120.0 }

expect begin(100).1 == Leg { crossing: :sound, date: 100, start: :roost(first_roost) }

test "a hawk that's across flies on as it is, or roosts at the cost of a day" {
  var flying = across_the_sound(flaps: 12, height: 20.0, beats_due: 10)
  var roosting = copy flying
  expect choices_of(flying) == [:fly_on, :roost_here]

  condition = Condition { height: 20.0, flaps_left: 0, flaps_spent: 12, beats_due: 10 }
  expect flying.choose(:fly_on)
    == Leg { crossing: :narrows, date: 100, start: :aloft(condition, 2850) }
  expect roosting.choose(:roost_here)
    == Leg { crossing: :narrows, date: 101, start: :roost(first_roost) }
  expect flying.days_used() == 1 and roosting.days_used() == 2
}

test "a morning starts on the roost that was reached, and so does the one after a lost day" {
  var migration = after([:across, :roosted])
  expect choices_of(migration) == [:next_morning]
  morning = Leg { crossing: :narrows, date: 101, start: :roost(cape_crag) }
  expect migration.choose(:next_morning) == morning
  end_flight(edit migration, :across)
  expect migration.choose(:fly_on).crossing == :skerry
  end_flight(edit migration, :ditched)
  expect migration.choose(:next_morning) == Leg { ..morning, date: 102 }
}

test "however a day is lost, the next starts where it began, even two crossings back" {
  var migration = flying_after([:across, :across])
  ending: Ending? = each(none, some(:grounded), some(:ditched), some(:benighted), some(:abandoned))
  if ending is some(it) { end_flight(edit migration, it) }
  expect choices_of(migration) == [:next_morning] and migration.today.is_lost()
  expect migration.choose(:next_morning)
    == Leg { crossing: :sound, date: 101, start: :roost(first_roost) }
}

test "the fifth day offers no roost, and brings winter unless the Skerry is crossed" {
  var migration = after([:abandoned, :abandoned, :abandoned, :abandoned, :across, :across])
  expect choices_of(migration) == [:fly_on] and migration.days_used() == 5
  _ = migration.choose(:fly_on)
  ending = each(Ending.all)
  end_flight(edit migration, ending, crag: :island)
  expect migration.is_over() and migration.is_complete() == (ending == :across)
}

test "the greatest date is followed by the least" {
  var migration = begin(Int.max_value()).0
  expect migration.choose(:next_morning).date == Int.min_value()
}

// A migration's rules as README.md gives them, written out plainly. An ending of none is a reload.
test "any migration goes as a plain model says" (flights: [(Ending?, Crag, Bool); 15]) {
  var (migration, leg) = begin(7)
  var day = 1, strait = 0, home = (0, 0), is_morning = true, flown = Set<(Crossing, Int)>()
  for (ending, wanted_crag, roosts_here) in flights {
    expect leg.crossing == Crossing.all[strait] and leg.date == 6 + day
    expect (leg.start == :roost(Crossing.all[home.0].roosts()[home.1])) == is_morning
    expect not migration.is_complete() and not flown.has((leg.crossing, leg.date))
    flown.add((leg.crossing, leg.date))

    crag = if strait == 2 or wanted_crag != :island { wanted_crag } else { :first }
    if ending is some(it) { end_flight(edit migration, it, crag: crag) }
    is_across = ending == some(:across)
    if (is_across and strait == 2) or (not is_across and day == 5) {
      expect migration.is_over() and migration.is_complete() == is_across
      return
    }

    expect not migration.is_over()
    is_morning = not is_across or (roosts_here and day < 5)
    if is_across { strait += 1 }
    if ending == some(:roosted) { home = (strait, Int(crag)) }
    if is_across and is_morning { home = (strait, 0) }
    if is_morning { (day, strait) = (day + 1, home.0) }
    leg = migration.choose(
      if not is_across { :next_morning } else if is_morning { :roost_here } else { :fly_on }
    )
  }

  panic("no migration has more than fifteen flights")
}
