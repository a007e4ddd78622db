// What the browser keeps of migrations: the latest one, and the best score.
import json { Json }
import ./migration { Migration }

// Fewer days is better, then fewer flaps, and then less time.
pub data Tally { days: Int, flaps: Int, seconds: Int }
pub Tally is Json
pub Tally is Ordered

spec fn Tally.beats(self, other: Tally) -> Bool {
  if @days != other.days { return @days < other.days }
  @flaps < other.flaps or (@flaps == other.flaps and @seconds < other.seconds)
}

pub fn score_of(migration: Migration) -> Tally? {
  claim (result is not none) == migration.is_complete()
  claim if result is some(score) { score.days == migration.past.size + 1 }

  if not migration.is_complete() { return none }
  counted = migration.days().filter(day => not day.is_lost())
  Tally {
    days: migration.days_used(),
    flaps: counted.sum(day => day.progress.condition.flaps_spent),
    seconds: counted.sum(day => day.progress.seconds()),
  }
}

pub data Journal { migration: Migration? = none, best: Tally? = none }

// The name that's saved is the one that browsers already have.
pub Journal is Json { migration as "latest" }

// Moves the migration on from `seen` to `next`. It returns false if the migration isn't `seen`,
// which is when another tab has got there first.
pub fn Journal.update(edit self, seen: Migration?, next: Migration) -> Bool {
  claim result == (old @migration == seen)
  claim if result { identical(@migration, some(next)) } else { identical(self, old self) }

  // The best gives way to a better completed migration, and to nothing else.
  claim if result and score_of(next) is some(score) {
    @best == if old @best is some(best) and not score.beats(best) { best } else { score }
  } else {
    @best == old @best
  }

  if @migration != seen { return false }
  @migration = next
  if score_of(next) is some(score) { @best = min(@best else score, score) }
  true
}
