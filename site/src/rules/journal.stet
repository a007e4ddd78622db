// What the browser keeps of migrations: the latest one, and the best score.
import json { Json }
import ./migration { Migration }

// Fewer days is better, then fewer flaps, and then less time.
pub data Tally { days: Int, flaps: Int, seconds: Int }
pub Tally is Json
pub Tally is Ordered

pub fn score_of(migration: Migration) -> Tally? {
  if not migration.is_complete() { return none }
  counted = migration.days().filter(day => not day.is_lost())
  Tally {
    days: migration.days_used(),
    flaps: counted.sum(day => day.progress.condition.flaps_spent),
    seconds: counted.sum(day => day.progress.seconds()),
  }
}

pub data Journal { latest: Migration? = none, best: Tally? = none }
pub Journal is Json

pub fn Journal.unfinished(self) -> Migration? {
  if @latest is some(latest) and not latest.is_over() { latest } else { none }
}

// Moves the latest migration on from `seen` to `next`. It returns false if the latest isn't `seen`,
// which is when another tab has got there first.
pub fn Journal.update(edit self, seen: Migration?, next: Migration) -> Bool {
  if @latest != seen { return false }
  @latest = next
  if score_of(next) is some(score) { @best = min(@best else score, score) }
  true
}
