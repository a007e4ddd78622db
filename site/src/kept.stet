// What the browser keeps of the game, for every tab. The logbook is for single crossings, and the
// journal is for migrations.
import storage
import ./rules/crossing { Crossing }
import ./rules/journal { Journal }
import ./rules/logbook { Logbook, Score }
import ./rules/migration { Migration }

live logbook_slot = storage.slot("logbook", Logbook {})
pub live logbook = @logbook_slot.value

// Its key is the one that browsers already have.
live journal_slot = storage.slot("migration", Journal {})
pub live journal = @journal_slot.value

pub fn save_score(crossing: Crossing, score: Score) {
  @logbook_slot.change(it => it.enter(crossing, score))
}

// This saves nothing and returns false if the kept migration is no longer `seen`.
pub fn save_migration(take seen: Migration?, take next: Migration) -> Bool {
  @journal_slot.change(it => it.update(seen, next))
}
