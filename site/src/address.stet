// The page's address. It names a crossing, or the migration, and a date, so a friend can be sent
// the same sky.
import router
import ./rules/crossing { Crossing }
import ./rules/migration { Migration }

pub fn names_migration() -> Bool { router.query("crossing") == "migration" }
pub fn named_crossing() -> Crossing? { Crossing.from_name(try router.query("crossing")) }
pub fn named_date() -> Int? { router.query("day")?.to_int() }

pub fn name_crossing(crossing: Crossing, date: Int) {
  router.replace("?crossing={crossing.name}&day={date}")
}

pub fn name_migration(migration: Migration) {
  router.replace("?crossing=migration&day={migration.first_date}")
}
