// The small map in a migration's report.
import ./rules/crossing { Crossing }
import ./rules/migration { Migration, day_limit }
import ./rules/route
import ./rules/telling { perch_words }

pub view RouteMap(migration: Migration) {
  progress = migration.today.progress
  fallback = migration.today.fallback()
  hawk = route.place(progress.crossing, progress.spot)
  roost = route.place(fallback.crossing, fallback.roost().spot)

  <figure class="route">
    <svg
      viewBox="0 0 {route.width} {route.height}"
      role="img"
      aria-label="The route. The hawk is at {progress.crossing.title}, and last roosted on {perch_words(fallback)}."
    >
      <rect class="land" width={route.width} height={route.height} rx="4"/>
      for crossing in Crossing.all {
        <path class="water" d={route.water(crossing)}/>
        <text x={route.place(crossing, crossing.island_center()).x} y="10">{crossing.name}</text>
      }
      <path id="roost" class="roost" d="M{roost.x} {roost.y}m0 -9l8 15h-16Z"/>
      <circle id="hawk" class="hawk" cx={hawk.x} cy={hawk.y} r="4"/>
    </svg>
    <figcaption>
      <span class="hawk">"Hawk"</span>
      <span class="roost">"Last roost"</span>
      <span id="days-used">"{migration.days_used()} of {day_limit} days used"</span>
    </figcaption>
  </figure>
}
