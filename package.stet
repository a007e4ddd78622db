stet 56 sha384:658c0ceddce032c2ec93ad0d6c2df790ca35b82e3f3ce2910de0543e517042ed50e513aa28f6096ac7d51be6bb79e9c1

// The sites that the page may load from or send to. It checks each address against this as it runs (stet doc NEEDS, Pages).
limits site
  may connect to self

  // The air is hidden. Only the sky, which lets each hawk feel it, and the replay may ask about it.
  only site/src/rules/sky, site/src/rules/hindsight, site/src/paint/columns may use site/src/rules/air.stet

  // These answer questions about the air too, so they're no way round that.
  only site/src/stage, site/src/report may use site/src/rules/hindsight.stet, site/src/paint/columns.stet
  only site/src/rules/sky may use site/src/rules/sky.Migrant.after_tick

  // Nor may anything peek, by making the date's sky for itself or by ending a copy of the flight.
  only site/src/rules/flight may use site/src/rules/sky.Sky.new, site/src/rules/sky.Sky.migrating
  only site/src/game may use site/src/rules/flight.Flight.abandon, site/src/rules/flight.Flight.advance
  only site/src/game may use site/src/rules/flight.Flight.migrating

  // A new hawk has a full reserve, so only the sky may make one.
  only site/src/rules/sky may use site/src/rules/hawk.Hawk.arriving, site/src/rules/hawk.Hawk.perched_on
  only site/src/rules/sky may use site/src/rules/hawk.Hawk.flying_on

ui site/
