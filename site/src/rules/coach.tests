import ./vector { Vector }

// The advice at the end of a trail with these climbs, of which the first is the latest.
fn advice_at(y: F64, height: F64, bank: F64, climbs: [F64]) -> Advice {
  trail = climbs.map(climb => Pose { spot: Vector { y }, height, bank, climb })
  advise(Hawk.arriving(trail[0]), trail, :sound)
}

expect advice_at(500.0, 200.0, 0.0, [-1.4, -1.4]) == :search
expect advice_at(500.0, 200.0, 0.0, [1.0, -1.4]) == :turn
expect advice_at(500.0, 200.0, 0.5, [1.0, 1.0]) == :tighten
expect advice_at(500.0, 200.0, -1.0, [1.0, 1.0]) == :stay
expect advice_at(500.0, 200.0, 1.0, [1.0, -1.0]) == :recenter
expect advice_at(500.0, 200.0, 1.0, [-2.2, -2.2]) == :leave
expect advice_at(500.0, 50.0, 0.0, [-1.4]) == :low
expect advice_at(500.0, 600.0, 1.0, [2.0]) == :set_out

// From here it's 2 km, which takes 188 m.
expect advice_at(4000.0, 190.0, 0.0, [-1.4]) == :glide
expect advice_at(4000.0, 185.0, 0.0, [-1.4]) == :short
