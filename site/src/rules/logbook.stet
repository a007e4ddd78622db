// The player's best flight on each crossing. Fewer flaps is better, and time breaks a tie.
import json { Json }
import ./crossing { Crossing }

pub data Score { flaps: Int, seconds: Int }
pub Score is Json
pub Score is Ordered

pub data Logbook { bests: Map<Text, Score> = Map() }
pub Logbook is Json

pub fn Logbook.best(self, crossing: Crossing) -> Score? { @bests.get(crossing.name) }

spec fn Score.beats(self, other: Score) -> Bool {
  @flaps < other.flaps or (@flaps == other.flaps and @seconds < other.seconds)
}

pub fn Logbook.enter(edit self, crossing: Crossing, score: Score) {
  // A best gives way to a better flight on its own crossing, and to nothing else.
  claim if old @best(crossing) is some(best) and not score.beats(best) {
    @best(crossing) == best
  } else {
    @best(crossing) == score
  }

  claim every other: Crossing { other == crossing or @best(other) == (old self).best(other) }

  if @best(crossing) is some(best) and best <= score { return }
  @bests[crossing.name] = score
}

test "a flight with fewer flaps beats a faster one, on its own crossing only" {
  var logbook = Logbook {}
  for (flaps, seconds) in [(5, 500), (2, 900), (2, 800), (2, 850), (3, 100)] {
    logbook.enter(:narrows, Score { flaps, seconds })
  }

  expect logbook.best(:narrows) == Score { flaps: 2, seconds: 800 } and logbook.best(:sound) is none
}
