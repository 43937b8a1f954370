// The bars in the order they're played when every repeat is taken.
import ./score { Bar, Repeat, Score }

// `bar` is a position in the score's bars.
pub data Visit { bar: Size, is_second_time: Bool = false }

// The visits `start..end` are what a player leaves out by not taking `repeat`: its first ending,
// and its second time through.
pub data Detour { repeat: Repeat, start: Size, end: Size } where start < end

pub data Route { visits: List<Visit>, detours: List<Detour> }

// The bar of each visit.
pub fn Route.bars(self, score: Score) -> List<Bar> { @visits.map(visit => score.bars[visit.bar]) }

pub fn unfold(score: Score) -> Route {
  var visits = List<Visit>(), detours = List<Detour>(), next_bar = 0
  for repeat in score.repeats {
    for bar in next_bar..repeat.ending { visits.push(Visit { bar }) }
    start = visits.size
    for bar in repeat.ending..repeat.end { visits.push(Visit { bar }) }
    for bar in repeat.first..repeat.ending { visits.push(Visit { bar, is_second_time: true }) }
    detours.push(Detour { repeat, start, end: visits.size })
    next_bar = repeat.end
  }

  for bar in next_bar..score.bars.size { visits.push(Visit { bar }) }
  Route { visits, detours }
}
