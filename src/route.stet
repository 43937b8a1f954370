// The bars in the order they're played when every repeat is taken.
import ./score { Bar, Repeat, Score }

// One time through a bar. The report's table has a line for each. `bar` is a position in the
// score's bars.
pub data Visit { bar: Size, is_second_time: Bool = false }

// What the table calls it.
pub fn Visit.label(self, score: Score) -> Text {
  name = score.bars[@bar].name
  if @is_second_time { "{name} again" } else { name }
}

// The visits `start..end` are what a player leaves out by not taking `repeat`: its first ending,
// and its second time through.
pub data Detour { repeat: Repeat, start: Size, end: Size } where start < end

// Whether its route begins after the repeat's first bar, as that of a take may.
pub fn Detour.is_joined_late(self) -> Bool { @start < @repeat.ending - @repeat.first }

// The visits at which the repeat's first and second times through begin.
pub fn Detour.first_time(self) -> Size { @start - (@repeat.ending - @repeat.first) }
pub fn Detour.second_time(self) -> Size { @start + (@repeat.end - @repeat.ending) }

pub data Route { visits: List<Visit>, detours: List<Detour> }

// The visits `start..end` of a route.
pub data Range { start: Size, end: Size } where start < end

pub fn Route.whole(self) -> Range { Range { start: 0, end: @visits.size } }

// The route as if the piece had only this range. Its positions count from the range's start.
pub fn Route.within(self, range: Range) -> Route {
  require range.end <= @visits.size
  claim result.visits == @visits[range.start..range.end]

  // A repeat can be skipped just if the range has all that's left out, and the visit before.
  claim every own in result.detours {
    any detour in @detours { own.is_moved(detour, range) }
  }

  claim every detour in @detours {
    if range.start <= detour.start - 1 and detour.end <= range.end {
      any own in result.detours { own.is_moved(detour, range) }
    }
  }

  detours = @detours.filter(detour => range.start < detour.start and detour.end <= range.end)
  Route {
    visits: @visits[range.start..range.end],
    detours: detours.map(detour => {
      Detour { ..detour, start: detour.start - range.start, end: detour.end - range.start }
    }),
  }
}

// It's the detour `whole`, counted from the start of a range that has it.
spec fn Detour.is_moved(self, whole: Detour, range: Range) -> Bool {
  @repeat == whole.repeat
    and 0 < @start == whole.start - range.start
    and @end == whole.end - range.start
    and whole.end <= range.end
}

// The bar of each visit.
pub fn Route.bars(self, score: Score) -> List<Bar> { @visits.map(visit => score.bars[visit.bar]) }

// Whether a player who takes every repeat goes from one of these to the other: back from the end
// of a repeat, over its first ending the second time, and otherwise on to the next bar.
pub spec fn goes_on(score: Score, from: Visit, to: Visit) -> Bool {
  opaque
  if from.is_second_time {
    any repeat in score.repeats {
      repeat.first <= from.bar < repeat.ending
        and if from.bar + 1 == repeat.ending {
          to == Visit { bar: repeat.end }
        } else {
          to.bar == from.bar + 1 and to.is_second_time
        }
    }
  } else if to.is_second_time {
    any repeat in score.repeats { from.bar + 1 == repeat.end and to.bar == repeat.first }
  } else {
    to.bar == from.bar + 1 and every repeat in score.repeats { repeat.end != to.bar }
  }
}

// The visit at this position. After the last, there's one to the bar that would come next.
pub spec fn visit_at(score: Score, visits: [Visit], position: Int) -> Visit {
  visits.get(position) else Visit { bar: score.bars.size }
}

// These visits begin at the first bar, and `next` comes after them.
spec fn lead_to(score: Score, visits: [Visit], next: Visit) -> Bool {
  (visits.first() else next) == Visit { bar: 0 } and every i, visit in visits {
    visit.bar < score.bars.size and goes_on(score, visit, visits.get(i + 1) else next)
  }
}

// A detour begins after the last bar before the first ending. It has that ending, and then the
// second time through, and nothing else.
pub spec fn Detour.is_in(self, visits: [Visit]) -> Bool {
  (first, ending, end) = (@repeat.first, @repeat.ending, @repeat.end)
  0 < @start
    and @end <= visits.size
    and @end - @start == end - first
    and every i in @start - 1..@end {
      bar = ending + i - @start
      visits[i].is_second_time == (bar >= end)
        and visits[i].bar == if bar < end { bar } else { bar - end + first }
    }
}

pub spec fn Route.is_of(self, score: Score) -> Bool {
  lead_to(score, @visits, Visit { bar: score.bars.size })
    and @detours.size == score.repeats.size
    and every i, detour in @detours {
      detour.repeat == score.repeats[i]
        and detour.is_in(@visits)
        and visit_at(score, @visits, detour.end) == Visit { bar: detour.repeat.end }
    }
}

// It's a stretch of the score's route, and each of its detours is a marked repeat.
pub spec fn Route.is_part_of(self, score: Score) -> Bool {
  @visits.size > 0
    and (every i, visit in @visits {
      visit.bar < score.bars.size
        and if @visits.get(i + 1) is some(next) { goes_on(score, visit, next) }
    })
    and every detour in @detours {
      score.repeats.has(detour.repeat)
        and detour.is_in(@visits)
        and if @visits.get(detour.end) is some(next) { next == Visit { bar: detour.repeat.end } }
    }
}

pub fn unfold(score: Score) -> Route {
  // Every repeat is taken, and each has one detour, which is just that repeat.
  claim result.is_of(score)

  var visits = List<Visit>(), detours = List<Detour>(), next_bar: Size = 0
  for at, repeat in score.repeats {
    invariant next_bar == if at == 0 { 0 } else { score.repeats[at - 1].end }
    invariant lead_to(score, visits, Visit { bar: next_bar }) and detours.size == at
    invariant every i, detour in detours {
      detour.repeat == score.repeats[i]
        and detour.is_in(visits)
        and (visits.get(detour.end) else Visit { bar: next_bar })
          == Visit { bar: detour.repeat.end }
    }

    start = visits.size + repeat.ending - next_bar
    add_bars(edit visits, next_bar, repeat.end, false)
    add_bars(edit visits, repeat.first, repeat.ending, true)
    detours.push(Detour { repeat, start, end: visits.size })

    next_bar = repeat.end
  }

  add_bars(edit visits, next_bar, score.bars.size, false)

  Route { visits, detours }
}

fn add_bars(edit visits: List<Visit>, first: Size, end: Size, is_second_time: Bool) {
  proved require first <= end
  claim visits.size == old visits.size + end - first
  claim every i, visit in visits {
    if i < old visits.size {
      visit == (old visits)[i]
    } else {
      visit.bar == first + i - old visits.size and visit.is_second_time == is_second_time
    }
  }

  for bar in first..end { visits.push(Visit { bar, is_second_time }) }
}
