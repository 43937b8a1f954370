// One player's part along the route, cut into the moments that a recording is compared with.
import ./chroma { Chroma, PitchSet }
import ./grid { Skip }
import ./route { Detour, Route }
import ./score { Bar, Note, Score, Ticks, ticks_per_beat }

// Longer notes get more moments, so that it costs more to pass over them unheard.
const max_moment_ticks = ticks_per_beat / 4

// `tick` counts from the start of the bar. `visit` is none before the first bar and after the last.
pub data ScoreMoment { visit: Size?, tick: Ticks, pitches: PitchSet }

// `rest_ticks` says how long the player rests in each of the score's bars.
pub data Timeline { moments: List<ScoreMoment>, skips: List<Skip>, rest_ticks: List<Int> }

// A time within one bar during which the same pitch classes sound.
data Stretch { start: Ticks, ticks: Ticks, pitches: PitchSet } where ticks > 0

// The position in the route of this moment's visit, counting the silences at the two ends.
pub spec fn position(route: Route, moments: [ScoreMoment], moment: Int) -> Int {
  if moments.get(moment)?.visit is some(visit) { return visit }
  if moment <= 0 { -1 } else { route.visits.size }
}

// The moments go through the whole route in order, and leave no visit out.
pub spec fn follow(route: Route, moments: [ScoreMoment]) -> Bool {
  moments.size >= 2
    and moments[0].visit is none
    and moments[moments.size - 1].visit is none
    and (every i in 1..moments.size - 1 {
      moments[i].visit is some(visit) and visit < route.visits.size
    })
    and every i in 1..moments.size {
      0 <= position(route, moments, i) - position(route, moments, i - 1) <= 1
    }
}

// The step goes from the last moment before the detour to the first one after it.
pub spec fn leaves_out(
  route: Route,
  moments: [ScoreMoment],
  from: Int,
  to: Int,
  detour: Detour,
) -> Bool {
  to < moments.size
    and position(route, moments, from) == detour.start - 1
    and position(route, moments, from + 1) == detour.start
    and position(route, moments, to - 1) == detour.end - 1
    and position(route, moments, to) == detour.end
}

pub fn of_part(score: Score, route: Route, part: Size) -> Timeline {
  proved require route.is_of(score)
  claim follow(route, result.moments)

  // There's one skip for each repeat, and it leaves out exactly that repeat.
  claim result.skips.size == route.detours.size and every i, skip in result.skips {
    leaves_out(route, result.moments, skip.from, skip.to, route.detours[i])
  }

  stretches = stretches_by_bar(score.bars, score.parts[part].notes)

  // A recording has some silence, or tuning, at each end.
  outside = ScoreMoment { visit: none, tick: 0, pitches: 0 }
  var moments: List<ScoreMoment> = [outside], visit_starts = List<Size>()
  for index, visit in route.visits {
    invariant moments.size > 0
      and moments[0].visit is none
      and position(route, moments, moments.size - 1) == index - 1
    invariant every i in 1..moments.size {
      moments[i].visit is some(own)
        and own < index
        and 0 <= own - position(route, moments, i - 1) <= 1
    }

    invariant visit_starts.size == index and are_starts(route, moments, visit_starts)

    visit_starts.push(moments.size)
    add_moments(edit moments, index, stretches[visit.bar])
  }

  visit_starts.push(moments.size)
  moments.push(outside)
  prove are_starts(route, moments, visit_starts)

  skips = route.detours.map(detour => {
    Skip { from: visit_starts[detour.start] - 1, to: visit_starts[detour.end] }
  })

  rest_ticks = stretches.map(bar => bar.sum(each => if each.pitches == 0 { each.ticks } else { 0 }))
  Timeline { moments, skips, rest_ticks }
}

spec fn are_starts(route: Route, moments: [ScoreMoment], starts: [Size]) -> Bool {
  every visit, start in starts {
    0 < start < moments.size
      and position(route, moments, start) == visit
      and position(route, moments, start - 1) == visit - 1
  }
}

fn add_moments(edit moments: List<ScoreMoment>, visit: Size, stretches: [Stretch]) {
  proved require stretches.size > 0
  claim moments.size > old moments.size and extend(moments, old moments, visit)

  for at, stretch in stretches {
    invariant moments.size >= old moments.size + at and extend(moments, old moments, visit)

    // Someone who practices alone may not count out a rest, so it's cheap to pass over.
    step = if stretch.pitches == 0 { stretch.ticks } else { max_moment_ticks }
    var tick: Int = stretch.start
    while tick < stretch.start + stretch.ticks {
      invariant moments.size >= old moments.size + at + Int(tick > stretch.start)
        and extend(moments, old moments, visit)

      moments.push(ScoreMoment { visit, tick, pitches: stretch.pitches })
      tick += step
    }
  }
}

spec fn extend(moments: [ScoreMoment], before: [ScoreMoment], visit: Size) -> Bool {
  every i, moment in moments {
    if i < before.size { moment == before[i] } else { moment.visit == visit }
  }
}

pub fn Timeline.sounds(self) -> List<Chroma> {
  @moments.map(moment => chroma.accepted(moment.pitches))
}

// A note starts, with a `count` of 1, or ends, with -1.
data Change { tick: Ticks, pitches: PitchSet, count: Int }

// The notes may overlap, and be in any order.
fn stretches_by_bar(bars: [Bar], notes: [Note]) -> List<List<Stretch>> {
  claim result.size == bars.size and every stretches in result { stretches.size > 0 }

  var changes = List<Change>()
  for note in notes {
    changes.push(Change { tick: note.start, pitches: note.pitches, count: 1 })
    changes.push(Change { tick: note.end, pitches: note.pitches, count: -1 })
  }

  changes.sort_by_int(change => change.tick)

  var by_bar = List<List<Stretch>>(), counts = [0; 12], next_change = 0
  for bar in bars {
    var stretches = List<Stretch>(), now = bar.start
    while now < bar.end {
      while changes.get(next_change) is some(change) and change.tick == now {
        for class in 0..12 {
          counts[class] += change.count * Int((change.pitches >> class) & 1)
        }

        next_change += 1
      }

      var pitches: PitchSet = 0
      for class in 0..12 { pitches |= u16(Int(counts[class] > 0)) << class }
      until = min(changes.get(next_change)?.tick else bar.end, bar.end)
      stretches.push(Stretch { start: now - bar.start, ticks: until - now, pitches })
      now = until
    }

    by_bar.push(stretches)
  }

  by_bar
}
