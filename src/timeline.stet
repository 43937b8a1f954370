// One player's part along the route, cut into the moments that a recording is compared with.
import ./chroma { Chroma, PitchSet }
import ./grid { Skip }
import ./route { Route }
import ./score { Bar, Note, Score, Ticks, ticks_per_beat }

// Longer notes get more moments, so that it costs more to pass over them unheard.
const max_moment_ticks = ticks_per_beat / 4

// `tick` counts from the start of the bar. `visit` is none before the first bar and after the last.
pub data ScoreMoment { visit: Size?, tick: Ticks, pitches: PitchSet }

// `rest_ticks` says how long the player rests in each of the score's bars.
pub data Timeline { moments: List<ScoreMoment>, skips: List<Skip>, rest_ticks: List<Int> }

// A time within one bar during which the same pitch classes sound.
data Stretch { start: Ticks, ticks: Ticks, pitches: PitchSet }

pub fn of_part(score: Score, route: Route, part: Size) -> Timeline {
  stretches = stretches_by_bar(score.bars, score.parts[part].notes)

  // A recording has some silence, or tuning, at each end.
  outside = ScoreMoment { visit: none, tick: 0, pitches: 0 }
  var moments: List<ScoreMoment> = [outside], visit_starts = List<Size>()
  for index, visit in route.visits {
    visit_starts.push(moments.size)
    for stretch in stretches[visit.bar] {
      // Someone who practices alone may not count out a rest, so it's cheap to pass over.
      step = if stretch.pitches == 0 { stretch.ticks } else { max_moment_ticks }
      for tick in stretch.start..stretch.start + stretch.ticks by step {
        moments.push(ScoreMoment { visit: index, tick, pitches: stretch.pitches })
      }
    }
  }

  visit_starts.push(moments.size)
  moments.push(outside)

  skips = route.detours.map(detour => {
    Skip { from: visit_starts[detour.start] - 1, to: visit_starts[detour.end] }
  })

  rest_ticks = stretches.map(bar => bar.sum(each => if each.pitches == 0 { each.ticks } else { 0 }))
  Timeline { moments, skips, rest_ticks }
}

pub fn Timeline.sounds(self) -> List<Chroma> {
  @moments.map(moment => chroma.accepted(moment.pitches))
}

// A note starts, with a `count` of 1, or ends, with -1.
data Change { tick: Ticks, pitches: PitchSet, count: Int }

// The notes may overlap, and be in any order.
fn stretches_by_bar(bars: [Bar], notes: [Note]) -> List<List<Stretch>> {
  var changes = List<Change>()
  for note in notes {
    changes.push(Change { tick: note.start, pitches: note.pitches, count: 1 })
    changes.push(Change { tick: note.end, pitches: note.pitches, count: -1 })
  }

  changes.sort_by_int(change => change.tick)

  var by_bar = List<List<Stretch>>(), counts = [0; 12], next_change = 0
  for bar in bars {
    var stretches = List<Stretch>(), now = bar.start
    while now < bar.end {
      while changes.get(next_change) is some(change) and change.tick == now {
        for class in 0..12 {
          counts[class] += change.count * Int((change.pitches >> class) & 1)
        }

        next_change += 1
      }

      var pitches: PitchSet = 0
      for class in 0..12 { pitches |= u16(Int(counts[class] > 0)) << class }
      until = min(changes.get(next_change)?.tick else bar.end, bar.end)
      stretches.push(Stretch { start: now - bar.start, ticks: until - now, pitches })
      now = until
    }

    by_bar.push(stretches)
  }

  by_bar
}
