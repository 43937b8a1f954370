// Takes one recording through every step that gives its bars their verdicts: it silences the
// tuning, aligns the rest with the part, hears each bar, and judges it alone and then among the
// others.
part proofs/jumps

import ./chroma
import ./grid { Cell, Grid, Sounds }
import ./hearing { HeardBar }
import ./matching { Aligned }
import ./neighbors
import ./optimum
import ./recording { Recording }
import ./repeats
import ./route { Route, goes_on }
import ./score { Bar, Score }
import ./shorten
import ./timeline { ScoreMoment, Voice }
import ./timing { Timing }
import ./tuning
import ./verdict { Judged, Verdict, verdict_alone }

pub type TooManyMoments {}

// `route` is the whole piece's, or just that of a take's range. `source` is the recording's
// position among those that were given.
pub fn judge(
  score: Score,
  route: Route,
  voice: Voice,
  take recording: Recording,
  source: Size,
) -> Judged {
  proved require route.is_part_of(score) and voice.is_of(score) and recording.times_rise()

  // A bar in which the player rests gets no tempo.
  claim if succeeds { result.keeps_rests(score, route, voice.part) }

  // What's heard is this recording, with silence in place of its tuning.
  claim before hearing.hear_bars(heard, _, _, _, _) {
    heard.times == recording.times and any tuning.frame_count(_, _, _, _) returned count {
      every i, frame in heard.frames {
        frame == if i < count { chroma.silence } else { recording.frames[i] }
      }
    }
  }

  // A bar gets no tempo if that matches it poorly, and no other bar is called `poor`.
  claim hearing.hear_bars.calls.size <= 1
  claim if succeeds {
    any hearing.hear_bars(heard, _, moments, path, _) returned _ {
      every i, verdict in result.verdicts {
        is_good = Aligned { frames: heard.frames, moments, path }.matches_well(i)
        if is_good { verdict is not :poor } else { verdict is not :timed(_) }
      }
    }
  }

  // Each tempo comes from the changes of pitch that were heard in its bar, in this recording.
  claim if succeeds {
    result.is_from(source) and any hearing.hear_bars(_, bars, _, _, _) returned heard {
      every i, verdict in result.verdicts {
        if verdict is :timed(own) {
          heard[i]?.span == own.span and is_timed_by_span(own, bars[i])
        }
      }
    }
  }

  // Only a bar of a marked repeat is ever said to be skipped.
  claim if succeeds {
    every i, verdict in result.verdicts {
      if verdict is :skipped {
        any detour in route.detours { detour.start <= i < detour.end }
      }
    }
  }

  // A take has every bar of its range, but for a repeat that it joins late and then skips.
  claim if succeeds {
    every i, verdict in result.verdicts {
      if verdict is :absent {
        any detour in route.detours { detour.is_joined_late() and detour.start <= i < detour.end }
      }
    }
  }

  // Along the path that the tempos are read from, time never runs backward, and the score jumps
  // only at a marked repeat, over exactly that repeat.
  claim before hearing.hear_bars(_, _, moments, path, _) {
    timeline.follow(route, moments)
      and every i in 1..path.size { is_as_marked(score, route, moments, path[i - 1], path[i]) }
  }

  // Its moments have the pitch classes that are written in this player's part.
  claim before hearing.hear_bars(_, _, moments, _, _) {
    every moment in moments { timeline.is_as_written(score, route, voice.part, moment) }
  }

  // That path is the one that `align_grid` proves cheapest between what's heard and those moments,
  // and the cost is its own.
  claim if succeeds {
    any hearing.hear_bars(heard, _, moments, path, _) returned _ {
      any shorten.align_grid(grid) returned found {
        grid.frames == heard.frames
          and grid.moments == moments.map(moment => chroma.accepted(moment.pitches))
          and grid.skips.size == route.detours.size
          and (every i, skip in grid.skips {
            timeline.leaves_out(route, moments, skip.from, skip.to, route.detours[i])
          })
          and optimum.is_path(grid, path)
          and path == found.path
          and result.cost == found.cost
      }
    }
  }

  line = voice.along(score, route)
  spec written = line.moments
  moments = Sounds.of(line.sounds()) else fail TooManyMoments {}
  frame_time = recording.frame_time()
  bars = route.bars(score)
  tuning_end = tuning.frame_count(recording, frame_time, bars, line)
  Recording { times, frames: recorded } = take recording
  var frames = recorded
  frames[..tuning_end].fill(chroma.silence)
  grid = Grid { frames, moments, skips: line.skips }
  alignment = shorten.align_grid(grid)
  prove every i in 1..alignment.path.size {
    is_as_marked(score, route, written, alignment.path[i - 1], alignment.path[i])
  } by {
    step_is_as_marked(score, route, written, grid, alignment.path[i - 1], alignment.path[i])
  }

  proof only_detours_are_missed(score, route, written, alignment.path, alignment.path.size - 1)
  rest_ticks = route.visits.map(visit => voice.rest_ticks[visit.bar])
  heard = hearing.hear_bars(
    Recording { times, frames: take grid.frames },
    bars,
    line.moments,
    alignment.path,
    frame_time,
  )
  var found = verdicts(bars, rest_ticks, heard, source)
  repeats.doubt_skips(edit found, route.detours)
  Judged { verdicts: found, cost: alignment.cost, frame_time }
}

// The position of a moment's bar in the written score. The silences at the ends have none.
spec fn bar_of(route: Route, moments: [ScoreMoment], moment: Int) -> Size? {
  route.visits.get(timeline.position(route, moments, moment))?.bar
}

// Neither time goes backward, and no moment is passed over unless a whole detour is. In the written
// score, the step stays in its bar, or goes on to the next, or does as a repeat says.
spec fn is_as_marked(
  score: Score,
  route: Route,
  moments: [ScoreMoment],
  from: Cell,
  to: Cell,
) -> Bool {
  opaque
  bars = (bar_of(route, moments, from.moment), bar_of(route, moments, to.moment))
  from.frame <= to.frame <= from.frame + 1
    and from.moment <= to.moment
    and (to.moment <= from.moment + 1 or any detour in route.detours {
      timeline.leaves_out(route, moments, from.moment, to.moment, detour)
    })
    and if bars is (some(left), some(reached)) {
      left <= reached <= left + 1 or any repeat in score.repeats {
        (left + 1 == repeat.end and reached == repeat.first)
          or (left + 1 == repeat.ending and reached == repeat.end)
      }
    }
}

// To the nearest microsecond, the whole bar would take this long at its span's tempo.
spec fn is_timed_by_span(own: Timing, bar: Bar) -> Bool {
  [first, .., last] = own.span.changes else return false
  (ticks, time) = (last.tick - first.tick, last.time - first.time)
  own.ticks == bar.end - bar.start
    and own.time == own.unscaled_time
    and 2 * (own.time * ticks - time * own.ticks).abs() <= ticks
}

// Each list has an item for each visit of the route.
fn verdicts(bars: [Bar], rest_ticks: [Int], heard: [HeardBar?], source: Size) -> List<Verdict> {
  require rest_ticks.size == bars.size, heard.size == bars.size
  claim result.size == bars.size
  claim every i in 0..bars.size {
    if result[i] is :poor { heard[i] is some(bar) and bar.tally.is_poor() }
  }

  claim every i in 0..bars.size {
    if result[i] is :skipped { heard[i] is none }
  }

  claim not result.has(:absent)
  claim every i, bar in bars {
    (result[i] is :rest) == (2 * rest_ticks[i] >= bar.end - bar.start)
  }

  // A bar only gets a tempo if the player has notes for most of it, played at least nine tenths
  // of them, played few other notes, and spent at most half of it on wrong chords.
  claim every i in 0..bars.size {
    if result[i] is :timed(_) {
      2 * rest_ticks[i] < bars[i].end - bars[i].start
        and heard[i] is some(bar)
        and 10 * (bar.tally.notes - bar.tally.missed_notes) >= 9 * bar.tally.notes
        and 10 * bar.tally.stray_frames <= bar.tally.stray_frames + bar.tally.fitting_frames
        and bar.tally.chord_frames <= bar.tally.other_frames
    }
  }

  // It's timed over at least half of its length and four frames, and scaled to the whole bar.
  claim every i, bar in bars {
    if result[i] is :timed(own) {
      heard[i]?.span == own.span
        and own.source == source
        and 2 * own.span.ticks() >= bar.end - bar.start
        and own.span.frames >= 4
        and is_timed_by_span(own, bar)
    }
  }

  var found =
    List.filled_by(bars.size, i => verdict_alone(bars[i], rest_ticks[i], heard[i], source))
  for visit in neighbors.find_stops(found) { found[visit] = :stop }
  for visit in neighbors.find_misled(found, heard) { found[visit] = :held }
  found
}
