// Decides, for each bar of one player's recording, whether it gets a tempo.
import ./align
import ./grid { Grid, Sounds }
import ./listen { HeardBar }
import ./recording { Recording, Time, max_time }
import ./route { Route }
import ./score { Bar, Score }
import ./timeline

// With fewer frames than this between two onsets, their rounding would swamp the tempo.
const min_span_frames = 4

// Microseconds. A bar is timed over at least half of its length.
pub type BarTime = Int where 0 <= it <= 2 * max_time

pub type Verdict =
  | timed(BarTime)  // the microseconds that the whole bar takes, at the tempo that was heard
  | rest            // half of the bar or more is rest
  | skipped         // the player didn't take this repeat
  | poor            // the recording doesn't match the score here
  | held            // too few changes of pitch were heard to time it
  | stop            // the player seems to have stopped in it

// Has a verdict for each visit of the route. `cost` is the alignment's, and `frame_time` is the
// average time from one frame of the recording to the next.
pub data Judged { verdicts: List<Verdict>, cost: Int, frame_time: Time }

pub fn Judged.time(self, visit: Size) -> BarTime? {
  if @verdicts.get(visit) is some(:timed(micros)) { micros } else { none }
}

pub type TooManyMoments {}

pub fn judge(score: Score, route: Route, part: Size, take recording: Recording) -> Judged {
  line = timeline.of_part(score, route, part)
  moments = Sounds.of(line.sounds()) else fail TooManyMoments {}
  frame_time = recording.frame_time()
  Recording { times, frames } = take recording
  grid = Grid { frames, moments, skips: line.skips }
  alignment = align.align(grid)

  bars = route.bars(score)
  rest_ticks = route.visits.map(visit => line.rest_ticks[visit.bar])
  heard =
    listen.listen(Recording { times, frames: take grid.frames }, bars, line.moments, alignment.path)
  Judged { verdicts: verdicts(bars, rest_ticks, heard), cost: alignment.cost, frame_time }
}

// Each list has an item for each visit of the route.
fn verdicts(bars: [Bar], rest_ticks: [Int], heard: [HeardBar?]) -> List<Verdict> {
  require rest_ticks.size == bars.size, heard.size == bars.size
  claim result.size == bars.size

  // A bar only gets a tempo if the player has notes for most of it, played at least nine tenths
  // of them, and played little else.
  claim every i in 0..bars.size {
    if result[i] is :timed(_) {
      2 * rest_ticks[i] < bars[i].end - bars[i].start
        and heard[i] is some(bar)
        and 10 * (bar.tally.notes - bar.tally.missed_notes) >= 9 * bar.tally.notes
        and 10 * bar.tally.stray_frames <= bar.tally.stray_frames + bar.tally.fitting_frames
    }
  }

  alone = List.filled_by(bars.size, i => verdict(bars[i], rest_ticks[i], heard[i]))
  stops = find_stops(bars, alone)
  List.filled_by(bars.size, i => if stops.has(i) { :stop } else { alone[i] })
}

fn verdict(bar: Bar, rest_ticks: Int, heard: HeardBar?) -> Verdict {
  if 2 * rest_ticks >= bar.ticks() { return :rest }
  played = heard else return :skipped
  if played.tally.is_poor() { return :poor }

  span = played.span else return :held
  if 2 * span.ticks < bar.ticks() or span.frames < min_span_frames { return :held }
  :timed(span.time.mul_div(bar.ticks(), span.ticks, :half_even) else panic("it's at most doubled"))
}

// The bars that are less than half as fast as the nearest timed bar on each side. That's a page
// turn or a fresh start, and not a tempo. A real change of tempo has one neighbor that agrees.
fn find_stops(bars: [Bar], verdicts: [Verdict]) -> Set<Int> {
  var timed = List<(Int, F64)>(), stops = Set<Int>()
  for i, verdict in verdicts {
    if verdict is :timed(micros) { timed.push((i, score.tempo(bars[i].ticks(), micros))) }
  }

  for at, (i, tempo) in timed {
    neighbors = [timed.get(at - 1), timed.get(at + 1)].filter_map(each => each?.1)
    if not neighbors.is_empty() and neighbors.all(other => other > 2.0 * tempo) { stops.add(i) }
  }

  stops
}
