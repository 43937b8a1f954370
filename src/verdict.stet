// What's said of each of a player's bars, and what one bar shows by itself.
import ./hearing { HeardBar }
import ./recording { Time }
import ./route { Route }
import ./score { Bar, Score, rest_between }
import ./timeline { Voice }
import ./timing { BarTime, Timing }

// With fewer frames than this between two onsets, their rounding would swamp the tempo.
const min_span_frames = 4

pub type Verdict =
  | timed(Timing)  // the bar has a tempo
  | rest           // half of the bar or more is rest
  | skipped        // the player didn't take this repeat
  | unclear        // the recording doesn't show whether they took it
  | poor           // the recording doesn't match the score here
  | held           // too few changes of pitch were heard, or can be trusted, to time it
  | stop           // the player seems to have stopped in it
  | absent         // no take has this bar

// Has a verdict for each visit of the route. `cost` is the alignment's, and `frame_time` is the
// usual time from one frame of the recording to the next.
pub data Judged { verdicts: List<Verdict>, cost: Int, frame_time: Time }

pub fn Judged.time(self, visit: Size) -> BarTime? {
  if @verdicts.get(visit) is some(:timed(bar)) { bar.time } else { none }
}

// All of its tempos are from the recording at this position.
pub spec fn Judged.is_from(self, source: Int) -> Bool {
  every verdict in @verdicts {
    if verdict is :timed(bar) { bar.source == source }
  }
}

// Just the bars in which the player's notes leave half or more empty say `rest`.
pub spec fn Judged.keeps_rests(self, score: Score, route: Route, part: Int) -> Bool {
  player = score.parts.get(part) else return false
  @verdicts.size == route.visits.size and every i, visit in route.visits {
    score.bars.get(visit.bar) is some(bar)
      and (@verdicts[i] is :rest)
        == (2 * rest_between(player.notes, bar.start, bar.end) >= bar.end - bar.start)
  }
}

// What's known of a player before any recording is heard.
pub fn unrecorded(score: Score, route: Route, voice: Voice) -> Judged {
  proved require voice.is_of(score)
  claim result.keeps_rests(score, route, voice.part)
  claim every verdict in result.verdicts { verdict is :rest | :absent }

  verdicts: List<Verdict> = route.visits.map(visit => {
    if is_half_rest(score.bars[visit.bar], voice.rest_ticks[visit.bar]) { :rest } else { :absent }
  })

  Judged { verdicts, cost: 0, frame_time: 0 }
}

fn is_half_rest(bar: Bar, rest_ticks: Int) -> Bool { 2 * rest_ticks >= bar.ticks() }

// Before its neighbors are looked at. `heard` is none if the alignment left it out.
pub fn verdict_alone(bar: Bar, rest_ticks: Int, heard: HeardBar?, source: Size) -> Verdict {
  if is_half_rest(bar, rest_ticks) { return :rest }
  played = heard else return :skipped
  if played.tally.is_poor() { return :poor }

  span = played.span else return :held
  if 2 * span.ticks() < bar.ticks() or span.frames < min_span_frames { return :held }
  time = timing.for_whole_bar(span.stretch().length(), span.ticks(), bar.ticks())
  :timed(Timing { ticks: bar.ticks(), time, unscaled_time: time, span, source })
}
