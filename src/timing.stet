// A bar that has a tempo, and the playing that it was timed by.
import ./recording { Stretch, Time, max_time }
import ./score { Ticks }

// A change of pitch. `tick` counts from the start of the bar, so the next downbeat's is the bar's
// length.
pub data Change { tick: Ticks, time: Time }

// The playing from the first change of pitch that's heard in a bar to the last.
pub data Span {
  changes: List<Change>,  // in order
  frames: Size,
  silence: Time,  // the longest time in which no note is heard
}
  where changes.size >= 2
    and changes[0].tick <= changes[changes.size - 1].tick
    and changes[0].time <= changes[changes.size - 1].time

pub fn Span.ticks(self) -> Ticks { @changes[@changes.size - 1].tick - @changes[0].tick }

pub fn Span.stretch(self) -> Stretch {
  Stretch { start: @changes[0].time, end: @changes[@changes.size - 1].time }
}

// Microseconds. A bar is timed over at least half of its length.
pub type BarTime = Int where 0 <= it <= 2 * max_time

pub data Timing {
  ticks: Ticks,            // the bar's length
  time: BarTime,           // how long the whole bar takes, at its tempo in the table
  unscaled_time: BarTime,  // the same, before any scaling by --same-pace
  span: Span,
  source: Size,  // the position of the span's recording, among those that were given
} where ticks > 0 and unscaled_time > 0

// In beats a minute.
pub fn Timing.tempo(self) -> F64 { score.tempo(@ticks, @time) }

// They're the same, but for any scaling by --same-pace.
pub spec fn are_same_playing(a: Timing, b: Timing) -> Bool { Timing { ..a, time: b.time } == b }

// When the pitch was heard to change at this tick, if it was.
fn Span.time_at(self, tick: Ticks) -> Time? {
  claim if result is some(time) { @changes.has(Change { tick, time }) }

  change = try @changes.get(@changes.partition_point(each => each.tick < tick))
  if change.tick == tick { change.time } else { none }
}

// They take just as long from any change of pitch that both have to any other.
pub spec fn are_together(a: Span, b: Span) -> Bool {
  every from in a.changes {
    every to in a.changes {
      every other_from in b.changes {
        every other_to in b.changes {
          if from.tick == other_from.tick and to.tick == other_to.tick {
            to.time - from.time == other_to.time - other_from.time
          }
        }
      }
    }
  }
}

// How long each would take for the whole bar, at their tempo between the first and the last change
// of pitch that both have. Returns none if those span less than half of it.
pub fn over_shared(a: Timing, b: Timing) -> (Int, Int)? {
  claim if are_together(a.span, b.span) and result is some((own, other)) { own == other }

  first = try a.span.changes.first_where(change => b.span.time_at(change.tick) is not none)
  last = try a.span.changes.last_where(change => b.span.time_at(change.tick) is not none)
  (other_first, other_last) = (try b.span.time_at(first.tick), try b.span.time_at(last.tick))
  ticks = last.tick - first.tick
  if 2 * ticks < a.ticks { return none }
  (
    for_whole_bar(last.time - first.time, ticks, a.ticks),
    for_whole_bar(other_last - other_first, ticks, a.ticks),
  )
}

// How long a bar takes, to the nearest microsecond, if `ticks` of it take this time.
pub fn for_whole_bar(time: Int, ticks: Int, bar_ticks: Int) -> Int {
  require time.abs() <= max_time, 0 < bar_ticks <= 2 * ticks
  claim result.abs() <= 2 * max_time

  time.mul_div(bar_ticks, ticks, :half_even) else panic("it's at most doubled")
}
