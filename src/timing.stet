// The changes of pitch that a player's bar was timed by.
import ./recording { Time, max_time }
import ./score { Ticks }

// `tick` counts from the start of the bar, so the next downbeat's is the bar's length.
pub data Change { tick: Ticks, time: Time }

// The bar has this many `ticks`, and takes this `time` before any scaling by --same-pace. The
// changes are in order.
pub data Timing { ticks: Ticks, time: Int, changes: List<Change> }
  where ticks > 0 and 0 < time <= 2 * max_time

// When the pitch was heard to change at this tick, if it was.
fn Timing.time_at(self, tick: Ticks) -> Time? {
  claim if result is some(time) { @changes.has(Change { tick, time }) }

  change = try @changes.get(@changes.partition_point(each => each.tick < tick))
  if change.tick == tick { change.time } else { none }
}

// They take just as long from any change of pitch that both have to any other.
pub spec fn are_together(a: Timing, b: Timing) -> Bool {
  every from in a.changes {
    every to in a.changes {
      every other_from in b.changes {
        every other_to in b.changes {
          if from.tick == other_from.tick and to.tick == other_to.tick {
            to.time - from.time == other_to.time - other_from.time
          }
        }
      }
    }
  }
}

// How long each would take for the whole bar, at their tempo between the first and the last change
// of pitch that both have. Returns none if those span less than half of it.
pub fn over_shared(a: Timing, b: Timing) -> (Int, Int)? {
  claim if are_together(a, b) and result is some((own, other)) { own == other }

  first = try a.changes.first_where(change => b.time_at(change.tick) is not none)
  last = try a.changes.last_where(change => b.time_at(change.tick) is not none)
  (other_first, other_last) = (try b.time_at(first.tick), try b.time_at(last.tick))
  ticks = last.tick - first.tick
  if 2 * ticks < a.ticks { return none }
  (
    for_whole_bar(last.time - first.time, ticks, a.ticks),
    for_whole_bar(other_last - other_first, ticks, a.ticks),
  )
}

// How long a bar takes, to the nearest microsecond, if `ticks` of it take this time.
pub fn for_whole_bar(time: Int, ticks: Int, bar_ticks: Int) -> Int {
  require time.abs() <= max_time, 0 < bar_ticks <= 2 * ticks
  claim result.abs() <= 2 * max_time

  time.mul_div(bar_ticks, ticks, :half_even) else panic("it's at most doubled")
}
