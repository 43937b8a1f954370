// Finds the bars whose tempo is shown to be false by those around them.
import sorted
import ./hearing { HeardBar }
import ./timing { Timing }
import ./verdict { Verdict }

// Microseconds. A pause is at least this long, and adds at least as much to its bar.
const min_pause = 1_000_000

// The bars whose time shows a page turn or a fresh start, and not a tempo.
pub fn find_stops(verdicts: [Verdict]) -> Set<Int> {
  claim every i in result { verdicts.get(i) is some(:timed(_)) }

  find_timed(verdicts, (_, bar, neighbors) => {
    is_far_slower(bar, neighbors) or has_pause(bar, neighbors)
  })
}

// The bars that are played next to a poor one, and are far from their neighbors' tempo. A wrong
// note can match one of theirs, and so move a change of pitch that they're timed by.
pub fn find_misled(verdicts: [Verdict], heard: [HeardBar?]) -> Set<Int> {
  claim every i in result { verdicts.get(i) is some(:timed(_)) }

  find_timed(verdicts, (visit, bar, neighbors) => {
    is_played_beside_poor(visit, verdicts, heard) and is_far_from_usual(bar, neighbors)
  })
}

// The tempos of the nearest two timed bars on each side of one, or of as many as there are.
data Neighbors { before: [F64], after: [F64] }

// The visits of the timed bars that pass the test, which is given each one's visit and neighbors.
fn find_timed(verdicts: [Verdict], passes: fn(Size, Timing, Neighbors) -> Bool) -> Set<Int> {
  claim every i in result { verdicts.get(i) is some(:timed(_)) }

  tempos = verdicts.filter_map(verdict => if verdict is :timed(bar) { bar.tempo() } else { none })
  var found = Set<Int>(), at: Size = 0
  for visit, verdict in verdicts {
    :timed(bar) = verdict else continue
    (before, after) = (tempos[..at].last_items(2), tempos[at + 1..].first_items(2))
    if passes(visit, bar, Neighbors { before, after }) { found.add(visit) }
    at += 1
  }

  found
}

// How long the bar would take at their median tempo, in whole microseconds, as its own time is.
fn usual_time(bar: Timing, neighbors: Neighbors) -> F64? {
  median = try sorted.quantiles(neighbors.before + neighbors.after, [0.5])
  (F64(bar.time) * bar.tempo() / median[0]).round()
}

// Whether it's less than half as fast as the nearest on each side. A real change of tempo has one
// neighbor that agrees.
fn is_far_slower(bar: Timing, neighbors: Neighbors) -> Bool {
  nearest = neighbors.before.last_items(1) + neighbors.after.first_items(1)
  not nearest.is_empty() and nearest.all(tempo => tempo > 2.0 * bar.tempo())
}

// Whether it has a long silence, and takes much longer than usual. Slow plucked notes have only the
// first, and a broad bar has only the second.
fn has_pause(bar: Timing, neighbors: Neighbors) -> Bool {
  if bar.span.silence < min_pause { return false }
  usual = usual_time(bar, neighbors) else return false
  extra = F64(bar.time) - usual
  extra > usual / 4.0 and extra >= F64(min_pause)
}

// Whether it's over 1.3 times as fast or as slow as usual.
fn is_far_from_usual(bar: Timing, neighbors: Neighbors) -> Bool {
  (own, usual) = (F64(bar.time), usual_time(bar, neighbors) else return false)
  10.0 * max(own, usual) > 13.0 * min(own, usual)
}

// The bars of a skipped repeat don't come between.
fn is_played_beside_poor(visit: Size, verdicts: [Verdict], heard: [HeardBar?]) -> Bool {
  before = heard[..visit].find_last_where(bar => bar is not none)
  after = heard[visit + 1..].find_where(bar => bar is not none)
  (before is some(at) and verdicts[at] is :poor)
    or (after is some(further) and verdicts[visit + 1 + further] is :poor)
}
