// Decides what a player's bars show about a repeat: that they took it, skipped it, or neither.
import ./route { Detour }
import ./verdict { Verdict }

// A slip can spoil a bar and both its neighbors. With more poor bars in a row, the player is lost.
const lost_bars = 4

pub type Choice = takes | skips | unknown

// `verdicts` are a player's column, in which `doubt_skips` has left only the skips that are shown.
pub fn choice(verdicts: [Verdict], detour: Detour) -> Choice {
  second_time = verdicts[detour.second_time()..detour.end]
  if not second_time.has(:skipped) {
    return if shows_take(verdicts, detour) { :takes } else { :unknown }
  }

  // With a tempo there too, their takes disagree.
  if second_time.any(verdict => verdict is :timed(_)) { :unknown } else { :skips }
}

// An alignment has to go one way or the other even through rests or noise, so a taker needs a tempo
// in the second time through. After a slip it may also spread one playing over both times, so most
// of the bars have to match in both.
fn shows_take(verdicts: [Verdict], detour: Detour) -> Bool {
  first_time = verdicts[detour.first_time()..detour.start]
  second_time = verdicts[detour.second_time()..detour.end]
  var played = 0, matched = 0
  for at, again in second_time {
    if again is :rest { continue }
    played += 1
    if not counts_as_poor(first_time[at]) and not counts_as_poor(again) { matched += 1 }
  }

  second_time.any(verdict => verdict is :timed(_)) and 2 * matched > played
}

fn counts_as_poor(verdict: Verdict) -> Bool { verdict is :poor | :absent | :unclear }

// A path has to take or skip each repeat, even through noise, or after the recording has broken
// off. So a bar only stays `skipped` if the recording bears that out. A take that joins the repeat
// late was only leading into the next section, and says nothing of the bars that it left out.
pub fn doubt_skips(edit verdicts: [Verdict], detours: [Detour]) {
  claim every i, verdict in old verdicts {
    verdicts[i] == verdict or (verdict is :skipped and means_left_out(verdicts[i], i, detours))
  }

  var left_out = List.filled(verdicts.size, Verdict.skipped)
  for detour in detours {
    invariant every i, verdict in left_out { means_left_out(verdict, i, detours) }

    if detour.is_joined_late() {
      left_out[detour.start..detour.end].fill(:absent)
    } else if not shows_skip(verdicts, detour) {
      left_out[detour.start..detour.end].fill(:unclear)
    }
  }

  for visit in 0..verdicts.size {
    if verdicts[visit] is :skipped { verdicts[visit] = left_out[visit] }
  }
}

// Whether this may be said of a visit that the path left out.
pub spec fn means_left_out(verdict: Verdict, visit: Int, detours: [Detour]) -> Bool {
  verdict is :skipped | :unclear
    or (verdict is :absent and any detour in detours {
      detour.is_joined_late() and detour.start <= visit < detour.end
    })
}

// Whether the player has a tempo in the first time through, and is heard to go on after the repeat.
// If they've nothing more to play, they have to be heard to reach its end.
fn shows_skip(verdicts: [Verdict], detour: Detour) -> Bool {
  first_time = verdicts[detour.first_time()..detour.start]
  if not first_time.any(verdict => verdict is :timed(_)) { return false }

  var nearest = first_played(verdicts[detour.end..])
  if nearest.is_empty() { nearest = first_played(first_time.reversed()) }
  nearest.any(verdict => verdict is not :poor)
}

// The first few of these bars that the player should be heard in.
fn first_played(verdicts: [Verdict]) -> List<Verdict> {
  var played = List<Verdict>()
  for verdict in verdicts {
    if verdict is not :rest | :skipped { played.push(verdict) }
    if played.size == lost_bars { break }
  }

  played
}
