// Finds the tuning at the start of a recording: long open strings, and then a silence.
import ./chroma { PitchSet, distance, fits }
import ./recording { Recording, Time }
import ./score { Bar, ticks_per_beat }
import ./silence
import ./timeline { ScoreMoment }

// C, G, D, A and E.
const open_strings: PitchSet = 0b0010_1001_0101

// Microseconds. A string is held for two seconds, with a second of silence before the piece. These
// leave room for a slow attack, and for an echo.
const min_hold = 1_500_000
const min_silence = 250_000

// Microseconds. A click or a scrape of the bow is no longer than this.
const max_noise = 250_000

// Each start that's tried may be followed through the whole recording.
const max_starts = 8

// How many frames at the start are tuning, and not the part. `bars` has the bar of each visit.
pub fn frame_count(
  recording: Recording,
  frame_time: Time,
  bars: [Bar],
  moments: [ScoreMoment],
) -> Size {
  starts = after_open_strings(recording, frame_time)
  latest = starts.last() else return 0

  // The part may be written to begin like tuning, so each start is tried against it.
  (part, since) = (changes_of(bars, moments), recording.times[latest])
  var best = latest, best_rank = follow(recording, frame_time, latest, part).rank(part, since)
  for start in reverse [0] + starts[..starts.size - 1].last_items(max_starts) {
    found = follow(recording, frame_time, start, part)
    rank = found.rank(part, since)
    if found.end >= latest and rank > best_rank { (best, best_rank) = (start, rank) }
  }

  best
}

// Where the part could begin: in each silence that has only long open strings before it, and late
// enough to leave out their echo.
fn after_open_strings(recording: Recording, frame_time: Time) -> List<Size> {
  var starts = List<Size>(), at: Size = 0, noise = 0

  // The last frame with a note, if a string has been held since the last silence.
  var last_heard: Size? = none
  while at < recording.frames.size and noise <= max_noise {
    if not silence.has_note(recording.frames, at) {
      at += 1
      continue
    }

    if last_heard is some(last) and is_silence_between(recording, frame_time, last, at) {
      starts.push(recording.times.partition_point(time => time < recording.times[at] - min_silence))
      last_heard = none
    }

    if end_of_hold(recording, frame_time, at) is some(end) {
      (at, noise, last_heard) = (end, 0, end - 1)
    } else {
      if last_heard is not none { last_heard = at }
      (at, noise) = (at + 1, noise + frame_time)
    }
  }

  starts
}

// Whether these two frames have room for one.
fn is_silence_between(recording: Recording, frame_time: Time, earlier: Size, later: Size) -> Bool {
  recording.times[later] - recording.times[earlier] - frame_time >= min_silence
}

// If this frame's strongest pitch class is an open string that's held, the frame after its last.
// Each string of a pair is followed by itself, so it doesn't matter which is the louder.
fn end_of_hold(recording: Recording, frame_time: Time, at: Size) -> Size? {
  string = chroma.strongest(recording.frames[at])
  if (open_strings >> string) & 1 == 0 { return none }

  var first = at, last = at
  while first > 0 and goes_on(recording, frame_time, string, first - 1) { first -= 1 }
  while last + 1 < recording.frames.size and goes_on(recording, frame_time, string, last) {
    last += 1
  }

  if recording.times[last] + frame_time - recording.times[first] >= min_hold {
    last + 1
  } else {
    none
  }
}

// Whether the string sounds in this frame and the next, and none are missing between them.
fn goes_on(recording: Recording, frame_time: Time, string: Size, at: Size) -> Bool {
  recording.frames[at..at + 2].all(frame => frame[string] >= chroma.whole / 5)
    and not is_silence_between(recording, frame_time, at, at + 1)
}

// `tick` counts from the start of the first bar. The same pitches come again `reentries` times
// after a rest that's long enough to hear.
data Change { tick: Int, pitches: PitchSet, reentries: Size = 0 }

const audible_rest = ticks_per_beat / 2

// Where the part changes pitch, whatever rests come between. The last change is its end.
fn changes_of(bars: [Bar], moments: [ScoreMoment]) -> List<Change> {
  var changes = List<Change>(), bar_start = 0, rest_start: Int? = none
  for own in moments.chunks_by(moment => moment.visit) {
    visit = own[0].visit else continue
    for moment in own {
      tick = bar_start + moment.tick
      if moment.pitches == 0 {
        rest_start = rest_start else tick
        continue
      }

      if edit changes.last() is some(last) and last.pitches == moment.pitches {
        if tick - (rest_start else tick) >= audible_rest { last.reentries += 1 }
      } else {
        changes.push(Change { tick, pitches: moment.pitches })
      }

      rest_start = none
    }

    bar_start += bars[visit].ticks()
  }

  changes + [Change { tick: bar_start, pitches: 0 }]
}

// `times` has when each of the part's first changes was heard, and then when the last of those
// notes ended. Something else is heard at the frame `end`, unless the recording is over. The first
// note came again `reentries` times after a gap.
data Followed { times: List<Time>, reentries: Size, end: Size }

fn follow(recording: Recording, frame_time: Time, start: Size, part: [Change]) -> Followed {
  var times = List<Time>(), at = start, last_fit = start, noise = 0, own: PitchSet = 0
  var reentries: Size = 0
  while at < recording.frames.size and noise <= max_noise {
    if silence.has_note(recording.frames, at) {
      (frame, next) = (recording.frames[at], part[times.size].pitches)
      is_nearer = distance(frame, chroma.of_pitches(next)) < distance(frame, chroma.of_pitches(own))
      if is_note(frame, next) and (own == 0 or is_nearer) {
        own = next
        times.push(recording.times[at])
      } else if times.size == 1 and is_note(frame, own) {
        has_gap = 2 * (recording.times[at] - recording.times[last_fit]) > 3 * frame_time
        reentries += Int(has_gap)
      }

      if is_note(frame, own) { (last_fit, noise) = (at, 0) } else { noise += frame_time }
    }

    at += 1
  }

  Followed { times: times + [recording.times[last_fit]], reentries, end: at }
}

fn is_note(frame: chroma.Chroma, pitches: PitchSet) -> Bool {
  pitches != 0 and fits(frame, chroma.of_pitches(pitches))
}

// The best start is the one from which the most notes are heard. Next, the first note should come
// again after each of its rests. And then the opening should be near its written length, which
// lasts until the first change of pitch after `since`.
fn Followed.rank(self, part: [Change], since: Time) -> (Size, Size, F64) {
  heard = @times.size - 1
  if heard == 0 { return (0, 0, 0.0) }
  end = @times.partition_point(time => time < since).clamp(1, heard)

  // It should go at the tempo of the next four notes. If there are none, a beat takes a second.
  last = min(end + 4, heard)
  micros_per_tick = if last == end {
    1e6 / ticks_per_beat
  } else {
    F64(@times[last] - @times[end]) / F64(part[last].tick - part[end].tick)
  }

  expected = micros_per_tick * F64(part[end].tick - part[0].tick)
  actual = F64(@times[end] - @times[0])
  (heard, min(@reentries, part[0].reentries), min(actual, expected) / max(actual, expected))
}
