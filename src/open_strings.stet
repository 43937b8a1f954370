// Finds what sounds like tuning at the start of a recording: long open strings, and then a silence.
import ./chroma { PitchSet }
import ./recording { Recording, Time }
import ./silence

// C, G, D, A and E.
const strings: PitchSet = 0b0010_1001_0101

// Microseconds. A string is held for two seconds, with a second of silence before the piece. These
// leave room for a slow attack, and for an echo.
const min_hold = 1_500_000
const min_silence = 250_000

// Microseconds. A click or a scrape of the bow is no longer than this.
pub const max_noise = 250_000

// Where the part could begin: in each silence that has only long open strings before it, and late
// enough to leave out their echo.
pub fn silences_after(recording: Recording, frame_time: Time) -> List<Size> {
  var starts = List<Size>(), at: Size = 0, noise = 0

  // The last frame with a note, if a string has been held since the last silence.
  var last_heard: Size? = none
  while at < recording.frames.size and noise <= max_noise {
    if not silence.has_note(recording.frames, at) {
      at += 1
      continue
    }

    if last_heard is some(last) and is_silence_between(recording, frame_time, last, at) {
      starts.push(recording.times.partition_point(time => time < recording.times[at] - min_silence))
      last_heard = none
    }

    if end_of_hold(recording, frame_time, at) is some(end) {
      (at, noise, last_heard) = (end, 0, end - 1)
    } else {
      if last_heard is not none { last_heard = at }
      (at, noise) = (at + 1, noise + frame_time)
    }
  }

  starts
}

// Whether these two frames have room for one.
fn is_silence_between(recording: Recording, frame_time: Time, earlier: Size, later: Size) -> Bool {
  recording.times[later] - recording.times[earlier] - frame_time >= min_silence
}

// If this frame's strongest pitch class is an open string that's held, the frame after its last.
// Each string of a pair is followed by itself, so it doesn't matter which is the louder.
fn end_of_hold(recording: Recording, frame_time: Time, at: Size) -> Size? {
  string = chroma.strongest(recording.frames[at])
  if (strings >> string) & 1 == 0 { return none }

  var first = at, last = at
  while first > 0 and goes_on(recording, frame_time, string, first - 1) { first -= 1 }
  while last + 1 < recording.frames.size and goes_on(recording, frame_time, string, last) {
    last += 1
  }

  if recording.times[last] + frame_time - recording.times[first] >= min_hold {
    last + 1
  } else {
    none
  }
}

// Whether the string sounds in this frame and the next, and none are missing between them.
fn goes_on(recording: Recording, frame_time: Time, string: Size, at: Size) -> Bool {
  recording.frames[at..at + 2].all(frame => frame[string] >= chroma.whole / 5)
    and not is_silence_between(recording, frame_time, at, at + 1)
}
