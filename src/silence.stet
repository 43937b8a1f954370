// Finds where no note is heard in a recording, whatever the score has there.
import ./chroma { Chroma, PitchSet }
import ./recording { Recording, Time }

// The longest time without a note, from the frame `first` until the frame `last`. A frame lasts for
// `frame_time` at most, so nothing is heard where frames are missing.
pub fn longest(recording: Recording, frame_time: Time, first: Size, last: Size) -> Time {
  var found = 0, since: Int = recording.times[first]
  for at in first..last {
    if not has_note(recording.frames, at) { continue }
    found = max(found, recording.times[at] - since)
    since = min(recording.times[at] + frame_time, recording.times[at + 1])
  }

  max(found, recording.times[last] - since)
}

// A frame of noise can pass for a soft note or a chord, but two in a row hardly ever pass for the
// same one. So a single frame is only enough if one pitch class has a third of its sound.
pub fn has_note(frames: [Chroma], at: Size) -> Bool {
  if frames[at].any(share => share >= chroma.whole / 3) { return true }
  notes = notes_in(frames[at])
  notes != 0
    and [at - 1, at + 1].any(other => frames.get(other) is some(frame) and notes_in(frame) == notes)
}

fn notes_in(frame: Chroma) -> PitchSet {
  note = u16(1) << chroma.strongest(frame)
  if chroma.fits(frame, chroma.of_pitches(note)) { note } else { chroma.chord_in(frame) }
}
