// Chooses where the part begins in a recording. What comes before that start is tuning.
//
// A part may be written to begin like tuning, so the sound alone doesn't settle it:
// 1. The possible starts are the first frame, and each silence that has only long open strings
//    before it (open_strings.stet).
// 2. From each, the recording is followed through the part, with each repeat taken and skipped
//    (ways.stet, which says what a way and its opening are).
// 3. The start whose way has the highest `Rank` is chosen.
import ./open_strings
import ./recording { Recording, Time }
import ./score { Bar, ticks_per_beat }
import ./timeline { Timeline }
import ./ways { FirstPitch, Length, Reading }

// Each field only counts if those above it are equal.
data Rank {
  // The notes: it gets to the end of both the part and the recording, or else has more pitches.
  is_whole: Bool,
  pitch_count: Size,

  // The rests: its first pitch is heard to come again after each, or else after more of them.
  has_every_reentry: Bool,
  reentries: Size,

  // The lengths: its opening is nearer to the player's tempo, and needs fewer skips to be.
  length_fit: F64,

  // With nothing else to go by, it's tuning.
  start: Size,
}

Rank is Ordered

// How many frames at the start are tuning, and not the part. `bars` has the bar of each visit.
pub fn frame_count(recording: Recording, frame_time: Time, bars: [Bar], line: Timeline) -> Size {
  silences = open_strings.silences_after(recording, frame_time)
  latest = silences.last() else return 0

  part = ways.steps_of(bars, line)
  var best: Rank? = none
  for start in starts_to_try(silences) {
    ways.follow(recording, frame_time, part, start, latest, (reading, is_whole) => {
      own = rank(start, reading, is_whole)
      best = max(best else own, own)
    })
  }

  best?.start else panic("the latest start has a rank")
}

// Each start that's tried may be followed through the whole recording. So they're those that leave
// the tuning, or else the part's opening, no more than this many silences.
const max_tuning_silences = 32
const max_opening_silences = 8

fn starts_to_try(silences: [Size]) -> List<Size> {
  early = silences.first_items(max_tuning_silences)
  [0] + early + silences[early.size..].last_items(max_opening_silences + 1)
}

fn rank(start: Size, reading: Reading, is_whole: Bool) -> Rank {
  first = reading.first_pitch
  Rank {
    is_whole,
    pitch_count: reading.pitch_count,
    has_every_reentry: first.heard_reentries >= first.written_reentries,
    reentries: min(first.heard_reentries, first.written_reentries),
    length_fit: evenness(reading, is_whole) * skip_discount.powi(doubtful_skips(first)),
    start,
  }
}

// From 0 to 1. Two things should each go at the tempo of what comes after them: the opening, and
// its first pitch. This is the mean of those that can tell tuning from playing.
fn evenness(reading: Reading, is_whole: Bool) -> F64 {
  Reading { first_pitch, rest_of_opening, after_opening, .. } = reading
  of_opening = likeness(first_pitch.length.plus(rest_of_opening), after_opening)
  of_first_pitch = likeness(first_pitch.length, rest_of_opening.plus(after_opening))
  match (is_whole, after_opening.ticks > 0) {
    (true, true) => (of_opening + of_first_pitch) / 2.0
    (true, false) => of_first_pitch  // The whole part is its opening.
    (false, _) => of_opening  // It may be only tuning, whose strings are as even as any notes.
  }
}

// With no other notes to go by, a beat should take a second.
const default_tempo = Length { ticks: ticks_per_beat, micros: 1_000_000 }

// The slower of the two tempos, as a share of the faster. It's 0 if `own` has no notes.
fn likeness(own: Length, later: Length) -> F64 {
  if own.ticks == 0 { return 0.0 }
  usual = if later.ticks == 0 { default_tempo } else { later }
  (expected, actual) = (F64(usual.micros) / F64(usual.ticks) * F64(own.ticks), F64(own.micros))
  min(actual, expected) / max(actual, expected)
}

// If the first pitch has several notes, the later ones with a skip may be as even as all of them
// are without. So each such skip has to fit clearly better, or a breath would make the first note
// tuning.
const skip_discount = 0.8

fn doubtful_skips(first: FirstPitch) -> Size {
  if first.notes > 1 { first.skips } else { 0 }
}
