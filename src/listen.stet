// What an alignment shows about each bar: how well it matches, and how long it took.
//
// A path says little about time within a held note or a rest, where every frame matches every
// moment equally. So time is only read where a new pitch class is heard to begin.
import ./chroma { Chroma, PitchSet }
import ./grid { Cell }
import ./recording { Recording, Time }
import ./score { Bar, Ticks }
import ./timeline { ScoreMoment }

// Here a note lasts for as long as the same pitch classes sound, and it's missed if no frame fits
// it. A stray frame has some other note in it. Silence is neither fitting nor stray, so staccato is
// fine.
pub data Tally {
  notes: Size = 0,
  missed_notes: Size = 0,
  fitting_frames: Size = 0,
  stray_frames: Size = 0,
}

// From a bar's first onset to its last, which is the next bar's downbeat if that's heard.
pub data Span { ticks: Ticks, time: Time, frames: Size }

pub data HeardBar { tally: Tally, span: Span? }

// More than a quarter of the notes are missing, or more than a quarter of what sounds is wrong.
pub fn Tally.is_poor(self) -> Bool {
  4 * @missed_notes > @notes or 3 * @stray_frames > @fitting_frames
}

// A stretch of the path that stays in one bar and on the same pitch classes. `onset` is the frame
// in which it's heard to begin, if that's clear.
data Run { start: ScoreMoment, tally: Tally, onset: Size? }

// `bars` has the bar for each visit of the route. Returns what was heard at each, or none if the
// path skips it.
pub fn listen(
  recording: Recording,
  bars: [Bar],
  moments: [ScoreMoment],
  path: [Cell],
) -> List<HeardBar?> {
  runs = runs_along(recording.frames, moments, path)

  // The first and the last of these are outside the score, so each bar has two neighbors.
  played = runs.chunks_by(run => run.start.visit)
  tallies = played.map(bar => total(bar))

  var heard: List<HeardBar?> = List.filled(bars.size, none)
  for i in 1..played.size - 1 {
    visit = played[i][0].start.visit else panic("a path left the score and came back")

    // Beside a bar that matches poorly, the bar line may be in the wrong place.
    var onsets = List<(Ticks, Size)>()
    for run in played[i] {
      if run.start.tick == 0 and tallies[i - 1].is_poor() { continue }
      if run.onset is some(frame) { onsets.push((run.start.tick, frame)) }
    }

    if played[i + 1][0].onset is some(frame) and not tallies[i + 1].is_poor() {
      onsets.push((bars[visit].ticks(), frame))
    }

    heard[visit] = HeardBar { tally: tallies[i], span: span_of(onsets, recording.times) }
  }

  heard
}

// Each onset is a tick in the bar and a frame.
fn span_of(onsets: [(Ticks, Size)], times: [Time]) -> Span? {
  [(first_tick, first), .., (last_tick, last)] = onsets else return none
  Span { ticks: last_tick - first_tick, time: times[last] - times[first], frames: last - first }
}

fn total(runs: [Run]) -> Tally {
  Tally {
    notes: runs.sum(run => run.tally.notes),
    missed_notes: runs.sum(run => run.tally.missed_notes),
    fitting_frames: runs.sum(run => run.tally.fitting_frames),
    stray_frames: runs.sum(run => run.tally.stray_frames),
  }
}

fn runs_along(frames: [Chroma], moments: [ScoreMoment], path: [Cell]) -> List<Run> {
  var runs = List<Run>(), ringing: PitchSet = 0
  for cells in path.chunks_by(cell => (moments[cell.moment].visit, moments[cell.moment].pitches)) {
    start = moments[cells[0].moment]
    first_frame = cells[0].frame
    own_frames = frames[first_frame..cells[cells.size - 1].frame + 1]
    written = chroma.of_pitches(start.pitches)

    var tally = Tally {}, onset: Size? = none
    for i, frame in own_frames {
      if start.pitches != 0 and fits(frame, written) {
        tally.fitting_frames += 1
        onset = onset else first_frame + i
      } else if has_other_note(frame, start.pitches | ringing) {
        tally.stray_frames += 1
      }
    }

    if start.pitches != 0 {
      (tally.notes, tally.missed_notes) = (1, Int(onset is none))
      ringing = start.pitches
    }

    is_clear = onset is some(frame)
      and runs.last() is some(before)
      and is_clear_onset(frames, frame, before, start.pitches)
    runs.push(Run { start, tally, onset: if is_clear { onset } else { none } })
  }

  runs
}

// A pitch class has to be new, and the frame before mustn't be the same sound. That happens if a
// note rings on through a short rest and is played again, or if the note before it was wrong.
fn is_clear_onset(frames: [Chroma], onset: Size, before: Run, pitches: PitchSet) -> Bool {
  if onset == 0 or before.tally.missed_notes > 0 { return false }
  if pitches & ~before.start.pitches == 0 { return false }

  (frame, written) = (frames[onset - 1], chroma.of_pitches(pitches))
  not fits(frame, written)
    or chroma.distance(frame, chroma.of_pitches(before.start.pitches))
      < chroma.distance(frame, written)
}

// The frame is at least a quarter nearer to the sound than silence is.
fn fits(frame: Chroma, written: Chroma) -> Bool {
  4 * Int(chroma.distance(frame, written)) <= 3 * Int(chroma.distance(chroma.silence, written))
}

const single_notes: List<Chroma> = List.filled_by(12, class => chroma.of_pitches(u16(1) << class))

fn has_other_note(frame: Chroma, expected: PitchSet) -> Bool {
  strongest = frame.find_max_by(share => share) else panic("a frame has twelve shares")
  (expected >> strongest) & 1 == 0 and fits(frame, single_notes[strongest])
}
