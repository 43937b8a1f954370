// What an alignment shows about each bar: how well it matches, and how long it took.
//
// A path says little about time within a held note or a rest, where every frame matches every
// moment equally. So time is only read where a new pitch class is heard to begin.
import sorted
import ./chroma { Chroma, PitchSet }
import ./grid { Cell }
import ./recording { Recording, Time }
import ./score { Bar, Ticks }
import ./timeline { ScoreMoment }

// Here a note lasts for as long as the same pitch classes sound, and it's missed if no frame fits
// it. A stray frame has some other note in it. Silence is neither fitting nor stray, so staccato is
// fine.
pub data Tally {
  notes: Size = 0,
  missed_notes: Size = 0,
  fitting_frames: Size = 0,
  stray_frames: Size = 0,
}

// From a bar's first onset to its last, which is the next bar's downbeat if that's heard.
pub data Span { ticks: Ticks, time: Time, frames: Size }

pub data HeardBar { tally: Tally, span: Span? }

// More than a tenth of the notes are missing, or more than a tenth of what sounds is wrong.
pub fn Tally.is_poor(self) -> Bool {
  10 * @missed_notes > @notes or 9 * @stray_frames > @fitting_frames
}

// A stretch of the path that stays in one bar and on the same pitch classes. `onset` is the frame
// in which it's heard to begin, if that's clear.
data Run { start: ScoreMoment, first_frame: Size, tally: Tally, onset: Size? }

// `bars` has the bar for each visit of the route. Returns what was heard at each, or none if the
// path skips it.
pub fn listen(
  recording: Recording,
  bars: [Bar],
  moments: [ScoreMoment],
  path: [Cell],
) -> List<HeardBar?> {
  runs = runs_along(recording.frames, moments, path)

  // The first and the last of these are outside the score, so each bar has two neighbors.
  played = runs.chunks_by(run => run.start.visit)
  tallies = played.map(bar => total(bar))

  var heard: List<HeardBar?> = List.filled(bars.size, none)
  for i in 1..played.size - 1 {
    visit = played[i][0].start.visit else panic("a path left the score and came back")

    // Beside a bar that matches poorly, the bar line may be in the wrong place.
    var onsets = List<(Ticks, Size)>()
    for run in played[i] {
      if run.start.tick == 0 and tallies[i - 1].is_poor() { continue }
      if run.onset is some(frame) { onsets.push((run.start.tick, frame)) }
    }

    if played[i + 1][0].onset is some(frame) and not tallies[i + 1].is_poor() {
      onsets.push((bars[visit].ticks(), frame))
    }

    heard[visit] = HeardBar { tally: tallies[i], span: span_of(onsets, recording.times) }
  }

  heard
}

// Each onset is a tick in the bar and a frame.
fn span_of(onsets: [(Ticks, Size)], times: [Time]) -> Span? {
  [(first_tick, first), .., (last_tick, last)] = onsets else return none
  Span { ticks: last_tick - first_tick, time: times[last] - times[first], frames: last - first }
}

fn total(runs: [Run]) -> Tally {
  Tally {
    notes: runs.sum(run => run.tally.notes),
    missed_notes: runs.sum(run => run.tally.missed_notes),
    fitting_frames: runs.sum(run => run.tally.fitting_frames),
    stray_frames: runs.sum(run => run.tally.stray_frames),
  }
}

fn runs_along(frames: [Chroma], moments: [ScoreMoment], path: [Cell]) -> List<Run> {
  var runs = List<Run>(), ringing: PitchSet = 0, distances = List<u8>(), end = 0
  while end < path.size {
    (start, first_frame) = (moments[path[end].moment], path[end].frame)
    end = end_of_run(moments, path, end)
    own_frames = frames[first_frame..path[end - 1].frame + 1]
    written = chroma.of_pitches(start.pitches)
    limit = if start.pitches == 0 { -1 } else { max_distance(written) }
    measure(own_frames, written, edit distances)

    var tally = Tally {}, onset: Size? = none
    for at, distance in distances {
      if distance <= limit {
        tally.fitting_frames += 1
        ringing = start.pitches  // From here on, the note before is a stray one.
      } else if has_other_note(own_frames[at], start.pitches | ringing) {
        tally.stray_frames += 1
      }
    }

    if start.pitches != 0 {
      (tally.notes, tally.missed_notes) = (1, Int(tally.fitting_frames == 0))
      if first_good_fit(distances, limit) is some(at) and runs.last() is some(before) {
        onset = find_onset(frames, first_frame + at, before, start.pitches)
      }
    }

    runs.push(Run { start, first_frame, tally, onset })
  }

  runs
}

// Where the run ends that has the cell at `first`.
fn end_of_run(moments: [ScoreMoment], path: [Cell], first: Size) -> Size {
  var moment = path[first].moment
  start = moments[moment]
  for at, cell in path[first..] {
    if cell.moment == moment { continue }
    moment = cell.moment
    if moments[moment].pitches != start.pitches or moments[moment].visit != start.visit {
      return first + at
    }
  }

  path.size
}

simd fn measure(frames: [Chroma], written: Chroma, edit distances: List<u8>) {
  distances.clear()
  distances.grow_by(frames.size, 0)
  for at, frame in frames { distances[at] = chroma.distance(frame, written) }
}

// The frame in which the pitches begin, given the one from which they fit. Returns none if it's
// unclear.
fn find_onset(frames: [Chroma], first_fit: Size, before: Run, pitches: PitchSet) -> Size? {
  // Onsets have to stay in order.
  from = max(before.first_frame, before.onset else 0)
  new_pitches = pitches & ~before.start.pitches
  if first_fit <= from or new_pitches == 0 { return none }

  // After a wrong note, this one may have come early.
  if before.tally.missed_notes > 0 { return none }

  // A note may ring on through a short rest, and be played again.
  (frame, written) = (frames[first_fit - 1], chroma.of_pitches(pitches))
  earlier = chroma.of_pitches(before.start.pitches)
  if fits(frame, written) and chroma.distance(frame, written) <= chroma.distance(frame, earlier) {
    return none
  }

  // A soft note begins some frames before it outweighs the echo of a loud one. So go back to where
  // its share was halfway up.
  shares = frames[from..first_fit].map(each => share_of(each, new_pitches))
  var ordered = copy shares
  middle = (shares.size - 1) / 2
  sorted.select_nth(edit ordered, middle, (a, b) => a < b)
  halfway = (ordered[middle] + share_of(frames[first_fit], new_pitches)) / 2
  from + 1 + try shares.find_last_where(share => share <= halfway)
}

fn share_of(frame: Chroma, pitches: PitchSet) -> Int {
  var total = 0
  for class, share in frame { total += Int(share) * Int((pitches >> class) & 1) }
  total
}

// Where the first stretch of fitting frames begins that gets at least halfway to the best fit.
// Noise before a note may just fit by chance.
fn first_good_fit(distances: [u8], limit: Int) -> Size? {
  best = Int(try distances.min())
  if best > limit { return none }

  var first = try distances.find_where(distance => 2 * Int(distance) <= limit + best)
  while first > 0 and distances[first - 1] <= limit { first -= 1 }
  first
}

// A frame fits a sound if it's at least a quarter nearer to it than silence is.
fn max_distance(written: Chroma) -> Int { Int(chroma.distance(chroma.silence, written)) * 3 / 4 }

fn fits(frame: Chroma, written: Chroma) -> Bool {
  chroma.distance(frame, written) <= max_distance(written)
}

const single_notes: List<Chroma> = List.filled_by(12, class => chroma.of_pitches(u16(1) << class))

fn has_other_note(frame: Chroma, expected: PitchSet) -> Bool {
  strongest = frame.find_max_by(share => share) else panic("a frame has twelve shares")
  (expected >> strongest) & 1 == 0 and fits(frame, single_notes[strongest])
}
