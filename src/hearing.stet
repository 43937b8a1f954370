// What an alignment shows about each bar: how well it matches, and how long it took.
//
// A path says little about time within a held note or a rest, where every frame matches every
// moment equally. So time is only read where a new pitch class is heard to begin.
import sorted
import ./chroma { Chroma, PitchSet, fits, max_distance, share_of }
import ./grid { Cell }
import ./matching { Aligned, Counts, fitting, is_fit, is_other_note, run_counts, strays }
import ./recording { Recording, Time }
import ./score { Bar, Ticks }
import ./silence
import ./timeline { ScoreMoment }
import ./timing { Change, Span }

// Microseconds. The gap between two detached notes is seldom this long.
const min_break = 500_000

// Here a note lasts for as long as the same pitch classes sound, and it's missed if no frame fits
// it. A stray frame has some other note in it. Silence is neither fitting nor stray, so staccato is
// fine. Apart from that, each frame is either a wrong chord or one of the `other_frames`.
pub data Tally {
  notes: Size = 0,
  missed_notes: Size = 0,
  fitting_frames: Size = 0,
  stray_frames: Size = 0,
  chord_frames: Size = 0,
  other_frames: Size = 0,
}

pub spec fn Tally.counts(self) -> Counts {
  Counts {
    notes: @notes,
    missed_notes: @missed_notes,
    fitting: @fitting_frames,
    stray: @stray_frames,
    chords: @chord_frames,
    others: @other_frames,
  }
}

fn Tally.plus(self, more: Tally) -> Tally {
  Tally {
    notes: @notes + more.notes,
    missed_notes: @missed_notes + more.missed_notes,
    fitting_frames: @fitting_frames + more.fitting_frames,
    stray_frames: @stray_frames + more.stray_frames,
    chord_frames: @chord_frames + more.chord_frames,
    other_frames: @other_frames + more.other_frames,
  }
}

// The span ends at the next bar's downbeat, if that's heard.
pub data HeardBar { tally: Tally, span: Span? }

// More than a tenth of the notes are missing, or more than a tenth of the clear notes are wrong, or
// wrong chords cover more than half.
pub fn Tally.is_poor(self) -> Bool {
  10 * @missed_notes > @notes
    or 9 * @stray_frames > @fitting_frames
    or @chord_frames > @other_frames
}

// A stretch of the path that stays in one bar and on the same pitch classes. `onset` is the frame
// in which it's heard to begin, if that's clear.
data Run { start: ScoreMoment, first_frame: Size, tally: Tally, onset: Size? }

// `bars` has the bar for each visit of the route. Returns what was heard at each, or none if the
// path skips it.
pub fn hear_bars(
  recording: Recording,
  bars: [Bar],
  moments: [ScoreMoment],
  path: [Cell],
  frame_time: Time,
) -> List<HeardBar?> {
  spec aligned = Aligned { frames: recording.frames, moments, path }
  proved require aligned.moment(0).visit is none and aligned.moment(path.size - 1).visit is none
  claim result.size == bars.size and every visit, each in result {
    if each is some(bar) { bar.tally.counts() == aligned.counts_in(visit, path.size) }
  }

  // Only a visit that the path has no cell in goes unheard.
  claim every at in 0..path.size {
    if aligned.moment(at).visit is some(visit) { result.get(visit) is some(some(_)) }
  }

  var tallies = List.filled(bars.size, Tally {})
  runs = runs_along(recording.frames, recording.times, moments, path, edit tallies)

  // The first and the last of these are outside the score, so each bar has two neighbors.
  played = runs.chunks_by(run => run.start.visit)
  prove every run in runs {
    any bar in played { bar[0].start.visit == run.start.visit }
  }

  proof last_chunk(runs)

  is_poor = played.map(bar => {
    if bar[0].start.visit is some(visit) { tallies[visit].is_poor() } else { total(bar).is_poor() }
  })

  var heard: List<HeardBar?> = List.filled(bars.size, none)
  for i in 1..played.size - 1 {
    // Each bar is handed the tally that `runs_along` proved right.
    invariant heard.size == bars.size and every visit, each in heard {
      if each is some(bar) { bar.tally == tallies[visit] }
    }

    invariant every done in 1..i {
      played[done][0].start.visit is some(visit) and heard.get(visit) is some(some(_))
    }

    visit = played[i][0].start.visit else panic("a path left the score and came back")

    // Beside a bar that matches poorly, the bar line may be in the wrong place.
    var onsets = List<(Ticks, Size)>()
    for run in played[i] {
      if run.start.tick == 0 and is_poor[i - 1] { continue }
      if run.onset is some(frame) { onsets.push((run.start.tick, frame)) }
    }

    if played[i + 1][0].onset is some(frame) and not is_poor[i + 1] {
      onsets.push((bars[visit].ticks(), frame))
    }

    heard[visit] = HeardBar { tally: tallies[visit], span: span_of(onsets, recording, frame_time) }
  }

  heard
}

proof fn last_chunk(runs: [Run]) {
  decreases runs.size

  spec played = runs.chunks_by(run => run.start.visit)
  claim if runs.size > 0 {
    played[played.size - 1][0].start.visit == runs[runs.size - 1].start.visit
  }

  if runs.size > 0 { last_chunk(runs[played[0].size..]) }
}

// Each onset is a tick in the bar and a frame.
fn span_of(onsets: [(Ticks, Size)], recording: Recording, frame_time: Time) -> Span? {
  [(_, first), .., (_, last)] = onsets else return none
  Span {
    changes: onsets.map(((tick, frame)) => Change { tick, time: recording.times[frame] }),
    frames: last - first,
    silence: silence.longest(recording, frame_time, first, last),
  }
}

fn total(runs: [Run]) -> Tally {
  var sum = Tally {}
  for run in runs { sum = sum.plus(run.tally) }
  sum
}

// The runs are in the visits that the path is in, up to `end`.
spec fn have_visits(runs: [Run], aligned: Aligned, end: Int) -> Bool {
  if runs.size == 0 { return end == 0 }
  runs[0].start.visit == aligned.moment(0).visit
    and runs[runs.size - 1].start.visit == aligned.moment(end - 1).visit
    and every at in 0..end {
      any run in runs { run.start.visit == aligned.moment(at).visit }
    }
}

// Also adds each run to its visit's tally.
fn runs_along(
  frames: [Chroma],
  times: [Time],
  moments: [ScoreMoment],
  path: [Cell],
  edit tallies: [Tally],
) -> List<Run> {
  spec aligned = Aligned { frames, moments, path }
  proved require every tally in tallies { tally == Tally {} }
  claim every visit, tally in tallies { tally.counts() == aligned.counts_in(visit, path.size) }

  claim have_visits(result, aligned, path.size)

  var runs = List<Run>(), ringing: PitchSet = 0, distances = List<u8>(), end: Size = 0
  var trailing: Size = 0

  while end < path.size {
    invariant end <= path.size and aligned.begins_run(end) and ringing == aligned.ringing(end)
    invariant trailing == aligned.trailing_chords(end)
    invariant every visit, tally in tallies { tally.counts() == aligned.counts_in(visit, end) }

    invariant have_visits(runs, aligned, end)

    spec first = end
    (start, first_frame) = (moments[path[end].moment], path[end].frame)
    earlier: PitchSet = if end > 0 { moments[path[end - 1].moment].pitches } else { 0 }
    end = end_of_run(moments, path, end, proof_only(frames))
    own_frames = frames[first_frame..path[end - 1].frame + 1]
    written = chroma.of_pitches(start.pitches)
    limit = if start.pitches == 0 { -1 } else { max_distance(written) }
    measure(own_frames, written, edit distances)

    prove every at in first..end { aligned.moment(at).visit == start.visit }
    chords = wrong_chords(own_frames, distances, limit, start.pitches, ringing)
    tally = tally_run(own_frames, distances, limit, chords, start.pitches, earlier, ringing)
    prove own_frames == aligned.run_frames(first) and start == aligned.moment(first)
    (leading, at_end) = chords_at_ends(chords, tally)
    prove (leading, at_end) == aligned.chords_at_ends(first)
    left = runs.last()?.start.visit
    add_run(edit tallies, left, start.visit, tally, trailing, leading)
    prove every visit in 0..tallies.size {
      aligned.counts_in(visit, first + 1) == tallies[visit].counts()
    }

    proof matching.within_a_run(aligned, first, end)
    if tally.fitting_frames > 0 { ringing = start.pitches }
    trailing = at_end

    var onset: Size? = none
    if first_good_fit(distances, limit) is some(at) and not runs.is_empty() {
      before = runs[heard_before(runs, start.visit, first_frame, times)]

      // A short rest may have been given this note's first frame.
      is_late =
        earlier == 0 and first_frame + at > 0 and fits(frames[first_frame + at - 1], written)
      so_far = frames[..first_frame + own_frames.size]
      onset = find_onset(so_far, first_frame + at - Int(is_late), before, start.pitches)
    }

    runs.push(Run { start, first_frame, tally, onset })
  }

  runs
}

// Adds a run of the visit `own`, which comes after one of the visit `left`. The path can't place a
// bar line among wrong chords, so those that lead up to one, or on from it, count in both bars.
fn add_run(
  edit tallies: [Tally],
  left: Size?,
  own: Size?,
  run: Tally,
  trailing: Size,
  leading: Size,
) {
  claim every visit, tally in tallies {
    tally.counts() == (old tallies)[visit].counts()
      .plus(matching.added(visit, left, own, run.counts(), trailing, leading))
  }

  if own is some(visit) { tallies[visit] = tallies[visit].plus(run) }
  if own == left { return }
  if own is some(visit) { tallies[visit].chord_frames += trailing }
  if left is some(visit) { tallies[visit].chord_frames += leading }
}

// Says of each frame whether it's a wrong chord.
fn wrong_chords(
  frames: [Chroma],
  distances: [u8],
  limit: Int,
  pitches: PitchSet,
  ringing: PitchSet,
) -> List<Bool> {
  proved require distances.size == frames.size
  proved require every i, frame in frames { (distances[i] <= limit) == is_fit(frame, pitches) }
  claim result == matching.wrong_chords(frames, pitches, ringing)

  List.filled_by(frames.size, at => {
    distances[at] > limit and chroma.is_other_chord(frames[at], pitches | ringing)
  })
}

// How many frames of wrong chords a run begins with, and ends with. Those of a missed note are all
// its own.
fn chords_at_ends(chords: [Bool], tally: Tally) -> (Size, Size) {
  if tally.missed_notes > 0 { return (0, 0) }
  first = chords.find(false) else chords.size
  last = chords.find_last_where(is_chord => not is_chord) else -1
  (first, chords.size - 1 - last)
}

// A frame fits if its distance is within the limit. `earlier` is what's written in the run before,
// and `ringing` is the last note that was heard.
fn tally_run(
  frames: [Chroma],
  distances: [u8],
  limit: Int,
  chords: [Bool],
  pitches: PitchSet,
  earlier: PitchSet,
  ringing: PitchSet,
) -> Tally {
  proved require distances.size == frames.size
  proved require every i, frame in frames { (distances[i] <= limit) == is_fit(frame, pitches) }
  proved require chords == matching.wrong_chords(frames, pitches, ringing)
  claim result.counts() == run_counts(frames, pitches, earlier, ringing)

  var tally = Tally { notes: Int(pitches != 0) }, expected = pitches | ringing
  for at, distance in distances {
    invariant tally.notes == Int(pitches != 0)
      and tally.fitting_frames == fitting(frames[..at], pitches)
    invariant expected == if tally.fitting_frames > 0 { pitches } else { pitches | ringing }

    if distance <= limit {
      tally.fitting_frames += 1
      expected = pitches  // From here on, the note before is a stray one.
    } else if has_other_note(frames[at], expected) {
      // Even a rest that's too short to hear gets a frame, which may be the next note's.
      if pitches != 0 or at < frames.size - 1 { tally.stray_frames += 1 }
    }
  }

  // The path can't place a bar line among repeated notes, and may leave this side only silence.
  was_heard = earlier == pitches and ringing == pitches
  tally.missed_notes = Int(pitches != 0 and tally.fitting_frames == 0 and not was_heard)
  tally.chord_frames = chords.count(is_chord => is_chord)
  tally.other_frames = frames.size - tally.chord_frames
  tally
}

// Where the run ends that has the cell at `first`.
fn end_of_run(
  moments: [ScoreMoment],
  path: [Cell],
  first: Size,
  frames: ProofOnly<List<Chroma>>,
) -> Size {
  spec aligned = Aligned { frames, moments, path }
  claim first < result <= path.size
    and result == aligned.run_end(first)
    and aligned.begins_run(result)
  claim every at in first + 1..result { not aligned.begins_run(at) }

  var moment = path[first].moment
  start = moments[moment]
  for at in first + 1..path.size {
    invariant moment == path[at - 1].moment and aligned.run_end(at - 1) == aligned.run_end(first)
    invariant aligned.moment(at - 1).visit == start.visit
      and aligned.moment(at - 1).pitches == start.pitches

    if path[at].moment == moment { continue }
    moment = path[at].moment
    if moments[moment].pitches != start.pitches or moments[moment].visit != start.visit {
      return at
    }
  }

  path.size
}

simd fn measure(frames: [Chroma], written: Chroma, edit distances: List<u8>) {
  claim distances.size == frames.size
  claim every i, frame in frames { distances[i] == chroma.unshared(frame, written) }

  distances.clear()
  distances.grow_by(frames.size, 0)
  for at, frame in frames { distances[at] = chroma.distance(frame, written) }
}

// The position of the run that a note has to differ from, to be heard to begin. That's the note
// before it, even across a rest: the gaps between repeated notes all sound alike, and the path may
// have put the rest in any of them. Only a whole bar of rest, with a long silence, is unmistakable.
fn heard_before(runs: [Run], visit: Size?, first_frame: Size, times: [Time]) -> Size {
  note = runs.find_last_where(run => run.start.pitches != 0) else return 0
  rests = runs[note + 1..]
  is_break = rests.any(rest => rest.start.tick == 0 and rest.start.visit != visit)
    and times[first_frame] - times[rests[0].first_frame] >= min_break
  if is_break { note + 1 } else { note }
}

// The frame in which the pitches begin, given the one from which they fit. Returns none if it's
// unclear. `frames` end with their run.
fn find_onset(frames: [Chroma], first_fit: Size, before: Run, pitches: PitchSet) -> Size? {
  // Onsets stay in order, so that no bar is timed backward.
  claim if result is some(frame) {
    before.first_frame < frame < frames.size and (before.onset else 0) < frame
  }

  from = max(before.first_frame, before.onset else 0)
  new_pitches = pitches & ~before.start.pitches
  if first_fit <= from or new_pitches == 0 { return none }

  // After a wrong note, this one may have come early.
  if before.tally.missed_notes > 0 { return none }

  // If the frame before is already nearer to this note, it's unclear where the path should have
  // changed.
  (written, earlier) = (chroma.of_pitches(pitches), chroma.of_pitches(before.start.pitches))
  if is_nearer(frames[first_fit - 1], written, earlier) { return none }

  // After a silence, a chord may seem to begin with just the notes that it keeps from before. But
  // it's the others that change the pitch.
  var entry = first_fit
  in_silence = share_of(chroma.silence, new_pitches)
  if new_pitches != pitches {
    unplayed = max(in_silence, share_of(earlier, new_pitches))
    entry += frames[first_fit..].find_where(frame => {
      share_of(frame, new_pitches) > unplayed and is_nearer(frame, written, earlier)
    }) else 0

    if share_of(frames[entry], new_pitches) <= unplayed { return none }
  }

  // A soft note begins some frames before it outweighs the echo of a loud one. So go back to where
  // its share was halfway up, but never through a silence, which has a little of every pitch class.
  shares = frames[from..entry].map(each => share_of(each, new_pitches))
  var ordered = copy shares
  middle = (shares.size - 1) / 2
  sorted.select_nth(edit ordered, middle, (a, b) => a < b)
  halfway = (ordered[middle] + share_of(frames[entry], new_pitches)) / 2
  from + 1 + try shares.find_last_where(share => share <= max(halfway, in_silence))
}

// Whether the frame fits what's written, and does so at least as well as the earlier sound.
fn is_nearer(frame: Chroma, written: Chroma, earlier: Chroma) -> Bool {
  fits(frame, written) and chroma.distance(frame, written) <= chroma.distance(frame, earlier)
}

// Where the first stretch of fitting frames begins that gets at least halfway to the best fit.
// Noise before a note may just fit by chance.
fn first_good_fit(distances: [u8], limit: Int) -> Size? {
  best = Int(try distances.min())
  if best > limit { return none }

  var first = try distances.find_where(distance => 2 * Int(distance) <= limit + best)
  while first > 0 and distances[first - 1] <= limit { first -= 1 }
  first
}

fn has_other_note(frame: Chroma, expected: PitchSet) -> Bool {
  claim result == is_other_note(frame, expected)

  strongest = chroma.strongest(frame)
  (expected >> strongest) & 1 == 0 and fits(frame, chroma.of_pitches(u16(1) << strongest))
}
