// What it means for a bar to match its recording, as a definition for claims. A *run* is a stretch
// of the path that stays in one bar and on the same pitch classes. One that isn't a rest is a note.
import ./chroma { Chroma, PitchSet, has_class, silence, unshared }
import ./grid { Cell }
import ./timeline { ScoreMoment }

pub spec data Aligned { frames: List<Chroma>, moments: List<ScoreMoment>, path: List<Cell> }

pub spec data Counts {
  notes: Int = 0,
  missed_notes: Int = 0,
  fitting: Int = 0,
  stray: Int = 0,
  chords: Int = 0,
  others: Int = 0,
}

// At least nine tenths of the bar's notes were heard, at most a tenth of the clear notes in it were
// wrong, and wrong chords cover at most half of it.
pub spec fn Aligned.matches_well(self, visit: Int) -> Bool {
  counts = @counts_in(visit, @path.size)
  10 * (counts.notes - counts.missed_notes) >= 9 * counts.notes
    and 10 * counts.stray <= counts.stray + counts.fitting
    and 2 * counts.chords <= counts.chords + counts.others
}

// A frame fits a note if it's at least a quarter nearer to it than silence is.
pub spec fn is_fit(frame: Chroma, pitches: PitchSet) -> Bool {
  opaque
  written = chroma.of_pitches(pitches)
  pitches != 0 and 4 * unshared(frame, written) <= 3 * unshared(silence, written)
}

// The frame's strongest pitch class isn't one of these, and the frame fits that one by itself.
pub spec fn is_other_note(frame: Chroma, expected: PitchSet) -> Bool {
  opaque
  any class in 0..12 {
    (every other in 0..12 { frame[class] >= frame[other] + Int(other < class) })
      and not has_class(expected, class)
      and is_fit(frame, u16(1) << class)
  }
}

// How many of the first `count` frames of a run have a wrong note. The one that's `ringing` isn't
// wrong until the run's own is heard, and nothing is wrong in a rest's last frame.
pub spec fn strays(frames: [Chroma], count: Int, pitches: PitchSet, ringing: PitchSet) -> Int {
  if count <= 0 or count > frames.size { return 0 }
  frame = frames[count - 1]
  is_heard = fitting(frames[..count - 1], pitches) > 0
  expected = if is_heard { pitches } else { pitches | ringing }
  ends_rest = pitches == 0 and count == frames.size
  strays(frames, count - 1, pitches, ringing)
    + Int(not ends_rest and not is_fit(frame, pitches) and is_other_note(frame, expected))
}

pub spec fn fitting(frames: [Chroma], pitches: PitchSet) -> Int {
  frames.count(frame => is_fit(frame, pitches))
}

// Says of each frame whether it's a chord that has little of the run's own note, or the one that's
// `ringing`.
pub spec fn wrong_chords(frames: [Chroma], pitches: PitchSet, ringing: PitchSet) -> [Bool] {
  frames.map(
    frame => not is_fit(frame, pitches) and chroma.is_other_chord(frame, pitches | ringing)
  )
}

// A note that goes on from the `earlier` run, over a bar line, isn't missed if it was heard there.
pub spec fn run_counts(
  frames: [Chroma],
  pitches: PitchSet,
  earlier: PitchSet,
  ringing: PitchSet,
) -> Counts {
  is_heard = fitting(frames, pitches) > 0 or (earlier == pitches and ringing == pitches)
  chords = wrong_chords(frames, pitches, ringing).count(is_chord => is_chord)
  Counts {
    notes: Int(pitches != 0),
    missed_notes: Int(pitches != 0 and not is_heard),
    fitting: fitting(frames, pitches),
    stray: strays(frames, frames.size, pitches, ringing),
    chords,
    others: frames.size - chords,
  }
}

pub spec fn Aligned.moment(self, at: Int) -> ScoreMoment {
  (if @path.get(at) is some(cell) { @moments.get(cell.moment) } else { none })
    else ScoreMoment { visit: none, tick: 0, pitches: 0 }
}

pub spec fn Aligned.begins_run(self, at: Int) -> Bool {
  (own, before) = (@moment(at), @moment(at - 1))
  at == 0 or at >= @path.size or own.visit != before.visit or own.pitches != before.pitches
}

// Where the run ends that has the cell at this position.
pub spec fn Aligned.run_end(self, at: Int) -> Int {
  decreases max(@path.size - at, 0)

  if @begins_run(at + 1) { at + 1 } else { @run_end(at + 1) }
}

// The frames of the run that begins at this position.
pub spec fn Aligned.run_frames(self, at: Int) -> [Chroma] {
  (some(first), some(last)) = (@path.get(at), @path.get(@run_end(at) - 1)) else return []
  @frames.slice(first.frame, last.frame + 1) else []
}

// The last note to have been heard in the runs that begin before `end`.
pub spec fn Aligned.ringing(self, end: Int) -> PitchSet {
  opaque
  if end <= 0 { return 0 }
  pitches = @moment(end - 1).pitches
  is_heard = @begins_run(end - 1) and fitting(@run_frames(end - 1), pitches) > 0
  if is_heard { pitches } else { @ringing(end - 1) }
}

// Of the run that begins at this position.
pub spec fn Aligned.counts_of(self, at: Int) -> Counts {
  run_counts(@run_frames(at), @moment(at).pitches, @moment(at - 1).pitches, @ringing(at))
}

// How many frames of wrong chords that run begins with, and ends with, unless it's a missed note.
pub spec fn Aligned.chords_at_ends(self, at: Int) -> (Int, Int) {
  if @counts_of(at).missed_notes > 0 { return (0, 0) }
  chords = wrong_chords(@run_frames(at), @moment(at).pitches, @ringing(at))
  (
    chords.find(false) else chords.size,
    chords.size - 1 - (chords.find_last_where(is_chord => not is_chord) else -1),
  )
}

// Those that end the last run to begin before `end`.
pub spec fn Aligned.trailing_chords(self, end: Int) -> Int {
  opaque
  if end <= 0 { return 0 }
  if @begins_run(end - 1) { @chords_at_ends(end - 1).1 } else { @trailing_chords(end - 1) }
}

// What a run of the visit `own` adds to `visit`, if it comes after one of the visit `left`. Wrong
// chords on either side of a bar line also count on the other side.
pub spec fn added(
  visit: Int,
  left: Size?,
  own: Size?,
  run: Counts,
  trailing: Int,
  leading: Int,
) -> Counts {
  (is_own, is_left) = (own is some(each) and each == visit, left is some(other) and other == visit)
  if is_own and is_left { return run }
  if is_own { return run.plus(Counts { chords: trailing }) }
  Counts { chords: if is_left { leading } else { 0 } }
}

// This visit's sums over the runs that begin before `end`.
pub spec fn Aligned.counts_in(self, visit: Int, end: Int) -> Counts {
  opaque
  if end <= 0 { return Counts {} }
  (so_far, at) = (@counts_in(visit, end - 1), end - 1)
  if not @begins_run(at) { return so_far }
  (left, own) = (@moment(at - 1).visit, @moment(at).visit)
  so_far.plus(added(visit, left, own, @counts_of(at), @trailing_chords(at), @chords_at_ends(at).0))
}

pub spec fn Counts.plus(self, more: Counts) -> Counts {
  Counts {
    notes: @notes + more.notes,
    missed_notes: @missed_notes + more.missed_notes,
    fitting: @fitting + more.fitting,
    stray: @stray + more.stray,
    chords: @chords + more.chords,
    others: @others + more.others,
  }
}

// Only a run's first cell adds anything.
pub proof fn within_a_run(aligned: Aligned, start: Int, end: Int) {
  require 0 <= start < end, every at in start + 1..end { not aligned.begins_run(at) }
  decreases end
  claim aligned.ringing(end) == aligned.ringing(start + 1)
  claim aligned.trailing_chords(end) == aligned.trailing_chords(start + 1)
  claim every visit: Size {
    aligned.counts_in(visit, end) == aligned.counts_in(visit, start + 1)
  }

  if end == start + 1 { return }
  within_a_run(aligned, start, end - 1)
}
