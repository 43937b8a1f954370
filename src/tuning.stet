// Finds the tuning at the start of a recording: long open strings, and then a silence.
import ./chroma { PitchSet, distance, fits }
import ./open_strings { max_noise }
import ./recording { Recording, Time }
import ./score { Bar, ticks_per_beat }
import ./silence
import ./timeline { Timeline }

// Each start that's tried may be followed through the whole recording. So they're those that leave
// the tuning, or else the part's opening, no more than this many silences.
const max_tuning_silences = 32
const max_opening_silences = 8

// How many frames at the start are tuning, and not the part. `bars` has the bar of each visit.
pub fn frame_count(recording: Recording, frame_time: Time, bars: [Bar], line: Timeline) -> Size {
  starts = open_strings.silences_after(recording, frame_time)
  latest = starts.last() else return 0

  // The part may be written to begin like tuning, so each start is tried against it. On a tie,
  // the later one counts.
  part = notes_of(bars, line)
  early = starts.first_items(max_tuning_silences)
  tried = [0] + early + starts[early.size..].last_items(max_opening_silences + 1)
  ranked = tried.filter_map(start => {
    follow(recording, frame_time, part, start, latest).map(rank => (rank, start))
  })

  (ranked.max() else panic("the latest start has a rank")).1
}

// A note or a rest of the part, within one bar. Repeated notes count as one. A player who skips a
// repeat after it goes on at `skip_to`.
data Note { pitches: PitchSet, ticks: Int, skip_to: Size? = none }

fn notes_of(bars: [Bar], line: Timeline) -> List<Note> {
  var notes = List<Note>(), bar_starts = List<Size>()
  for in_bar in line.moments.chunks_by(moment => moment.visit) {
    visit = in_bar[0].visit else continue
    bar_starts.push(notes.size)
    runs = in_bar.chunks_by(moment => moment.pitches)
    for at, run in runs {
      end = if runs.get(at + 1) is some(next) { next[0].tick } else { bars[visit].ticks() }
      notes.push(Note { pitches: run[0].pitches, ticks: end - run[0].tick })
    }
  }

  for skip in line.skips {
    left_out = line.moments[skip.from + 1].visit else panic("a skip leaves out a bar")
    reached = line.moments[skip.to].visit.map(visit => bar_starts[visit]) else notes.size
    notes[bar_starts[left_out] - 1].skip_to = reached
  }

  notes
}

// How long some notes are written to last, and how long they were heard to.
data Length { ticks: Int = 0, micros: Int = 0 }

fn Length.plus(self, other: Length) -> Length {
  Length { ticks: @ticks + other.ticks, micros: @micros + other.micros }
}

// The slower of the two tempos, as a share of the faster. If no notes follow, a beat should take a
// second.
fn Length.fit(self, following: Length) -> F64 {
  usual = if following.ticks == 0 {
    Length { ticks: ticks_per_beat, micros: 1_000_000 }
  } else {
    following
  }

  (expected, actual) = (F64(usual.micros) / F64(usual.ticks) * F64(@ticks), F64(@micros))
  min(actual, expected) / max(actual, expected)
}

// One way to hear the recording so far as the part, by taking or skipping each repeat. Its opening
// has its first pitch, and any others that could be tuning.
data Way {
  frame: Size,            // where the last change of pitch was heard
  pitches: PitchSet = 0,  // what it changed to
  next: Size = 0,         // the part's next note
  changes: Size = 0,
  changes_after: Size = 0,  // those that aren't in the opening

  // Of the first pitch: how often it comes again after a rest, how many notes are written for it,
  // played or not, and how many repeats are skipped before it changes.
  rest_ticks: Int = 0,
  written_reentries: Size = 0,
  heard_reentries: Size = 0,
  notes: Size = 0,
  skips: Size = 0,

  // Of the first pitch, the opening's other ones, and the `tempo_changes` that follow.
  first: Length = Length {},
  others: Length = Length {},
  after: Length = Length {},
}

const tempo_changes = 4
const audible_rest = ticks_per_beat / 2

fn Way.lengthen(edit self, ticks: Int = 0, micros: Int = 0) {
  if @changes == 0 or @changes_after > tempo_changes { return }
  edit length = if @changes == 1 { @first } else if @changes_after == 0 { @others } else { @after }
  length.ticks += ticks
  length.micros += micros
}

// Goes past a rest, or a note that has the pitches which it's at.
fn Way.pass(edit self, note: Note) {
  @next += 1
  @lengthen(ticks: note.ticks)
  if @changes != 1 { return }

  if note.pitches == 0 {
    @rest_ticks += note.ticks
  } else {
    @written_reentries += Int(@rest_ticks >= audible_rest)
    @rest_ticks = 0
    @notes += 1
  }
}

fn Way.skipping(self, left_out: [Note]) -> Way {
  var on = Way { ..self, next: @next + left_out.size }
  if @changes == 1 {
    on.notes += left_out.count(note => note.pitches == @pitches)
    on.skips += 1
  }

  on
}

// Follows the part from `start` in every way, one change of pitch at a time. Returns the best rank
// of those that get as far as `latest`, where anything that could be tuning is over.
fn follow(
  recording: Recording,
  frame_time: Time,
  part: [Note],
  start: Size,
  latest: Size,
) -> Rank? {
  var ways: List<Way> = [Way { frame: start }], best: Rank? = none
  while not ways.is_empty() {
    var changed = List<Way>()
    for way in to_next_changes(part, ways) {
      next = part.get(way.next)?.pitches else 0
      held = hear(recording, frame_time, way.frame, way.pitches, next)
      if held.end < latest and is_one_pair(recording, way, held, next) { continue }

      var on = copy way
      on.lengthen(micros: held.micros)
      if on.changes == 1 { on.heard_reentries = held.reentries }

      if held.is_changed {
        on.changes_after += Int(on.changes > 0 and held.end >= latest)
        changed.push(Way { ..on, frame: held.end, pitches: next, changes: on.changes + 1 })
      } else if held.end >= latest {
        rank = on.rank(is_whole: on.next == part.size and held.end == recording.frames.size)
        best = max(best else rank, rank)
      }
    }

    ways = changed
  }

  best
}

// A repeat with no change of pitch sounds the same either way, and so doubles the ways to what
// follows. They only differ in their lengths and rests, and this many are kept.
const max_alike = 16

// Moves each way on to every other pitch that can come next, or to the part's end. Those that take
// a repeat come before those that skip it.
fn to_next_changes(part: [Note], ways: [Way]) -> List<Way> {
  var waiting = ways.reversed(), arrived = List<Way>()
  var seen = Map<(Size, Size, PitchSet), List<Way>>()
  while waiting.pop() is some(way) {
    edit alike = seen.get_or_insert((way.next, way.frame, way.pitches), [])
    if alike.size == max_alike or alike.has(way) { continue }
    alike.push(way)

    if part.get(way.next) is some(note) and (note.pitches == 0 or note.pitches == way.pitches) {
      var on = way
      on.pass(note)
      if note.skip_to is some(next) { waiting.push(on.skipping(part[on.next..next])) }

      waiting.push(on)
    } else {
      arrived.push(way)
    }
  }

  arrived
}

// A pitch lasted for `micros`, and came again `reentries` times after a gap. At the frame `end` it
// changed to the next one, or something else is heard there, or the recording is over.
data Held { micros: Int, reentries: Size, end: Size, is_changed: Bool }

fn hear(
  recording: Recording,
  frame_time: Time,
  start: Size,
  own: PitchSet,
  next: PitchSet,
) -> Held {
  // A note has its first frame to itself.
  var at = start + Int(own != 0), last_fit = start, noise = 0, reentries: Size = 0
  while at < recording.frames.size and noise <= max_noise {
    if silence.has_note(recording.frames, at) {
      frame = recording.frames[at]
      is_nearer = distance(frame, chroma.of_pitches(next)) < distance(frame, chroma.of_pitches(own))
      if is_note(frame, next) and (own == 0 or is_nearer) {
        micros = recording.times[at] - recording.times[start]
        return Held { micros, reentries, end: at, is_changed: true }
      }

      if is_note(frame, own) {
        has_gap = 2 * (recording.times[at] - recording.times[last_fit]) > 3 * frame_time
        (last_fit, noise, reentries) = (at, 0, reentries + Int(has_gap))
      } else {
        noise += frame_time
      }
    }

    at += 1
  }

  micros = recording.times[last_fit] - recording.times[start]
  Held { micros, reentries, end: at, is_changed: false }
}

// Whether what passed for a brief note and the next is really the two of them, held together.
fn is_one_pair(recording: Recording, way: Way, held: Held, next: PitchSet) -> Bool {
  if held.micros > max_noise or way.pitches & next != 0 { return false }
  later = recording.times.partition_point(time => time <= recording.times[held.end] + max_noise) - 1
  [way.frame, later].all(at => {
    is_note(recording.frames[at], way.pitches) and is_note(recording.frames[at], next)
  })
}

fn is_note(frame: chroma.Chroma, pitches: PitchSet) -> Bool {
  pitches != 0 and fits(frame, chroma.of_pitches(pitches))
}

// How well a way fits the recording. The earlier fields count first.
data Rank {
  is_whole: Bool,  // it gets to the end of both the part and the recording
  changes: Size,
  has_every_reentry: Bool,
  reentries: Size,
  length_fit: F64,
}

Rank is Ordered

fn Way.rank(self, is_whole: Bool) -> Rank {
  Rank {
    is_whole,
    changes: @changes,
    has_every_reentry: @heard_reentries >= @written_reentries,
    reentries: min(@heard_reentries, @written_reentries),
    length_fit: @length_fit(is_whole) * if @notes > 1 { skip_discount.powi(@skips) } else { 1.0 },
  }
}

// If the first pitch has several notes, the later ones with a skip may fit as well as all of them
// do without. So the skip has to fit clearly better, or a breath would make the first one tuning.
const skip_discount = 0.8

// It's 1 if the opening goes at the tempo of the notes after it, and so does its first pitch. That
// only counts in a whole way, since tuning may be as even as the part's first notes are.
fn Way.length_fit(self, is_whole: Bool) -> F64 {
  if @changes == 0 { return 0.0 }
  of_opening = @first.plus(@others).fit(@after)
  if not is_whole { return of_opening }

  of_first = @first.fit(@others.plus(@after))
  if @changes_after == 0 { of_first } else { (of_opening + of_first) / 2.0 }
}
