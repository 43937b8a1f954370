// Follows a recording through a part, one change of pitch at a time, for tuning.stet to tell where
// the part begins. Each choice of repeats to take or skip is a *way*.
//
// A way's *opening* is its first pitch, and any others that begin where tuning could still be.
import ./chroma { PitchSet, distance, fits }
import ./open_strings { max_noise }
import ./recording { Recording, Time }
import ./score { Bar, ticks_per_beat }
import ./silence
import ./timeline { Timeline }

// This many pitches after the opening show the player's tempo.
const tempo_pitches = 4

// In ticks. A shorter rest may not be heard.
const audible_rest = ticks_per_beat / 2

// A repeat with no change of pitch sounds the same either way, and so doubles the ways to what
// follows. They only differ in their lengths and rests, and this many are kept.
const max_alike = 16

// A note or a rest of the part, within one bar. Repeated notes count as one. A player who skips a
// repeat after it goes on at `skip_to`.
pub data Step { pitches: PitchSet, ticks: Int, skip_to: Size? = none }

// `bars` has the bar of each visit.
pub fn steps_of(bars: [Bar], line: Timeline) -> List<Step> {
  var steps = List<Step>(), bar_starts = List<Size>()
  for in_bar in line.moments.chunks_by(moment => moment.visit) {
    visit = in_bar[0].visit else continue
    bar_starts.push(steps.size)
    runs = in_bar.chunks_by(moment => moment.pitches)
    for at, run in runs {
      end = if runs.get(at + 1) is some(next) { next[0].tick } else { bars[visit].ticks() }
      steps.push(Step { pitches: run[0].pitches, ticks: end - run[0].tick })
    }
  }

  for skip in line.skips {
    left_out = line.moments[skip.from + 1].visit else panic("a skip leaves out a bar")
    reached = line.moments[skip.to].visit.map(visit => bar_starts[visit]) else steps.size
    steps[bar_starts[left_out] - 1].skip_to = reached
  }

  steps
}

// How long some notes are written to last, and how long they were heard to.
pub data Length { ticks: Int = 0, micros: Int = 0 }

pub fn Length.plus(self, other: Length) -> Length {
  Length { ticks: @ticks + other.ticks, micros: @micros + other.micros }
}

// All that comes before the first change to another pitch. A *reentry* is the same pitch again,
// after a rest.
pub data FirstPitch {
  length: Length = Length {},
  notes: Size = 0,      // that are written for it, played or not
  skips: Size = 0,      // the repeats that are skipped in it
  rest_ticks: Int = 0,  // since its last note
  written_reentries: Size = 0,
  heard_reentries: Size = 0,
}

// What one way has made of the recording.
pub data Reading {
  pitch_count: Size = 0,  // how many pitches were heard as written, one after another
  first_pitch: FirstPitch = FirstPitch {},
  rest_of_opening: Length = Length {},
  after_opening: Length = Length {},  // of the next `tempo_pitches`
}

// The recording changed to `pitches` at `frame`, and the part's step `next` is still to come.
data Place { frame: Size, pitches: PitchSet = 0, next: Size = 0 }

type Stage =
  | before_first_pitch
  | on_first_pitch
  | in_opening
  | after_opening(Size)  // with how many pitches have begun since

data Way { place: Place, stage: Stage = :before_first_pitch, reading: Reading = Reading {} }

// Follows the part from the frame `start`, in every way, until the recording departs from it or
// ends. Calls `handle` for each way that gets as far as `latest`, where anything that could be
// tuning is over, and says whether it's *whole*, which means that it ends with both of them.
pub fn follow(
  recording: Recording,
  frame_time: Time,
  part: [Step],
  start: Size,
  latest: Size,
  handle: fn(Reading, Bool),
) {
  var ways: List<Way> = [Way { place: Place { frame: start } }]
  while not ways.is_empty() {
    var changed = List<Way>()
    for arrived in to_next_changes(part, ways) {
      var way = copy arrived
      next = part.get(way.place.next)?.pitches else 0
      held = hear(recording, frame_time, way.place.frame, way.place.pitches, next)
      if held.end < latest and is_one_pair(recording, way.place, held, next) { continue }

      way.hold(held)
      if held.is_changed {
        changed.push(way.changing_to(next, held.end, is_past_tuning: held.end >= latest))
      } else if held.end >= latest {
        handle(way.reading, way.place.next == part.size and held.end == recording.frames.size)
      }
    }

    ways = changed
  }
}

// Moves each way on to every other pitch that can come next, or to the part's end. Those that take
// a repeat come before those that skip it.
fn to_next_changes(part: [Step], ways: [Way]) -> List<Way> {
  var waiting = ways.reversed(), arrived = List<Way>(), seen = Map<Place, List<Way>>()
  while waiting.pop() is some(way) {
    edit alike = seen.get_or_insert(way.place, [])
    if alike.size == max_alike or alike.has(way) { continue }
    alike.push(way)

    if part.get(way.place.next) is some(step)
        and (step.pitches == 0 or step.pitches == way.place.pitches) {
      var on = way
      on.pass(step)
      if step.skip_to is some(next) { waiting.push(on.skipping(part[on.place.next..next])) }

      waiting.push(on)
    } else {
      arrived.push(way)
    }
  }

  arrived
}

// Goes past a rest, or a note that has the pitches which it's at.
fn Way.pass(edit self, step: Step) {
  @place.next += 1
  @lengthen(Length { ticks: step.ticks })
  if @stage is :on_first_pitch { @reading.first_pitch.pass(step) }
}

fn FirstPitch.pass(edit self, step: Step) {
  if step.pitches == 0 {
    @rest_ticks += step.ticks
  } else {
    @written_reentries += Int(@rest_ticks >= audible_rest)
    @rest_ticks = 0
    @notes += 1
  }
}

fn Way.skipping(self, left_out: [Step]) -> Way {
  var on = copy self
  on.place.next += left_out.size
  if @stage is :on_first_pitch {
    on.reading.first_pitch.notes += left_out.count(step => step.pitches == @place.pitches)
    on.reading.first_pitch.skips += 1
  }

  on
}

// Takes in how the pitch that it's at was played.
fn Way.hold(edit self, held: Held) {
  @lengthen(Length { micros: held.micros })
  if @stage is :on_first_pitch { @reading.first_pitch.heard_reentries = held.reentries }
}

fn Way.lengthen(edit self, more: Length) {
  edit reading = @reading
  match @stage {
    :before_first_pitch => {}
    :on_first_pitch => reading.first_pitch.length = reading.first_pitch.length.plus(more)
    :in_opening => reading.rest_of_opening = reading.rest_of_opening.plus(more)
    :after_opening(count) => if count <= tempo_pitches {
      reading.after_opening = reading.after_opening.plus(more)
    }
  }
}

fn Way.changing_to(self, pitches: PitchSet, frame: Size, is_past_tuning: Bool) -> Way {
  Way {
    place: Place { frame, pitches, next: @place.next },
    stage: next_stage(@stage, is_past_tuning),
    reading: Reading { ..@reading, pitch_count: @reading.pitch_count + 1 },
  }
}

fn next_stage(stage: Stage, is_past_tuning: Bool) -> Stage {
  match stage {
    :before_first_pitch => :on_first_pitch
    :on_first_pitch | :in_opening => if is_past_tuning { :after_opening(1) } else { :in_opening }
    :after_opening(count) => :after_opening(count + 1)
  }
}

// A pitch lasted for `micros`, and came again `reentries` times after a gap. At the frame `end` it
// changed to the next one, or something else is heard there, or the recording is over.
data Held { micros: Int, reentries: Size, end: Size, is_changed: Bool }

fn hear(
  recording: Recording,
  frame_time: Time,
  start: Size,
  own: PitchSet,
  next: PitchSet,
) -> Held {
  // A note has its first frame to itself.
  var at = start + Int(own != 0), last_fit = start, noise = 0, reentries: Size = 0
  while at < recording.frames.size and noise <= max_noise {
    if silence.has_note(recording.frames, at) {
      frame = recording.frames[at]
      is_nearer = distance(frame, chroma.of_pitches(next)) < distance(frame, chroma.of_pitches(own))
      if is_note(frame, next) and (own == 0 or is_nearer) {
        micros = recording.times[at] - recording.times[start]
        return Held { micros, reentries, end: at, is_changed: true }
      }

      if is_note(frame, own) {
        has_gap = 2 * (recording.times[at] - recording.times[last_fit]) > 3 * frame_time
        (last_fit, noise, reentries) = (at, 0, reentries + Int(has_gap))
      } else {
        noise += frame_time
      }
    }

    at += 1
  }

  micros = recording.times[last_fit] - recording.times[start]
  Held { micros, reentries, end: at, is_changed: false }
}

// Whether what passed for a brief note and the next is really the two of them, held together.
fn is_one_pair(recording: Recording, place: Place, held: Held, next: PitchSet) -> Bool {
  if held.micros > max_noise or place.pitches & next != 0 { return false }
  later = recording.times.partition_point(time => time <= recording.times[held.end] + max_noise) - 1
  [place.frame, later].all(at => {
    is_note(recording.frames[at], place.pitches) and is_note(recording.frames[at], next)
  })
}

fn is_note(frame: chroma.Chroma, pitches: PitchSet) -> Bool {
  pitches != 0 and fits(frame, chroma.of_pitches(pitches))
}
