// Scores and recordings from a short notation. In "C D:0.5 r:0.5 D+B:2 | ~:4", a note has one beat
// unless it says otherwise, r is a rest, D+B is a double stop, and ~ is plain noise. A score's bar
// lines come from its meter, so those that are written here only matter to `bars`.
import random
import /demo/performer { Played, Room }
import ./chroma
import ./score

const every_pitch = "C+C#+D+Eb+E+F+F#+G+Ab+A+Bb+B"

// It has none of the pitches of `melody`.
pub const wrong_chord = "F#+Ab+A+Bb+B"

pub data Tone { pitches: List<Text>, beats: F64 }

pub fn notes(tune: Str) -> List<Tone> {
  tune.words().filter(word => word != "|").map(word => {
    (chord, length) = word.cut(':')
    var pitches = List<Text>()
    if chord != "r" {
      for name in (if chord == "~" { every_pitch } else { chord }).split('+') { pitches.push(name) }
    }

    Tone { pitches, beats: (length else "1").to_float() else panic("a length is a number") }
  })
}

fn Tone.text(self) -> Text {
  "{if @pitches.is_empty() { "r" } else { @pitches.join("+") }}:{@beats}"
}

pub fn text_of(tune: [Tone]) -> Text { tune.map(note => note.text()).join(" ") }

// These bars of a tune, counting from 1. It has a space at each end, as have the tunes that the
// next three functions return, so + can join them to any other.
pub fn bars(tune: Str, first: Size, last: Size) -> Text {
  " {tune.split('|').list()[first - 1..last].join("|")} "
}

// These bars of twenty that are all quarter notes from C to F. Each differs from the one before.
pub fn melody(first: Size, last: Size) -> Text {
  tune = "D C# D F | C E D C | E C C# F | C E D C# | D C Eb F | E F D Eb"
    + " | E F E F | Eb F Eb E | Eb F Eb C# | C D F C# | Eb C# E F | Eb D Eb F | D Eb C F"
    + " | Eb D E C# | E Eb C# C | E Eb E D | E D C D | F E C# D | C F C D | C# F D C"
  bars(tune, first, last)
}

// Plays each note as this short tune, in which x is its pitch and a beat is its length.
pub fn shaped(tune: Str, shape: Str) -> Text {
  pieces = notes(tune).flat_map(note => {
    notes(shape).map(piece => {
      pitches = if piece.pitches == ["x"] { note.pitches } else { piece.pitches }
      Tone { pitches, beats: piece.beats * note.beats }
    })
  })

  " {text_of(pieces)} "
}

// For a recording in which a beat is otherwise half a second.
pub fn at_tempo(tempo: F64, tune: Str) -> Text { shaped(tune, "x:{120.0 / tempo}") }

// How a tune is drawn. Each note may be a rest, or have the pitch before it, by these chances.
pub data Style { lengths: List<F64> = [0.5, 1.0, 1.0, 2.0], rests: F64 = 0.0, repeats: F64 = 0.0 }

pub const scale: List<Text> = ["C", "D", "E", "F", "G", "A", "B"]

// Returns each bar's notes.
pub fn drawn(edit rng: random.Rng, bar_count: Size, style: Style = Style {}) -> List<List<Tone>> {
  var bars = List.filled(bar_count, List<Tone>()), degree = 0
  for edit bar in bars {
    var left = 4.0
    while left > 0.0 {
      beats = min(style.lengths[rng.below(style.lengths.size)], left)
      left -= beats
      if rng.chance(style.rests) {
        bar.push(Tone { pitches: [], beats })
      } else {
        if not rng.chance(style.repeats) { degree = (degree + 1 + rng.below(6)) % 7 }
        bar.push(Tone { pitches: [scale[degree]], beats })
      }
    }
  }

  bars
}

pub fn joined(bars: [List<Tone>]) -> Text { bars.map(bar => text_of(bar)).join(" | ") }

fn beats_in(tune: Str) -> F64 { notes(tune).sum(note => note.beats) }

fn whole(number: F64) -> Int { number.round().to_int() else panic("it's finite") }

fn part_lines(part: Str, tune: Str, bar_beats: F64) -> Text {
  var text = "", beat = 0.0
  for note in notes(tune) {
    bar = (beat / bar_beats).floor()
    if not note.pitches.is_empty() {
      place = "{bar + 1.0} {beat - bar * bar_beats + 1.0}"
      text.add("{part} {place} {note.beats} {note.pitches.join(" ")}\n")
    }

    beat += note.beats
  }

  text
}

// `more_lines` come after the bars, which have `meter` beats each.
pub fn quartet(parts: [Text], more_lines: Str = "", meter: F64 = 4.0) -> Text {
  var text = "parts v1 v2 va vc\nbars 1-{beats_in(parts[0]) / meter} {meter}\n{more_lines}\n"
  for at, name in ["v1", "v2", "va", "vc"] { text.add(part_lines(name, parts[at], meter)) }
  text
}

pub fn in_unison(tune: Text, more_lines: Str = "", meter: F64 = 4.0) -> Text {
  quartet(List.filled(4, tune), more_lines, meter)
}

// A perfectly clean recording, with five frames of silence at each end. By default it's at 120.
pub fn played(
  tune: Str,
  frames_per_beat: Int = 5,
  step_ms: Int = 100,
  has_harmonics: Bool = false,
  start_ms: Int = 0,
) -> Text {
  var frames = List.filled(5, [0; 12]), beat = 0.0
  for note in notes(tune) {
    var strengths = [0; 12]
    for name in note.pitches {
      class = chroma.pitch_class(name) else panic("a pitch has a name")
      strengths[class] += 100
      strengths[(class + 7) % 12] += 25 * Int(has_harmonics)
      strengths[(class + 4) % 12] += 8 * Int(has_harmonics)
    }

    beat += note.beats
    frames.grow_to(5 + whole(beat * F64(frames_per_beat)), strengths)
  }

  frames.grow_by(5, [0; 12])
  var text = ""
  for at, strengths in frames {
    seconds = F64(start_ms + at * step_ms) / 1000.0
    text.add("{seconds},{strengths.map(each => "{each}").join(",")}\n")
  }

  text
}

// The demo's player's recording of it, in that room.
pub fn performed(tune: Str, tempo: F64, room: Room) -> Text {
  beats = beats_in(tune)
  written = score.parse("parts a b c d\nbars 1 {beats}\n{part_lines("a", tune, beats)}")
  performer.record(written, 0, [Played { bar: 0, tempo }], room)
}
