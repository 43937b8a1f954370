// The score as it's written, and the reader of its note list. README.md describes the format.
import ./chroma { PitchSet }
import ./lines { Mistake }

// Sixteenths, triplets and quintuplets of a beat are all whole numbers of ticks.
pub const ticks_per_beat = 240

pub const part_count = 4

// A line such as `bars 1-99999999999 4` mustn't use up the memory. This is about 35 hours of music.
const max_beats = 250_000
const max_bars = 250_000

// A time from the start of the written score, or a length.
pub type Ticks = Int where 0 <= it <= max_beats * ticks_per_beat

pub data Bar { name: Text, start: Ticks, end: Ticks } where start < end
pub data Note { start: Ticks, end: Ticks, pitches: PitchSet } where start < end and pitches != 0
pub data Part { name: Text, notes: List<Note> }

// The bars at the positions `first..end` are repeated. Those from `ending` on are the first ending,
// which is left out the second time.
pub data Repeat { first: Size, ending: Size, end: Size } where first < ending <= end

pub type Score {
  pub readonly parts: List<Part>,
  pub readonly bars: List<Bar>,
  pub readonly repeats: List<Repeat>,
}
  claim @bars.size > 0 and have_no_gaps(@bars) and are_in_order(@repeats, @bars.size)

pub spec fn have_no_gaps(bars: [Bar]) -> Bool {
  every i, bar in bars {
    bar.start == if i == 0 { 0 } else { bars[i - 1].end }
  }
}

// Nor do they overlap, or go beyond the last bar.
spec fn are_in_order(repeats: [Repeat], bar_count: Int) -> Bool {
  every j, repeat in repeats {
    repeat.end <= bar_count and every i in 0..j { repeats[i].end <= repeat.first }
  }
}

pub spec fn is_rest(notes: [Note], tick: Int) -> Bool {
  not any note in notes { note.start <= tick < note.end }
}

// How many of the ticks `start..end` are rest.
pub spec fn rest_between(notes: [Note], start: Int, end: Int) -> Int {
  range_list(start, end).count(tick => is_rest(notes, tick))
}

pub fn Bar.ticks(self) -> Int { @end - @start }

// In beats a minute, if this many ticks take this many microseconds.
pub fn tempo(ticks: Int, micros: Int) -> F64 { F64(ticks) / ticks_per_beat * 60e6 / F64(micros) }

pub fn parse(text: Str) -> Score {
  var reader = Reader {}
  lines.each_line(text, line => reader.add_line(line))
  if reader.parts.is_empty() { fail Mistake { message: "there's no `parts` line" } }
  if reader.bars.is_empty() { fail Mistake { message: "there's no `bars` line" } }
  Score { parts: reader.parts, bars: reader.bars, repeats: reader.repeats }
}

type Reader {
  parts: List<Part> = [],
  bars: List<Bar> = [],
  bar_positions: Map<Text, Size> = Map(),
  repeats: List<Repeat> = [],
}
  claim have_no_gaps(@bars) and are_in_order(@repeats, @bars.size)
  claim every _, position in @bar_positions { position < @bars.size }

fn Reader.add_line(edit self, line: Str) {
  words = line.words().list()
  match words {
    ["parts", ..] => @add_parts(words[1..])
    ["bars", names, beats] => @add_bars(names, beats)
    ["bars", ..] => fail Mistake {
      message: "expected `bars FIRST-LAST BEATS` or `bars NAME BEATS`",
    }
    ["repeat", first, last] => @add_repeat(first, last, none)
    ["repeat", first, last, "ending", ending] => @add_repeat(first, last, ending)
    ["repeat", ..] => fail Mistake {
      message: "expected `repeat FIRST LAST`, and maybe `ending BAR`",
    }
    [part, bar, beat, length, _, ..] => @add_note(part, bar, beat, length, words[4..])
    else => fail Mistake { message: "expected a note, as `PART BAR BEAT LENGTH PITCH`" }
  }
}

fn Reader.add_parts(edit self, names: [Str]) {
  if not @parts.is_empty() { fail Mistake { message: "the parts are already named" } }
  if names.size != part_count { fail Mistake { message: "expected the names of four parts" } }
  for name in names {
    if name is "parts" | "bars" | "repeat" or name.starts_with("#") or not is_printable(name) {
      fail Mistake { message: "a part can't be named {name}" }
    }

    if @parts.any(part => part.name == name) {
      fail Mistake { message: "two parts are named {name}" }
    }

    @parts.push(Part { name, notes: [] })
  }
}

fn Reader.add_bars(edit self, names: Str, beats: Str) {
  ticks = to_ticks(parse_beats(beats))
  if ticks == 0 {
    fail Mistake { message: "a bar can't be as short as {beats} beats" }
  }

  (before, some(after)) = names.cut('-') else return @add_bar(names, ticks)
  (some(first), some(last)) = (before.to_u64(), after.to_u64())
    else fail Mistake { message: "expected two bar numbers in {names}" }

  if first > last { fail Mistake { message: "the bars {names} run backward" } }
  for number in first..=last { @add_bar("{number}", ticks) }
}

fn Reader.add_bar(edit self, name: Str, ticks: Ticks) {
  if not is_printable(name) { fail Mistake { message: "a bar can't be named {name}" } }
  if @bar_positions.has(name) { fail Mistake { message: "there's already a bar {name}" } }
  if @bars.size == max_bars { fail too_long() }

  start = @end()
  end = Ticks.of(start + ticks) else fail too_long()
  @bar_positions[name] = @bars.size
  @bars.push(Bar { name, start, end })
}

fn Reader.add_repeat(edit self, first_name: Str, last_name: Str, ending_name: Str?) {
  (first, end) = (@bar_position(first_name), @bar_position(last_name) + 1)
  ending = if ending_name is some(name) { @bar_position(name) } else { end }
  if end <= first { fail Mistake { message: "the repeat runs backward" } }
  if ending_name is not none and not (first < ending < end) {
    fail Mistake { message: "the first ending has to be in the repeat, after its first bar" }
  }

  if @repeats.last() is some(earlier) and first < earlier.end {
    fail Mistake { message: "a repeat has to begin after the end of the one before" }
  }

  @repeats.push(Repeat { first, ending, end })
}

fn Reader.add_note(edit self, part: Str, bar_name: Str, beat: Str, length: Str, names: [Str]) {
  player = @parts.find_where(each => each.name == part)
    else fail Mistake { message: "no line above names a part {part}" }

  bar = @bars[@bar_position(bar_name)]
  offset = parse_beats(beat) - 1.0
  if offset < 0.0 or to_ticks(offset) >= bar.ticks() {
    fail Mistake { message: "bar {bar_name} has no beat {beat}" }
  }

  // The end is rounded as a position, so that it meets the start of the next note.
  (start, end) = (bar.start + to_ticks(offset), bar.start + to_ticks(offset + parse_beats(length)))
  if end == start {
    fail Mistake { message: "a note can't be as short as {length} beats" }
  }

  if end > @end() {
    fail Mistake { message: "the note lasts beyond the last bar so far" }
  }

  var pitches: PitchSet = 0
  for name in names {
    class = parse_pitch(name) else fail Mistake { message: "{name} isn't a pitch, as F#4 or 66 is" }
    pitches |= u16(1) << class
  }

  @parts[player].notes.push(Note { start, end, pitches })
}

fn Reader.end(self) -> Ticks { @bars.last()?.end else 0 }

fn Reader.bar_position(self, name: Str) -> Size {
  @bar_positions.get(name) else fail Mistake { message: "no line above names a bar {name}" }
}

fn is_printable(name: Str) -> Bool { not name.chars.any(c => c.is_unsafe_to_print()) }

fn too_long() -> Mistake {
  Mistake { message: "a score can have up to {max_beats.with_commas()} beats, and as many bars" }
}

// Reads 2, 1.5 or 4/3.
fn parse_beats(word: Str) -> F64 {
  (top, bottom) = word.cut('/')
  if top.to_float() is some(count) and (bottom else "1").to_u64() is some(parts) {
    if count >= 0.0 and parts > 0 { return count / F64(parts) }
  }

  fail Mistake { message: "{word} isn't a number of beats, as 2, 1.5 or 4/3 is" }
}

fn to_ticks(beats: F64) -> Ticks {
  (beats * ticks_per_beat).round().to_int(0, max_beats * ticks_per_beat) else fail too_long()
}

// Returns the pitch class of a MIDI number, or of a name with or without its octave.
fn parse_pitch(word: Str) -> Int? {
  if word.to_u64() is some(number) {
    return if number < 128 { Int(number % 12) } else { none }
  }

  has_octave = word.bytes.last() is some(last) and last.is_digit()
  chroma.pitch_class(if has_octave { word[..word.size - 1] } else { word })
}
