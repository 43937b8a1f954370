import random
import /demo/performer { Room }
import ./chroma
import ./judging { judge_recording, outline }
import ./recording
import ./route
import ./score { Score }
import ./timeline { Voice }
import ./timing { Timing }
import ./tunes { Style, Tone, in_unison }

// How many beats of what's played are tuning, at 120.
fn beats_of_tuning(written: Str, played: Str) -> Int { beats_in(written, tunes.played(played)) }

fn beats_in(written: Str, text: Str, repeats: Str = "") -> Int {
  parsed = score.parse(in_unison(written, repeats))
  (unfolded, heard) = (route.unfold(parsed), recording.parse(text))
  line = Voice(parsed, 0).along(parsed, unfolded)
  count = frame_count(heard, 100_000, unfolded.bars(parsed), line)

  // The recording begins with a beat of silence.
  (heard.frames[..count].find_last_where(frame => frame != chroma.silence) else 0) / 5
}

test beats_of_tuning {
  "F B F B", "A:4 r:2 F B F B"                               => 4
  "F B F B", "C:4 G+D:4 r E:4 r:2 F B F B"                   => 13
  "F B F B", "B:0.4 r:0.6 A:4 r:2 F B F B"                   => 5

  // These are just within the rule, and then just outside it.
  "F B F B", "A:3 r:0.6 F B F B"                             => 3
  "F B F B", "A:2.8 r:2 F B F B"                             => 0
  "F B F B", "A:4 r:0.4 F B F B"                             => 0
  "F B F B", "B:4 r:2 F B F B"                               => 0
  "F B F B", "B A:4 r:2 F B F B"                             => 0
  "F B F B", "A:4 r:2 B D:4 r:2 F B F B"                     => 4

  // The part begins on the last string, or on a wrong note, or on short notes with gaps.
  "A B F B", "A:4 r:2 A B F B"                               => 4
  "A r A r | B F B F", "A:4 r:2 A r A r B F B F"             => 4
  "A D A D | B F B F", "A:4 D:4 r:2 A D A D B F B F"         => 8
  "A B F B", "A:4 D:4 r:2 F B F B"                           => 8
  "F F F B", "A:4 r:2 F:0.2 r:0.8 F:0.2 r:0.8 F:0.2 r:0.8 B" => 4

  // It's written to begin like tuning, and may have some before it.
  "A:4 | r:2 B F", "A:4 r:2 B F"                             => 0
  "A:4 | r:2 B F", "A:4 r:2 A:4 r:2 B F"                     => 4
  "A:4 | r:2 A A | B F B F", "A:4 r:2 A A B F B F"           => 0
  "A:4 | r:2 A A | B F B F", "A:4 r:2 A:4 r:2 A A B F B F"   => 4
  "A:4 | A:4 | B F B F", "A:3 r A:3 r B F B F"               => 0
  "A:4 | r:4 | A:4", "A:4 r:4 A:4"                           => 0
  "r:4 | D+G:4 | r:2 B F", "A:4 r:2 D+G:4 r:2 B F"           => 4

  // Its first note has a fermata, and comes again after a short rest.
  "E:2 r:0.5 E:1.5 | B F B F", "E:6.4 r:0.6 E:1.4 B F B F"   => 0
  "C:2 r C | F B F B", "C:3 r C:3 F B F B"                   => 0

  // A rest that's too short to hear doesn't make tuning pass for the first note.
  "A:0.9 r:0.1 A F B", "A:4 r:2 A A F B"                     => 4

  // Slow quarters, and a tune over a drone.
  "A r B F", "A:4 r:4 B:4 F:4"                               => 0
  "D+F D+G D+A D+B | r:2 F B", "D+F D+G D+A D+B r:2 F B"     => 0
}

test "missing frames count as the silence after tuning" {
  lines = tunes.played("A:4 r:2 A B F B").lines()
  expect beats_in("A B F B", (lines[..25] + lines[35..]).join("\n")) == 4
}

test "a part that's all long open strings and rests keeps them all" {
  tune = "A:4 | r:4 | D:4 | r:4 | ".repeat(10)
  expect beats_of_tuning(tune, tune) == 0
}

test "an opening keeps its first string if that's heard to turn into the next pair too soon" {
  expect beats_of_tuning("A:4 | A+E:4 | r:2 B F", "A:0.2 A+E:2.8 r A+E:3 r:3 B F") == 0
}

fn beats_before_repeats(written: Str, repeats: Str, played: Str) -> Int {
  beats_in(written, tunes.played(played), repeats)
}

test beats_before_repeats {
  // The first time through isn't tuning, though what's left would be the part without its repeat.
  "G:4 | D:3 r | B F B F", "repeat 1 2", "G:4 D:3 r G:4 D:3 r B F B F"   => 0
  "G:4 | D:4 | B F B F", "repeat 1 2", "G:5 D:7 r:9 G:4 D:4 B F B F"     => 0

  // The tuning has more of the part's notes than the playing does, but doesn't lead to its end.
  "A:4 | D:4", "repeat 1 2", "A:4 D:4 A:4 D:4 r:2 A:4 D:4"               => 16

  // A repeat on one pitch goes by its rests, and then by its length.
  "G:3 r | B F B F", "repeat 1 1", "G:6 r G:3 r B F B F"                 => 0
  "G:3 r | G:3 r | B F B F", "repeat 1 2", "G:5 r:3 G:3 r G:3 r B F B F" => 5
  "G:4 | B F B F", "repeat 1 1", "G:4 r G:4 B F B F"                     => 0
  "G:4 | B F B F", "repeat 1 1", "G:5 r:3 G:4 B F B F"                   => 5
  "G:4 | B F B F", "repeat 1 1", "G:5 r:3 G:8 B F B F"                   => 5

  // Skipped bars take no time, in the opening or after it.
  "A:4 | r:4 | r:4 | B F B F", "repeat 2 3", "A:5 r:3 A:4 r:8 B F B F"   => 5
  "A:8 | B:8 | F B F B", "repeat 3 4", "A:3 r A:4 B:8 F B F B"           => 0
}

test "many repeats that sound alike don't have to be tried in every combination" {
  tune = "G:3 r | {"{each("G:2 D:2", "G:3 r", "r:4")} | ".repeat(60)} B F B F"
  repeats = List.filled_by(60, at => "repeat {at + 2} {at + 2}").join("\n")
  expect beats_before_repeats(tune, repeats, tune) == 0
}

test "an opening with a rest in every bar keeps them all after tuning" {
  tune = "G:3 r | C:3 r | D:3 r | ".repeat(each(4, 20)) + "B F B F"
  expect beats_of_tuning(tune, "A:4 r E:4 r:2 {tune}") == 9
}

test "after tuning with over 32 silences, an opening may still have eight of its own" {
  tune = "G:3 r | ".repeat(7) + "D:3 r | B F B F"
  expect beats_of_tuning(tune, "A:3 r E:3 r ".repeat(18) + tune) == 143
}

test "two strings that are tuned together aren't two notes of a skipped repeat" {
  tune = "{each("G:4 | D:4", "D:4 | G:4")} | B F B F"
  text = tunes.played("G+D:5 r:3 {tune}", has_harmonics: true)
  expect beats_in(tune, text, "repeat 1 2") == 5
}

test "a short rest in the first pitch isn't the end of tuning, though bars of rest may be skipped" {
  played = "G:3.75 r:0.25 G:3.75 r:8.25 B F B F"
  text = tunes.played(played, 24, 50)
  expect beats_in("G:3.75 r:0.25 | G:3.75 r:0.25 | r:4 | B F B F", text, "repeat 3 3") == 0
}

test "tuning is found before a part that's all long open strings" {
  tune = "G:4 | C:3 r | E:3 r"
  expect beats_before_repeats(tune, "repeat 3 3", "G:7 r:2 {tune} E:3 r") == 7
}

test "even tuning doesn't pass for the notes before a wrong one" {
  expect beats_of_tuning("A D B F", "A:4 D:4 r:2 A D C# F") == 8
}

// One open string, or two that are side by side.
fn drawn_strings(edit rng: random.Rng) -> List<Text> {
  strings: List<Text> = ["C", "G", "D", "A", "E"]
  copy strings[rng.below(5)..].first_items(1 + rng.below(2))
}

// At 120, each is held for two seconds or more, and a second or more of silence comes last.
fn drawn_tuning(edit rng: random.Rng) -> List<Tone> {
  var tuning = List<Tone>()
  for _ in 0..=rng.below(4) {
    if rng.chance(0.6) {
      tuning.push(Tone { pitches: [], beats: F64(1 + rng.below(3)) })
    }

    tuning.push(Tone { pitches: drawn_strings(edit rng), beats: F64(4 + rng.below(4)) })
  }

  tuning + [Tone { pitches: [], beats: F64(2 + rng.below(3)) }]
}

// Six bars that begin on any note. Up to two more come first, which sound just like tuning.
fn drawn_piece(edit rng: random.Rng) -> Text {
  var bars = tunes.drawn(edit rng, 6, Style { repeats: 0.1 })
  if rng.chance(0.5) { return tunes.joined(bars) }
  bars.insert(0, [Tone { pitches: [], beats: 4.0 }])
  for _ in 0..=rng.below(2) {
    bars.insert(0, [Tone { pitches: drawn_strings(edit rng), beats: 4.0 }])
  }

  tunes.joined(bars)
}

// A score with one more bar before the piece, so that a take of the piece starts at 1.
fn after_one_bar(piece: Str) -> Score { score.parse(in_unison("B F B F | {piece}")) }

test "a take is judged just as if its tuning were silence, and keeps all of its own notes" (
  seed: Int,
) {
  var rng = random.new(seed)
  (tuning, piece) = (drawn_tuning(edit rng), drawn_piece(edit rng))
  silence = "r:{tuning.sum(note => note.beats)}"
  written = after_one_bar(piece)
  quiet = judge_recording(written, recording.parse(tunes.played("{silence} {piece}", 10, 50)), 1)
  expect quiet.verdicts.all(
    verdict => verdict is :timed(Timing { time: 2_000_000, .. }) | :held | :rest
  )
  tuned = recording.parse(tunes.played("{tunes.text_of(tuning)} {piece}", 10, 50))
  expect judge_recording(written, tuned, 1) == quiet
}

test "tuning spoils no bar in a noisy or an echoing room" {
  seed = each(0..40)
  var rng = random.new(seed)
  (tuning, piece) = (drawn_tuning(edit rng), drawn_piece(edit rng))
  room = each(Room { seed }, Room { seed, noise: 0.1 }, Room { seed, echo_seconds: 0.08 })
  text = tunes.performed("{tunes.text_of(tuning)} {piece}", 120.0, room)

  // The same frames, with no sound until 0.2 s before the piece.
  silent = (20.0 * tuning.sum(note => note.beats) + 32.0).to_int() else panic("it's finite")
  var quiet = text.lines().map(line => "{line}")
  for edit line in quiet[1..=silent] { line = "{line.cut(',').0}{",0".repeat(12)}" }
  written = after_one_bar(piece)
  expect outline(judge_recording(written, recording.parse(text), 1).verdicts)
    == outline(judge_recording(written, recording.parse(quiet.join("\n")), 1).verdicts)
}

// Bars that are played once, or else repeated with any `ending` as their first ending.
data Section { bars: List<Text>, ending: List<Text> = [], is_repeated: Bool = false }

// Each bar has one open string or two, or is a rest.
fn bass_bars(edit rng: random.Rng, count: Size) -> List<Text> {
  rhythms: List<Text> = ["x:4", "x:4", "x:3 r", "x x x x", "x x x r", "x:2 y:2", "r:4"]
  List.filled_by(count, _ => {
    (x, y) = (drawn_strings(edit rng)[0], drawn_strings(edit rng)[0])
    rhythms[rng.below(rhythms.size)].replace("x", x).replace("y", y)
  })
}

// Up to three repeats of such bars. More may come before each, and a tune may follow.
fn drawn_bass_line(edit rng: random.Rng) -> List<Section> {
  var sections = List<Section>()
  for _ in 0..=rng.below(3) {
    if rng.chance(0.3) { sections.push(Section { bars: bass_bars(edit rng, 1) }) }
    (count, ending_count) = (1 + rng.below(4), rng.below(2))
    (bars, ending) = (bass_bars(edit rng, count), bass_bars(edit rng, ending_count))
    sections.push(Section { bars, ending, is_repeated: true })
  }

  if rng.chance(0.8) { sections.push(Section { bars: ["G B A F#", "G A B G"] }) }
  sections
}

fn score_of(sections: [Section]) -> Text {
  var bars = List<Text>(), repeats = ""
  for section in sections {
    first = bars.size + 1
    bars += section.bars + section.ending
    ending = if section.ending.is_empty() { "" } else { " ending {first + section.bars.size}" }
    if section.is_repeated { repeats.add("repeat {first} {bars.size}{ending}\n") }
  }

  in_unison(bars.join(" | "), repeats)
}

// What's played from the bar `first` on, for each choice of repeats to take.
fn ways_through(sections: [Section], first: Size) -> List<Text> {
  var ways: List<List<Text>> = [[]]
  for section in sections {
    once = ways.map(bars => bars + section.bars)
    twice = once.map(bars => bars + section.ending + section.bars)
    ways = if section.is_repeated { once + twice } else { once }
  }

  ways.map(bars => bars[first..].join(" | "))
}

// A score or a tune a semitone higher, where no open string is one any more.
fn sharpened(text: Str) -> Text {
  var higher: Text = text
  for name in tunes.scale { higher = higher.replace(name, "{name}#") }
  higher
}

test "open strings are judged as any other notes, whichever repeats are taken" {
  set_time_limit(120s)
  var rng = random.new(each(0..200))
  sections = drawn_bass_line(edit rng)
  first = if rng.chance(0.3) { rng.below(sections[0].bars.size) } else { 0 }
  (written, pace) = (score_of(sections), 4 + rng.below(7))
  for played in ways_through(sections, first) {
    heard = recording.parse(tunes.played(played, pace))
    higher = recording.parse(tunes.played(sharpened(played), pace))
    expect judge_recording(score.parse(written), heard, first)
      == judge_recording(score.parse(sharpened(written)), higher, first)
  }
}

fn pitches_in(tune: Str) -> List<Text> {
  var pitches = tunes.notes(tune).flat_map(note => note.pitches)
  pitches.dedup()
  pitches
}

fn note_count(tune: Str) -> Size { tunes.notes(tune).count(note => not note.pitches.is_empty()) }

// Whether the end of the tuning, with one string for each pair, turns what's played into a longer
// way through the part. That can't be told from a player who takes a repeat and pauses in it.
fn passes_for_repeat(tuning: [Tone], played: Text, ways: [Text]) -> Bool {
  longer = ways.filter(way => note_count(way) > note_count(played)).map(way => pitches_in(way))
  var heard: List<Text> = [played]
  for held in reverse tuning.filter(note => not note.pitches.is_empty()) {
    heard = heard.flat_map(tune => held.pitches.map(string => "{string} {tune}"))
    if heard.any(tune => longer.has(pitches_in(tune))) { return true }
  }

  false
}

test "tuning before open strings is judged as silence, whichever repeats are taken" {
  set_time_limit(120s)
  var rng = random.new(each(0..200))
  (sections, tuning) = (drawn_bass_line(edit rng), drawn_tuning(edit rng))
  first = if rng.chance(0.3) { rng.below(sections[0].bars.size) } else { 0 }
  (written, ways) = (score.parse(score_of(sections)), ways_through(sections, first))
  for played in ways {
    // These are README.md's limits. With only one pitch, there's no tempo to go by.
    if pitches_in(played).size < 2 or passes_for_repeat(tuning, played, ways) { continue }

    // Tuning counts toward the loud level, so it's only silenced once the recording has been read.
    heard = recording.parse(tunes.played("{tunes.text_of(tuning)} {played}"))
    end = (5.0 + 5.0 * tuning.sum(note => note.beats)).to_int() else panic("it's finite")
    quiet = Recording { ..heard, frames: List.filled(end, chroma.silence) + heard.frames[end..] }
    expect judge_recording(written, heard, first) == judge_recording(written, quiet, first)
  }
}

test "a bass line that skips its repeat keeps its opening in a noisy or an echoing room" {
  tune = "G:4 | C:4 | D:4 | G:3 r | E:4 | A:4 | D:3 r | G B A F# | G A B G"
  seed = each(0..10)
  room = each(Room { seed }, Room { seed, noise: 0.1 }, Room { seed, echo_seconds: 0.08 })
  (tuning, frame_count) = each(("", 0), ("A:5 r D:5 G+D:5 r:3", 410))
  heard = recording.parse(tunes.performed("{tuning} {tune}", 120.0, room))

  // The same frames a semitone higher, with no sound until a quarter of a second before the piece.
  var frames = heard.frames.map(frame => {
    var higher = frame
    for class in 0..12 { higher[(class + 1) % 12] = frame[class] }
    higher
  })

  frames[..frame_count].fill(chroma.silence)
  written = in_unison(tune, "repeat 1 4")
  found = outline(judge_recording(score.parse(written), heard).verdicts)
  expect found == outline(
    judge_recording(score.parse(sharpened(written)), Recording { ..heard, frames }).verdicts
  )
  expect found.count("skipped") == 4 and not found.contains("poor")
}
