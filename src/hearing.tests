import random
import /demo/performer { Played, Room }
import ./align
import ./grid { Grid }
import ./grids { tune }
import ./judging { all_bars, judge_playing, judge_recording, outline, steady, tune_score }
import ./recording { Stretch }
import ./route
import ./score
import ./tunes { at_tempo, in_unison, melody }
import ./verdict { Verdict }

// `written` has a letter or a dot for each beat. There are ten frames a second.
fn hear(written: Str, frames: [Chroma], meter: Int = 4) -> List<HeardBar> {
  var text = "parts a b c d\nbars 1-{written.size / meter} {meter}\n"
  for beat, letter in written.char_list() {
    if letter != '.' {
      text.add("a {beat / meter + 1} {beat % meter + 1} 1 {letter}\n")
    }
  }

  parsed = score.parse(text)
  line = timeline.Voice(parsed, 0).along(parsed, route.unfold(parsed))
  grid = Grid { frames, moments: line.sounds(), skips: [] }
  recording = Recording { times: List.filled_by(frames.size, i => i * 100_000), frames }
  hear_bars(recording, parsed.bars, line.moments, align.align(grid).path, 100_000)
    .filter_map(bar => bar)
}

// The beats and the frames in each bar's span. `played` has a letter or a dot for each frame.
fn spans(written: Str, played: Str, meter: Int = 4) -> Text {
  hear(written, tune(played.replace(" ", "")), meter)
    .map(bar => {
      if bar.tally.is_poor() { return "poor" }
      span = bar.span else return "none"
      "{span.ticks() / 240}:{span.stretch().length() / 100_000}"
    })
    .join(" ")
}

test "a bar is timed from its downbeat to the next, and the last bar to its last note" {
  expect spans("CDEFGABC", ".. CCC DDD EEE FFFF GG AA BB CCCCCCCC ..") == "4:13 3:6"
}

test "staccato notes are timed from where they begin" {
  expect spans("CDEFGABC", ".. C.. D.. E.. F.. G.. A.. B.. C..") == "4:12 3:9"
}

test "a bar line in a held note or a rest isn't timed" {
  expect spans("CDEFFGAB", ". CC DD EE FFFFFFFFF GG AA BB .") == "3:6 2:4"
  expect spans("CDE..GAB", ". CC DD EE ......... GG AA BB .") == "2:4 2:4"
  expect spans("CCCCCCCC", ". CCCCCCCCCCCCCCCC .") == "none none"
}

test "a note that rings through a rest has no onset after it" {
  expect spans("CDE.EFGA", ". CC DD EEEEEE FF GG AA .") == "2:4 2:4"
}

test "the same note is only timed again after a whole bar of rest, and half a second of silence" {
  expect spans("CDE.EFGA", ". CC DD EE ...... EE FF GG AA .") == "2:4 2:4"
  expect spans("CDEF....FGAB", ". CC DD EE FF ..... FF GG AA BB .") == "3:6 none 3:6"
  expect spans("CDEF....FGAB", ". CC DD EE FF .... FF GG AA BB .") == "3:6 none 2:4"
}

test "a recording that begins in its first note doesn't time that note" {
  expect spans("CDEF", "C DDD EEE FFF .") == "2:6"
}

test "a bar with wrong notes is poor, and its neighbors aren't timed from its bar lines" {
  expect spans("CDEFGAGACDEF", ". CC DD EE FF BBBBBBBB CC DD EE FF .") == "3:6 poor 2:4"
}

test "one wrong note in ten is borne, and one in nine isn't" {
  expect spans("CDEFGCDEFG", ". CCC BB EEE FFF GGG CCC DDD EEE FFF GGG .", 10) == "9:26"
  expect spans("CDEFGCDEF", ". CCC BB EEE FFF GGG CCC DDD EEE FFF .", 9) == "poor"
}

test "a note that goes on over a bar line needn't be heard again after it" {
  expect spans("CDEFFGAB", ". CC DD EE FF ...... GG AA BB .") == "3:6 2:4"
  expect spans("CDEFFGAB", ". CC DD EE ........ GG AA BB .") == "poor poor"
}

test "a bar with an extra note is poor" {
  expect spans("CDEF", ". CCC DDD EEE DDD EEE FFF .") == "poor"
}

test "a note in a rest is wrong, unless it's only in the last frame" {
  expect spans("CD.E", ". CC DD B EE .") == "3:5"
  expect spans("CD.E", ". CC DD BB EE .") == "poor"
}

test "the note after a wrong one isn't timed, since it may have come early" {
  expect spans("CDEFGCDEFG", ". CCC DDD EEE FFF GGG CCC DDD EEE BB GGG .", 10) == "7:21"
  expect spans("CDEFGCDEFG", ". CCC DDD EEE FFF GGG CCC DDD EEE GGG GGG .", 10) == "7:21"
}

test "a bar that's left out is poor" {
  expect spans("CDEFGAGACDEF", ". CC DD EE FF CC DD EE FF .").contains(" poor ")
}

test "time runs forward in every span, however muddy the sound" (seed: Int) {
  var rng = random.new(seed), written = "", frames = List<Chroma>()
  for _ in 0..8 { written.push("CDE.".bytes[rng.below(4)]) }
  for _ in 0..=rng.below(40) {
    var strengths = [0.02; 12]
    for class in [0, 2, 4] { strengths[class] += rng.float().powi(3) }
    frames.push(chroma.of_strengths(strengths))
  }

  expect hear(written, frames).all(bar => (bar.span?.stretch().length() else 1) > 0)
}

test "a note that fits from the frame in which the one before began has no onset" {
  start = ScoreMoment { visit: 0, tick: 0, pitches: 1 }
  before = Run { start, first_frame: 1, tally: Tally {}, onset: each(none, 2) }
  expect find_onset(tune("CCCDD"), before.onset else 1, before, 1 << 2) is none
  expect find_onset(tune("CCCDD"), 3, before, 1 << 2) == 3
}

test "a note that was already sounding in the frame before has no onset" {
  start = ScoreMoment { visit: 0, tick: 0, pitches: 1 }
  before = Run { start, first_frame: 0, tally: Tally {}, onset: none }
  expect find_onset(tune("CCCDD"), 4, before, 1 << 2) is none
}

test "a chord's faint new note isn't traced back through the silence before it" {
  // The B has less than twice its share of a silence, so a silent frame is over halfway up to it.
  chord: Chroma = [0, 0, 180, 0, 0, 0, 0, 0, 0, 35, 0, 40]
  start = ScoreMoment { visit: 0, tick: 0, pitches: 1 << 2 }
  before = Run { start, first_frame: 0, tally: Tally {}, onset: none }
  expect find_onset(tune("DDDDD...") + [chord], 8, before, 1 << 2 | 1 << 11) == 8
}

test "a soft note is timed from its start, under the echo of a loud one" {
  bars = all_bars.map(bar => Played { bar, tempo: 100.0 })
  room = Room { seed: each(0..4), held_share: 1.0, echo_seconds: 0.12 }
  for verdict in judge_playing(tune_score(9), bars, room) {
    expect verdict is :timed(own) and (own.time - 2_400_000).abs() <= 50_000
  }
}

test "a note that comes again after a short rest isn't timed from another gap" {
  // The rest in bar 4 is shorter than the silence after the half note in bar 5.
  notes = "a 4 1 2 G\na 4 3 1 B\na 4 4 1/2 A\na 4 4.75 1/4 A\na 5 1 2 A\na 5 3 1 A\na 5 4 1 G"
  verdicts = judge_playing(tune_score(1, notes, [3, 4]), steady(all_bars), Room { held_share: 0.5 })
  expect outline(verdicts[..4]) == "120 120 120 120"
}

test "a short note that's repeated over a bar line isn't taken for a missed one" {
  notes = "a 4 1 1 G\na 4 2 1 B\na 4 3 1 G\na 4 4 1 A\na 5 1 2 A\na 5 3 1 G\na 5 4 1 B"
  room = Room { held_share: 0.5 }
  expect outline(judge_playing(tune_score(1, notes, [3, 4]), steady(all_bars), room))
    == "120 120 120 120 120 120 120 120"
}

test "a chord that has the note before it begins with its other notes, whatever the silence" {
  // Bar 2 ends in a D and a beat of silence, and bar 3 begins with the D and one or two more.
  first = each(0..6)
  others = [first, each(first..6)].map(at => ["C", "E", "F", "G", "A", "B"][at])
  chord = "D+{Set.of(others).keys().join("+")}"
  (opening, ending) = ("C# Eb F# Ab | Bb Eb", "Ab Eb Bb | C# Eb F# Ab")
  written = score.parse(in_unison("{opening} {each("D r", "D:2")} | {chord} {ending}"))

  late_frames = each(0, 1, 4)
  late = F64(late_frames) / 25.0
  played = "{opening} D r D:{late} {chord}:{1.0 - late} {ending}"
  judged =
    judge_recording(written, recording.parse(tunes.played(played, 25, 20, each(false, true))))
  downbeat = 4_100_000 + 20_000 * late_frames
  expect stretch_of(judged.verdicts[1]) == Stretch { start: 2_100_000, end: downbeat }
  expect stretch_of(judged.verdicts[2]) == Stretch { start: downbeat, end: 6_100_000 }
}

test "a chord isn't timed if only the note from before the rest is played" {
  written = score.parse(in_unison("C D E F | E F D r | D+B C E G | C D E F"))
  text = tunes.played("C D E F | E F D r | D C E G | C D E F", 25, 20, has_harmonics: true)
  judged = judge_recording(written, recording.parse(text))
  expect outline(judged.verdicts) == "120 120 120 120"
  expect stretch_of(judged.verdicts[2]) == Stretch { start: 4_600_000, end: 6_100_000 }
}

fn stretch_of(verdict: Verdict) -> Stretch? {
  if verdict is :timed(bar) { bar.span.stretch() } else { none }
}

// The tenths of a second that each of four bars is timed over. The first begins at 0.5 s.
fn stretches_in(played: Str) -> Text {
  judge_recording(
    score.parse(in_unison(melody(1, 4))),
    recording.parse(tunes.played(played)),
  ).verdicts
    .map(
      verdict => stretch_of(verdict).map(each => "{each.start / 100_000}-{each.end / 100_000}")
        else "none"
    )
    .join(" ")
}

test "a bar's stretch runs from downbeat to downbeat, or else to the last note" {
  played = melody(1, 1) + at_tempo(150.0, melody(2, 2)) + melody(3, 4)
  expect stretches_in(played) == "5-25 25-41 41-61 61-76"
}

test "a bar without a tempo has no stretch, and a poor bar's bar lines are in none" {
  expect stretches_in(melody(1, 1) + "Ab A Ab A" + melody(3, 4)) == "5-20 none 50-65 65-80"
  expect stretches_in(melody(1, 2) + "r:8" + melody(3, 4)) == "5-25 none 85-105 105-120"
}
