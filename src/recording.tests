const sample = """
  time,C,C#,D,Eb,E,F,F#,G,Ab,A,Bb,B
  0,0,0,0,0,0,0,0,0.001,0,0,0,0
  0.05, 8e-1, 0, 0, 0, 0, 0, 0, 0.2, 0, 0, 0, 0
  # Columns may be separated by spaces instead.
  0.125 0 0 0 0 0 0 0 0 0 1 0 0
  """

test "reads times and shares, and takes a faint hum for silence" {
  read = parse(sample)
  expect read.times == [0, 50_000, 125_000]
  expect chroma.distance(read.frames[0], chroma.silence) < 30
  expect read.frames[1] == [202, 0, 0, 0, 0, 0, 0, 50, 0, 0, 0, 0]
  expect read.frames[2] == [0, 0, 0, 0, 0, 0, 0, 0, 0, 252, 0, 0]
}

test "a header may put the pitch classes in another order" {
  read = parse("t A Bb B C C# D Eb E F F# G Ab\n0 1 0 0 0 0 0 0 0 0 0 0 0")
  expect read.frames[0][9] == 252
}

test "the strengths' scale doesn't matter" {
  strength = each("1e-44", "1", "3e38")
  expect parse("0 {strength} {strength} 0 0 0 0 0 0 0 0 0 0").frames[0][..3] == [126, 126, 0]
}

test "a recording of nothing is silence" {
  expect parse("0 0 0 0 0 0 0 0 0 0 0 0 0").frames == [chroma.silence]
}

// Each star stands for eleven strengths.
fn complaint(text: Str) -> Text {
  _ = parse(text.replace("*", "0,0,0,0,0,0,0,0,0,0,0")) catch mistake {
    return "{mistake.line else 0}: {mistake.message}"
  }

  "none"
}

test complaint {
  ""                                => "0: there are no strengths"
  "0,*"                             => "1: expected a time and twelve strengths"
  "0,1,1,*"                         => "1: expected a time and twelve strengths"
  "0,,*"                            => "1:  isn't a strength, from 0 to 1e38"
  "0,-1,*"                          => "1: -1 isn't a strength, from 0 to 1e38"
  "0,nan,*"                         => "1: nan isn't a strength, from 0 to 1e38"
  "0,1e39,*"                        => "1: 1e39 isn't a strength, from 0 to 1e38"
  "-1,1,*"                          => "1: -1 isn't a time in seconds, from 0 to 1e10"
  "1e300,1,*"                       => "1: 1e300 isn't a time in seconds, from 0 to 1e10"
  "1,1,*\nx,1,*"                    => "2: x isn't a time in seconds, from 0 to 1e10"
  "1,1,*\n1,1,*"                    => "2: the time 1 isn't after the one before"
  "1,1,*\n\n0.5,1,*"                => "3: the time 0.5 isn't after the one before"
  "time,1,*"                        => "1: expected a time, or a header such as time,C,C#,D and so on"
  "t C C# Db D# E F F# G G# A A# B" => "1: the header has Db twice"
}

test "a damaged recording is read or refused, with no panic" (position: u16, replacement: Char) {
  at = Int(position) % sample.size
  read = parse("{sample[..at]}{replacement}{sample[at + 1..]}") catch _ { return }
  expect read.times.is_sorted()
}

test "a frame's time is the median gap between frames" {
  expect parse(sample).frame_time() == 62_500
  expect parse("7 0 0 0 0 0 0 0 0 0 0 0 0").frame_time() == 0
}

type Step = Int where 1 <= it <= 100_000

test "a few pauses, of any length, don't change a frame's time" (
  step: Step,
  pauses: [(u8, u32); 3],
) {
  var times: List<Time> = [0]
  for frame in 0..20 {
    paused = pauses.sum(((at, micros)) => if at % 20 == frame { Int(micros) } else { 0 })
    times.push(times[frame] + step + paused)
  }

  expect Recording { times, frames: List.filled(21, chroma.silence) }.frame_time() == step
}
