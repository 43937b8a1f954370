// A player's recording, and the plain reader of its strengths. README.md describes the format.
import sorted
import ./chroma { Chroma }
import ./grid { Sounds }
import ./lines { Mistake }

// Microseconds. There's room for times that count from 1970.
pub const max_time = 10_000_000_000_000_000
pub type Time = Int where 0 <= it <= max_time

// From one of a recording's times to another.
pub data Stretch { start: Time, end: Time } where start <= end

pub fn Stretch.length(self) -> Time { @end - @start }

pub data Recording { times: List<Time>, frames: Sounds } where times.size == frames.size

pub spec fn Recording.times_rise(self) -> Bool {
  every i in 1..@times.size { @times[i - 1] < @times[i] }
}

// The usual time from one frame to the next. It's the median, since a recorder may have been
// paused.
pub fn Recording.frame_time(self) -> Time {
  steps = List.filled_by(@times.size - 1, i => F64(@times[i + 1] - @times[i]))
  median = sorted.quantiles(steps, [0.5]) else return 0
  median[0].to_int(0, max_time) else panic("the times rise")
}

pub type Strengths = [F32; 12]

// The pitch class of each column after the time.
pub type Columns = [Size; 12]

pub fn parse(text: Str) -> Recording {
  claim if succeeds { result.times_rise() }

  var times = List<Time>(), rows = List<Strengths>()
  var columns: Columns = [0, 1, 2, 3, 4, 5, 6, 7, 8, 9, 10, 11]
  lines.each_line(text, line => {
    fields = split_fields(line)
    if fields.size != 13 {
      fail Mistake { message: "expected a time and twelve strengths" }
    }

    if rows.is_empty() and fields[0].to_float() is none {
      columns = parse_header(fields[1..])
      return
    }

    time = parse_time(fields[0])
    if times.last() is some(earlier) and time <= earlier {
      fail Mistake { message: "the time {fields[0]} isn't after the one before" }
    }

    times.push(time)
    rows.push(parse_strengths(fields[1..], columns))
  })

  if rows.is_empty() { fail Mistake { message: "there are no strengths" } }
  frames = Sounds.of(to_sounds(rows))
    else fail Mistake { message: "there are more than {grid.max_side.with_commas()} frames" }

  Recording { times, frames }
}

pub fn split_fields(line: Str) -> List<Str> {
  if line.has(',') { line.split(',').map(field => field.trim()) } else { line.words().list() }
}

pub fn parse_header(names: [Str]) -> Columns {
  var columns: Columns = [0; 12]
  for column, name in names {
    class = chroma.pitch_class(name)
      else fail Mistake { message: "expected a time, or a header such as time,C,C#,D and so on" }

    if columns[..column].has(class) { fail Mistake { message: "the header has {name} twice" } }
    columns[column] = class
  }

  columns
}

pub fn to_time(seconds: F64) -> Time? { Time.of(try (seconds * 1e6).round().to_int()) }

pub fn parse_time(field: Str) -> Time {
  if field.to_float() is some(seconds) and to_time(seconds) is some(time) { return time }
  fail Mistake { message: "{field} isn't a time in seconds, from 0 to 1e10" }
}

pub fn parse_strengths(fields: [Str], columns: Columns) -> Strengths {
  var strengths: Strengths = [0.0; 12]
  for column, field in fields {
    if field.to_f32() is some(strength) and strength >= 0.0 {
      strengths[columns[column]] = strength
    } else {
      fail Mistake { message: "{field} isn't a strength, from 0 to 1e38" }
    }
  }

  strengths
}

// Takes out how loud each frame is. An even hiss, at a hundredth of the recording's loud level, is
// added first, so that a faint hum in a rest comes out as silence and not as a note.
pub fn to_sounds(rows: [Strengths]) -> List<Chroma> {
  var levels = List<F64>()
  for row in rows {
    var level = 0.0
    for strength in row { level += F64(strength) }
    if level > 0.0 { levels.push(level) }
  }

  loud = sorted.quantiles(levels, [0.9]) else return List.filled(rows.size, chroma.silence)
  hiss = loud[0] / 100.0 / 12.0
  rows.map(row => {
    var strengths = [hiss; 12]
    for class, strength in row { strengths[class] += F64(strength) }
    chroma.of_strengths(strengths)
  })
}
