import cli
import io
import parallel
import random
import /demo/performer { Played, Room }
import /src/route
import /src/score { Score }

// Writes five made-up quartets of 45 minutes to time the program on, as FOLDER/1/score,
// FOLDER/1/violin1.csv and so on.
data Options { folder: cli.File }

Options is cli.Cli { folder as "FOLDER" }

const parts = ["violin1", "violin2", "viola", "cello"]
const bar_count = 900
const scale = [0, 2, 4, 5, 7, 9, 11]

// In sixteenths.
const lengths = [1, 1, 1, 1, 2, 2, 2, 2, 3, 4, 4, 8]

fn compose(seed: Int) -> Text {
  var rng = random.new(seed), text = "parts {parts.join(" ")}\nbars 1-{bar_count} 4\n"
  for movement in 0..4 {
    first = movement * bar_count / 4 + 1
    text.add("repeat {first} {first + 39 + rng.below(61)}\n")
  }

  for part in parts {
    var degree = 0
    for bar in 0..bar_count {
      key = 48 + bar / 75 * 7 % 12
      var at = 0
      while at < 16 {
        length = min(lengths[rng.below(lengths.size)], 16 - at)
        degree = (degree + rng.below(7) - 3).floor_mod(7)
        if rng.chance(0.92) {
          text.add("{part} {bar + 1} {F64(at) / 4.0 + 1.0} {F64(length) / 4.0}")
          text.add(" {key + scale[degree]}")
          if rng.chance(0.08) { text.add(" {key + scale[(degree + 2 + rng.below(4)) % 7]}") }
          text.add("\n")
        }

        at += length
      }
    }
  }

  text
}

// The tempo wanders, a few bars are fumbled, and one of the players skips a repeat.
fn play(written: Score, part: Size, seed: Int) -> Text {
  unfolded = route.unfold(written)
  skipped = unfolded.detours[seed / 4 % 4]
  var rng = random.new(seed * 4 + part), bars = List<Played>(), tempo = 108.0
  for index, visit in unfolded.visits {
    if part == seed % 4 and skipped.start <= index < skipped.end { continue }
    tempo += (108.0 - tempo) / 10.0 + 6.0 * (rng.float() - 0.5)
    manner: performer.Manner = if rng.chance(0.01) { :wrong_notes } else { :as_written }
    bars.push(Played { bar: visit.bar, tempo, manner })
  }

  room = Room { frames_per_second: 86.0, noise: 0.08, seed: seed * 4 + part, decimals: 4 }
  performer.record(written, part, bars, room)
}

fn main() -> u8 {
  options = cli.read<Options>("quartets") catch e { return cli.report(e) }
  for number in 1..=5 {
    folder: Path = "{options.folder.path()}/{number}"
    io.make_folders(folder)
    text = compose(number)
    io.save("{folder}/score", text, durable: false)
    written = score.parse(text)
    for part, strengths in parallel.filled_by(4, part => play(written, part, number * 5)) {
      io.save("{folder}/{parts[part]}.csv", strengths, durable: false)
    }
  }

  0
}
