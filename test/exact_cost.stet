// Tests run vector code a lane at a time. This compares the real instructions, in the built
// program, with the plain version, on tables of several bands, with both widths of strip.
import error
import exec
import io
import random
import /demo/performer { Played, Room }
import /src/grid { Grid }
import /src/plain
import /src/recording
import /src/route
import /src/score
import /src/shorten
import /src/timeline

fn random_score() -> Text {
  var rng = random.new(1), text = "parts a b c d\nbars 1-48 4\nrepeat 3 6 ending 6\nrepeat 45 48\n"
  for (part, per_beat) in [("a", 1), ("b", 2), ("c", 2), ("d", 1)] {
    per_bar = 4 * per_beat
    for note in 0..48 * per_bar {
      if rng.chance(0.9) {
        beat = "{note % per_bar + per_beat}/{per_beat}"
        text.add("{part} {note / per_bar + 1} {beat} 1/{per_beat} {rng.below(12)}\n")
      }
    }
  }

  text
}

fn main() {
  text = random_score()
  io.save("score", text)
  written = score.parse(text)
  unfolded = route.unfold(written)

  var costs = List<Text>()
  for part in 0..4 {
    // Nobody takes both repeats, and the last player doesn't even play the right notes.
    skipped = unfolded.detours[part % 2]
    visits = unfolded.visits[..skipped.start] + unfolded.visits[skipped.end..]
    manner: performer.Manner = if part == 3 { :wrong_notes } else { :as_written }
    bars = visits.map(visit => Played { bar: visit.bar, tempo: 110.0 + F64(visit.bar), manner })
    strengths = performer.record(written, part, bars, Room { seed: part, frames_per_second: 50.0 })
    io.save("./{part}.csv", strengths)

    line = timeline.Voice(written, part).along(written, unfolded)
    grid = Grid {
      frames: recording.parse(strengths).frames,
      moments: line.sounds(),
      skips: line.skips,
    }

    short = shorten.grid_of(grid, shorten.kept_frames(grid.frames))
    costs.push("{plain.align(short).cost}")
  }

  program = Env.get("PROGRAM") else fail error.other("PROGRAM isn't set")
  output = exec.output("{program} score 0.csv 1.csv 2.csv 3.csv", timeout: 60s)
  reported = output.lines().filter_map(line => {
    [name, _, _, _, cost] = line.words().list() else return none
    if name is "a" | "b" | "c" | "d" { "{cost}" } else { none }
  })

  if reported != costs {
    fail error.other("expected the costs {costs}, but got {reported}")
  }
}
