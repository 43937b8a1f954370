import ./grid { Skip }
import ./grids { cells, tune }
import ./plain

// Each letter is a frame, and a dot is silence.
fn shortened(frames: Str) -> Text {
  kept_frames(tune(frames)).map(at => frames[at..at + 1]).join("")
}

test shortened {
  "C"                  => "C"
  "......"             => "......"
  "C...D"              => "C...D"
  "C....D........D.E"  => "C...D...D.E"
  ".....C.....D......" => ".....C...D......"
}

test "a frame that was left out stays at the moment before, and costs nothing" {
  (moments, skips) = (tune("C.DEF"), [Skip { from: 2, to: 4 }])
  found = align_grid(Grid { frames: tune("C.....DF"), moments, skips })
  expect found.path == cells([(0, 0), (1, 1), (2, 1), (3, 1), (4, 1), (5, 1), (6, 2), (7, 4)])
  expect found.cost == plain.align(Grid { frames: tune("C...DF"), moments, skips }).cost
}
