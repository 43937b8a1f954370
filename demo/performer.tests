import /src/recording
import /src/score

// The strongest pitch class in each frame, as a hexadecimal digit, or a dot for silence.
fn strongest_classes(bars: [Played]) -> Text {
  written = score.parse("parts a b c d\nbars 1 2\na 1 1 1 D\na 1 2 1 E")
  room = Room { frames_per_second: 4.0, echo_seconds: 0.01 }
  frames = recording.parse(record(written, 0, bars, room)).frames
  frames
    .map(frame => {
      class = frame.find_where(share => share > 100) else return "."
      class.hex(1)
    })
    .join("")
}

test strongest_classes {
  [Played { bar: 0, tempo: 60.0 }]                                   => "....22224444...."
  [Played { bar: 0, tempo: 120.0 }, Played { bar: 0, tempo: 240.0 }] => "....224424...."
  [Played { bar: 0, tempo: 120.0, manner: :wrong_notes }]            => "....88aa...."
  [Played { bar: 0, tempo: 120.0, manner: :silent }]                 => "............"
}
