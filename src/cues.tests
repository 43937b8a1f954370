import ./made_up { timed }

fn times_of(start: Int, end: Int) -> Text { times(Stretch { start, end }) }

test times_of {
  0, 0                         => "from 0:00.0 to 0:00.0"
  99_999, 100_001              => "from 0:00.0 to 0:00.2"
  100_000, 200_000             => "from 0:00.1 to 0:00.2"
  59_500_000, 62_700_000       => "from 0:59.5 to 1:02.7"
  59_999_999, 59_999_999       => "from 0:59.9 to 1:00.0"
  3_596_500_000, 3_600_500_000 => "from 59:56.5 to 60:00.5"
  0, 10_000_000_000_000_000    => "from 0:00.0 to 166666666:40.0"
}

// Each digit is a visit's recording. Visit n is timed from 10 n to 10 n + 9, after 100 times that
// digit.
fn cues_of(digits: Str, start: Size, end: Size) -> Text {
  verdicts = List.filled_by(digits.size, visit => {
    source = digits[visit].to_digit(10) else return Verdict.rest
    Verdict.timed(timed(9, 100 * source + 10 * visit, source))
  })

  of_visits(Range { start, end }, verdicts)
    .map(cue => "{cue.source}: {cue.stretch.start}-{cue.stretch.end}")
    .join(", ")
}

test cues_of {
  "1111", 0, 4 => "1: 100-139"
  "1111", 2, 3 => "1: 120-129"
  ".112", 1, 3 => "1: 110-129"
  "1122", 0, 4 => "1: 100-119, 2: 220-239"
  "2211", 1, 3 => "2: 210-219, 1: 120-129"
  "1221", 0, 4 => "1: 100-109, 2: 210-229, 1: 130-139"
}
