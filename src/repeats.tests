import ./made_up { verdicts_of }
import ./score

// The repeat's first ending is whatever `first_time` has beyond the size of `second_time`.
fn is_taker(first_time: Str, second_time: Str) -> Bool {
  verdicts = verdicts_of("{first_time}{second_time}")
  repeat = score.Repeat { first: 0, ending: second_time.size, end: first_time.size }
  shows_take(verdicts, Detour { repeat, start: repeat.ending, end: verdicts.size })
}

test is_taker {
  "tttt", "tttp"  => true
  "tttt", "ttpp"  => false
  "pttt", "pttt"  => true
  "pttt", "tttp"  => false
  "rrrt", "rrrt"  => true
  "rrtt", "rrtp"  => false
  "hsh", "sht"    => true
  "ttt", "hsh"    => false
  "rr", "rr"      => false
  "tttppp", "ttp" => true
  "ttpttt", "ptt" => false
  "attt", "tttt"  => true
  "aatt", "tttt"  => false
  "tttt", "ttaa"  => false
  "tttt", "ttuu"  => false
}
