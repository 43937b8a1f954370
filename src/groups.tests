// The visits are 1, 2, 3a, 1 again, 2 again, 3b and all.
const written = "parts a b c d\nbars 1-2 4\nbars 3a 4\nbars 3b 4\nbars all 4\nrepeat 1 3a ending 3a"

// The groups that these words make, or what's wrong with them. Commas separate the words.
fn read_groups(line: Str) -> Text {
  (parsed, words) = (score.parse(written), line.split(',').list())
  check_complete(words) catch e { return e.message }
  found = parse(parsed, route.unfold(parsed), words) catch e { return e.message }
  found.map(each => "{each.part} {each.range.start}..{each.range.end} {each.file_name}").join(", ")
}

test read_groups {
  "a,all,x"                  => "0 0..7 x"
  "d,2-2,x,b,1-3b,y,d,1-2,x" => "3 1..2 x, 1 0..6 y, 3 0..2 x"
  "a,2-1 again,x"            => "0 1..4 x"
  "a,2 again-all,x"          => "0 4..7 x"
  "a,all-all,all"            => "0 6..7 all"

  "a"                        => "the take `a` needs a part, bars and a file"
  "a,all,x,b,1-2"            => "the take `b 1-2` needs a part, bars and a file"
  "a,all,x,e,all,x"          => "the score has no part e"
  "a,0-2,x,e,all,x"          => "in `0-2`, the table has no bar `0`"
  "a,1-3a again,x"           => "in `1-3a again`, the table has no bar `3a again`"
  "a,1-2-3b,x"               => "in `1-2-3b`, the table has no bar `2-3b`"
  "a,2,x"                    => "expected `all` or FIRST-LAST in place of `2`"
  "a,2-,x"                   => "expected `all` or FIRST-LAST in place of `2-`"
  "a,2-1,x"                  => "the bars `2-1` run backward"
  "a,1 again-3a,x"           => "the bars `1 again-3a` run backward"
}
