// Reads the groups of part, bars and file that come with --takes.
import ./route { Range, Route }
import ./score { Score }

pub const words_per_group = 3

pub data Group { part: Size, range: Range, file_name: Text }

pub data WrongGroup { message: Text }

// This needs no score, so it can come before any file is read.
pub fn check_complete(words: [Str]) {
  left_over = words.last_items(words.size % words_per_group)
  if not left_over.is_empty() {
    fail WrongGroup { message: "the take `{left_over.join(" ")}` needs a part, bars and a file" }
  }
}

pub fn parse(score: Score, route: Route, words: [Str]) -> List<Group> {
  require words.size % words_per_group == 0

  var visits = Map<Text, Size>()
  for at, visit in route.visits { visits[visit.label(score)] = at }

  words.chunks(words_per_group).map(group => {
    part = score.parts.find_where(each => each.name == group[0])
      else fail WrongGroup { message: "the score has no part {group[0]}" }

    range = if group[1] == "all" { route.whole() } else { parse_range(group[1], visits) }
    Group { part, range, file_name: group[2] }
  })
}

// `visits` has the position of each label's visit. No label has a dash.
fn parse_range(bars: Str, visits: Map<Text, Size>) -> Range {
  (first, rest) = bars.cut('-')
  last = rest else ""
  if first.is_empty() or last.is_empty() {
    fail WrongGroup { message: "expected `all` or FIRST-LAST in place of `{bars}`" }
  }

  start = visits.get(first) else fail no_bar(first, bars)
  end = (visits.get(last) else fail no_bar(last, bars)) + 1
  if end <= start {
    fail WrongGroup { message: "the bars `{bars}` run backward" }
  }

  Range { start, end }
}

fn no_bar(label: Str, bars: Str) -> WrongGroup {
  WrongGroup { message: "in `{bars}`, the table has no bar `{label}`" }
}
