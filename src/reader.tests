import random
import ./lines

fn plainly(text: [u8]) -> Recording? {
  recording.parse(try text.utf8()) catch _ { none }
}

fn digits(edit rng: random.Rng, count: Int) -> Text {
  List.filled_by(count, _ => "{rng.below(10)}").join("")
}

const odd_fields = ["1e-05", "5.", ".5", "+1", "-0", " 1", "0.123456789", "16777217", "3e38", "0"]

// A recording with no mistakes, in any of the forms that README.md allows.
fn any_recording(seed: Int, frame_count: Size) -> Text {
  var rng = random.new(seed)
  separator = [",", ",", " ", "\t", ", "][rng.below(5)]
  ending = ["\n", "\r\n"][rng.below(2)]
  (oddness, time_decimals) = ([0.0, 0.01, 0.2][rng.below(3)], 1 + rng.below(30))

  var text = if rng.chance(0.2) { "\u{feff}" } else { "" }
  if rng.chance(0.5) {
    text.add("t A Bb B C C# D Eb E F F# G Ab".replace(" ", separator) + ending)
  }

  for frame in 0..frame_count {
    if rng.chance(oddness) {
      text.add(["", "# é,1,1,1,1,1,1,1,1,1,1,1,1", " "][rng.below(3)] + ending)
    }

    text.add("{2 * frame}.{digits(edit rng, time_decimals)}")
    gap = if rng.chance(oddness) { [",", " "][rng.below(2)] } else { separator }
    for _ in 0..12 {
      text.add(gap)
      if rng.chance(oddness / 4.0) {
        text.add(odd_fields[rng.below(odd_fields.size)])
      } else if rng.chance(0.1) {
        text.add(digits(edit rng, 1 + rng.below(8)))
      } else {
        whole = rng.below(3)
        text.add("{digits(edit rng, whole)}.{digits(edit rng, 1 + rng.below(7 - whole))}")
      }
    }

    if frame < frame_count - 1 or rng.chance(0.5) { text.add(ending) }
  }

  text
}

type FrameCount = Int where 1 <= it <= 600
type SmallPiece = Int where 1 <= it <= 40_000

test "reads what the plain version does, in pieces of any size" (
  seed: Int,
  frames: FrameCount,
  size: SmallPiece,
) {
  text = any_recording(seed, frames)
  expect in_pieces(text, size) == recording.parse(text)
}

test "a damaged recording is read as the plain version reads it, or refused" (
  seed: Int,
  position: u16,
  byte: u8,
) {
  var text = copy any_recording(seed, 8).bytes
  likely = "0., \n\r#e-/:\u{1e}>".bytes
  text[Int(position) % text.size] = if byte < 192 { likely[byte % likely.size] } else { byte *% 5 }
  expect in_pieces(text, 1000) == plainly(text)
  if text.utf8() is some(valid) {
    _ = parse(valid) catch _ { return }
  }
}

test "ordinary lines are read by the quick code" {
  line = "1.5" + each(",0.1234", " 12", ",0.123456").repeat(12) + each("\n", "\r\n")
  var reader = Reader.new(0)
  expect reader.add_line(line.trim())
  expect reader.split_lines(line.repeat(20), 0) == 21 - reach.ceil_div(line.size)
}

test "a field that ends just past the first mask isn't cut there" {
  time = "1." + "0".repeat(each(14..30))
  fields = ",0.123456".repeat(4) + each(",1234567890", ",12345x1") + ",1".repeat(each(6, 7))
  text = "0{",1".repeat(12)}\n{time}{fields}\n#{"-".repeat(reach)}"
  expect in_pieces(text, 1000) == plainly(text)
}

test "a second byte-order mark is left to the plain version" {
  expect parse("\u{feff}\u{feff}0{",1".repeat(12)}").times == [0]
}

type Length = Int where 1 <= it <= 8

test "a word is the number that `to_f32` reads, unless it's odd" (picks: [u8; 8], length: Length) {
  field = picks[..length].map(pick => if pick < 240 {
    "01234567899.".bytes[pick % 12]
  } else {
    pick *% 37
  })

  var word: Word = 0, numbers = [F32(0); lanes], is_odd = [u8(0); lanes]
  for byte in field { word = (word >> 8) | (u64(byte ^ '0') << 56) }
  to_numbers([word; lanes], edit numbers, edit is_odd)

  is_plain =
    field.all(byte => byte.is_digit() or byte == '.') and field.count(byte => byte == '.') <= 1
  expect (is_odd[0] == 0) == (is_plain and field.last() != '.')
  if is_odd[0] == 0 { expect field.utf8()?.to_f32() == numbers[0] }
}

test "a time is the number that `to_float` reads" (picks: [u8; 17], length: u8) {
  field = picks[..length % 18].map(
    pick => "0123456789012345678901234567890123456789...e-".bytes[pick % 45]
  )
  expect to_seconds(field) == field.to_float()
}

test "a mistake among quick lines is worded by the plain version" {
  rest = ",0.5".repeat(11)
  middle = each("3,1", "2,1", "x,1", "-1,1", "4,-1", "4,1,1", "4,1e39", "4,.", "4,", "4 1")
  text = "1,1{rest}\n3,1{rest}\n{middle}{rest}\n9,1{rest}\n#{"-".repeat(reach)}"
  expect in_pieces(text, 1000) is none
  expect parse(text) fails lines.Mistake { line: 3, .. }
}

test "a piece may end anywhere: in a byte-order mark, a character, a field or a line's ending" {
  header = "\u{feff}t,A,Bb,B,C,C#,D,Eb,E,F,F#,G,Ab\r\n# é\r\n"
  text = header + List.filled_by(12, i => "{i}.5,{i}{",0.125".repeat(11)}\r\n").join("")
  expected = recording.parse(text)
  for size in 1..=text.size + 1 { expect in_pieces(text, size) == expected }
}

test "a line that's longer than a piece is read by the quick reader too" {
  text = "0{",1".repeat(12)}\n#{"-".repeat(5000)}\n1{",2".repeat(12)}"
  expect in_pieces(text, 400) == recording.parse(text)
}

test "a file may end at the end of a piece or of a block, or be empty" {
  line_count = each(0, 1, block_size - 1, block_size, block_size + 1, 2 * block_size)
  text = List.filled_by(line_count, i => "{i.zero_pad(7)}{",1".repeat(11)},{i % 7}\n").join("")
  expect in_pieces(text, each(max(text.size, 1), 32 * 16)) == plainly(text)
}

type Unreadable {}

// Reads a file that's said to have `size` bytes, and can't be read from `bad_byte` on.
fn read_file(bytes: [u8], size: Size, bad_byte: Size) -> Recording? {
  read(size, (at, edit piece) => {
    own = bytes[at..].first_items(piece.size)
    if at + own.size > bad_byte { fail Unreadable {} }
    piece[..own.size].copy_from(own)
    own.size
  }, 1000)
}

test "a file is read to its real end, and one that can't be isn't taken for a shorter one" {
  text = any_recording(3, 40)
  expect read_file(text, each(0, 100, 1 << 20), text.size) == recording.parse(text)
  expect read_file(text, text.size, each(0, text.size / 2, text.size - 1)) fails Unreadable {}
}

// As a program would write it, with the same few decimals in every field, so that its blocks pack.
fn ordinary_recording(seed: Int, frame_count: Size) -> Text {
  var rng = random.new(seed), text = ""
  decimals = rng.below(5)
  for frame in 0..frame_count {
    text.add((F64(frame) / 86.0).to_fixed(4))
    loudness = rng.float()
    for _ in 0..12 {
      text.add(",{(6.0 * loudness * rng.float().powi(4)).to_fixed(decimals)}")
    }

    text.add("\n")
  }

  text
}

test "ordinary recordings are read as the plain version reads them" (
  seed: Int,
  frames: FrameCount,
) {
  text = ordinary_recording(seed, frames)
  expect in_pieces(text, 4096) == recording.parse(text)
}

test "a recording of several blocks is compared with the plain version's" {
  expect parse(ordinary_recording(each(1, 2), 2 * block_size + 9), 5000).times.size
    == 2 * block_size + 9
}

type Mark =
  | point
  | comma
  | space
  | tab
  | newline
  | carriage_return
  | hash
  | exponent
  | minus
  | digit

type Slip = insert(Mark) | remove | repeat_rest_of_line

test "so is one in which fields have been cut, joined or repeated" (
  seed: Int,
  slips: [(u16, Slip); 3],
  size: SmallPiece,
) {
  var text = copy any_recording(seed, 16).bytes
  for (position, slip) in slips {
    at = Int(position) * 7 % text.size
    match slip {
      :insert(mark) => text.insert(at, "., \t\n\r#e-7".bytes[Int(mark)])
      :remove => _ = text.remove(at)
      :repeat_rest_of_line => text = concat([text[..at + text[at..].find_or_end('\n')], text[at..]])
    }

    expect in_pieces(text, size) == plainly(text)
  }
}

test "a time with more digits than an F64 holds is rounded just once" {
  field = each("9007199254.740993", "9.007199254740995", "99999999.99999999", "0.9007199254740993")
  expect to_seconds(field) == field.to_float()
}

test "a line with both commas and spaces is split at its commas, time and all" {
  text = "1{" 1".repeat(12)}\n5{each(" 6", " ")},1{" ,1".repeat(11)}\n#{"-".repeat(reach)}"
  expect in_pieces(text, 1000) == plainly(text)
}
