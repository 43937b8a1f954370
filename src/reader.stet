// Reads a recording quickly, a piece at a time. It gives up on a file with a mistake, and leaves it
// to `recording.parse` to say what's wrong.
//
// Most lines have twelve strengths of up to eight characters, with one comma or space before each.
// Each such field is loaded as a word, and vector code turns many words into numbers at once. Any
// other line is read as the plain version reads it.
import masks
import ./grid { Sounds }
import ./loudness { Planes, Strengths, block_size }
import ./recording { Columns, Recording, Time }

// A piece of this many bytes stays in the cache. Tests use smaller ones, to cross many edges.
type PieceSize = Size where it > 0
const cached_size = 128 * 1024

// Reads a file of about `size` bytes, or returns none if it gives up. `read_at` fills a piece with
// the bytes from a position on, and returns how many there were.
pub fn read<E>(
  size: Size,
  read_at: fn(Size, edit [u8]) -> Size fails E,
  piece_size: PieceSize = cached_size,
) -> Recording? {
  claim if succeeds and result is some(found) { found.times_rise() }

  var reader = Reader.new(size), piece = List.filled(min(size + 1, piece_size), u8(0)), at = 0
  loop {
    count = read_at(at, edit piece)
    used = try reader.add(piece[..count], count < piece.size)
    if count < piece.size { return reader.finish() }

    // The piece has to hold a whole line.
    if used == 0 { piece.grow_by(piece.size, 0) }
    at += used
  }
}

// Reads a whole text just as a file is read, and has the plain version word any mistake.
pub fn parse(text: Str, piece_size: PieceSize = cached_size) -> Recording {
  tested claim same as recording.parse
  claim if succeeds { result.times_rise() }

  in_pieces(text, piece_size) else recording.parse(text)
}

fn in_pieces(bytes: [u8], piece_size: PieceSize) -> Recording? {
  claim if result is some(found) { found.times_rise() }

  read(bytes.size, (at, edit piece) => {
    own = bytes[at..].first_items(piece.size)
    piece[..own.size].copy_from(own)
    own.size
  }, piece_size)
}

// A quick line is shorter than this, so the ends of its fields can be found in two masks.
const max_line = 128

// How far past a quick line's start it may be read.
const reach = 2 * max_line

// A byte for each character of a field, with the last one at the top and 0 for the digit 0.
type Word = u64

// How many words are turned into numbers at once.
const lanes = 16

const ones: Word = 0x0101_0101_0101_0101

// The block that's being read has `size` frames in `planes`.
type Reader {
  columns: Columns = [0, 1, 2, 3, 4, 5, 6, 7, 8, 9, 10, 11],
  separator: u8 = ',',
  is_at_start: Bool = true,
  times: List<Time> = [],
  strengths: Strengths = Strengths.new(),
  planes: Box<Planes> = Box.of([[0.0; block_size]; 12]),
  size: Size = 0,
  // The quick lines that aren't in `planes` yet: each column's words, and where the lines start.
  words: Box<[[Word; block_size]; 12]> = Box.of([[0; block_size]; 12]),
  starts: Box<[Size; block_size + 1]> = Box.of([0; block_size + 1]),
}

fn Reader.new(file_size: Size) -> Reader {
  // A line has at least 26 bytes. Room that isn't used costs nothing.
  var reader = Reader {}
  reader.times.reserve(min(file_size / 26 + 1, grid.max_side))
  reader
}

// Reads whole lines from the start of `bytes`, and returns how many bytes they have. The next piece
// has to begin with the rest. Returns none if it gives up.
fn Reader.add(edit self, bytes: [u8], is_last: Bool) -> Size? {
  var at = 0
  if @is_at_start and bytes.starts_with("\u{feff}") {
    at = 3
    if bytes[at..].starts_with("\u{feff}") { return none }
  }

  while at < bytes.size {
    // Until there's a frame, a line may be a header.
    if not @times.is_empty() { at = try @add_quick_lines(bytes, at) }
    if @size < block_size {
      if not is_last and bytes.size - at < reach { break }
      end = at + bytes[at..].find_or_end('\n')
      if not is_last and end == bytes.size { break }
      if not @add_line(bytes[at..end]) { return none }
      at = min(end + 1, bytes.size)
    }

    @is_at_start = false
    if @size == block_size {
      @strengths.add(@planes, block_size)
      @size = 0
    }
  }

  if @is_at_start { 0 } else { at }
}

fn Reader.finish(take self) -> Recording? {
  claim if result is some(found) { found.times_rise() }

  Reader { times, strengths, planes, size, .. } = take self
  for i in 1..times.size {
    if times[i - 1] >= times[i] { return none }
  }

  var all = strengths
  all.add(planes, size)
  Recording { times, frames: try Sounds.of(all.into_sounds()) }
}

// Returns false if it has a mistake.
fn Reader.add_line(edit self, bytes: [u8]) -> Bool {
  line = (bytes.utf8() else return false).trim()
  if line.is_empty() or line.starts_with("#") { return true }
  fields = recording.split_fields(line)
  if fields.size != 13 { return false }
  if @times.is_empty() and fields[0].to_float() is none {
    @columns = recording.parse_header(fields[1..]) catch _ { return false }
    return true
  }

  @times.push(recording.parse_time(fields[0]) catch _ { return false })
  for class, strength in (recording.parse_strengths(fields[1..], @columns) catch _ {
    return false
  }) {
    @planes[class][@size] = strength
  }

  @size += 1
  @separator = if line.has(',') { ',' } else if line.has('\t') { '\t' } else { ' ' }
  true
}

// Reads quick lines until the block is full or there's another kind, and returns where they end.
fn Reader.add_quick_lines(edit self, bytes: [u8], start: Size) -> Size? {
  first = @size
  count = @split_lines(bytes, start)
  if count == 0 { return start }

  var is_odd = [u8(0); block_size], numbers = [F32(0); block_size]
  size = count.round_up(lanes)
  for column, class in @columns {
    to_numbers(@words[column][..size], edit numbers[..size], edit is_odd[..size])
    @planes[class][first..][..count].copy_from(numbers[..count])
  }

  // A field such as 1e-05 is as short as the others, but isn't just digits.
  if is_odd[..count].has(1) {
    for line in 0..count {
      if is_odd[line] == 0 { continue }
      fields = recording.split_fields((try bytes[@starts[line]..@starts[line + 1]].utf8()).trim())
      if fields.size != 13 { return none }
      @times[@times.size - count + line] = recording.parse_time(fields[0]) catch _ { return none }
      for class, strength in (recording.parse_strengths(fields[1..], @columns) catch _ {
        return none
      }) {
        @planes[class][first + line] = strength
      }
    }
  }

  @size += count
  @starts[count]
}

// Adds the times of some quick lines, sets their words and starts, and returns how many there are.
simd fn Reader.split_lines(edit self, bytes: [u8], start: Size) -> Size {
  var at = start, count = 0
  separator = @separator
  edit words = @words
  while count < block_size - @size and at + reach <= bytes.size {
    line = bytes[at..][..reach]
    early = masks.first_set_bit(masks.bitmask_x64(k => line[k] == '\n'))
    late = masks.first_set_bit(masks.bitmask_x64(k => line[64 + k] == '\n'))
    size = if early < 64 { early } else { 64 + late }
    if size == 0 or size == max_line { break }

    // Each mask has the starts of six fields. One that's missing comes out empty, or too long, or
    // else leaves `from` beyond the first mask.
    var ends = masks.bitmask_x64(k => line[k] == separator), from = 0
    time_size = masks.first_set_bit(ends)
    var field = time_size + 1, sizes: u64 = 0
    for column in 0..12 {
      ends = masks.clear_first_set_bit(ends)
      if column == 5 {
        from = field
        ends = masks.bitmask_x64(k => line[from + k] == separator)
      }

      end = if column < 11 {
        from + masks.first_set_bit(ends)
      } else {
        size - Int(line[size - 1] == '\r')
      }

      spare = u64.wrap(8 - (end - field))
      sizes |= spare
      words[column][count] = (line.load_le64(field) ^ (ones * '0')) <<% Int((spare <<% 3) & 63)
      field = end + 1
    }

    if sizes >= 8 or from > 64 { break }
    @times.push(recording.to_time(to_seconds(line[..time_size]) else break) else break)
    @starts[count] = at
    (at, count) = (at + size + 1, count + 1)
  }

  @starts[count] = at
  count
}

const powers_of_ten: List<F64> = List.filled_by(16, power => F64(10.pow(power)))

// Reads what `to_float` does. Up to 15 digits are the quotient of two exact F64s.
inline fn to_seconds(field: [u8]) -> F64? {
  if field.size < 2 or field.size > 15 { return field.to_float() }
  var digits = 0, decimals = 0
  for at, byte in field {
    if byte.is_digit() {
      digits = 10 * digits + (byte - '0')
    } else if byte == '.' and decimals == 0 and at < field.size - 1 {
      decimals = field.size - 1 - at
    } else {
      return field.to_float()
    }
  }

  F64(digits) / powers_of_ten[decimals]
}

// Sets `is_odd` for a word that isn't digits with at most one point before the last. A number with
// a point has at most seven digits, so it's the quotient of two exact F32s, and is rounded just
// once.
simd fn to_numbers(words: [Word], edit numbers: [F32], edit is_odd: [u8]) {
  require numbers.size == words.size, is_odd.size == words.size, words.size % lanes == 0

  scales: [F32; 8] = [1.0, 1e1, 1e2, 1e3, 1e4, 1e5, 1e6, 1e7]
  for at in 0..words.size by lanes {
    var row: [Word; lanes] = [0; lanes]
    var flaws: [Word; lanes] = [0; lanes]
    var decimals = [u32(0); lanes]
    row.copy_from(words[at..][..lanes])
    for k in 0..lanes { (row[k], decimals[k], flaws[k]) = without_point(row[k]) }

    edit own_numbers = numbers[at..][..lanes]
    edit own_is_odd = is_odd[at..][..lanes]
    for k in 0..lanes {
      own_numbers[k] = F32(value_of(row[k])) / scales[Int(decimals[k] & 7)]
    }

    for k in 0..lanes {
      own_is_odd[k] |= if flaws[k] == 0 { 0 } else { 1 }
    }
  }
}

spec fn byte_at(word: Word, at: Int) -> Word {
  require 0 <= at < 8

  (word >> (8 * at)) & 255
}

spec fn is_digits(word: Word) -> Bool {
  every at in 0..8 { byte_at(word, at) <= 9 }
}

// It has a point here, and digits elsewhere.
spec fn has_point(word: Word, at: Int) -> Bool {
  every i in 0..8 {
    if i == at { byte_at(word, i) == '.' ^ '0' } else { byte_at(word, i) <= 9 }
  }
}

// Returns the word's digits, how many of them come after its point, and 0 unless it's odd.
inline fn without_point(word: Word) -> (Word, u32, Word) {
  spec digits = result.0
  spec decimals = result.1
  spec flaws = result.2
  claim (flaws == 0) == (is_digits(word) or any at in 0..7 { has_point(word, at) }) by bits
  claim if is_digits(word) { digits == word and decimals == 0 } by bits
  claim every at in 0..7 {
    if has_point(word, at) {
      decimals == 7 - at and byte_at(digits, 0) == 0 and every i in 1..8 {
        byte_at(digits, i) == byte_at(word, if i <= at { i - 1 } else { i })
      }
    }
  } by bits

  // Of a digit and a point, only the point has this bit.
  point = (word >> 4) & ones
  point_byte = (point <<% 8) -% point
  rest = word ^ (point_byte & (ones * ('.' ^ '0')))
  too_high = ((rest +% ones * 0x76) | rest) & (ones * 0x80)

  // The digits before the point move up into its place.
  before = if point == 0 { 0 } else { rest & (point -% 1) }
  (
    (rest ^ before) | (before <<% 8),
    u32((point *% 0x0706_0504_0302_0100) >> 56),
    too_high | (rest & point_byte) | (point & (point -% 1)) | (point >> 56),
  )
}

inline fn value_of(digits: Word) -> i32 {
  claim if is_digits(digits) {
    result
      == 10_000_000 * byte_at(digits, 0)
        + 1_000_000 * byte_at(digits, 1)
        + 100_000 * byte_at(digits, 2)
        + 10_000 * byte_at(digits, 3)
        + 1000 * byte_at(digits, 4)
        + 100 * byte_at(digits, 5)
        + 10 * byte_at(digits, 6)
        + byte_at(digits, 7)
  }

  pairs = (digits *% 10 +% (digits >> 8)) & 0x00ff_00ff_00ff_00ff
  fours = (pairs *% 100 +% (pairs >> 16)) & 0x0000_ffff_0000_ffff

  i32((fours & 0xffff) * 10_000 + (fours >> 32))
}
