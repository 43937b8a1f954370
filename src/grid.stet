// The table that an alignment crosses. It has a row for each recorded frame and a column for each
// moment of the score, and a cell costs the distance between the two sounds.
import ./chroma { Chroma }

// A path has fewer than twice this many cells, so its cost fits in 31 bits.
pub const max_side = 4_000_000

pub type Sounds = List<Chroma> where 1 <= it.size <= max_side

// A path may go from the moment `from` straight to the moment `to`, and leave out those between.
pub data Skip { from: Size, to: Size } where from + 1 < to

pub data Grid { frames: Sounds, moments: Sounds, skips: List<Skip> }
  where skips.all(skip => skip.to < moments.size)

// A path has a cell for each frame, so they're kept small.
pub data Cell { frame: Position, moment: Position }
pub type Position = u32 where it < max_side

pub fn Cell.new(frame: Size, moment: Size) -> Cell {
  Cell { frame: u32(frame), moment: u32(moment) }
}

// `cost` is the sum over the cells of `path`.
pub data Alignment { cost: Int, path: List<Cell> }
