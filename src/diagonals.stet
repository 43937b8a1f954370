// The vector code. It works down a strip of neighboring columns, one diagonal at a time.
//
// Diagonal d has the cell (frame d - k, column k) for each column k of the strip. A cell's total
// needs only the two diagonals before its own, so all of a diagonal's cells are computed side by
// side. Diagonals run off the top and the bottom of the table, so that each is equally long, and
// the loop has no edge cases: the cells above start out as `unreachable`, and no cell of the table
// depends on those below.
import ./chroma { Chroma }

const lanes = 64

// More than any path costs. Cells outside the table add at most one strip's costs to it.
pub const unreachable: u32 = 1 << 31

// The frames, with a plane for each pitch class. A plane runs backward in time, as a diagonal does,
// and has `margin` zeros at each end.
pub type Planes { shares: List<u8>, frame_count: Size, margin: Size }

pub fn Planes.new(frames: [Chroma], max_columns: Size) -> Planes {
  margin = max_columns.round_up(lanes)
  plane_size = frames.size + 2 * margin
  var shares = List.filled(12 * plane_size, u8(0))
  for frame, sound in frames {
    at = margin + frames.size - 1 - frame
    for class, share in sound { shares[class * plane_size + at] = share }
  }

  Planes { shares, frame_count: frames.size, margin }
}

// The moments of `lanes` columns, with a row for each pitch class.
type Block = [[u8; lanes]; 12]

fn blocks_of(moments: [Chroma]) -> List<Block> {
  var blocks: List<Block> = List.filled(moments.size.ceil_div(lanes), [[u8(0); lanes]; 12])
  for column, sound in moments {
    for class, share in sound { blocks[column / lanes][class][column % lanes] = share }
  }

  blocks
}

// The totals on the two diagonals before `diagonal`. Column k is at k + 1, and at 0 is the cell
// that the diagonal would have just left of the strip.
pub type Front {
  pub readonly diagonal: Size,
  pub readonly older: List<u32>,
  pub readonly last: List<u32>,
}

pub type Strip { blocks: List<Block>, entries: List<u32>, corner: u32 }

// `entries` has a total for each frame, which is that of the cheapest cell with a step into the
// strip's first column. `corner` is the total above the first of them.
pub fn Strip.new(moments: [Chroma], take entries: List<u32>, corner: u32) -> Strip {
  Strip { blocks: blocks_of(moments), entries, corner }
}

pub fn Strip.first_front(self) -> Front {
  var older = List.filled(@blocks.size * lanes + 1, unreachable), last = copy older
  older[0] = @corner
  last[0] = @entries[0]
  Front { diagonal: 0, older, last }
}

// Computes the diagonals from the front's up to `end`, and passes each to `visit`.
pub simd fn Strip.sweep(self, planes: Planes, edit front: Front, end: Size, visit: fn([u32])) {
  plane_size = planes.frame_count + 2 * planes.margin
  var older = copy front.older, last = copy front.last, next = copy front.last
  for diagonal in front.diagonal..end {
    next[0] = @entries.get(diagonal + 1) else unreachable
    at = planes.margin + planes.frame_count - 1 - diagonal
    fill_diagonal(planes.shares[at..], plane_size, @blocks, older, last, edit next)
    visit(next)
    swap(edit older, edit last)
    swap(edit last, edit next)
  }

  front = Front { diagonal: end, older, last }
}

inline fn fill_diagonal(
  shares: [u8],
  plane_size: Size,
  blocks: [Block],
  older: [u32],
  last: [u32],
  edit next: [u32],
) {
  for index, written in blocks {
    column = index * lanes
    var costs = [u8(chroma.whole); lanes]
    for class in 0..12 {
      heard = shares[class * plane_size + column..][..lanes]
      for k in 0..lanes {
        costs[k] = costs[k].saturating_sub(min(heard[k], written[class][k]))
      }
    }

    corners = older[column..][..lanes]
    sides = last[column..][..lanes + 1]
    edit totals = next[column + 1..][..lanes]

    // This never wraps: see `unreachable`.
    for k in 0..lanes {
      totals[k] = min(corners[k], min(sides[k], sides[k + 1])) +% u32(costs[k])
    }
  }
}
