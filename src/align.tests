import ./grid { Skip }
import ./grids { random_grid, tune }

type Side = Int where 1 <= it <= 24
type SmallTileSide = Int where 1 <= it <= 9

test "gives the plain version's cost and path, wherever the tiles' edges fall" (
  seed: Int,
  frames: Side,
  moments: Side,
  columns: SmallTileSide,
  diagonals: SmallTileSide,
) {
  grid = random_grid(seed, frames, moments)
  expect cheapest(grid, Tile { columns, diagonals }) == plain.align(grid)
}

test "agrees with the plain version around the edges of a vector and of a real tile" {
  (frames, moments) = each((9, 63), (9, 64), (9, 65), (5, 512), (5, 513), (20, 1100), (2100, 9))
  grid = Grid { ..random_grid(moments, frames, moments), skips: [] }
  expect align(grid) == plain.align(grid)
}

test "costs stay exact far beyond 16 bits" {
  grid = Grid { frames: tune("C".repeat(3000)), moments: tune("DD"), skips: [] }
  expect align(grid).cost == 3000 * 255
}

test "one skip may follow another" {
  skips: List<Skip> = [Skip { from: 1, to: 4 }, Skip { from: 5, to: 8 }]
  found = align(Grid { frames: tune("CDEF."), moments: tune("CDCDEFEF."), skips })
  expect found.path.map(cell => cell.moment) == [0, 1, 4, 5, 8]
}
