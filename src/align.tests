import ./grid { Skip }
import ./grids { played_grid, random_grid, tune }

type Side = Int where 1 <= it <= 24
type FewSteps = Int where 1 <= it <= 40

test "gives the plain version's cost and path, wherever the pieces' edges fall" (
  seed: Int,
  frames: Side,
  moments: Side,
  kept: FewSteps,
) {
  grid = random_grid(seed, frames, moments)
  expect cheapest(grid, kept) == plain.align(grid)
}

test "agrees with the plain version around the edges of a tile, a band and a piece" {
  (frames, moments) = each(
    (9, 63),
    (9, 64),
    (9, 65),
    (5, 512),
    (5, 513),
    (20, 1100),
    (2100, 9),
    (63, 9),
    (64, 9),
    (65, 40),
    (2047, 3),
    (2048, 3),
    (2049, 5),
    (4097, 4),
  )
  grid = random_grid(moments, frames, moments)
  expect align(grid) == plain.align(grid)
  expect align(Grid { ..grid, skips: [] }) == plain.align(Grid { ..grid, skips: [] })
}

type Frames = Int where 1 <= it <= 4500

test "agrees with the plain version on long notes, over several bands" (
  seed: Int,
  frames: Frames,
  moments: Side,
  kept: FewSteps,
) {
  grid = played_grid(seed, frames, moments)
  expect cheapest(grid, kept) == plain.align(grid)
}

test "costs stay exact far beyond 16 bits" {
  grid = Grid { frames: tune("C".repeat(3000)), moments: tune("DD"), skips: [] }
  expect align(grid).cost == 3000 * 255
}

test "one skip may follow another" {
  skips: List<Skip> = [Skip { from: 1, to: 4 }, Skip { from: 5, to: 8 }]
  found = align(Grid { frames: tune("CDEF."), moments: tune("CDCDEFEF."), skips })
  expect found.path.map(cell => cell.moment) == [0, 1, 4, 5, 8]
}
