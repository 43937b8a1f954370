// Shows that an alignment's steps are the ones that the score marks.
part of judge

proof fn step_is_as_marked(
  score: Score,
  route: Route,
  moments: [ScoreMoment],
  grid: Grid,
  from: Cell,
  to: Cell,
) {
  require route.is_part_of(score), timeline.follow(route, moments), optimum.is_step(grid, from, to)
  require grid.moments.size == moments.size, grid.skips.size == route.detours.size
  require every i, skip in grid.skips {
    timeline.leaves_out(route, moments, skip.from, skip.to, route.detours[i])
  }

  claim is_as_marked(score, route, moments, from, to)
}

// Up to the cell at `last`, the path has been in every visit that isn't in a detour.
proof fn only_detours_are_missed(
  score: Score,
  route: Route,
  moments: [ScoreMoment],
  path: [Cell],
  last: Int,
) {
  require timeline.follow(route, moments), 0 <= last < path.size, path[0].moment == 0
  require every cell in path { cell.moment < moments.size }
  require every i in 1..path.size { is_as_marked(score, route, moments, path[i - 1], path[i]) }
  decreases last
  claim every visit in 0..timeline.position(route, moments, path[last].moment) + 1 {
    (any detour in route.detours { detour.start <= visit < detour.end })
      or any at in 0..last + 1 { timeline.position(route, moments, path[at].moment) == visit }
  }

  if last > 0 {
    only_detours_are_missed(score, route, moments, path, last - 1)
  }
}
