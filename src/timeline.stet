// One player's part along the route, cut into the moments that a recording is compared with.
part proofs/edges

import ./chroma { Chroma, PitchSet, has_class }
import ./grid { Skip }
import ./route { Detour, Route }
import ./score { Bar, Note, Score, Ticks, rest_between, ticks_per_beat }

// Longer notes get more moments, so that it costs more to pass over them unheard.
const max_moment_ticks = ticks_per_beat / 4

// `tick` counts from the start of the bar. `visit` is none before the first bar and after the last.
pub data ScoreMoment { visit: Size?, tick: Ticks, pitches: PitchSet }

pub data Timeline { moments: List<ScoreMoment>, skips: List<Skip> }

// A time within one bar during which the same pitch classes sound.
data Segment { start: Ticks, ticks: Ticks, pitches: PitchSet } where ticks > 0

// A part's notes, cut at the bar lines. That takes a pass over the whole score, so all of a
// player's takes share one. `rest_ticks` says how long they rest in each of the score's bars.
pub type Voice {
  pub readonly part: Size,
  pub readonly rest_ticks: List<Int>,
  segments: List<List<Segment>>,
}

pub fn Voice.new(score: Score, part: Size) -> Voice {
  claim result.part == part and result.is_of(score)

  segments = segments_by_bar(score.bars, score.parts[part].notes)
  Voice { part, rest_ticks: segments.map(bar => rest_in(bar)), segments }
}

// It has the part's notes, and a bar's rest is the ticks in which none of them sounds.
pub spec fn Voice.is_of(self, score: Score) -> Bool {
  player = score.parts.get(@part) else return false
  @segments.size == score.bars.size
    and @rest_ticks.size == score.bars.size
    and every i, bar in score.bars {
      are_segments(@segments[i], player.notes, bar, bar.end)
        and @rest_ticks[i] == rest_between(player.notes, bar.start, bar.end)
    }
}

// The position in the route of this moment's visit, counting the silences at the two ends.
pub spec fn position(route: Route, moments: [ScoreMoment], moment: Int) -> Int {
  if moments.get(moment)?.visit is some(visit) { return visit }
  if moment <= 0 { -1 } else { route.visits.size }
}

// The moments go through the whole route in order, and leave no visit out.
pub spec fn follow(route: Route, moments: [ScoreMoment]) -> Bool {
  moments.size >= 2
    and moments[0].visit is none
    and moments[moments.size - 1].visit is none
    and (every i in 1..moments.size - 1 {
      moments[i].visit is some(visit) and visit < route.visits.size
    })
    and every i in 1..moments.size {
      0 <= position(route, moments, i) - position(route, moments, i - 1) <= 1
    }
}

// The step goes from the last moment before the detour to the first one after it.
pub spec fn leaves_out(
  route: Route,
  moments: [ScoreMoment],
  from: Int,
  to: Int,
  detour: Detour,
) -> Bool {
  to < moments.size
    and position(route, moments, from) == detour.start - 1
    and position(route, moments, from + 1) == detour.start
    and position(route, moments, to - 1) == detour.end - 1
    and position(route, moments, to) == detour.end
}

pub fn Voice.along(self, score: Score, route: Route) -> Timeline {
  proved require @is_of(score) and route.is_part_of(score)
  claim follow(route, result.moments)

  // There's one skip for each repeat, and it leaves out exactly that repeat.
  claim result.skips.size == route.detours.size and every i, skip in result.skips {
    leaves_out(route, result.moments, skip.from, skip.to, route.detours[i])
  }

  // Each moment has the pitch classes that are written at its time.
  claim every moment in result.moments { is_as_written(score, route, @part, moment) }

  // A recording has some silence, or tuning, at each end.
  outside = ScoreMoment { visit: none, tick: 0, pitches: 0 }
  var moments: List<ScoreMoment> = [outside], visit_starts = List<Size>()
  for index, visit in route.visits {
    // The moments so far go through the earlier visits in order, and leave none out.
    invariant moments.size > 0
      and moments[0].visit is none
      and position(route, moments, moments.size - 1) == index - 1

    // The moments so far go through the visits in order, and leave none out.
    invariant every i in 1..moments.size {
      moments[i].visit is some(own)
        and own < index
        and 0 <= own - position(route, moments, i - 1) <= 1
    }

    visit_starts.push(moments.size)
    add_moments(edit moments, index, @segments[visit.bar])
  }

  visit_starts.push(moments.size)
  moments.push(outside)
  prove are_starts(route, moments, visit_starts)

  skips = route.detours.map(detour => {
    Skip { from: visit_starts[detour.start] - 1, to: visit_starts[detour.end] }
  })

  Timeline { moments, skips }
}

pub spec fn is_as_written(score: Score, route: Route, part: Size, moment: ScoreMoment) -> Bool {
  position = moment.visit else return moment.pitches == 0
  route.visits.get(position) is some(visit)
    and score.bars.get(visit.bar) is some(bar)
    and score.parts.get(part) is some(player)
    and bar.start + moment.tick < bar.end
    and is_written(player.notes, bar.start + moment.tick, moment.pitches)
}

fn add_moments(edit moments: List<ScoreMoment>, visit: Size, segments: [Segment]) {
  proved require segments.size > 0
  claim moments.size > old moments.size and extend(moments, old moments, visit, segments)

  for segment in segments {
    // Someone who practices alone may not count out a rest, so it's cheap to pass over.
    step = if segment.pitches == 0 { segment.ticks } else { max_moment_ticks }
    var tick: Int = segment.start
    while tick < segment.start + segment.ticks {
      moments.push(ScoreMoment { visit, tick, pitches: segment.pitches })
      tick += step
    }
  }
}

pub fn Timeline.sounds(self) -> List<Chroma> {
  @moments.map(moment => chroma.accepted(moment.pitches))
}

// A note starts, with a `count` of 1, or ends, with -1.
data NoteEdge { tick: Ticks, pitches: PitchSet, count: Int } where -1 <= count <= 1

fn edges_of(notes: [Note]) -> List<NoteEdge> {
  claim are_edges(result, notes) and result.sorted((a, b) => a.tick < b.tick)

  var edges = List<NoteEdge>()
  for at, note in notes {
    invariant every class in 0..12 {
      every tick: Ticks {
        level(edges, class, tick) == notes_with(notes[..at], class, tick)
      }
    }

    edges.push(NoteEdge { tick: note.start, pitches: note.pitches, count: 1 })
    edges.push(NoteEdge { tick: note.end, pitches: note.pitches, count: -1 })
  }

  edges.sort_by_int(edge => edge.tick)
  edges
}

// The pitch classes that sound, as the score's time moves on. `next` is the first edge that's
// not in `counts` yet.
type Sounding { edges: List<NoteEdge>, counts: [Int; 12] = [0; 12], next: Size = 0 }
  claim @edges.sorted((a, b) => a.tick < b.tick) and @next <= @edges.size
  claim every class in 0..12 { @counts[class] == net(@edges[..@next], class) }

// Moves on to `now`. Returns what sounds then, and for how long, up to `end`.
fn Sounding.move_to(
  edit self,
  notes: ProofOnly<List<Note>>,
  now: Ticks,
  end: Ticks,
) -> (PitchSet, Ticks) {
  proved require are_edges(@edges, notes) and @is_before(now) and now < end
  claim @edges == old @edges and @is_before(now) and now < result.1 <= end
  claim every tick in now..result.1 { is_written(notes, tick, result.0) }

  while @edges.get(@next) is some(edge) and edge.tick <= now {
    add_edge(edit @counts, edge)
    @next += 1
  }

  until = min(@edges.get(@next)?.tick else end, end)
  pitches = pitches_of(@counts)
  prove every tick in now..until { is_written(notes, tick, pitches) } by {
    counts_are_notes(self, notes, tick, pitches)
  }

  (pitches, until)
}

inline fn add_edge(edit counts: [Int; 12], edge: NoteEdge) {
  claim every class in 0..12 {
    counts[class]
      == (old counts)[class] + if has_class(edge.pitches, class) { edge.count } else { 0 }
  }

  for class in 0..12 {
    if (edge.pitches >> class) & 1 == 1 { counts[class] += edge.count }
  }
}

inline fn pitches_of(counts: [Int; 12]) -> PitchSet {
  claim every class in 0..12 { has_class(result, class) == (counts[class] > 0) }

  var pitches: PitchSet = 0
  for class in 0..12 { pitches |= u16(Int(counts[class] > 0)) << class }
  pitches
}

// These are just the pitch classes of the notes that sound at this tick.
pub spec fn is_written(notes: [Note], tick: Int, pitches: PitchSet) -> Bool {
  opaque
  every class in 0..12 {
    has_class(pitches, class) == any note in notes {
      note.start <= tick < note.end and has_class(note.pitches, class)
    }
  }
}

fn rest_in(segments: [Segment]) -> Int {
  segments.sum(each => if each.pitches == 0 { each.ticks } else { 0 })
}

// The notes may overlap, and be in any order.
fn segments_by_bar(bars: [Bar], notes: [Note]) -> List<List<Segment>> {
  proved require score.have_no_gaps(bars)
  claim result.size == bars.size
    and every i, bar in bars { are_segments(result[i], notes, bar, bar.end) }

  var by_bar = List<List<Segment>>(), sounding = Sounding { edges: edges_of(notes) }
  for at, bar in bars {
    // What sounds hasn't moved past this bar's start.
    invariant are_edges(sounding.edges, notes)
      and sounding.is_before(if at == 0 { 0 } else { bars[at - 1].end })

    var segments = List<Segment>(), now = bar.start
    while now < bar.end {
      invariant bar.start <= now <= bar.end and are_segments(segments, notes, bar, now)

      (pitches, until) = sounding.move_to(proof_only(notes), now, bar.end)
      proof rest_grows(notes, bar.start, now, until, pitches)
      segments.push(Segment { start: now - bar.start, ticks: until - now, pitches })
      now = until
    }

    by_bar.push(segments)
  }

  by_bar
}
