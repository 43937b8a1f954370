// Shows that counting where notes start and end gives the pitches that are written.
part of timeline

spec fn are_starts(route: Route, moments: [ScoreMoment], starts: [Size]) -> Bool {
  every visit, start in starts {
    0 < start < moments.size
      and position(route, moments, start) == visit
      and position(route, moments, start - 1) == visit - 1
  }
}

spec fn extend(
  moments: [ScoreMoment],
  before: [ScoreMoment],
  visit: Size,
  segments: [Segment],
) -> Bool {
  every i, moment in moments {
    if i < before.size {
      moment == before[i]
    } else {
      moment.visit == visit and any each in segments {
        each.start <= moment.tick < each.start + each.ticks and moment.pitches == each.pitches
      }
    }
  }
}

// How many of these notes have this pitch class at this tick.
spec fn notes_with(notes: [Note], class: Int, tick: Int) -> Int {
  notes.count(note => note.start <= tick < note.end and has_class(note.pitches, class))
}

// The same, from the edges up to this tick.
spec fn level(edges: [NoteEdge], class: Int, tick: Int) -> Int {
  edges.sum(edge => if edge.tick <= tick and has_class(edge.pitches, class) {
    edge.count
  } else {
    0
  })
}

spec fn are_edges(edges: [NoteEdge], notes: [Note]) -> Bool {
  opaque
  every class in 0..12 {
    every tick: Ticks { level(edges, class, tick) == notes_with(notes, class, tick) }
  }
}

spec fn net(edges: [NoteEdge], class: Int) -> Int {
  edges.sum(edge => if has_class(edge.pitches, class) { edge.count } else { 0 })
}

spec fn Sounding.is_before(self, tick: Int) -> Bool {
  every i in 0..@next { @edges[i].tick <= tick }
}

proof fn counts_are_notes(sounding: Sounding, notes: [Note], tick: Ticks, pitches: PitchSet) {
  spec (edges, next) = (sounding.edges, sounding.next)

  require are_edges(edges, notes), every i, edge in edges { (edge.tick <= tick) == (i < next) }
  require every class in 0..12 { has_class(pitches, class) == (sounding.counts[class] > 0) }

  claim is_written(notes, tick, pitches)

  prove every class in 0..12 { sounding.counts[class] == notes_with(notes, class, tick) } by {
    prove level(edges[..next], class, tick) == net(edges[..next], class)
  }
}

proof fn no_pitches_is_rest(notes: [Note], tick: Int, pitches: PitchSet) {
  require is_written(notes, tick, pitches)
  claim (pitches == 0) == score.is_rest(notes, tick)
}

proof fn rest_grows(notes: [Note], start: Int, now: Int, until: Int, pitches: PitchSet) {
  require start <= now <= until, every tick in now..until { is_written(notes, tick, pitches) }
  decreases until - now
  claim rest_between(notes, start, until)
    == rest_between(notes, start, now) + if pitches == 0 { until - now } else { 0 }

  if now < until {
    no_pitches_is_rest(notes, until - 1, pitches)
    rest_grows(notes, start, now, until - 1, pitches)
  }
}

spec fn are_segments(segments: [Segment], notes: [Note], bar: Bar, end: Int) -> Bool {
  segments.sum(each => if each.pitches == 0 { Int(each.ticks) } else { 0 })
      == rest_between(notes, bar.start, end)
    and (segments.size > 0 or end == bar.start)
    and every each in segments {
      bar.start + each.start + each.ticks <= end
        and every tick in each.start..each.start + each.ticks {
          is_written(notes, bar.start + tick, each.pitches)
        }
    }
}
