// The terms and the lemma that show that the cuts are the cheapest. None of this is compiled.

part of cuts

// A Cost whose arithmetic is exact.
pub spec data Total { kept: Int, scarce_pages: Int, cells: Int, pieces: Int, pages: Int }

pub spec fn Total.plus(self, other: Total) -> Total {
  Total {
    kept: @kept + other.kept,
    scarce_pages: @scarce_pages + other.scarce_pages,
    cells: @cells + other.cells,
    pieces: @pieces + other.pieces,
    pages: @pages + other.pages,
  }
}

pub spec fn Total.times(self, factor: Int) -> Total {
  Total {
    kept: @kept * factor,
    scarce_pages: @scarce_pages * factor,
    cells: @cells * factor,
    pieces: @pieces * factor,
    pages: @pages * factor,
  }
}

// The first field in which they differ decides.
pub spec fn Total.is_at_most(self, other: Total) -> Bool {
  if @kept != other.kept { return @kept < other.kept }
  if @scarce_pages != other.scarce_pages { return @scarce_pages < other.scarce_pages }
  if @cells != other.cells { return @cells < other.cells }
  if @pieces != other.pieces { return @pieces < other.pieces }
  @pages <= other.pages
}

pub spec fn Cost.exact(self) -> Total {
  Total { kept: @kept, scarce_pages: @scarce_pages, cells: @cells, pieces: @pieces, pages: @pages }
}

pub spec fn cost_at(costs: [Cost], line: Int) -> Total { (costs.get(line) else Cost {}).exact() }

// What it costs to start a page at each of the spans.
pub spec fn cost_of(spans: [Span], costs: [Cost]) -> Total {
  Total {
    kept: spans.sum(span => cost_at(costs, span.start).kept),
    scarce_pages: spans.sum(span => cost_at(costs, span.start).scarce_pages),
    cells: spans.sum(span => cost_at(costs, span.start).cells),
    pieces: spans.sum(span => cost_at(costs, span.start).pieces),
    pages: spans.sum(span => cost_at(costs, span.start).pages),
  }
}

// A page can go from `start` to `end`, and that's what the total at `start` comes from.
spec fn is_step(
  axis: Axis,
  room: Int,
  costs: [Cost],
  totals: [Cost],
  start: Int,
  end: Int,
) -> Bool {
  start < end <= axis.extent().end
    and axis.holds(start, end, room)
    and axis.can_cut_before(end)
    and cost_at(totals, start) == cost_at(costs, start).plus(cost_at(totals, end))
}

// No other end for a page from `start` would give a lower total.
spec fn is_lowest(axis: Axis, room: Int, costs: [Cost], totals: [Cost], start: Int) -> Bool {
  every end in start + 1..=axis.extent().end {
    if axis.holds(start, end, room) and axis.can_cut_before(end) {
      cost_at(totals, start).is_at_most(cost_at(costs, start).plus(cost_at(totals, end)))
    }
  }
}

spec fn is_cheapest(axis: Axis, totals: [Cost], end: Int, low: Int, high: Int) -> Bool {
  every other in low..high {
    if axis.can_cut_before(other) { cost_at(totals, end).is_at_most(cost_at(totals, other)) }
  }
}

// No page may end from `nearest` up to `end`.
spec fn is_nearest_cut(axis: Axis, end: Int, nearest: Int) -> Bool {
  every other in nearest..end { not axis.can_cut_before(other) }
}

// Each candidate is nearer than the one before it, and is the cheapest end that is.
spec fn are_candidates(
  axis: Axis,
  candidates: Deque<Int>,
  totals: [Cost],
  nearest: Int,
  too_far: Int,
) -> Bool {
  every i in 0..candidates.size {
    previous = if i == 0 { too_far } else { candidates[i - 1] }
    nearest <= candidates[i] < too_far
      and (every earlier in 0..i { candidates[i] < candidates[earlier] })
      and axis.can_cut_before(candidates[i])
      and is_cheapest(axis, totals, candidates[i], nearest, previous)
  }
}

proof fn none_is_cheaper(axis: Axis, room: Int, costs: [Cost], totals: [Cost], spans: [Span]) {
  require axis.extent().start < axis.extent().end and axis.can_be_cut(spans, room)
  require every start in axis.extent().start..axis.extent().end {
    is_lowest(axis, room, costs, totals, start)
  }

  claim cost_at(totals, axis.extent().start)
    .is_at_most(cost_of(spans, costs).plus(cost_at(totals, axis.extent().end)))

  prove every i in 0..spans.size {
    cost_at(totals, axis.extent().start)
      .is_at_most(cost_of(spans[..i + 1], costs).plus(cost_at(totals, spans[i].end)))
  }
}
