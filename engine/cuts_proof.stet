// The terms and the lemma that show that the cuts are the cheapest. None of this is compiled.

part of cuts

// The claims only cover a cost's `cells`. How its other fields settle a tie is tested.
pub spec fn cells_cut(spans: [Span], costs: [Cost]) -> Int {
  spans.sum(span => cells_at(costs, span.start))
}

pub spec fn cells_at(costs: [Cost], line: Int) -> Int {
  if 0 <= line < costs.size { costs[line].cells } else { 0 }
}

// A page can go from `start` to `end`, and that's what the total at `start` comes from.
spec fn is_step(
  axis: Axis,
  room: Int,
  costs: [Cost],
  totals: [Cost],
  start: Int,
  end: Int,
) -> Bool {
  start < end <= axis.sizes.size
    and axis.holds(start, end, room)
    and cells_at(totals, start) == cells_at(costs, start) + cells_at(totals, end)
}

// No other end for a page from `start` would give a lower total.
spec fn is_lowest(axis: Axis, room: Int, costs: [Cost], totals: [Cost], start: Int) -> Bool {
  every end in start + 1..=axis.sizes.size {
    if axis.holds(start, end, room) {
      cells_at(totals, start) <= cells_at(costs, start) + cells_at(totals, end)
    }
  }
}

spec fn is_cheapest(totals: [Cost], end: Int, low: Int, high: Int) -> Bool {
  every other in low..high { cells_at(totals, end) <= cells_at(totals, other) }
}

// Each candidate is nearer than the one before it, and is the cheapest end that is.
spec fn are_candidates(candidates: Deque<Int>, totals: [Cost], nearest: Int, too_far: Int) -> Bool {
  every i in 0..candidates.size {
    previous = if i == 0 { too_far } else { candidates[i - 1] }
    nearest <= candidates[i] < too_far
      and (every earlier in 0..i { candidates[i] < candidates[earlier] })
      and is_cheapest(totals, candidates[i], nearest, previous)
  }
}

proof fn none_is_cheaper(axis: Axis, room: Int, costs: [Cost], totals: [Cost], spans: [Span]) {
  require axis.titles < axis.sizes.size and axis.can_be_cut(spans, room)
  require every start in axis.titles..axis.sizes.size {
    is_lowest(axis, room, costs, totals, start)
  }

  claim cells_at(totals, axis.titles) <= cells_cut(spans, costs) + cells_at(totals, axis.sizes.size)

  prove every i in 0..spans.size {
    cells_at(totals, axis.titles)
      <= cells_cut(spans[..i + 1], costs) + cells_at(totals, spans[i].end)
  }
}
