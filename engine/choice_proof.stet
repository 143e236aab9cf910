// Shows that the cuts which cost least are the ones that spare the merged cells best. None of this
// is compiled.

part of choice

spec fn is_cheapest(axis: Axis, room: Int, costs: [Cost], spans: [Span]) -> Bool {
  axis.can_be_cut(spans, room) and every other: List<Span> {
    if axis.can_be_cut(other, room) { cost_of(spans, costs).is_at_most(cost_of(other, costs)) }
  }
}

proof fn cheapest_spans_do_least_harm(
  axis: Axis,
  room: Int,
  merged: Merged,
  costs: [Cost],
  spans: [Span],
) {
  require costs.size == axis.extent().end and are_costs(costs, merged, :merges)
  require is_cheapest(axis, room, costs, spans)
  claim axis.does_least_harm(spans, room, merged.keepable, merged.kept)

  prove every other: List<Span> {
    if axis.can_be_cut(other, room) and misses(other, merged.kept) {
      misses(spans, merged.kept) and harm(spans, merged.keepable) <= harm(other, merged.keepable)
    }
  } by {
    cost_is_harm(axis, room, merged, :merges, costs, spans)
    cost_is_harm(axis, room, merged, :merges, costs, other)
    harmless_cuts_miss(spans, merged.kept)
    harmless_cuts_miss(other, merged.kept)
  }
}

proof fn cheapest_spans_waste_no_page(
  ruler: Ruler,
  room: Int,
  merged: Merged,
  costs: [Cost],
  spans: [Span],
) {
  spec axis = ruler.axis

  require costs.size == axis.extent().end and are_costs(costs, merged, :merges)
  require merged.is_for(ruler, room) and is_cheapest_within(axis, room, costs, spans, spans.size)

  claim axis.wastes_no_page(spans, room, merged.cell_lines)

  prove every other: List<Span> {
    if axis.can_be_cut(other, room) and other.size < spans.size {
      any lines in merged.all() { times_cut(other, lines) > times_cut(spans, lines) }
    }
  } by {
    fewer_pages_do_harm(axis, room, merged, costs, spans, other)
  }
}

// When pages are scarce, the cheapest spans are the fewest that miss the kept cells, and the best
// of that size.
proof fn scarce_pages_give_tightest_spans(
  axis: Axis,
  room: Int,
  merged: Merged,
  costs: [Cost],
  spans: [Span],
) {
  require costs.size == axis.extent().end and are_costs(costs, merged, :pages)
  require is_cheapest(axis, room, costs, spans) and axis.can_miss(merged.kept, room)
  claim axis.has_fewest_spans(spans, room, merged.kept)
  claim merged.is_best(axis, room, spans, spans.size)

  prove every other: List<Span> {
    if merged.allows(axis, room, other) {
      misses(spans, merged.kept)
        and spans.size <= other.size
        and (spans.size < other.size or not merged.prefers(other, spans))
    }
  } by {
    cost_is_harm(axis, room, merged, :pages, costs, spans)
    cost_is_harm(axis, room, merged, :pages, costs, other)
    harmless_cuts_miss(spans, merged.kept)
    harmless_cuts_miss(other, merged.kept)
  }
}

proof fn best_spans_are_cheapest(
  axis: Axis,
  room: Int,
  merged: Merged,
  costs: [Cost],
  spans: [Span],
) {
  require costs.size == axis.extent().end and are_costs(costs, merged, :merges)
  require merged.is_best(axis, room, spans, spans.size)
  claim is_cheapest_within(axis, room, costs, spans, spans.size)

  prove every other: List<Span> {
    if axis.can_be_cut(other, room) and other.size <= spans.size {
      cost_of(spans, costs).is_at_most(cost_of(other, costs))
    }
  } by {
    cost_is_harm(axis, room, merged, :merges, costs, spans)
    cost_is_harm(axis, room, merged, :merges, costs, other)
    harmless_cuts_miss(spans, merged.kept)
    harmless_cuts_miss(other, merged.kept)
  }
}

proof fn cheapest_spans_are_best(
  axis: Axis,
  room: Int,
  merged: Merged,
  costs: [Cost],
  spans: [Span],
  most: Int,
) {
  require costs.size == axis.extent().end and are_costs(costs, merged, :merges)
  require is_cheapest_within(axis, room, costs, spans, most)
  require merged.can_take(axis, room, most)
  claim merged.is_best(axis, room, spans, most)

  prove every other: List<Span> {
    if merged.allows(axis, room, other) and other.size <= most {
      misses(spans, merged.kept) and not merged.prefers(other, spans)
    }
  } by {
    cost_is_harm(axis, room, merged, :merges, costs, spans)
    cost_is_harm(axis, room, merged, :merges, costs, other)
    harmless_cuts_miss(spans, merged.kept)
    harmless_cuts_miss(other, merged.kept)
  }
}
