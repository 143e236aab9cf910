// Shows that the cuts which cost least are the ones that spare the merged cells best. None of this
// is compiled.

part of choice

spec fn is_cheapest(axis: Axis, room: Int, costs: [Cost], spans: [Span]) -> Bool {
  axis.can_be_cut(spans, room) and every other: List<Span> {
    if axis.can_be_cut(other, room) { cost_of(spans, costs).is_at_most(cost_of(other, costs)) }
  }
}

proof fn cheapest_spans_do_least_harm(
  axis: Axis,
  room: Int,
  to_spare: LinesToSpare,
  costs: [Cost],
  spans: [Span],
) {
  require costs.size == axis.extent().end and are_costs(costs, to_spare, :merges)
  require is_cheapest(axis, room, costs, spans)
  claim axis.does_least_harm(spans, room, to_spare.keepable, to_spare.kept)

  prove every other: List<Span> {
    if axis.can_be_cut(other, room) and misses(other, to_spare.kept) {
      misses(spans, to_spare.kept)
        and harm(spans, to_spare.keepable) <= harm(other, to_spare.keepable)
    }
  } by {
    cost_is_harm(axis, room, to_spare, :merges, costs, spans)
    cost_is_harm(axis, room, to_spare, :merges, costs, other)
    harmless_cuts_miss(spans, to_spare.kept)
    harmless_cuts_miss(other, to_spare.kept)
  }
}

proof fn cheapest_spans_waste_no_page(
  ruler: Ruler,
  room: Int,
  to_spare: LinesToSpare,
  costs: [Cost],
  spans: [Span],
) {
  spec axis = ruler.axis

  require costs.size == axis.extent().end and are_costs(costs, to_spare, :merges)
  require to_spare.is_for(ruler, room) and is_cheapest_within(axis, room, costs, spans, spans.size)

  claim axis.wastes_no_page(spans, room, to_spare.cell_lines)

  prove every other: List<Span> {
    if axis.can_be_cut(other, room) and other.size < spans.size {
      any lines in to_spare.all() { times_cut(other, lines) > times_cut(spans, lines) }
    }
  } by {
    fewer_pages_do_harm(axis, room, to_spare, costs, spans, other)
  }
}

// When pages are scarce, the cheapest spans are the fewest that miss the kept cells, and the best
// of that size.
proof fn scarce_pages_give_tightest_spans(
  axis: Axis,
  room: Int,
  to_spare: LinesToSpare,
  costs: [Cost],
  spans: [Span],
) {
  require costs.size == axis.extent().end and are_costs(costs, to_spare, :pages)
  require is_cheapest(axis, room, costs, spans) and axis.can_miss(to_spare.kept, room)
  claim axis.has_fewest_spans(spans, room, to_spare.kept)
  claim to_spare.is_best(axis, room, spans, spans.size)

  prove every other: List<Span> {
    if to_spare.allows(axis, room, other) {
      misses(spans, to_spare.kept)
        and spans.size <= other.size
        and (spans.size < other.size or not to_spare.prefers(other, spans))
    }
  } by {
    cost_is_harm(axis, room, to_spare, :pages, costs, spans)
    cost_is_harm(axis, room, to_spare, :pages, costs, other)
    harmless_cuts_miss(spans, to_spare.kept)
    harmless_cuts_miss(other, to_spare.kept)
  }
}

proof fn best_spans_are_cheapest(
  axis: Axis,
  room: Int,
  to_spare: LinesToSpare,
  costs: [Cost],
  spans: [Span],
) {
  require costs.size == axis.extent().end and are_costs(costs, to_spare, :merges)
  require to_spare.is_best(axis, room, spans, spans.size)
  claim is_cheapest_within(axis, room, costs, spans, spans.size)

  prove every other: List<Span> {
    if axis.can_be_cut(other, room) and other.size <= spans.size {
      cost_of(spans, costs).is_at_most(cost_of(other, costs))
    }
  } by {
    cost_is_harm(axis, room, to_spare, :merges, costs, spans)
    cost_is_harm(axis, room, to_spare, :merges, costs, other)
    harmless_cuts_miss(spans, to_spare.kept)
    harmless_cuts_miss(other, to_spare.kept)
  }
}

proof fn cheapest_spans_are_best(
  axis: Axis,
  room: Int,
  to_spare: LinesToSpare,
  costs: [Cost],
  spans: [Span],
  most: Int,
) {
  require costs.size == axis.extent().end and are_costs(costs, to_spare, :merges)
  require is_cheapest_within(axis, room, costs, spans, most)
  require to_spare.can_take(axis, room, most)
  claim to_spare.is_best(axis, room, spans, most)

  prove every other: List<Span> {
    if to_spare.allows(axis, room, other) and other.size <= most {
      misses(spans, to_spare.kept) and not to_spare.prefers(other, spans)
    }
  } by {
    cost_is_harm(axis, room, to_spare, :merges, costs, spans)
    cost_is_harm(axis, room, to_spare, :merges, costs, other)
    harmless_cuts_miss(spans, to_spare.kept)
    harmless_cuts_miss(other, to_spare.kept)
  }
}
