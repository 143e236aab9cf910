// Shows that the cuts are the cheapest within their budget. None of this is compiled.

part of budget

// The spans are a way to cut the extent within the budget, and no other such way costs less.
pub spec fn is_cheapest_within(
  axis: Axis,
  room: Int,
  costs: [Cost],
  spans: [Span],
  budget: Int,
) -> Bool {
  axis.can_be_cut(spans, room) and spans.size <= budget and every other: List<Span> {
    if axis.can_be_cut(other, room) and other.size <= budget {
      cost_of(spans, costs).is_at_most(cost_of(other, costs))
    }
  }
}

// Each cost is multiplied by the weight, and then each page is charged the toll.
spec data Tariff { weight: Int, toll: Total }

spec fn tariff_between(few: [Span], many: [Span], costs: [Cost]) -> Tariff {
  Tariff {
    weight: many.size - few.size,
    toll: cost_of(few, costs).plus(cost_of(many, costs).times(-1)),
  }
}

spec fn Tariff.is_fair(self) -> Bool { @weight > 0 and @toll.times(0).is_at_most(@toll) }

spec fn Tariff.charge(self, cost: Total, pages: Int) -> Total {
  opaque
  cost.times(@weight).plus(@toll.times(pages))
}

spec fn Tariff.price(self, spans: [Span], costs: [Cost]) -> Total {
  @charge(cost_of(spans, costs), spans.size)
}

spec fn Tariff.gives(self, tolled: [Cost], costs: [Cost]) -> Bool {
  tolled.size == costs.size
    and every line in 0..costs.size { cost_at(tolled, line) == @charge(cost_at(costs, line), 1) }
}

// No way to cut the extent has a lower price.
spec fn Tariff.favors(self, axis: Axis, room: Int, costs: [Cost], spans: [Span]) -> Bool {
  axis.can_be_cut(spans, room) and every other: List<Span> {
    if axis.can_be_cut(other, room) { @price(spans, costs).is_at_most(@price(other, costs)) }
  }
}

proof fn charges_add_up(
  tariff: Tariff,
  first: Total,
  first_pages: Int,
  second: Total,
  second_pages: Int,
) {
  claim tariff.charge(first, first_pages).plus(tariff.charge(second, second_pages))
    == tariff.charge(first.plus(second), first_pages + second_pages)
}

proof fn less_is_charged_less(
  tariff: Tariff,
  cost: Total,
  pages: Int,
  other: Total,
  other_pages: Int,
) {
  require tariff.is_fair() and pages <= other_pages
  claim if cost.is_at_most(other) {
    tariff.charge(cost, pages).is_at_most(tariff.charge(other, other_pages))
  }

  claim if tariff.charge(other, other_pages).is_at_most(tariff.charge(cost, pages)) {
    other.is_at_most(cost)
  }
}

proof fn tolled_cost_is_price(tariff: Tariff, tolled: [Cost], costs: [Cost], spans: [Span]) {
  require tariff.gives(tolled, costs) and every span in spans { 0 <= span.start < costs.size }
  claim cost_of(spans, tolled) == tariff.price(spans, costs)
  decreases spans.size

  if spans.last() is some(last) {
    rest = spans[..spans.size - 1]
    tolled_cost_is_price(tariff, tolled, costs, rest)
    charges_add_up(tariff, cost_of(rest, costs), rest.size, cost_at(costs, last.start), 1)
  }
}

proof fn one_more_span(spans: [Span], costs: [Cost], count: Int) {
  require 0 <= count < spans.size
  claim cost_of(spans[..count + 1], costs)
    == cost_of(spans[..count], costs).plus(cost_at(costs, spans[count].start))
}

// The cheapest way with a toll is also the cheapest without it, of those that have no more pages.
proof fn tolled_way_is_cheapest(
  axis: Axis,
  room: Int,
  costs: [Cost],
  tariff: Tariff,
  tolled: [Cost],
  spans: [Span],
) {
  require axis.extent().start < axis.extent().end and costs.size == axis.extent().end
  require tariff.is_fair() and tariff.gives(tolled, costs) and axis.can_be_cut(spans, room)
  require every other: List<Span> {
    if axis.can_be_cut(other, room) { cost_of(spans, tolled).is_at_most(cost_of(other, tolled)) }
  }

  claim tariff.favors(axis, room, costs, spans)
  claim is_cheapest_within(axis, room, costs, spans, spans.size)

  tolled_cost_is_price(tariff, tolled, costs, spans)
  prove every other: List<Span> {
    if axis.can_be_cut(other, room) {
      tariff.price(spans, costs).is_at_most(tariff.price(other, costs))
    }
  }

  prove every other: List<Span> {
    if axis.can_be_cut(other, room) and other.size <= spans.size {
      cost_of(spans, costs).is_at_most(cost_of(other, costs))
    }
  } by {
    less_is_charged_less(
      tariff,
      cost_of(other, costs),
      other.size,
      cost_of(spans, costs),
      spans.size,
    )
  }
}

// The spans have the earlier of each pair of cuts, and then the rest of `many`'s.
spec fn is_blend(spans: [Span], few: [Span], many: [Span]) -> Bool {
  few.size <= spans.size <= many.size and every i, span in spans {
    late = many[many.size - spans.size + i]
    if i < few.size {
      span.start == min(few[i].start, late.start) and span.end == min(few[i].end, late.end)
    } else {
      span == late
    }
  }
}

// The spans have the cuts that a blend leaves: the first of `many`'s, and then the later of each
// pair.
spec fn is_leftover(spans: [Span], few: [Span], many: [Span]) -> Bool {
  unpaired = spans.size - few.size
  few.size <= spans.size <= many.size and every i, span in spans {
    if i < unpaired {
      span == many[i]
    } else {
      span.start == max(few[i - unpaired].start, many[i].start)
        and span.end == max(few[i - unpaired].end, many[i].end)
    }
  }
}

spec fn blended(few: [Span], many: [Span], count: Int) -> [Span] {
  opaque

  claim if few.size <= count <= many.size { result.size == count and is_blend(result, few, many) }

  if not (few.size <= count <= many.size) { return [] }
  range_list(0, count).map(i => {
    late = many.get(many.size - count + i) else Span { start: 0, end: 0 }
    early = few.get(i) else late
    Span { start: min(early.start, late.start), end: min(early.end, late.end) }
  })
}

spec fn leftover(few: [Span], many: [Span], count: Int) -> [Span] {
  opaque

  claim if few.size <= count <= many.size {
    result.size == count and is_leftover(result, few, many)
  }

  if not (few.size <= count <= many.size) { return [] }
  range_list(0, count).map(i => {
    early = many.get(i) else Span { start: 0, end: 0 }
    late = few.get(few.size - count + i) else early
    Span { start: max(early.start, late.start), end: max(early.end, late.end) }
  })
}

// Each of its spans lies within one of the pair that it came from.
proof fn blend_can_be_cut(axis: Axis, room: Int, few: [Span], many: [Span], spans: [Span]) {
  require axis.can_be_cut(few, room) and axis.can_be_cut(many, room) and is_blend(spans, few, many)
  claim axis.can_be_cut(spans, room)
}

proof fn leftover_can_be_cut(axis: Axis, room: Int, few: [Span], many: [Span], spans: [Span]) {
  require axis.can_be_cut(few, room)
    and axis.can_be_cut(many, room)
    and is_leftover(spans, few, many)
  claim axis.can_be_cut(spans, room)
}

// Up to any of `many`'s cuts, the blend and its leftover have just the cuts that the two ways do.
proof fn same_cuts_are_shared(
  costs: [Cost],
  few: [Span],
  many: [Span],
  spans: [Span],
  rest: [Span],
  count: Int,
) {
  require is_blend(spans, few, many) and is_leftover(rest, few, many)
  require spans.size + rest.size == few.size + many.size and 0 <= count <= many.size

  spec taken = max(count - (many.size - spans.size), 0)
  claim cost_of(spans[..taken], costs).plus(cost_of(rest[..min(count, rest.size)], costs))
    == cost_of(few[..min(taken, few.size)], costs).plus(cost_of(many[..count], costs))

  decreases count

  if count > 0 {
    same_cuts_are_shared(costs, few, many, spans, rest, count - 1)
    one_more_span(many, costs, count - 1)
    if count <= rest.size { one_more_span(rest, costs, count - 1) }
    if taken > 0 { one_more_span(spans, costs, taken - 1) }
    if 0 < taken <= few.size { one_more_span(few, costs, taken - 1) }
  }
}

// A blend and its leftover are both ways to cut, and together have the price of the two ways.
proof fn blend_shares_the_price(
  axis: Axis,
  room: Int,
  costs: [Cost],
  tariff: Tariff,
  few: [Span],
  many: [Span],
  spans: [Span],
) {
  require axis.can_be_cut(few, room) and axis.can_be_cut(many, room) and is_blend(spans, few, many)

  spec rest = leftover(few, many, few.size + many.size - spans.size)
  claim axis.can_be_cut(spans, room) and axis.can_be_cut(rest, room)
  claim tariff.price(spans, costs).plus(tariff.price(rest, costs))
    == tariff.price(few, costs).plus(tariff.price(many, costs))

  blend_can_be_cut(axis, room, few, many, spans)
  leftover_can_be_cut(axis, room, few, many, rest)
  same_cuts_are_shared(costs, few, many, spans, rest, many.size)
  charges_add_up(tariff, cost_of(spans, costs), spans.size, cost_of(rest, costs), rest.size)
  charges_add_up(tariff, cost_of(few, costs), few.size, cost_of(many, costs), many.size)
}

// Take a way that's the cheapest of its size. No way that's further in size from the one that the
// tariff favors has a lower price, since blending those two would give a cheaper one of that size.
proof fn further_is_dearer(
  axis: Axis,
  room: Int,
  costs: [Cost],
  tariff: Tariff,
  favored: List<Span>,
  near: List<Span>,
  far: List<Span>,
) {
  require tariff.is_fair() and tariff.favors(axis, room, costs, favored)
  require is_cheapest_within(axis, room, costs, near, near.size) and axis.can_be_cut(far, room)
  require favored.size <= near.size <= far.size or far.size <= near.size <= favored.size
  claim tariff.price(near, costs).is_at_most(tariff.price(far, costs))

  (few, many) = if favored.size <= far.size { (favored, far) } else { (far, favored) }
  spans = blended(few, many, near.size)
  rest = leftover(few, many, few.size + many.size - spans.size)
  blend_shares_the_price(axis, room, costs, tariff, few, many, spans)
  prove tariff.price(favored, costs).is_at_most(tariff.price(rest, costs))
  less_is_charged_less(tariff, cost_of(near, costs), near.size, cost_of(spans, costs), spans.size)
}

// If the toll between two ways favors none between them, then their blend is the cheapest of its
// size.
proof fn blend_is_cheapest(
  axis: Axis,
  room: Int,
  costs: [Cost],
  few: List<Span>,
  many: List<Span>,
  favored: List<Span>,
  spans: [Span],
) {
  spec tariff = tariff_between(few, many, costs)

  require is_cheapest_within(axis, room, costs, few, few.size)
  require is_cheapest_within(axis, room, costs, many, many.size)
  require tariff.is_fair() and tariff.favors(axis, room, costs, favored)
  require not (few.size < favored.size < many.size) and is_blend(spans, few, many)

  claim is_cheapest_within(axis, room, costs, spans, spans.size)

  price = tariff.price(few, costs)
  prove price == tariff.price(many, costs)
  prove every other: List<Span> {
    if axis.can_be_cut(other, room) and few.size <= other.size <= many.size {
      price.is_at_most(tariff.price(other, costs))
    }
  } by {
    further_is_dearer(
      axis,
      room,
      costs,
      tariff,
      favored,
      if favored.size <= few.size { few } else { many },
      other,
    )
  }

  blend_shares_the_price(axis, room, costs, tariff, few, many, spans)
  prove price.is_at_most(
    tariff.price(leftover(few, many, few.size + many.size - spans.size), costs)
  )
  prove tariff.price(spans, costs).is_at_most(price)
  less_is_charged_less(tariff, cost_of(few, costs), few.size, cost_of(spans, costs), spans.size)
  prove every other: List<Span> {
    if axis.can_be_cut(other, room) and other.size <= spans.size {
      cost_of(spans, costs).is_at_most(cost_of(other, costs))
    }
  } by {
    less_is_charged_less(
      tariff,
      cost_of(other, costs),
      other.size,
      cost_of(spans, costs),
      spans.size,
    )
  }
}
