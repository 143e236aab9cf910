// Chooses where to cut one direction of a table, when it may take only so many pages.
//
// A plan for each number of pages would be too slow for a long table. So each page is charged a
// toll instead, and the higher that is, the fewer pages the cheapest cuts take. The search closes
// in on the budget from both sides, and blends the last two ways if no toll gives one between them.

part budget_proof

import ../widesheets { Axis, Span, tiles }
import ./cuts { Cost, Total, cheapest_spans, cost_at, cost_of }
import ./ruler { Ruler }

// The cheapest way to cut the extent into at most `budget` spans. If several tie, the earlier pages
// are the fuller ones. `fewest` is the answer for a budget that's no larger.
pub fn cheapest_within(
  ruler: Ruler,
  room: Int,
  costs: [Cost],
  take fewest: List<Span>,
  budget: Int,
) -> List<Span> {
  spec axis = ruler.axis
  proved require axis.has_room(room) and costs.size == ruler.extent.end
  proved require fewest.size <= budget
    and is_cheapest_within(axis, room, costs, fewest, fewest.size)
  claim is_cheapest_within(axis, room, costs, result, budget)

  var few = fewest, many = cheapest_spans(ruler, room, costs)
  if many.size <= budget { return many }

  while few.size < budget {
    invariant few.size <= budget < many.size
    invariant is_cheapest_within(axis, room, costs, few, few.size)
    invariant is_cheapest_within(axis, room, costs, many, many.size)
    decreases many.size - few.size

    tolled = with_toll(costs, few, many)
    between = cheapest_spans(ruler, room, tolled)
    proof tolled_way_is_cheapest(
      axis,
      room,
      costs,
      tariff_between(few, many, costs),
      tolled,
      between,
    )
    if not (few.size < between.size < many.size) {
      spans = blend(few, many, budget)
      proof blend_is_cheapest(axis, room, costs, few, many, between, spans)
      return spans
    }

    if between.size <= budget { few = between } else { many = between }
  }

  few
}

// The costs, with the toll on each page at which the two ways come to the same. They're all
// multiplied by the difference in pages, so that the toll is a whole number.
fn with_toll(costs: [Cost], few: [Span], many: [Span]) -> List<Cost> {
  claim tariff_between(few, many, costs).gives(result, costs)

  toll = total(few, costs).plus(total(many, costs).times(-1))
  costs.map(cost => cost.times(many.size - few.size).plus(toll))
}

fn total(spans: [Span], costs: [Cost]) -> Cost {
  claim result.exact() == cost_of(spans, costs)

  var sum = Cost {}
  for span in spans { sum = sum.plus(costs[span.start]) }

  sum
}

// A way with `count` spans. It pairs the first cuts of `few` with the last cuts of `many`, and
// takes the earlier of each pair. If both ways are cheapest at some toll, then so is this one.
fn blend(few: [Span], many: [Span], count: Size) -> List<Span> {
  require few.size <= count <= many.size
  claim result.size == count and is_blend(result, few, many)

  List.filled_by(count, i => {
    late = many[many.size - count + i]
    early = few.get(i) else return late
    Span { start: min(early.start, late.start), end: min(early.end, late.end) }
  })
}
