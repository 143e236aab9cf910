// Chooses the cuts in one direction that spare the merged cells best, with a limit on the pages or
// without one.

part choice_proof

import ../widesheets { Axis, Span, harm, harmless_cuts_miss, misses, times_cut }
import ./budget { cheapest_within, is_cheapest_within }
import ./cuts { Cost, cheapest_spans, cost_of }
import ./merges { LinesToSpare, are_costs, cost_is_harm, cut_costs, fewer_pages_do_harm }
import ./ruler { Ruler }

// The spans that do least harm to the merged cells, however many pages that takes.
pub fn best_spans(ruler: Ruler, room: Int, to_spare: LinesToSpare) -> List<Span> {
  spec axis = ruler.axis
  proved require axis.has_room(room) and to_spare.is_for(ruler, room)
  claim axis.can_be_cut(result, room) and axis.wastes_no_page(result, room, to_spare.cell_lines)
  claim axis.does_least_harm(result, room, to_spare.keepable, to_spare.kept)

  costs = cut_costs(ruler.extent.end, to_spare, :merges)
  spans = cheapest_spans(ruler, room, costs)
  proof cheapest_spans_do_least_harm(axis, room, to_spare, costs, spans)
  proof cheapest_spans_waste_no_page(ruler, room, to_spare, costs, spans)
  spans
}

// The fewest spans that miss the kept cells, and the best of those.
pub fn tightest_spans(ruler: Ruler, room: Int, to_spare: LinesToSpare) -> List<Span> {
  spec axis = ruler.axis
  proved require axis.has_room(room) and to_spare.is_for(ruler, room)
  proved require axis.can_miss(to_spare.kept, room)
  claim axis.has_fewest_spans(result, room, to_spare.kept)
  claim to_spare.is_best(axis, room, result, result.size)

  costs = cut_costs(ruler.extent.end, to_spare, :pages)
  spans = cheapest_spans(ruler, room, costs)
  proof scarce_pages_give_tightest_spans(axis, room, to_spare, costs, spans)
  spans
}

// The best spans that miss the kept cells, if there may be no more than `most`. The search starts
// from what `tightest_spans` gave.
pub fn best_spans_within(
  ruler: Ruler,
  room: Int,
  to_spare: LinesToSpare,
  take tightest: List<Span>,
  most: Int,
) -> List<Span> {
  spec axis = ruler.axis
  proved require axis.has_room(room) and to_spare.is_for(ruler, room)
  proved require tightest.size <= most and to_spare.is_best(axis, room, tightest, tightest.size)
  claim axis.can_be_cut(result, room) and axis.wastes_no_page(result, room, to_spare.cell_lines)
  claim to_spare.is_best(axis, room, result, most)

  costs = cut_costs(ruler.extent.end, to_spare, :merges)
  proof best_spans_are_cheapest(axis, room, to_spare, costs, tightest)
  spans = cheapest_within(ruler, room, costs, tightest, most)
  proof cheapest_spans_are_best(axis, room, to_spare, costs, spans, most)
  proof cheapest_spans_waste_no_page(ruler, room, to_spare, costs, spans)
  spans
}
