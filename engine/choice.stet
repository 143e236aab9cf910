// Chooses the cuts in one direction that spare the merged cells best, with a limit on the pages or
// without one.

part choice_proof

import ../widesheets { Axis, Span, harm, harmless_cuts_miss, misses, times_cut }
import ./budget { cheapest_within, is_cheapest_within }
import ./cuts { Cost, cheapest_spans, cost_of }
import ./merges { Merged, are_costs, cost_is_harm, cut_costs, fewer_pages_do_harm }
import ./ruler { Ruler }

// The spans that do least harm to the merged cells, however many pages that takes.
pub fn best_spans(ruler: Ruler, room: Int, merged: Merged) -> List<Span> {
  spec axis = ruler.axis
  proved require axis.has_room(room) and merged.is_for(ruler, room)
  claim axis.can_be_cut(result, room) and axis.wastes_no_page(result, room, merged.cell_lines)
  claim axis.does_least_harm(result, room, merged.keepable, merged.kept)

  costs = cut_costs(ruler.extent.end, merged, :merges)
  spans = cheapest_spans(ruler, room, costs)
  proof cheapest_spans_do_least_harm(axis, room, merged, costs, spans)
  proof cheapest_spans_waste_no_page(ruler, room, merged, costs, spans)
  spans
}

// The fewest spans that miss the kept cells, and the best of those.
pub fn tightest_spans(ruler: Ruler, room: Int, merged: Merged) -> List<Span> {
  spec axis = ruler.axis
  proved require axis.has_room(room) and merged.is_for(ruler, room)
  proved require axis.can_miss(merged.kept, room)
  claim axis.has_fewest_spans(result, room, merged.kept)
  claim merged.is_best(axis, room, result, result.size)

  costs = cut_costs(ruler.extent.end, merged, :pages)
  spans = cheapest_spans(ruler, room, costs)
  proof scarce_pages_give_tightest_spans(axis, room, merged, costs, spans)
  spans
}

// The best spans that miss the kept cells, if there may be no more than `most`. The search starts
// from what `tightest_spans` gave.
pub fn best_spans_within(
  ruler: Ruler,
  room: Int,
  merged: Merged,
  take tightest: List<Span>,
  most: Int,
) -> List<Span> {
  spec axis = ruler.axis
  proved require axis.has_room(room) and merged.is_for(ruler, room)
  proved require tightest.size <= most and merged.is_best(axis, room, tightest, tightest.size)
  claim axis.can_be_cut(result, room) and axis.wastes_no_page(result, room, merged.cell_lines)
  claim merged.is_best(axis, room, result, most)

  costs = cut_costs(ruler.extent.end, merged, :merges)
  proof best_spans_are_cheapest(axis, room, merged, costs, tightest)
  spans = cheapest_within(ruler, room, costs, tightest, most)
  proof cheapest_spans_are_best(axis, room, merged, costs, spans, most)
  proof cheapest_spans_waste_no_page(ruler, room, merged, costs, spans)
  spans
}
