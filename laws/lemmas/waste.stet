// The lemmas for laws/waste.stet.

part of proved

proof fn strip_is_worth_printing(
  axis: Axis,
  strips: [Strip],
  room: Int,
  merged: [Span],
  position: Int,
) {
  spec spans = stretches(strips)

  require axis.is_valid()
    and axis.can_be_cut(spans, room)
    and axis.wastes_no_page(spans, room, merged)
  require are_in_order(strips) and every strip in strips { axis.has_strip(strip) }
  require 0 <= position < strips.size

  claim is_worth_printing(axis, strips, position)

  span = spans[position]
  visible_lines_have_length(axis, span.start, span.end)
  if strips.size > 1 and not axis.has_visible_body(span.start, span.end) {
    empty_span_is_for_titles(axis, spans, room, merged, position)
    prove every i, other in strips { shows_titles(axis, other) == (i == position) }
  }
}

// Any other span with nothing visible could be joined to the one before it or the one after.
proof fn empty_span_is_for_titles(
  axis: Axis,
  spans: [Span],
  room: Int,
  merged: [Span],
  position: Int,
) {
  require axis.is_valid()
    and axis.can_be_cut(spans, room)
    and axis.wastes_no_page(spans, room, merged)
  require 0 <= position < spans.size and 1 < spans.size
  require not axis.has_visible_body(spans[position].start, spans[position].end)
  claim position == spans.size - 1 and spans[position].has(axis.repeated().start)

  Span { start, end } = spans[position]

  // Only a manual break can keep it from the next, and only the titles or a break from the one
  // before. But breaks that add pages have something visible before them, between them and after
  // them.
  if position + 1 < spans.size {
    no_cut_is_needless(axis, spans, room, merged, position + 1)
    prove axis.page_breaks().has(end)
    prove axis.asked_cuts().has(end) and axis.adds_page(end)
    lead_ends_at_a_visible_line(axis)
    visible_lines_have_length(axis, start, end)
    visible_lines_have_length(axis, end, axis.extent().end)
  }

  if not spans[position].has(axis.repeated().start) {
    no_cut_is_needless(axis, spans, room, merged, position)
    prove axis.page_breaks().has(start)
    prove axis.adds_page(start)
  }
}

// If two spans fit one page together, joining them would save a page and harm no merged cell.
proof fn no_cut_is_needless(axis: Axis, spans: [Span], room: Int, merged: [Span], position: Int) {
  require axis.can_be_cut(spans, room) and axis.wastes_no_page(spans, room, merged)
  require 0 < position < spans.size

  spec both = Span { start: spans[position - 1].start, end: spans[position].end }
  claim not axis.holds(both.start, both.end, room)

  prove every i, span in spans { i <= span.start }
  joined = spans.without(position).with_item_at(position - 1, both)
  prove every piece: Span { times_cut(joined, piece) <= times_cut(spans, piece) }
}
