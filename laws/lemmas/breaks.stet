// The lemmas for laws/breaks.stet.

part of proved

// The strips have the whole extent once, and pass over no break that adds a page.
spec fn keep_page_breaks(axis: Axis, strips: [Strip]) -> Bool {
  tiles(stretches(strips), axis.extent().start, axis.extent().end) and every strip in strips {
    axis.has_strip(strip)
      and every cut in axis.page_breaks() { not (strip.first_line() < cut < strip.body.end) }
  }
}

proof fn break_parts_its_sides(axis: Axis, strips: [Strip], line: Int) {
  require axis.is_valid() and keep_page_breaks(axis, strips) and axis.breaks.has(line)
  claim parts_its_sides(axis, strips, line)

  prove every before: Int {
    every after: Int {
      if before < line <= after and is_visible_body(axis, before) and is_visible_body(axis, after) {
        any cut in axis.page_breaks() { before < cut <= after }
      }
    }
  } by {
    if before < line <= after and is_visible_body(axis, before) and is_visible_body(axis, after) {
      last_asked_cut_is_made(
        axis,
        before,
        if axis.can_cut_before(line) { line } else { axis.lead().start },
        after,
      )
    }
  }
}

// Of the cuts that are asked for between two visible lines, the last adds a page.
proof fn last_asked_cut_is_made(axis: Axis, before: Int, cut: Int, after: Int) {
  require axis.is_valid() and is_visible_body(axis, before) and is_visible_body(axis, after)
  require axis.asked_cuts().has(cut) and before < cut <= after
  claim any made in axis.page_breaks() { cut <= made <= after }
  decreases after - cut

  if axis.asked_cuts().find_where(other => cut < other <= after) is some(later) {
    last_asked_cut_is_made(axis, before, axis.asked_cuts()[later], after)
  } else {
    prove axis.offset(before) < axis.offset(before + 1)
      and axis.offset(after) < axis.offset(after + 1)
    prove axis.adds_page(cut)
    prove axis.page_breaks().has(cut)
  }
}

proof fn break_begins_a_page(axis: Axis, strips: [Strip], line: Int) {
  require axis.is_valid() and keep_page_breaks(axis, strips) and axis.breaks.has(line)
  claim begins_a_page(axis, strips, line)

  if any_visible_body(axis, 0, line)
      and (begins_visible_lines(axis, line) or adjoins_visible_titles(axis, line)) {
    break_makes_a_cut(axis, line)
    is_in_a_strip(axis, strips, first_line_after_break(axis, line))
  }
}

proof fn break_makes_a_cut(axis: Axis, line: Int) {
  require axis.is_valid() and axis.breaks.has(line) and any_visible_body(axis, 0, line)
  require begins_visible_lines(axis, line) or adjoins_visible_titles(axis, line)

  spec cut = if axis.can_cut_before(line) { line } else { axis.lead().start }
  spec first = first_line_after_break(axis, line)
  claim axis.page_breaks().has(cut) and is_body(axis, first)
  claim first == if cut == axis.repeated().start { axis.repeated().end } else { cut }

  lead_ends_at_a_visible_line(axis)
  prove axis.extent().start < line < axis.extent().end
  prove axis.asked_cuts().has(cut)
  prove any_visible_body(axis, axis.extent().start, cut)
  visible_lines_have_length(axis, axis.extent().start, cut)
  hidden_lines_have_no_length(axis, axis.repeated().start, axis.repeated().end)
  prove every next in line..axis.sizes.size {
    if is_visible_body(axis, next) and every other in axis.breaks { not (line < other <= next) } {
      axis.adds_page(cut)
    }
  } by {
    prove axis.offset(next) < axis.offset(next + 1)
    prove every other in axis.asked_cuts() { not (cut < other <= next) }
  }

  prove axis.adds_page(cut)
}
