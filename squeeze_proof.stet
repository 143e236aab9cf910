// Shows that a squeezed layout splits the same cells, and meets the limit if any such cuts do. None
// of this is compiled.

part of widesheets

// These are the merged cells that the layout keeps whole, in any order.
spec fn are_the_whole_cells(whole: [Cells], sheet: Sheet, layout: Layout) -> Bool {
  (every cells in whole { sheet.merges.has(cells) and layout.keeps_whole(cells) })
    and every cells in sheet.merges {
      if layout.keeps_whole(cells) { whole.has(cells) }
    }
}

// With nothing split, every extra page keeps some cell whole.
proof fn unsplit_layout_is_tight(sheet: Sheet, margins: Margins, layout: Layout, limit: Limit) {
  require layout.lists_splits(sheet, margins) and layout.splits.is_empty()
  require layout.wastes_no_page(sheet, margins)
  claim if layout.could_meet(limit, sheet, margins) { layout.meets(limit) }

  whole = layout.whole_cells(sheet)
  prove whole == sheet.merges
  prove every other: List<Span> {
    if sheet.rows.can_be_cut(other, layout.down_room(margins)) and misses(other, rows_of(whole)) {
      layout.row_strips.size <= other.size
    }
  } by {
    missing_takes_no_fewer(
      sheet.rows,
      bodies(layout.row_strips),
      other,
      layout.down_room(margins),
      rows_of(whole),
    )
  }

  prove every other: List<Span> {
    if sheet.columns.can_be_cut(other, layout.across_room(margins))
        and misses(other, columns_of(whole)) {
      layout.column_strips.size <= other.size
    }
  } by {
    missing_takes_no_fewer(
      sheet.columns,
      bodies(layout.column_strips),
      other,
      layout.across_room(margins),
      columns_of(whole),
    )
  }
}

proof fn missing_takes_no_fewer(
  axis: Axis,
  spans: [Span],
  other: List<Span>,
  room: Int,
  merged: [Span],
) {
  require axis.wastes_no_page(spans, room, merged)
  require axis.can_be_cut(other, room) and misses(other, merged)
  claim spans.size <= other.size

  prove every piece: Span {
    if axis.is_piece(piece, merged, room) { times_cut(other, piece) == 0 }
  }
}

proof fn tight_layout_meets_if_any_does(
  sheet: Sheet,
  margins: Margins,
  layout: Layout,
  tight: Layout,
  whole: [Cells],
  limit: Limit,
) {
  require tight.paper == layout.paper and tight.scale == layout.scale
  require layout.is_cutting(sheet, margins) and are_the_whole_cells(whole, sheet, layout)
  require tight.takes_fewest_pages(sheet, margins, whole)
  claim every cells in whole { tight.keeps_whole(cells) }
  claim if layout.could_meet(limit, sheet, margins) { tight.meets(limit) }

  prove misses(bodies(layout.row_strips), rows_of(whole))
  prove misses(bodies(layout.column_strips), columns_of(whole))
  prove every cells in whole { layout.whole_cells(sheet).has(cells) }
  prove every other: List<Span> {
    if misses(other, rows_of(layout.whole_cells(sheet))) { misses(other, rows_of(whole)) }
  }

  prove every other: List<Span> {
    if misses(other, columns_of(layout.whole_cells(sheet))) { misses(other, columns_of(whole)) }
  }
}

// In each direction, no cuts that are preferred to the layout's meet the limit, given its cuts in
// the other direction.
spec fn Layout.has_best_cuts(
  self,
  sheet: Sheet,
  margins: Margins,
  limit: Limit,
  rows: Merged,
  columns: Merged,
) -> Bool {
  opaque
  (every other: List<Span> {
    if rows.allows(sheet.rows, @down_room(margins), other)
        and limit.is_met(other.size, @column_strips.size) {
      not rows.prefers(other, bodies(@row_strips))
    }
  })
    and every other: List<Span> {
      if columns.allows(sheet.columns, @across_room(margins), other)
          and limit.is_met(@row_strips.size, other.size) {
        not columns.prefers(other, bodies(@column_strips))
      }
    }
}

proof fn smaller_grids_meet(limit: Limit, fewer: Int, more: Int) {
  require fewer <= more
  claim every down: Size {
    if limit.is_met(down, more) { limit.is_met(down, fewer) }
  }

  claim every across: Size {
    if limit.is_met(more, across) { limit.is_met(fewer, across) }
  }
}

// The spans that are cheapest when// The spans that are cheapest when pages are scarce are the
// fewest, and the cheapest of that size.
proof fn fewest_spans_are_cheapest(
  axis: Axis,
  room: Int,
  merged: Merged,
  scarce: [Cost],
  costs: [Cost],
  spans: [Span],
  most: Int,
) {
  require scarce.size == axis.body().end and merges.are_costs(scarce, merged, :pages)
  require costs.size == axis.body().end and merges.are_costs(costs, merged, :merges)
  require axis.can_be_cut(spans, room) and every other: List<Span> {
    if axis.can_be_cut(other, room) {
      cuts.cost_of(spans, scarce).is_at_most(cuts.cost_of(other, scarce))
    }
  }

  claim budget.is_cheapest_within(axis, room, costs, spans, spans.size)
  claim every other: List<Span> {
    if merged.allows(axis, room, other) and other.size <= most { spans.size <= most }
  } by {
    harmless_cuts_miss(spans, merged.kept)
    harmless_cuts_miss(other, merged.kept)
  }

  merges.cost_is_harm(axis, room, merged, :pages, scarce, spans)
  merges.cost_is_harm(axis, room, merged, :merges, costs, spans)
  prove every other: List<Span> {
    if axis.can_be_cut(other, room) and other.size <= spans.size {
      cuts.cost_of(spans, costs).is_at_most(cuts.cost_of(other, costs))
    }
  } by {
    merges.cost_is_harm(axis, room, merged, :pages, scarce, other)
    merges.cost_is_harm(axis, room, merged, :merges, costs, other)
  }
}

proof fn cheapest_spans_are_best(
  axis: Axis,
  room: Int,
  merged: Merged,
  costs: [Cost],
  spans: [Span],
  most: Int,
) {
  require costs.size == axis.body().end and merges.are_costs(costs, merged, :merges)
  require budget.is_cheapest_within(axis, room, costs, spans, most)
  require merged.can_take(axis, room, most)
  claim merged.is_best(axis, room, spans, most)
  claim merged.needs_every_page(axis, room, spans)

  prove every other: List<Span> {
    if merged.allows(axis, room, other) and other.size <= most {
      misses(spans, merged.kept) and not merged.prefers(other, spans)
    }
  } by {
    merges.cost_is_harm(axis, room, merged, :merges, costs, spans)
    merges.cost_is_harm(axis, room, merged, :merges, costs, other)
    harmless_cuts_miss(spans, merged.kept)
    harmless_cuts_miss(other, merged.kept)
  }

  prove every other: List<Span> {
    if axis.can_be_cut(other, room) and other.size < spans.size {
      any lines in merged.all() { times_cut(other, lines) > times_cut(spans, lines) }
    }
  } by {
    merges.fewer_pages_do_harm(axis, room, merged, :merges, costs, spans, other)
  }
}

proof fn needed_pages_are_not_wasted(axis: Axis, room: Int, merged: Merged, all_lines: [Span]) {
  require every piece in merged.all() { axis.is_piece(piece, all_lines, room) }
  claim every strips: List<Strip> {
    if merged.needs_every_page(axis, room, bodies(strips)) {
      axis.wastes_no_page(bodies(strips), room, all_lines)
    }
  }
}

// No cell is split for nothing, so cuts that keep the whole cells whole keep no others.
proof fn same_cells_are_split(sheet: Sheet, margins: Margins, layout: Layout, other: Layout) {
  require other.paper == layout.paper
    and other.scale == layout.scale
    and other.splits == layout.splits
  require layout.splits_sparingly(sheet, margins) and layout.lists_splits(sheet, margins)
  require other.is_cutting(sheet, margins)
  require every cells in sheet.merges {
    if layout.keeps_whole(cells) { other.keeps_whole(cells) }
  }

  claim other.splits_sparingly(sheet, margins) and other.lists_splits(sheet, margins)
  claim other.whole_cells(sheet) == layout.whole_cells(sheet)

  prove every cells in sheet.merges { other.keeps_whole(cells) == layout.keeps_whole(cells) } by {
    if other.keeps_whole(cells) {
      whole_cells_can_be(sheet, margins, other, layout.whole_cells(sheet) + [cells])
    }
  }

  prove other.whole_cells(sheet) == layout.whole_cells(sheet)

  keepable = sheet.keepable(layout.down_room(margins), layout.across_room(margins))
  prove keepable.count(cells => not other.keeps_whole(cells))
    == keepable.count(cells => not layout.keeps_whole(cells))
}
