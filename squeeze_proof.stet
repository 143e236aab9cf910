// Shows that a squeezed layout splits the same cells, meets the limit if any such cuts do, and has
// the best cuts in each direction, given those in the other. None of this is compiled.

part of widesheets

// These are the merged cells that the layout keeps whole, in any order.
spec fn are_the_whole_cells(whole: [Cells], sheet: Sheet, layout: Layout) -> Bool {
  (every cells in whole { sheet.merges.has(cells) and layout.keeps_whole(cells) })
    and every cells in sheet.merges {
      if layout.keeps_whole(cells) { whole.has(cells) }
    }
}

// With nothing split, every extra page keeps some cell whole.
proof fn unsplit_layout_is_tight(sheet: Sheet, margins: Margins, layout: Layout, limit: Limit) {
  require layout.lists_splits(sheet, margins) and layout.splits.is_empty()
  require layout.wastes_no_page(sheet, margins)
  claim if layout.could_meet(limit, sheet, margins) { layout.meets(limit) }

  whole = layout.whole_cells(sheet)
  prove whole == sheet.merges
  prove every other: List<Span> {
    if sheet.rows.can_be_cut(other, layout.down_room(margins)) and misses(other, rows_of(whole)) {
      layout.row_strips.size <= other.size
    }
  } by {
    missing_takes_no_fewer(
      sheet.rows,
      stretches(layout.row_strips),
      other,
      layout.down_room(margins),
      rows_of(whole),
    )
  }

  prove every other: List<Span> {
    if sheet.columns.can_be_cut(other, layout.across_room(margins))
        and misses(other, columns_of(whole)) {
      layout.column_strips.size <= other.size
    }
  } by {
    missing_takes_no_fewer(
      sheet.columns,
      stretches(layout.column_strips),
      other,
      layout.across_room(margins),
      columns_of(whole),
    )
  }
}

proof fn missing_takes_no_fewer(
  axis: Axis,
  spans: [Span],
  other: List<Span>,
  room: Int,
  merged: [Span],
) {
  require axis.wastes_no_page(spans, room, merged)
  require axis.can_be_cut(other, room) and misses(other, merged)
  claim spans.size <= other.size

  prove every piece: Span {
    if axis.is_piece(piece, merged, room) { times_cut(other, piece) == 0 }
  }
}

proof fn tightest_cuts_meet_if_any_do(
  sheet: Sheet,
  margins: Margins,
  layout: Layout,
  whole: [Cells],
  rows: [Span],
  columns: [Span],
  limit: Limit,
) {
  require are_the_whole_cells(whole, sheet, layout)
  require sheet.rows.has_fewest_spans(rows, layout.down_room(margins), rows_of(whole))
  require sheet.columns.has_fewest_spans(columns, layout.across_room(margins), columns_of(whole))
  claim if layout.could_meet(limit, sheet, margins) { limit.is_met(rows.size, columns.size) }

  prove every cells in whole { layout.whole_cells(sheet).has(cells) }
  prove every other: List<Span> {
    if misses(other, rows_of(layout.whole_cells(sheet))) { misses(other, rows_of(whole)) }
  }

  prove every other: List<Span> {
    if misses(other, columns_of(layout.whole_cells(sheet))) { misses(other, columns_of(whole)) }
  }
}

proof fn smaller_grids_meet(limit: Limit, fewer: Int, more: Int) {
  require fewer <= more
  claim every down: Size {
    if limit.is_met(down, more) { limit.is_met(down, fewer) }
  }

  claim every across: Size {
    if limit.is_met(more, across) { limit.is_met(fewer, across) }
  }
}

// No cell is split for nothing, so cuts that keep the whole cells whole keep no others.
proof fn same_cells_are_split(sheet: Sheet, margins: Margins, layout: Layout, other: Layout) {
  require other.paper == layout.paper
    and other.scale == layout.scale
    and other.splits == layout.splits
  require layout.splits_sparingly(sheet, margins) and layout.lists_splits(sheet, margins)
  require other.is_cutting(sheet, margins)
  require every cells in sheet.merges {
    if layout.keeps_whole(cells) { other.keeps_whole(cells) }
  }

  claim other.splits_sparingly(sheet, margins) and other.lists_splits(sheet, margins)
  claim other.whole_cells(sheet) == layout.whole_cells(sheet)

  prove every cells in sheet.merges { other.keeps_whole(cells) == layout.keeps_whole(cells) } by {
    if other.keeps_whole(cells) {
      whole_cells_can_be(sheet, margins, other, layout.whole_cells(sheet) + [cells])
    }
  }

  prove other.whole_cells(sheet) == layout.whole_cells(sheet)

  keepable = sheet.keepable(layout.down_room(margins), layout.across_room(margins))
  prove keepable.count(cells => not other.keeps_whole(cells))
    == keepable.count(cells => not layout.keeps_whole(cells))
}
