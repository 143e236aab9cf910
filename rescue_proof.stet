// Shows that no merged cell is split for nothing. None of this is compiled.

part of widesheets

// A merged cell is among the kept ones, or it can't be whole together with them.
spec fn is_settled(sheet: Sheet, kept: [Cells], cells: Cells, down: Int, across: Int) -> Bool {
  kept.has(cells) or not sheet.can_keep_whole(kept + [cells], down, across)
}

// The kept cells can all be whole. They include those that the draft keeps, and no other can join.
spec fn settles(sheet: Sheet, margins: Margins, draft: Layout, kept: [Cells]) -> Bool {
  down = draft.down_room(margins)
  across = draft.across_room(margins)
  sheet.can_keep_whole(kept, down, across)
    and (every cells in kept { sheet.merges.has(cells) })
    and (every cells in sheet.merges {
      if draft.keeps_whole(cells) { kept.has(cells) }
    })
    and every cells in sheet.merges { is_settled(sheet, kept, cells, down, across) }
}

proof fn kept_cells_are_whole(sheet: Sheet, margins: Margins, layout: Layout, kept: [Cells]) {
  require layout.cuts_least(sheet, margins, kept)
  require sheet.can_keep_whole(kept, layout.down_room(margins), layout.across_room(margins))
  claim every cells in kept { layout.keeps_whole(cells) }
}

proof fn fewer_can_be_whole(sheet: Sheet, fewer: [Cells], more: [Cells], down: Int, across: Int) {
  require every cells in fewer { more.has(cells) }
  claim if sheet.can_keep_whole(more, down, across) { sheet.can_keep_whole(fewer, down, across) }
}

proof fn whole_cells_can_be(sheet: Sheet, margins: Margins, layout: Layout, whole: [Cells]) {
  require layout.is_cutting(sheet, margins) and every cells in whole { layout.keeps_whole(cells) }
  claim sheet.can_keep_whole(whole, layout.down_room(margins), layout.across_room(margins))

  prove misses(stretches(layout.row_strips), rows_of(whole))
  prove misses(stretches(layout.column_strips), columns_of(whole))
}

// If each cell that the draft splits has an excuse, none of them can be whole.
proof fn draft_with_excuses_is_final(sheet: Sheet, margins: Margins, draft: Layout) {
  require sheet.is_valid()
    and draft.is_cutting(sheet, margins)
    and draft.cuts_least(sheet, margins, [])
  require draft.lists_splits(sheet, margins)
    and every split in draft.splits { split.reason != :interlocked }
  claim draft.spares_merges(sheet, margins)

  down = draft.down_room(margins)
  across = draft.across_room(margins)
  whole = draft.whole_cells(sheet)
  prove every cells in sheet.merges { is_settled(sheet, whole, cells, down, across) } by {
    prove draft.keeps_whole(cells) or sheet.excuse(cells, down, across) != :interlocked
    missed_lines_fit(sheet.rows, rows_of(whole + [cells]), down, whole.size)
    missed_lines_fit(sheet.columns, columns_of(whole + [cells]), across, whole.size)
  }

  whole_cells_can_be(sheet, margins, draft, whole)
  settled_cells_are_spared(sheet, margins, draft, draft, whole)
}

proof fn kept_cells_are_keepable(sheet: Sheet, kept: [Cells], down: Int, across: Int) {
  require sheet.is_valid() and sheet.can_keep_whole(kept, down, across)
  require every cells in kept { sheet.merges.has(cells) }
  claim every cells in kept { sheet.keepable(down, across).has(cells) }
}

proof fn missed_lines_fit(axis: Axis, merged: [Span], room: Int, position: Int) {
  require 0 <= position < merged.size
  claim if axis.can_miss(merged, room) { axis.could_keep(merged[position], room) }
}

// Once the cells are settled, a layout that has the kept ones whole does all that's promised about
// merged cells.
proof fn settled_cells_are_spared(
  sheet: Sheet,
  margins: Margins,
  draft: Layout,
  layout: Layout,
  kept: [Cells],
) {
  spec down = layout.down_room(margins)
  spec across = layout.across_room(margins)

  require draft.paper == layout.paper and draft.scale == layout.scale
  require draft.cuts_least(sheet, margins, [])
  require layout.cuts_least(sheet, margins, []) or layout.cuts_least(sheet, margins, kept)
  require settles(sheet, margins, draft, kept) and every cells in kept { layout.keeps_whole(cells) }

  claim layout.spares_merges(sheet, margins)

  whole = layout.whole_cells(sheet)
  keepable = sheet.keepable(down, across)
  prove every cells in kept { whole.has(cells) }
  prove every cells in sheet.merges {
    layout.keeps_whole(cells) or not sheet.can_keep_whole(whole + [cells], down, across)
  } by {
    fewer_can_be_whole(sheet, kept + [cells], whole + [cells], down, across)
  }

  prove every other: List<Span> {
    if misses(other, rows_of(whole)) { misses(other, rows_of(kept)) }
  }

  prove every other: List<Span> {
    if misses(other, columns_of(whole)) { misses(other, columns_of(kept)) }
  }

  prove misses(stretches(layout.row_strips), rows_of(whole))
  prove misses(stretches(layout.column_strips), columns_of(whole))
  prove layout.cuts_least(sheet, margins, whole)

  prove keepable.count(cells => not layout.keeps_whole(cells))
    <= keepable.count(cells => not draft.keeps_whole(cells))
  each_split_is_harm(keepable, stretches(draft.row_strips), stretches(draft.column_strips))
  prove layout.splits_few(sheet, margins)
}

proof fn each_split_is_harm(merges: [Cells], rows: [Span], columns: [Span]) {
  claim merges.count(cells => not is_whole(cells, rows, columns))
    <= harm(rows, rows_of(merges)) + harm(columns, columns_of(merges))

  harm_by_cell(rows, rows_of(merges))
  harm_by_cell(columns, columns_of(merges))
  prove every cells in merges {
    Int(not is_whole(cells, rows, columns))
      <= times_cut(rows, cells.rows) + times_cut(columns, cells.columns)
  }
}
