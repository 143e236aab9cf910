// Shows that moving the last cut breaks no promise that the layout kept, and has the lemmas for
// laws/minimum.stet. None of this is compiled.

part of widesheets

proof fn strip_lies_between_margins(axis: Axis, strip: Strip, near: Int, far: Int, scale: Percent) {
  require axis.is_strip(strip, near, far, scale)
  claim near <= far
}

spec fn with_last_cut(spans: [Span], cut: Size) -> [Span] {
  if spans.size < 2 { return spans }
  last = spans.size - 1
  spans[..last - 1] + [Span { ..spans[last - 1], end: cut }, Span { ..spans[last], start: cut }]
}

// There are as many spans as usual, and they go through no piece more often.
spec fn Axis.cuts_no_worse(self, spans: [Span], usual: [Span], room: Int, merged: [Span]) -> Bool {
  spans.size == usual.size and every piece: Span {
    if @is_piece(piece, merged, room) { times_cut(spans, piece) <= times_cut(usual, piece) }
  }
}

proof fn moved_cut_does_no_harm(axis: Axis, usual: [Span], cut: Size, room: Int, merged: [Span]) {
  require usual.size >= 2 and axis.can_be_cut(usual, room)
  require axis.can_move_last_cut(usual[usual.size - 2], cut, room, merged)
  claim axis.can_be_cut(with_last_cut(usual, cut), room)
  claim axis.cuts_no_worse(with_last_cut(usual, cut), usual, room, merged)
}

// In one direction, cuts that are no worse waste no page, and do no more harm to any of the pieces.
proof fn no_worse_cuts_are_as_good(
  axis: Axis,
  spans: [Span],
  usual: [Span],
  room: Int,
  merged: [Span],
  pieces: [Span],
) {
  require axis.cuts_no_worse(spans, usual, room, merged)
  require every piece in pieces { axis.is_piece(piece, merged, room) }
  claim if axis.wastes_no_page(usual, room, merged) { axis.wastes_no_page(spans, room, merged) }
  claim harm(spans, pieces) <= harm(usual, pieces)
  claim every piece in pieces {
    if is_uncut(usual, piece) { is_uncut(spans, piece) }
  }

  harm_by_cell(spans, pieces)
  harm_by_cell(usual, pieces)
}

proof fn harmless_move_keeps_promises(
  sheet: Sheet,
  margins: Margins,
  usual: Layout,
  moved: Layout,
) {
  spec down = usual.down_room(margins)
  spec across = usual.across_room(margins)
  spec rows = stretches(moved.row_strips)
  spec columns = stretches(moved.column_strips)
  spec usual_rows = stretches(usual.row_strips)
  spec usual_columns = stretches(usual.column_strips)

  require sheet.is_valid() and usual.is_cutting(sheet, margins) and moved.is_cutting(sheet, margins)
  require moved.paper == usual.paper and moved.scale == usual.scale and moved.splits == usual.splits
  require usual.splits_sparingly(sheet, margins) and usual.lists_splits(sheet, margins)
  require sheet.rows.cuts_no_worse(rows, usual_rows, down, rows_of(sheet.merges))
  require sheet.columns.cuts_no_worse(columns, usual_columns, across, columns_of(sheet.merges))

  claim moved.splits_sparingly(sheet, margins) and moved.lists_splits(sheet, margins)
  claim every cells in sheet.merges { moved.keeps_whole(cells) == usual.keeps_whole(cells) }
  claim if usual.wastes_no_page(sheet, margins) { moved.wastes_no_page(sheet, margins) }
  claim if usual.spares_merges(sheet, margins) { moved.spares_merges(sheet, margins) }
  claim every limit: Limit {
    moved.could_meet(limit, sheet, margins) == usual.could_meet(limit, sheet, margins)
  }

  keepable = sheet.keepable(down, across)
  keepable_cells_are_pieces(sheet, down, across)
  no_worse_cuts_are_as_good(
    sheet.rows,
    rows,
    usual_rows,
    down,
    rows_of(sheet.merges),
    rows_of(keepable),
  )
  no_worse_cuts_are_as_good(
    sheet.columns,
    columns,
    usual_columns,
    across,
    columns_of(sheet.merges),
    columns_of(keepable),
  )

  whole = usual.whole_cells(sheet)
  whole_cells_can_be(sheet, margins, usual, whole)
  kept_cells_are_keepable(sheet, whole, down, across)
  prove every cells in whole { moved.keeps_whole(cells) }
  same_cells_are_split(sheet, margins, usual, moved)
}

proof fn visible_lines_add_up(axis: Axis, start: Int, middle: Int, end: Int) {
  require start <= middle <= end
  claim axis.visible_lines(start, middle) + axis.visible_lines(middle, end)
    == axis.visible_lines(start, end)
  decreases middle - start

  if start < middle { visible_lines_add_up(axis, start + 1, middle, end) }
}

proof fn fit_fills_what_it_chose(
  sheet: Sheet,
  setup: Setup,
  limit: Limit,
  permitted: List<Percent>,
) {
  claim if measure(sheet) returns (measured, _)
      and measured.fit(setup, limit, permitted) returns chosen
      and measured.fill_last_pages(chosen, setup.margins, sheet.minimums()) returns filled
      and fit(sheet, setup, limit, permitted) returns layout {
    layout.is_cut_like(filled)
  }
}

proof fn minimums_are_not_measured(sheet: Sheet) {
  spec plain = sheet.without_minimums()
  claim plain.is_valid() == sheet.is_valid()
  claim if measure(sheet) returns (first, _) and measure(plain) returns (second, _) {
    identical(first, second)
  }
}

proof fn same_cuts_have_minimums(
  sheet: Sheet,
  margins: Margins,
  chosen: Layout,
  filled: Layout,
  usual: Layout,
  layout: Layout,
) {
  require usual.is_cut_like(chosen) and layout.is_cut_like(filled)
  require filled.has_minimums(chosen, sheet, margins)
  claim layout.has_minimums(usual, sheet, margins)
}
