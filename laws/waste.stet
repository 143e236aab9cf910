// No page is printed for nothing.

part of proved

// Rule 11. Each row or column of pages has something to read.
pub proof fn no_page_is_empty(layout: Layout, sheet: Sheet, setup: Setup) {
  require layout.prints(sheet, setup) and layout.wastes_no_page(sheet, setup.margins)

  claim every i in 0..layout.row_strips.size {
    is_worth_printing(sheet.rows, layout.row_strips, i)
  } by {
    strip_is_worth_printing(
      sheet.rows,
      layout.row_strips,
      layout.down_room(setup.margins),
      rows_of(sheet.merges),
      i,
    )
  }

  claim every i in 0..layout.column_strips.size {
    is_worth_printing(sheet.columns, layout.column_strips, i)
  } by {
    strip_is_worth_printing(
      sheet.columns,
      layout.column_strips,
      layout.across_room(setup.margins),
      columns_of(sheet.merges),
      i,
    )
  }
}

// The strip at this position has a visible body line, or is the only one that shows the titles, or
// is the only one of all.
pub spec fn is_worth_printing(axis: Axis, strips: [Strip], position: Int) -> Bool {
  opaque
  strip = strips.get(position) else return false
  (any line in 0..axis.sizes.size { strip.owns(line) and is_visible_body(axis, line) })
    or (every i, other in strips { shows_titles(axis, other) == (i == position) })
    or strips.size == 1
}

// An extra page is only ever spent on a merged cell. So a table with none takes the fewest pages
// that there can be.
pub proof fn no_clean_cuts_take_fewer_pages(
  layout: Layout,
  sheet: Sheet,
  margins: Margins,
  rows: List<Span>,
  columns: List<Span>,
) {
  require layout.wastes_no_page(sheet, margins)
  require are_clean_cuts(rows, columns, sheet, layout.paper, margins, layout.scale)

  claim layout.row_strips.size <= rows.size and layout.column_strips.size <= columns.size
  claim layout.row_strips.size * layout.column_strips.size <= rows.size * columns.size
}

// These cuts print the table on this paper and at this scale, and go through no piece.
pub spec fn are_clean_cuts(
  rows: [Span],
  columns: [Span],
  sheet: Sheet,
  paper: Paper,
  margins: Margins,
  scale: Percent,
) -> Bool {
  opaque
  down = (paper.height - margins.top - margins.bottom) * 100 / scale
  across = (paper.width - margins.left - margins.right) * 100 / scale
  is_clean(sheet.rows, rows, down, rows_of(sheet.merges))
    and is_clean(sheet.columns, columns, across, columns_of(sheet.merges))
}

pub spec fn is_clean(axis: Axis, spans: [Span], room: Int, merged: [Span]) -> Bool {
  axis.can_be_cut(spans, room) and every piece: Span {
    if axis.is_piece(piece, merged, room) { times_cut(spans, piece) == 0 }
  }
}
