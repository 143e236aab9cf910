// Which merged cells are split, and which are listed as split.

part of proved

// Rule 4. If other cuts keep whole all the merged cells that the layout does, they keep no more
// than those.
pub proof fn no_merged_cell_is_split_for_nothing(
  layout: Layout,
  sheet: Sheet,
  setup: Setup,
  rows: List<Span>,
  columns: List<Span>,
) {
  require layout.splits_sparingly(sheet, setup.margins)
  require sheet.rows.can_be_cut(rows, layout.down_room(setup.margins))
  require sheet.columns.can_be_cut(columns, layout.across_room(setup.margins))
  require every cells in sheet.merges {
    if layout.keeps_whole(cells) { is_whole(cells, rows, columns) }
  }

  claim every cells in sheet.merges {
    if is_whole(cells, rows, columns) { layout.keeps_whole(cells) }
  }

  prove every cells in sheet.merges {
    if is_whole(cells, rows, columns) { layout.keeps_whole(cells) }
  } by {
    more = layout.whole_cells(sheet) + [cells]
    prove misses(rows, rows_of(more)) and misses(columns, columns_of(more))
  }
}

// Rule 4. If the rows can be cut so that every keepable merged cell is whole, then `paginate`'s
// cuts leave them all whole. The same goes for the columns.
pub proof fn no_direction_is_cut_needlessly(
  layout: Layout,
  sheet: Sheet,
  setup: Setup,
  other: List<Span>,
) {
  require layout.prints(sheet, setup) and layout.spares_merges(sheet, setup.margins)

  spec down = layout.down_room(setup.margins)
  spec across = layout.across_room(setup.margins)
  spec rows = rows_of(sheet.keepable(down, across))
  spec columns = columns_of(sheet.keepable(down, across))

  claim if sheet.rows.can_be_cut(other, down) and misses(other, rows) {
    misses(stretches(layout.row_strips), rows)
  }

  claim if sheet.columns.can_be_cut(other, across) and misses(other, columns) {
    misses(stretches(layout.column_strips), columns)
  }

  whole = layout.whole_cells(sheet)
  whole_cells_are_keepable(layout, sheet, setup)
  prove if misses(other, rows) { misses(other, rows_of(whole)) }
  prove if misses(other, columns) { misses(other, columns_of(whole)) }
  harmless_cuts_miss(other, rows)
  harmless_cuts_miss(stretches(layout.row_strips), rows)
  harmless_cuts_miss(other, columns)
  harmless_cuts_miss(stretches(layout.column_strips), columns)
}

// This says what a reader sees, by lengths alone. A merged cell is listed as split just when it has
// some printed area, and a cut leaves some of its height, or of its width, on each side.
pub proof fn a_listed_split_is_one_that_shows(
  layout: Layout,
  sheet: Sheet,
  margins: Margins,
  merge: Int,
) {
  require sheet.is_valid() and layout.reports_splits(sheet, margins)
  require 0 <= merge < sheet.merges.size

  spec cells = sheet.merges[merge]
  spec rows = sheet.rows.as_printed()
  spec columns = sheet.columns.as_printed()
  claim (any split in layout.splits { split.merge == merge })
    == (has_length(rows, cells.rows)
      and has_length(columns, cells.columns)
      and (shows_a_cut(rows, cells.rows, stretches(layout.row_strips))
        or shows_a_cut(columns, cells.columns, stretches(layout.column_strips))))

  cuts_in_the_visible_part_show(sheet.rows.as_printed(), cells.rows, stretches(layout.row_strips))
  cuts_in_the_visible_part_show(
    sheet.columns.as_printed(),
    cells.columns,
    stretches(layout.column_strips),
  )
}

pub spec fn has_length(axis: Axis, lines: Span) -> Bool {
  axis.offset(lines.start) < axis.offset(lines.end)
}

pub spec fn shows_a_cut(axis: Axis, lines: Span, spans: [Span]) -> Bool {
  any i in 1..spans.size {
    axis.offset(lines.start) < axis.offset(spans[i].start) < axis.offset(lines.end)
  }
}
