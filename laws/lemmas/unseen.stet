// The lemmas for laws/unseen.stet.

part of proved

proof fn same_sheet_is_printed(sheet: Sheet, other: Sheet) {
  require print_the_same(sheet, other)
  claim sheet.is_valid() and other.is_valid() and sheet.as_printed() == other.as_printed()
  claim sheet.rows.last_page_minimum == other.rows.last_page_minimum
  claim sheet.columns.last_page_minimum == other.columns.last_page_minimum

  same_axis_is_printed(sheet.rows, other.rows)
  same_axis_is_printed(sheet.columns, other.columns)
  unprinted_cells_are_not_seen(sheet, sheet.merges)
  unprinted_cells_are_not_seen(other, other.merges)
  prove every cells: Cells { sheet.visible_part(cells) == other.visible_part(cells) }
}

proof fn same_axis_is_printed(axis: Axis, other: Axis) {
  require axis.is_valid() and other.is_valid() and agree_where_printed(axis, other)
  claim axis.as_printed() == other.as_printed()

  prove axis.repeated() == other.repeated() and axis.extent() == other.extent()
  prove axis.as_printed().sizes == other.as_printed().sizes

  only_breaks_in_the_area_count(axis, axis.breaks)
  only_breaks_in_the_area_count(other, other.breaks)
}

proof fn only_breaks_in_the_area_count(axis: Axis, breaks: [Int]) {
  require axis.is_valid()

  spec extent = axis.extent()
  claim breaks.filter(line => extent.start < line < extent.end)
    == breaks
      .filter(line => is_in_area(axis, line - 1) and is_in_area(axis, line))
      .filter(line => extent.start < line < extent.end)

  decreases breaks.size

  if not breaks.is_empty() {
    only_breaks_in_the_area_count(axis, breaks[..breaks.size - 1])
  }
}

proof fn unprinted_cells_are_not_seen(sheet: Sheet, merges: [Cells]) {
  require sheet.is_valid() and every cells in merges { sheet.merges.has(cells) }
  claim merges.filter_map(cells => sheet.visible_part(cells))
    == merges
      .filter(cells => has_printed_cell(sheet, cells))
      .filter_map(cells => sheet.visible_part(cells))
  decreases merges.size

  if merges.last() is some(last) {
    if sheet.visible_part(last) is some(part) {
      prove is_printed(sheet.rows, part.rows.start)
        and is_printed(sheet.columns, part.columns.start)
    }

    unprinted_cells_are_not_seen(sheet, merges[..merges.size - 1])
  }
}
