// What can't be seen on the paper changes nothing on it.

part of proved

// Rule 7. Two sheets that differ only in what's hidden of their merged cells get the same pages.
pub proof fn hidden_parts_change_no_page(sheet: Sheet, other: Sheet, setup: Setup, scale: Percent) {
  require sheet.is_valid() and other.is_valid() and sheet.visible() == other.visible()

  claim if paginate(sheet, setup, scale) returns first
      and paginate(other, setup, scale) returns second {
    first.is_cut_like(second)
      and first.row_strips == second.row_strips
      and first.column_strips == second.column_strips
  }

  claim if paginate(sheet, setup, scale) returns _ { not (paginate(other, setup, scale) fails _) }

  same_print_is_measured_the_same(sheet, other)
}

// Rule 7. The same goes for `fit`.
pub proof fn hidden_parts_change_no_fitted_page(
  sheet: Sheet,
  other: Sheet,
  setup: Setup,
  limit: Limit,
  permitted: List<Percent>,
) {
  require sheet.is_valid() and other.is_valid() and sheet.visible() == other.visible()

  claim if fit(sheet, setup, limit, permitted) returns first
      and fit(other, setup, limit, permitted) returns second {
    first.is_cut_like(second)
      and first.row_strips == second.row_strips
      and first.column_strips == second.column_strips
  }

  claim if fit(sheet, setup, limit, permitted) returns _ {
    not (fit(other, setup, limit, permitted) fails _)
  }

  same_print_is_measured_the_same(sheet, other)
}

// Trimming all that's hidden off a sheet's cells gives a sheet that the two laws above cover.
pub proof fn trimmed_sheet_looks_the_same(sheet: Sheet) {
  require sheet.is_valid()
  claim sheet.visible().is_valid() and sheet.visible().visible() == sheet.visible()

  prove every cells in sheet.visible().merges { sheet.visible().visible_part(cells) == cells }
}

// Rule 7. Two sheets that differ only in what isn't printed get the same cuts.
pub proof fn unprinted_lines_change_no_cut(
  sheet: Sheet,
  other: Sheet,
  setup: Setup,
  scale: Percent,
) {
  require print_the_same(sheet, other)

  claim if paginate(sheet, setup, scale) returns first
      and paginate(other, setup, scale) returns second {
    first.is_cut_like(second)
  }

  claim if paginate(sheet, setup, scale) returns _ { not (paginate(other, setup, scale) fails _) }

  same_sheet_is_printed(sheet, other)
  same_print_is_measured_the_same(sheet, other)
  same_print_is_cut_the_same(sheet, other, setup, scale)
}

// Rule 7. The same goes for `fit`.
pub proof fn unprinted_lines_change_no_fitted_cut(
  sheet: Sheet,
  other: Sheet,
  setup: Setup,
  limit: Limit,
  permitted: List<Percent>,
) {
  require print_the_same(sheet, other)

  claim if fit(sheet, setup, limit, permitted) returns first
      and fit(other, setup, limit, permitted) returns second {
    first.is_cut_like(second)
  }

  claim if fit(sheet, setup, limit, permitted) returns _ {
    not (fit(other, setup, limit, permitted) fails _)
  }

  same_sheet_is_printed(sheet, other)
  same_print_is_measured_the_same(sheet, other)
}

// The two differ only in the sizes of lines that aren't printed, and in breaks that are outside the
// area or at its ends.
pub spec fn agree_where_printed(axis: Axis, other: Axis) -> Bool {
  (axis.sizes.size, axis.titles, axis.titles_start, axis.area)
      == (other.sizes.size, other.titles, other.titles_start, other.area)
    and axis.last_page_minimum == other.last_page_minimum
    and (every line, size in axis.sizes {
      if is_printed(axis, line) { size == other.sizes[line] }
    })
    and breaks_in_area(axis) == breaks_in_area(other)
}

pub spec fn breaks_in_area(axis: Axis) -> [Int] {
  axis.breaks.filter(line => is_in_area(axis, line - 1) and is_in_area(axis, line))
}

// As well as that, they may differ in merged cells of which nothing is printed.
pub spec fn print_the_same(sheet: Sheet, other: Sheet) -> Bool {
  opaque
  sheet.is_valid()
    and other.is_valid()
    and agree_where_printed(sheet.rows, other.rows)
    and agree_where_printed(sheet.columns, other.columns)
    and sheet.merges.filter(cells => has_printed_cell(sheet, cells))
      == other.merges.filter(cells => has_printed_cell(other, cells))
}
