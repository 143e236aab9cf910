// What follows for a user from `Layout.prints`, which `paginate` and `fit` both claim. This file is
// only here for its proofs.

import ./widesheets { Layout, Setup, Sheet, Span, Strip, bodies, harm, tiles }

pub proof fn every_body_cell_is_on_one_page(
  layout: Layout,
  sheet: Sheet,
  setup: Setup,
  row: Int,
  column: Int,
) {
  require layout.prints(sheet, setup)
  require sheet.rows.titles <= row < sheet.rows.sizes.size
  require sheet.columns.titles <= column < sheet.columns.sizes.size

  claim layout.page_of(row, column) is some(home)
    and layout.page(home) is some(page)
    and page.has(row, column)
  claim every number: Int {
    if layout.page(number) is some(page) and page.has(row, column) {
      layout.page_of(row, column) == number
    }
  }

  is_in_a_strip(layout.row_strips, sheet.rows.titles, sheet.rows.sizes.size, row)
  is_in_a_strip(layout.column_strips, sheet.columns.titles, sheet.columns.sizes.size, column)
}

pub proof fn manual_breaks_are_kept(layout: Layout, sheet: Sheet, setup: Setup, line: Int) {
  require layout.prints(sheet, setup)

  claim if sheet.rows.breaks.has(line) and sheet.rows.titles <= line < sheet.rows.sizes.size {
    any strip in layout.row_strips { strip.body.start == line }
  }

  claim if sheet.columns.breaks.has(line)
      and sheet.columns.titles <= line < sheet.columns.sizes.size {
    any strip in layout.column_strips { strip.body.start == line }
  }

  is_in_a_strip(layout.row_strips, sheet.rows.titles, sheet.rows.sizes.size, line)
  is_in_a_strip(layout.column_strips, sheet.columns.titles, sheet.columns.sizes.size, line)
}

proof fn is_in_a_strip(strips: [Strip], start: Int, end: Int, line: Int) {
  require tiles(bodies(strips), start, end)

  claim if start <= line < end {
    any strip in strips { strip.body.start <= line < strip.body.end }
  }

  prove every i in 0..strips.size {
    if start <= line < strips[i].body.end {
      any strip in strips { strip.body.start <= line < strip.body.end }
    }
  }
}

// If the rows can be cut so that every keepable merged cell is whole, then the layout's cuts leave
// them all whole. The same goes for the columns.
pub proof fn no_merged_cell_is_split_needlessly(
  layout: Layout,
  sheet: Sheet,
  setup: Setup,
  other: List<Span>,
) {
  require layout.spares_merges(sheet, setup.margins)

  spec down = layout.down_room(setup.margins)
  spec across = layout.across_room(setup.margins)
  spec rows = sheet.keepable(down, across).map(cells => cells.rows)
  spec columns = sheet.keepable(down, across).map(cells => cells.columns)

  claim if sheet.rows.can_be_cut(other, down) and misses(other, rows) {
    misses(bodies(layout.row_strips), rows)
  }

  claim if sheet.columns.can_be_cut(other, across) and misses(other, columns) {
    misses(bodies(layout.column_strips), columns)
  }

  harmless_cuts_miss(other, rows)
  harmless_cuts_miss(bodies(layout.row_strips), rows)
  harmless_cuts_miss(other, columns)
  harmless_cuts_miss(bodies(layout.column_strips), columns)
}

// No cut between two of the spans goes through any of these merged cells.
pub spec fn misses(spans: [Span], merged: [Span]) -> Bool {
  every i in 1..spans.size {
    every lines in merged { not (lines.start < spans[i].start < lines.end) }
  }
}

proof fn harmless_cuts_miss(spans: [Span], merged: [Span]) {
  claim harm(spans, merged) >= 0
  claim (harm(spans, merged) == 0) == misses(spans, merged)
}
