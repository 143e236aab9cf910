// What follows for a user from `Layout.prints`, which `paginate` and `fit` both claim. This file is
// only here for its proofs.

import ./widesheets { Layout, Setup, Sheet, Strip }

pub proof fn every_body_cell_is_on_one_page(
  layout: Layout,
  sheet: Sheet,
  setup: Setup,
  row: Int,
  column: Int,
) {
  require layout.prints(sheet, setup)
  require sheet.rows.titles <= row < sheet.rows.sizes.size
  require sheet.columns.titles <= column < sheet.columns.sizes.size

  claim layout.page_of(row, column) is some(home)
    and layout.page(home) is some(page)
    and page.has(row, column)
  claim every number: Int {
    if layout.page(number) is some(page) and page.has(row, column) {
      layout.page_of(row, column) == number
    }
  }

  is_in_a_strip(layout.row_strips, sheet.rows.titles, sheet.rows.sizes.size, row)
  is_in_a_strip(layout.column_strips, sheet.columns.titles, sheet.columns.sizes.size, column)
}

pub proof fn manual_breaks_are_kept(layout: Layout, sheet: Sheet, setup: Setup, line: Int) {
  require layout.prints(sheet, setup)

  claim if sheet.rows.breaks.has(line) and sheet.rows.titles <= line < sheet.rows.sizes.size {
    any strip in layout.row_strips { strip.body.start == line }
  }

  claim if sheet.columns.breaks.has(line)
      and sheet.columns.titles <= line < sheet.columns.sizes.size {
    any strip in layout.column_strips { strip.body.start == line }
  }

  is_in_a_strip(layout.row_strips, sheet.rows.titles, sheet.rows.sizes.size, line)
  is_in_a_strip(layout.column_strips, sheet.columns.titles, sheet.columns.sizes.size, line)
}

proof fn is_in_a_strip(strips: [Strip], start: Int, end: Int, line: Int) {
  require widesheets.tiles(widesheets.bodies(strips), start, end)

  claim if start <= line < end {
    any strip in strips { strip.body.start <= line < strip.body.end }
  }

  prove every i in 0..strips.size {
    if start <= line < strips[i].body.end {
      any strip in strips { strip.body.start <= line < strip.body.end }
    }
  }
}
