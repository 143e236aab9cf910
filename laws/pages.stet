// What's on each page, and where it's drawn.

part of proved

// Rule 1. A body cell is on exactly one page, and `page_of` finds it.
pub proof fn every_body_cell_is_on_one_page(
  layout: Layout,
  sheet: Sheet,
  setup: Setup,
  row: Int,
  column: Int,
) {
  require layout.prints(sheet, setup)
  require is_body(sheet.rows, row) and is_body(sheet.columns, column)

  claim layout.page_of(row, column) is some(home)
    and layout.page(home) is some(page)
    and page.has(row, column)
  claim every number: Int {
    if layout.page(number) is some(page) and page.has(row, column) {
      layout.page_of(row, column) == number
    }
  }

  is_in_a_strip(sheet.rows, layout.row_strips, row)
  is_in_a_strip(sheet.columns, layout.column_strips, column)
}

// Rule 1. Only a body cell has a page number, and only the area and the titles are shown.
pub proof fn nothing_else_is_printed(
  layout: Layout,
  sheet: Sheet,
  setup: Setup,
  row: Int,
  column: Int,
) {
  require layout.prints(sheet, setup)

  claim if layout.page_of(row, column) is not none {
    is_body(sheet.rows, row) and is_body(sheet.columns, column)
  }

  claim every strip in layout.row_strips {
    if strip.shows(row) { is_printed(sheet.rows, row) }
  }

  claim every strip in layout.column_strips {
    if strip.shows(column) { is_printed(sheet.columns, column) }
  }
}

// Rule 1. Only the area and the titles get a frame.
pub proof fn only_what_is_printed_has_a_frame(
  layout: Layout,
  sheet: Sheet,
  setup: Setup,
  number: Int,
  cells: Cells,
) {
  require layout.prints(sheet, setup)
  claim if layout.place(number, cells) is not none { has_printed_cell(sheet, cells) }

  if layout.page(number) is some(page) {
    shown_lines_are_printed(sheet.rows, page.rows)
    shown_lines_are_printed(sheet.columns, page.columns)
  }
}

// Rule 3. Nothing that's drawn in its frame runs into the margins. `Layout.prints` itself says the
// same of each strip.
pub proof fn frames_are_within_the_margins(
  layout: Layout,
  sheet: Sheet,
  setup: Setup,
  number: Int,
  cells: Cells,
) {
  require layout.prints(sheet, setup)

  spec margins = setup.margins
  claim if layout.place(number, cells) is some(frame) {
    is_between(frame.x, frame.width, margins.left, layout.paper.width - margins.right)
      and is_between(frame.y, frame.height, margins.top, layout.paper.height - margins.bottom)
  }

  if layout.page(number) is some(page) and layout.place(number, cells) is some(frame) {
    right = layout.paper.width - margins.right
    bottom = layout.paper.height - margins.bottom
    stays_on_its_strip(
      sheet.columns, page.columns, margins.left, right, layout.scale, cells.columns,
    )
    stays_on_its_strip(sheet.rows, page.rows, margins.top, bottom, layout.scale, cells.rows)
  }
}

pub spec fn is_between(start: PaperLength, length: PaperLength, near: Int, far: Int) -> Bool {
  near * 100 <= start.units <= start.units + length.units <= far * 100
}

// No cell is drawn over one that's to its right, or below it.
pub proof fn frames_do_not_overlap(
  layout: Layout,
  sheet: Sheet,
  setup: Setup,
  number: Int,
  first: Cells,
  second: Cells,
) {
  require layout.prints(sheet, setup)

  claim if layout.place(number, first) is some(near) and layout.place(number, second) is some(far) {
    (if first.columns.end <= second.columns.start {
      near.x.units + near.width.units <= far.x.units
    })
      and if first.rows.end <= second.rows.start { near.y.units + near.height.units <= far.y.units }
  }

  if layout.page(number) is some(page) {
    later_is_further(
      sheet.columns, page.columns, layout.scale, first.columns.end, second.columns.start,
    )
    later_is_further(sheet.rows, page.rows, layout.scale, first.rows.end, second.rows.start)
  }
}
