// A table that has been cut into pages.

part of widesheets

// A distance on the paper, after scaling, in the table's unit. Two places make it exact.
pub type PaperLength = Decimal(2)

// The rows of one row of pages, or the columns of one column of pages. The pages show `heading`,
// `titles` and `body` in that order, with no gaps.
pub data Strip {
  heading: Heading? = none,
  // `body` has the strip's body lines that aren't in the heading. If it has only heading lines,
  // both of these are empty, and begin where those lines end.
  titles: Span,
  body: Span,
  // How far the start of `body` is from the table's top or left edge, before scaling.
  table_offset: Int,
  // How far from the paper's top or left edge `titles` begins, `body` begins and `body` ends.
  titles_offset: PaperLength,
  body_offset: PaperLength,
  end_offset: PaperLength,
}

// Those of a strip's lines that come before the titles. There's at least one.
pub data Heading {
  lines: Span,
  // How far the first is from the table's top or left edge, before scaling, and from the paper's.
  table_offset: Int,
  offset: PaperLength,
}

// Whether a line is in the strip's `heading` or its `body`.
fn Strip.has(self, line: Int) -> Bool {
  claim result == @owns(line)

  @body.has(line) or (@heading is some(heading) and heading.lines.has(line))
}

pub data Page {
  // Pages are numbered from 1, in the order that was chosen.
  number: Int,
  // The page's place in the grid, from 0. These are its strips' positions in the layout.
  down: Int,
  across: Int,
  rows: Strip,
  columns: Strip,
  // The numbers of the pages that adjoin this one. There are none beyond the table's edges.
  above: Int?,
  below: Int?,
  left: Int?,
  right: Int?,
}

// Whether a cell is on this page, and isn't in a title line.
pub fn Page.has(self, row: Int, column: Int) -> Bool {
  claim result == (@rows.owns(row) and @columns.owns(column))

  @rows.has(row) and @columns.has(column)
}

// A merged cell that isn't whole on any page. `merge` is its position in the sheet's `merges`.
pub data Split { merge: Int, reason: SplitReason }

pub type SplitReason =
  | manual_break
  // It doesn't fit on a page, with any titles that the page would need.
  | too_large
  // It would fit, but it's staggered with other merged cells in a run that doesn't.
  | interlocked

// There's a page for each pair of a row strip and a column strip.
pub type Layout {
  pub readonly orientation: Orientation,
  // The paper as it's turned, so its width runs along the rows.
  pub readonly paper: Paper,
  pub readonly scale: Percent,
  pub readonly order: Order,
  pub readonly row_strips: List<Strip>,
  pub readonly column_strips: List<Strip>,
  pub readonly splits: List<Split>,
  row_offsets: Frozen<List<Int>>,
  column_offsets: Frozen<List<Int>>,
}
  claim are_in_order(@row_strips) and are_in_order(@column_strips)

pub fn Layout.pages_down(self) -> Int { @row_strips.size }

pub fn Layout.pages_across(self) -> Int { @column_strips.size }

pub fn Layout.page_count(self) -> Int {
  claim result == @row_strips.size * @column_strips.size

  @pages_down() * @pages_across()
}

// All the pages, in order. If there may be millions, ask for one at a time with `page`.
pub fn Layout.pages(self) -> List<Page> {
  claim result.size == @page_count()
  claim every index, page in result { @page(index + 1) == page }

  List.filled_by(@page_count(), index => @page_at_index(index))
}

// Returns none unless the number is from 1 to `page_count()`.
pub fn Layout.page(self, number: Int) -> Page? {
  claim (result is not none) == (1 <= number <= @page_count())

  // Rule 6. The page has the number and the neighbors that go with its place in the chosen order.
  claim if result is some(page) { page.number == number and @has_page(page) }

  if 1 <= number <= @page_count() { @page_at_index(number - 1) } else { none }
}

// The number of the page that a cell is on. Returns none for a title, or outside the area.
pub fn Layout.page_of(self, row: Int, column: Int) -> Int? {
  claim every down, rows in @row_strips {
    every across, columns in @column_strips {
      if rows.owns(row) and columns.owns(column) {
        result is some(number) and number == @number(down, across)
      }
    }
  }

  claim if result is some(number) { @page(number) is some(page) and page.has(row, column) }

  @number_at(try find_strip(@row_strips, row), try find_strip(@column_strips, column))
}

// A rectangle on the paper, measured from its top left corner.
pub data Frame { x: PaperLength, y: PaperLength, width: PaperLength, height: PaperLength }

// Where to draw a cell, or a merged cell, on the page with this number. If only part of it is on
// that page, this is the frame of that part. Returns none if none of it is, or there's no such
// page.
pub fn Layout.place(self, number: Int, cells: Cells) -> Frame? {
  claim (result is not none)
    == (@page(number) is some(page)
      and page.rows.shows_any(cells.rows)
      and page.columns.shows_any(cells.columns))
  claim every sheet: Sheet {
    every margins: Margins {
      if @covers(sheet, margins) and @page(number) is some(page) and result is some(frame) {
        sheet.columns.places(
          page.columns, margins.left, @scale, cells.columns, frame.x, frame.width,
        ) and sheet.rows.places(page.rows, margins.top, @scale, cells.rows, frame.y, frame.height)
      }
    }
  }

  page = try @page(number)
  (x, width) = try page.columns.place(cells.columns, @column_offsets, @scale)
  (y, height) = try page.rows.place(cells.rows, @row_offsets, @scale)
  Frame { x, y, width, height }
}

// Where the lines that this strip shows begin on the paper, and how long they are. Its runs adjoin
// one another, so lines that are in several still make one stretch.
fn Strip.place(self, lines: Span, offsets: [Int], scale: Percent) -> (PaperLength, PaperLength)? {
  claim (result is not none) == @shows_any(lines)
  claim every axis: Axis {
    if axis.has_offsets(offsets) and axis.has_strip(self) and result is some((start, length)) {
      start.units == @start_offset().units + axis.shown_before(self, lines.start) * scale
        and start.units + length.units
          == @start_offset().units + axis.shown_before(self, lines.end) * scale
    }
  }

  heading = @heading?.lines else Span { start: 0, end: 0 }
  prove if heading.overlaps(lines) { @shows(max(heading.start, lines.start)) }
  prove if @titles.overlaps(lines) { @shows(max(@titles.start, lines.start)) }
  prove if @body.overlaps(lines) { @shows(max(@body.start, lines.start)) }
  if not (heading.overlaps(lines) or @titles.overlaps(lines) or @body.overlaps(lines)) {
    return none
  }

  start = @length_before(lines.start, offsets)
  end = @length_before(lines.end, offsets)
  (@start_offset() + PaperLength.units(start * scale), PaperLength.units((end - start) * scale))
}

// Where on the paper the strip's first line begins.
fn Strip.start_offset(self) -> PaperLength { @heading?.offset else @titles_offset }

// The length of the lines that the strip shows before `line`.
fn Strip.length_before(self, line: Int, offsets: [Int]) -> Int {
  heading = if @heading is some(shown) { shown.lines.length_before(line, offsets) } else { 0 }
  heading + @titles.length_before(line, offsets) + @body.length_before(line, offsets)
}

fn Span.overlaps(self, other: Span) -> Bool { max(@start, other.start) < min(@end, other.end) }

// The length of those of this span's lines that come before `line`.
fn Span.length_before(self, line: Int, offsets: [Int]) -> Int {
  offsets[line.clamp(@start, @end)] - offsets[@start]
}

fn find_strip(strips: [Strip], line: Int) -> Int? {
  proved require are_in_order(strips)
  claim every position, strip in strips { strip.owns(line) == (result == position) }
  claim if result is some(position) { 0 <= position < strips.size }

  position = strips.partition_point(strip => strip.body.end <= line)
  if position < strips.size and strips[position].has(line) { position } else { none }
}

fn Layout.page_at_index(self, index: Int) -> Page {
  require 0 <= index < @page_count()
  claim result.number == index + 1 and @has_page(result)

  (down, across) = match @order {
    :down_then_across => (index % @pages_down(), index / @pages_down())
    :across_then_down => (index / @pages_across(), index % @pages_across())
  }

  Page {
    number: index + 1,
    down,
    across,
    rows: @row_strips[down],
    columns: @column_strips[across],
    above: @number_at(down - 1, across),
    below: @number_at(down + 1, across),
    left: @number_at(down, across - 1),
    right: @number_at(down, across + 1),
  }
}

// The number of the page at a place in the grid, or none if that's off the grid.
fn Layout.number_at(self, down: Int, across: Int) -> Int? {
  if not (0 <= down < @pages_down() and 0 <= across < @pages_across()) { return none }

  match @order {
    :down_then_across => across * @pages_down() + down + 1
    :across_then_down => down * @pages_across() + across + 1
  }
}
