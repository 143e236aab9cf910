// What a table becomes if its hidden body lines are deleted.

import widesheets { Axis, Cells, Sheet, Span }
import ./lines { first_visible_after, is_body }

pub fn after_deleting(sheet: Sheet) -> Sheet? {
  merges = sheet.merges
    .map(cells => Cells {
      rows: new_span(sheet.rows, cells.rows),
      columns: new_span(sheet.columns, cells.columns),
    })
    .filter(cells => cells.rows.start < cells.rows.end and cells.columns.start < cells.columns.end)
  Sheet {
    rows: try axis_after_deleting(sheet.rows),
    columns: try axis_after_deleting(sheet.columns),
    merges,
  }
}

// Returns none if no visible line follows the titles, or if nothing would be left of the area.
fn axis_after_deleting(axis: Axis) -> Axis? {
  titles = Span { start: axis.titles_start, end: axis.titles_start + axis.titles }
  if axis.titles > 0 and first_visible_after(axis, titles) is none { return none }

  area = axis.area.map(lines => new_span(axis, lines))
  if area is some(lines) and lines.start == lines.end { return none }
  Axis {
    ..axis,
    sizes: remaining_lines(axis).map(line => axis.sizes[line]),
    titles_start: new_number(axis, axis.titles_start),
    breaks: axis.breaks.map(line => new_number(axis, line)),
    area,
  }
}

// The lines that are left when the hidden body lines are deleted.
fn remaining_lines(axis: Axis) -> List<Int> {
  List
    .filled_by(axis.sizes.size, line => line)
    .filter(line => axis.sizes[line] > 0 or not is_body(axis, line))
}

// The number that a line then has. A deleted one gives its place to the next.
pub fn new_number(axis: Axis, line: Int) -> Int {
  remaining_lines(axis).count(other => other < line)
}

pub fn new_span(axis: Axis, lines: Span) -> Span {
  Span { start: new_number(axis, lines.start), end: new_number(axis, lines.end) }
}
