// The terms that several laws share. They use just what the caller gave, and none of the terms by
// which the table is cut.

part of proved

pub spec fn is_in_area(axis: Axis, line: Int) -> Bool {
  if axis.area is some(area) { area.start <= line < area.end } else { 0 <= line < axis.sizes.size }
}

pub spec fn titles_end(axis: Axis) -> Int { axis.titles_start + axis.titles }

// There's nothing to repeat if the area has lines before the titles and none after them.
pub spec fn is_title(axis: Axis, line: Int) -> Bool {
  area = axis.area else Span { start: 0, end: axis.sizes.size }
  axis.titles_start <= line < titles_end(axis)
    and not (area.start < axis.titles_start and area.end <= titles_end(axis))
}

pub spec fn is_body(axis: Axis, line: Int) -> Bool {
  is_in_area(axis, line) and not is_title(axis, line)
}

pub spec fn is_visible_body(axis: Axis, line: Int) -> Bool {
  is_body(axis, line) and axis.sizes.get(line) is some(size) and size > 0
}

pub spec fn any_visible_body(axis: Axis, start: Int, end: Int) -> Bool {
  any line in start..end { is_visible_body(axis, line) }
}

pub spec fn is_printed(axis: Axis, line: Int) -> Bool {
  is_in_area(axis, line) or is_title(axis, line)
}

pub spec fn has_printed_cell(sheet: Sheet, cells: Cells) -> Bool {
  (any row in cells.rows.start..cells.rows.end { is_printed(sheet.rows, row) })
    and any column in cells.columns.start..cells.columns.end { is_printed(sheet.columns, column) }
}

pub spec fn shows_titles(axis: Axis, strip: Strip) -> Bool {
  is_title(axis, axis.titles_start) and strip.shows(axis.titles_start)
}
