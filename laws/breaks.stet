// What a manual break does.

part of proved

// Rule 2. The visible body lines on the two sides of a break never share a page.
pub proof fn manual_breaks_are_kept(layout: Layout, sheet: Sheet, setup: Setup, line: Int) {
  require layout.prints(sheet, setup)

  claim if sheet.rows.breaks.has(line) {
    parts_its_sides(sheet.rows, layout.row_strips, line)
      and begins_a_page(sheet.rows, layout.row_strips, line)
  } by {
    // The first holds of every break, and the second says where those that add a page put it.
    break_parts_its_sides(sheet.rows, layout.row_strips, line)
    break_begins_a_page(sheet.rows, layout.row_strips, line)
  }

  // The same goes for the columns.
  claim if sheet.columns.breaks.has(line) {
    parts_its_sides(sheet.columns, layout.column_strips, line)
      and begins_a_page(sheet.columns, layout.column_strips, line)
  } by {
    break_parts_its_sides(sheet.columns, layout.column_strips, line)

    // As for the rows, this says where the page begins.
    break_begins_a_page(sheet.columns, layout.column_strips, line)
  }
}

// No strip has visible body lines on both sides of a break before this line.
pub spec fn parts_its_sides(axis: Axis, strips: [Strip], line: Int) -> Bool {
  opaque
  every strip in strips {
    not (any_visible_body(axis, strip.first_line(), line)
      and any_visible_body(axis, line, strip.body.end))
  }
}

// A strip begins at a break that has a visible body line before it, and one before the next break.
// If nothing visible is between the titles and the break, it begins just after the titles. For a
// break next to the titles, a visible title will do for the second line.
pub spec fn begins_a_page(axis: Axis, strips: [Strip], line: Int) -> Bool {
  opaque
  if any_visible_body(axis, 0, line)
      and (begins_visible_lines(axis, line) or adjoins_visible_titles(axis, line)) {
    any strip in strips { strip.first_line() == first_line_after_break(axis, line) }
  }
}

pub spec fn begins_visible_lines(axis: Axis, line: Int) -> Bool {
  any next in line..axis.sizes.size {
    is_visible_body(axis, next) and every other in axis.breaks { not (line < other <= next) }
  }
}

pub spec fn adjoins_visible_titles(axis: Axis, line: Int) -> Bool {
  axis.titles_start <= line <= titles_end(axis)
    and any title, size in axis.sizes { is_title(axis, title) and size > 0 }
}

pub spec fn first_line_after_break(axis: Axis, line: Int) -> Int {
  is_at_titles = is_title(axis, axis.titles_start)
    and axis.titles_start <= line
    and not any_visible_body(axis, titles_end(axis), line)
  if is_at_titles { titles_end(axis) } else { line }
}
