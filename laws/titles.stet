// Which pages show the titles.

part of proved

// Rule 9. The titles are on every page that has a line after them, and on none that has only
// heading lines.
pub proof fn titles_are_on_the_right_pages(layout: Layout, sheet: Sheet, setup: Setup, title: Int) {
  require layout.prints(sheet, setup)

  claim every strip in layout.row_strips { shows_title_rightly(sheet.rows, strip, title) } by {
    strip_shows_title_rightly(sheet.rows, strip, title)
  }

  // The same goes for the columns.
  claim every strip in layout.column_strips {
    shows_title_rightly(sheet.columns, strip, title)
  } by {
    // The lemma holds in either direction.
    strip_shows_title_rightly(sheet.columns, strip, title)
  }
}

// The strip shows a title if it has a line after the titles, or no line of its own. It doesn't if
// it has just lines before them.
pub spec fn shows_title_rightly(axis: Axis, strip: Strip, title: Int) -> Bool {
  has_a_line = any line in 0..axis.sizes.size { strip.owns(line) }
  has_a_later_line = any line in axis.titles_start..axis.sizes.size { strip.owns(line) }
  if is_title(axis, title) { strip.shows(title) == (has_a_later_line or not has_a_line) }
}

// The titles stay with the first visible line after them.
pub proof fn titles_are_not_stranded(layout: Layout, sheet: Sheet, setup: Setup, line: Int) {
  require layout.prints(sheet, setup)

  claim stays_with_titles(sheet.rows, layout.row_strips, line)
  claim stays_with_titles(sheet.columns, layout.column_strips, line)

  lead_is_on_one_strip(sheet.rows, layout.row_strips, layout.down_room(setup.margins), line)
  lead_is_on_one_strip(sheet.columns, layout.column_strips, layout.across_room(setup.margins), line)
}

// If this is the first visible line after the titles, no strip that shows them ends before it. So
// the first such strip has it, and the hidden lines on the way.
pub spec fn stays_with_titles(axis: Axis, strips: [Strip], line: Int) -> Bool {
  opaque
  is_first = titles_end(axis) <= line
    and is_visible_body(axis, line)
    and not any_visible_body(axis, titles_end(axis), line)
  every strip in strips {
    if is_first and shows_titles(axis, strip) { line < strip.body.end }
  }
}
