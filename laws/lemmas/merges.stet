// The lemmas for laws/merges.stet and laws/scale.stet.

part of proved

proof fn whole_cells_are_keepable(layout: Layout, sheet: Sheet, setup: Setup) {
  require layout.prints(sheet, setup)

  spec down = layout.down_room(setup.margins)
  spec across = layout.across_room(setup.margins)
  claim every cells in layout.whole_cells(sheet) { sheet.keepable(down, across).has(cells) } by {
    // A whole cell is on one page in both directions, so it fits on one.
    uncut_lines_fit(sheet.rows, stretches(layout.row_strips), down, cells.rows)
    uncut_lines_fit(sheet.columns, stretches(layout.column_strips), across, cells.columns)
  }
}

proof fn cuts_in_the_visible_part_show(axis: Axis, lines: Span, spans: [Span]) {
  require 0 <= lines.start < lines.end <= axis.sizes.size
  claim has_length(axis, lines) == (axis.visible_part(lines) is not none)
  claim if axis.visible_part(lines) is some(part) {
    shows_a_cut(axis, lines, spans) == not is_uncut(spans, part)
  }

  if axis.visible_part(lines) is some(part) {
    hidden_lines_have_no_length(axis, lines.start, part.start)
    hidden_lines_have_no_length(axis, part.end, lines.end)
    prove axis.offset(part.start) < axis.offset(part.start + 1)
    prove axis.offset(part.end - 1) < axis.offset(part.end)
    prove every line: Int {
      (axis.offset(lines.start) < axis.offset(line) < axis.offset(lines.end))
        == (part.start < line < part.end)
    }
  }
}
