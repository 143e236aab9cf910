// What follows for a user from the claims of `paginate` and `fit`. This file is only here for its
// proofs. Where a law takes a layout and speaks of merged cells, give it `sheet.visible()`, as
// those claims do.

part laws/terms
part laws/pages, laws/lemmas/pages
part laws/titles, laws/lemmas/titles
part laws/breaks, laws/lemmas/breaks
part laws/lemmas/lines

import ./widesheets { Axis, Cells, Layout, Limit, Margins, Orientation, Paper, PaperLength }
import ./widesheets { Percent, Setup, Sheet }
import ./widesheets {
  Span, Strip, stretches, columns_of, fit, harmless_cuts_miss, is_whole, misses,
}
import ./widesheets {
  are_in_order, hidden_lines_have_no_length, is_uncut, paginate, rows_of,
  same_print_is_cut_the_same, same_print_is_measured_the_same, saves_paper, tiles, times_cut,
  uncut_lines_fit,
}

// This is rule 11.
pub proof fn no_page_is_empty(layout: Layout, sheet: Sheet, setup: Setup) {
  require layout.prints(sheet, setup) and layout.wastes_no_page(sheet, setup.margins)

  claim every i in 0..layout.row_strips.size {
    is_worth_printing(sheet.rows, layout.row_strips, i)
  } by {
    strip_is_worth_printing(
      sheet.rows,
      layout.row_strips,
      layout.down_room(setup.margins),
      rows_of(sheet.merges),
      i,
    )
  }

  claim every i in 0..layout.column_strips.size {
    is_worth_printing(sheet.columns, layout.column_strips, i)
  } by {
    strip_is_worth_printing(
      sheet.columns,
      layout.column_strips,
      layout.across_room(setup.margins),
      columns_of(sheet.merges),
      i,
    )
  }
}

// The strip at this position has a visible body line, or is the only one that shows the titles, or
// is the only one of all.
pub spec fn is_worth_printing(axis: Axis, strips: [Strip], position: Int) -> Bool {
  opaque
  strip = strips.get(position) else return false
  (any line in 0..axis.sizes.size { strip.owns(line) and is_visible_body(axis, line) })
    or (every i, other in strips { shows_titles(axis, other) == (i == position) })
    or strips.size == 1
}

proof fn strip_is_worth_printing(
  axis: Axis,
  strips: [Strip],
  room: Int,
  merged: [Span],
  position: Int,
) {
  spec spans = stretches(strips)

  require axis.is_valid()
    and axis.can_be_cut(spans, room)
    and axis.wastes_no_page(spans, room, merged)
  require are_in_order(strips) and every strip in strips { axis.has_strip(strip) }
  require 0 <= position < strips.size

  claim is_worth_printing(axis, strips, position)

  span = spans[position]
  visible_lines_have_length(axis, span.start, span.end)
  if strips.size > 1 and not axis.has_visible_body(span.start, span.end) {
    empty_span_is_for_titles(axis, spans, room, merged, position)
    prove every i, other in strips { shows_titles(axis, other) == (i == position) }
  }
}

// Any other span with nothing visible could be joined to the one before it or the one after.
proof fn empty_span_is_for_titles(
  axis: Axis,
  spans: [Span],
  room: Int,
  merged: [Span],
  position: Int,
) {
  require axis.is_valid()
    and axis.can_be_cut(spans, room)
    and axis.wastes_no_page(spans, room, merged)
  require 0 <= position < spans.size and 1 < spans.size
  require not axis.has_visible_body(spans[position].start, spans[position].end)
  claim position == spans.size - 1 and spans[position].has(axis.repeated().start)

  Span { start, end } = spans[position]

  // Only a manual break can keep it from the next, and only the titles or a break from the one
  // before. But breaks that add pages have something visible before them, between them and after
  // them.
  if position + 1 < spans.size {
    no_cut_is_needless(axis, spans, room, merged, position + 1)
    prove axis.page_breaks().has(end)
    prove axis.asked_cuts().has(end) and axis.adds_page(end)
    lead_ends_at_a_visible_line(axis)
    visible_lines_have_length(axis, start, end)
    visible_lines_have_length(axis, end, axis.extent().end)
  }

  if not spans[position].has(axis.repeated().start) {
    no_cut_is_needless(axis, spans, room, merged, position)
    prove axis.page_breaks().has(start)
    prove axis.adds_page(start)
  }
}

// If two spans fit one page together, joining them would save a page and harm no merged cell.
proof fn no_cut_is_needless(axis: Axis, spans: [Span], room: Int, merged: [Span], position: Int) {
  require axis.can_be_cut(spans, room) and axis.wastes_no_page(spans, room, merged)
  require 0 < position < spans.size

  spec both = Span { start: spans[position - 1].start, end: spans[position].end }
  claim not axis.holds(both.start, both.end, room)

  prove every i, span in spans { i <= span.start }
  joined = spans.without(position).with_item_at(position - 1, both)
  prove every piece: Span { times_cut(joined, piece) <= times_cut(spans, piece) }
}

// If other cuts keep whole all the merged cells that the layout does, they keep no more than those.
pub proof fn no_merged_cell_is_split_for_nothing(
  layout: Layout,
  sheet: Sheet,
  setup: Setup,
  rows: List<Span>,
  columns: List<Span>,
) {
  require layout.splits_sparingly(sheet, setup.margins)
  require sheet.rows.can_be_cut(rows, layout.down_room(setup.margins))
  require sheet.columns.can_be_cut(columns, layout.across_room(setup.margins))
  require every cells in sheet.merges {
    if layout.keeps_whole(cells) { is_whole(cells, rows, columns) }
  }

  claim every cells in sheet.merges {
    if is_whole(cells, rows, columns) { layout.keeps_whole(cells) }
  }

  prove every cells in sheet.merges {
    if is_whole(cells, rows, columns) { layout.keeps_whole(cells) }
  } by {
    more = layout.whole_cells(sheet) + [cells]
    prove misses(rows, rows_of(more)) and misses(columns, columns_of(more))
  }
}

// If the rows can be cut so that every keepable merged cell is whole, then `paginate`'s cuts leave
// them all whole. The same goes for the columns.
pub proof fn no_direction_is_cut_needlessly(
  layout: Layout,
  sheet: Sheet,
  setup: Setup,
  other: List<Span>,
) {
  require layout.prints(sheet, setup) and layout.spares_merges(sheet, setup.margins)

  spec down = layout.down_room(setup.margins)
  spec across = layout.across_room(setup.margins)
  spec rows = rows_of(sheet.keepable(down, across))
  spec columns = columns_of(sheet.keepable(down, across))

  claim if sheet.rows.can_be_cut(other, down) and misses(other, rows) {
    misses(stretches(layout.row_strips), rows)
  }

  claim if sheet.columns.can_be_cut(other, across) and misses(other, columns) {
    misses(stretches(layout.column_strips), columns)
  }

  whole = layout.whole_cells(sheet)
  whole_cells_are_keepable(layout, sheet, setup)
  prove if misses(other, rows) { misses(other, rows_of(whole)) }
  prove if misses(other, columns) { misses(other, columns_of(whole)) }
  harmless_cuts_miss(other, rows)
  harmless_cuts_miss(stretches(layout.row_strips), rows)
  harmless_cuts_miss(other, columns)
  harmless_cuts_miss(stretches(layout.column_strips), columns)
}

// These cuts print the table on this paper and at this scale, and go through no piece.
pub spec fn are_clean_cuts(
  rows: [Span],
  columns: [Span],
  sheet: Sheet,
  paper: Paper,
  margins: Margins,
  scale: Percent,
) -> Bool {
  opaque
  down = (paper.height - margins.top - margins.bottom) * 100 / scale
  across = (paper.width - margins.left - margins.right) * 100 / scale
  is_clean(sheet.rows, rows, down, rows_of(sheet.merges))
    and is_clean(sheet.columns, columns, across, columns_of(sheet.merges))
}

pub spec fn is_clean(axis: Axis, spans: [Span], room: Int, merged: [Span]) -> Bool {
  axis.can_be_cut(spans, room) and every piece: Span {
    if axis.is_piece(piece, merged, room) { times_cut(spans, piece) == 0 }
  }
}

// So a table with no merged cells takes the fewest pages that there can be.
pub proof fn no_clean_cuts_take_fewer_pages(
  layout: Layout,
  sheet: Sheet,
  margins: Margins,
  rows: List<Span>,
  columns: List<Span>,
) {
  require layout.wastes_no_page(sheet, margins)
  require are_clean_cuts(rows, columns, sheet, layout.paper, margins, layout.scale)

  claim layout.row_strips.size <= rows.size and layout.column_strips.size <= columns.size
  claim layout.row_strips.size * layout.column_strips.size <= rows.size * columns.size
}

// If `paginate` meets the limit at a permitted scale, `fit` finds one that's at least as large.
pub proof fn paginate_allows_no_larger_scale(
  sheet: Sheet,
  setup: Setup,
  limit: Limit,
  permitted: List<Percent>,
  scale: Percent,
  orientation: Orientation,
) {
  require permitted.has(scale) and setup.turning.allows(orientation)

  claim if paginate(sheet, setup.only(orientation), scale) returns layout
      and layout.meets(limit)
      and fit(sheet, setup, limit, permitted) returns fitted {
    fitted.scale >= scale
  }

  claim if paginate(sheet, setup.only(orientation), scale) returns layout and layout.meets(limit) {
    not (fit(sheet, setup, limit, permitted) fails _)
  }

  if paginate(sheet, setup.only(orientation), scale) returns layout and layout.meets(limit) {
    prove misses(stretches(layout.row_strips), rows_of(layout.whole_cells(sheet.visible())))
    prove misses(stretches(layout.column_strips), columns_of(layout.whole_cells(sheet.visible())))
    prove layout.could_meet(limit, sheet.visible(), setup.margins)
  }
}

// These cuts print the table on this paper and at this scale. They split a merged cell only if a
// manual break goes through it, or it's too large for a page.
pub spec fn are_lawful_cuts(
  rows: [Span],
  columns: [Span],
  sheet: Sheet,
  paper: Paper,
  margins: Margins,
  scale: Percent,
) -> Bool {
  opaque
  down = (paper.height - margins.top - margins.bottom) * 100 / scale
  across = (paper.width - margins.left - margins.right) * 100 / scale
  sheet.rows.can_be_cut(rows, down)
    and sheet.columns.can_be_cut(columns, across)
    and every cells in sheet.keepable(down, across) { is_whole(cells, rows, columns) }
}

// This is rule 5, whatever cuts `paginate` prefers. If it accepts a permitted scale, and any lawful
// cuts meet the limit there, then `fit` finds a scale that's at least as large.
pub proof fn no_lawful_cuts_allow_a_larger_scale(
  sheet: Sheet,
  setup: Setup,
  limit: Limit,
  permitted: List<Percent>,
  scale: Percent,
  orientation: Orientation,
  rows: List<Span>,
  columns: List<Span>,
) {
  require permitted.has(scale) and setup.turning.allows(orientation)
  require are_lawful_cuts(
    rows,
    columns,
    sheet.visible(),
    setup.paper.turned(orientation),
    setup.margins,
    scale,
  )
  require limit.is_met(rows.size, columns.size)

  claim if paginate(sheet, setup.only(orientation), scale) returns _
      and fit(sheet, setup, limit, permitted) returns fitted {
    fitted.scale >= scale
  }

  claim if paginate(sheet, setup.only(orientation), scale) returns _ {
    not (fit(sheet, setup, limit, permitted) fails _)
  }

  if paginate(sheet, setup.only(orientation), scale) returns layout {
    whole_cells_are_keepable(layout, sheet.visible(), setup)
    whole = layout.whole_cells(sheet.visible())
    prove every cells in whole { is_whole(cells, rows, columns) }
    prove misses(rows, rows_of(whole)) and misses(columns, columns_of(whole))
    prove layout.could_meet(limit, sheet.visible(), setup.margins)
  }
}

proof fn whole_cells_are_keepable(layout: Layout, sheet: Sheet, setup: Setup) {
  require layout.prints(sheet, setup)

  spec down = layout.down_room(setup.margins)
  spec across = layout.across_room(setup.margins)
  claim every cells in layout.whole_cells(sheet) { sheet.keepable(down, across).has(cells) } by {
    // A whole cell is on one page in both directions, so it fits on one.
    uncut_lines_fit(sheet.rows, stretches(layout.row_strips), down, cells.rows)
    uncut_lines_fit(sheet.columns, stretches(layout.column_strips), across, cells.columns)
  }
}

// This says what a reader sees, by lengths alone. A merged cell is listed as split just when it has
// some printed area, and a cut leaves some of its height, or of its width, on each side.
pub proof fn a_listed_split_is_one_that_shows(
  layout: Layout,
  sheet: Sheet,
  margins: Margins,
  merge: Int,
) {
  require sheet.is_valid() and layout.reports_splits(sheet, margins)
  require 0 <= merge < sheet.merges.size

  spec cells = sheet.merges[merge]
  spec rows = sheet.rows.as_printed()
  spec columns = sheet.columns.as_printed()
  claim (any split in layout.splits { split.merge == merge })
    == (has_length(rows, cells.rows)
      and has_length(columns, cells.columns)
      and (shows_a_cut(rows, cells.rows, stretches(layout.row_strips))
        or shows_a_cut(columns, cells.columns, stretches(layout.column_strips))))

  cuts_in_the_visible_part_show(sheet.rows.as_printed(), cells.rows, stretches(layout.row_strips))
  cuts_in_the_visible_part_show(
    sheet.columns.as_printed(),
    cells.columns,
    stretches(layout.column_strips),
  )
}

pub spec fn has_length(axis: Axis, lines: Span) -> Bool {
  axis.offset(lines.start) < axis.offset(lines.end)
}

pub spec fn shows_a_cut(axis: Axis, lines: Span, spans: [Span]) -> Bool {
  any i in 1..spans.size {
    axis.offset(lines.start) < axis.offset(spans[i].start) < axis.offset(lines.end)
  }
}

proof fn cuts_in_the_visible_part_show(axis: Axis, lines: Span, spans: [Span]) {
  require 0 <= lines.start < lines.end <= axis.sizes.size
  claim has_length(axis, lines) == (axis.visible_part(lines) is not none)
  claim if axis.visible_part(lines) is some(part) {
    shows_a_cut(axis, lines, spans) == not is_uncut(spans, part)
  }

  if axis.visible_part(lines) is some(part) {
    hidden_lines_have_no_length(axis, lines.start, part.start)
    hidden_lines_have_no_length(axis, part.end, lines.end)
    prove axis.offset(part.start) < axis.offset(part.start + 1)
    prove axis.offset(part.end - 1) < axis.offset(part.end)
    prove every line: Int {
      (axis.offset(lines.start) < axis.offset(line) < axis.offset(lines.end))
        == (part.start < line < part.end)
    }
  }
}

// So the next two laws cover a sheet and the same one with all that's hidden trimmed off its cells.
pub proof fn trimmed_sheet_looks_the_same(sheet: Sheet) {
  require sheet.is_valid()
  claim sheet.visible().is_valid() and sheet.visible().visible() == sheet.visible()

  prove every cells in sheet.visible().merges { sheet.visible().visible_part(cells) == cells }
}

// Two sheets that differ only in what's hidden of their merged cells get the same pages.
pub proof fn hidden_parts_change_no_page(sheet: Sheet, other: Sheet, setup: Setup, scale: Percent) {
  require sheet.is_valid() and other.is_valid() and sheet.visible() == other.visible()

  claim if paginate(sheet, setup, scale) returns first
      and paginate(other, setup, scale) returns second {
    first.is_cut_like(second)
      and first.row_strips == second.row_strips
      and first.column_strips == second.column_strips
  }

  claim if paginate(sheet, setup, scale) returns _ { not (paginate(other, setup, scale) fails _) }

  same_print_is_measured_the_same(sheet, other)
}

pub proof fn hidden_parts_change_no_fitted_page(
  sheet: Sheet,
  other: Sheet,
  setup: Setup,
  limit: Limit,
  permitted: List<Percent>,
) {
  require sheet.is_valid() and other.is_valid() and sheet.visible() == other.visible()

  claim if fit(sheet, setup, limit, permitted) returns first
      and fit(other, setup, limit, permitted) returns second {
    first.is_cut_like(second)
      and first.row_strips == second.row_strips
      and first.column_strips == second.column_strips
  }

  claim if fit(sheet, setup, limit, permitted) returns _ {
    not (fit(other, setup, limit, permitted) fails _)
  }

  same_print_is_measured_the_same(sheet, other)
}

// The two differ only in the sizes of lines that aren't printed, and in breaks that are outside the
// area or at its ends.
pub spec fn agree_where_printed(axis: Axis, other: Axis) -> Bool {
  (axis.sizes.size, axis.titles, axis.titles_start, axis.area)
      == (other.sizes.size, other.titles, other.titles_start, other.area)
    and axis.last_page_minimum == other.last_page_minimum
    and (every line, size in axis.sizes {
      if is_printed(axis, line) { size == other.sizes[line] }
    })
    and breaks_in_area(axis) == breaks_in_area(other)
}

pub spec fn breaks_in_area(axis: Axis) -> [Int] {
  axis.breaks.filter(line => is_in_area(axis, line - 1) and is_in_area(axis, line))
}

// As well as that, they may differ in merged cells of which nothing is printed.
pub spec fn print_the_same(sheet: Sheet, other: Sheet) -> Bool {
  opaque
  sheet.is_valid()
    and other.is_valid()
    and agree_where_printed(sheet.rows, other.rows)
    and agree_where_printed(sheet.columns, other.columns)
    and sheet.merges.filter(cells => has_printed_cell(sheet, cells))
      == other.merges.filter(cells => has_printed_cell(other, cells))
}

pub proof fn unprinted_lines_change_no_cut(
  sheet: Sheet,
  other: Sheet,
  setup: Setup,
  scale: Percent,
) {
  require print_the_same(sheet, other)

  claim if paginate(sheet, setup, scale) returns first
      and paginate(other, setup, scale) returns second {
    first.is_cut_like(second)
  }

  claim if paginate(sheet, setup, scale) returns _ { not (paginate(other, setup, scale) fails _) }

  same_sheet_is_printed(sheet, other)
  same_print_is_measured_the_same(sheet, other)
  same_print_is_cut_the_same(sheet, other, setup, scale)
}

pub proof fn unprinted_lines_change_no_fitted_cut(
  sheet: Sheet,
  other: Sheet,
  setup: Setup,
  limit: Limit,
  permitted: List<Percent>,
) {
  require print_the_same(sheet, other)

  claim if fit(sheet, setup, limit, permitted) returns first
      and fit(other, setup, limit, permitted) returns second {
    first.is_cut_like(second)
  }

  claim if fit(sheet, setup, limit, permitted) returns _ {
    not (fit(other, setup, limit, permitted) fails _)
  }

  same_sheet_is_printed(sheet, other)
  same_print_is_measured_the_same(sheet, other)
}

proof fn same_sheet_is_printed(sheet: Sheet, other: Sheet) {
  require print_the_same(sheet, other)
  claim sheet.is_valid() and other.is_valid() and sheet.as_printed() == other.as_printed()
  claim sheet.rows.last_page_minimum == other.rows.last_page_minimum
  claim sheet.columns.last_page_minimum == other.columns.last_page_minimum

  same_axis_is_printed(sheet.rows, other.rows)
  same_axis_is_printed(sheet.columns, other.columns)
  unprinted_cells_are_not_seen(sheet, sheet.merges)
  unprinted_cells_are_not_seen(other, other.merges)
  prove every cells: Cells { sheet.visible_part(cells) == other.visible_part(cells) }
}

proof fn same_axis_is_printed(axis: Axis, other: Axis) {
  require axis.is_valid() and other.is_valid() and agree_where_printed(axis, other)
  claim axis.as_printed() == other.as_printed()

  prove axis.repeated() == other.repeated() and axis.extent() == other.extent()
  prove axis.as_printed().sizes == other.as_printed().sizes

  only_breaks_in_the_area_count(axis, axis.breaks)
  only_breaks_in_the_area_count(other, other.breaks)
}

proof fn only_breaks_in_the_area_count(axis: Axis, breaks: [Int]) {
  require axis.is_valid()

  spec extent = axis.extent()
  claim breaks.filter(line => extent.start < line < extent.end)
    == breaks
      .filter(line => is_in_area(axis, line - 1) and is_in_area(axis, line))
      .filter(line => extent.start < line < extent.end)

  decreases breaks.size

  if not breaks.is_empty() {
    only_breaks_in_the_area_count(axis, breaks[..breaks.size - 1])
  }
}

proof fn unprinted_cells_are_not_seen(sheet: Sheet, merges: [Cells]) {
  require sheet.is_valid() and every cells in merges { sheet.merges.has(cells) }
  claim merges.filter_map(cells => sheet.visible_part(cells))
    == merges
      .filter(cells => has_printed_cell(sheet, cells))
      .filter_map(cells => sheet.visible_part(cells))
  decreases merges.size

  if merges.last() is some(last) {
    if sheet.visible_part(last) is some(part) {
      prove is_printed(sheet.rows, part.rows.start)
        and is_printed(sheet.columns, part.columns.start)
    }

    unprinted_cells_are_not_seen(sheet, merges[..merges.size - 1])
  }
}

// Given the choice, `paginate` turns the paper to a way that splits the fewest merged cells, then
// to one that takes the fewest pages, and then upright. The law for `fit` is in fit_proof.stet.
pub proof fn turning_splits_fewest_cells(
  sheet: Sheet,
  setup: Setup,
  scale: Percent,
  orientation: Orientation,
) {
  require setup.turning.allows(orientation)

  claim if paginate(sheet, setup.only(orientation), scale) returns other
      and paginate(sheet, setup, scale) returns chosen {
    chosen.splits.size <= other.splits.size
      and if chosen.splits.size == other.splits.size { saves_paper(chosen, other) }
  }
}

// This is rule 10. By the laws in minimum_proof.stet, it holds of the layouts that
// `paginate` or `fit` gives a sheet with its minimums and without them.
pub proof fn minimums_move_only_their_last_cuts(
  layout: Layout,
  usual: Layout,
  sheet: Sheet,
  setup: Setup,
) {
  require usual.prints(sheet.without_minimums(), setup)
  require layout.has_minimums(usual, sheet, setup.margins)

  claim layout.scale == usual.scale and layout.orientation == usual.orientation
  claim moves_only_the_last_cut(
    sheet.rows,
    stretches(layout.row_strips),
    stretches(usual.row_strips),
  )
  claim moves_only_the_last_cut(
    sheet.columns,
    stretches(layout.column_strips),
    stretches(usual.column_strips),
  )
}

// There are as many pages as usual. Only the last may begin earlier, and only if there's a minimum.
pub spec fn moves_only_the_last_cut(axis: Axis, spans: [Span], usual: [Span]) -> Bool {
  spans.size == usual.size and every i in 1..spans.size {
    spans[i].start == usual[i].start
      or (axis.last_page_minimum > 0 and i == spans.size - 1 and spans[i].start < usual[i].start)
  }
}
