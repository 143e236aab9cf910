// A layout may spend pages on cutting less often through merged cells that are split anyway. That
// mustn't cost a smaller scale, so this takes back as many of those pages as a limit needs.

part of widesheets

// Returns a layout with the same splits that meets the limit, or none if there's no such layout.
fn Measured.squeeze(self, layout: Layout, format: Format, limit: Limit) -> Layout? {
  spec sheet = @sheet()
  spec margins = format.margins
  proved require @is_laid_out(layout, format) and sheet.fits(layout.paper, margins, layout.scale)
  proved require not layout.meets(limit)
  claim if layout.could_meet(limit, sheet, margins) { result is not none }
  claim if result is some(squeezed) { @is_laid_out(squeezed, format) and squeezed.meets(limit) }
  claim if result is some(squeezed)
      and @cells_not_in(layout.splits) returns whole
      and @lines_to_spare(format, whole) returns (rows, columns) {
    squeezed.has_best_cuts(sheet, margins, limit, rows, columns)
  }

  if layout.splits.is_empty() {
    proof unsplit_layout_is_tight(sheet, margins, layout, limit)
    return none
  }

  whole = @cells_not_in(layout.splits)
  proof whole_cells_can_be(sheet, margins, layout, whole)
  proof kept_cells_are_keepable(
    sheet,
    whole,
    layout.down_room(margins),
    layout.across_room(margins),
  )
  (rows, columns) = @lines_to_spare(format, whole)
  (down, across) = (format.down(), format.across())
  tight_rows = choice.tightest_spans(@rows, down.room(), rows)
  tight_columns = choice.tightest_spans(@columns, across.room(), columns)
  (fewest_down, fewest_across) = (tight_rows.size, tight_columns.size)
  proof tightest_cuts_meet_if_any_do(
    sheet, margins, layout, whole, tight_rows, tight_columns, limit,
  )
  if not limit.allows(fewest_down, fewest_across) { return none }

  // One direction chooses as if the other took its fewest pages, and the other uses what's left.
  // The rows go first, unless they have to give up pages anyway, and the columns then needn't.
  do_columns_go_first = not limit.allows(layout.pages_down(), fewest_across)
    and limit.allows(fewest_down, layout.pages_across())
  (row_spans, column_spans) = if do_columns_go_first {
    most_across = limit.most_across(fewest_down)
    first = choice.best_spans_within(@columns, across.room(), columns, tight_columns, most_across)
    most_down = limit.most_down(first.size)
    (choice.best_spans_within(@rows, down.room(), rows, tight_rows, most_down), first)
  } else {
    most_down = limit.most_down(fewest_across)
    first = choice.best_spans_within(@rows, down.room(), rows, tight_rows, most_down)
    most_across = limit.most_across(first.size)
    (first, choice.best_spans_within(@columns, across.room(), columns, tight_columns, most_across))
  }

  prove fewest_down <= row_spans.size and fewest_across <= column_spans.size
  proof smaller_grids_meet(limit, fewest_down, row_spans.size)
  proof smaller_grids_meet(limit, fewest_across, column_spans.size)
  squeezed = Layout {
    ..layout,
    row_strips: strips_of(@rows, down, row_spans),
    column_strips: strips_of(@columns, across, column_spans),
  }

  prove squeezed.meets(limit)
  prove squeezed.has_best_cuts(sheet, margins, limit, rows, columns)
  prove every cells in whole { squeezed.keeps_whole(cells) }
  proof same_cells_are_split(sheet, margins, layout, squeezed)
  squeezed
}
