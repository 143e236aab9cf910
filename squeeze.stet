// A layout may spend pages on cutting less often through merged cells that are split anyway. That
// mustn't cost a smaller scale, so this takes those pages back when a limit needs them.

part of widesheets

// Returns a layout with the same splits that meets the limit, or none if there's no such layout.
fn Measured.squeeze(self, layout: Layout, format: Format, limit: Limit) -> Layout? {
  spec sheet = @sheet()
  spec margins = format.margins
  proved require @is_laid_out(layout, format) and sheet.fits(layout.paper, margins, layout.scale)
  proved require not layout.meets(limit)
  claim if layout.could_meet(limit, sheet, margins) { result is not none }
  claim if result is some(squeezed) { @is_laid_out(squeezed, format) and squeezed.meets(limit) }

  if layout.splits.is_empty() {
    proof unsplit_layout_is_tight(sheet, margins, layout, limit)
    return none
  }

  whole = @cells_not_in(layout.splits)
  proof whole_cells_can_be(sheet, margins, layout, whole)
  proof kept_cells_are_keepable(
    sheet,
    whole,
    layout.down_room(margins),
    layout.across_room(margins),
  )
  tight = @arrange_around(format, whole, :pages)
  proof tight_layout_meets_if_any_does(sheet, margins, layout, tight, whole, limit)
  if not limit.allows(tight.pages_down(), tight.pages_across()) { return none }

  // A direction keeps the cuts that it had, if the limit allows.
  row_strips = if limit.allows(layout.pages_down(), tight.pages_across()) {
    layout.row_strips
  } else {
    tight.row_strips
  }

  column_strips = if limit.allows(row_strips.size, layout.pages_across()) {
    layout.column_strips
  } else {
    tight.column_strips
  }

  squeezed = Layout { ..layout, row_strips, column_strips }
  proof same_cells_are_split(sheet, margins, layout, squeezed)
  squeezed
}
