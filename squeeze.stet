// A layout may spend pages on cutting less often through merged cells that are split anyway. That
// mustn't cost a smaller scale, so this takes back as many of those pages as a limit needs.

part of widesheets

// Returns a layout with the same splits that meets the limit, or none if there's no such layout.
fn Measured.squeeze(self, layout: Layout, format: Format, limit: Limit) -> Layout? {
  spec sheet = @sheet()
  spec margins = format.margins
  proved require @is_laid_out(layout, format) and sheet.fits(layout.paper, margins, layout.scale)
  proved require not layout.meets(limit)
  claim if layout.could_meet(limit, sheet, margins) { result is not none }
  claim if result is some(squeezed) { @is_laid_out(squeezed, format) and squeezed.meets(limit) }

  if layout.splits.is_empty() {
    proof unsplit_layout_is_tight(sheet, margins, layout, limit)
    return none
  }

  whole = @cells_not_in(layout.splits)
  proof whole_cells_can_be(sheet, margins, layout, whole)
  proof kept_cells_are_keepable(
    sheet,
    whole,
    layout.down_room(margins),
    layout.across_room(margins),
  )
  tight = @arrange_around(format, whole, :pages)
  proof tight_layout_meets_if_any_does(sheet, margins, layout, tight, whole, limit)
  if not limit.allows(tight.pages_down(), tight.pages_across()) { return none }

  // The rows are chosen as if the columns took their fewest pages, unless the rows have to give
  // some up even then, and can give up enough for the columns to keep theirs.
  is_down_only = not limit.allows(layout.pages_down(), tight.pages_across())
    and limit.allows(tight.pages_down(), layout.pages_across())
  across = if is_down_only { layout.pages_across() } else { tight.pages_across() }

  (rows, columns) = @merged_lines(format, whole)
  row_strips = cut_within(@rows, format.down(), rows, limit.most_down(across))
  column_strips = cut_within(@columns, format.across(), columns, limit.most_across(row_strips.size))
  squeezed = Layout { ..layout, row_strips, column_strips }
  proof same_cells_are_split(sheet, margins, layout, squeezed)
  squeezed
}

// The best strips that keep the kept cells whole, of which there may be at most `most`.
fn cut_within(ruler: Ruler, space: Space, merged: Merged, most: Int) -> List<Strip> {
  room = space.room()
  fewest = cuts.cheapest_spans(ruler, room, merges.cut_costs(ruler.body.end, merged, :pages))
  costs = merges.cut_costs(ruler.body.end, merged, :merges)
  spans = budget.cheapest_within(ruler, room, costs, fewest, most)
  spans.map(lines => strip_of(ruler, space, lines))
}
