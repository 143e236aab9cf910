// A layout may spend pages on cutting less often through merged cells that are split anyway. That
// mustn't cost a smaller scale, so this takes back as many of those pages as a limit needs.

part of widesheets

// Returns a layout with the same splits that meets the limit, or none if there's no such layout.
fn Measured.squeeze(self, layout: Layout, format: Format, limit: Limit) -> Layout? {
  spec sheet = @sheet()
  spec margins = format.margins
  proved require @is_laid_out(layout, format) and sheet.fits(layout.paper, margins, layout.scale)
  proved require not layout.meets(limit)
  claim if layout.could_meet(limit, sheet, margins) { result is not none }
  claim if result is some(squeezed) { @is_laid_out(squeezed, format) and squeezed.meets(limit) }
  claim if result is some(squeezed)
      and @cells_not_in(layout.splits) returns whole
      and @merged_lines(format, whole) returns (rows, columns) {
    squeezed.has_best_cuts(sheet, margins, limit, rows, columns)
  }

  if layout.splits.is_empty() {
    proof unsplit_layout_is_tight(sheet, margins, layout, limit)
    return none
  }

  whole = @cells_not_in(layout.splits)
  proof whole_cells_can_be(sheet, margins, layout, whole)
  proof kept_cells_are_keepable(
    sheet,
    whole,
    layout.down_room(margins),
    layout.across_room(margins),
  )
  tight = @arrange_around(format, whole, :pages)
  proof tight_layout_meets_if_any_does(sheet, margins, layout, tight, whole, limit)
  if not limit.allows(tight.pages_down(), tight.pages_across()) { return none }

  (rows, columns) = @merged_lines(format, whole)
  (down, across) = (format.down(), format.across())
  prove rows.allows(sheet.rows, down.room(), bodies(tight.row_strips))
  prove columns.allows(sheet.columns, across.room(), bodies(tight.column_strips))

  // One direction chooses as if the other took its fewest pages, and the other uses what's left.
  // The rows go first, unless they have to give up pages anyway, and the columns then needn't.
  do_columns_go_first = not limit.allows(layout.pages_down(), tight.pages_across())
    and limit.allows(tight.pages_down(), layout.pages_across())
  (row_strips, column_strips) = if do_columns_go_first {
    first = cut_within(@columns, across, columns, limit.most_across(tight.pages_down()))
    (cut_within(@rows, down, rows, limit.most_down(first.size)), first)
  } else {
    first = cut_within(@rows, down, rows, limit.most_down(tight.pages_across()))
    (first, cut_within(@columns, across, columns, limit.most_across(first.size)))
  }

  prove tight.row_strips.size <= row_strips.size and tight.column_strips.size <= column_strips.size
  proof smaller_grids_meet(limit, tight.row_strips.size, row_strips.size)
  proof smaller_grids_meet(limit, tight.column_strips.size, column_strips.size)
  squeezed = Layout { ..layout, row_strips, column_strips }
  prove squeezed.meets(limit)
  prove squeezed.has_best_cuts(sheet, margins, limit, rows, columns)
  proof needed_pages_are_not_wasted(sheet.rows, down.room(), rows, rows_of(@merges))
  proof needed_pages_are_not_wasted(sheet.columns, across.room(), columns, columns_of(@merges))
  prove every cells in whole { squeezed.keeps_whole(cells) }
  proof same_cells_are_split(sheet, margins, layout, squeezed)
  squeezed
}

// The best strips that miss the kept cells, if there may be no more than `most`.
fn cut_within(ruler: Ruler, space: Space, merged: Merged, most: Int) -> List<Strip> {
  spec axis = ruler.axis
  proved require space.length >= 0 and axis.has_room(space.room())
  proved require every lines in merged.all() { 0 <= lines.start < lines.end }
  proved require merged.can_take(axis, space.room(), most)
  claim space.has_strips(axis, result)
  claim merged.is_best(axis, space.room(), bodies(result), most)
  claim merged.needs_every_page(axis, space.room(), bodies(result))

  room = space.room()
  scarce = merges.cut_costs(ruler.body.end, merged, :pages)
  fewest = cuts.cheapest_spans(ruler, room, scarce)
  costs = merges.cut_costs(ruler.body.end, merged, :merges)
  proof fewest_spans_are_cheapest(axis, room, merged, scarce, costs, fewest, most)
  spans = budget.cheapest_within(ruler, room, costs, fewest, most)
  proof cheapest_spans_are_best(axis, room, merged, costs, spans, most)

  strips = spans.map(lines => strip_of(ruler, space, lines))
  prove bodies(strips) == spans
  strips
}
