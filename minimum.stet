// Moves the last cut back, so that the last page isn't left with too few lines. This comes after
// the paper, the scale and the other cuts have been chosen, so it can't affect them.

part of widesheets

data Minimums { rows: Int, columns: Int }

fn Sheet.minimums(self) -> Minimums {
  Minimums { rows: @rows.last_page_minimum, columns: @columns.last_page_minimum }
}

fn Measured.fill_last_pages(
  self,
  take layout: Layout,
  margins: Margins,
  minimums: Minimums,
) -> Layout {
  spec sheet = @sheet()
  spec usual = old layout
  proved require @is_laid_out(layout, layout.format(margins))
  claim @is_laid_out(result, usual.format(margins)) and result.splits == usual.splits
  claim result.row_strips.size == usual.row_strips.size
    and result.column_strips.size == usual.column_strips.size
  claim result.fills_last_pages(usual, sheet, margins, minimums.rows, minimums.columns)
  claim if usual.spares_merges(sheet, margins) { result.spares_merges(sheet, margins) }
  claim every limit: Limit {
    result.could_meet(limit, sheet, margins) == usual.could_meet(limit, sheet, margins)
  }

  if minimums.rows <= 0 and minimums.columns <= 0 { return layout }

  format = layout.format(margins)
  merged_rows = @merges.map(cells => cells.rows)
  merged_columns = @merges.map(cells => cells.columns)
  row_strips = fill_last_strip(@rows, format.down(), layout.row_strips, minimums.rows, merged_rows)
  column_strips = fill_last_strip(
    @columns,
    format.across(),
    layout.column_strips,
    minimums.columns,
    merged_columns,
  )
  filled = Layout { ..layout, row_strips, column_strips }
  proof harmless_move_keeps_promises(sheet, margins, usual, filled)
  filled
}

// `merged` has the lines of all of the table's merged cells.
fn fill_last_strip(
  ruler: Ruler,
  space: Space,
  take strips: List<Strip>,
  minimum: Int,
  merged: [Span],
) -> List<Strip> {
  spec axis = ruler.axis
  spec usual = stretches(old strips)
  proved require space.has_strips(axis, strips)
  proved require every lines in merged { ruler.reaches(lines) }
  claim space.has_strips(axis, result)
  claim axis.fills_last_page(stretches(result), usual, minimum, space.room(), merged)
  claim axis.cuts_no_worse(stretches(result), usual, space.room(), merged)

  last = strips.size - 1
  if minimum <= 0 or last == 0 { return strips }

  start = if last == 1 { ruler.extent.start } else { strips[last - 2].body.end }
  before = Span { start, end: strips[last - 1].body.end }
  cut = earlier_cut(ruler, space.room(), before, minimum, merged) else return strips
  proof strip_lies_between_margins(
    axis,
    strips[0],
    space.margin,
    space.margin + space.length,
    space.scale,
  )
  spec spans = with_last_cut(usual, cut)
  proof moved_cut_does_no_harm(axis, usual, cut, space.room(), merged)
  strips[last - 1] = strip_of(ruler, space, Span { start, end: cut })
  strips[last] = strip_of(ruler, space, Span { start: cut, end: ruler.extent.end })
  prove axis.is_strip(strips[last - 1], space.margin, space.margin + space.length, space.scale)
  prove axis.is_strip(strips[last], space.margin, space.margin + space.length, space.scale)
  prove every strip in strips {
    axis.is_strip(strip, space.margin, space.margin + space.length, space.scale)
  }

  prove stretches(strips) == spans
  strips
}

// Where the last page should begin, among the lines of the page `before` it. Returns none if it has
// enough lines already, or can't be given enough.
fn earlier_cut(ruler: Ruler, room: Int, before: Span, minimum: Int, merged: [Span]) -> Int? {
  proved require ruler.extent.start <= before.start < before.end < ruler.extent.end
  proved require every lines in merged { ruler.reaches(lines) }
  claim ruler.axis.is_last_cut(before, result else before.end, minimum, room, merged)
  claim if result is some(cut) { ruler.axis.can_move_last_cut(before, cut, room, merged) }

  var on_last = count_visible(ruler, Span { start: before.end, end: ruler.extent.end })
  if on_last >= minimum { return none }

  on_both = count_visible(ruler, before) + on_last
  crossings = merges.new_crossings(ruler, room, merged, before.end)
  for cut in reverse before.start + 1..before.end {
    invariant on_last == ruler.axis.visible_lines(cut, ruler.extent.end)
    invariant every later in cut..before.end {
      not ruler.axis.gives_minimum(before, later, minimum, room, merged)
    }

    proof visible_lines_add_up(ruler.axis, before.start, before.end, ruler.extent.end)
    proof visible_lines_add_up(ruler.axis, before.start, cut, ruler.extent.end)
    if ruler.is_visible_body(cut) { on_last += 1 }
    if minimum <= on_last <= on_both - minimum
        and crossings[cut] == 0
        and ruler.can_cut_before(cut)
        and ruler.can_hold(cut, ruler.extent.end, room) {
      return cut
    }
  }

  none
}

fn count_visible(ruler: Ruler, lines: Span) -> Int {
  claim result == ruler.axis.visible_lines(lines.start, lines.end)

  var count = 0
  for line in reverse lines.start..lines.end {
    if ruler.is_visible_body(line) { count += 1 }
  }

  count
}
