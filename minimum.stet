// Moves the last cut back, so that the last page isn't left with too few lines. This comes after
// the paper, the scale and the other cuts have been chosen, so it can't affect them.

part of widesheets

fn Measured.fill_last_pages(self, take layout: Layout, sheet: Sheet, setup: Setup) -> Layout {
  if sheet.rows.last_page_minimum <= 0 and sheet.columns.last_page_minimum <= 0 { return layout }

  format = setup.format(layout.orientation, layout.scale)
  row_strips = fill_last_strip(
    @rows,
    format.down(),
    layout.row_strips,
    sheet.rows.last_page_minimum,
    @merges.map(cells => cells.rows),
  )
  column_strips = fill_last_strip(
    @columns,
    format.across(),
    layout.column_strips,
    sheet.columns.last_page_minimum,
    @merges.map(cells => cells.columns),
  )
  Layout { ..layout, row_strips, column_strips }
}

// `merged` has the lines of all of the table's merged cells.
fn fill_last_strip(
  ruler: Ruler,
  space: Space,
  take strips: List<Strip>,
  minimum: Int,
  merged: [Span],
) -> List<Strip> {
  last = strips.size - 1
  if minimum <= 0 or last == 0 { return strips }

  start = if last == 1 { ruler.body.start } else { strips[last - 2].body.end }
  before = Span { start, end: strips[last - 1].body.end }
  cut = earlier_cut(ruler, space.room(), before, minimum, merged) else return strips
  strips[last - 1] = strip_of(ruler, space, Span { start, end: cut })
  strips[last] = strip_of(ruler, space, Span { start: cut, end: ruler.body.end })
  strips
}

// Where the last page should begin, among the lines of the page `before` it. Returns none if it has
// enough lines already, or can't be given enough.
fn earlier_cut(ruler: Ruler, room: Int, before: Span, minimum: Int, merged: [Span]) -> Int? {
  var on_last = count_visible(ruler, Span { start: before.end, end: ruler.body.end })
  if on_last >= minimum { return none }

  on_both = count_visible(ruler, before) + on_last
  crossings = merges.new_crossings(ruler, room, merged, before.end)
  for cut in reverse before.start + 1..before.end {
    if ruler.is_visible_body(cut) { on_last += 1 }
    if minimum <= on_last <= on_both - minimum
        and crossings[cut] == 0
        and ruler.can_cut_before(cut)
        and ruler.can_hold(cut, ruler.body.end, room) {
      return cut
    }
  }

  none
}

fn count_visible(ruler: Ruler, lines: Span) -> Int {
  var count = 0
  for line in lines.start..lines.end {
    if ruler.is_visible_body(line) { count += 1 }
  }

  count
}
