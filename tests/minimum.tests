import widesheets { Axis, Cells, Frame, Limit, Setup, Sheet, fit, paginate }
import ./helpers {
  at_least, block, cropped, cut, cut_both_ways, headed, hiding, on_paper, shown, tens,
}

// The rows that each page shows, of a table with six columns. No minimum may change which cells are
// split.
fn pages(rows: Axis, minimum: Int, merges: List<Cells> = []) -> Text {
  layout = cut_both_ways(at_least(rows, minimum), merges, tens(6))
  expect layout.splits == cut(rows, merges, tens(6)).splits
  shown(layout.row_strips)
}

test "the last cut moves back just far enough to give the last page its minimum" {
  expect pages(tens(9), 2) == "[0 1 2 3] [4 5 6] [7 8]"
  expect pages(tens(10), 3) == "[0 1 2 3] [4 5 6] [7 8 9]"
}

test "offsets, page numbers and frames follow the moved cut" {
  layout = paginate(Sheet { rows: tens(2), columns: at_least(tens(9), 2) }, on_paper(40, 40))
  expect layout.column_strips.map(strip => strip.table_offset) == [0, 40, 70]
  expect layout.column_strips.map(strip => strip.end_offset) == [40, 30, 20]
  expect layout.page_of(0, 7) == 3
  expect layout.place(3, block(0, 1, 7, 8)) == Frame { x: 0, y: 0, width: 10, height: 10 }
  expect layout.place(2, block(0, 1, 7, 8)) is none
}

test "a minimum that's met already, or is 0 or less, moves nothing" {
  expect pages(tens(9), each(1, 0, -1, Int.min_value())) == "[0 1 2 3] [4 5 6 7] [8]"
  expect tens(9).last_page_minimum == 0
}

test "the cut stays unless the page before is left with the minimum too" {
  expect pages(tens(9), each(3, 5, Int.max_value())) == "[0 1 2 3] [4 5 6 7] [8]"
}

test "a direction that takes one page is left alone" {
  expect pages(tens(2), 3) == "[0 1]"
  expect pages(tens(2, titles: 2), 3) == "[0 1]"
  expect pages(tens(0), 3) == "[]"
}

test "rows and columns each have their own minimum, and titles don't count" {
  rows = at_least(tens(8, titles: 1), 2)
  (minimum, expected) = each((2, "[0 1 2] [3 4]"), (0, "[0 1 2 3] [4]"))
  layout = paginate(Sheet { rows, columns: at_least(tens(5), minimum) }, on_paper(40, 40))
  expect shown(layout.row_strips) == "[0 1 2 3] [0 4 5] [0 6 7]"
  expect shown(layout.column_strips) == expected
}

test "hidden lines don't count, on the last page or the one before" {
  expect pages(hiding(tens(7), [4, 6]), 2) == "[0 1 2] [3 4 5 6]"
  expect pages(hiding(tens(7), [3, 6]), 2) == "[0 1 2 3] [4 5 6]"
  expect pages(Axis { sizes: [30, 0, 10, 10] }, 2) == "[0 1 2] [3]"
}

test "heading lines count" {
  expect pages(cropped(headed(12, 2, 3), 1, 6), 2) == "[1 2 3] [2 4 5]"
}

test "the titles go with the line after them, and the heading's end may follow" {
  expect pages(headed(5, 2, 3), 2) == "[0 1] [2 3 4]"
  expect pages(headed(5, 3, 4), 2) == "[0 1] [2 3 4]"
  expect pages(hiding(headed(6, 4, 5), [5]), 1) == "[0 1 2] [3 4 5]"
}

test "a fitted table gets its minimum at the scale that it had" {
  sheet = Sheet { rows: tens(2), columns: at_least(tens(11, titles: 1), 3) }
  layout = fit(sheet, on_paper(40, 40), Limit { across: 3 })
  expect layout.scale == 80 and shown(layout.column_strips) == "[0 1 2 3 4] [0 5 6 7] [0 8 9 10]"
}

test "a minimum doesn't move a manual break" {
  expect pages(tens(9, breaks: [8]), 2) == "[0 1 2 3] [4 5 6 7] [8]"
  expect pages(headed(5, 3, 4, [each(3, 4)]), 2) == "[0 1 2] [3 4]"
  expect pages(tens(9, breaks: [4, 9]), 2) == "[0 1 2 3] [4 5 6] [7 8]"
}

test "the cut stays if the last page has no room for the minimum" {
  expect pages(Axis { sizes: [10, 10, 10, 10, 30] }, 2) == "[0 1 2] [3 4]"
  expect pages(Axis { sizes: [10, 10, 10, 10, 31] }, 2) == "[0 1 2 3] [4]"
  expect pages(Axis { sizes: [10, 10, 10, 10, 21], titles: 1 }, 2) == "[0 1 2 3] [0 4]"

  // There's room for a second line, but not for a third.
  expect pages(Axis { sizes: [5, 5, 5, 10, 10, 30] }, 3) == "[0 1 2 3 4] [5]"
}

test "the cut goes further back sooner than split a merged cell" {
  expect pages(tens(9), 2, [block(6, 8, 0, 1)]) == "[0 1 2 3] [4 5] [6 7 8]"
  expect pages(tens(9), 2, [block(5, 7, 0, 1)]) == "[0 1 2 3] [4 5 6] [7 8]"
}

test "the cut stays if passing a merged cell would take too many lines, or too much room" {
  expect pages(tens(9), 2, [block(each(4, 5), 8, 0, 1)]) == "[0 1 2 3] [4 5 6 7] [8]"
  expect pages(tens(9), 2, [block(6, 8, 0, 1), block(5, 7, 1, 2)]) == "[0 1 2 3] [4 5 6 7] [8]"
  expect pages(Axis { sizes: [10, 10, 10, 10, 30] }, 2, [block(2, 4, 0, 1)]) == "[0 1 2 3] [4]"
}

test "what's hidden of a merged cell doesn't hold the cut up" {
  expect pages(hiding(tens(6), [3]), 2, [block(3, 5, 0, 1)]) == "[0 1 2 3] [4 5]"
}

test "a cell that's merged from the heading into the titles stays with the line after them" {
  expect pages(headed(5, 2, 3), 2, [block(1, 3, 0, 1)]) == "[0 1 2 3] [2 4]"
  expect pages(headed(5, 2, 3), 2, [block(2, 4, 0, 1)]) == "[0 1] [2 3 4]"
}

test "the rows of a cell that's split anyway stay together if they fit a page" {
  expect pages(tens(9), 2, [block(6, 8, 0, 6)]) == "[0 1 2 3] [4 5] [6 7 8]"
  expect pages(tens(9, breaks: [4]), 2, [block(2, 8, 0, 1)]) == "[0 1 2 3] [4 5 6 7] [8]"
}

test "the cut may move into a cell that's too long for a page, or along one that it splits" {
  expect pages(tens(9), 2, [block(2, each(8, 9), 0, 1)]) == "[0 1 2 3] [4 5 6] [7 8]"

  // The cells interlock, and the last cut goes through the one in rows 4 to 7.
  bricks = [block(3, 5, 0, 1), block(3, 5, 1, 2), block(4, 8, 2, 3)]
  expect pages(tens(8), 0, bricks) == "[0 1 2] [3 4 5 6] [7]"
  expect pages(tens(8), 2, bricks) == "[0 1 2] [3 4 5] [6 7]"
}

test "the paper isn't turned, nor the table shrunk, to meet a minimum" {
  sheet = Sheet { rows: at_least(Axis { sizes: [10, 10, 10, 10, 35] }, 2), columns: tens(2) }
  setup = Setup { ..on_paper(50, 40), turning: :either }
  expect shown(paginate(sheet, Setup { ..setup, turning: :sideways }).row_strips) == "[0 1 2] [3 4]"
  expect shown(paginate(sheet, setup, 80).row_strips) == "[0 1 2] [3 4]"

  layout = each(paginate(sheet, setup), fit(sheet, setup, Limit { pages: 2 }))
  expect layout.orientation == :upright and layout.scale == 100
  expect shown(layout.row_strips) == "[0 1 2 3] [4]"
}
