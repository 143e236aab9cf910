// What hidden lines do to the titles, the manual breaks and the merged cells.

import widesheets { Axis, Frame, Limit, Sheet, Split, fit, paginate }
import ./helpers {
  at_least, block, bodies, cropped, cut, cut_both_ways, headed, hiding, on_paper, shown, tens,
}

fn pages(axis: Axis) -> Text { shown(cut_both_ways(axis).row_strips) }

test "hidden lines don't get a page to themselves" {
  rows = Axis { sizes: [0, 10, 0, 0, 10, 0] }
  layout = paginate(Sheet { rows, columns: tens(1) }, on_paper(10, 10))
  expect bodies(layout.row_strips) == [(0, 4), (4, 6)]
}

test "the titles stay with the first visible line after them" {
  expect pages(hiding(headed(7, 3, 4), [4])) == "[0 1 2] [3 4 5 6]"
}

test "a merged cell from the heading into the titles goes on to that line" {
  rows = hiding(headed(7, 3, 4), [4])
  long = cut_both_ways(rows, [block(0, 4, 0, 1)])
  expect shown(long.row_strips) == "[0 1 2] [3 4 5 6]"
  expect long.splits == [Split { merge: 0, reason: :too_large }]

  short = cut_both_ways(rows, [block(1, 4, 0, 1)])
  expect shown(short.row_strips) == "[0] [1 2 3 4 5] [3 6]" and short.splits.is_empty()
}

test "a minimum doesn't part the titles from that line" {
  expect pages(at_least(hiding(headed(6, 2, 3), [3]), 2)) == "[0 1] [2 3 4 5]"
}

test "a break anywhere from the titles to that line ends the heading's page" {
  expect pages(hiding(headed(6, 2, 3, [each(2, 3, 4)]), [3])) == "[0 1] [2 3 4 5]"
}

test "titles with nothing visible after them are still printed" {
  expect pages(hiding(headed(7, 4, 5), [5, 6])) == "[0 1 2 3] [4 5 6]"
}

test "a hidden line after the titles has them on its page" {
  expect pages(hiding(headed(6, 4, 5), [5])) == "[0 1 2 3] [4 5]"
}

test "a break at a hidden line just before visible titles ends the heading's page" {
  expect pages(hiding(headed(4, 2, 3, [1]), [1])) == "[0] [1 2 3]"
}

// A title, and four departments of two rows each.
fn departments() -> Axis { tens(9, titles: 1, breaks: [3, 5, 7]) }

test "breaks with nothing visible between them count as one, at the last of them" {
  expect pages(hiding(departments(), [3, 4, 5, 6])) == "[0 1 2 3 4 5 6] [0 7 8]"
}

test "departments that are filtered out don't count against a limit" {
  sheet = Sheet { rows: hiding(departments(), [3, 4, 5, 6]), columns: tens(2) }
  layout = fit(sheet, on_paper(40, 40), Limit { pages: 2 })
  expect layout.scale == 100 and shown(layout.row_strips) == "[0 1 2 3 4 5 6] [0 7 8]"
}

test "a break with nothing visible before it, or after it, adds no page" {
  expect pages(hiding(departments(), [1, 2, 7, 8])) == "[0 1 2 3 4] [0 5 6 7 8]"
  expect pages(hiding(departments(), [1, 2, 3, 4, 5, 6, 7, 8])) == "[0 1 2 3 4 5 6 7 8]"
}

test "such a break splits no cell" {
  rows = each(
    hiding(headed(4, 0, 1, [2]), [1]),
    hiding(headed(4, 1, 2, [3]), [2, 3]),
    hiding(headed(4, 2, 3, [1]), [1, 3]),
  )
  layout = cut_both_ways(rows, [block(0, 4, 0, 1)])
  expect shown(layout.row_strips) == "[0 1 2 3]" and layout.splits.is_empty()
}

test "a break among hidden lines stays where it is, if there are visible ones on both sides" {
  expect pages(hiding(headed(5, 0, 1, [3]), [2, 3])) == "[0 1 2] [0 3 4]"
}

test "visible titles count as a line after a break that's next to them, and after no other" {
  expect pages(hiding(headed(7, 2, 3, [5]), [3, 4, 5, 6])) == "[0 1 2 3 4 5 6]"

  rows = hiding(headed(7, 2, 3, [each(2, 3), 5]), [3, 4, 5, 6])
  expect pages(rows) == "[0 1] [2 3 4 5 6]"
  expect pages(hiding(rows, [2])) == "[0 1 2 3 4 5 6]"
}

test "a break is moved to the titles before it's counted as one with another" {
  expect pages(hiding(headed(5, 2, 3, [1, 4]), [1, 3])) == "[0 1] [2 3 4]"
}

test "a break with only hidden lines of the area before it adds no page" {
  rows = cropped(hiding(tens(12, titles: 1, breaks: [3, 6, 9]), [5, 6]), 5, 11)
  expect pages(rows) == "[0 5 6 7 8] [0 9 10]"
}

test "a merged cell in a hidden column doesn't get a visible one split" {
  layout = cut(tens(6), [block(0, 4, 0, 1), block(3, 6, 1, 2)], columns: hiding(tens(2), [0]))
  expect bodies(layout.row_strips) == [(0, 3), (3, 6)] and layout.splits.is_empty()
}

test "a merged cell in a hidden row doesn't get a visible one split" {
  layout = cut(hiding(tens(2), [0]), [block(0, 1, 0, 4), block(1, 2, 3, 6)], columns: tens(6))
  expect bodies(layout.column_strips) == [(0, 3), (3, 6)] and layout.splits.is_empty()
}

test "a merged cell that can't be seen costs no page and no scale" {
  sheet = Sheet { rows: tens(8), columns: hiding(tens(2), [0]), merges: [block(3, 5, 0, 1)] }
  layout = paginate(sheet, on_paper(40, 40))
  expect bodies(layout.row_strips) == [(0, 4), (4, 8)] and layout.splits.is_empty()

  fitted = fit(sheet, on_paper(40, 40), Limit { pages: 2 })
  expect fitted.scale == 100 and fitted.pages() == layout.pages() and fitted.splits.is_empty()
}

test "a cut through just the hidden end of a merged cell doesn't split it" {
  layout = cut(hiding(tens(7), [3]), [block(0, 4, 0, 1), block(3, 7, 1, 2)])
  expect bodies(layout.row_strips) == [(0, 4), (4, 7)] and layout.splits.is_empty()
}

test "a manual break at a hidden line is kept, and splits only a cell that's seen on both sides" {
  merges = [block(2, 4, 0, 1), block(0, 4, 1, 2), block(1, 5, 2, 3)]
  layout = cut(hiding(tens(6, breaks: [3]), [2, 3]), merges, columns: tens(3))
  expect bodies(layout.row_strips) == [(0, 3), (3, 6)]
  expect layout.splits == [Split { merge: 2, reason: :manual_break }]
  expect layout.page_of(3, 1) == 2
}

test "a manual break through a hidden end isn't the reason why a long cell is split" {
  layout = cut(hiding(tens(7, breaks: [1]), [0, 1]), [block(0, 7, 0, 1)], columns: tens(1))
  expect layout.splits == [Split { merge: 0, reason: :too_large }]
}

test "a merged cell that's seen only among the titles isn't split in the body" {
  layout =
    cut(hiding(tens(5, titles: 1, breaks: [2]), [1, 2]), [block(0, 3, 0, 1)], columns: tens(1))
  expect bodies(layout.row_strips) == [(1, 5)] and layout.splits.is_empty()
}

test "the hidden end of a merged cell still has a frame on its page" {
  cells = block(0, 4, 0, 1)
  layout = cut(hiding(tens(6, breaks: [3]), [2, 3]), [cells], columns: tens(1))
  expect layout.place(1, cells) == Frame { x: 0, y: 0, width: 10, height: 20 }
  expect layout.place(2, cells) == Frame { x: 0, y: 0, width: 10, height: 0 }
}

test "a merged cell is trimmed before it's taken to reach into the titles" {
  layout = cut(hiding(headed(7, 4, 5), [4]), [block(3, 5, 0, 1), block(0, 4, 1, 2)])
  expect shown(layout.row_strips) == "[0 1 2 3] [4 5 6]" and layout.splits.is_empty()
}
