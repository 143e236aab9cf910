// Where the titles and the manual breaks go when a filter hides the lines around them.

import widesheets { Axis, Limit, Sheet, Split, fit }
import ./helpers { at_least, block, cropped, cut_both_ways, headed, hiding, on_paper, shown, tens }

fn pages(axis: Axis) -> Text { shown(cut_both_ways(axis).row_strips) }

test "the titles stay with the first visible line after them" {
  expect pages(hiding(headed(7, 3, 4), [4])) == "[0 1 2] [3 4 5 6]"
}

test "a merged cell from the heading into the titles goes on to that line" {
  rows = hiding(headed(7, 3, 4), [4])
  long = cut_both_ways(rows, [block(0, 4, 0, 1)])
  expect shown(long.row_strips) == "[0 1 2] [3 4 5 6]"
  expect long.splits == [Split { merge: 0, reason: :too_large }]

  short = cut_both_ways(rows, [block(1, 4, 0, 1)])
  expect shown(short.row_strips) == "[0] [1 2 3 4 5] [3 6]" and short.splits.is_empty()
}

test "a minimum doesn't part the titles from that line" {
  expect pages(at_least(hiding(headed(6, 2, 3), [3]), 2)) == "[0 1] [2 3 4 5]"
}

test "a break anywhere from the titles to that line ends the heading's page" {
  expect pages(hiding(headed(6, 2, 3, [each(2, 3, 4)]), [3])) == "[0 1] [2 3 4 5]"
}

test "titles with nothing visible after them are still printed" {
  expect pages(hiding(headed(7, 4, 5), [5, 6])) == "[0 1 2 3] [4 5 6]"
}

// A title, and four departments of two rows each.
fn departments() -> Axis { tens(9, titles: 1, breaks: [3, 5, 7]) }

test "breaks with nothing visible between them count as one, at the last of them" {
  expect pages(hiding(departments(), [3, 4, 5, 6])) == "[0 1 2 3 4 5 6] [0 7 8]"
}

test "departments that are filtered out don't count against a limit" {
  sheet = Sheet { rows: hiding(departments(), [3, 4, 5, 6]), columns: tens(2) }
  layout = fit(sheet, on_paper(40, 40), Limit { pages: 2 })
  expect layout.scale == 100 and shown(layout.row_strips) == "[0 1 2 3 4 5 6] [0 7 8]"
}

test "a break with nothing visible before it, or after it, adds no page" {
  expect pages(hiding(departments(), [1, 2, 7, 8])) == "[0 1 2 3 4] [0 5 6 7 8]"
  expect pages(hiding(departments(), [1, 2, 3, 4, 5, 6, 7, 8])) == "[0 1 2 3 4 5 6 7 8]"
}

test "such a break splits no cell" {
  rows = each(
    hiding(headed(4, 0, 1, [2]), [1]),
    hiding(headed(4, 1, 2, [3]), [2, 3]),
    hiding(headed(4, 2, 3, [1]), [1, 3]),
  )
  layout = cut_both_ways(rows, [block(0, 4, 0, 1)])
  expect shown(layout.row_strips) == "[0 1 2 3]" and layout.splits.is_empty()
}

test "a break among hidden lines stays where it is, if there are visible ones on both sides" {
  expect pages(hiding(headed(5, 0, 1, [3]), [2, 3])) == "[0 1 2] [0 3 4]"
}

test "visible titles count as a line after a break that's next to them, and after no other" {
  expect pages(hiding(headed(7, 2, 3, [5]), [3, 4, 5, 6])) == "[0 1 2 3 4 5 6]"

  rows = hiding(headed(7, 2, 3, [each(2, 3), 5]), [3, 4, 5, 6])
  expect pages(rows) == "[0 1] [2 3 4 5 6]"
  expect pages(hiding(rows, [2])) == "[0 1 2 3 4 5 6]"
}

test "a break is moved to the titles before it's counted as one with another" {
  expect pages(hiding(headed(5, 2, 3, [1, 4]), [1, 3])) == "[0 1] [2 3 4]"
}

test "a break at a hidden line just before visible titles ends the heading's page" {
  expect pages(hiding(headed(4, 2, 3, [1]), [1])) == "[0] [1 2 3]"
}

test "a break with only hidden lines of the area before it adds no page" {
  rows = cropped(hiding(tens(12, titles: 1, breaks: [3, 6, 9]), [5, 6]), 5, 11)
  expect pages(rows) == "[0 5 6 7 8] [0 9 10]"
}
