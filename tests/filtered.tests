// Where the titles and the manual breaks go when a filter hides the lines around them.

import widesheets { Axis, Cells, Layout, Sheet, Split, paginate }
import ./helpers { at_least, block, headed, hiding, on_paper, shown, tens }

// A page has room for four visible rows. With rows and columns swapped, it has to be the same.
fn cut(axis: Axis, merges: List<Cells> = []) -> Layout {
  swapped = merges.map(cells => Cells { rows: cells.columns, columns: cells.rows })
  down = paginate(Sheet { rows: axis, columns: tens(2), merges }, on_paper(40, 40))
  across = paginate(Sheet { rows: tens(2), columns: axis, merges: swapped }, on_paper(40, 40))
  expect down.row_strips == across.column_strips and down.splits == across.splits
  down
}

fn pages(axis: Axis) -> Text { shown(cut(axis).row_strips) }

test "the titles stay with the first visible line after them" {
  expect pages(hiding(headed(7, 3, 4), [4])) == "[0 1 2] [3 4 5 6]"
}

test "a merged cell from the heading into the titles goes on to that line" {
  rows = hiding(headed(7, 3, 4), [4])
  long = cut(rows, [block(0, 4, 0, 1)])
  expect shown(long.row_strips) == "[0 1 2] [3 4 5 6]"
  expect long.splits == [Split { merge: 0, reason: :too_large }]

  short = cut(rows, [block(1, 4, 0, 1)])
  expect shown(short.row_strips) == "[0] [1 2 3 4 5] [3 6]" and short.splits.is_empty()
}

test "a minimum doesn't part the titles from that line" {
  expect pages(at_least(hiding(headed(6, 2, 3), [3]), 2)) == "[0 1] [2 3 4 5]"
}

test "a break anywhere from the titles to that line ends the heading's page" {
  expect pages(hiding(headed(6, 2, 3, [each(2, 3, 4)]), [3])) == "[0 1] [2 3 4 5]"
}

test "titles with nothing visible after them are still printed" {
  expect pages(hiding(headed(7, 4, 5), [5, 6])) == "[0 1 2 3] [4 5 6]"
}
