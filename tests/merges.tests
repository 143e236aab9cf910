import widesheets { Axis, Cells, Layout, Sheet, Split, paginate }
import ./helpers { block, bodies, cut, on_paper, shown, tens }

// The table has six columns, so it takes two pages across.
fn cut_wide(rows: Axis, merges: List<Cells>) -> Layout { cut(rows, merges, tens(6)) }

test "cuts move back to avoid a merged cell" {
  layout = cut_wide(tens(8), [block(3, 5, 2, 5)])
  expect bodies(layout.row_strips) == [(0, 3), (3, 7), (7, 8)]
  expect bodies(layout.column_strips) == [(0, 2), (2, 6)]
}

test "a merged cell that's too long doesn't take the small ones beside it along" {
  layout = cut_wide(tens(8), [block(0, 8, 0, 1), block(3, 5, 1, 2)])
  expect bodies(layout.row_strips) == [(0, 3), (3, 7), (7, 8)]
}

test "a merged cell that's too long costs no extra page" {
  expect bodies(cut_wide(tens(8), [block(2, 7, 0, 1)]).row_strips) == [(0, 4), (4, 8)]
}

test "a merged cell has to fit beside the titles" {
  expect bodies(cut_wide(tens(7, titles: 1), [block(2, 6, 0, 1)]).row_strips) == [(1, 4), (4, 7)]
}

test "a merged heading keeps its columns together" {
  expect bodies(cut_wide(tens(3, titles: 1), [block(0, 1, 3, 6)]).column_strips) == [(0, 3), (3, 6)]
}

test "a manual break splits a merged cell, and its pieces aren't cut again" {
  layout = cut_wide(tens(11, breaks: [6]), [block(3, 9, 0, 1), block(9, 11, 1, 2)])
  expect bodies(layout.row_strips) == [(0, 3), (3, 6), (6, 9), (9, 11)]
}

test "the piece after a manual break counts when a cut has to go through something" {
  layout = cut_wide(tens(8, breaks: [1]), [block(0, 4, 0, 1), block(3, 6, 1, 6)])
  expect bodies(layout.row_strips) == [(0, 1), (1, 5), (5, 8)]
}

test "a banner that's too wide still keeps its rows together" {
  expect bodies(cut_wide(tens(6), [block(3, 5, 0, 6)]).row_strips) == [(0, 3), (3, 6)]
}

test "a cut goes through a cell that's split anyway, sooner than one that could be whole" {
  layout = cut_wide(tens(6), [block(0, 3, 0, 5), block(2, 6, 5, 6)])
  expect bodies(layout.row_strips) == [(0, 2), (2, 6)]
}

test "cells that interlock are cut where the fewest are" {
  bricks = [block(0, 3, 0, 1), block(2, 6, 1, 2), block(2, 6, 2, 3)]
  expect bodies(cut_wide(tens(6), bricks).row_strips) == [(0, 2), (2, 6)]
}

test "a merged cell that's listed twice counts twice" {
  (first, second) = (block(0, 4, 0, 1), block(2, 6, 1, 2))
  sheet = Sheet { rows: tens(6), columns: tens(2), merges: [first, second] }
  once = paginate(sheet, on_paper(40, 40))
  expect shown(once.row_strips) == "[0 1 2 3] [4 5]"
  expect once.splits == [Split { merge: 1, reason: :interlocked }]

  twice = paginate(Sheet { ..sheet, merges: [first, second, second] }, on_paper(40, 40))
  expect shown(twice.row_strips) == "[0 1] [2 3 4 5]"
  expect twice.splits == [Split { merge: 0, reason: :interlocked }]
}

test "two interlocked cells may be split, where more pages would split just one" {
  merges = [block(0, 3, 0, 4), block(3, 5, 2, 5), block(2, 5, 5, 7)].list()
  layout = cut(tens(5), merges, tens(7))
  expect layout.page_count() == 4 and layout.splits.map(split => split.merge) == [1, 2]

  by_hand = cut(tens(5, breaks: [1]), merges, tens(7, breaks: [1, 5]))
  expect by_hand.page_count() == 6 and by_hand.splits.map(split => split.merge) == [0]
}

test "if one cell interlocks with others in both directions, it's the only one that's split" {
  merges = [block(1, 4, 5, 6), block(2, 3, 0, 3), block(0, 2, 2, 5)]
  layout = paginate(Sheet { rows: tens(4), columns: tens(6), merges }, on_paper(30, 30))
  expect layout.splits == [Split { merge: 2, reason: :interlocked }]
  expect bodies(layout.row_strips) == [(0, 1), (1, 4)]
  expect bodies(layout.column_strips) == [(0, 3), (3, 6)]
}

test "each merged cell that's split is listed, with the reason" {
  merges = [
    block(0, 3, 0, 1),
    block(2, 6, 1, 2),
    block(6, 7, 0, 6),
    block(7, 9, 0, 6),
    block(9, 11, 0, 2),
  ]

  expect cut_wide(tens(11, breaks: [8]), merges).splits == [
    Split { merge: 1, reason: :interlocked },
    Split { merge: 2, reason: :too_large },
    Split { merge: 3, reason: :manual_break },
  ]
}

test "a merged cell that reaches out of the titles is whole on the first page" {
  layout = cut_wide(tens(9, titles: 1, breaks: [1]), [block(0, 4, 0, 1)])
  expect bodies(layout.row_strips)[0] == (1, 4) and layout.splits.is_empty()
}
