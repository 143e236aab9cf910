import widesheets { Frame, Limit, Sheet, Split, fit, paginate }
import ./helpers { block, bodies, cut, hiding, on_paper, tens }

test "a merged cell in a hidden column doesn't get a visible one split" {
  layout = cut(tens(6), [block(0, 4, 0, 1), block(3, 6, 1, 2)], columns: hiding(tens(2), [0]))
  expect bodies(layout.row_strips) == [(0, 3), (3, 6)] and layout.splits.is_empty()
}

test "a merged cell in a hidden row doesn't get a visible one split" {
  layout = cut(hiding(tens(2), [0]), [block(0, 1, 0, 4), block(1, 2, 3, 6)], columns: tens(6))
  expect bodies(layout.column_strips) == [(0, 3), (3, 6)] and layout.splits.is_empty()
}

test "a merged cell that can't be seen costs no page and no scale" {
  sheet = Sheet { rows: tens(8), columns: hiding(tens(2), [0]), merges: [block(3, 5, 0, 1)] }
  layout = paginate(sheet, on_paper(40, 40))
  expect bodies(layout.row_strips) == [(0, 4), (4, 8)] and layout.splits.is_empty()

  fitted = fit(sheet, on_paper(40, 40), Limit { pages: 2 })
  expect fitted.scale == 100 and fitted.pages() == layout.pages() and fitted.splits.is_empty()
}

test "a cut through just the hidden end of a merged cell doesn't split it" {
  layout = cut(hiding(tens(7), [3]), [block(0, 4, 0, 1), block(3, 7, 1, 2)])
  expect bodies(layout.row_strips) == [(0, 4), (4, 7)] and layout.splits.is_empty()
}

test "a manual break at a hidden line is kept, and splits only a cell that's seen on both sides" {
  merges = [block(2, 4, 0, 1), block(0, 4, 1, 2), block(1, 5, 2, 3)]
  layout = cut(hiding(tens(6, breaks: [3]), [2, 3]), merges, columns: tens(3))
  expect bodies(layout.row_strips) == [(0, 3), (3, 6)]
  expect layout.splits == [Split { merge: 2, reason: :manual_break }]
  expect layout.page_of(3, 1) == 2
}

test "a merged cell is checked as it's given, even if it's hidden" {
  expect cut(tens(3), [block(0, 2, 1, 2), block(2, 4, 1, 2)], columns: hiding(tens(2), [
    1,
  ])) fails :bad_merge(1)
}

test "a manual break through a hidden end isn't the reason why a long cell is split" {
  layout = cut(hiding(tens(7, breaks: [1]), [0, 1]), [block(0, 7, 0, 1)], columns: tens(1))
  expect layout.splits == [Split { merge: 0, reason: :too_large }]
}

test "a merged cell that's seen only among the titles isn't split in the body" {
  layout =
    cut(hiding(tens(5, titles: 1, breaks: [2]), [1, 2]), [block(0, 3, 0, 1)], columns: tens(1))
  expect bodies(layout.row_strips) == [(1, 5)] and layout.splits.is_empty()
}

test "the hidden end of a merged cell still has a frame on its page" {
  cells = block(0, 4, 0, 1)
  layout = cut(hiding(tens(6, breaks: [3]), [2, 3]), [cells], columns: tens(1))
  expect layout.place(1, cells) == Frame { x: 0, y: 0, width: 10, height: 20 }
  expect layout.place(2, cells) == Frame { x: 0, y: 0, width: 10, height: 0 }
}
