import widesheets { Axis, Cells, Frame, Layout, Length, Limit, Sheet, Split, fit, paginate }
import ./helpers { block, bodies, on_paper, tens }

// Lines that are each 10 units long, apart from the hidden ones.
fn hiding(count: Size, hidden: [Int], titles: Int = 0, breaks: List<Int> = []) -> Axis {
  sizes = List.filled_by(count, line => Length(if hidden.has(line) { 0 } else { 10 }))
  Axis { sizes, titles, breaks }
}

// A page has room for four visible rows, and for four visible columns.
fn cut(rows: Axis, columns: Axis, merges: List<Cells>) -> Layout {
  paginate(Sheet { rows, columns, merges }, on_paper(40, 40))
}

test "a merged cell in a hidden column doesn't get a visible one split" {
  layout = cut(tens(6), hiding(2, [0]), [block(0, 4, 0, 1), block(3, 6, 1, 2)])
  expect bodies(layout.row_strips) == [(0, 3), (3, 6)] and layout.splits.is_empty()
}

test "a merged cell in a hidden row doesn't get a visible one split" {
  layout = cut(hiding(2, [0]), tens(6), [block(0, 1, 0, 4), block(1, 2, 3, 6)])
  expect bodies(layout.column_strips) == [(0, 3), (3, 6)] and layout.splits.is_empty()
}

test "a merged cell that can't be seen costs no page and no scale" {
  sheet = Sheet { rows: tens(8), columns: hiding(2, [0]), merges: [block(3, 5, 0, 1)] }
  layout = paginate(sheet, on_paper(40, 40))
  expect bodies(layout.row_strips) == [(0, 4), (4, 8)] and layout.splits.is_empty()

  fitted = fit(sheet, on_paper(40, 40), Limit { pages: 2 })
  expect fitted.scale == 100 and fitted.pages() == layout.pages() and fitted.splits.is_empty()
}

test "a cut through just the hidden end of a merged cell doesn't split it" {
  layout = cut(hiding(7, [3]), tens(2), [block(0, 4, 0, 1), block(3, 7, 1, 2)])
  expect bodies(layout.row_strips) == [(0, 4), (4, 7)] and layout.splits.is_empty()
}

test "a manual break at a hidden line is kept, and splits only a cell that's seen on both sides" {
  merges = [block(2, 4, 0, 1), block(0, 4, 1, 2), block(1, 5, 2, 3)]
  layout = cut(hiding(6, [2, 3], breaks: [3]), tens(3), merges)
  expect bodies(layout.row_strips) == [(0, 3), (3, 6)]
  expect layout.splits == [Split { merge: 2, reason: :manual_break }]
  expect layout.page_of(3, 1) == 2
}

test "a merged cell is checked as it's given, even if it's hidden" {
  expect cut(tens(3), hiding(2, [1]), [block(0, 2, 1, 2), block(2, 4, 1, 2)]) fails :bad_merge(1)
}

test "a manual break through a hidden end isn't the reason why a long cell is split" {
  layout = cut(hiding(7, [0, 1], breaks: [1]), tens(1), [block(0, 7, 0, 1)])
  expect layout.splits == [Split { merge: 0, reason: :too_large }]
}

test "a merged cell that's seen only among the titles isn't split in the body" {
  layout = cut(hiding(5, [1, 2], titles: 1, breaks: [2]), tens(1), [block(0, 3, 0, 1)])
  expect bodies(layout.row_strips) == [(1, 5)] and layout.splits.is_empty()
}

test "the hidden end of a merged cell still has a frame on its page" {
  cells = block(0, 4, 0, 1)
  layout = cut(hiding(6, [2, 3], breaks: [3]), tens(1), [cells])
  expect layout.place(1, cells) == Frame { x: 0, y: 0, width: 10, height: 20 }
  expect layout.place(2, cells) == Frame { x: 0, y: 0, width: 10, height: 0 }
}
