import widesheets { Frame, Sheet, Span, Split, paginate }
import ./helpers { block, bodies, cropped, on_paper, tens }

test "only the area is printed, with the line numbers and distances of the whole table" {
  sheet = Sheet { rows: cropped(tens(12), 5, 10), columns: cropped(tens(8), 3, 5) }
  layout = paginate(sheet, on_paper(40, 40))
  expect bodies(layout.row_strips) == [(5, 9), (9, 10)] and bodies(layout.column_strips) == [(3, 5)]
  expect layout.row_strips.map(strip => strip.table_offset) == [50, 90]
  expect layout.column_strips[0].table_offset == 30
  expect layout.page_of(9, 4) == 2
  expect layout.place(1, block(6, 7, 4, 5)) == Frame { x: 10, y: 10, width: 10, height: 10 }

  (row, column) = each((4, 3), (10, 3), (5, 2), (5, 5))
  expect layout.page_of(row, column) is none
  expect layout.place(each(1, 2), block(row, row + 1, column, column + 1)) is none
}

test "titles that lie before the area, wholly or partly, are printed in full" {
  start = each(1, 2, 4)
  rows = cropped(tens(9, titles: 2), start, max(start, 2) + 3)
  layout = paginate(Sheet { rows, columns: tens(2) }, on_paper(40, 40))
  expect layout.row_strips.map(strip => strip.body.end - strip.body.start) == [2, 1]
  expect layout.row_strips.all(strip => strip.titles == Span { start: 0, end: 2 })
}

test "a break outside the area, or at either end of it, adds no page" {
  rows = cropped(tens(9, breaks: [1, 3, 4, 6, 8]), 3, 6)
  layout = paginate(Sheet { rows, columns: tens(2) }, on_paper(40, 40))
  expect bodies(layout.row_strips) == [(3, 4), (4, 6)]
}

test "a merged cell counts for just its lines in the area" {
  merges = [block(0, 3, 0, 1), block(0, 5, 1, 2), block(6, 12, 0, 1), block(2, 9, 2, 3)]
  sheet = Sheet { rows: cropped(tens(12), 3, 10), columns: tens(3), merges }
  layout = paginate(sheet, on_paper(40, 40))
  expect bodies(layout.row_strips) == [(3, 6), (6, 10)]
  expect layout.splits == [Split { merge: 3, reason: :too_large }]
}

test "a merged cell outside the area in one direction moves no cut in the other" {
  sheet = Sheet { rows: tens(8), columns: cropped(tens(3), 1, 3), merges: [block(3, 5, 0, 1)] }
  expect bodies(paginate(sheet, on_paper(40, 40)).row_strips) == [(0, 4), (4, 8)]
}

test "a merged cell from the titles to the area is one frame, and no break between them splits it" {
  cells = block(0, 7, 0, 1)
  rows = cropped(tens(9, titles: 1, breaks: [3]), 5, 9)
  layout = paginate(Sheet { rows, columns: tens(2), merges: [cells] }, on_paper(40, 40))
  expect bodies(layout.row_strips) == [(5, 8), (8, 9)] and layout.splits.is_empty()
  expect layout.place(1, cells) == Frame { x: 0, y: 0, width: 10, height: 30 }
}
