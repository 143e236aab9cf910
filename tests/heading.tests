import widesheets {
  Axis, Cells, Frame, Heading, Length, Limit, Margins, Setup, Sheet, Span, Split, Strip, fit,
  paginate,
}
import ./helpers { block, bodies, cropped, cut, headed, on_paper, shown, tens }

fn cell(row: Int, column: Int = 0) -> Cells { block(row, row + 1, column, column + 1) }

test "the heading is printed once, and the titles on every page after it" {
  layout = cut(headed(9, 2, 3))
  expect shown(layout.row_strips) == "[0 1 2 3] [2 4 5 6] [2 7 8]"
  expect layout.page_of(1, 0) == 1 and layout.page_of(4, 0) == 2 and layout.page_of(2, 0) is none
  expect layout.place(2, cell(4))?.y == 10
  expect layout.pages().map(page => layout.place(page.number, cell(2))?.y) == [20, 0, 0]
  expect layout.pages().map(page => page.has(1, 0)) == [true, false, false]
}

test "the titles aren't left at the foot of a page" {
  layout = cut(headed(8, 3, 4))
  expect shown(layout.row_strips) == "[0 1 2] [3 4 5 6] [3 7]"
  expect layout.place(1, cell(3)) is none
}

test "a page says where its heading, its titles and its other lines begin" {
  setup = Setup { ..on_paper(40, 23), margins: Margins { top: 3 } }
  layout = paginate(Sheet { rows: cropped(headed(9, 6, 7), 1, 9), columns: tens(2) }, setup, 50)
  expect layout.row_strips == [
    Strip {
      heading: Heading { lines: Span { start: 1, end: 5 }, table_offset: 10, offset: 3 },
      titles: Span { start: 5, end: 5 },
      body: Span { start: 5, end: 5 },
      table_offset: 50,
      titles_offset: 23,
      body_offset: 23,
      end_offset: 23,
    },
    Strip {
      heading: Heading { lines: Span { start: 5, end: 6 }, table_offset: 50, offset: 3 },
      titles: Span { start: 6, end: 7 },
      body: Span { start: 7, end: 9 },
      table_offset: 70,
      titles_offset: 8,
      body_offset: 13,
      end_offset: 23,
    },
  ]

  expect layout.place(2, block(0, 8, 0, 1)) == Frame { x: 0, y: 3, width: 5, height: 15 }
}

test "a manual break just before the titles means the same as one just after them" {
  breaks: List<Int> = each([1], [3], [3, 1])
  expect shown(cut(headed(6, 1, 3, breaks)).row_strips) == "[0] [1 2 3 4] [1 2 5]"
}

test "titles before the area are printed, and a heading outside it isn't" {
  var rows = cropped(headed(12, 1, 2, [3, 11]), 5, 10)
  rows.sizes[11] = 100
  layout = paginate(Sheet { rows, columns: cropped(tens(8, titles: 1), 3, 8) }, on_paper(40, 40))
  expect shown(layout.row_strips) == "[1 5 6 7] [1 8 9]"
  expect shown(layout.column_strips) == "[0 3 4 5] [0 6 7]"
  expect layout.row_strips[0].table_offset == 50 and layout.column_strips[0].table_offset == 30
  expect layout.page_of(8, 6) == 4
  expect layout.place(4, cell(8, 6)) == Frame { x: 10, y: 10, width: 10, height: 10 }
  expect layout.page_of(4, 3) is none and layout.place(each(1..=4), cell(4, 3)) is none
}

test "a heading and an area work at a fitted scale" {
  sheet = Sheet { rows: headed(7, 1, 2), columns: cropped(headed(8, 1, 2), 0, 5) }
  layout = paginate(sheet, on_paper(40, 40))
  expect shown(layout.row_strips) == "[0 1 2 3] [1 4 5 6]"
  expect shown(layout.column_strips) == "[0 1 2 3] [1 4]"

  fitted = fit(sheet, on_paper(40, 40), Limit { across: 1 })
  expect fitted.scale == 80 and shown(fitted.row_strips) == "[0 1 2 3 4] [1 5 6]"
  expect shown(fitted.column_strips) == "[0 1 2 3 4]"
}

test "with lines before the titles and none after them, there's nothing to repeat" {
  layout = cut(cropped(headed(8, 3, 5), 0, 4))
  expect shown(layout.row_strips) == "[0 1 2 3]" and layout.page_of(3, 0) == 1

  end = each(2, 3, 4, 5)
  expect cut(cropped(headed(8, 3, 5, [3]), 0, end)).pages()
    == cut(cropped(tens(8, breaks: [3]), 0, end)).pages()
}

test "an area that's wholly within the titles gets just the titles" {
  layout = cut(cropped(headed(8, 3, 5), 4, 5))
  expect shown(layout.row_strips) == "[3 4]" and layout.page_of(4, 0) is none
}

test "with no titles there's no heading" {
  expect cut(headed(8, 3, 3)).pages() == cut(tens(8)).pages()
}

test "a merged cell that reaches from the heading into the titles goes on to the next line" {
  layout = cut(headed(8, 3, 4), [block(2, 4, 0, 1)])
  expect shown(layout.row_strips) == "[0 1] [2 3 4 5] [3 6 7]" and layout.splits.is_empty()

  partly = cut(headed(6, 1, 3), [block(0, 2, 0, 1)])
  expect shown(partly.row_strips) == "[0 1 2 3] [1 2 4 5]" and partly.splits.is_empty()
}

test "such a cell is too large if that line doesn't fit with it" {
  layout = cut(headed(6, 3, 4), [block(0, 4, 0, 1)])
  expect shown(layout.row_strips) == "[0 1 2] [3 4 5]"
  expect layout.splits == [Split { merge: 0, reason: :too_large }]
}

test "a manual break on either side of the titles splits such a cell" {
  layout = cut(headed(6, 1, 3, [each(1, 3)]), [block(0, 2, 0, 1)])
  expect shown(layout.row_strips) == "[0] [1 2 3 4] [1 2 5]"
  expect layout.splits == [Split { merge: 0, reason: :manual_break }]
}

test "a merged cell that begins in the titles is whole if its body part is on one page" {
  expect cut(headed(6, 1, 3, [3]), [block(2, 5, 0, 1)]).splits.is_empty()

  layout = cut(headed(7, 2, 3), [block(2, 5, 0, 1)])
  expect shown(layout.row_strips) == "[0 1] [2 3 4 5] [2 6]" and layout.splits.is_empty()
}

test "merged cells on either side of the titles interlock through them" {
  layout = cut(headed(6, 1, 3), [block(0, 2, 0, 1), block(2, 5, 1, 2)])
  expect shown(layout.row_strips) == "[0 1 2 3] [1 2 4 5]"
  expect layout.splits == [Split { merge: 1, reason: :interlocked }]
}

test "the report in README.md has the pages that it says" {
  rows = Axis { sizes: List.filled(80, Length(300)), titles: 1, titles_start: 2 }
  columns = cropped(Axis { sizes: List.filled(366, Length(350)), titles: 1 }, 32, 60)
  layout =
    paginate(Sheet { rows, columns }, Setup { paper: widesheets.a4, margins: Margins.all(720) })
  expect bodies(layout.column_strips) == [(32, 60)]
    and bodies(layout.row_strips) == [(3, 51), (51, 80)]
  expect layout.row_strips.map(
    strip => (strip.heading?.offset, strip.titles_offset, strip.body_offset)
  ) == [(720, 1320, 1620), (none, 720, 1020)]
}
