import widesheets {
  Axis, Layout, Limit, Margins, Paper, Setup, Sheet, Split, Turning, fit, paginate,
}
import ./helpers { block, bodies, on_paper, tens }

// Upright, a page has room for four rows of two columns.
fn turned(sheet: Sheet, turning: Turning) -> Layout {
  paginate(sheet, Setup { ..on_paper(20, 40), turning })
}

test "the paper is turned as it's told to be, even if that takes more pages" {
  tall = Sheet { rows: tens(4), columns: tens(2) }
  sideways = turned(tall, :sideways)
  expect sideways.orientation == :sideways and sideways.page_count() == 2
  expect sideways.paper == Paper { width: 40, height: 20 }
  expect turned(Sheet { rows: tens(2), columns: tens(4) }, :upright).page_count() == 2
}

test "given the choice, it takes the way with fewer pages" {
  expect turned(Sheet { rows: tens(4), columns: tens(2) }, :either).orientation == :upright
  expect turned(Sheet { rows: tens(2), columns: tens(4) }, :either).orientation == :sideways
}

test "with as many pages each way, it takes the way that splits fewer cells, or else upright" {
  square = Sheet { rows: tens(4), columns: tens(4) }
  expect turned(square, :either).orientation == :upright
  expect turned(Sheet { ..square, merges: [block(0, 1, 0, 3)] }, :either).orientation == :sideways
}

test "if only one way works, that's the one" {
  long = Axis { sizes: [30] }
  expect turned(Sheet { rows: tens(9), columns: long }, :either).orientation == :sideways
  expect turned(Sheet { rows: long, columns: tens(9) }, :either).orientation == :upright
  expect turned(Sheet { rows: long, columns: long }, :either) fails :line_too_large(:columns, 0)
}

test "the margins stay with the table when the paper turns" {
  setup = Setup { ..on_paper(20, 40), turning: :sideways, margins: Margins { top: 10 } }
  layout = paginate(Sheet { rows: tens(2), columns: tens(4) }, setup)
  expect layout.pages_down() == 2 and layout.pages_across() == 1
  expect layout.row_strips[0].titles_offset == 10
}

// Upright, a page has room for four rows of three columns.
const either_way = Setup { paper: Paper { width: 30, height: 40 }, turning: :either }

// A team's name runs down beside this many of the six rows.
fn rota(team: Int) -> Sheet {
  Sheet { rows: tens(6), columns: tens(4), merges: [block(0, team, 0, 1)] }
}

test "a whole merged cell is worth the extra pages of turning the paper" {
  layout = each(paginate(rota(4), either_way), fit(rota(4), either_way, Limit { pages: 4 }))
  expect layout.orientation == :upright and layout.scale == 100 and layout.splits.is_empty()
  expect bodies(layout.row_strips) == [(0, 4), (4, 6)]
  expect bodies(layout.column_strips) == [(0, 3), (3, 4)]
}

test "a larger scale comes before a whole cell, and a way that misses the limit isn't chosen" {
  layout = fit(rota(4), either_way, Limit { pages: 2 })
  expect layout.orientation == :sideways and layout.scale == 100
  expect bodies(layout.row_strips) == [(0, 3), (3, 6)]
  expect layout.splits == [Split { merge: 0, reason: :too_large }]
}

test "a way that has to give up pages is chosen if it splits fewer cells" {
  sheet = Sheet { rows: tens(6), columns: tens(6), merges: [block(1, 6, 2, 5), block(1, 5, 0, 1)] }
  layout = fit(sheet, either_way, Limit { pages: 6 })
  expect layout.orientation == :upright and layout.scale == 100
  expect bodies(layout.row_strips) == [(0, 1), (1, 5), (5, 6)]
  expect bodies(layout.column_strips) == [(0, 3), (3, 6)]
  expect layout.splits == [Split { merge: 0, reason: :too_large }]
}

test "a cell that's split both ways leaves the choice to the pages" {
  layout = paginate(rota(5), either_way)
  expect layout.orientation == :sideways and layout.page_count() == 2
  expect bodies(layout.row_strips) == [(0, 3), (3, 6)]
}

test "a way that needn't give up pages comes before one with fewer pages that must" {
  sheet = Sheet { rows: tens(8), columns: tens(12), merges: [block(3, 5, 0, 12)] }
  limit = Limit { pages: 9 }
  upright = Setup { ..either_way, turning: :upright }
  expect paginate(sheet, upright).page_count() == 12
  expect fit(sheet, upright, limit, [100]).page_count() == 8

  layout = fit(sheet, either_way, limit)
  expect layout.orientation == :sideways and layout.scale == 100 and layout.page_count() == 9
}

test "a cell that can't be seen doesn't turn the paper" {
  sheet = Sheet { ..rota(4), columns: Axis { sizes: [0, 10, 10, 10, 10] } }
  expect paginate(sheet, either_way).orientation == :sideways
}

test "two ways that both give up pages are compared by the pages that they're left with" {
  // Upright, the rows can take from 6 to 8 pages, and the columns take 3. Sideways, the rows can
  // take from 5 to 8, and the columns take 4.
  merges = List.filled_by(8, banner => block(banner * 3, banner * 3 + 3, 0, 13))
  sheet = Sheet { rows: tens(24), columns: tens(13), merges }
  layout = fit(sheet, Setup { ..on_paper(50, 40), turning: :either }, Limit { pages: 21 })
  expect layout.orientation == :sideways and layout.scale == 100 and layout.page_count() == 20
}
