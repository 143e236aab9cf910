import widesheets { Axis, Layout, Margins, Paper, Setup, Sheet, Turning, paginate }
import ./helpers { block, on_paper, tens }

// Upright, a page has room for four rows of two columns.
fn cut(sheet: Sheet, turning: Turning) -> Layout {
  paginate(sheet, Setup { ..on_paper(20, 40), turning })
}

test "the paper is turned as it's told to be, even if that takes more pages" {
  tall = Sheet { rows: tens(4), columns: tens(2) }
  sideways = cut(tall, :sideways)
  expect sideways.orientation == :sideways and sideways.page_count() == 2
  expect sideways.paper == Paper { width: 40, height: 20 }
  expect cut(Sheet { rows: tens(2), columns: tens(4) }, :upright).page_count() == 2
}

test "given the choice, it takes the way with fewer pages" {
  expect cut(Sheet { rows: tens(4), columns: tens(2) }, :either).orientation == :upright
  expect cut(Sheet { rows: tens(2), columns: tens(4) }, :either).orientation == :sideways
}

test "a tie goes to the way that splits fewer merged cells, and then to upright" {
  square = Sheet { rows: tens(4), columns: tens(4) }
  expect cut(square, :either).orientation == :upright
  expect cut(Sheet { ..square, merges: [block(0, 1, 0, 3)] }, :either).orientation == :sideways
}

test "if only one way works, that's the one" {
  long = Axis { sizes: [30] }
  expect cut(Sheet { rows: tens(9), columns: long }, :either).orientation == :sideways
  expect cut(Sheet { rows: long, columns: tens(9) }, :either).orientation == :upright
  expect cut(Sheet { rows: long, columns: long }, :either) fails :line_too_large(:columns, 0)
}

test "the margins stay with the table when the paper turns" {
  setup = Setup { ..on_paper(20, 40), turning: :sideways, margins: Margins { top: 10 } }
  layout = paginate(Sheet { rows: tens(2), columns: tens(4) }, setup)
  expect layout.pages_down() == 2 and layout.pages_across() == 1
  expect layout.row_strips[0].titles_offset == 10
}
