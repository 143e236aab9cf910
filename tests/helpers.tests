import widesheets { Axis, Cells, Layout, Length, Paper, Setup, Sheet, Span, Strip, paginate }

// Lines that are each 10 units long.
pub fn tens(count: Size, titles: Int = 0, breaks: List<Int> = []) -> Axis {
  Axis { sizes: List.filled(count, Length(10)), titles, breaks }
}

pub fn cropped(take axis: Axis, start: Int, end: Int) -> Axis {
  Axis { ..axis, area: Span { start, end } }
}

pub fn hiding(take axis: Axis, lines: [Int]) -> Axis {
  for line in lines { axis.sizes[line] = 0 }
  axis
}

pub fn at_least(take axis: Axis, minimum: Int) -> Axis {
  Axis { ..axis, last_page_minimum: minimum }
}

pub fn on_paper(width: Length, height: Length) -> Setup { Setup { paper: Paper { width, height } } }

// Cuts a table on paper that has room for four visible rows, and for four visible columns.
pub fn cut(rows: Axis, merges: List<Cells> = [], columns: Axis = tens(2)) -> Layout {
  paginate(Sheet { rows, columns, merges }, on_paper(40, 40))
}

// The same, and checks that the table is cut alike with its rows and columns swapped.
pub fn cut_both_ways(rows: Axis, merges: List<Cells> = [], columns: Axis = tens(2)) -> Layout {
  layout = cut(rows, merges, columns)
  swapped =
    cut(columns, merges.map(cells => Cells { rows: cells.columns, columns: cells.rows }), rows)
  expect layout.row_strips == swapped.column_strips and layout.splits == swapped.splits
  layout
}

pub fn bodies(strips: [Strip]) -> List<(Int, Int)> {
  strips.map(strip => (strip.body.start, strip.body.end))
}

// Lines that are each 10 units long, of which those from `start` up to `end` are the titles.
pub fn headed(count: Size, start: Int, end: Int, breaks: List<Int> = []) -> Axis {
  Axis { ..tens(count, end - start, breaks), titles_start: start }
}

// The lines that each strip shows, in order, as in "[0 1 2] [2 3]".
pub fn shown(strips: [Strip]) -> Text {
  strips.map(strip => "[{lines_on(strip).map(line => "{line}").join(" ")}]").join(" ")
}

pub fn lines_on(strip: Strip) -> List<Int> {
  var lines = List<Int>()
  for run in [strip.heading?.lines else Span { start: 0, end: 0 }, strip.titles, strip.body] {
    for line in run.start..run.end { lines.push(line) }
  }

  lines
}

// The cells in the rows from `top` up to `bottom`, and the columns from `left` up to `right`.
pub fn block(top: Int, bottom: Int, left: Int, right: Int) -> Cells {
  Cells { rows: Span { start: top, end: bottom }, columns: Span { start: left, end: right } }
}
