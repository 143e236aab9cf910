// What's refused, and which problem is reported.

import widesheets { Axis, Direction, Limit, Margins, Problem, Setup, Sheet, fit, paginate }
import ./helpers { block, cropped, cut, headed, hiding, on_paper, shown, tens }

test "the titles and the area have to be inside the table" {
  most = Int.max_value()
  (titles_start, titles) = each((7, 2), (-1, 2), (9, 0), (3, -1), (most, 2), (2, most))
  expect cut(Axis { ..tens(8, titles), titles_start }) fails :bad_titles(:rows)
  expect cut(cropped(headed(8, 3, 5), 3, 3)) fails :bad_area(:rows)
  expect cut(cropped(headed(8, 3, 5), 0, 9)) fails :bad_area(:rows)
}

test "an area has to be inside the table, and have a line" {
  (start, end) = each((3, 3), (0, 9), (-1, 2), (5, 4), (Int.min_value(), Int.max_value()))
  bad = cropped(tens(8), start, end)
  expect paginate(Sheet { rows: bad, columns: tens(2) }, on_paper(40, 40)) fails :bad_area(:rows)
  expect fit(Sheet { rows: tens(2), columns: bad }, on_paper(40, 40), Limit {}) fails :bad_area(
    :columns
  )
  expect "{Problem.bad_area(:rows)}" == "the area of rows is empty or reaches outside the table"
}

test "a break between two titles is refused, whatever the area" {
  (start, end) = each((0, 6), (0, 1), (0, 3), (4, 6))
  expect cut(cropped(headed(6, 1, 3, [2]), start, end)) fails :bad_break(:rows, 2)
}

test "a merged cell has to be inside the table, and have a cell" {
  bad = each(block(-1, 1, 0, 1), block(0, 5, 0, 1), block(0, 1, 5, 7), block(2, 2, 0, 1))
  expect cut(tens(4), [block(0, 4, 0, 6), bad], columns: tens(6)) fails :bad_merge(1)
}

test "a merged cell is checked as it's given, even if it's hidden" {
  merges = [block(0, 2, 1, 2), block(2, 4, 1, 2)]
  expect cut(tens(3), merges, columns: hiding(tens(2), [1])) fails :bad_merge(1)
}

test "breaks and merged cells are checked as they're given, whatever the area" {
  paper = on_paper(40, 40)
  line = each(-1, 1, 10)
  rows = cropped(tens(9, titles: 2, breaks: [line]), 3, 6)
  expect paginate(Sheet { rows, columns: tens(2) }, paper) fails Problem.bad_break(:rows, line)

  merges = [block(0, 2, 0, 1), block(7, 10, 0, 1)]
  expect paginate(
    Sheet { rows: cropped(tens(9), 3, 6), columns: tens(2), merges },
    paper,
  ) fails :bad_merge(1)
}

test "what can't fit is refused, and not clipped" {
  sheet = Sheet { rows: tens(3, titles: 2), columns: Axis { sizes: [10, 50] } }
  expect paginate(sheet, on_paper(49, 30)) fails :line_too_large(:columns, 1)
  expect paginate(sheet, on_paper(50, 29)) fails :line_too_large(:rows, 2)
  expect paginate(sheet, on_paper(50, 19)) fails :titles_too_large(:rows)
  expect paginate(sheet, Setup {
    ..on_paper(99, 30),
    margins: Margins.all(16),
  }) fails :margins_too_large
}

test "a heading line has to fit a page by itself, and any other with the titles" {
  var rows = headed(5, 1, 2)
  rows.sizes[0] = 40
  expect shown(cut(rows).row_strips) == "[0] [1 2 3 4]"
  rows.sizes[3] = 40
  expect cut(rows) fails :line_too_large(:rows, 3)
  rows.sizes[0] = 41
  expect cut(rows) fails :line_too_large(:rows, 0)
}

test "a line that isn't printed is never too large" {
  rows = Axis { sizes: [10, 100, 10, 10, 100], titles: 1 }
  paper = on_paper(40, 40)
  expect fit(Sheet { rows: cropped(rows, 2, 4), columns: tens(2) }, paper, Limit {}).scale == 100
  expect paginate(
    Sheet { rows: cropped(rows, 2, 5), columns: tens(2) },
    paper,
  ) fails :line_too_large(:rows, 4)
}

test "manual breaks aren't given up to meet a limit" {
  sheet = Sheet { rows: tens(3, breaks: [1, 2]), columns: tens(1) }
  expect fit(sheet, on_paper(100, 100), Limit { pages: each(-1, 0, 2) }) fails :limit_not_met
}

// A table with these lines in one direction, and nothing wrong in the other.
fn sheet_with(direction: Direction, lines: Axis) -> Sheet {
  match direction {
    :rows => Sheet { rows: lines, columns: tens(1) }
    :columns => Sheet { rows: tens(1), columns: lines }
  }
}

test "a problem names the direction that it's in" {
  direction = each(Direction.all)
  paper = on_paper(25, 25)
  expect paginate(sheet_with(direction, tens(2, titles: 3)), paper) fails Problem.bad_titles(
    direction
  )
  expect paginate(sheet_with(direction, tens(2, breaks: [3])), paper) fails Problem.bad_break(
    direction,
    3,
  )
  expect paginate(sheet_with(direction, tens(4, titles: 3)), paper) fails Problem.titles_too_large(
    direction
  )
  expect paginate(sheet_with(direction, tens(4, titles: 2)), paper) fails Problem.line_too_large(
    direction,
    2,
  )
}

test "fit reports what's wrong at the smallest permitted scale" {
  sheet = sheet_with(:columns, Axis { sizes: [150, 300] })
  paper = on_paper(100, 100)
  expect fit(sheet, paper, Limit { pages: 1 }, [100, 50]) fails :line_too_large(:columns, 1)
  expect fit(sheet, paper, Limit { pages: 1 }, [100, 30, 50]) fails :limit_not_met
}

test "the rows are checked first, then the columns, the merged cells and the scales" {
  (paper, limit) = (on_paper(40, 40), Limit { pages: 1 })
  var sheet = Sheet {
    rows: tens(3, breaks: [4]),
    columns: tens(2, titles: 3),
    merges: [block(0, 9, 0, 1)],
  }

  expect fit(sheet, paper, limit, []) fails :bad_break(:rows, 4)
  sheet.rows.breaks = []
  expect fit(sheet, paper, limit, []) fails :bad_titles(:columns)
  sheet.columns.titles = 0
  expect fit(sheet, paper, limit, []) fails :bad_merge(0)
  sheet.merges = []
  expect fit(sheet, paper, limit, []) fails :no_scales
}

test "a problem says which line it's about" {
  expect "{Problem.line_too_large(:columns, 4)}" == "column 4 doesn't fit on a page"
  expect "{Problem.line_too_large(:rows, 0)}" == "row 0 doesn't fit on a page"
  expect "{Problem.titles_too_large(:rows)}" == "the title rows don't fit on a page"
}
