import widesheets { Axis, Direction, Limit, Problem, Sheet, fit, paginate }
import ./helpers { block, on_paper, tens }

// A table with these lines in one direction, and nothing wrong in the other.
fn sheet_with(direction: Direction, lines: Axis) -> Sheet {
  match direction {
    :rows => Sheet { rows: lines, columns: tens(1) }
    :columns => Sheet { rows: tens(1), columns: lines }
  }
}

test "a problem names the direction that it's in" {
  direction = each(Direction.all)
  paper = on_paper(25, 25)
  expect paginate(sheet_with(direction, tens(2, titles: 3)), paper) fails Problem.bad_titles(
    direction
  )
  expect paginate(sheet_with(direction, tens(2, breaks: [3])), paper) fails Problem.bad_break(
    direction,
    3,
  )
  expect paginate(sheet_with(direction, tens(4, titles: 3)), paper) fails Problem.titles_too_large(
    direction
  )
  expect paginate(sheet_with(direction, tens(4, titles: 2)), paper) fails Problem.line_too_large(
    direction,
    2,
  )
}

test "fit reports what's wrong at the smallest permitted scale" {
  sheet = sheet_with(:columns, Axis { sizes: [150, 300] })
  paper = on_paper(100, 100)
  expect fit(sheet, paper, Limit { pages: 1 }, [100, 50]) fails :line_too_large(:columns, 1)
  expect fit(sheet, paper, Limit { pages: 1 }, [100, 30, 50]) fails :limit_not_met
}

test "the rows are checked first, then the columns, the merged cells and the scales" {
  (paper, limit) = (on_paper(40, 40), Limit { pages: 1 })
  var sheet = Sheet {
    rows: tens(3, breaks: [4]),
    columns: tens(2, titles: 3),
    merges: [block(0, 9, 0, 1)],
  }

  expect fit(sheet, paper, limit, []) fails :bad_break(:rows, 4)
  sheet.rows.breaks = []
  expect fit(sheet, paper, limit, []) fails :bad_titles(:columns)
  sheet.columns.titles = 0
  expect fit(sheet, paper, limit, []) fails :bad_merge(0)
  sheet.merges = []
  expect fit(sheet, paper, limit, []) fails :no_scales
}
