import widesheets { Axis, Direction, Limit, Problem, Sheet, fit, paginate }
import ./helpers { on_paper, tens }

// A table with these lines in one direction, and nothing wrong in the other.
fn sheet_with(direction: Direction, lines: Axis) -> Sheet {
  match direction {
    :rows => Sheet { rows: lines, columns: tens(1) }
    :columns => Sheet { rows: tens(1), columns: lines }
  }
}

test "a problem names the direction that it's in" {
  direction = each(Direction.all)
  paper = on_paper(25, 25)
  expect paginate(sheet_with(direction, tens(2, titles: 3)), paper) fails Problem.bad_titles(
    direction
  )
  expect paginate(sheet_with(direction, tens(2, breaks: [3])), paper) fails Problem.bad_break(
    direction,
    3,
  )
  expect paginate(sheet_with(direction, tens(4, titles: 3)), paper) fails Problem.titles_too_large(
    direction
  )
  expect paginate(sheet_with(direction, tens(4, titles: 2)), paper) fails Problem.line_too_large(
    direction,
    2,
  )
}

test "fit reports what's wrong at the smallest permitted scale" {
  sheet = sheet_with(:columns, Axis { sizes: [150, 300] })
  paper = on_paper(100, 100)
  expect fit(sheet, paper, Limit { pages: 1 }, [100, 50]) fails :line_too_large(:columns, 1)
  expect fit(sheet, paper, Limit { pages: 1 }, [100, 30, 50]) fails :limit_not_met
}
