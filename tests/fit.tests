import widesheets { Axis, Limit, Setup, Sheet, Split, SplitReason, Strip, fit, paginate, percents }
import ./helpers { block, bodies, on_paper, shown, tens }

// At its own size this takes four pages down and two across, on paper that's 100 by 100.
fn schedule() -> Sheet { Sheet { rows: tens(40), columns: tens(15) } }

fn fitted_scale(limit: Limit) -> Int { fit(schedule(), on_paper(100, 100), limit).scale }

test fitted_scale {
  Limit {}                     => 100
  Limit { pages: 1 }           => 25
  Limit { pages: 3 }           => 66
  Limit { across: 1 }          => 66
  Limit { down: 3 }            => 71
  Limit { across: 1, down: 2 } => 50
}

test "only permitted scales are used, whatever order they're in" {
  paper = on_paper(100, 100)
  expect fit(schedule(), paper, Limit { across: 1 }, [50, 75, 60, 25, 60]).scale == 60
  expect fit(schedule(), paper, Limit { across: 3 }, percents(10, 400)).scale == 200
  expect fit(schedule(), paper, Limit {}, percents(100, 10)) fails :no_scales
}

test "a range of percents has both of its ends" {
  expect percents(98, 100) == [98, 99, 100]
  expect percents(7, 7) == [7]
  expect percents(1, 0xffff).size == 0xffff
}

// One column, which fits on paper that's 1,000 wide at this scale and at no larger one.
fn fitting_at(scale: Int) -> Sheet {
  Sheet { rows: tens(1), columns: Axis { sizes: [100_000 / scale] } }
}

test "unless it's told otherwise, it uses every whole percent from 10 to 100" {
  paper = on_paper(1000, 1000)
  for scale in 10..=100 {
    expect fit(fitting_at(scale), paper, Limit {}).scale == scale
  }

  expect fit(fitting_at(101), paper, Limit {}).scale == 100
  expect fit(fitting_at(9), paper, Limit {}) fails :line_too_large(:columns, 0)
}

test "the smallest permitted scale is used if only it meets the limit" {
  paper = on_paper(100, 100)
  expect fit(schedule(), paper, Limit { pages: 1 }, percents(25, 100)).scale == 25
  expect fit(schedule(), paper, Limit { pages: 1 }, percents(26, 100)) fails :limit_not_met
}

test "a larger scale can meet a limit that a smaller one misses" {
  sheet = Sheet { rows: tens(18), columns: tens(1), merges: [block(4, 15, 0, 1)] }
  paper = on_paper(100, 100)
  expect paginate(sheet, paper, scale: 90).page_count() == 3
  expect fit(sheet, paper, Limit { pages: 2 }, percents(80, 120)).scale == 111
}

test "a looser limit can allow a scale at which merged cells are too large" {
  sheet = Sheet {
    rows: tens(10),
    columns: tens(2),
    merges: [block(0, 5, 0, 1), block(5, 10, 0, 1)],
  }

  tight = fit(sheet, on_paper(40, 49), Limit { pages: 2 })
  expect tight.scale == 98 and tight.splits.is_empty()

  loose = fit(sheet, on_paper(40, 49), Limit { pages: 3 })
  expect loose.scale == 100 and shown(loose.row_strips) == "[0 1 2 3] [4 5 6 7] [8 9]"
  expect loose.splits == List.filled_by(2, merge => Split { merge, reason: :too_large })
}

test "a table isn't shrunk to save an interlocked cell" {
  sheet = Sheet { rows: tens(6), columns: tens(2), merges: [block(0, 4, 0, 1), block(2, 6, 1, 2)] }
  layout = fit(sheet, on_paper(40, 40), Limit { across: 1 })
  expect layout.scale == 100 and layout.splits == [Split { merge: 1, reason: :interlocked }]
  expect paginate(sheet, on_paper(40, 40), scale: 66).splits.is_empty()
}

test "with no limit, it shrinks a table until its widest column fits" {
  sheet = Sheet { rows: tens(1), columns: Axis { sizes: [10, 125] } }
  expect fit(sheet, on_paper(100, 100), Limit {}).scale == 80
  expect fit(sheet, on_paper(100, 100), Limit {}, [90, 100]) fails :line_too_large(:columns, 1)
}

test "the paper is turned to the way that allows the larger scale" {
  setup = Setup { ..on_paper(100, 150), turning: :either }
  wide = fit(schedule(), setup, Limit { across: 1 })
  expect wide.orientation == :sideways and wide.scale == 100
  single = fit(schedule(), setup, Limit { pages: 1 })
  expect single.orientation == :upright and single.scale == 37
}

test "the way with more pages is used if only it meets the limit" {
  narrow = Sheet { rows: tens(45), columns: tens(11) }
  setup = Setup { ..on_paper(100, 150), turning: :either }
  expect fit(narrow, setup, Limit { down: 3 }).page_count() == 6
  expect paginate(narrow, setup).page_count() == 5
}

// On paper that's 40 by 40, the columns have to be cut through the first merged cell. It's in rows
// 3 and 4, so it's also in the way of the only cut that puts the rows on two pages.
fn split_anyway(reason: SplitReason) -> Sheet {
  (columns, merges) = match reason {
    :too_large => (tens(6), [block(3, 5, 0, 6)].list())
    :manual_break => (tens(6, breaks: [4]), [block(3, 5, 3, 5)].list())
    :interlocked => (tens(6), [block(3, 5, 3, 6), block(0, 1, 0, 4), block(1, 2, 0, 4)].list())
  }

  Sheet { rows: tens(8), columns, merges }
}

test "a merged cell that's split anyway doesn't make the scale smaller" {
  reason = each(SplitReason.all)
  layout = fit(split_anyway(reason), on_paper(40, 40), Limit { pages: 4 })
  expect layout.scale == 100 and bodies(layout.row_strips) == [(0, 4), (4, 8)]
  expect layout.splits.map(split => (split.merge, split.reason)) == [(0, reason)]
}

test "a merged cell that's split anyway doesn't get a table refused" {
  sheet = split_anyway(each(SplitReason.all))
  expect fit(sheet, on_paper(40, 40), Limit { down: 2 }, percents(90, 100)).scale == 100
}

// Two cells that are too large for paper that's 40 by 40. Each costs a page in its short direction.
fn crossed_banners() -> Sheet {
  Sheet { rows: tens(8), columns: tens(8), merges: [block(3, 5, 0, 8), block(0, 8, 3, 5)] }
}

fn pages_down_and_across(limit: Limit) -> (Int, Int) {
  layout = fit(crossed_banners(), on_paper(40, 40), limit, [100])
  (layout.pages_down(), layout.pages_across())
}

// Only a direction that has to give up its extra page does.
test pages_down_and_across {
  Limit {}            => (3, 3)
  Limit { down: 2 }   => (2, 3)
  Limit { across: 2 } => (3, 2)
  Limit { pages: 6 }  => (3, 2)
  Limit { pages: 5 }  => (2, 2)
}

test "a cell that's split anyway isn't cut again if turning the paper meets the limit" {
  sheet = Sheet { rows: tens(8), columns: tens(6), merges: [block(3, 5, 0, 6)] }
  layout = fit(sheet, Setup { ..on_paper(50, 40), turning: :either }, Limit { pages: 4 })
  expect layout.orientation == :sideways and bodies(layout.row_strips) == [(0, 5), (5, 8)]
}

test "a cell that can be whole isn't split to meet a limit" {
  sheet = Sheet { rows: tens(8), columns: tens(6), merges: [block(3, 5, 0, 1), block(0, 1, 0, 6)] }
  layout = fit(sheet, on_paper(40, 40), Limit { down: 2 })
  expect layout.scale == 80 and layout.splits.map(split => split.merge) == [1]
}

// Every three rows are merged across the whole width, which is too wide for paper that's 40 by 40.
fn banners(count: Size, width: Size) -> Sheet {
  merges = List.filled_by(count, banner => block(banner * 3, banner * 3 + 3, 0, width))
  Sheet { rows: tens(count * 3), columns: tens(width), merges }
}

fn starts(strips: [Strip]) -> List<Int> { strips.map(strip => strip.body.start) }

fn multiples(step: Int, count: Size) -> List<Int> { List.filled_by(count, i => i * step) }

test "a direction gives up no more pages than it needs to" {
  (down, rows) = each(
    (40, multiples(3, 40)),
    (39, multiples(4, 3) + multiples(3, 40)[4..]),
    (30, multiples(4, 30)),
  )
  layout = fit(banners(40, 6), on_paper(40, 40), Limit { down })
  expect layout.scale == 100 and starts(layout.row_strips) == rows
}

test "banners under a title give up just one page, and are split the same either way" {
  merges = List.filled_by(6, banner => block(1 + banner * 2, 3 + banner * 2, 0, 6))
  sheet = Sheet { rows: tens(13, titles: 1), columns: tens(6), merges }
  usual = paginate(sheet, on_paper(40, 40))
  expect shown(usual.row_strips) == "[0 1 2] [0 3 4] [0 5 6] [0 7 8] [0 9 10] [0 11 12]"
  expect usual.splits == List.filled_by(6, merge => Split { merge, reason: :too_large })

  fitted = fit(sheet, on_paper(40, 40), Limit { down: 5 })
  expect fitted.scale == 100 and fitted.splits == usual.splits
  expect shown(fitted.row_strips) == "[0 1 2 3] [0 4 5 6] [0 7 8] [0 9 10] [0 11 12]"
}

test "across gives pages up first, or else down, or else the rows are chosen and then the columns" {
  var sheet = banners(8, 24)
  for left in multiples(3, 8) { sheet.merges.push(block(0, 24, left, left + 3)) }
  seven: List<Int> = [0, 4, 8, 12, 15, 18, 21]
  (limit, rows, columns) = each(
    (Limit { pages: 56 }, multiples(3, 8), seven),
    (Limit { pages: 56, down: 7 }, seven, multiples(3, 8)),
    (Limit { pages: 49, down: 7 }, multiples(4, 6), multiples(3, 8)),
    (Limit { pages: 42 }, seven, multiples(4, 6)),
    (Limit { down: 7, across: 7 }, seven, seven),
    (Limit { pages: 42, down: 6 }, multiples(4, 6), seven),
  )
  layout = fit(sheet, on_paper(40, 40), limit)
  expect layout.scale == 100
  expect starts(layout.row_strips) == rows and starts(layout.column_strips) == columns
}
