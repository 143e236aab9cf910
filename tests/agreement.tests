// Compares the package's answers with the model's. It tries every way to cut a small table, and
// makes a plain search on a long one.

import random
import widesheets { Cells, Limit, Paper, Percent, Setup, Sheet, fit, paginate, percents }
import ./helpers { on_paper, tens }
import ./model/answers { answer_of, best_answer }
import ./model/lines { columns_in, cuts_of, is_whole, rows_in }
import ./model/sides { Sides }
import ./tables {
  any_count, any_limit, any_scale, any_setup, any_sheet, any_span, banner_sheet, crowded_sheet,
  filtered_sheet, long_sheet, report_sheet, sheet_with_minimums, striped_sheet,
  tables_for_each_seed, three_scales, with_options,
}

const limits_for_each_table = 10

fn expect_paginate_agrees(sheet: Sheet, setup: Setup, scale: Percent) {
  answer = answer_of(paginate(sheet, setup, scale)) catch _ { none }
  expect answer == best_answer(sheet, setup, Limit {}, [scale])
}

fn expect_fit_agrees(sheet: Sheet, setup: Setup, limit: Limit, scales: List<Percent>) {
  answer = answer_of(fit(sheet, setup, limit, scales)) catch _ { none }
  expect answer == best_answer(sheet, setup, limit, scales)
}

test "paginate agrees with the model" (seed: u64) {
  var rng = random.new(seed)
  for _ in 0..tables_for_each_seed {
    expect_paginate_agrees(any_sheet(edit rng), any_setup(edit rng), any_scale(edit rng))
  }
}

test "paginate agrees with the model when merged cells interlock" (seed: u64) {
  var rng = random.new(seed)
  for _ in 0..tables_for_each_seed / 4 {
    expect_paginate_agrees(crowded_sheet(edit rng), any_setup(edit rng), 100)
  }
}

test "paginate agrees with the model when there's a heading or an area" (seed: u64) {
  var rng = random.new(seed)
  for _ in 0..tables_for_each_seed / 2 {
    expect_paginate_agrees(report_sheet(edit rng), any_setup(edit rng), any_scale(edit rng))
  }
}

test "paginate agrees with the model when the last pages have minimums" (seed: u64) {
  var rng = random.new(seed)
  for _ in 0..tables_for_each_seed / 2 {
    expect_paginate_agrees(sheet_with_minimums(edit rng), any_setup(edit rng), any_scale(edit rng))
  }
}

test "fit agrees with the model" (seed: u64) {
  var rng = random.new(seed)
  for _ in 0..tables_for_each_seed / 4 {
    sheet = any_sheet(edit rng)
    setup = any_setup(edit rng)
    limit = Limit {
      pages: any_count(edit rng, 8),
      across: any_count(edit rng, 3),
      down: any_count(edit rng, 3),
    }

    scales = List.filled_by(5, _ => Percent(30 + rng.below(120)))
    expect_fit_agrees(sheet, setup, limit, scales)
  }
}

test "fit agrees with the model when many lines are hidden" (seed: u64) {
  var rng = random.new(seed)
  for _ in 0..tables_for_each_seed / 4 {
    sheet = filtered_sheet(edit rng)
    setup = any_setup(edit rng)
    limit = Limit { pages: any_count(edit rng, 8) }
    expect_fit_agrees(sheet, setup, limit, [70, 100])
  }
}

test "fit agrees with the model when there's a heading or an area" (seed: u64) {
  var rng = random.new(seed)
  for _ in 0..tables_for_each_seed / 4 {
    sheet = report_sheet(edit rng)
    expect_fit_agrees(sheet, any_setup(edit rng), any_limit(edit rng), three_scales(edit rng))
  }
}

test "fit agrees with the model when the last pages have minimums" (seed: u64) {
  var rng = random.new(seed)
  for _ in 0..tables_for_each_seed / 4 {
    sheet = sheet_with_minimums(edit rng)
    expect_fit_agrees(sheet, any_setup(edit rng), any_limit(edit rng), three_scales(edit rng))
  }
}

test "fit agrees with the model when paginate just misses the limit" (seed: u64) {
  var rng = random.new(seed)
  for _ in 0..tables_for_each_seed / 4 {
    sheet = if rng.below(4) == 0 { crowded_sheet(edit rng) } else { banner_sheet(edit rng) }
    setup = Setup { ..any_setup(edit rng), paper: Paper { width: 14, height: 14 + rng.below(4) } }
    usual = fit(sheet, setup, Limit {})
    down = usual.pages_down() - 1
    across = usual.pages_across() - 1
    limits = [
      Limit { down },
      Limit { across },
      Limit { down, across },
      Limit { pages: usual.page_count() - 1 },
    ]
    limit = limits[rng.below(limits.size)]
    scales = [usual.scale, 70].list()
    expect_fit_agrees(sheet, setup, limit, scales)
  }
}

// A small table on paper that's far from square, so that the two ways often split different cells.
test "fit turns the paper as the model does, when one way just misses the limit" (seed: u64) {
  var rng = random.new(seed)
  for _ in 0..tables_for_each_seed / 4 {
    merges = List.filled_by(2 + rng.below(2), _ => Cells {
      rows: any_span(edit rng, 6),
      columns: any_span(edit rng, 6),
    })

    sheet = Sheet { rows: tens(6), columns: tens(6), merges }
    setup = Setup { paper: Paper { width: 30, height: 40 }, turning: :either }
    upright = fit(sheet, Setup { ..setup, turning: :upright }, Limit {})
    sideways = fit(sheet, Setup { ..setup, turning: :sideways }, Limit {})
    limit = Limit { pages: max(upright.page_count(), sideways.page_count()) - 1 }
    expect_fit_agrees(sheet, setup, limit, [100])
  }
}

// This looks only at which cells are whole, and knows nothing of how the cuts are chosen.
test "no cuts would keep another merged cell whole as well as those that are" (seed: u64) {
  var rng = random.new(seed)
  for _ in 0..tables_for_each_seed / 4 {
    sheet = crowded_sheet(edit rng)
    setup = any_setup(edit rng)
    layout = fit(sheet, setup, Limit {}, percents(10, 150))
    sides = Sides(sheet, setup, layout.orientation == :sideways, layout.scale)
    whole = sheet.merges.filter(
      cells => is_whole(cells, cuts_of(layout.row_strips), cuts_of(layout.column_strips))
    )
    expect whole.size + layout.splits.size == sheet.merges.size
    for split in layout.splits {
      expect not sides.can_be_whole(whole + [sheet.merges[split.merge]])
    }
  }
}

fn expect_best_cuts(edit rng: random.Rng, sheet: Sheet) {
  setup = any_setup(edit rng)
  layout = fit(sheet, setup, Limit {}, percents(10, 20 + rng.below(80)))
  sides = Sides(sheet, setup, layout.orientation == :sideways, layout.scale)
  row_cuts = cuts_of(layout.row_strips)
  column_cuts = cuts_of(layout.column_strips)
  whole = sides.whole_cells(row_cuts, column_cuts)
  expect sides.down.best_cuts_of_each_size(rows_in(whole), sizes: 1) == [row_cuts]
  expect sides.across.best_cuts_of_each_size(columns_in(whole), sizes: 1) == [column_cuts]
}

test "a long table has the best cuts that keep its whole cells whole" (seed: u64) {
  var rng = random.new(seed)
  sheet = long_sheet(edit rng)
  expect_best_cuts(edit rng, sheet)
}

test "a long table with a heading or an area has the best cuts that keep its whole cells whole" (
  seed: u64,
) {
  var rng = random.new(seed)
  sheet = long_sheet(edit rng)
  report = with_options(edit rng, sheet)
  expect_best_cuts(edit rng, report)
}

test "no better cuts meet the limit, given those of the other direction" (seed: u64) {
  var rng = random.new(seed)
  sheet = striped_sheet(edit rng)
  setup = on_paper(40, 40)
  usual = paginate(sheet, setup)
  sides = Sides(sheet, setup, false, 100)
  whole = sides.whole_cells(cuts_of(usual.row_strips), cuts_of(usual.column_strips))
  rows = sides.down.best_cuts_of_each_size(rows_in(whole))
  columns = sides.across.best_cuts_of_each_size(columns_in(whole))

  for _ in 0..limits_for_each_table {
    limit = Limit {
      pages: usual.page_count() - rng.below(usual.page_count() / 3 + 1),
      down: usual.pages_down() - rng.below(2) * rng.below(3),
      across: usual.pages_across() - rng.below(2) * rng.below(3),
    }

    fitted = answer_of(fit(sheet, setup, limit, [100])) catch :limit_not_met { none }
    expect answer_of(usual) is some(first) and fitted == first.within(limit, rows, columns)
    answer = fitted else continue
    expect answer.with_rows(limit, rows) == answer and answer.with_columns(limit, columns) == answer
  }
}
