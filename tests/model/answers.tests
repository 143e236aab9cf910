// The answer that the model gives for a whole table.

import widesheets { Layout, Limit, Percent, Setup, Sheet, Split }
import ./lines { columns_in, counted, cuts_of, is_whole, rows_in, trimmed }
import ./sides { Sides }

pub data Answer {
  scale: Int,
  is_sideways: Bool,
  row_cuts: List<Int>,
  column_cuts: List<Int>,
  splits: List<Split>,
}

pub fn answer_of(layout: Layout) -> Answer? {
  Answer {
    scale: layout.scale,
    is_sideways: layout.orientation == :sideways,
    row_cuts: cuts_of(layout.row_strips),
    column_cuts: cuts_of(layout.column_strips),
    splits: layout.splits,
  }
}

fn Answer.page_count(self) -> Int { (@row_cuts.size + 1) * (@column_cuts.size + 1) }

fn Answer.meets(self, limit: Limit) -> Bool {
  @page_count() <= (limit.pages else Int.max_value())
    and @row_cuts.size < (limit.down else Int.max_value())
    and @column_cuts.size < (limit.across else Int.max_value())
}

// What `fit` should give, or none if it should fail. With one scale and no limit, so should
// `paginate`.
pub fn best_answer(sheet: Sheet, setup: Setup, limit: Limit, scales: [Percent]) -> Answer? {
  for scale in scales.sorted().reversed() {
    var usual = List<Answer>()
    if setup.turning != :sideways and usual_answer(sheet, setup, false, scale) is some(answer) {
      usual.push(answer)
    }

    if setup.turning != :upright and usual_answer(sheet, setup, true, scale) is some(answer) {
      usual.push(answer)
    }

    answers = usual.filter(answer => answer.meets(limit))
      + usual
        .filter(answer => not answer.meets(limit))
        .filter_map(answer => answer.squeezed(sheet, setup, limit))
    best = answers.min_by(answer => {
      gives_up_pages = not usual.has(answer)
      (answer.splits.size, gives_up_pages, answer.page_count(), answer.is_sideways)
    })

    if best is some(answer) { return answer.with_minimums(sheet, setup) }
  }

  none
}

// The answer on one paper at one scale, with no limit and no minimums.
fn usual_answer(sheet: Sheet, setup: Setup, is_sideways: Bool, scale: Int) -> Answer? {
  sides = Sides(sheet, setup, is_sideways, scale)

  // Each direction is cut by itself. Then every cell that can be whole as well is, in reading
  // order.
  draft_rows = try sides.down.ranked_cuts([]).first()
  draft_columns = try sides.across.ranked_cuts([]).first()
  var kept = sides.whole_cells(draft_rows, draft_columns)
  for cells in sides.merges {
    if not kept.has(cells) and sides.can_be_whole(kept + [cells]) { kept.push(cells) }
  }

  row_cuts = try sides.down.ranked_cuts(rows_in(kept)).first()
  column_cuts = try sides.across.ranked_cuts(columns_in(kept)).first()

  var splits = List<Split>()
  for merge, given in sheet.merges {
    cells = counted(sheet, trimmed(sheet, given) else continue)
    if not is_whole(cells, row_cuts, column_cuts) {
      splits.push(Split { merge, reason: sides.excuse(cells) else :interlocked })
    }
  }

  Answer { scale, is_sideways, row_cuts, column_cuts, splits }
}

// The same cells are split, on few enough pages.
fn Answer.squeezed(self, sheet: Sheet, setup: Setup, limit: Limit) -> Answer? {
  sides = Sides(sheet, setup, @is_sideways, @scale)
  whole = sides.whole_cells(@row_cuts, @column_cuts)
  @within(
    limit,
    sides.down.ranked_cuts(rows_in(whole)),
    sides.across.ranked_cuts(columns_in(whole)),
  )
}

// Across gives up pages, or else down, or else both. Then the rows are chosen as if the columns
// took their fewest, and the columns use what's left. The choices of cuts come with the best first.
pub fn Answer.within(self, limit: Limit, rows: [List<Int>], columns: [List<Int>]) -> Answer? {
  if @with_columns(limit, columns) is some(answer) { return answer }
  if @with_rows(limit, rows) is some(answer) { return answer }

  narrowest = Answer { ..self, column_cuts: try columns.min_by(cuts => cuts.size) }
  (try narrowest.with_rows(limit, rows)).with_columns(limit, columns)
}

// The same, with the first of these cuts between the rows that meets the limit.
pub fn Answer.with_rows(self, limit: Limit, choices: [List<Int>]) -> Answer? {
  answers = choices.map(row_cuts => Answer { ..self, row_cuts })
  try answers.first_where(answer => answer.meets(limit))
}

pub fn Answer.with_columns(self, limit: Limit, choices: [List<Int>]) -> Answer? {
  answers = choices.map(column_cuts => Answer { ..self, column_cuts })
  try answers.first_where(answer => answer.meets(limit))
}

fn Answer.with_minimums(self, sheet: Sheet, setup: Setup) -> Answer {
  sides = Sides(sheet, setup, @is_sideways, @scale)
  Answer {
    ..self,
    row_cuts: sides.down.with_minimum(@row_cuts),
    column_cuts: sides.across.with_minimum(@column_cuts),
  }
}
