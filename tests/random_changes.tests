// Cuts each random table twice, with a change that should make no difference or just a small one.

import random
import widesheets { Axis, Cells, Length, Limit, Paper, Setup, Sheet, Span, SplitReason, Strip, fit }
import ./helpers { at_least, lines_on }
import ./model/answers { answer_of }
import ./model/deleting { after_deleting, new_number, new_span }
import ./model/lines { is_printed, trimmed }
import ./tables {
  any_setup, any_span, crowded_sheet, filtered_report, filtered_sheet, long_sheet, report_sheet,
  tables_for_each_seed, with_options,
}

test "the order of the merged cells makes no difference to the cuts" (seed: u64) {
  var rng = random.new(seed)
  for _ in 0..tables_for_each_seed {
    sheet = crowded_sheet(edit rng)
    setup = any_setup(edit rng)
    forward = fit(sheet, setup, Limit {})
    backward = fit(Sheet { ..sheet, merges: sheet.merges.reversed() }, setup, Limit {})
    expect forward.pages() == backward.pages()
  }
}

test "trimming what's hidden off any of the merged cells changes no page" (seed: u64) {
  var rng = random.new(seed)
  for _ in 0..tables_for_each_seed {
    sheet = filtered_sheet(edit rng)
    var merges = List<Cells>()
    for given in sheet.merges {
      if rng.below(4) == 0 {
        merges.push(given)
      } else if trimmed(sheet, given) is some(cells) {
        merges.push(cells)
      }
    }

    setup = any_setup(edit rng)
    limit = Limit { pages: 9 + rng.below(4), down: 3 }
    first = fit(sheet, setup, limit)
    second = fit(Sheet { ..sheet, merges }, setup, limit)
    expect first.scale == second.scale and first.orientation == second.orientation
    expect first.pages() == second.pages() and first.splits.size == second.splits.size
  }
}

// Gives the lines that aren't printed other sizes, and adds breaks before some of them.
fn disturbed(edit rng: random.Rng, axis: Axis) -> Axis {
  var other = copy axis
  for line in 0..axis.sizes.size {
    if is_printed(axis, line) { continue }
    other.sizes[line] = Length(rng.below(3) * 50)
    is_between_titles = axis.titles_start < line < axis.titles_start + axis.titles
    if not is_between_titles and rng.below(2) == 0 { other.breaks.push(line) }
  }

  other
}

test "what isn't printed changes no cut, scale or orientation" (seed: u64) {
  var rng = random.new(seed)
  for _ in 0..tables_for_each_seed {
    sheet = report_sheet(edit rng)
    rows = disturbed(edit rng, sheet.rows)
    var other = Sheet { ..sheet, rows, columns: disturbed(edit rng, sheet.columns) }
    for row in 0..rows.sizes.size {
      if is_printed(rows, row) or sheet.columns.sizes.is_empty() { continue }
      other.merges.push(Cells {
        rows: Span { start: row, end: row + 1 },
        columns: any_span(edit rng, sheet.columns.sizes.size),
      })
    }

    setup = any_setup(edit rng)
    limit = Limit { pages: 9 + rng.below(4), down: 3 }
    expect answer_of(fit(sheet, setup, limit)) == answer_of(fit(other, setup, limit))
  }
}

test "a minimum for the rows of a long table changes nothing but their last cut" (seed: u64) {
  var rng = random.new(seed)
  for _ in 0..tables_for_each_seed / 4 {
    long = long_sheet(edit rng)
    sheet = with_options(edit rng, long)
    asking = Sheet { ..sheet, rows: at_least(sheet.rows, 2 + rng.below(4)) }
    setup = any_setup(edit rng)
    limit = Limit { down: 10 + rng.below(20) }
    usual = fit(sheet, setup, limit)
    layout = fit(asking, setup, limit)
    expect layout.scale == usual.scale and layout.orientation == usual.orientation
    expect layout.column_strips == usual.column_strips and layout.splits == usual.splits
    expect layout.pages_down() == usual.pages_down()

    earlier = max(usual.pages_down() - 2, 0)
    expect layout.row_strips[..earlier] == usual.row_strips[..earlier]
  }
}

// The visible lines of each strip, by the numbers that they have after deleting.
fn lines_seen(axis: Axis, strips: [Strip]) -> List<List<Int>> {
  strips.map(
    strip => lines_on(strip)
      .filter(line => axis.sizes[line] > 0)
      .map(line => new_number(axis, line))
  )
}

data Seen {
  scale: Int,
  paper: Paper,
  rows: List<List<Int>>,
  columns: List<List<Int>>,
  splits: List<(Span, Span, SplitReason)>,
}

fn seen_when_fitted(sheet: Sheet, setup: Setup, limit: Limit) -> Seen? {
  layout = fit(sheet, setup, limit, [40, 70, 100]) catch _ { return none }
  Seen {
    scale: layout.scale,
    paper: layout.paper,
    rows: lines_seen(sheet.rows, layout.row_strips),
    columns: lines_seen(sheet.columns, layout.column_strips),
    splits: layout.splits.map(split => {
      cells = sheet.merges[split.merge]
      (new_span(sheet.rows, cells.rows), new_span(sheet.columns, cells.columns), split.reason)
    }),
  }
}

test "hiding body lines puts the same things on paper as deleting them" (seed: u64) {
  var rng = random.new(seed)
  for _ in 0..tables_for_each_seed {
    sheet = filtered_report(edit rng)
    shorter = after_deleting(sheet) else continue
    setup = any_setup(edit rng)
    one_fewer = fit(sheet, setup, Limit {}).page_count() - 1
    for limit in [Limit {}, Limit { pages: one_fewer }] {
      expect seen_when_fitted(sheet, setup, limit) == seen_when_fitted(shorter, setup, limit)
    }
  }
}
