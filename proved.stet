// What follows for a user from the claims of `paginate` and `fit`. This file is only here for its
// proofs. Where a law takes a layout and speaks of merged cells, give it `sheet.visible()`, as
// those claims do.

part laws/terms
part laws/pages, laws/lemmas/pages
part laws/titles, laws/lemmas/titles
part laws/breaks, laws/lemmas/breaks
part laws/waste, laws/lemmas/waste
part laws/merges, laws/lemmas/merges
part laws/scale
part laws/unseen, laws/lemmas/unseen
part laws/lemmas/lines

import ./widesheets { Axis, Cells, Layout, Limit, Margins, Orientation, Paper, PaperLength }
import ./widesheets { Percent, Setup, Sheet }
import ./widesheets {
  Span, Strip, stretches, columns_of, fit, harmless_cuts_miss, is_whole, misses,
}
import ./widesheets {
  are_in_order, hidden_lines_have_no_length, is_uncut, paginate, rows_of,
  same_print_is_cut_the_same, same_print_is_measured_the_same, saves_paper, tiles, times_cut,
  uncut_lines_fit,
}

// Given the choice, `paginate` turns the paper to a way that splits the fewest merged cells, then
// to one that takes the fewest pages, and then upright. The law for `fit` is in fit_proof.stet.
pub proof fn turning_splits_fewest_cells(
  sheet: Sheet,
  setup: Setup,
  scale: Percent,
  orientation: Orientation,
) {
  require setup.turning.allows(orientation)

  claim if paginate(sheet, setup.only(orientation), scale) returns other
      and paginate(sheet, setup, scale) returns chosen {
    chosen.splits.size <= other.splits.size
      and if chosen.splits.size == other.splits.size { saves_paper(chosen, other) }
  }
}

// This is rule 10. By the laws in minimum_proof.stet, it holds of the layouts that
// `paginate` or `fit` gives a sheet with its minimums and without them.
pub proof fn minimums_move_only_their_last_cuts(
  layout: Layout,
  usual: Layout,
  sheet: Sheet,
  setup: Setup,
) {
  require usual.prints(sheet.without_minimums(), setup)
  require layout.has_minimums(usual, sheet, setup.margins)

  claim layout.scale == usual.scale and layout.orientation == usual.orientation
  claim moves_only_the_last_cut(
    sheet.rows,
    stretches(layout.row_strips),
    stretches(usual.row_strips),
  )
  claim moves_only_the_last_cut(
    sheet.columns,
    stretches(layout.column_strips),
    stretches(usual.column_strips),
  )
}

// There are as many pages as usual. Only the last may begin earlier, and only if there's a minimum.
pub spec fn moves_only_the_last_cut(axis: Axis, spans: [Span], usual: [Span]) -> Bool {
  spans.size == usual.size and every i in 1..spans.size {
    spans[i].start == usual[i].start
      or (axis.last_page_minimum > 0 and i == spans.size - 1 and spans[i].start < usual[i].start)
  }
}
