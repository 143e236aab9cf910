// The cuts that `fit` chooses when it gives up pages. The lemmas are in fit_proof.stet.

part of widesheets

// Rule 13, for the cuts as they are before any minimum moves the last one. The lines to spare are
// those that `lines_to_spare` lists, with the cells kept that the usual layout has whole.
pub proof fn no_better_cuts_meet_the_limit(
  sheet: Sheet,
  setup: Setup,
  limit: Limit,
  permitted: List<Percent>,
) {
  require sheet == sheet.without_minimums()

  claim if fit(sheet, setup, limit, permitted) returns layout
      and measure(sheet) returns (measured, _)
      and measured.arrange(setup.format(layout.orientation, layout.scale)) returns usual
      and not usual.meets(limit)
      and measured.cells_not_in(usual.splits) returns whole
      and measured.lines_to_spare(setup.format(layout.orientation, layout.scale), whole) returns (
        rows,
        columns,
      ) {
    layout.has_best_cuts(measured.sheet(), setup.margins, limit, rows, columns)
  }

  fit_fills_what_it_chose(sheet, setup, limit, permitted)
  if fit(sheet, setup, limit, permitted) returns layout
      and measure(sheet) returns (measured, _)
      and measured.fit(setup, limit, permitted) returns chosen {
    prove layout.is_cut_like(chosen)
    best_way_has_best_cuts(measured, setup, limit, chosen, layout)
  }
}

// In each direction, no cuts that are preferred to the layout's meet the limit, given its cuts in
// the other direction.
spec fn Layout.has_best_cuts(
  self,
  sheet: Sheet,
  margins: Margins,
  limit: Limit,
  rows: LinesToSpare,
  columns: LinesToSpare,
) -> Bool {
  opaque
  (every other: List<Span> {
    if rows.allows(sheet.rows, @down_room(margins), other)
        and limit.is_met(other.size, @column_strips.size) {
      not rows.prefers(other, stretches(@row_strips))
    }
  })
    and every other: List<Span> {
      if columns.allows(sheet.columns, @across_room(margins), other)
          and limit.is_met(@row_strips.size, other.size) {
        not columns.prefers(other, stretches(@column_strips))
      }
    }
}
