// What a minimum for the last page does. The lemmas are in minimum_proof.stet.

part of widesheets

// Rule 10. By the two laws below, this holds of the layouts that `paginate` or `fit` gives a sheet
// with its minimums and without them.
internal proof fn minimums_move_only_their_last_cuts(
  layout: Layout,
  usual: Layout,
  sheet: Sheet,
  setup: Setup,
) {
  require usual.prints(sheet.without_minimums(), setup)
  require layout.has_minimums(usual, sheet, setup.margins)

  claim layout.scale == usual.scale and layout.orientation == usual.orientation
  claim moves_only_the_last_cut(
    sheet.rows,
    stretches(layout.row_strips),
    stretches(usual.row_strips),
  )
  claim moves_only_the_last_cut(
    sheet.columns,
    stretches(layout.column_strips),
    stretches(usual.column_strips),
  )
}

// There are as many pages as usual. Only the last may begin earlier, and only if there's a minimum.
internal spec fn moves_only_the_last_cut(axis: Axis, spans: [Span], usual: [Span]) -> Bool {
  spans.size == usual.size and every i in 1..spans.size {
    spans[i].start == usual[i].start
      or (axis.last_page_minimum > 0 and i == spans.size - 1 and spans[i].start < usual[i].start)
  }
}

// This says exactly what the minimums do to the layout that a sheet would have without them.
pub proof fn minimums_fill_the_last_pages(sheet: Sheet, setup: Setup, scale: Percent) {
  spec plain = sheet.without_minimums()
  claim if paginate(plain, setup, scale) returns usual
      and paginate(sheet, setup, scale) returns layout {
    layout.has_minimums(usual, sheet, setup.margins)
  }

  claim if paginate(plain, setup, scale) returns _ { not (paginate(sheet, setup, scale) fails _) }

  minimums_are_not_measured(sheet)
  if measure(sheet) returns (measured, _)
      and measured.paginate(setup, scale) returns chosen
      and measured.fill_last_pages(chosen, setup.margins, sheet.minimums()) returns filled
      and paginate(plain, setup, scale) returns usual
      and paginate(sheet, setup, scale) returns layout {
    same_cuts_have_minimums(sheet, setup.margins, chosen, filled, usual, layout)
  }
}

// The same goes for `fit`.
pub proof fn minimums_fill_the_last_fitted_pages(
  sheet: Sheet,
  setup: Setup,
  limit: Limit,
  permitted: List<Percent>,
) {
  spec plain = sheet.without_minimums()
  claim if fit(plain, setup, limit, permitted) returns usual
      and fit(sheet, setup, limit, permitted) returns layout {
    layout.has_minimums(usual, sheet, setup.margins)
  }

  claim if fit(plain, setup, limit, permitted) returns _ {
    not (fit(sheet, setup, limit, permitted) fails _)
  }

  minimums_are_not_measured(sheet)
  fit_fills_what_it_chose(plain, setup, limit, permitted)
  fit_fills_what_it_chose(sheet, setup, limit, permitted)
  if measure(sheet) returns (measured, _)
      and measured.fit(setup, limit, permitted) returns chosen
      and measured.fill_last_pages(chosen, setup.margins, sheet.minimums()) returns filled
      and fit(plain, setup, limit, permitted) returns usual
      and fit(sheet, setup, limit, permitted) returns layout {
    same_cuts_have_minimums(sheet, setup.margins, chosen, filled, usual, layout)
  }
}

// The layout is what the sheet's own minimums make of the `usual` one.
pub spec fn Layout.has_minimums(self, usual: Layout, sheet: Sheet, margins: Margins) -> Bool {
  @fills_last_pages(
    usual,
    sheet.as_printed(),
    margins,
    sheet.rows.last_page_minimum,
    sheet.columns.last_page_minimum,
  )
}
