// The scale that `fit` chooses.

part of proved

// Rule 5. If `paginate` meets the limit at a permitted scale, `fit` finds one that's at least as
// large.
pub proof fn paginate_allows_no_larger_scale(
  sheet: Sheet,
  setup: Setup,
  limit: Limit,
  permitted: List<Percent>,
  scale: Percent,
  orientation: Orientation,
) {
  require permitted.has(scale) and setup.turning.allows(orientation)

  claim if paginate(sheet, setup.only(orientation), scale) returns layout
      and layout.meets(limit)
      and fit(sheet, setup, limit, permitted) returns fitted {
    fitted.scale >= scale
  }

  claim if paginate(sheet, setup.only(orientation), scale) returns layout and layout.meets(limit) {
    not (fit(sheet, setup, limit, permitted) fails _)
  }

  if paginate(sheet, setup.only(orientation), scale) returns layout and layout.meets(limit) {
    prove misses(stretches(layout.row_strips), rows_of(layout.whole_cells(sheet.visible())))
    prove misses(stretches(layout.column_strips), columns_of(layout.whole_cells(sheet.visible())))
    prove layout.could_meet(limit, sheet.visible(), setup.margins)
  }
}

// Rule 5, whatever cuts `paginate` prefers. If it accepts a permitted scale, and any lawful cuts
// meet the limit there, then `fit` finds a scale that's at least as large.
pub proof fn no_lawful_cuts_allow_a_larger_scale(
  sheet: Sheet,
  setup: Setup,
  limit: Limit,
  permitted: List<Percent>,
  scale: Percent,
  orientation: Orientation,
  rows: List<Span>,
  columns: List<Span>,
) {
  require permitted.has(scale) and setup.turning.allows(orientation)
  require are_lawful_cuts(
    rows,
    columns,
    sheet.visible(),
    setup.paper.turned(orientation),
    setup.margins,
    scale,
  )
  require limit.is_met(rows.size, columns.size)

  claim if paginate(sheet, setup.only(orientation), scale) returns _
      and fit(sheet, setup, limit, permitted) returns fitted {
    fitted.scale >= scale
  }

  claim if paginate(sheet, setup.only(orientation), scale) returns _ {
    not (fit(sheet, setup, limit, permitted) fails _)
  }

  if paginate(sheet, setup.only(orientation), scale) returns layout {
    whole_cells_are_keepable(layout, sheet.visible(), setup)
    whole = layout.whole_cells(sheet.visible())
    prove every cells in whole { is_whole(cells, rows, columns) }
    prove misses(rows, rows_of(whole)) and misses(columns, columns_of(whole))
    prove layout.could_meet(limit, sheet.visible(), setup.margins)
  }
}

// These cuts print the table on this paper and at this scale. They split a merged cell only if a
// manual break goes through it, or it's too large for a page.
pub spec fn are_lawful_cuts(
  rows: [Span],
  columns: [Span],
  sheet: Sheet,
  paper: Paper,
  margins: Margins,
  scale: Percent,
) -> Bool {
  opaque
  down = (paper.height - margins.top - margins.bottom) * 100 / scale
  across = (paper.width - margins.left - margins.right) * 100 / scale
  sheet.rows.can_be_cut(rows, down)
    and sheet.columns.can_be_cut(columns, across)
    and every cells in sheet.keepable(down, across) { is_whole(cells, rows, columns) }
}
