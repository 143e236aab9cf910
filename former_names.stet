// Terms that the package's own claims no longer use. They were public, so they stay for any caller
// whose claims do. None of this is compiled.

part of widesheets

pub spec fn Axis.body(self) -> Span { @extent() }

pub spec fn bodies(strips: [Strip]) -> [Span] { stretches(strips) }

// No cuts that miss the `kept` cells take fewer pages, down or across.
pub spec fn Layout.takes_fewest_pages(self, sheet: Sheet, margins: Margins, kept: [Cells]) -> Bool {
  sheet.rows.has_fewest_spans(stretches(@row_strips), @down_room(margins), rows_of(kept))
    and sheet.columns.has_fewest_spans(
      stretches(@column_strips),
      @across_room(margins),
      columns_of(kept),
    )
}

// Three of the things that `paginate` and `fit` both promise. It says nothing of `splits`.
pub spec fn Layout.is_sound(self, sheet: Sheet, setup: Setup) -> Bool {
  @prints(sheet, setup)
    and @splits_sparingly(sheet, setup.margins)
    and @wastes_no_page(sheet, setup.margins)
}
