// The cuts are first chosen for each direction alone. So they may spare a merged cell that's split
// in the other direction, at the cost of one that could have been whole. This finds such cells.

part of widesheets

// Returns the merged cells to keep whole, or none if the draft keeps all of those already.
fn Measured.improve_on(self, draft: Layout, format: Format) -> List<Cells>? {
  spec sheet = @sheet()
  spec margins = format.margins
  proved require draft.has_format(format) and draft.is_cutting(sheet, margins)
  proved require draft.lists_splits(sheet, margins) and draft.cuts_least(sheet, margins, [])
  claim if result is some(kept) {
    settles(sheet, margins, draft, kept)
  } else {
    draft.spares_merges(sheet, margins)
  }

  if draft.splits.all(split => split.reason != :interlocked) {
    proof draft_with_excuses_is_final(sheet, margins, draft)
    return none
  }

  whole = @cells_not_in(draft.splits)
  split = draft.splits.map(each => @merges[each.merge]).sorted_by(cells => cells.reading_order())
  prove every cells in @merges {
    if draft.keeps_whole(cells) { whole.has(cells) }
  }

  prove every cells in split { @merges.has(cells) }
  prove every cells in @merges {
    if not draft.keeps_whole(cells) { split.has(cells) }
  }

  proof whole_cells_can_be(sheet, margins, draft, whole)

  count = whole.size
  spec drafted = whole
  kept = @keep_more(whole, split, format.down().room(), format.across().room())
  prove every cells in drafted { kept.has(cells) }
  prove settles(sheet, margins, draft, kept)
  if kept.size > count { return kept }

  proof settled_cells_are_spared(sheet, margins, draft, draft, kept)
  none
}

// Returns the cells that are `whole`, and then each of the `split` ones that can be kept whole
// together with all those before it.
fn Measured.keep_more(
  self,
  take whole: List<Cells>,
  split: [Cells],
  down: Int,
  across: Int,
) -> List<Cells> {
  spec sheet = @sheet()
  proved require sheet.can_keep_whole(whole, down, across)
  claim sheet.can_keep_whole(result, down, across) and (old whole).is_prefix_of(result)
  claim every cells in result { (old whole).has(cells) or split.has(cells) }
  claim every cells in split { is_settled(sheet, result, cells, down, across) }

  var rows = Runs.new(@rows), columns = Runs.new(@columns)
  for done, cells in whole {
    invariant rows.is_for(@rows.axis) and rows.merged == rows_of(whole[..done])
    invariant columns.is_for(@columns.axis) and columns.merged == columns_of(whole[..done])

    rows.tie(cells.rows)
    columns.tie(cells.columns)
  }

  var kept = whole
  for done, cells in split {
    // The runs, in both directions, are those of the cells that are kept so far.
    invariant rows.is_for(@rows.axis) and rows.merged == rows_of(kept)
    invariant columns.is_for(@columns.axis) and columns.merged == columns_of(kept)
    invariant every i in 0..done { is_settled(sheet, kept, split[i], down, across) }

    prove rows_of(kept + [cells]) == rows.merged + [cells.rows]
    prove columns_of(kept + [cells]) == columns.merged + [cells.columns]
    prove every i in 0..done { is_settled(sheet, kept + [cells], split[i], down, across) } by {
      fewer_can_be_whole(sheet, kept + [split[i]], kept + [cells] + [split[i]], down, across)
    }

    if rows.can_tie(@rows, down, cells.rows) and columns.can_tie(@columns, across, cells.columns) {
      rows.tie(cells.rows)
      columns.tie(cells.columns)
      kept.push(cells)
    }
  }

  kept
}

// Cells are given their chance in this order, so that the order of `merges` makes no difference.
fn Cells.reading_order(self) -> (Int, Int, Int, Int) {
  (@rows.start, @columns.start, @rows.end, @columns.end)
}
