// Lays a table out on one paper at one scale.

part of widesheets

// What each step from here on keeps true of a layout, until it's handed to the caller.
spec fn Measured.is_laid_out(self, layout: Layout, format: Format) -> Bool {
  layout.has_format(format)
    and layout.covers(@sheet(), format.margins)
    and layout.is_cutting(@sheet(), format.margins)
    and layout.splits_sparingly(@sheet(), format.margins)
    and layout.lists_splits(@sheet(), format.margins)
    and layout.wastes_no_page(@sheet(), format.margins)
}

fn Measured.arrange(self, format: Format) -> Layout {
  claim succeeds == @sheet().fits(format.paper, format.margins, format.scale)
  claim if succeeds {
    @is_laid_out(result, format) and result.spares_merges(@sheet(), format.margins)
  }

  check_room(@rows, format.down(), :rows)
  check_room(@columns, format.across(), :columns)

  draft = @arrange_around(format, [])
  kept = @improve_on(draft, format) else return draft
  proof kept_cells_are_keepable(@sheet(), kept, format.down().room(), format.across().room())
  layout = @arrange_around(format, kept)
  proof kept_cells_are_whole(@sheet(), format.margins, layout, kept)
  proof settled_cells_are_spared(@sheet(), format.margins, draft, layout, kept)
  layout
}

// Cuts each direction by itself, as cheaply as it can without going through the `kept` cells.
fn Measured.arrange_around(self, format: Format, kept: [Cells]) -> Layout {
  spec sheet = @sheet()
  proved require sheet.fits(format.paper, format.margins, format.scale)
  proved require every cells in kept {
    sheet.keepable(format.down().room(), format.across().room()).has(cells)
  }

  claim result.has_format(format)
  claim result.covers(sheet, format.margins) and result.is_cutting(sheet, format.margins)
  claim result.lists_splits(sheet, format.margins) and result.wastes_no_page(sheet, format.margins)
  claim result.cuts_least(sheet, format.margins, kept)

  down = format.down()
  across = format.across()
  (rows, columns) = @lines_to_spare(format, kept)
  row_strips = strips_of(@rows, down, choice.best_spans(@rows, down.room(), rows))
  column_strips = strips_of(@columns, across, choice.best_spans(@columns, across.room(), columns))
  splits = @find_splits(row_strips, column_strips, down, across)
  Layout {
    orientation: format.orientation,
    paper: format.paper,
    scale: format.scale,
    order: format.order,
    row_strips,
    column_strips,
    splits,
    row_offsets: @rows.offsets,
    column_offsets: @columns.offsets,
  }
}

// What the cuts between the rows should spare, and what those between the columns should.
fn Measured.lines_to_spare(self, format: Format, kept: [Cells]) -> (LinesToSpare, LinesToSpare) {
  spec sheet = @sheet()
  spec cells_to_spare = sheet.keepable(format.down().room(), format.across().room())
  claim result.0.kept == rows_of(kept) and result.0.keepable == rows_of(cells_to_spare)
  claim result.1.kept == columns_of(kept) and result.1.keepable == columns_of(cells_to_spare)
  claim result.0.cell_lines == rows_of(@merges) and result.1.cell_lines == columns_of(@merges)
  claim if every cells in kept { cells_to_spare.has(cells) } {
    result.0.is_for(@rows, format.down().room())
      and result.1.is_for(@columns, format.across().room())
  }

  down = format.down()
  across = format.across()
  keepable = @merges.filter(cells => @can_keep(cells, down, across))
  prove keepable == @sheet().keepable(down.room(), across.room())
  broken = @merges.filter(cells => not @can_keep(cells, down, across))
  proof keepable_cells_are_pieces(sheet, down.room(), across.room())
  proof pieces_of_some_are_pieces(sheet, broken, down.room(), across.room())
  rows = LinesToSpare {
    kept: kept.map(cells => cells.rows),
    keepable: keepable.map(cells => cells.rows),
    pieces: merges.pieces_to_keep(@rows, down.room(), broken.map(cells => cells.rows)),
    cell_lines: proof_only(rows_of(@merges)),
  }

  columns = LinesToSpare {
    kept: kept.map(cells => cells.columns),
    keepable: keepable.map(cells => cells.columns),
    pieces: merges.pieces_to_keep(@columns, across.room(), broken.map(cells => cells.columns)),
    cell_lines: proof_only(columns_of(@merges)),
  }

  (rows, columns)
}
