// Only what can be seen on the paper counts. So a table is cut with the lines that aren't printed
// hidden, and with just the visible parts of its merged cells. Then the layout is given the
// distances, and the positions of cells, that they have in the caller's sheet.

part of widesheets

// The visible parts of a sheet's merged cells, and the position in `merges` that each came from.
fn visible_merges(rows: Ruler, columns: Ruler, sheet: Sheet) -> (List<Cells>, List<Int>) {
  proved require sheet.is_valid()
  proved require rows.axis == sheet.rows.as_printed() and columns.axis == sheet.columns.as_printed()
  claim result.0 == sheet.visible().merges
  claim come_from(result.0, result.1, sheet, sheet.merges.size)
  claim every cells in result.0 { rows.reaches(cells.rows) and columns.reaches(cells.columns) }

  var parts = List<Cells>(), positions = List<Int>()
  parts.reserve(sheet.merges.size)
  positions.reserve(sheet.merges.size)
  for position, cells in sheet.merges {
    seen_rows = rows.visible_part(cells.rows) else continue
    seen_columns = columns.visible_part(cells.columns) else continue
    parts.push(Cells { rows: seen_rows, columns: seen_columns })
    positions.push(position)
  }

  (parts, positions)
}

// Measures from the edges of the whole table, so that the lines that aren't printed count again.
fn Layout.with_offsets(take self, sheet: Sheet) -> Layout {
  spec before = old self
  proved require sheet.is_valid()
  claim result.has_cuts_of(before) and result.splits == before.splits
  claim every margins: Margins {
    if before.covers(sheet.as_printed(), margins) { result.covers(sheet, margins) }
  } by {
    printed_strips_are_the_tables(
      sheet.rows,
      before.row_strips,
      result.row_strips,
      margins.top,
      before.paper.height - margins.bottom,
      before.scale,
    )
    printed_strips_are_the_tables(
      sheet.columns,
      before.column_strips,
      result.column_strips,
      margins.left,
      before.paper.width - margins.right,
      before.scale,
    )
  }

  claim every margins: Margins { result.cuts_table_as_well_as(before, sheet, margins) } by {
    printed_promises_are_the_tables(sheet, margins, before, result)
  }

  // With no area, every line is printed, so the distances are right already.
  if sheet.rows.area is none and sheet.columns.area is none {
    proof whole_axis_is_printed(sheet.rows)
    proof whole_axis_is_printed(sheet.columns)
    return self
  }

  row_offsets = Frozen.of(offsets_of(sheet.rows))
  column_offsets = Frozen.of(offsets_of(sheet.columns))
  Layout {
    ..self,
    row_strips: @row_strips.map(strip => strip.with_offsets(row_offsets)),
    column_strips: @column_strips.map(strip => strip.with_offsets(column_offsets)),
    row_offsets,
    column_offsets,
  }
}

fn Strip.with_offsets(self, offsets: [Int]) -> Strip {
  heading = @heading.map(each => Heading { ..each, table_offset: offsets[each.lines.start] })
  Strip { ..self, heading, table_offset: offsets[@body.start] }
}

fn Layout.with_positions(take self, positions: [Int]) -> Layout {
  spec before = old self
  claim result.renumbers(before, positions)
  claim every sheet: Sheet {
    every margins: Margins {
      if come_from(sheet.visible().merges, positions, sheet, sheet.merges.size)
          and before.lists_splits(sheet.visible(), margins) {
        result.reports_splits(sheet, margins)
      }
    }
  } by {
    splits_are_reported(sheet, margins, positions, before, result)
  }

  claim every sheet: Sheet {
    every margins: Margins { result.cuts_as_well_as(before, sheet, margins) }
  } by {
    same_cuts_keep_promises(sheet, margins, before, result)
  }

  splits = @splits.map(split => Split { ..split, merge: positions[split.merge] })
  Layout { ..self, splits }
}
