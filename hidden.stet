// Only what can be seen on the paper counts, so a table is cut with just the visible parts of its
// merged cells. Then the layout's splits are given the positions that the cells have in the
// caller's sheet.

part of widesheets

// The visible parts of a sheet's merged cells, and the position in `merges` that each came from.
fn visible_merges(rows: Ruler, columns: Ruler, sheet: Sheet) -> (List<Cells>, List<Int>) {
  proved require sheet.is_valid()
  proved require rows.axis == sheet.rows.as_printed() and columns.axis == sheet.columns.as_printed()
  claim result.0 == sheet.visible().merges
  claim come_from(result.0, result.1, sheet, sheet.merges.size)
  claim every cells in result.0 { rows.reaches(cells.rows) and columns.reaches(cells.columns) }

  var parts = List<Cells>(), positions = List<Int>()
  parts.reserve(sheet.merges.size)
  positions.reserve(sheet.merges.size)
  for position, cells in sheet.merges {
    seen_rows = rows.visible_part(cells.rows) else continue
    seen_columns = columns.visible_part(cells.columns) else continue
    parts.push(Cells { rows: seen_rows, columns: seen_columns })
    positions.push(position)
  }

  (parts, positions)
}

fn Layout.with_positions(take self, positions: [Int]) -> Layout {
  spec before = old self
  claim result.renumbers(before, positions)
  claim every sheet: Sheet {
    every margins: Margins {
      if come_from(sheet.visible().merges, positions, sheet, sheet.merges.size)
          and before.lists_splits(sheet.visible(), margins) {
        result.reports_splits(sheet, margins)
      }
    }
  } by {
    splits_are_reported(sheet, margins, positions, before, result)
  }

  claim every sheet: Sheet {
    every margins: Margins { result.cuts_as_well_as(before, sheet, margins) }
  } by {
    same_cuts_keep_promises(sheet, margins, before, result)
  }

  splits = @splits.map(split => Split { ..split, merge: positions[split.merge] })
  Layout { ..self, splits }
}
