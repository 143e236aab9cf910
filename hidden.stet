// Only what can be seen of the merged cells counts. So a table is cut with just those parts, and
// then each split is given the position that its cell has in the caller's sheet.

part of widesheets

// The visible parts of a sheet's merged cells, and the position in `merges` that each came from.
fn visible_merges(rows: Ruler, columns: Ruler, merges: [Cells]) -> (List<Cells>, List<Int>) {
  spec sheet = Sheet { rows: rows.axis, columns: columns.axis, merges }
  proved require sheet.is_valid()
  claim result.0 == sheet.visible().merges and come_from(result.0, result.1, sheet, merges.size)
  claim every cells in result.0 {
    rows.axis.contains(cells.rows) and columns.axis.contains(cells.columns)
  }

  var parts = List<Cells>(), positions = List<Int>()
  parts.reserve(merges.size)
  positions.reserve(merges.size)
  for position, cells in merges {
    seen_rows = rows.visible_part(cells.rows) else continue
    seen_columns = columns.visible_part(cells.columns) else continue
    parts.push(Cells { rows: seen_rows, columns: seen_columns })
    positions.push(position)
  }

  (parts, positions)
}

fn Layout.with_positions(take self, positions: [Int]) -> Layout {
  spec before = old self
  claim result.renumbers(before, positions)
  claim every sheet: Sheet {
    every margins: Margins {
      if come_from(sheet.visible().merges, positions, sheet, sheet.merges.size)
          and before.lists_splits(sheet.visible(), margins) {
        result.reports_splits(sheet, margins)
      }
    }
  } by {
    splits_are_reported(sheet, margins, positions, before, result)
  }

  claim every sheet: Sheet {
    every margins: Margins { result.cuts_as_well_as(before, sheet, margins) }
  } by {
    same_cuts_keep_promises(sheet, margins, before, result)
  }

  splits = @splits.map(split => Split { ..split, merge: positions[split.merge] })
  Layout { ..self, splits }
}
