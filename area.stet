// A table is cut with the lines that aren't printed hidden. This gives the layout the distances
// that its lines have in the whole table.

part of widesheets

// Measures from the edges of the whole table, so that the lines that aren't printed count again.
fn Layout.with_offsets(take self, sheet: Sheet) -> Layout {
  spec before = old self
  proved require sheet.is_valid()
  claim result.is_cut_like(before) and result.splits == before.splits
  claim every margins: Margins {
    if before.covers(sheet.as_printed(), margins) { result.covers(sheet, margins) }
  } by {
    printed_strips_are_the_tables(
      sheet.rows,
      before.row_strips,
      result.row_strips,
      margins.top,
      before.paper.height - margins.bottom,
      before.scale,
    )
    printed_strips_are_the_tables(
      sheet.columns,
      before.column_strips,
      result.column_strips,
      margins.left,
      before.paper.width - margins.right,
      before.scale,
    )
  }

  claim every margins: Margins { result.cuts_table_as_well_as(before, sheet, margins) } by {
    printed_promises_are_the_tables(sheet, margins, before, result)
  }

  // With no area, every line is printed, so the distances are right already.
  if sheet.rows.area is none and sheet.columns.area is none {
    proof whole_axis_is_printed(sheet.rows)
    proof whole_axis_is_printed(sheet.columns)
    return self
  }

  row_offsets = Frozen.of(offsets_of(sheet.rows))
  column_offsets = Frozen.of(offsets_of(sheet.columns))
  Layout {
    ..self,
    row_strips: @row_strips.map(strip => strip.with_offsets(row_offsets)),
    column_strips: @column_strips.map(strip => strip.with_offsets(column_offsets)),
    row_offsets,
    column_offsets,
  }
}

fn Strip.with_offsets(self, offsets: [Int]) -> Strip {
  heading = @heading.map(each => Heading { ..each, table_offset: offsets[each.lines.start] })
  Strip { ..self, heading, table_offset: offsets[@body.start] }
}
