// Checks that a sheet is valid, measures it, and checks that a page has room for its lines.

part of widesheets

// A sheet that has been checked and measured. It has just what can be seen on the paper.
type Measured { rows: Ruler, columns: Ruler, merges: List<Cells> }
  claim every cells in @merges {
    @rows.reaches(cells.rows) and @columns.reaches(cells.columns)
  }

spec fn Measured.sheet(self) -> Sheet {
  Sheet { rows: @rows.axis, columns: @columns.axis, merges: @merges }
}

// Also returns where in `sheet.merges` each of the measured cells came from.
fn measure(sheet: Sheet) -> (Measured, List<Int>) {
  claim succeeds == sheet.is_valid()
  claim if succeeds { result.0.sheet() == sheet.as_printed() }
  claim if succeeds {
    come_from(result.0.merges, result.1, sheet, sheet.merges.size)
  }

  rows = Ruler.new(sheet.rows, :rows)
  columns = Ruler.new(sheet.columns, :columns)
  for position, cells in sheet.merges {
    if not (sheet.rows.contains(cells.rows) and sheet.columns.contains(cells.columns)) {
      fail Problem.bad_merge(position)
    }
  }

  (parts, positions) = visible_merges(rows, columns, sheet)
  (Measured { rows, columns, merges: parts }, positions)
}

// Whether a span has at least one line, and has only lines of this axis.
fn Axis.contains(self, span: Span) -> Bool { 0 <= span.start < span.end <= @sizes.size }

// Fails unless the space can take any one heading line, and the titles with any one other line.
fn check_room(ruler: Ruler, space: Space, direction: Direction) {
  claim succeeds == (space.length >= 0 and ruler.axis.has_room(space.room()))

  if space.length < 0 { fail Problem.margins_too_large }
  room = space.room()
  if ruler.titles_length > room { fail Problem.titles_too_large(direction) }
  if ruler.first_too_large(room) is some(line) { fail Problem.line_too_large(direction, line) }
}
