// The cuts are first chosen for each direction alone. So they may spare a merged cell that's split
// in the other direction, at the cost of one that could have been whole. This finds such cells.

part of widesheets

// Returns the cells that are `whole`, and then each of the `split` ones that can be kept whole
// together with all those before it.
fn Measured.keep_more(
  self,
  format: Format,
  take whole: List<Cells>,
  split: [Cells],
) -> List<Cells> {
  down = format.down().room()
  across = format.across().room()
  var rows = Runs.new(@rows.axis.sizes.size), columns = Runs.new(@columns.axis.sizes.size)
  for cells in whole {
    rows.tie(@rows, cells.rows)
    columns.tie(@columns, cells.columns)
  }

  var kept = whole
  for cells in split {
    if rows.can_tie(@rows, down, cells.rows) and columns.can_tie(@columns, across, cells.columns) {
      rows.tie(@rows, cells.rows)
      columns.tie(@columns, cells.columns)
      kept.push(cells)
    }
  }

  kept
}

fn Measured.cells_not_in(self, splits: [Split]) -> List<Cells> {
  var is_split = List.filled(@merges.size, false)
  for split in splits { is_split[split.merge] = true }

  var whole = List<Cells>()
  whole.reserve(@merges.size)
  for merge, cells in @merges {
    if not is_split[merge] { whole.push(cells) }
  }

  whole
}

// Cells are given their chance in this order, so that the order of `merges` makes no difference.
fn Cells.reading_order(self) -> (Int, Int, Int, Int) {
  (@rows.start, @columns.start, @rows.end, @columns.end)
}
