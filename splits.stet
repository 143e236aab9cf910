// Finds the merged cells that the cuts go through, and the reason for each.

part of widesheets

fn Measured.find_splits(
  self,
  row_strips: [Strip],
  column_strips: [Strip],
  down: Space,
  across: Space,
) -> List<Split> {
  spec rows = stretches(row_strips)
  spec columns = stretches(column_strips)
  proved require tiles(rows, @rows.extent.start, @rows.extent.end) and are_in_order(row_strips)
  proved require tiles(columns, @columns.extent.start, @columns.extent.end)
    and are_in_order(column_strips)
  claim @sheet().has_splits(result, rows, columns, down.room(), across.room())

  if @merges.is_empty() { return [] }

  row_ends = strip_ends(row_strips)
  column_ends = strip_ends(column_strips)
  var splits = List<Split>()
  for merge, cells in @merges {
    invariant every split in splits {
      0 <= split.merge < merge
        and split.reason == @sheet().excuse(@merges[split.merge], down.room(), across.room())
    }

    invariant every done in 0..merge {
      is_whole(@merges[done], rows, columns) == every split in splits { split.merge != done }
    }

    prove is_uncut(columns, cells.columns)
      == (column_ends[cells.columns.start] >= cells.columns.end)
    if row_ends[cells.rows.start] < cells.rows.end
        or column_ends[cells.columns.start] < cells.columns.end {
      splits.push(Split { merge, reason: @split_reason(cells, down, across) })
    }
  }

  splits
}

// For each line, where its strip ends. The lines before the extent go with the first strip.
fn strip_ends(strips: [Strip]) -> List<Int> {
  proved require are_in_order(strips) and strips[0].body.end >= 0
  claim result.size == strips[strips.size - 1].body.end
  claim every line, end in result { is_next_end(strips, line, end) }

  var ends = List<Int>()
  for done, strip in strips {
    invariant ends.size == if done == 0 { 0 } else { strips[done - 1].body.end }

    ends.grow_to(strip.body.end, strip.body.end)
  }

  ends
}

// `end` is the first end of a strip that comes after this line.
spec fn is_next_end(strips: [Strip], line: Int, end: Int) -> Bool {
  line < end
    and (any strip in strips { strip.body.end == end })
    and every strip in strips { not (line < strip.body.end < end) }
}

fn Measured.split_reason(self, cells: Cells, down: Space, across: Space) -> SplitReason {
  proved require @rows.reaches(cells.rows) and @columns.reaches(cells.columns)
  claim result == @sheet().excuse(cells, down.room(), across.room())

  if @rows.has_break_in(cells.rows) or @columns.has_break_in(cells.columns) { return :manual_break }
  if @can_keep(cells, down, across) { :interlocked } else { :too_large }
}

// Whether a merged cell could be whole on some page, if no others were in the way.
fn Measured.can_keep(self, cells: Cells, down: Space, across: Space) -> Bool {
  merges.can_keep(@rows, down.room(), cells.rows)
    and merges.can_keep(@columns, across.room(), cells.columns)
}

fn Measured.cells_not_in(self, splits: [Split]) -> List<Cells> {
  claim every cells in result {
    any merge in 0..@merges.size {
      @merges[merge] == cells and every split in splits { split.merge != merge }
    }
  }

  claim every merge, cells in @merges {
    result.has(cells) or any split in splits { split.merge == merge }
  }

  var is_split = List.filled(@merges.size, false)
  for done, split in splits {
    invariant every merge in 0..@merges.size {
      is_split[merge] == any i in 0..done { splits[i].merge == merge }
    }

    is_split[split.merge] = true
  }

  var whole = List<Cells>()
  whole.reserve(@merges.size)
  for merge, cells in @merges {
    if not is_split[merge] { whole.push(cells) }
  }

  whole
}
