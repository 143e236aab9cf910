// Lays a table out on one paper at one scale.

part of widesheets

// A sheet that has been checked and measured. It has just what can be seen on the paper.
type Measured { rows: Ruler, columns: Ruler, merges: List<Cells> }
  claim every cells in @merges {
    @rows.reaches(cells.rows) and @columns.reaches(cells.columns)
  }

spec fn Measured.sheet(self) -> Sheet {
  Sheet { rows: @rows.axis, columns: @columns.axis, merges: @merges }
}

// Also returns where in `sheet.merges` each of the measured cells came from.
fn measure(sheet: Sheet) -> (Measured, List<Int>) {
  claim succeeds == sheet.is_valid()
  claim if succeeds { result.0.sheet() == sheet.as_printed() }
  claim if succeeds {
    come_from(result.0.merges, result.1, sheet, sheet.merges.size)
  }

  rows = Ruler.new(sheet.rows, :rows)
  columns = Ruler.new(sheet.columns, :columns)
  for position, cells in sheet.merges {
    if not (sheet.rows.contains(cells.rows) and sheet.columns.contains(cells.columns)) {
      fail Problem.bad_merge(position)
    }
  }

  (parts, positions) = visible_merges(rows, columns, sheet)
  (Measured { rows, columns, merges: parts }, positions)
}

// Whether a span has at least one line, and has only lines of this axis.
fn Axis.contains(self, span: Span) -> Bool { 0 <= span.start < span.end <= @sizes.size }

fn Measured.arrange(self, format: Format) -> Layout {
  claim succeeds == @sheet().fits(format.paper, format.margins, format.scale)
  claim if succeeds {
    result.has_format(@sheet(), format) and result.spares_merges(@sheet(), format.margins)
  }

  claim if succeeds {
    result.wastes_no_page(@sheet(), format.margins)
      and result.lists_splits(@sheet(), format.margins)
  }

  check_room(@rows, format.down(), :rows)
  check_room(@columns, format.across(), :columns)

  draft = @arrange_around(format, [], :merges)
  kept = @improve_on(draft, format) else return draft
  proof kept_cells_are_keepable(@sheet(), kept, format.down().room(), format.across().room())
  layout = @arrange_around(format, kept, :merges)
  proof kept_cells_are_whole(@sheet(), format.margins, layout, kept)
  proof settled_cells_are_spared(@sheet(), format.margins, draft, layout, kept)
  layout
}

// The layout is a way to cut this sheet, on this paper and at this scale.
spec fn Layout.has_format(self, sheet: Sheet, format: Format) -> Bool {
  (@orientation, @paper, @scale, @order)
      == (format.orientation, format.paper, format.scale, format.order)
    and @covers(sheet, format.margins)
    and @is_cutting(sheet, format.margins)
}

// As well as that, it keeps the promises about merged cells and pages that every layout does.
spec fn Measured.is_laid_out(self, layout: Layout, format: Format) -> Bool {
  layout.has_format(@sheet(), format)
    and layout.splits_sparingly(@sheet(), format.margins)
    and layout.lists_splits(@sheet(), format.margins)
    and layout.wastes_no_page(@sheet(), format.margins)
}

// Cuts each direction by itself, as cheaply as it can without going through the `kept` cells.
fn Measured.arrange_around(self, format: Format, kept: [Cells], priority: Priority) -> Layout {
  spec sheet = @sheet()
  proved require sheet.fits(format.paper, format.margins, format.scale)
  proved require every cells in kept {
    sheet.keepable(format.down().room(), format.across().room()).has(cells)
  }

  claim result.has_format(sheet, format) and result.lists_splits(sheet, format.margins)
  claim result.wastes_no_page(sheet, format.margins)
  claim match priority {
    :merges => result.cuts_least(sheet, format.margins, kept)
    :pages => result.takes_fewest_pages(sheet, format.margins, kept)
  }

  down = format.down()
  across = format.across()
  (rows, columns) = @merged_lines(format, kept)
  row_strips = cut_strips(@rows, down, rows, priority, proof_only(rows_of(@merges)))
  column_strips = cut_strips(@columns, across, columns, priority, proof_only(columns_of(@merges)))
  splits = @find_splits(row_strips, column_strips, down, across)
  Layout {
    orientation: format.orientation,
    paper: format.paper,
    scale: format.scale,
    order: format.order,
    row_strips,
    column_strips,
    splits,
    row_offsets: @rows.offsets,
    column_offsets: @columns.offsets,
  }
}

// What the cuts between the rows should spare, and what those between the columns should.
fn Measured.merged_lines(self, format: Format, kept: [Cells]) -> (Merged, Merged) {
  spec sheet = @sheet()
  spec cells_to_spare = sheet.keepable(format.down().room(), format.across().room())
  claim result.0.kept == rows_of(kept) and result.0.keepable == rows_of(cells_to_spare)
  claim result.1.kept == columns_of(kept) and result.1.keepable == columns_of(cells_to_spare)
  claim if every cells in kept { cells_to_spare.has(cells) } {
    (every piece in result.0.all() {
      sheet.rows.is_piece(piece, rows_of(@merges), format.down().room())
    })
      and every piece in result.1.all() {
        sheet.columns.is_piece(piece, columns_of(@merges), format.across().room())
      }
  }

  down = format.down()
  across = format.across()
  keepable = @merges.filter(cells => @can_keep(cells, down, across))
  prove keepable == @sheet().keepable(down.room(), across.room())
  broken = @merges.filter(cells => not @can_keep(cells, down, across))
  proof keepable_cells_are_pieces(sheet, down.room(), across.room())
  proof pieces_of_some_are_pieces(sheet, broken, down.room(), across.room())
  rows = Merged {
    kept: kept.map(cells => cells.rows),
    keepable: keepable.map(cells => cells.rows),
    pieces: merges.pieces_to_keep(@rows, down.room(), broken.map(cells => cells.rows)),
  }

  columns = Merged {
    kept: kept.map(cells => cells.columns),
    keepable: keepable.map(cells => cells.columns),
    pieces: merges.pieces_to_keep(@columns, across.room(), broken.map(cells => cells.columns)),
  }

  (rows, columns)
}

proof fn keepable_cells_are_pieces(sheet: Sheet, down: Int, across: Int) {
  require sheet.is_valid()
  claim every cells in sheet.keepable(down, across) {
    sheet.rows.is_piece(cells.rows, rows_of(sheet.merges), down)
      and sheet.columns.is_piece(cells.columns, columns_of(sheet.merges), across)
  }
}

proof fn pieces_of_some_are_pieces(sheet: Sheet, some_cells: [Cells], down: Int, across: Int) {
  require every cells in some_cells { sheet.merges.has(cells) }
  claim every piece: Span {
    if sheet.rows.is_piece(piece, rows_of(some_cells), down) {
      sheet.rows.is_piece(piece, rows_of(sheet.merges), down)
    }
  }

  claim every piece: Span {
    if sheet.columns.is_piece(piece, columns_of(some_cells), across) {
      sheet.columns.is_piece(piece, columns_of(sheet.merges), across)
    }
  }
}

fn Measured.find_splits(
  self,
  row_strips: [Strip],
  column_strips: [Strip],
  down: Space,
  across: Space,
) -> List<Split> {
  spec rows = bodies(row_strips)
  spec columns = bodies(column_strips)
  proved require tiles(rows, @rows.body.start, @rows.body.end) and are_in_order(row_strips)
  proved require tiles(columns, @columns.body.start, @columns.body.end)
    and are_in_order(column_strips)
  claim @sheet().has_splits(result, rows, columns, down.room(), across.room())

  if @merges.is_empty() { return [] }

  row_ends = strip_ends(row_strips)
  column_ends = strip_ends(column_strips)
  var splits = List<Split>()
  for merge, cells in @merges {
    invariant every split in splits {
      0 <= split.merge < merge
        and split.reason == @sheet().excuse(@merges[split.merge], down.room(), across.room())
    }

    invariant every done in 0..merge {
      is_whole(@merges[done], rows, columns) == every split in splits { split.merge != done }
    }

    prove is_uncut(columns, cells.columns)
      == (column_ends[cells.columns.start] >= cells.columns.end)
    if row_ends[cells.rows.start] < cells.rows.end
        or column_ends[cells.columns.start] < cells.columns.end {
      splits.push(Split { merge, reason: @split_reason(cells, down, across) })
    }
  }

  splits
}

// For each line, where its strip ends. The lines before the body go with the first strip.
fn strip_ends(strips: [Strip]) -> List<Int> {
  proved require are_in_order(strips) and strips[0].body.end >= 0
  claim result.size == strips[strips.size - 1].body.end
  claim every line, end in result { is_next_end(strips, line, end) }

  var ends = List<Int>()
  for done, strip in strips {
    invariant ends.size == if done == 0 { 0 } else { strips[done - 1].body.end }

    ends.grow_to(strip.body.end, strip.body.end)
  }

  ends
}

// `end` is the first end of a strip that comes after this line.
spec fn is_next_end(strips: [Strip], line: Int, end: Int) -> Bool {
  line < end
    and (any strip in strips { strip.body.end == end })
    and every strip in strips { not (line < strip.body.end < end) }
}

fn Measured.split_reason(self, cells: Cells, down: Space, across: Space) -> SplitReason {
  proved require @rows.reaches(cells.rows) and @columns.reaches(cells.columns)
  claim result == @sheet().excuse(cells, down.room(), across.room())

  if @rows.has_break_in(cells.rows) or @columns.has_break_in(cells.columns) { return :manual_break }
  if @can_keep(cells, down, across) { :interlocked } else { :too_large }
}

// Whether a merged cell could be whole on some page, if no others were in the way.
fn Measured.can_keep(self, cells: Cells, down: Space, across: Space) -> Bool {
  merges.can_keep(@rows, down.room(), cells.rows)
    and merges.can_keep(@columns, across.room(), cells.columns)
}

// Fails unless the space can take any one heading line, and the titles with any one other line.
fn check_room(ruler: Ruler, space: Space, direction: Direction) {
  claim succeeds == (space.length >= 0 and ruler.axis.has_room(space.room()))

  if space.length < 0 { fail Problem.margins_too_large }
  room = space.room()
  if ruler.titles_length > room { fail Problem.titles_too_large(direction) }
  if ruler.first_too_large(room) is some(line) { fail Problem.line_too_large(direction, line) }
}

// `all_lines` has the lines of all of the table's merged cells.
fn cut_strips(
  ruler: Ruler,
  space: Space,
  merged: Merged,
  priority: Priority,
  all_lines: ProofOnly<List<Span>>,
) -> List<Strip> {
  proved require space.length >= 0 and ruler.axis.has_room(space.room())
  proved require every lines in all_lines { ruler.reaches(lines) }
  proved require every piece in merged.all() { ruler.axis.is_piece(piece, all_lines, space.room()) }
  claim ruler.axis.is_printed_by(result, space.margin, space.margin + space.length, space.scale)
  claim ruler.axis.can_be_cut(bodies(result), space.room()) and are_in_order(result)
  claim ruler.axis.wastes_no_page(bodies(result), space.room(), all_lines)
  claim match priority {
    :merges =>
      ruler.axis.does_least_harm(bodies(result), space.room(), merged.keepable, merged.kept)
    :pages => ruler.axis.has_fewest_spans(bodies(result), space.room(), merged.kept)
  }

  room = space.room()
  costs = merges.cut_costs(ruler.body.end, merged, priority)
  spans = cuts.cheapest_spans(ruler, room, costs)
  prove every other: List<Span> {
    if ruler.axis.can_be_cut(other, room) and misses(other, merged.kept) {
      misses(spans, merged.kept) and match priority {
        :merges => harm(spans, merged.keepable) <= harm(other, merged.keepable)
        :pages => spans.size <= other.size
      }
    }
  } by {
    merges.cost_is_harm(ruler.axis, room, merged, priority, costs, spans)
    merges.cost_is_harm(ruler.axis, room, merged, priority, costs, other)
    harmless_cuts_miss(spans, merged.kept)
    harmless_cuts_miss(other, merged.kept)
  }

  prove every other: List<Span> {
    if ruler.axis.can_be_cut(other, room) and other.size < spans.size {
      any lines in merged.all() { times_cut(other, lines) > times_cut(spans, lines) }
    }
  } by {
    merges.fewer_pages_do_harm(ruler.axis, room, merged, priority, costs, spans, other)
  }

  strips = spans.map(lines => strip_of(ruler, space, lines))
  prove bodies(strips) == spans
  strips
}

spec fn Axis.can_be_page(self, lines: Span, room: Int) -> Bool {
  @body().start <= lines.start < lines.end <= @body().end
    and @can_cut_before(lines.end)
    and @holds(lines.start, lines.end, room)
}

// The strip whose pages have these of the body's lines.
fn strip_of(ruler: Ruler, space: Space, lines: Span) -> Strip {
  claim if space.length >= 0 and ruler.axis.can_be_page(lines, space.room()) {
    ruler.axis.is_strip(result, space.margin, space.margin + space.length, space.scale)
  }

  heading = Span { ..lines, end: ruler.titles.start.clamp(lines.start, lines.end) }
  titles = if lines.end >= ruler.titles.end {
    ruler.titles
  } else {
    Span { start: lines.end, end: lines.end }
  }

  body = Span { ..lines, start: max(lines.start, titles.end) }
  before_body = ruler.length(heading) + ruler.length(titles)
  Strip {
    heading: if heading.start < heading.end {
      Heading {
        lines: heading,
        table_offset: ruler.offsets[heading.start],
        offset: space.position(0),
      }
    } else {
      none
    },
    titles,
    body,
    table_offset: ruler.offsets[body.start],
    titles_offset: space.position(ruler.length(heading)),
    body_offset: space.position(before_body),
    end_offset: space.position(before_body + ruler.length(body)),
  }
}
