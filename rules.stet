// The terms in which the package's claims are written. None of this is compiled.
//
// A body line is a line of the area that isn't a title, so the heading's lines are body lines too.
// `merges` is a list of merged cells, and `merged` is the lines that they have in one direction.
// Only `rows_of`, `columns_of` and `can_keep_whole` take cells as `merged`, since a caller may pass
// them by that label.

part of widesheets

// The titles and the area are lines of the table, and no manual break is among the titles or
// outside the table.
pub spec fn Axis.is_valid(self) -> Bool {
  @has_its_lines() and every line in @breaks {
    0 <= line <= @sizes.size and not (@titles_start < line < @titles_start + @titles)
  }
}

pub spec fn Axis.has_its_lines(self) -> Bool {
  0 <= @titles_start <= @titles_start + @titles <= @sizes.size
    and if @area is some(area) { 0 <= area.start < area.end <= @sizes.size }
}

pub spec fn Axis.print_area(self) -> Span { @area else Span { start: 0, end: @sizes.size } }

// The titles, or an empty span if the area has lines before them and none after them.
pub spec fn Axis.repeated(self) -> Span {
  opaque

  claim 0 <= result.start <= result.end <= @sizes.size
  claim if result.start == result.end { result.end == 0 }

  if not @has_its_lines() or @titles == 0 { return Span { start: 0, end: 0 } }
  area = @print_area()
  end = @titles_start + @titles
  if area.start < @titles_start and area.end <= end { return Span { start: 0, end: 0 } }
  Span { start: @titles_start, end }
}

// The lines that are cut into pages, from the first body line to the last. If there's a heading,
// the titles are among them.
pub spec fn Axis.extent(self) -> Span {
  opaque

  claim 0 <= result.start <= result.end <= @sizes.size
  claim @repeated().end <= result.start
    or (result.start < @repeated().start and @repeated().end < result.end)

  if not @has_its_lines() { return Span { start: 0, end: 0 } }
  area = @print_area()
  titles = @repeated()
  if area.start < titles.start { return area }
  Span { start: max(area.start, titles.end), end: max(area.end, titles.end) }
}

pub spec fn Axis.prints(self, line: Int) -> Bool {
  @repeated().start <= line < @repeated().end or @extent().start <= line < @extent().end
}

// The titles, and the hidden lines between them and the first visible body line after them. If
// there's no such line, it's just the titles.
pub spec fn Axis.lead(self) -> Span {
  opaque

  claim result.start == @repeated().start and @repeated().end <= result.end
  claim result.end == @repeated().end or @extent().start <= result.end < @extent().end

  titles = @repeated()
  if titles.start == titles.end { return titles }
  rest = Span { start: max(titles.end, @extent().start), end: @extent().end }
  Span { ..titles, end: @visible_part(rest)?.start else titles.end }
}

// The titles stay with the first visible line after them. A cut between the heading and that line
// is written as one just before the titles.
pub spec fn Axis.can_cut_before(self, line: Int) -> Bool {
  not (@lead().start < line <= @lead().end)
}

pub spec fn Axis.breaks_in_body(self) -> [Int] {
  @breaks.filter(line => @extent().start < line < @extent().end)
}

// The cuts that the manual breaks ask for. A break anywhere from the titles to the first visible
// line after them means the same as one just before them.
pub spec fn Axis.asked_cuts(self) -> [Int] {
  @breaks_in_body().map(line => if @can_cut_before(line) { line } else { @lead().start })
}

// The lines from `start` up to `end` have some length before the titles, or after them.
pub spec fn Axis.has_visible_body(self, start: Int, end: Int) -> Bool {
  @offset(start) < @offset(min(end, @repeated().start))
    or @offset(max(start, @repeated().end)) < @offset(end)
}

// There's a visible body line before this cut, and one after it that comes before any later cut.
// Visible titles will do for the second, if they're just after it.
pub spec fn Axis.adds_page(self, cut: Int) -> Bool {
  begins_titles = cut == @repeated().start and @length(@repeated()) > 0
  begins_lines = @has_visible_body(cut, @extent().end)
    and every other in @asked_cuts() { other <= cut or @has_visible_body(cut, other) }

  @has_visible_body(@extent().start, cut) and (begins_titles or begins_lines)
}

// The cuts that the manual breaks make in the extent.
pub spec fn Axis.page_breaks(self) -> [Int] {
  opaque

  claim every cut in result {
    @extent().start < cut < @extent().end and @can_cut_before(cut)
  }

  @asked_cuts().filter(cut => @adds_page(cut))
}

// The same lines, with those that aren't printed hidden, and with just the breaks inside the
// extent. The minimum is left out too, since the table is first cut without it.
pub spec fn Axis.as_printed(self) -> Axis {
  sizes = range_list(0, @sizes.size).map(line => if @prints(line) { @sizes[line] } else { 0 })
  Axis { ..self, sizes, breaks: @breaks_in_body(), last_page_minimum: 0 }
}

// The length of all the lines before this one.
pub spec fn Axis.offset(self, line: Int) -> Int {
  opaque
  @sizes[..min(max(line, 0), @sizes.size)].sum()
}

pub spec fn Axis.length(self, lines: Span) -> Int { @offset(lines.end) - @offset(lines.start) }

// The length of the lines from `start` up to `end`, with all of the titles unless those lines are
// only the heading's.
pub spec fn Axis.page_length(self, start: Int, end: Int) -> Int {
  titles = @repeated()
  if end <= titles.start { return @offset(end) - @offset(start) }
  @offset(titles.end)
    - @offset(min(start, titles.start))
    + @offset(max(end, titles.end))
    - @offset(max(start, titles.end))
}

// A page with this much room could have the body lines from `start` up to `end`.
pub spec fn Axis.holds(self, start: Int, end: Int, room: Int) -> Bool {
  @page_length(start, end) <= room and every line in @page_breaks() { not (start < line < end) }
}

// The spans follow one another from `start` to `end`. None is empty, unless there are no lines.
pub spec fn tiles(spans: [Span], start: Int, end: Int) -> Bool {
  spans.size >= 1
    and spans[0].start == start
    and spans[spans.size - 1].end == end
    and (every i in 1..spans.size { spans[i - 1].end == spans[i].start })
    and (every span in spans { start <= span.start <= span.end <= end })
    and if start == end {
      spans.size == 1
    } else {
      every span in spans { span.start < span.end }
    }
}

// The spans are a way to cut the extent that keeps the manual breaks, overfills no page, and
// doesn't leave the titles at the foot of one.
pub spec fn Axis.can_be_cut(self, spans: [Span], room: Int) -> Bool {
  tiles(spans, @extent().start, @extent().end)
    and (every span in spans { @holds(span.start, span.end, room) })
    and every i in 1..spans.size { @can_cut_before(spans[i].start) }
}

// A page has room for the titles, for any one heading line, and for the titles with any one other
// body line.
pub spec fn Axis.has_room(self, room: Int) -> Bool {
  @length(@repeated()) <= room
    and every line in @extent().start..@extent().end { @page_length(line, line + 1) <= room }
}

// The stretch of the extent that each strip has. After a heading, the titles belong to the stretch
// that has the first line after them.
pub spec fn stretches(strips: [Strip]) -> [Span] {
  has_heading = strips.size > 0 and strips[0].heading is not none
  strips.map(strip => strip.stretch(has_heading))
}

pub spec fn Strip.stretch(self, has_heading: Bool) -> Span {
  start = if has_heading and @first_line() == @titles.end { @titles.start } else { @first_line() }
  Span { start, end: @body.end }
}

// The strip's first line that isn't a title.
pub spec fn Strip.first_line(self) -> Int { @heading?.lines.start else @body.start }

// The line is one of the strip's body lines, so it's in `heading` or in `body`.
pub spec fn Strip.owns(self, line: Int) -> Bool {
  @body.start <= line < @body.end
    or (@heading is some(heading) and heading.lines.start <= line < heading.lines.end)
}

// The strips have the whole extent once, and each has the right titles, passes over no manual
// break, and is measured correctly. They keep between the margins, which are `near` and `far` from
// the same edge.
pub spec fn Axis.is_printed_by(self, strips: [Strip], near: Int, far: Int, scale: Int) -> Bool {
  tiles(stretches(strips), @extent().start, @extent().end)
    and every strip in strips { @is_strip(strip, near, far, scale) }
}

pub spec fn Axis.is_strip(self, strip: Strip, near: Int, far: Int, scale: Int) -> Bool {
  heading_length = if strip.heading is some(heading) { @length(heading.lines) } else { 0 }
  @has_strip(strip)
    and (every line in @page_breaks() { not (strip.first_line() < line < strip.body.end) })
    and (if strip.heading is some(heading) {
      heading.table_offset == @offset(heading.lines.start) and heading.offset.units == near * 100
    })
    and strip.table_offset == @offset(strip.body.start)
    and strip.titles_offset.units == near * 100 + heading_length * scale
    and strip.body_offset.units == strip.titles_offset.units + @length(strip.titles) * scale
    and strip.end_offset.units == strip.body_offset.units + @length(strip.body) * scale
    and strip.end_offset.units <= far * 100
}

// These say how far each line is from the table's edge, and lastly the table's whole length.
pub spec fn Axis.has_offsets(self, offsets: [Int]) -> Bool {
  offsets.size == @sizes.size + 1
    and every line in 0..offsets.size { offsets[line] == @offset(line) }
}

// The layout's strips and offsets are those of this sheet, within these margins.
pub spec fn Layout.covers(self, sheet: Sheet, margins: Margins) -> Bool {
  Margins { top, right, bottom, left } = margins
  sheet.rows.is_printed_by(@row_strips, top, @paper.height - bottom, @scale)
    and sheet.columns.is_printed_by(@column_strips, left, @paper.width - right, @scale)
    and sheet.rows.has_offsets(@row_offsets)
    and sheet.columns.has_offsets(@column_offsets)
}

// The layout is of this sheet, and has the setup's paper, margins and order. This covers its pages,
// and says nothing of merged cells.
pub spec fn Layout.prints(self, sheet: Sheet, setup: Setup) -> Bool {
  sheet.is_valid()
    and @order == setup.order
    and @paper == setup.paper.turned(@orientation)
    and @covers(sheet, setup.margins)
    and @is_cutting(sheet, setup.margins)
}

pub spec fn Sheet.is_valid(self) -> Bool {
  @rows.is_valid() and @columns.is_valid() and every cells in @merges {
    0 <= cells.rows.start < cells.rows.end <= @rows.sizes.size
      and 0 <= cells.columns.start < cells.columns.end <= @columns.sizes.size
  }
}

pub spec fn Axis.hides(self, line: Int) -> Bool { 0 <= line < @sizes.size and @sizes[line] == 0 }

// These lines without the hidden ones at either end, or none if that leaves no line.
pub spec fn Axis.visible_part(self, lines: Span) -> Span? {
  claim if result is some(part) {
    lines.start <= part.start < part.end <= lines.end
      and not @hides(part.start)
      and not @hides(part.end - 1)
      and (every line in lines.start..part.start { @hides(line) })
      and every line in part.end..lines.end { @hides(line) }
  } else {
    every line in lines.start..lines.end { @hides(line) }
  }

  decreases max(lines.end - lines.start, 0)

  if lines.start >= lines.end { return none }
  if @hides(lines.start) {
    return @visible_part(Span { ..lines, start: lines.start + 1 })
  }

  if @hides(lines.end - 1) { return @visible_part(Span { ..lines, end: lines.end - 1 }) }
  lines
}

// Lines that aren't printed count as hidden.
pub spec fn Sheet.visible_part(self, cells: Cells) -> Cells? {
  Cells {
    rows: try @rows.as_printed().visible_part(cells.rows),
    columns: try @columns.as_printed().visible_part(cells.columns),
  }
}

// The same table, with the hidden edges trimmed off its merged cells, and without those that can't
// be seen. What's promised of merged cells is promised of these.
pub spec fn Sheet.visible(self) -> Sheet {
  Sheet { ..self, merges: @merges.filter_map(cells => @visible_part(cells)) }
}

// All that's left of the table once everything that can't be seen on the paper is taken out.
pub spec fn Sheet.as_printed(self) -> Sheet {
  Sheet { rows: @rows.as_printed(), columns: @columns.as_printed(), merges: @visible().merges }
}

// Between the margins there's room for the titles, and for any one body cell with them.
pub spec fn Sheet.fits(self, paper: Paper, margins: Margins, scale: Percent) -> Bool {
  height = paper.height - margins.top - margins.bottom
  width = paper.width - margins.left - margins.right
  height >= 0
    and width >= 0
    and @rows.has_room(height * 100 / scale)
    and @columns.has_room(width * 100 / scale)
}

// There's at least one strip, and each comes after all of those before it.
pub spec fn are_in_order(strips: [Strip]) -> Bool {
  strips.size >= 1
    and (every strip in strips {
      strip.first_line() <= strip.body.start <= strip.body.end
        and if strip.heading is some(heading) { heading.lines.end <= strip.body.start }
    })
    and every later in 0..strips.size {
      every earlier in 0..later { strips[earlier].body.end <= strips[later].first_line() }
    }
}

// The number of the page at a place in the grid.
pub spec fn Layout.number(self, down: Int, across: Int) -> Int {
  match @order {
    :down_then_across => 1 + down + across * @row_strips.size
    :across_then_down => 1 + across + down * @column_strips.size
  }
}

// `number` is that of the page at this place, or is none if the place is off the grid.
pub spec fn Layout.is_at(self, number: Int?, down: Int, across: Int) -> Bool {
  if 0 <= down < @row_strips.size and 0 <= across < @column_strips.size {
    number is some(found) and found == @number(down, across)
  } else {
    number is none
  }
}

// The page has the number, the strips and the neighbors that go with its place in the grid.
pub spec fn Layout.has_page(self, page: Page) -> Bool {
  @is_at(page.number, page.down, page.across)
    and page.rows == @row_strips[page.down]
    and page.columns == @column_strips[page.across]
    and @is_at(page.above, page.down - 1, page.across)
    and @is_at(page.below, page.down + 1, page.across)
    and @is_at(page.left, page.down, page.across - 1)
    and @is_at(page.right, page.down, page.across + 1)
}

// The strip's pages show this line, in `heading`, `titles` or `body`.
pub spec fn Strip.shows(self, line: Int) -> Bool {
  @titles.start <= line < @titles.end or @owns(line)
}

pub spec fn Strip.shows_any(self, lines: Span) -> Bool {
  any line in lines.start..lines.end { @shows(line) }
}

// The strip has some of this axis's heading and nothing else. Or it has the titles and some of the
// lines after them, and perhaps the end of the heading too.
pub spec fn Axis.has_strip(self, strip: Strip) -> Bool {
  titles = @repeated()
  extent = @extent()
  if strip.heading is not some(heading) {
    return strip.titles == titles
      and max(titles.end, extent.start) <= strip.body.start <= strip.body.end <= extent.end
  }

  end = heading.lines.end
  extent.start <= heading.lines.start < end <= titles.start
    and if strip.body.start == strip.body.end {
      strip.titles == strip.body and strip.body.end == end
    } else {
      end == titles.start
        and strip.titles == titles
        and titles.end == strip.body.start < strip.body.end <= extent.end
    }
}

// The length of those of the span's lines that come before this one.
pub spec fn Axis.length_before(self, lines: Span, line: Int) -> Int {
  @offset(min(max(line, lines.start), lines.end)) - @offset(lines.start)
}

// The length of the lines that the strip shows before this one.
pub spec fn Axis.shown_before(self, strip: Strip, line: Int) -> Int {
  claim if @has_strip(strip) {
    result
      == (if strip.heading is some(heading) { @length_before(heading.lines, line) } else { 0 })
        + @length_before(strip.titles, line)
        + @length_before(strip.body, line)
  }

  if line <= 0 { return 0 }
  last = line - 1
  @shown_before(strip, last)
    + if last < @sizes.size and strip.shows(last) { @sizes[last] } else { 0 }
}

// A page has the lines that its strip shows one after another, beginning `near` from the edge.
// Those of them that are among `lines` begin at `start`, and are `length` long.
pub spec fn Axis.places(
  self,
  strip: Strip,
  near: Int,
  scale: Int,
  lines: Span,
  start: PaperLength,
  length: PaperLength,
) -> Bool {
  start.units == near * 100 + @shown_before(strip, lines.start) * scale
    and start.units + length.units == near * 100 + @shown_before(strip, lines.end) * scale
}

// No manual break goes through the body lines of this span, and they fit on a page. If they reach
// from the heading into the titles, they go on at least to the first visible line after them.
pub spec fn Axis.could_keep(self, lines: Span, room: Int) -> Bool {
  start = max(lines.start, @extent().start)
  end = min(lines.end, @extent().end)
  if start < @repeated().start < end { return @holds(start, max(end, @lead().end + 1), room) }
  start >= end or @holds(start, end, room)
}

pub spec fn Axis.breaks_through(self, lines: Span) -> Bool {
  any line in @page_breaks() { lines.start < line < lines.end }
}

// The reason to give if this merged cell is split.
pub spec fn Sheet.excuse(self, cells: Cells, down_room: Int, across_room: Int) -> SplitReason {
  if @rows.breaks_through(cells.rows) or @columns.breaks_through(cells.columns) {
    return :manual_break
  }

  fits = @rows.could_keep(cells.rows, down_room) and @columns.could_keep(cells.columns, across_room)
  if fits { :interlocked } else { :too_large }
}

// The merged cells that have no excuse for being split: no manual break, and room to fit whole.
pub spec fn Sheet.keepable(self, down_room: Int, across_room: Int) -> [Cells] {
  @merges.filter(
    cells => @rows.could_keep(cells.rows, down_room)
      and @columns.could_keep(cells.columns, across_room)
  )
}

pub spec fn rows_of(merged: [Cells]) -> [Span] { merged.map(cells => cells.rows) }

pub spec fn columns_of(merged: [Cells]) -> [Span] { merged.map(cells => cells.columns) }

// No cut between two of the spans goes through these lines.
pub spec fn is_uncut(spans: [Span], lines: Span) -> Bool {
  every i in 1..spans.size { not (lines.start < spans[i].start < lines.end) }
}

pub spec fn misses(spans: [Span], merged: [Span]) -> Bool {
  every lines in merged { is_uncut(spans, lines) }
}

// Neither the cuts between the rows nor those between the columns go through this merged cell.
pub spec fn is_whole(cells: Cells, rows: [Span], columns: [Span]) -> Bool {
  is_uncut(rows, cells.rows) and is_uncut(columns, cells.columns)
}

// These are just the merged cells that the cuts go through, in order, each with its reason.
pub spec fn Sheet.has_splits(
  self,
  splits: [Split],
  rows: [Span],
  columns: [Span],
  down_room: Int,
  across_room: Int,
) -> Bool {
  (every split in splits {
    0 <= split.merge < @merges.size
      and split.reason == @excuse(@merges[split.merge], down_room, across_room)
  })
    and (every i in 1..splits.size { splits[i - 1].merge < splits[i].merge })
    and every merge, cells in @merges {
      is_whole(cells, rows, columns) == every split in splits { split.merge != merge }
    }
}

// There's a way to cut the extent that goes through none of these merged cells.
pub spec fn Axis.can_miss(self, merged: [Span], room: Int) -> Bool {
  opaque
  any spans: List<Span> { @can_be_cut(spans, room) and misses(spans, merged) }
}

// There's a way to cut the table in both directions that leaves all of these merged cells whole.
pub spec fn Sheet.can_keep_whole(self, merged: [Cells], down_room: Int, across_room: Int) -> Bool {
  @rows.can_miss(rows_of(merged), down_room) and @columns.can_miss(columns_of(merged), across_room)
}

// How many of these merged cells a cut just before `line` goes through.
pub spec fn crossed(merged: [Span], line: Int) -> Int {
  merged.count(lines => lines.start < line < lines.end)
}

// How many times in all the cuts between some spans go through these merged cells.
pub spec fn harm(spans: [Span], merged: [Span]) -> Int {
  spans[min(1, spans.size)..].sum(span => crossed(merged, span.start))
}

// How many of the cuts between some spans go through these lines.
pub spec fn times_cut(spans: [Span], lines: Span) -> Int {
  spans[min(1, spans.size)..].count(span => lines.start < span.start < lines.end)
}

// No other way to cut the extent does less harm to these merged cells, if it misses the `kept`
// ones.
pub spec fn Axis.does_least_harm(
  self,
  spans: [Span],
  room: Int,
  merged: [Span],
  kept: [Span],
) -> Bool {
  opaque
  every other: List<Span> {
    if @can_be_cut(other, room) and misses(other, kept) {
      misses(spans, kept) and harm(spans, merged) <= harm(other, merged)
    }
  }
}

// No other way to cut the extent has fewer spans, if it misses the `kept` cells.
pub spec fn Axis.has_fewest_spans(self, spans: [Span], room: Int, kept: [Span]) -> Bool {
  opaque
  every other: List<Span> {
    if @can_be_cut(other, room) and misses(other, kept) {
      misses(spans, kept) and spans.size <= other.size
    }
  }
}

// A piece is one of these merged cells, or a part of one that manual breaks mark off, that a page
// has room for. It's the only thing that's worth an extra page.
pub spec fn Axis.is_piece(self, piece: Span, merged: [Span], room: Int) -> Bool {
  @could_keep(piece, room) and any lines in merged { @is_part(piece, lines) }
}

pub spec fn Axis.is_part(self, piece: Span, lines: Span) -> Bool {
  lines.start <= piece.start < piece.end <= lines.end
    and (piece.start == lines.start or @page_breaks().has(piece.start))
    and (piece.end == lines.end or @page_breaks().has(piece.end))
}

// Any way to cut the extent into fewer spans goes through some piece more often than this one does.
pub spec fn Axis.wastes_no_page(self, spans: [Span], room: Int, merged: [Span]) -> Bool {
  opaque
  every other: List<Span> {
    if @can_be_cut(other, room) and other.size < spans.size {
      any piece: Span {
        @is_piece(piece, merged, room) and times_cut(other, piece) > times_cut(spans, piece)
      }
    }
  }
}

// The last page could begin at `cut`, among the lines of the page `before` it. It wouldn't be
// overfull or pass over a manual break, and the cut would go through no piece that it doesn't now.
pub spec fn Axis.can_move_last_cut(
  self,
  before: Span,
  cut: Int,
  room: Int,
  merged: [Span],
) -> Bool {
  before.start < cut < before.end
    and @can_cut_before(cut)
    and @holds(cut, @extent().end, room)
    and @cuts_no_new_piece(before.end, cut, room, merged)
}

pub spec fn Axis.cuts_no_new_piece(
  self,
  last_cut: Int,
  cut: Int,
  room: Int,
  merged: [Span],
) -> Bool {
  opaque
  every piece: Span {
    if @is_piece(piece, merged, room) { not (piece.start < cut < piece.end <= last_cut) }
  }
}

// How many of the lines from `start` up to `end` are neither hidden nor titles.
pub spec fn Axis.visible_lines(self, start: Int, end: Int) -> Int {
  claim result >= 0
  decreases max(end - start, 0)

  if start >= end { return 0 }
  Int(not @hides(start) and not (@repeated().start <= start < @repeated().end))
    + @visible_lines(start + 1, end)
}

// The last cut could move back to `cut`, and both of the last two pages would have the minimum.
pub spec fn Axis.gives_minimum(
  self,
  before: Span,
  cut: Int,
  minimum: Int,
  room: Int,
  merged: [Span],
) -> Bool {
  @can_move_last_cut(before, cut, room, merged)
    and @visible_lines(before.start, cut) >= minimum
    and @visible_lines(cut, @extent().end) >= minimum
}

// If the last page is short, `cut` is the latest that gives the minimum. If it isn't, or there's no
// such cut, it's still at the end of the page `before`.
pub spec fn Axis.is_last_cut(
  self,
  before: Span,
  cut: Int,
  minimum: Int,
  room: Int,
  merged: [Span],
) -> Bool {
  opaque
  if @visible_lines(before.end, @extent().end) >= minimum { return cut == before.end }
  (cut == before.end or @gives_minimum(before, cut, minimum, room, merged)) and every other: Int {
    if @gives_minimum(before, other, minimum, room, merged) { other <= cut < before.end }
  }
}

// The spans are what a minimum makes of the `usual` ones.
pub spec fn Axis.fills_last_page(
  self,
  spans: [Span],
  usual: [Span],
  minimum: Int,
  room: Int,
  merged: [Span],
) -> Bool {
  opaque
  last = usual.size - 1
  spans.size == usual.size
    and (every i in 1..last { spans[i].start == usual[i].start })
    and if last >= 1 {
      @is_last_cut(usual[last - 1], spans[last].start, minimum, room, merged)
    }
}

pub spec fn Sheet.without_minimums(self) -> Sheet {
  Sheet {
    ..self,
    rows: Axis { ..@rows, last_page_minimum: 0 },
    columns: Axis { ..@columns, last_page_minimum: 0 },
  }
}

// The layout is what minimums of so many `rows` and `columns` make of the `usual` one.
pub spec fn Layout.fills_last_pages(
  self,
  usual: Layout,
  sheet: Sheet,
  margins: Margins,
  rows: Int,
  columns: Int,
) -> Bool {
  opaque
  (@orientation, @paper, @scale) == (usual.orientation, usual.paper, usual.scale)
    and (every cells in sheet.merges { @keeps_whole(cells) == usual.keeps_whole(cells) })
    and sheet.rows.fills_last_page(
      stretches(@row_strips),
      stretches(usual.row_strips),
      rows,
      @down_room(margins),
      rows_of(sheet.merges),
    )
    and sheet.columns.fills_last_page(
      stretches(@column_strips),
      stretches(usual.column_strips),
      columns,
      @across_room(margins),
      columns_of(sheet.merges),
    )
}

// How much of the table, before scaling, fits between the margins down the page and across it.
pub spec fn Layout.down_room(self, margins: Margins) -> Int {
  (@paper.height - margins.top - margins.bottom) * 100 / @scale
}

pub spec fn Layout.across_room(self, margins: Margins) -> Int {
  (@paper.width - margins.left - margins.right) * 100 / @scale
}

// The strips keep the manual breaks, and overfill no page.
pub spec fn Layout.is_cutting(self, sheet: Sheet, margins: Margins) -> Bool {
  sheet.rows.can_be_cut(stretches(@row_strips), @down_room(margins))
    and sheet.columns.can_be_cut(stretches(@column_strips), @across_room(margins))
}

pub spec fn Layout.lists_splits(self, sheet: Sheet, margins: Margins) -> Bool {
  opaque
  sheet.has_splits(
    @splits,
    stretches(@row_strips),
    stretches(@column_strips),
    @down_room(margins),
    @across_room(margins),
  )
}

// `splits` has just the merged cells whose visible parts are cut through, in order, each with its
// position as it was given and with its visible part's reason.
pub spec fn Layout.reports_splits(self, sheet: Sheet, margins: Margins) -> Bool {
  opaque
  (every split in @splits {
    0 <= split.merge < sheet.merges.size
      and sheet.visible_part(sheet.merges[split.merge]) is some(cells)
      and split.reason == sheet.excuse(cells, @down_room(margins), @across_room(margins))
  })
    and (every i in 1..@splits.size { @splits[i - 1].merge < @splits[i].merge })
    and every merge, given in sheet.merges {
      if sheet.visible_part(given) is some(cells) {
        @keeps_whole(cells) == every split in @splits { split.merge != merge }
      }
    }
}

pub spec fn Layout.keeps_whole(self, cells: Cells) -> Bool {
  is_whole(cells, stretches(@row_strips), stretches(@column_strips))
}

pub spec fn Layout.whole_cells(self, sheet: Sheet) -> [Cells] {
  sheet.merges.filter(cells => @keeps_whole(cells))
}

// On this paper and at this scale, no merged cell that's split could be whole together with all
// those that are.
pub spec fn Layout.splits_none_for_nothing(self, sheet: Sheet, margins: Margins) -> Bool {
  opaque
  every cells in sheet.merges {
    @keeps_whole(cells)
      or not sheet.can_keep_whole(
        @whole_cells(sheet) + [cells],
        @down_room(margins),
        @across_room(margins),
      )
  }
}

// No cuts that miss the `kept` cells go through the keepable merged cells less often.
pub spec fn Layout.cuts_least(self, sheet: Sheet, margins: Margins, kept: [Cells]) -> Bool {
  down = @down_room(margins)
  across = @across_room(margins)
  keepable = sheet.keepable(down, across)
  sheet.rows.does_least_harm(stretches(@row_strips), down, rows_of(keepable), rows_of(kept))
    and sheet.columns.does_least_harm(
      stretches(@column_strips),
      across,
      columns_of(keepable),
      columns_of(kept),
    )
}

// Any cuts at all go through the keepable merged cells at least as many times as this layout has
// keepable cells that are split.
pub spec fn Layout.splits_few(self, sheet: Sheet, margins: Margins) -> Bool {
  opaque
  down = @down_room(margins)
  across = @across_room(margins)
  keepable = sheet.keepable(down, across)
  every rows: List<Span> {
    every columns: List<Span> {
      if sheet.rows.can_be_cut(rows, down) and sheet.columns.can_be_cut(columns, across) {
        keepable.count(cells => not @keeps_whole(cells))
          <= harm(rows, rows_of(keepable)) + harm(columns, columns_of(keepable))
      }
    }
  }
}

// All that's promised about which merged cells are split.
pub spec fn Layout.splits_sparingly(self, sheet: Sheet, margins: Margins) -> Bool {
  opaque
  @splits_none_for_nothing(sheet, margins) and @splits_few(sheet, margins)
}

// As well as that, those that are split are cut as seldom as they can be.
pub spec fn Layout.spares_merges(self, sheet: Sheet, margins: Margins) -> Bool {
  opaque
  @splits_sparingly(sheet, margins) and @cuts_least(sheet, margins, @whole_cells(sheet))
}

pub spec fn Layout.wastes_no_page(self, sheet: Sheet, margins: Margins) -> Bool {
  opaque
  sheet.rows.wastes_no_page(stretches(@row_strips), @down_room(margins), rows_of(sheet.merges))
    and sheet.columns.wastes_no_page(
      stretches(@column_strips),
      @across_room(margins),
      columns_of(sheet.merges),
    )
}

// A page that can hold some lines can hold fewer of them.
pub proof fn holds_fewer(
  axis: Axis,
  start: Int,
  end: Int,
  inner_start: Int,
  inner_end: Int,
  room: Int,
) {
  about axis.holds(start, end, room), axis.holds(inner_start, inner_end, room)
  claim if axis.holds(start, end, room) and start <= inner_start and inner_end <= end {
    axis.holds(inner_start, inner_end, room)
  }
}

// Lines that some way of cutting doesn't go through are on one page, so they fit on one.
pub proof fn uncut_lines_fit(axis: Axis, spans: [Span], room: Int, lines: Span) {
  require axis.can_be_cut(spans, room)
  claim if is_uncut(spans, lines) { axis.could_keep(lines, room) }
}

pub proof fn hidden_lines_have_no_length(axis: Axis, start: Int, end: Int) {
  require 0 <= start <= end <= axis.sizes.size
  claim axis.offset(start) <= axis.offset(end)
  claim (axis.offset(start) == axis.offset(end)) == every line in start..end { axis.hides(line) }
  decreases end - start

  if start < end { hidden_lines_have_no_length(axis, start, end - 1) }
}

// Harm can be added up for each merged cell, as well as for each cut.
pub proof fn harm_by_cell(spans: [Span], merged: [Span]) {
  claim harm(spans, merged) == merged.sum(lines => times_cut(spans, lines))
}

pub proof fn harmless_cuts_miss(spans: [Span], merged: [Span]) {
  claim harm(spans, merged) >= 0
  claim (harm(spans, merged) == 0) == misses(spans, merged)
}

// The same setup, with the paper turned just this way.
pub spec fn Setup.only(self, orientation: Orientation) -> Setup {
  Setup { ..self, turning: if orientation == :upright { :upright } else { :sideways } }
}

// A grid of this size has no more pages down, across or in all than the limit says.
pub spec fn Limit.is_met(self, down: Int, across: Int) -> Bool {
  (if @down is some(most) { down <= most })
    and (if @across is some(most) { across <= most })
    and if @pages is some(most) { down * across <= most }
}

pub spec fn Layout.meets(self, limit: Limit) -> Bool {
  limit.is_met(@row_strips.size, @column_strips.size)
}

// On this paper and at this scale, some cuts meet the limit and keep the whole merged cells whole.
pub spec fn Layout.could_meet(self, limit: Limit, sheet: Sheet, margins: Margins) -> Bool {
  opaque
  whole = @whole_cells(sheet)
  any rows: List<Span> {
    any columns: List<Span> {
      sheet.rows.can_be_cut(rows, @down_room(margins))
        and sheet.columns.can_be_cut(columns, @across_room(margins))
        and misses(rows, rows_of(whole))
        and misses(columns, columns_of(whole))
        and limit.is_met(rows.size, columns.size)
    }
  }
}

// The layouts have the same paper, scale, order and cuts. They may differ in their `splits`, and in
// how far their lines are from the table's edge.
internal spec fn Layout.is_cut_like(self, other: Layout) -> Bool {
  (@orientation, @paper, @scale, @order)
      == (other.orientation, other.paper, other.scale, other.order)
    and stretches(@row_strips) == stretches(other.row_strips)
    and stretches(@column_strips) == stretches(other.column_strips)
}

// The chosen way has fewer pages than the other, or else as many, and is upright if the other is.
pub spec fn saves_paper(chosen: Layout, other: Layout) -> Bool {
  pages = chosen.row_strips.size * chosen.column_strips.size
  other_pages = other.row_strips.size * other.column_strips.size
  pages <= other_pages
    and if pages == other_pages and other.orientation == :upright { chosen.orientation == :upright }
}
