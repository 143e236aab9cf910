// The terms in which the package's claims are written. None of this is compiled.

part of widesheets

// The titles are lines of the table, and no manual break is among them or outside the table.
pub spec fn Axis.is_valid(self) -> Bool {
  0 <= @titles <= @sizes.size
    and every line in @breaks { line == 0 or @titles <= line <= @sizes.size }
}

// The length of all the lines before this one.
pub spec fn Axis.offset(self, line: Int) -> Int {
  opaque
  @sizes[..min(max(line, 0), @sizes.size)].sum()
}

// The length of the titles together with the body lines from `start` up to `end`.
pub spec fn Axis.page_length(self, start: Int, end: Int) -> Int {
  @offset(@titles) + @offset(end) - @offset(start)
}

// A page with this much room could have the body lines from `start` up to `end`.
pub spec fn Axis.holds(self, start: Int, end: Int, room: Int) -> Bool {
  @page_length(start, end) <= room and every line in @breaks { not (start < line < end) }
}

// The spans follow one another from `start` to `end`. None is empty, unless there are no lines.
pub spec fn tiles(spans: [Span], start: Int, end: Int) -> Bool {
  spans.size >= 1
    and spans[0].start == start
    and spans[spans.size - 1].end == end
    and (every i in 1..spans.size { spans[i - 1].end == spans[i].start })
    and (every span in spans { start <= span.start <= span.end <= end })
    and if start == end {
      spans.size == 1
    } else {
      every span in spans { span.start < span.end }
    }
}

// The spans are a way to cut the body that keeps the manual breaks, and overfills no page.
pub spec fn Axis.can_be_cut(self, spans: [Span], room: Int) -> Bool {
  tiles(spans, @titles, @sizes.size) and every span in spans { @holds(span.start, span.end, room) }
}

// A page has room for the titles, and for any one body line with them.
pub spec fn Axis.has_room(self, room: Int) -> Bool {
  @offset(@titles) <= room
    and every line in @titles..@sizes.size { @page_length(line, line + 1) <= room }
}

pub spec fn bodies(strips: [Strip]) -> [Span] { strips.map(strip => strip.body) }

// The strips have the whole body once, and each has the titles, passes over no manual break, and is
// measured correctly. They keep between the margins, which are `near` and `far` from the same edge.
pub spec fn Axis.is_printed_by(self, strips: [Strip], near: Int, far: Int, scale: Int) -> Bool {
  tiles(bodies(strips), @titles, @sizes.size)
    and every strip in strips { @is_strip(strip, near, far, scale) }
}

pub spec fn Axis.is_strip(self, strip: Strip, near: Int, far: Int, scale: Int) -> Bool {
  strip.titles.start == 0
    and strip.titles.end == @titles
    and (every line in @breaks { not (strip.body.start < line < strip.body.end) })
    and strip.table_offset == @offset(strip.body.start)
    and strip.titles_offset.units == near * 100
    and strip.body_offset.units == near * 100 + @offset(@titles) * scale
    and strip.end_offset.units
      == near * 100 + @page_length(strip.body.start, strip.body.end) * scale
    and strip.end_offset.units <= far * 100
}

// The layout is of this sheet, on this paper, and is turned and ordered as the setup says.
pub spec fn Layout.prints(self, sheet: Sheet, setup: Setup) -> Bool {
  Margins { top, right, bottom, left } = setup.margins
  @order == setup.order
    and @paper == setup.paper.turned(@orientation)
    and sheet.rows.is_printed_by(@row_strips, top, @paper.height - bottom, @scale)
    and sheet.columns.is_printed_by(@column_strips, left, @paper.width - right, @scale)
}

// There's at least one strip, and each comes after all of those before it.
pub spec fn are_in_order(strips: [Strip]) -> Bool {
  strips.size >= 1
    and (every strip in strips { strip.body.start <= strip.body.end })
    and every later in 0..strips.size {
      every earlier in 0..later { strips[earlier].body.end <= strips[later].body.start }
    }
}

// The number of the page at a place in the grid.
pub spec fn Layout.number(self, down: Int, across: Int) -> Int {
  match @order {
    :down_then_across => 1 + down + across * @row_strips.size
    :across_then_down => 1 + across + down * @column_strips.size
  }
}

// `number` is that of the page at this place, or is none if the place is off the grid.
pub spec fn Layout.is_at(self, number: Int?, down: Int, across: Int) -> Bool {
  if 0 <= down < @row_strips.size and 0 <= across < @column_strips.size {
    number is some(found) and found == @number(down, across)
  } else {
    number is none
  }
}

// The page has the number, the strips and the neighbors that go with its place in the grid.
pub spec fn Layout.has_page(self, page: Page) -> Bool {
  @is_at(page.number, page.down, page.across)
    and page.rows == @row_strips[page.down]
    and page.columns == @column_strips[page.across]
    and @is_at(page.above, page.down - 1, page.across)
    and @is_at(page.below, page.down + 1, page.across)
    and @is_at(page.left, page.down, page.across - 1)
    and @is_at(page.right, page.down, page.across + 1)
}
