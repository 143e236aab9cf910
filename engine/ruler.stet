// Checks and measures one direction of a table, so that any run of lines can then be tried on a
// page in constant time.

import ../widesheets { Axis, Direction, Length, Problem, Span, hidden_lines_have_no_length }

pub type Ruler {
  // The lines that aren't printed are hidden here, so they can't affect a cut.
  pub readonly axis: Axis,
  // The titles that are repeated, and the lines from the first body line to the last.
  pub readonly titles: Span,
  pub readonly extent: Span,
  // The titles, and the hidden lines between them and the first visible line after them.
  pub readonly lead: Span,
  pub readonly titles_length: Int,
  // How far each line is from the table's edge, and lastly the table's whole length.
  pub readonly offsets: Frozen<List<Int>>,
  // Manual breaks divide the lines into sections. This is where each line's section ends.
  section_ends: List<Int>,
}
  claim @axis.is_valid()
  claim @titles == @axis.repeated() and @extent == @axis.extent() and @lead == @axis.lead()
  claim @axis.has_offsets(@offsets) and @titles_length == @axis.length(@titles)
  claim are_section_ends(@axis.sizes.size, @axis.page_breaks(), @section_ends)

spec fn are_section_ends(count: Int, breaks: [Int], ends: [Int]) -> Bool {
  ends.size == count and every line in 0..count { is_section_end(count, breaks, line, ends[line]) }
}

spec fn is_section_end(count: Int, breaks: [Int], line: Int, end: Int) -> Bool {
  line < end <= count
    and (end == count or breaks.has(end))
    and every other in breaks { not (line < other < end) }
}

pub fn Ruler.new(given: Axis, direction: Direction) -> Ruler {
  claim succeeds == given.is_valid()
  claim if succeeds { result.axis == given.as_printed() }

  check_lines(given, direction)
  area = given.area else Span { start: 0, end: given.sizes.size }
  titles = titles_to_repeat(given, area)
  extent = Span {
    start: if area.start < titles.start { area.start } else { max(area.start, titles.end) },
    end: max(area.end, titles.end),
  }

  axis = as_printed(given, titles, extent)
  offsets = offsets_of(axis)
  lead = lead_of(axis, titles)
  Ruler {
    axis,
    titles,
    extent,
    lead,
    titles_length: offsets[titles.end] - offsets[titles.start],
    offsets: Frozen.of(offsets),
    section_ends: section_ends_of(
      axis.sizes.size,
      page_breaks(axis, offsets, titles, lead, extent),
    ),
  }
}

fn check_lines(axis: Axis, direction: Direction) {
  claim succeeds == axis.is_valid()

  count = axis.sizes.size
  if axis.titles < 0 or not (0 <= axis.titles_start <= count - axis.titles) {
    fail Problem.bad_titles(direction)
  }

  if axis.area is some(area) and not (0 <= area.start < area.end <= count) {
    fail Problem.bad_area(direction)
  }

  // A break outside the extent, or at either end of it, is harmless, since it adds no page.
  titles_end = axis.titles_start + axis.titles
  for line in axis.breaks {
    if not (0 <= line <= axis.titles_start or titles_end <= line <= count) {
      fail Problem.bad_break(direction, line)
    }
  }
}

// There's nothing to repeat if the area has lines before the titles and none after them.
fn titles_to_repeat(axis: Axis, area: Span) -> Span {
  titles = Span { start: axis.titles_start, end: axis.titles_start + axis.titles }
  if axis.titles == 0 or (area.start < titles.start and area.end <= titles.end) {
    return Span { start: 0, end: 0 }
  }

  titles
}

fn as_printed(axis: Axis, titles: Span, extent: Span) -> Axis {
  proved require axis.is_valid() and titles == axis.repeated() and extent == axis.extent()
  claim result == axis.as_printed()

  sizes = List.filled_by(axis.sizes.size, line => if titles.has(line) or extent.has(line) {
    axis.sizes[line]
  } else {
    Length(0)
  })

  breaks = axis.breaks.filter(line => extent.start < line < extent.end)
  Axis { ..axis, sizes, breaks, last_page_minimum: 0 }
}

fn lead_of(printed: Axis, titles: Span) -> Span {
  proved require titles == printed.repeated()
  proved require every line in 0..printed.sizes.size { printed.prints(line) or printed.hides(line) }
  claim result == printed.lead()

  if titles.start == titles.end { return titles }
  hidden = printed.sizes[titles.end..].find_where(size => size > 0) else return titles
  Span { ..titles, end: titles.end + hidden }
}

// The cuts that the manual breaks make. A break anywhere from the titles to the first visible line
// after them is one just before them. It adds a page only if there's something to read before it,
// and between it and the next.
fn page_breaks(printed: Axis, offsets: [Int], titles: Span, lead: Span, extent: Span) -> List<Int> {
  proved require titles == printed.repeated()
    and lead == printed.lead()
    and extent == printed.extent()
  proved require printed.has_offsets(offsets) and printed.breaks == printed.breaks_in_body()
  claim result == printed.page_breaks()

  cuts = printed.breaks.map(line => if lead.start < line <= lead.end { lead.start } else { line })
  ends = section_ends_of(printed.sizes.size, cuts)
  are_titles_visible = offsets[titles.start] < offsets[titles.end]
  prove cuts == printed.asked_cuts()
  prove every cut in cuts {
    printed.has_visible_body(cut, min(ends[cut], extent.end))
      == (printed.has_visible_body(cut, extent.end)
        and every other in cuts { other <= cut or printed.has_visible_body(cut, other) })
  }

  cuts.filter(
    cut => has_visible_body(offsets, titles, extent.start, cut)
      and (has_visible_body(offsets, titles, cut, min(ends[cut], extent.end))
        or (cut == titles.start and are_titles_visible))
  )
}

// Whether the lines from `start` up to `end` have any length, apart from the titles among them.
fn has_visible_body(offsets: [Int], titles: Span, start: Int, end: Int) -> Bool {
  offsets[start] < offsets[min(end, titles.start)] or offsets[max(start, titles.end)] < offsets[end]
}

pub fn offsets_of(axis: Axis) -> List<Int> {
  claim axis.has_offsets(result)

  var offsets = List.filled(axis.sizes.size + 1, 0)
  for line, size in axis.sizes { offsets[line + 1] = offsets[line] + size }

  offsets
}

fn section_ends_of(count: Size, breaks: [Int]) -> List<Int> {
  claim are_section_ends(count, breaks, result)

  var is_break = List.filled(count + 1, false)
  for done, line in breaks {
    invariant every other in 0..=count { is_break[other] == breaks[..done].has(other) }

    is_break[line] = true
  }

  var ends = List.filled(count, count), end = count
  for line in reverse 0..count {
    invariant if line == count { end == count } else { is_section_end(count, breaks, line, end) }

    if is_break[line + 1] { end = line + 1 }
    ends[line] = end
  }

  ends
}

// The span has at least one line, and ends no later than the extent does.
pub spec fn Ruler.reaches(self, lines: Span) -> Bool { 0 <= lines.start < lines.end <= @extent.end }

pub fn Ruler.length(self, lines: Span) -> Int { @offsets[lines.end] - @offsets[lines.start] }

// The titles are on the same page as the first visible line after them. So a page may begin with
// them, but not among them, at that line, or at a hidden one between.
pub fn Ruler.can_cut_before(self, line: Int) -> Bool { not (@lead.start < line <= @lead.end) }

// Whether a printed line is neither a title nor hidden.
pub fn Ruler.is_visible_body(self, line: Int) -> Bool {
  @axis.sizes[line] > 0 and not @titles.has(line)
}

// These lines without the hidden ones at either end, or none if they're all hidden. A hidden line
// has the same offset as the next, so a binary search gets past any number of them.
pub fn Ruler.visible_part(self, lines: Span) -> Span? {
  require 0 <= lines.start <= lines.end <= @axis.sizes.size
  claim result == @axis.visible_part(lines)

  near = @offsets[lines.start]
  far = @offsets[lines.end]
  proof hidden_lines_have_no_length(@axis, lines.start, lines.end)
  if near == far { return none }

  inner = @offsets[lines.start + 1..lines.end]
  start = lines.start + inner.partition_point(offset => offset <= near)
  end = lines.start + 1 + inner.partition_point(offset => offset < far)

  // The part covers the same stretch of the table, and wouldn't with a line less at either end.
  prove @axis.offset(start) == near and @axis.offset(start + 1) > near
  prove @axis.offset(end) == far and @axis.offset(end - 1) < far
  proof hidden_lines_have_no_length(@axis, lines.start, start)
  Span { start, end }
}

// The first manual break after this line, or else the table's end.
pub fn Ruler.section_end(self, line: Int) -> Int { @section_ends[line] }

// The last manual break at or before this line, or else 0.
pub fn Ruler.section_start(self, line: Int) -> Int {
  require 0 <= line < @axis.sizes.size
  claim 0 <= result <= line and (result == 0 or @axis.page_breaks().has(result))
  claim every other in @axis.page_breaks() { not (result < other <= line) }

  @section_ends.partition_point(end => end <= line)
}

// Whether there's a manual break between any two of the body lines in a span.
pub fn Ruler.has_break_in(self, lines: Span) -> Bool {
  claim if @reaches(lines) { result == @axis.breaks_through(lines) }

  @section_ends[lines.start] < lines.end
}

// Whether one page can take the body lines from `start` up to `end`, and any titles that come
// before `end`, without passing over a manual break. `room` is how much of the table the page has
// room for, at its scale.
pub fn Ruler.can_hold(self, start: Int, end: Int, room: Int) -> Bool {
  require 0 <= start < end <= @axis.sizes.size
  claim result == @axis.holds(start, end, room)

  if end > @section_ends[start] { return false }
  if start >= @titles.end {
    return @titles_length + @offsets[end] - @offsets[start] <= room
  }

  if end <= @titles.start { return @offsets[end] - @offsets[start] <= room }
  @offsets[max(end, @titles.end)] - @offsets[min(start, @titles.start)] <= room
}

// The first body line that doesn't fit on a page even when it's the only one there.
pub fn Ruler.first_too_large(self, room: Int) -> Int? {
  claim (result is none)
    == every line in @extent.start..@extent.end { @axis.page_length(line, line + 1) <= room }

  for line in @extent.start..@extent.end {
    if not @can_hold(line, line + 1, room) { return line }
  }

  none
}

// A ruler has nothing that its axis doesn't decide.
pub proof fn same_axis_same_ruler(ruler: Ruler, other: Ruler) {
  require ruler.axis == other.axis
  claim identical(ruler, other)
}
