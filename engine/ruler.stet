// Checks and measures one direction of a table, so that any run of lines can then be tried on a
// page in constant time.

import ../widesheets { Axis, Direction, Length, Problem, Span, hidden_lines_have_no_length }

pub type Ruler {
  // The lines that aren't printed are hidden here, so they can't affect a cut.
  pub readonly axis: Axis,
  pub readonly body: Span,
  // How far each line is from the table's edge, and lastly the table's whole length.
  pub readonly offsets: Frozen<List<Int>>,
  // Manual breaks divide the lines into sections. This is where each line's section ends.
  section_ends: List<Int>,
}
  claim @axis.is_valid() and @body == @axis.body() and @axis.breaks == @axis.page_breaks()
  claim @axis.has_offsets(@offsets)
  claim are_section_ends(@axis, @section_ends)

spec fn are_section_ends(axis: Axis, ends: [Int]) -> Bool {
  ends.size == axis.sizes.size
    and every line in 0..ends.size { is_section_end(axis, line, ends[line]) }
}

spec fn is_section_end(axis: Axis, line: Int, end: Int) -> Bool {
  line < end <= axis.sizes.size
    and (end == axis.sizes.size or axis.breaks.has(end))
    and every other in axis.breaks { not (line < other < end) }
}

pub fn Ruler.new(given: Axis, direction: Direction) -> Ruler {
  claim succeeds == given.is_valid()
  claim if succeeds { result.axis == given.as_printed() }

  check_lines(given, direction)
  area = given.area else Span { start: 0, end: given.sizes.size }
  body = Span { start: max(area.start, given.titles), end: max(area.end, given.titles) }
  axis = as_printed(given, body)
  Ruler { axis, body, offsets: Frozen.of(offsets_of(axis)), section_ends: section_ends_of(axis) }
}

fn check_lines(axis: Axis, direction: Direction) {
  claim succeeds == axis.is_valid()

  count = axis.sizes.size
  if not (0 <= axis.titles <= count) { fail Problem.bad_titles(direction) }
  if axis.area is some(area) and not (0 <= area.start < area.end <= count) {
    fail Problem.bad_area(direction)
  }

  // A break at either end of the table or of its body is harmless, since a page ends there anyway.
  if axis.breaks.first_where(line => line != 0 and not (axis.titles <= line <= count))
      is some(bad) {
    fail Problem.bad_break(direction, bad)
  }
}

fn as_printed(axis: Axis, body: Span) -> Axis {
  proved require axis.is_valid() and body == axis.body()
  claim result == axis.as_printed()

  sizes = List.filled_by(axis.sizes.size, line => if line < axis.titles or body.has(line) {
    axis.sizes[line]
  } else {
    Length(0)
  })

  Axis { ..axis, sizes, breaks: axis.breaks.filter(line => body.start < line < body.end) }
}

pub fn offsets_of(axis: Axis) -> List<Int> {
  claim axis.has_offsets(result)

  var offsets = List.filled(axis.sizes.size + 1, 0)
  for line, size in axis.sizes { offsets[line + 1] = offsets[line] + size }

  offsets
}

fn section_ends_of(axis: Axis) -> List<Int> {
  claim are_section_ends(axis, result)

  count = axis.sizes.size
  var is_break = List.filled(count + 1, false)
  for done, line in axis.breaks {
    invariant every other in 0..=count { is_break[other] == axis.breaks[..done].has(other) }

    is_break[line] = true
  }

  var ends = List.filled(count, count), end = count
  for line in reverse 0..count {
    invariant if line == count { end == count } else { is_section_end(axis, line, end) }

    if is_break[line + 1] { end = line + 1 }
    ends[line] = end
  }

  ends
}

// The span has at least one line, and ends no later than the body does.
pub spec fn Ruler.reaches(self, lines: Span) -> Bool { 0 <= lines.start < lines.end <= @body.end }

pub fn Ruler.titles_length(self) -> Int { @offsets[@axis.titles] }

// These lines without the hidden ones at either end, or none if they're all hidden. A hidden line
// has the same offset as the next, so a binary search gets past any number of them.
pub fn Ruler.visible_part(self, lines: Span) -> Span? {
  require 0 <= lines.start <= lines.end <= @axis.sizes.size
  claim result == @axis.visible_part(lines)

  near = @offsets[lines.start]
  far = @offsets[lines.end]
  proof hidden_lines_have_no_length(@axis, lines.start, lines.end)
  if near == far { return none }

  inner = @offsets[lines.start + 1..lines.end]
  start = lines.start + inner.partition_point(offset => offset <= near)
  end = lines.start + 1 + inner.partition_point(offset => offset < far)

  // The part covers the same stretch of the table, and wouldn't with a line less at either end.
  prove @axis.offset(start) == near and @axis.offset(start + 1) > near
  prove @axis.offset(end) == far and @axis.offset(end - 1) < far
  proof hidden_lines_have_no_length(@axis, lines.start, start)
  proof hidden_lines_have_no_length(@axis, end, lines.end)
  Span { start, end }
}

// The first manual break after this line, or else the table's end.
pub fn Ruler.section_end(self, line: Int) -> Int { @section_ends[line] }

// The last manual break at or before this line, or else 0.
pub fn Ruler.section_start(self, line: Int) -> Int {
  require 0 <= line < @axis.sizes.size
  claim 0 <= result <= line and (result == 0 or @axis.breaks.has(result))
  claim every other in @axis.breaks { not (result < other <= line) }

  @section_ends.partition_point(end => end <= line)
}

// Whether there's a manual break between any two of the body lines in a span.
pub fn Ruler.has_break_in(self, lines: Span) -> Bool {
  claim if @reaches(lines) { result == @axis.breaks_through(lines) }

  @section_ends[lines.start] < lines.end
}

// Whether one page can take the titles and the body lines from `start` up to `end`, without passing
// over a manual break. `room` is how much of the table the page has room for, at its scale.
pub fn Ruler.can_hold(self, start: Int, end: Int, room: Int) -> Bool {
  require 0 <= start < end <= @axis.sizes.size
  claim result == @axis.holds(start, end, room)

  end <= @section_ends[start] and @titles_length() + @offsets[end] - @offsets[start] <= room
}

// The first body line that doesn't fit on a page even when it's alone there with the titles.
pub fn Ruler.first_too_large(self, room: Int) -> Int? {
  claim (result is none)
    == every line in @body.start..@body.end { @axis.page_length(line, line + 1) <= room }

  for line in @body.start..@body.end {
    if not @can_hold(line, line + 1, room) { return line }
  }

  none
}
