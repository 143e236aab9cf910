// The model's terms for lines, merged cells and cuts. It's written from the rules, and calls none
// of the package's code. A cut is written as the first body line after it.

import widesheets { Axis, Cells, Sheet, Span, Strip }

pub fn area_of(axis: Axis) -> Span { axis.area else Span { start: 0, end: axis.sizes.size } }

// The title lines, or none if the area has lines before them and none after them.
pub fn titles_of(axis: Axis) -> Span? {
  titles = Span { start: axis.titles_start, end: axis.titles_start + axis.titles }
  area = area_of(axis)
  if axis.titles == 0 or (area.start < titles.start and area.end <= titles.end) { return none }
  titles
}

fn is_title(axis: Axis, line: Int) -> Bool { titles_of(axis) is some(titles) and titles.has(line) }

pub fn is_body(axis: Axis, line: Int) -> Bool {
  area_of(axis).has(line) and not is_title(axis, line)
}

pub fn is_visible_body(axis: Axis, line: Int) -> Bool {
  is_body(axis, line) and axis.sizes[line] > 0
}

pub fn is_printed(axis: Axis, line: Int) -> Bool { is_body(axis, line) or is_title(axis, line) }

pub fn body_lines(axis: Axis) -> List<Int> {
  List.filled_by(axis.sizes.size, line => line).filter(line => is_body(axis, line))
}

pub fn first_visible_after(axis: Axis, titles: Span) -> Int? {
  try body_lines(axis).first_where(line => line >= titles.end and axis.sizes[line] > 0)
}

// The line is the first visible one after the titles, or a hidden one between.
pub fn stays_with_titles(axis: Axis, line: Int) -> Bool {
  titles_of(axis) is some(titles)
    and first_visible_after(axis, titles) is some(last)
    and titles.end <= line <= last
}

// No cut comes between two lines that both stay with the titles.
pub fn can_begin_page(axis: Axis, line: Int) -> Bool {
  not (stays_with_titles(axis, line - 1) and stays_with_titles(axis, line))
}

// All that a page shows, if it has the body lines that are among these. It has the titles unless it
// has only heading lines.
pub fn page_lines(axis: Axis, lines: Span) -> List<Int> {
  var shown = List<Int>()
  for line in lines.start..lines.end {
    if is_body(axis, line) { shown.push(line) }
  }

  titles = titles_of(axis) else return shown
  if shown.last() is some(last) and last < titles.start { return shown }
  for line in titles.start..titles.end { shown.push(line) }
  shown.sorted()
}

pub fn visible_lines(axis: Axis, lines: Span) -> List<Int> {
  var visible = List<Int>()
  for line in lines.start..lines.end {
    if axis.sizes[line] > 0 and is_printed(axis, line) { visible.push(line) }
  }

  visible
}

// The lines from the first of these that's visible to the last.
fn trimmed_lines(axis: Axis, lines: Span) -> Span? {
  visible = visible_lines(axis, lines)
  Span { start: try visible.first(), end: (try visible.last()) + 1 }
}

pub fn trimmed(sheet: Sheet, cells: Cells) -> Cells? {
  Cells {
    rows: try trimmed_lines(sheet.rows, cells.rows),
    columns: try trimmed_lines(sheet.columns, cells.columns),
  }
}

// Lines that reach from the heading into the titles go on to the first visible line after them.
// Of those that begin in the titles, only the body part counts.
fn counted_lines(axis: Axis, lines: Span) -> Span {
  titles = titles_of(axis) else return lines
  if lines.start < titles.start < lines.end {
    last = first_visible_after(axis, titles) else titles.end
    return Span { ..lines, end: max(lines.end, last + 1) }
  }

  if not titles.has(lines.start) { return lines }
  Span { start: titles.end, end: max(lines.end, titles.end) }
}

pub fn counted(sheet: Sheet, cells: Cells) -> Cells {
  Cells {
    rows: counted_lines(sheet.rows, cells.rows),
    columns: counted_lines(sheet.columns, cells.columns),
  }
}

// The merged cells as they count, in reading order.
pub fn seen_cells(sheet: Sheet) -> List<Cells> {
  sheet.merges
    .filter_map(cells => trimmed(sheet, cells))
    .sorted_by(each => (each.rows.start, each.columns.start, each.rows.end, each.columns.end))
    .map(cells => counted(sheet, cells))
}

pub fn rows_in(merges: [Cells]) -> List<Span> { merges.map(cells => cells.rows) }

pub fn columns_in(merges: [Cells]) -> List<Span> { merges.map(cells => cells.columns) }

pub fn goes_through(cuts: [Int], lines: Span) -> Int {
  cuts.count(cut => lines.start < cut < lines.end)
}

pub fn is_whole(cells: Cells, row_cuts: [Int], column_cuts: [Int]) -> Bool {
  goes_through(row_cuts, cells.rows) + goes_through(column_cuts, cells.columns) == 0
}

// The parts that cuts, in any order, divide some lines into.
pub fn parts(lines: Span, cuts: [Int]) -> List<Span> {
  var spans = List<Span>(), start = lines.start
  for end in lines.start + 1..lines.end {
    if not cuts.has(end) { continue }
    spans.push(Span { start, end })
    start = end
  }

  spans + [Span { start, end: lines.end }]
}

pub fn cuts_of(strips: [Strip]) -> List<Int> {
  strips[1..].map(strip => strip.heading?.lines.start else strip.body.start)
}
