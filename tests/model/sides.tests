// The model's ways to cut each direction of a table, and how it ranks them.

import widesheets { Axis, Cells, Margins, Paper, Setup, Sheet, Span, SplitReason }
import ./lines {
  area_of, body_lines, can_begin_page, columns_in, goes_through, is_visible_body, is_whole,
  page_lines, parts, rows_in, seen_cells, stays_with_titles, titles_of,
}

// One direction of a table, and the paper that it has between the margins.
pub data Side {
  axis: Axis,
  printable: Int,
  scale: Int,
  // The lines of the merged cells that could each be whole, and of those with an excuse not to be.
  keepable: List<Span> = [],
  excused: List<Span> = [],
}

// Both directions, on one paper at one scale, and the merged cells as they count.
pub data Sides { down: Side, across: Side, merges: List<Cells> }

pub fn Sides.new(sheet: Sheet, setup: Setup, is_sideways: Bool, scale: Int) -> Sides {
  Paper { width, height } = setup.paper
  Margins { top, right, bottom, left } = setup.margins
  (down, across) = if is_sideways { (width, height) } else { (height, width) }
  merges = seen_cells(sheet)
  var sides = Sides {
    down: Side { axis: sheet.rows, printable: down - top - bottom, scale },
    across: Side { axis: sheet.columns, printable: across - left - right, scale },
    merges,
  }

  for cells in merges {
    if sides.excuse(cells) is none {
      sides.down.keepable.push(cells.rows)
      sides.across.keepable.push(cells.columns)
    } else {
      sides.down.excused.push(cells.rows)
      sides.across.excused.push(cells.columns)
    }
  }

  sides
}

// Why a merged cell would be split if it were the only one.
pub fn Sides.excuse(self, cells: Cells) -> SplitReason? {
  if not is_whole(cells, @down.manual_cuts(), @across.manual_cuts()) { return :manual_break }
  if @down.fits(cells.rows) and @across.fits(cells.columns) { none } else { :too_large }
}

pub fn Sides.whole_cells(self, row_cuts: [Int], column_cuts: [Int]) -> List<Cells> {
  @merges.filter(cells => is_whole(cells, row_cuts, column_cuts))
}

pub fn Sides.can_be_whole(self, kept: [Cells]) -> Bool {
  not @down.cuttings_around(rows_in(kept)).is_empty()
    and not @across.cuttings_around(columns_in(kept)).is_empty()
}

fn Side.fits(self, lines: Span) -> Bool {
  page_lines(@axis, lines).sum(line => Int(@axis.sizes[line])) * @scale <= @printable * 100
}

// A manual break makes a cut if there are visible
// body lines on both sides of it, and it's the last such break before the next of those lines.
fn Side.manual_cuts(self) -> List<Int> {
  visible = body_lines(@axis).filter(line => is_visible_body(@axis, line))
  titles = titles_of(@axis) else Span { start: 0, end: 0 }
  are_titles_visible = @axis.sizes[titles.start..titles.end].any(size => size > 0)
  breaks = @axis.breaks
    .map(line => if line == titles.start or stays_with_titles(@axis, line) {
      titles.end
    } else {
      line
    })
    .filter(cut => visible.any(line => line < cut))
    .filter(cut => visible.any(line => line >= cut) or (cut == titles.end and are_titles_visible))
  breaks.filter(
    cut => breaks.all(later => later <= cut or visible.any(line => cut <= line < later))
  )
}

// Every set of cuts that keeps the manual breaks and leaves no page overfull.
fn Side.all_cuttings(self) -> List<List<Int>> {
  manual = @manual_cuts()
  var cuttings: List<List<Int>> = [[]]
  for i, line in body_lines(@axis) {
    if i == 0 or not can_begin_page(@axis, line) { continue }
    with_cut = cuttings.map(cuts => cuts + [line])
    cuttings = if manual.has(line) { with_cut } else { cuttings + with_cut }
  }

  cuttings.filter(cuts => parts(area_of(@axis), cuts).all(lines => @fits(lines)))
}

// Every way to cut that goes through none of these merged cells.
fn Side.cuttings_around(self, kept: [Span]) -> List<List<Int>> {
  @all_cuttings().filter(cuts => kept.all(lines => goes_through(cuts, lines) == 0))
}

// The parts between manual breaks of these merged cells that fit a page.
fn Side.pieces_of(self, merged: [Span]) -> List<Span> {
  manual = @manual_cuts()
  merged.flat_map(lines => parts(lines, manual)).filter(piece => @fits(piece))
}

// The cuts that do least harm come first, then those that make the fewest pages, and then those
// that come latest.
fn Side.ranked(self, cuttings: [List<Int>]) -> List<List<Int>> {
  pieces = @pieces_of(@excused)
  cuttings.sorted_by(
    cuts => (harm(cuts, @keepable), harm(cuts, pieces), cuts.size, cuts.map(cut => -cut))
  )
}

fn harm(cuts: [Int], merged: [Span]) -> Int { merged.sum(lines => goes_through(cuts, lines)) }

// Every way to cut that misses the `kept` cells, with the best first.
pub fn Side.ranked_cuts(self, kept: [Span]) -> List<List<Int>> { @ranked(@cuttings_around(kept)) }

// For each number of pages that there can be, the best cuts that miss the `kept` cells. The best of
// all come first, and just the first `sizes` of them are returned. This is for a table that's too
// long to try every way. It works back from the end, and tries each end for each page.
pub fn Side.best_cuts_of_each_size(
  self,
  kept: [Span],
  sizes: Int = Int.max_value(),
) -> List<List<Int>> {
  count = area_of(@axis).end
  body = body_lines(@axis)
  manual = @manual_cuts()
  first = body.first() else return [[]]
  var best = Map<Int, List<List<Int>>>()
  for start in body.reversed() {
    if start > first and not can_begin_page(@axis, start) { continue }
    var cuttings = List<List<Int>>()
    for end in start + 1..=count {
      lines = Span { start, end }
      if not @fits(lines) or goes_through(manual, lines) > 0 { break }
      if end == count { cuttings.push([]) }
      if best.get(end) is some(rests) and kept.all(each => goes_through([end], each) == 0) {
        for rest in rests { cuttings.push([end] + rest) }
      }
    }

    var chosen = List<List<Int>>()
    for cuts in @ranked(cuttings) {
      if chosen.size < sizes and chosen.all(better => better.size != cuts.size) {
        chosen.push(cuts)
      }
    }

    best[start] = chosen
  }

  best.get(first) else []
}

// If the last page is short, this tries every way to cut that differs just in an earlier last cut.
pub fn Side.with_minimum(self, cuts: List<Int>) -> List<Int> {
  minimum = @axis.last_page_minimum
  if cuts.is_empty() or @counts_from_end(cuts)[0] >= minimum { return cuts }

  last = cuts.size - 1
  pieces = @pieces_of(@keepable + @excused)
  choices = @all_cuttings()
    .filter(other => other.size == cuts.size and other[..last] == cuts[..last])
    .filter(other => @counts_from_end(other)[..2].all(count => count >= minimum))
    .filter(other => pieces.all(piece => goes_through(other, piece) <= goes_through(cuts, piece)))
  choices.max_by(other => other[last]) else cuts
}

// How many body lines can be seen on each page, from the last page to the first.
fn Side.counts_from_end(self, cuts: [Int]) -> List<Int> {
  parts(area_of(@axis), cuts)
    .map(lines => body_lines(@axis).count(line => lines.has(line) and @axis.sizes[line] > 0))
    .reversed()
}
