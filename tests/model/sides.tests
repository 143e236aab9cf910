// The model's ways to cut each direction of a table, and how it ranks them.

import widesheets { Axis, Cells, Margins, Paper, Setup, Sheet, Span, SplitReason }
import ./lines {
  area_of, body_lines, can_begin_page, goes_through, is_visible_body, page_lines, parts,
  stays_with_titles, titles_of,
}

// One direction of a table, and the paper that it has between the margins.
pub data Side { axis: Axis, printable: Int, scale: Int }

pub fn sides(sheet: Sheet, setup: Setup, is_sideways: Bool, scale: Int) -> (Side, Side) {
  Paper { width, height } = setup.paper
  Margins { top, right, bottom, left } = setup.margins
  down = if is_sideways { width } else { height }
  across = if is_sideways { height } else { width }
  (
    Side { axis: sheet.rows, printable: down - top - bottom, scale },
    Side { axis: sheet.columns, printable: across - left - right, scale },
  )
}

// Why a merged cell would be split if it were the only one.
pub fn excuse(down: Side, across: Side, cells: Cells) -> SplitReason? {
  breaks =
    goes_through(down.manual_cuts(), cells.rows) + goes_through(across.manual_cuts(), cells.columns)
  if breaks > 0 { return :manual_break }
  if down.fits(cells.rows) and across.fits(cells.columns) { none } else { :too_large }
}

pub fn can_be_whole(down: Side, across: Side, kept: [Cells]) -> Bool {
  not down.cuttings_around(kept.map(cells => cells.rows)).is_empty()
    and not across.cuttings_around(kept.map(cells => cells.columns)).is_empty()
}

fn Side.fits(self, lines: Span) -> Bool {
  page_lines(@axis, lines).sum(line => Int(@axis.sizes[line])) * @scale <= @printable * 100
}

// A manual break makes a cut if there are visible
// body lines on both sides of it, and it's the last such break before the next of those lines.
fn Side.manual_cuts(self) -> List<Int> {
  visible = body_lines(@axis).filter(line => is_visible_body(@axis, line))
  titles = titles_of(@axis) else Span { start: 0, end: 0 }
  are_titles_visible = @axis.sizes[titles.start..titles.end].any(size => size > 0)
  breaks = @axis.breaks
    .map(line => if line == titles.start or stays_with_titles(@axis, line) {
      titles.end
    } else {
      line
    })
    .filter(cut => visible.any(line => line < cut))
    .filter(cut => visible.any(line => line >= cut) or (cut == titles.end and are_titles_visible))
  breaks.filter(
    cut => breaks.all(later => later <= cut or visible.any(line => cut <= line < later))
  )
}

// Every set of cuts that keeps the manual breaks and leaves no page overfull.
fn Side.all_cuttings(self) -> List<List<Int>> {
  manual = @manual_cuts()
  var cuttings: List<List<Int>> = [[]]
  for i, line in body_lines(@axis) {
    if i == 0 or not can_begin_page(@axis, line) { continue }
    with_cut = cuttings.map(cuts => cuts + [line])
    cuttings = if manual.has(line) { with_cut } else { cuttings + with_cut }
  }

  cuttings.filter(cuts => parts(area_of(@axis), cuts).all(lines => @fits(lines)))
}

// Every way to cut that goes through none of these merged cells.
fn Side.cuttings_around(self, kept: [Span]) -> List<List<Int>> {
  @all_cuttings().filter(cuts => kept.all(lines => goes_through(cuts, lines) == 0))
}

fn Side.rank(self, merges: [(Span, Bool)], cuts: [Int]) -> (Int, Int, Int, List<Int>) {
  manual = @manual_cuts()
  var cells = 0, pieces = 0
  for (lines, has_excuse) in merges {
    if not has_excuse { cells += goes_through(cuts, lines) }
    for piece in parts(lines, manual) {
      if has_excuse and @fits(piece) { pieces += goes_through(cuts, piece) }
    }
  }

  (cells, pieces, cuts.size, cuts.map(cut => -cut))
}

// Of the cuts that miss the `kept` cells, those that do least harm, then make the fewest pages, and
// then come latest. Each merged cell comes with whether it has an excuse for being split.
pub fn Side.best_cuts(self, merges: [(Span, Bool)], kept: [Span]) -> List<Int>? {
  cuttings = @cuttings_around(kept)
  try cuttings.min_by(cuts => @rank(merges, cuts))
}

// All of those cuts, with the best first.
pub fn Side.ranked_cuts(self, merges: [(Span, Bool)], kept: [Span]) -> List<List<Int>> {
  @cuttings_around(kept).sorted_by(cuts => @rank(merges, cuts))
}

// `best_cuts`, for a table that's too long to try every way. It works back from the end, and tries
// each end for each page.
pub fn Side.best_cuts_from_end(self, merges: [(Span, Bool)], kept: [Span]) -> List<Int>? {
  count = area_of(@axis).end
  body = body_lines(@axis)
  manual = @manual_cuts()
  first = body.first() else return []
  var best = Map<Int, List<Int>>()
  for start in body.reversed() {
    if start > first and not can_begin_page(@axis, start) { continue }
    var cuttings = List<List<Int>>()
    for end in start + 1..=count {
      lines = Span { start, end }
      if not @fits(lines) or goes_through(manual, lines) > 0 { break }
      if end == count { cuttings.push([]) }
      if best.get(end) is some(rest) and kept.all(each => goes_through([end], each) == 0) {
        cuttings.push([end] + rest)
      }
    }

    if cuttings.min_by(cuts => @rank(merges, cuts)) is some(cuts) { best[start] = cuts }
  }

  try best.get(first)
}

// For each number of pages that there can be, the best cuts that miss the `kept` cells. The best of
// all come first. Like `best_cuts_from_end`, it tries each end for each page.
pub fn Side.best_cuts_of_each_size(self, merges: [(Span, Bool)], kept: [Span]) -> List<List<Int>> {
  count = area_of(@axis).end
  body = body_lines(@axis)
  manual = @manual_cuts()
  first = body.first() else return [[]]
  var best = Map<Int, List<List<Int>>>()
  for start in body.reversed() {
    if start > first and not can_begin_page(@axis, start) { continue }
    var cuttings = List<List<Int>>()
    for end in start + 1..=count {
      lines = Span { start, end }
      if not @fits(lines) or goes_through(manual, lines) > 0 { break }
      if end == count { cuttings.push([]) }
      if best.get(end) is some(rests) and kept.all(each => goes_through([end], each) == 0) {
        for rest in rests { cuttings.push([end] + rest) }
      }
    }

    var chosen = List<List<Int>>()
    for cuts in cuttings.sorted_by(each => @rank(merges, each)) {
      if chosen.all(better => better.size != cuts.size) { chosen.push(cuts) }
    }

    best[start] = chosen
  }

  best.get(first) else []
}

// If the last page is short, this tries every way to cut that differs just in an earlier last cut.
pub fn Side.with_minimum(self, cuts: List<Int>, merges: [Span]) -> List<Int> {
  minimum = @axis.last_page_minimum
  if cuts.is_empty() or @counts_from_end(cuts)[0] >= minimum { return cuts }

  last = cuts.size - 1
  pieces = merges.flat_map(lines => parts(lines, @manual_cuts())).filter(piece => @fits(piece))
  choices = @all_cuttings()
    .filter(other => other.size == cuts.size and other[..last] == cuts[..last])
    .filter(other => @counts_from_end(other)[..2].all(count => count >= minimum))
    .filter(other => pieces.all(piece => goes_through(other, piece) <= goes_through(cuts, piece)))
  choices.max_by(other => other[last]) else cuts
}

// How many body lines can be seen on each page, from the last page to the first.
fn Side.counts_from_end(self, cuts: [Int]) -> List<Int> {
  parts(area_of(@axis), cuts)
    .map(lines => body_lines(@axis).count(line => lines.has(line) and @axis.sizes[line] > 0))
    .reversed()
}
