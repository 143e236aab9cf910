// Checks the spec's rules against a model that tries every way to cut a small table, and a plain
// search on a long one.

import random
import widesheets { Axis, Cells, Frame, Layout, Length, Limit, Margins, Order, Page, Paper }
import widesheets { PaperLength, Percent, Setup, Sheet, Span, Split, SplitReason, Strip, Turning }
import widesheets { fit, paginate, percents }
import ./helpers { at_least, block, lines_on, on_paper, tens }

pub const tables_for_each_seed = 20
const limits_for_each_table = 10

fn any_axis(edit rng: random.Rng) -> Axis {
  count = rng.below(9)
  titles = min(count, rng.below(5) / 2)
  Axis {
    sizes: List.filled_by(count, _ => Length(rng.below(6))),
    titles,
    breaks: List.filled_by(rng.below(5) / 2, _ => titles + rng.below(count - titles + 1)),
  }
}

fn any_span(edit rng: random.Rng, count: Int) -> Span {
  start = rng.below(count)
  Span { start, end: start + 1 + rng.below(min(count - start, 5)) }
}

fn any_sheet(edit rng: random.Rng) -> Sheet {
  rows = any_axis(edit rng)
  columns = any_axis(edit rng)
  count = if rows.sizes.is_empty() or columns.sizes.is_empty() { 0 } else { rng.below(7) }
  merges = List.filled_by(count, _ => Cells {
    rows: any_span(edit rng, rows.sizes.size),
    columns: any_span(edit rng, columns.sizes.size),
  })

  Sheet { rows, columns, merges }
}

// A table whose merged cells are small and many, so that they're likely to interlock.
fn crowded_sheet(edit rng: random.Rng) -> Sheet {
  rows = Axis { sizes: List.filled_by(7, _ => Length(1 + rng.below(3))), titles: rng.below(2) }
  columns = Axis { sizes: List.filled_by(7, _ => Length(1 + rng.below(3))), titles: rng.below(2) }
  merges = List.filled_by(3 + rng.below(8), _ => {
    top = rng.below(6)
    left = rng.below(6)
    block(top, min(top + 2 + rng.below(2), 7), left, min(left + 2 + rng.below(2), 7))
  })

  Sheet { rows, columns, merges }
}

// A table with merged cells that run its whole width or its whole length, and sometimes another.
fn banner_sheet(edit rng: random.Rng) -> Sheet {
  rows = Axis { sizes: List.filled(8, Length(3)), breaks: [rng.below(2) * rng.below(8)] }
  columns = Axis { sizes: List.filled(8, Length(3)) }
  all = Span { start: 0, end: 8 }
  var merges = List<Cells>()
  for _ in 0..=rng.below(2) {
    merges.push(Cells { rows: middle_span(edit rng), columns: all })
    merges.push(Cells { rows: all, columns: middle_span(edit rng) })
  }

  if rng.below(2) == 0 {
    merges.push(Cells { rows: any_span(edit rng, 8), columns: any_span(edit rng, 8) })
  }

  Sheet { rows, columns, merges }
}

fn middle_span(edit rng: random.Rng) -> Span {
  start = 1 + rng.below(4)
  Span { start, end: start + 2 + rng.below(2) }
}

// A table with about a third of its lines hidden, as a filter would leave it.
fn filtered_sheet(edit rng: random.Rng) -> Sheet {
  var sheet = if rng.below(2) == 0 { any_sheet(edit rng) } else { crowded_sheet(edit rng) }
  for edit size in sheet.rows.sizes { size = any_filtered_size(edit rng) }
  for edit size in sheet.columns.sizes { size = any_filtered_size(edit rng) }
  sheet
}

fn any_filtered_size(edit rng: random.Rng) -> Length {
  if rng.below(3) == 0 { 0 } else { Length(3 + rng.below(3)) }
}

// One of those tables with its titles moved anywhere, and often with a print area.
fn report_sheet(edit rng: random.Rng) -> Sheet {
  sheet = match rng.below(4) {
    0 => any_sheet(edit rng)
    1 => filtered_sheet(edit rng)
    2 => banner_sheet(edit rng)
    else => crowded_sheet(edit rng)
  }

  with_options(edit rng, sheet)
}

fn with_options(edit rng: random.Rng, sheet: Sheet) -> Sheet {
  rows = axis_with_options(edit rng, sheet.rows)
  Sheet { ..sheet, rows, columns: axis_with_options(edit rng, sheet.columns) }
}

fn axis_with_options(edit rng: random.Rng, axis: Axis) -> Axis {
  count = axis.sizes.size
  if count == 0 { return axis }

  titles = min(count, (1 + rng.below(5)) / 2)
  titles_start = rng.below(count - titles + 1)
  (one, other) = (rng.below(count), rng.below(count))
  Axis {
    ..axis,
    titles,
    titles_start,
    breaks: axis.breaks.filter(line => not (titles_start < line < titles_start + titles)),
    area: if rng.below(3) > 0 {
      none
    } else {
      Span { start: min(one, other), end: max(one, other) + 1 }
    },
  }
}

pub fn any_setup(edit rng: random.Rng) -> Setup {
  Setup {
    paper: Paper { width: 8 + rng.below(10), height: 8 + rng.below(10) },
    margins: Margins {
      top: rng.below(3),
      right: rng.below(2),
      bottom: rng.below(2),
      left: rng.below(3),
    },
    turning: Turning.all[rng.below(3)],
    order: Order.all[rng.below(2)],
  }
}

fn area_of(axis: Axis) -> Span { axis.area else Span { start: 0, end: axis.sizes.size } }

// The title lines, or none if the area has lines before them and none after them.
fn titles_of(axis: Axis) -> Span? {
  titles = Span { start: axis.titles_start, end: axis.titles_start + axis.titles }
  area = area_of(axis)
  if axis.titles == 0 or (area.start < titles.start and area.end <= titles.end) { return none }
  titles
}

fn is_title(axis: Axis, line: Int) -> Bool { titles_of(axis) is some(titles) and titles.has(line) }

fn is_body(axis: Axis, line: Int) -> Bool { area_of(axis).has(line) and not is_title(axis, line) }

fn is_visible_body(axis: Axis, line: Int) -> Bool { is_body(axis, line) and axis.sizes[line] > 0 }

fn is_printed(axis: Axis, line: Int) -> Bool { is_body(axis, line) or is_title(axis, line) }

fn body_lines(axis: Axis) -> List<Int> {
  List.filled_by(axis.sizes.size, line => line).filter(line => is_body(axis, line))
}

fn first_visible_after(axis: Axis, titles: Span) -> Int? {
  try body_lines(axis).first_where(line => line >= titles.end and axis.sizes[line] > 0)
}

// The line is the first visible one after the titles, or a hidden one between.
fn stays_with_titles(axis: Axis, line: Int) -> Bool {
  titles_of(axis) is some(titles)
    and first_visible_after(axis, titles) is some(last)
    and titles.end <= line <= last
}

// No cut comes between two lines that both stay with the titles.
fn can_begin_page(axis: Axis, line: Int) -> Bool {
  not (stays_with_titles(axis, line - 1) and stays_with_titles(axis, line))
}

// All that a page shows, if it has the body lines that are among these. It has the titles unless it
// has only heading lines.
fn page_lines(axis: Axis, lines: Span) -> List<Int> {
  var shown = List<Int>()
  for line in lines.start..lines.end {
    if is_body(axis, line) { shown.push(line) }
  }

  titles = titles_of(axis) else return shown
  if shown.last() is some(last) and last < titles.start { return shown }
  for line in titles.start..titles.end { shown.push(line) }
  shown.sorted()
}

pub fn visible_lines(axis: Axis, lines: Span) -> List<Int> {
  var visible = List<Int>()
  for line in lines.start..lines.end {
    if axis.sizes[line] > 0 and is_printed(axis, line) { visible.push(line) }
  }

  visible
}

// The lines from the first of these that's visible to the last.
fn trimmed_lines(axis: Axis, lines: Span) -> Span? {
  visible = visible_lines(axis, lines)
  Span { start: try visible.first(), end: (try visible.last()) + 1 }
}

fn trimmed(sheet: Sheet, cells: Cells) -> Cells? {
  Cells {
    rows: try trimmed_lines(sheet.rows, cells.rows),
    columns: try trimmed_lines(sheet.columns, cells.columns),
  }
}

// Lines that reach from the heading into the titles go on to the first visible line after them.
// Of those that begin in the titles, only the body part counts.
fn counted_lines(axis: Axis, lines: Span) -> Span {
  titles = titles_of(axis) else return lines
  if lines.start < titles.start < lines.end {
    last = first_visible_after(axis, titles) else titles.end
    return Span { ..lines, end: max(lines.end, last + 1) }
  }

  if not titles.has(lines.start) { return lines }
  Span { start: titles.end, end: max(lines.end, titles.end) }
}

fn counted(sheet: Sheet, cells: Cells) -> Cells {
  Cells {
    rows: counted_lines(sheet.rows, cells.rows),
    columns: counted_lines(sheet.columns, cells.columns),
  }
}

// The merged cells as they count, in reading order.
fn seen_cells(sheet: Sheet) -> List<Cells> {
  sheet.merges
    .filter_map(cells => trimmed(sheet, cells))
    .sorted_by(each => (each.rows.start, each.columns.start, each.rows.end, each.columns.end))
    .map(cells => counted(sheet, cells))
}

// One direction of a table, and the paper that it has between the margins.
data Side { axis: Axis, printable: Int, scale: Int }

fn sides(sheet: Sheet, setup: Setup, is_sideways: Bool, scale: Int) -> (Side, Side) {
  Paper { width, height } = setup.paper
  Margins { top, right, bottom, left } = setup.margins
  down = if is_sideways { width } else { height }
  across = if is_sideways { height } else { width }
  (
    Side { axis: sheet.rows, printable: down - top - bottom, scale },
    Side { axis: sheet.columns, printable: across - left - right, scale },
  )
}

fn Side.fits(self, lines: Span) -> Bool {
  page_lines(@axis, lines).sum(line => Int(@axis.sizes[line])) * @scale <= @printable * 100
}

fn goes_through(cuts: [Int], lines: Span) -> Int {
  cuts.count(cut => lines.start < cut < lines.end)
}

// A cut is written as the first body line after it. A manual break makes one if there are visible
// body lines on both sides of it, and it's the last such break before the next of those lines.
fn Side.manual_cuts(self) -> List<Int> {
  visible = body_lines(@axis).filter(line => is_visible_body(@axis, line))
  titles = titles_of(@axis) else Span { start: 0, end: 0 }
  are_titles_visible = @axis.sizes[titles.start..titles.end].any(size => size > 0)
  breaks = @axis.breaks
    .map(line => if line == titles.start or stays_with_titles(@axis, line) {
      titles.end
    } else {
      line
    })
    .filter(cut => visible.any(line => line < cut))
    .filter(cut => visible.any(line => line >= cut) or (cut == titles.end and are_titles_visible))
  breaks.filter(
    cut => breaks.all(later => later <= cut or visible.any(line => cut <= line < later))
  )
}

// The parts that cuts, in any order, divide some lines into.
fn parts(lines: Span, cuts: [Int]) -> List<Span> {
  var spans = List<Span>(), start = lines.start
  for end in lines.start + 1..lines.end {
    if not cuts.has(end) { continue }
    spans.push(Span { start, end })
    start = end
  }

  spans + [Span { start, end: lines.end }]
}

// Every set of cuts that keeps the manual breaks and leaves no page overfull.
fn Side.all_cuttings(self) -> List<List<Int>> {
  manual = @manual_cuts()
  var cuttings: List<List<Int>> = [[]]
  for i, line in body_lines(@axis) {
    if i == 0 or not can_begin_page(@axis, line) { continue }
    with_cut = cuttings.map(cuts => cuts + [line])
    cuttings = if manual.has(line) { with_cut } else { cuttings + with_cut }
  }

  cuttings.filter(cuts => parts(area_of(@axis), cuts).all(lines => @fits(lines)))
}

// Why a merged cell would be split if it were the only one.
fn excuse(down: Side, across: Side, cells: Cells) -> SplitReason? {
  breaks =
    goes_through(down.manual_cuts(), cells.rows) + goes_through(across.manual_cuts(), cells.columns)
  if breaks > 0 { return :manual_break }
  if down.fits(cells.rows) and across.fits(cells.columns) { none } else { :too_large }
}

fn is_whole(cells: Cells, row_cuts: [Int], column_cuts: [Int]) -> Bool {
  goes_through(row_cuts, cells.rows) + goes_through(column_cuts, cells.columns) == 0
}

// Every way to cut that goes through none of these merged cells.
fn Side.cuttings_around(self, kept: [Span]) -> List<List<Int>> {
  @all_cuttings().filter(cuts => kept.all(lines => goes_through(cuts, lines) == 0))
}

fn can_be_whole(down: Side, across: Side, kept: [Cells]) -> Bool {
  not down.cuttings_around(kept.map(cells => cells.rows)).is_empty()
    and not across.cuttings_around(kept.map(cells => cells.columns)).is_empty()
}

// Of the cuts that miss the `kept` cells, those that do least harm, then make the fewest pages, and
// then come latest. Each merged cell comes with whether it has an excuse for being split.
fn Side.best_cuts(self, merges: [(Span, Bool)], kept: [Span]) -> List<Int>? {
  cuttings = @cuttings_around(kept)
  try cuttings.min_by(cuts => @rank(merges, cuts))
}

// All of those cuts, with the best first.
fn Side.ranked_cuts(self, merges: [(Span, Bool)], kept: [Span]) -> List<List<Int>> {
  @cuttings_around(kept).sorted_by(cuts => @rank(merges, cuts))
}

fn Side.rank(self, merges: [(Span, Bool)], cuts: [Int]) -> (Int, Int, Int, List<Int>) {
  manual = @manual_cuts()
  var cells = 0, pieces = 0
  for (lines, has_excuse) in merges {
    if not has_excuse { cells += goes_through(cuts, lines) }
    for piece in parts(lines, manual) {
      if has_excuse and @fits(piece) { pieces += goes_through(cuts, piece) }
    }
  }

  (cells, pieces, cuts.size, cuts.map(cut => -cut))
}

// `best_cuts`, for a table that's too long to try every way. It works back from the end, and tries
// each end for each page.
fn Side.best_cuts_from_end(self, merges: [(Span, Bool)], kept: [Span]) -> List<Int>? {
  count = area_of(@axis).end
  body = body_lines(@axis)
  manual = @manual_cuts()
  first = body.first() else return []
  var best = Map<Int, List<Int>>()
  for start in body.reversed() {
    if start > first and not can_begin_page(@axis, start) { continue }
    var cuttings = List<List<Int>>()
    for end in start + 1..=count {
      lines = Span { start, end }
      if not @fits(lines) or goes_through(manual, lines) > 0 { break }
      if end == count { cuttings.push([]) }
      if best.get(end) is some(rest) and kept.all(each => goes_through([end], each) == 0) {
        cuttings.push([end] + rest)
      }
    }

    if cuttings.min_by(cuts => @rank(merges, cuts)) is some(cuts) { best[start] = cuts }
  }

  try best.get(first)
}

data Answer {
  scale: Int,
  is_sideways: Bool,
  row_cuts: List<Int>,
  column_cuts: List<Int>,
  splits: List<Split>,
}

fn Answer.page_count(self) -> Int { (@row_cuts.size + 1) * (@column_cuts.size + 1) }

fn model(sheet: Sheet, setup: Setup, is_sideways: Bool, scale: Int) -> Answer? {
  (down, across) = sides(sheet, setup, is_sideways, scale)
  merges = seen_cells(sheet)
  rows = merges.map(cells => (cells.rows, excuse(down, across, cells) is not none))
  columns = merges.map(cells => (cells.columns, excuse(down, across, cells) is not none))

  // Each direction is cut by itself. Then every cell that can be whole as well is, in reading
  // order.
  draft_rows = try down.best_cuts(rows, [])
  draft_columns = try across.best_cuts(columns, [])
  var kept = merges.filter(cells => is_whole(cells, draft_rows, draft_columns))
  for cells in merges {
    if not kept.has(cells) and can_be_whole(down, across, kept + [cells]) { kept.push(cells) }
  }

  row_cuts = try down.best_cuts(rows, kept.map(cells => cells.rows))
  column_cuts = try across.best_cuts(columns, kept.map(cells => cells.columns))

  var splits = List<Split>()
  for merge, given in sheet.merges {
    cells = counted(sheet, trimmed(sheet, given) else continue)
    if not is_whole(cells, row_cuts, column_cuts) {
      splits.push(Split { merge, reason: excuse(down, across, cells) else :interlocked })
    }
  }

  Answer { scale, is_sideways, row_cuts, column_cuts, splits }
}

fn Answer.meets(self, limit: Limit) -> Bool {
  @page_count() <= (limit.pages else Int.max_value())
    and @row_cuts.size < (limit.down else Int.max_value())
    and @column_cuts.size < (limit.across else Int.max_value())
}

// The same cells are split, on few enough pages.
fn Answer.squeezed(self, sheet: Sheet, setup: Setup, limit: Limit) -> Answer? {
  (down, across) = sides(sheet, setup, @is_sideways, @scale)
  merges = seen_cells(sheet)
  whole = merges.filter(cells => is_whole(cells, @row_cuts, @column_cuts))
  rows = merges.map(cells => (cells.rows, excuse(down, across, cells) is not none))
  columns = merges.map(cells => (cells.columns, excuse(down, across, cells) is not none))
  @within(
    limit,
    down.ranked_cuts(rows, whole.map(cells => cells.rows)),
    across.ranked_cuts(columns, whole.map(cells => cells.columns)),
  )
}

// Across gives up pages, or else down, or else both. Then the rows are chosen as if the columns
// took their fewest, and the columns use what's left. The choices of cuts come with the best first.
fn Answer.within(self, limit: Limit, rows: [List<Int>], columns: [List<Int>]) -> Answer? {
  if @with_columns(limit, columns) is some(answer) { return answer }
  if @with_rows(limit, rows) is some(answer) { return answer }

  narrowest = Answer { ..self, column_cuts: try columns.min_by(cuts => cuts.size) }
  (try narrowest.with_rows(limit, rows)).with_columns(limit, columns)
}

// The same, with the first of these cuts between the rows that meets the limit.
fn Answer.with_rows(self, limit: Limit, choices: [List<Int>]) -> Answer? {
  answers = choices.map(row_cuts => Answer { ..self, row_cuts })
  try answers.first_where(answer => answer.meets(limit))
}

fn Answer.with_columns(self, limit: Limit, choices: [List<Int>]) -> Answer? {
  answers = choices.map(column_cuts => Answer { ..self, column_cuts })
  try answers.first_where(answer => answer.meets(limit))
}

fn best_answer(sheet: Sheet, setup: Setup, limit: Limit, scales: [Percent]) -> Answer? {
  for scale in scales.sorted().reversed() {
    var usual = List<Answer>()
    if setup.turning != :sideways and model(sheet, setup, false, scale) is some(answer) {
      usual.push(answer)
    }

    if setup.turning != :upright and model(sheet, setup, true, scale) is some(answer) {
      usual.push(answer)
    }

    answers = usual.filter(answer => answer.meets(limit))
      + usual
        .filter(answer => not answer.meets(limit))
        .filter_map(answer => answer.squeezed(sheet, setup, limit))
    best = answers.min_by(answer => {
      gives_up_pages = not usual.has(answer)
      (answer.splits.size, gives_up_pages, answer.page_count(), answer.is_sideways)
    })

    if best is some(answer) { return answer.with_minimums(sheet, setup) }
  }

  none
}

fn Answer.with_minimums(self, sheet: Sheet, setup: Setup) -> Answer {
  (down, across) = sides(sheet, setup, @is_sideways, @scale)
  merges = seen_cells(sheet)
  Answer {
    ..self,
    row_cuts: down.with_minimum(@row_cuts, merges.map(cells => cells.rows)),
    column_cuts: across.with_minimum(@column_cuts, merges.map(cells => cells.columns)),
  }
}

// How many body lines can be seen on each page, from the last page to the first.
fn Side.counts_from_end(self, cuts: [Int]) -> List<Int> {
  parts(area_of(@axis), cuts)
    .map(lines => body_lines(@axis).count(line => lines.has(line) and @axis.sizes[line] > 0))
    .reversed()
}

// If the last page is short, this tries every way to cut that differs just in an earlier last cut.
fn Side.with_minimum(self, cuts: List<Int>, merges: [Span]) -> List<Int> {
  minimum = @axis.last_page_minimum
  if cuts.is_empty() or @counts_from_end(cuts)[0] >= minimum { return cuts }

  last = cuts.size - 1
  pieces = merges.flat_map(lines => parts(lines, @manual_cuts())).filter(piece => @fits(piece))
  choices = @all_cuttings()
    .filter(other => other.size == cuts.size and other[..last] == cuts[..last])
    .filter(other => @counts_from_end(other)[..2].all(count => count >= minimum))
    .filter(other => pieces.all(piece => goes_through(other, piece) <= goes_through(cuts, piece)))
  choices.max_by(other => other[last]) else cuts
}

fn cuts_of(strips: [Strip]) -> List<Int> {
  strips[1..].map(strip => strip.heading?.lines.start else strip.body.start)
}

fn answer_of(layout: Layout) -> Answer? {
  Answer {
    scale: layout.scale,
    is_sideways: layout.orientation == :sideways,
    row_cuts: cuts_of(layout.row_strips),
    column_cuts: cuts_of(layout.column_strips),
    splits: layout.splits,
  }
}

test "paginate agrees with the model" (seed: u64) {
  var rng = random.new(seed)
  for _ in 0..tables_for_each_seed {
    sheet = any_sheet(edit rng)
    setup = any_setup(edit rng)
    scale = Percent(50 + rng.below(80))
    answer = answer_of(paginate(sheet, setup, scale)) catch _ { none }
    expect answer == best_answer(sheet, setup, Limit {}, [scale])
  }
}

test "paginate agrees with the model when merged cells interlock" (seed: u64) {
  var rng = random.new(seed)
  for _ in 0..tables_for_each_seed / 4 {
    sheet = crowded_sheet(edit rng)
    setup = any_setup(edit rng)
    answer = answer_of(paginate(sheet, setup)) catch _ { none }
    expect answer == best_answer(sheet, setup, Limit {}, [100])
  }
}

test "the order of the merged cells makes no difference to the cuts" (seed: u64) {
  var rng = random.new(seed)
  for _ in 0..tables_for_each_seed {
    sheet = crowded_sheet(edit rng)
    setup = any_setup(edit rng)
    forward = fit(sheet, setup, Limit {})
    backward = fit(Sheet { ..sheet, merges: sheet.merges.reversed() }, setup, Limit {})
    expect forward.pages() == backward.pages()
  }
}

// This looks only at which cells are whole, and knows nothing of how the cuts are chosen.
test "no cuts would keep another merged cell whole as well as those that are" (seed: u64) {
  var rng = random.new(seed)
  for _ in 0..tables_for_each_seed / 4 {
    sheet = crowded_sheet(edit rng)
    setup = any_setup(edit rng)
    layout = fit(sheet, setup, Limit {}, percents(10, 150))
    (down, across) = sides(sheet, setup, layout.orientation == :sideways, layout.scale)
    whole = sheet.merges.filter(
      cells => is_whole(cells, cuts_of(layout.row_strips), cuts_of(layout.column_strips))
    )
    expect whole.size + layout.splits.size == sheet.merges.size
    for split in layout.splits {
      expect not can_be_whole(down, across, whole + [sheet.merges[split.merge]])
    }
  }
}

// A table of 40 to 120 lines each way.
fn long_sheet(edit rng: random.Rng) -> Sheet {
  rows = long_axis(edit rng)
  columns = long_axis(edit rng)
  merges = List.filled_by(rng.below(60), _ => Cells {
    rows: any_span(edit rng, rows.sizes.size),
    columns: any_span(edit rng, columns.sizes.size),
  })

  Sheet { rows, columns, merges }
}

fn long_axis(edit rng: random.Rng) -> Axis {
  count = 40 + rng.below(81)
  titles = rng.below(4)
  Axis {
    sizes: List.filled_by(count, _ => Length(rng.below(6))),
    titles,
    breaks: List.filled_by(rng.below(5), _ => titles + rng.below(count - titles + 1)),
  }
}

test "a long table has the best cuts that keep its whole cells whole" (seed: u64) {
  var rng = random.new(seed)
  sheet = long_sheet(edit rng)
  expect_best_cuts(edit rng, sheet)
}

test "so does a long table with a heading or an area" (seed: u64) {
  var rng = random.new(seed)
  sheet = long_sheet(edit rng)
  report = with_options(edit rng, sheet)
  expect_best_cuts(edit rng, report)
}

fn expect_best_cuts(edit rng: random.Rng, sheet: Sheet) {
  setup = any_setup(edit rng)
  layout = fit(sheet, setup, Limit {}, percents(10, 20 + rng.below(80)))
  (down, across) = sides(sheet, setup, layout.orientation == :sideways, layout.scale)
  row_cuts = cuts_of(layout.row_strips)
  column_cuts = cuts_of(layout.column_strips)
  merges = seen_cells(sheet)
  whole = merges.filter(cells => is_whole(cells, row_cuts, column_cuts))

  rows = merges.map(cells => (cells.rows, excuse(down, across, cells) is not none))
  expect down.best_cuts_from_end(rows, whole.map(cells => cells.rows)) == row_cuts
  columns = merges.map(cells => (cells.columns, excuse(down, across, cells) is not none))
  expect across.best_cuts_from_end(columns, whole.map(cells => cells.columns)) == column_cuts
}

fn any_count(edit rng: random.Rng, most: Int) -> Int? {
  if rng.below(2) == 0 { none } else { 1 + rng.below(most) }
}

test "fit agrees with the model" (seed: u64) {
  var rng = random.new(seed)
  for _ in 0..tables_for_each_seed / 4 {
    sheet = any_sheet(edit rng)
    setup = any_setup(edit rng)
    limit = Limit {
      pages: any_count(edit rng, 8),
      across: any_count(edit rng, 3),
      down: any_count(edit rng, 3),
    }

    scales = List.filled_by(5, _ => Percent(30 + rng.below(120)))
    answer = answer_of(fit(sheet, setup, limit, scales)) catch _ { none }
    expect answer == best_answer(sheet, setup, limit, scales)
  }
}

test "fit agrees with the model when paginate just misses the limit" (seed: u64) {
  var rng = random.new(seed)
  for _ in 0..tables_for_each_seed / 4 {
    sheet = if rng.below(4) == 0 { crowded_sheet(edit rng) } else { banner_sheet(edit rng) }
    setup = Setup { ..any_setup(edit rng), paper: Paper { width: 14, height: 14 + rng.below(4) } }
    usual = fit(sheet, setup, Limit {})
    down = usual.pages_down() - 1
    across = usual.pages_across() - 1
    limits = [
      Limit { down },
      Limit { across },
      Limit { down, across },
      Limit { pages: usual.page_count() - 1 },
    ]
    limit = limits[rng.below(limits.size)]
    scales = [usual.scale, 70].list()
    answer = answer_of(fit(sheet, setup, limit, scales)) catch _ { none }
    expect answer == best_answer(sheet, setup, limit, scales)
  }
}

// A small table on paper that's far from square, so that the two ways often split different cells.
test "fit turns the paper as the model does, when one way just misses the limit" (seed: u64) {
  var rng = random.new(seed)
  for _ in 0..tables_for_each_seed / 4 {
    merges = List.filled_by(2 + rng.below(2), _ => Cells {
      rows: any_span(edit rng, 6),
      columns: any_span(edit rng, 6),
    })

    sheet = Sheet { rows: tens(6), columns: tens(6), merges }
    setup = Setup { paper: Paper { width: 30, height: 40 }, turning: :either }
    upright = fit(sheet, Setup { ..setup, turning: :upright }, Limit {})
    sideways = fit(sheet, Setup { ..setup, turning: :sideways }, Limit {})
    limit = Limit { pages: max(upright.page_count(), sideways.page_count()) - 1 }
    answer = answer_of(fit(sheet, setup, limit, [100])) catch _ { none }
    expect answer == best_answer(sheet, setup, limit, [100])
  }
}

test "fit agrees with the model when many lines are hidden" (seed: u64) {
  var rng = random.new(seed)
  for _ in 0..tables_for_each_seed / 4 {
    sheet = filtered_sheet(edit rng)
    setup = any_setup(edit rng)
    limit = Limit { pages: any_count(edit rng, 8) }
    answer = answer_of(fit(sheet, setup, limit, [70, 100])) catch _ { none }
    expect answer == best_answer(sheet, setup, limit, [70, 100])
  }
}

test "trimming what's hidden off any of the merged cells changes no page" (seed: u64) {
  var rng = random.new(seed)
  for _ in 0..tables_for_each_seed {
    sheet = filtered_sheet(edit rng)
    var merges = List<Cells>()
    for given in sheet.merges {
      if rng.below(4) == 0 {
        merges.push(given)
      } else if trimmed(sheet, given) is some(cells) {
        merges.push(cells)
      }
    }

    setup = any_setup(edit rng)
    limit = Limit { pages: 9 + rng.below(4), down: 3 }
    first = fit(sheet, setup, limit)
    second = fit(Sheet { ..sheet, merges }, setup, limit)
    expect first.scale == second.scale and first.orientation == second.orientation
    expect first.pages() == second.pages() and first.splits.size == second.splits.size
  }
}

// Goes along a page from its margin, and returns where it passes the first of some lines, and how
// far it then goes among them.
fn walk(
  axis: Axis,
  strip: Strip,
  margin: Int,
  scale: Int,
  lines: Span,
) -> (PaperLength, PaperLength)? {
  var position = margin * 100, starts = List<Int>(), length = 0
  own = Span { start: strip.heading?.lines.start else strip.body.start, end: strip.body.end }
  for line in page_lines(axis, own) {
    size = axis.sizes[line]
    if lines.has(line) {
      starts.push(position)
      length += size * scale
    }

    position += size * scale
  }

  (PaperLength.units(try starts.first()), PaperLength.units(length))
}

fn frame_on(page: Page, sheet: Sheet, margins: Margins, scale: Int, cells: Cells) -> Frame? {
  (x, width) = try walk(sheet.columns, page.columns, margins.left, scale, cells.columns)
  (y, height) = try walk(sheet.rows, page.rows, margins.top, scale, cells.rows)
  Frame { x, y, width, height }
}

test "cells are placed where a walk along the page finds them" (seed: u64) {
  var rng = random.new(seed)
  for _ in 0..tables_for_each_seed {
    sheet = any_sheet(edit rng)
    expect_frames(edit rng, sheet)
    report = report_sheet(edit rng)
    expect_frames(edit rng, report)
  }
}

fn expect_frames(edit rng: random.Rng, sheet: Sheet) {
  setup = any_setup(edit rng)
  layout = fit(sheet, setup, Limit {}, percents(20, 20 + rng.below(200)))
  for page in layout.pages() {
    for cells in sheet.merges {
      expect layout.place(page.number, cells)
        == frame_on(page, sheet, setup.margins, layout.scale, cells)
    }
  }
}

test "every body cell is on exactly one page" (seed: u64) {
  var rng = random.new(seed)
  for _ in 0..tables_for_each_seed {
    sheet = any_sheet(edit rng)
    layout = fit(sheet, any_setup(edit rng), Limit {}, [20, 100])
    pages = layout.pages()
    for row in sheet.rows.titles..sheet.rows.sizes.size {
      for column in sheet.columns.titles..sheet.columns.sizes.size {
        homes = pages.filter(page => page.has(row, column))
        expect homes.size == 1 and layout.page_of(row, column) == homes[0].number
      }
    }
  }
}

test "paginate agrees with the model when there's a heading or an area" (seed: u64) {
  var rng = random.new(seed)
  for _ in 0..tables_for_each_seed / 2 {
    sheet = report_sheet(edit rng)
    setup = any_setup(edit rng)
    scale = Percent(50 + rng.below(80))
    answer = answer_of(paginate(sheet, setup, scale)) catch _ { none }
    expect answer == best_answer(sheet, setup, Limit {}, [scale])
  }
}

test "fit agrees with the model when there's a heading or an area" (seed: u64) {
  var rng = random.new(seed)
  for _ in 0..tables_for_each_seed / 4 {
    sheet = report_sheet(edit rng)
    setup = any_setup(edit rng)
    limit = Limit { pages: any_count(edit rng, 8), down: any_count(edit rng, 3) }
    scales = List.filled_by(3, _ => Percent(40 + rng.below(80)))
    answer = answer_of(fit(sheet, setup, limit, scales)) catch _ { none }
    expect answer == best_answer(sheet, setup, limit, scales)
  }
}

test "each page shows its share of the area, with the titles if a line comes after them" (
  seed: u64,
) {
  var rng = random.new(seed)
  for _ in 0..tables_for_each_seed {
    sheet = report_sheet(edit rng)
    layout = fit(sheet, any_setup(edit rng), Limit {})
    for (axis, strips) in [(sheet.rows, layout.row_strips), (sheet.columns, layout.column_strips)] {
      expect strips.map(lines_on)
        == parts(area_of(axis), cuts_of(strips)).map(lines => page_lines(axis, lines))
      for strip in strips {
        expect strip.table_offset == axis.sizes[..strip.body.start].sum(size => Int(size))
        heading = strip.heading else continue
        expect heading.table_offset == axis.sizes[..heading.lines.start].sum(size => Int(size))
      }
    }

    pages = layout.pages()
    for row in 0..sheet.rows.sizes.size {
      for column in 0..sheet.columns.sizes.size {
        homes = pages.filter(page => page.has(row, column)).map(page => page.number)
        expect homes.size == Int(is_body(sheet.rows, row) and is_body(sheet.columns, column))
        expect layout.page_of(row, column) == homes.first()
      }
    }
  }
}

// Gives the lines that aren't printed other sizes, and adds breaks before some of them.
fn disturbed(edit rng: random.Rng, axis: Axis) -> Axis {
  var other = copy axis
  for line in 0..axis.sizes.size {
    if is_printed(axis, line) { continue }
    other.sizes[line] = Length(rng.below(3) * 50)
    is_between_titles = axis.titles_start < line < axis.titles_start + axis.titles
    if not is_between_titles and rng.below(2) == 0 { other.breaks.push(line) }
  }

  other
}

test "what isn't printed changes no cut, scale or orientation" (seed: u64) {
  var rng = random.new(seed)
  for _ in 0..tables_for_each_seed {
    sheet = report_sheet(edit rng)
    rows = disturbed(edit rng, sheet.rows)
    var other = Sheet { ..sheet, rows, columns: disturbed(edit rng, sheet.columns) }
    for row in 0..rows.sizes.size {
      if is_printed(rows, row) or sheet.columns.sizes.is_empty() { continue }
      other.merges.push(Cells {
        rows: Span { start: row, end: row + 1 },
        columns: any_span(edit rng, sheet.columns.sizes.size),
      })
    }

    setup = any_setup(edit rng)
    limit = Limit { pages: 9 + rng.below(4), down: 3 }
    expect answer_of(fit(sheet, setup, limit)) == answer_of(fit(other, setup, limit))
  }
}

// A table of any kind, with a minimum each way. It keeps just some of its merged cells, since the
// last cut can seldom move in a crowd of them.
fn sheet_with_minimums(edit rng: random.Rng) -> Sheet {
  sheet = match rng.below(4) {
    0 => filtered_sheet(edit rng)
    1 => banner_sheet(edit rng)
    2 => crowded_sheet(edit rng)
    else => report_sheet(edit rng)
  }

  Sheet {
    rows: at_least(sheet.rows, 1 + rng.below(3)),
    columns: at_least(sheet.columns, rng.below(5)),
    merges: sheet.merges.filter(_ => rng.below(2) == 0),
  }
}

test "paginate agrees with the model when the last pages have minimums" (seed: u64) {
  var rng = random.new(seed)
  for _ in 0..tables_for_each_seed / 2 {
    sheet = sheet_with_minimums(edit rng)
    setup = any_setup(edit rng)
    scale = Percent(50 + rng.below(80))
    answer = answer_of(paginate(sheet, setup, scale)) catch _ { none }
    expect answer == best_answer(sheet, setup, Limit {}, [scale])
  }
}

test "fit agrees with the model when the last pages have minimums" (seed: u64) {
  var rng = random.new(seed)
  for _ in 0..tables_for_each_seed / 4 {
    sheet = sheet_with_minimums(edit rng)
    setup = any_setup(edit rng)
    limit = Limit { pages: any_count(edit rng, 8), down: any_count(edit rng, 3) }
    scales = List.filled_by(3, _ => Percent(40 + rng.below(80)))
    answer = answer_of(fit(sheet, setup, limit, scales)) catch _ { none }
    expect answer == best_answer(sheet, setup, limit, scales)
  }
}

test "a minimum for the rows of a long table changes nothing but their last cut" (seed: u64) {
  var rng = random.new(seed)
  for _ in 0..tables_for_each_seed / 4 {
    long = long_sheet(edit rng)
    sheet = with_options(edit rng, long)
    asking = Sheet { ..sheet, rows: at_least(sheet.rows, 2 + rng.below(4)) }
    setup = any_setup(edit rng)
    limit = Limit { down: 10 + rng.below(20) }
    usual = fit(sheet, setup, limit)
    layout = fit(asking, setup, limit)
    expect layout.scale == usual.scale and layout.orientation == usual.orientation
    expect layout.column_strips == usual.column_strips and layout.splits == usual.splits
    expect layout.pages_down() == usual.pages_down()

    earlier = max(usual.pages_down() - 2, 0)
    expect layout.row_strips[..earlier] == usual.row_strips[..earlier]
  }
}

// A table of any kind with its titles anywhere, up to three more breaks each way, and anything from
// none of its lines hidden to most of them. It sometimes has minimums.
pub fn filtered_report(edit rng: random.Rng) -> Sheet {
  sheet = report_sheet(edit rng)
  Sheet {
    rows: filtered_axis(edit rng, sheet.rows),
    columns: filtered_axis(edit rng, sheet.columns),
    merges: sheet.merges.filter(_ => rng.below(3) > 0),
  }
}

fn filtered_axis(edit rng: random.Rng, axis: Axis) -> Axis {
  fifths_hidden = rng.below(5)
  breaks = List
    .filled_by(rng.below(4), _ => rng.below(axis.sizes.size + 1))
    .filter(line => not (axis.titles_start < line < axis.titles_start + axis.titles))
  Axis {
    ..axis,
    sizes: axis.sizes.map(
      _ => Length(if rng.below(5) < fifths_hidden { 0 } else { 2 + rng.below(4) })
    ),
    breaks: axis.breaks + breaks,
    last_page_minimum: rng.below(2) * rng.below(4),
  }
}

test "the first page with the titles has the first visible line after them" (seed: u64) {
  var rng = random.new(seed)
  for _ in 0..tables_for_each_seed {
    sheet = filtered_report(edit rng)
    layout = fit(sheet, any_setup(edit rng), Limit {})
    for (axis, strips) in [(sheet.rows, layout.row_strips), (sheet.columns, layout.column_strips)] {
      titles = titles_of(axis) else continue
      line = first_visible_after(axis, titles) else continue
      expect strips.first_where(strip => strip.titles == titles) is some(first)
        and first.body.has(line)
    }
  }
}

test "every page has a visible body line, unless it's the only one, or the only one with the titles" (
  seed: u64,
) {
  var rng = random.new(seed)
  for _ in 0..tables_for_each_seed {
    sheet = filtered_report(edit rng)
    layout = fit(sheet, any_setup(edit rng), Limit {})
    for (axis, strips) in [(sheet.rows, layout.row_strips), (sheet.columns, layout.column_strips)] {
      with_titles = strips.filter(strip => strip.titles == titles_of(axis))
      for strip in strips {
        expect lines_on(strip).any(line => is_visible_body(axis, line))
          or strips == [strip]
          or with_titles == [strip]
      }
    }
  }
}

// The lines that are left when the hidden body lines are deleted.
fn remaining_lines(axis: Axis) -> List<Int> {
  List
    .filled_by(axis.sizes.size, line => line)
    .filter(line => axis.sizes[line] > 0 or not is_body(axis, line))
}

// The number that a line then has. A deleted one gives its place to the next.
fn new_number(axis: Axis, line: Int) -> Int { remaining_lines(axis).count(other => other < line) }

fn new_span(axis: Axis, lines: Span) -> Span {
  Span { start: new_number(axis, lines.start), end: new_number(axis, lines.end) }
}

// Returns none if no visible line follows the titles, or if nothing would be left of the area.
fn axis_after_deleting(axis: Axis) -> Axis? {
  titles = Span { start: axis.titles_start, end: axis.titles_start + axis.titles }
  if axis.titles > 0 and first_visible_after(axis, titles) is none { return none }

  area = axis.area.map(lines => new_span(axis, lines))
  if area is some(lines) and lines.start == lines.end { return none }
  Axis {
    ..axis,
    sizes: remaining_lines(axis).map(line => axis.sizes[line]),
    titles_start: new_number(axis, axis.titles_start),
    breaks: axis.breaks.map(line => new_number(axis, line)),
    area,
  }
}

fn after_deleting(sheet: Sheet) -> Sheet? {
  merges = sheet.merges
    .map(cells => Cells {
      rows: new_span(sheet.rows, cells.rows),
      columns: new_span(sheet.columns, cells.columns),
    })
    .filter(cells => cells.rows.start < cells.rows.end and cells.columns.start < cells.columns.end)
  Sheet {
    rows: try axis_after_deleting(sheet.rows),
    columns: try axis_after_deleting(sheet.columns),
    merges,
  }
}

// The visible lines of each strip, by the numbers that they have after deleting.
fn lines_seen(axis: Axis, strips: [Strip]) -> List<List<Int>> {
  strips.map(
    strip => lines_on(strip)
      .filter(line => axis.sizes[line] > 0)
      .map(line => new_number(axis, line))
  )
}

data Seen {
  scale: Int,
  paper: Paper,
  rows: List<List<Int>>,
  columns: List<List<Int>>,
  splits: List<(Span, Span, SplitReason)>,
}

fn seen_when_fitted(sheet: Sheet, setup: Setup, limit: Limit) -> Seen? {
  layout = fit(sheet, setup, limit, [40, 70, 100]) catch _ { return none }
  Seen {
    scale: layout.scale,
    paper: layout.paper,
    rows: lines_seen(sheet.rows, layout.row_strips),
    columns: lines_seen(sheet.columns, layout.column_strips),
    splits: layout.splits.map(split => {
      cells = sheet.merges[split.merge]
      (new_span(sheet.rows, cells.rows), new_span(sheet.columns, cells.columns), split.reason)
    }),
  }
}

test "hiding body lines puts the same things on paper as deleting them" (seed: u64) {
  var rng = random.new(seed)
  for _ in 0..tables_for_each_seed {
    sheet = filtered_report(edit rng)
    shorter = after_deleting(sheet) else continue
    setup = any_setup(edit rng)
    one_fewer = fit(sheet, setup, Limit {}).page_count() - 1
    for limit in [Limit {}, Limit { pages: one_fewer }] {
      expect seen_when_fitted(sheet, setup, limit) == seen_when_fitted(shorter, setup, limit)
    }
  }
}

// A table of 16 to 27 lines each way, with banners one after another in both directions, so that
// each has several pages to give up. Some banners are cut in two, and count twice. A few small
// cells may interlock.
fn striped_sheet(edit rng: random.Rng) -> Sheet {
  rows = striped_axis(edit rng)
  columns = striped_axis(edit rng)
  (height, width) = (rows.sizes.size, columns.sizes.size)
  var merges = List.filled_by(rng.below(4), _ => Cells {
    rows: any_span(edit rng, height),
    columns: any_span(edit rng, 8),
  })

  for (lines, length) in stripes(edit rng, height, width) {
    merges.push(Cells { rows: lines, columns: length })
  }

  for (lines, length) in stripes(edit rng, width, height) {
    merges.push(Cells { rows: length, columns: lines })
  }

  sheet = Sheet { rows, columns, merges }
  if rng.below(4) == 0 { with_options(edit rng, sheet) } else { sheet }
}

fn striped_axis(edit rng: random.Rng) -> Axis {
  count = 16 + rng.below(12)
  Axis {
    sizes: List.filled_by(count, _ => Length(if rng.below(12) == 0 { 0 } else { 10 })),
    breaks: [rng.below(2) * rng.below(count)],
  }
}

// The lines of each banner, among `count`, and those that it runs along in the other direction.
fn stripes(edit rng: random.Rng, count: Int, length: Int) -> List<(Span, Span)> {
  var banners = List<(Span, Span)>()
  for start in 0..count - 2 by 3 {
    for part in parts(Span { start: 0, end: length }, [rng.below(2) * length / 2]) {
      banners.push((Span { start, end: start + 3 }, part))
    }
  }

  banners
}

// For each number of pages that there can be, the best cuts that miss the `kept` cells. The best of
// all come first. Like `best_cuts_from_end`, it tries each end for each page.
fn Side.best_cuts_of_each_size(self, merges: [(Span, Bool)], kept: [Span]) -> List<List<Int>> {
  count = area_of(@axis).end
  body = body_lines(@axis)
  manual = @manual_cuts()
  first = body.first() else return [[]]
  var best = Map<Int, List<List<Int>>>()
  for start in body.reversed() {
    if start > first and not can_begin_page(@axis, start) { continue }
    var cuttings = List<List<Int>>()
    for end in start + 1..=count {
      lines = Span { start, end }
      if not @fits(lines) or goes_through(manual, lines) > 0 { break }
      if end == count { cuttings.push([]) }
      if best.get(end) is some(rests) and kept.all(each => goes_through([end], each) == 0) {
        for rest in rests { cuttings.push([end] + rest) }
      }
    }

    var chosen = List<List<Int>>()
    for cuts in cuttings.sorted_by(each => @rank(merges, each)) {
      if chosen.all(better => better.size != cuts.size) { chosen.push(cuts) }
    }

    best[start] = chosen
  }

  best.get(first) else []
}

test "no better cuts meet the limit, given those of the other direction" (seed: u64) {
  var rng = random.new(seed)
  sheet = striped_sheet(edit rng)
  setup = on_paper(40, 40)
  usual = paginate(sheet, setup)
  (down, across) = sides(sheet, setup, false, 100)
  merges = seen_cells(sheet)
  whole =
    merges.filter(cells => is_whole(cells, cuts_of(usual.row_strips), cuts_of(usual.column_strips)))
  rows = down.best_cuts_of_each_size(
    merges.map(cells => (cells.rows, excuse(down, across, cells) is not none)),
    whole.map(cells => cells.rows),
  )
  columns = across.best_cuts_of_each_size(
    merges.map(cells => (cells.columns, excuse(down, across, cells) is not none)),
    whole.map(cells => cells.columns),
  )

  for _ in 0..limits_for_each_table {
    limit = Limit {
      pages: usual.page_count() - rng.below(usual.page_count() / 3 + 1),
      down: usual.pages_down() - rng.below(2) * rng.below(3),
      across: usual.pages_across() - rng.below(2) * rng.below(3),
    }

    fitted = answer_of(fit(sheet, setup, limit, [100])) catch :limit_not_met { none }
    expect answer_of(usual) is some(first) and fitted == first.within(limit, rows, columns)
    answer = fitted else continue
    expect answer.with_rows(limit, rows) == answer and answer.with_columns(limit, columns) == answer
  }
}
