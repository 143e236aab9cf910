// Makes the random tables, setups and limits that the tests with a seed use.

import random
import widesheets {
  Axis, Cells, Length, Limit, Margins, Order, Paper, Percent, Setup, Sheet, Span, Turning,
}
import ./helpers { at_least, block }
import ./model/lines { parts }

pub const tables_for_each_seed = 20

pub fn any_setup(edit rng: random.Rng) -> Setup {
  Setup {
    paper: Paper { width: 8 + rng.below(10), height: 8 + rng.below(10) },
    margins: Margins {
      top: rng.below(3),
      right: rng.below(2),
      bottom: rng.below(2),
      left: rng.below(3),
    },
    turning: Turning.all[rng.below(3)],
    order: Order.all[rng.below(2)],
  }
}

// One of a limit's counts, which half of the time is left out.
pub fn any_count(edit rng: random.Rng, most: Int) -> Int? {
  if rng.below(2) == 0 { none } else { 1 + rng.below(most) }
}

pub fn any_limit(edit rng: random.Rng) -> Limit {
  Limit { pages: any_count(edit rng, 8), down: any_count(edit rng, 3) }
}

pub fn any_scale(edit rng: random.Rng) -> Percent { Percent(50 + rng.below(80)) }

pub fn three_scales(edit rng: random.Rng) -> List<Percent> {
  List.filled_by(3, _ => Percent(40 + rng.below(80)))
}

pub fn any_span(edit rng: random.Rng, count: Int) -> Span {
  start = rng.below(count)
  Span { start, end: start + 1 + rng.below(min(count - start, 5)) }
}

// A table of up to eight lines each way, with any titles at its start.
pub fn any_sheet(edit rng: random.Rng) -> Sheet {
  rows = any_axis(edit rng)
  columns = any_axis(edit rng)
  count = if rows.sizes.is_empty() or columns.sizes.is_empty() { 0 } else { rng.below(7) }
  merges = List.filled_by(count, _ => Cells {
    rows: any_span(edit rng, rows.sizes.size),
    columns: any_span(edit rng, columns.sizes.size),
  })

  Sheet { rows, columns, merges }
}

fn any_axis(edit rng: random.Rng) -> Axis {
  count = rng.below(9)
  titles = min(count, rng.below(5) / 2)
  Axis {
    sizes: List.filled_by(count, _ => Length(rng.below(6))),
    titles,
    breaks: List.filled_by(rng.below(5) / 2, _ => titles + rng.below(count - titles + 1)),
  }
}

// A table whose merged cells are small and many, so that they're likely to interlock.
pub fn crowded_sheet(edit rng: random.Rng) -> Sheet {
  rows = Axis { sizes: List.filled_by(7, _ => Length(1 + rng.below(3))), titles: rng.below(2) }
  columns = Axis { sizes: List.filled_by(7, _ => Length(1 + rng.below(3))), titles: rng.below(2) }
  merges = List.filled_by(3 + rng.below(8), _ => {
    top = rng.below(6)
    left = rng.below(6)
    block(top, min(top + 2 + rng.below(2), 7), left, min(left + 2 + rng.below(2), 7))
  })

  Sheet { rows, columns, merges }
}

// A table with merged cells that run its whole width or its whole length, and sometimes another.
pub fn banner_sheet(edit rng: random.Rng) -> Sheet {
  rows = Axis { sizes: List.filled(8, Length(3)), breaks: [rng.below(2) * rng.below(8)] }
  columns = Axis { sizes: List.filled(8, Length(3)) }
  all = Span { start: 0, end: 8 }
  var merges = List<Cells>()
  for _ in 0..=rng.below(2) {
    merges.push(Cells { rows: middle_span(edit rng), columns: all })
    merges.push(Cells { rows: all, columns: middle_span(edit rng) })
  }

  if rng.below(2) == 0 {
    merges.push(Cells { rows: any_span(edit rng, 8), columns: any_span(edit rng, 8) })
  }

  Sheet { rows, columns, merges }
}

fn middle_span(edit rng: random.Rng) -> Span {
  start = 1 + rng.below(4)
  Span { start, end: start + 2 + rng.below(2) }
}

// A table with about a third of its lines hidden, as a filter would leave it.
pub fn filtered_sheet(edit rng: random.Rng) -> Sheet {
  var sheet = if rng.below(2) == 0 { any_sheet(edit rng) } else { crowded_sheet(edit rng) }
  for edit size in sheet.rows.sizes { size = any_filtered_size(edit rng) }
  for edit size in sheet.columns.sizes { size = any_filtered_size(edit rng) }
  sheet
}

fn any_filtered_size(edit rng: random.Rng) -> Length {
  if rng.below(3) == 0 { 0 } else { Length(3 + rng.below(3)) }
}

// The same table with its titles moved anywhere, and often with a print area.
pub fn with_options(edit rng: random.Rng, sheet: Sheet) -> Sheet {
  rows = axis_with_options(edit rng, sheet.rows)
  Sheet { ..sheet, rows, columns: axis_with_options(edit rng, sheet.columns) }
}

fn axis_with_options(edit rng: random.Rng, axis: Axis) -> Axis {
  count = axis.sizes.size
  if count == 0 { return axis }

  titles = min(count, (1 + rng.below(5)) / 2)
  titles_start = rng.below(count - titles + 1)
  (one, other) = (rng.below(count), rng.below(count))
  Axis {
    ..axis,
    titles,
    titles_start,
    breaks: axis.breaks.filter(line => not (titles_start < line < titles_start + titles)),
    area: if rng.below(3) > 0 {
      none
    } else {
      Span { start: min(one, other), end: max(one, other) + 1 }
    },
  }
}

// One of the four kinds of table above, with those options.
pub fn report_sheet(edit rng: random.Rng) -> Sheet {
  sheet = match rng.below(4) {
    0 => any_sheet(edit rng)
    1 => filtered_sheet(edit rng)
    2 => banner_sheet(edit rng)
    else => crowded_sheet(edit rng)
  }

  with_options(edit rng, sheet)
}

// A table of any kind, with a minimum each way. It keeps just some of its merged cells, since the
// last cut can seldom move in a crowd of them.
pub fn sheet_with_minimums(edit rng: random.Rng) -> Sheet {
  sheet = match rng.below(4) {
    0 => filtered_sheet(edit rng)
    1 => banner_sheet(edit rng)
    2 => crowded_sheet(edit rng)
    else => report_sheet(edit rng)
  }

  Sheet {
    rows: at_least(sheet.rows, 1 + rng.below(3)),
    columns: at_least(sheet.columns, rng.below(5)),
    merges: sheet.merges.filter(_ => rng.below(2) == 0),
  }
}

// A table of any kind with its titles anywhere, up to three more breaks each way, and anything from
// none of its lines hidden to most of them. It sometimes has minimums.
pub fn filtered_report(edit rng: random.Rng) -> Sheet {
  sheet = report_sheet(edit rng)
  Sheet {
    rows: filtered_axis(edit rng, sheet.rows),
    columns: filtered_axis(edit rng, sheet.columns),
    merges: sheet.merges.filter(_ => rng.below(3) > 0),
  }
}

fn filtered_axis(edit rng: random.Rng, axis: Axis) -> Axis {
  fifths_hidden = rng.below(5)
  breaks = List
    .filled_by(rng.below(4), _ => rng.below(axis.sizes.size + 1))
    .filter(line => not (axis.titles_start < line < axis.titles_start + axis.titles))
  Axis {
    ..axis,
    sizes: axis.sizes.map(
      _ => Length(if rng.below(5) < fifths_hidden { 0 } else { 2 + rng.below(4) })
    ),
    breaks: axis.breaks + breaks,
    last_page_minimum: rng.below(2) * rng.below(4),
  }
}

// A table of 40 to 120 lines each way.
pub fn long_sheet(edit rng: random.Rng) -> Sheet {
  rows = long_axis(edit rng)
  columns = long_axis(edit rng)
  merges = List.filled_by(rng.below(60), _ => Cells {
    rows: any_span(edit rng, rows.sizes.size),
    columns: any_span(edit rng, columns.sizes.size),
  })

  Sheet { rows, columns, merges }
}

fn long_axis(edit rng: random.Rng) -> Axis {
  count = 40 + rng.below(81)
  titles = rng.below(4)
  Axis {
    sizes: List.filled_by(count, _ => Length(rng.below(6))),
    titles,
    breaks: List.filled_by(rng.below(5), _ => titles + rng.below(count - titles + 1)),
  }
}

// A table of 16 to 27 lines each way, with banners one after another in both directions, so that
// each has several pages to give up. Some banners are cut in two, and count twice. A few small
// cells may interlock.
pub fn striped_sheet(edit rng: random.Rng) -> Sheet {
  rows = striped_axis(edit rng)
  columns = striped_axis(edit rng)
  (height, width) = (rows.sizes.size, columns.sizes.size)
  var merges = List.filled_by(rng.below(4), _ => Cells {
    rows: any_span(edit rng, height),
    columns: any_span(edit rng, 8),
  })

  for (lines, length) in stripes(edit rng, height, width) {
    merges.push(Cells { rows: lines, columns: length })
  }

  for (lines, length) in stripes(edit rng, width, height) {
    merges.push(Cells { rows: length, columns: lines })
  }

  sheet = Sheet { rows, columns, merges }
  if rng.below(4) == 0 { with_options(edit rng, sheet) } else { sheet }
}

fn striped_axis(edit rng: random.Rng) -> Axis {
  count = 16 + rng.below(12)
  Axis {
    sizes: List.filled_by(count, _ => Length(if rng.below(12) == 0 { 0 } else { 10 })),
    breaks: [rng.below(2) * rng.below(count)],
  }
}

// The lines of each banner, among `count`, and those that it runs along in the other direction.
fn stripes(edit rng: random.Rng, count: Int, length: Int) -> List<(Span, Span)> {
  var banners = List<(Span, Span)>()
  for start in 0..count - 2 by 3 {
    for part in parts(Span { start: 0, end: length }, [rng.below(2) * length / 2]) {
      banners.push((Span { start, end: start + 3 }, part))
    }
  }

  banners
}
