// Runs and times the package on a table as large as a spreadsheet's: 1,048,576 rows by 16,384
// columns.

import widesheets { Axis, Cells, Layout, Length, Limit, Margins, Paper, Setup, Sheet, Span }

const row_count = 1_048_576
const column_count = 16_384

// There's a merged cell for nearly every row. Each is three rows high, and they all interlock.
fn bricks() -> List<Cells> {
  List.filled_by(row_count - 2, row => {
    left = row * 2 % column_count
    block(row, row + 3, left, left + 2)
  })
}

fn block(top: Int, bottom: Int, left: Int, right: Int) -> Cells {
  Cells { rows: Span { start: top, end: bottom }, columns: Span { start: left, end: right } }
}

// A page has room for three rows and three columns of size 10.
const small_page = Setup { paper: Paper { width: 30, height: 30 } }

// A page has room for three such columns, and for all of the rows if they're of size 1.
const long_page = Setup { paper: Paper { width: 30, height: row_count } }

// The first six columns, where the merged cells are. The rest are hidden.
fn six_columns() -> Axis {
  Axis { sizes: List.filled_by(column_count, column => Length(if column < 6 { 10 } else { 0 })) }
}

// In every four rows, one merged cell has to be split, and the first cuts split another as well.
fn knots() -> Sheet {
  tops = List.filled_by(row_count / 4, knot => knot * 4)
  var merges = List<Cells>()
  for top in tops {
    merges.extend([
      block(top + 1, top + 4, 5, 6),
      block(top + 2, top + 3, 0, 3),
      block(top, top + 2, 2, 5),
    ])
  }

  Sheet {
    rows: Axis { sizes: List.filled(row_count, Length(10)), breaks: tops },
    columns: six_columns(),
    merges,
  }
}

// Half of the merged cells tie all of the rows, which fit on a page, into one run, from the bottom
// up. The other half are split, so it would take hours if each had to walk along that run.
fn chain() -> Sheet {
  merges = List.filled_by(row_count - 2, row => block(row, row + 3, row % 2 * 2, row % 2 * 2 + 3))
  Sheet {
    rows: Axis { sizes: List.filled(row_count, Length(1)) },
    columns: six_columns(),
    merges: merges.reversed(),
  }
}

// Each banner is too wide for a page, and keeping its rows together would take extra pages.
fn banners() -> Sheet {
  Sheet {
    rows: Axis { sizes: List.filled(row_count, Length(10)) },
    columns: six_columns(),
    merges: List.filled_by(row_count / 2, pair => block(pair * 2, pair * 2 + 2, 0, 6)),
  }
}

// The same banners, of which some are listed up to 500 more times. So the pages that can be given
// up have hundreds of different costs, which the search has to tell apart.
fn uneven_banners() -> Sheet {
  var sheet = banners()
  for pair in 0..1500 {
    for _ in 0..pair / 3 { sheet.merges.push(block(pair * 2, pair * 2 + 2, 0, 6)) }
  }

  sheet
}

// There's a manual break before every row. After the title, the first half of the rows are hidden,
// and then all but one in 1,024.
fn departments() -> Sheet {
  sizes = List.filled_by(row_count, row => {
    is_visible = row == 0 or (row >= row_count / 2 and row % 1024 == 0)
    Length(if is_visible { 10 } else { 0 })
  })

  Sheet {
    rows: Axis { sizes, titles: 1, breaks: List.filled_by(row_count, row => row) },
    columns: six_columns(),
  }
}

// Only the four rows in the middle are visible. Each merged cell has a long run of hidden rows at
// both ends, or has no others, so it would take minutes to trim them a row at a time.
fn filtered() -> Sheet {
  middle = row_count / 2
  sizes = List.filled_by(row_count, row => Length(if middle <= row < middle + 4 { 10 } else { 0 }))
  var merges = List<Cells>()
  for top in 0..row_count / 4 {
    merges.extend([
      block(top, row_count - top, 0, 1),
      block(top, middle + 2, 1, 2),
      block(middle + 2, row_count - top, 3, column_count),
      block(top, middle, 2, 4),
    ])
  }

  Sheet { rows: Axis { sizes }, columns: six_columns(), merges }
}

// The bricks again, with a thousand titles halfway down, of which only the first is visible. The
// area leaves out the first quarter of the rows, so the second is a heading.
fn report() -> Sheet {
  middle = row_count / 2
  Sheet {
    rows: Axis {
      sizes: List.filled_by(
        row_count,
        row => Length(if middle < row < middle + 1000 { 0 } else { 300 }),
      ),
      titles: 1000,
      titles_start: middle,
      area: Span { start: row_count / 4, end: row_count },
    },
    columns: Axis { sizes: List.filled(column_count, Length(1280)), titles: 2, titles_start: 2 },
    merges: bricks(),
  }
}

// The last row is alone on the second page, which asks for a quarter of the rows. Merged cells tie
// together those from the middle on, so the cut has to pass over half a million of them.
fn lopsided() -> Sheet {
  middle = row_count / 2
  Sheet {
    rows: Axis {
      sizes: List.filled_by(row_count, row => Length(if row == 0 { 2 } else { 1 })),
      last_page_minimum: row_count / 4,
    },
    columns: six_columns(),
    merges: List.filled_by(middle - 2, row => block(middle + row, middle + row + 2, 0, 1)),
  }
}

data WrongAnswer { name: Text }

// Prints how long a call takes, and fails unless it gives the expected scale, and the expected
// numbers of pages and of splits.
fn time(
  name: Str,
  scale: Int,
  pages: Int,
  splits: Int,
  run: fn() -> Layout fails widesheets.Problem,
) {
  start = Clock.monotonic()
  layout = run()
  Console.print(
    "{name}: {layout.page_count()} pages at {layout.scale}%, in {Clock.monotonic() - start}"
  )

  last = layout.page_of(row_count - 1, column_count - 1)
  if layout.scale != scale
      or layout.page_count() != pages
      or last != pages
      or layout.splits.size != splits {
    fail WrongAnswer { name }
  }
}

fn time_splitting(name: Str, sheet: Sheet, setup: Setup, pages: Int, splits: Int) {
  time("paginate, {name}", 100, pages, splits, () => widesheets.paginate(sheet, setup))
}

// Every banner is split between two pages across, and each page down spares some from another cut.
fn time_banners(name: Str, sheet: Sheet, down: Int) {
  time(
    "fit, {name}",
    100,
    down * 2,
    sheet.merges.size,
    () => widesheets.fit(sheet, small_page, Limit { down }),
  )
}

fn main() {
  plain = Sheet {
    rows: Axis { sizes: List.filled_by(row_count, row => Length(300 + row % 7 * 20)), titles: 2 },
    columns: Axis { sizes: List.filled(column_count, Length(1280)), titles: 2 },
  }

  bricked = Sheet { ..plain, merges: bricks() }
  setup = Setup { paper: widesheets.a4, margins: Margins.all(720), turning: :either }

  // Only the smallest scales meet this limit, so the search has to go through nearly all of them.
  limit = Limit { pages: 700_000 }
  time("paginate", 100, 38_837 * 1639, 0, () => widesheets.paginate(plain, setup))

  // Each cut between rows splits two cells, and upright paper needs fewer of those cuts.
  time(
    "paginate, merged",
    100,
    25_827 * 2731,
    2 * 25_826,
    () => widesheets.paginate(bricked, setup),
  )
  time("fit", 11, 4003 * 154, 0, () => widesheets.fit(plain, setup, limit))
  time("fit, merged", 11, 2712 * 228, 2 * 2711, () => widesheets.fit(bricked, setup, limit))

  headed = report()
  time("paginate, report", 100, 15_606 * 2731, 2 * 15_605, () => widesheets.paginate(headed, setup))
  time("fit, report", 14, 2150 * 293, 2 * 2149, () => widesheets.fit(headed, setup, limit))

  time_splitting("knots", knots(), small_page, row_count / 2 * 2, row_count / 4)
  time_splitting("chain", chain(), long_page, 2, row_count / 2 - 1)
  time_splitting("filtered", filtered(), small_page, 4, row_count / 4)
  time_splitting("departments", departments(), small_page, 512 * 2, 0)

  uneven = lopsided()
  time_splitting("minimum", uneven, long_page, 4, 0)
  if widesheets.fit(uneven, long_page, Limit {}).row_strips[1].body.start != row_count / 2 {
    fail WrongAnswer { name: "fit, minimum" }
  }

  fewest = (row_count + 2) / 3
  time_banners("banners", banners(), fewest)
  time_banners("banners, one page fewer", banners(), row_count / 2 - 1)
  time_banners("uneven banners", uneven_banners(), fewest + 333)
}
