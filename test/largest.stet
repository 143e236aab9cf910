// Runs and times the package on a table as large as a spreadsheet's: 1,048,576 rows by 16,384
// columns.

import widesheets { Axis, Cells, Layout, Length, Limit, Margins, Setup, Sheet, Span }

const row_count = 1_048_576
const column_count = 16_384

// There's a merged cell for nearly every row. Each is three rows high, and they all interlock.
fn bricks() -> List<Cells> {
  List.filled_by(row_count - 2, row => Cells {
    rows: Span { start: row, end: row + 3 },
    columns: Span { start: row * 2 % column_count, end: row * 2 % column_count + 2 },
  })
}

data WrongAnswer { name: Text }

// Prints how long a call takes, and fails unless it gives the expected scale and number of pages.
fn time(name: Str, scale: Int, pages: Int, run: fn() -> Layout fails widesheets.Problem) {
  start = Clock.monotonic()
  layout = run()
  Console.print(
    "{name}: {layout.page_count()} pages at {layout.scale}%, in {Clock.monotonic() - start}"
  )

  last = layout.page_of(row_count - 1, column_count - 1)
  if layout.scale != scale or layout.page_count() != pages or last != pages {
    fail WrongAnswer { name }
  }
}

fn main() {
  plain = Sheet {
    rows: Axis { sizes: List.filled_by(row_count, row => Length(300 + row % 7 * 20)), titles: 2 },
    columns: Axis { sizes: List.filled(column_count, Length(1280)), titles: 2 },
  }

  merged = Sheet { ..plain, merges: bricks() }
  setup = Setup { paper: widesheets.a4, margins: Margins.all(720), turning: :either }

  // Only the smallest scales meet this limit, so the search has to go through nearly all of them.
  limit = Limit { pages: 700_000 }
  time("paginate", 100, 38_837 * 1639, () => widesheets.paginate(plain, setup))
  time("paginate, merged", 100, 38_837 * 1639, () => widesheets.paginate(merged, setup))
  time("fit", 11, 4003 * 154, () => widesheets.fit(plain, setup, limit))
  time("fit, merged", 11, 2712 * 228, () => widesheets.fit(merged, setup, limit))
}
