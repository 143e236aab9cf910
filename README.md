# widesheets
Cuts a table that's too wide and too long for one sheet of paper into a grid of pages, with repeated titles, unbroken merged cells and a fitted scale. It works out what goes where, and leaves the drawing to you.

Add it to a Stet program with `stet add DIR print/widesheets`, where DIR is this folder.

```stet
import print/widesheets { Axis, Cells, Length, Limit, Margins, Setup, Sheet, Span }

fn main() {
  // Any unit will do. These lengths are in twips (1,440 to the inch), as `a4` is.
  sheet = Sheet {
    rows: Axis { sizes: List.filled(70, Length(300)), titles: 1, breaks: [30] },
    columns: Axis { sizes: List.filled(25, Length(1400)), titles: 1 },
    merges: [Cells { rows: Span { start: 5, end: 7 }, columns: Span { start: 12, end: 15 } }],
  }

  setup = Setup { paper: widesheets.a4, margins: Margins.all(720), turning: :either }
  layout = widesheets.fit(sheet, setup, Limit { pages: 4 })
  Console.print("{layout.orientation.name} at {layout.scale}%")

  for page in layout.pages() {
    rows = page.rows.body
    columns = page.columns.body
    Console.print("{page.number}: rows {rows.start}..{rows.end}, columns {columns.start}..{columns.end}")
  }
}
```
It prints:
```
sideways at 78%
1: rows 1..30, columns 1..12
2: rows 30..70, columns 1..12
3: rows 1..30, columns 12..25
4: rows 30..70, columns 12..25
```
Rows and columns are counted from 0, and pages from 1. A span includes its start but not its end. `titles: 1` repeats the first row or column on every page, and `breaks: [30]` starts a page at row 30.

| Call | What it does |
|-|-|
| `paginate(sheet, setup, scale = 100)` | Cuts the table at that scale, in percent. |
| `fit(sheet, setup, limit, permitted = percents(10, 100))` | Cuts it at the largest permitted scale that meets the limit. A `Limit` can set `pages`, `across` and `down`, so `Limit { across: 1 }` is one page wide. |
| `layout.pages()`, `layout.page(number)` | The pages, in the setup's `order`. Each has its `rows` and `columns`, with their ranges and offsets, and the numbers of the pages `above`, `below`, `left` and `right`. |
| `layout.page_of(row, column)` | The number of the page that a body cell is on. |
| `layout.place(number, cells)` | Where to draw a cell or a merged cell on that page. |
| `layout.splits` | The merged cells that had to be split, and why. |

Both calls fail with a `Problem` that says what's wrong, such as a column that's wider than the page. Nothing is clipped. With `turning: :either`, the larger fitted scale wins, then fewer pages, then fewer splits, and then upright paper. Draw on `layout.paper`, which is already turned.

demo/main.stet fits a staff rota on six pages, and draws them as SVG:

    stet build demo/main.stet -o tmp/demo && tmp/demo > tmp/rota.svg

On a table of a million rows, 16,384 columns and a million merged cells, `paginate` took 0.4 s and `fit` 1 s (test/largest.stet).

## What's proved
These hold for every call of `paginate` or `fit` that returns a layout. rules.stet defines the terms.
- Every body cell is on exactly one page, and `page_of` finds it.
- Each manual break in the body begins a row or a column of pages.
- Every page has the titles, its offsets are exact, and it stays within the margins.
- If the table can be cut so that all the merged cells that fit a page, and have no manual break through them, stay whole, then they do. If it can't, because they interlock, no other cuts go through them less often. That's for the layout's own paper and scale.
- The fitted scale is a permitted one, and meets the limit. At no larger permitted scale does `paginate` meet it, with the paper turned in any permitted way.
- Pages are numbered in the chosen order, and each names the pages that adjoin it.

It's also proved that both calls end, that `paginate` refuses a table only if it's invalid or if the titles and one row or column don't fit between the margins, and that `fit` refuses only if no permitted scale meets the limit.

## What's only tested
Small tables are compared with a model that tries every way to cut them. That covers the list of splits, the choice between upright and sideways paper, and the choice among cuts that are equally good for whole merged cells: they spare the pieces of cells that are split anyway, then make the fewest pages, and then fill the earlier pages first. `place`, and which `Problem` is reported, are tested by examples. Indexes and arithmetic that aren't proved safe are checked at run time.
