# widesheets
This package is for programs that print a large spreadsheet or schedule. It cuts a table that's too wide and too long for one sheet of paper into a grid of pages. It repeats the titles, keeps merged cells whole where it can, and finds the largest scale that meets a page limit. It works out what goes where, and leaves the drawing to you.

It's proved that no cell is lost or runs into the margins, that manual breaks are kept, and that no merged cell is split for nothing. It's also proved that no larger permitted scale meets the limit, short of splitting a cell that would be kept whole at that scale. Some of the choices among good cuts are only tested. [What's proved](#whats-proved) and [What's only tested](#whats-only-tested) give the exact promises.

## Fitting a table on a few pages
Add the package to a Stet program with `stet add DIR print/widesheets`, where DIR is this folder. Then put this in the program's src/main.stet, and run it with `stet run`. It fits 70 rows and 25 columns on four sheets of A4.

```stet
import print/widesheets { Axis, Cells, Length, Limit, Margins, Setup, Sheet, Span }

fn main() {
  // Any unit will do. These lengths are in twips (1,440 to the inch), as `a4` is.
  sheet = Sheet {
    rows: Axis { sizes: List.filled(70, Length(300)), titles: 1, breaks: [30] },
    columns: Axis { sizes: List.filled(25, Length(1400)), titles: 1 },
    merges: [Cells { rows: Span { start: 5, end: 7 }, columns: Span { start: 12, end: 15 } }],
  }

  setup = Setup { paper: widesheets.a4, margins: Margins.all(720), turning: :either }
  layout = widesheets.fit(sheet, setup, Limit { pages: 4 })
  Console.print("{layout.orientation.name} at {layout.scale}%")

  for page in layout.pages() {
    rows = page.rows.body
    columns = page.columns.body
    Console.print("{page.number}: rows {rows.start}..{rows.end}, columns {columns.start}..{columns.end}")
  }
}
```
It prints:
```
sideways at 78%
1: rows 1..30, columns 1..12
2: rows 30..70, columns 1..12
3: rows 1..30, columns 12..25
4: rows 30..70, columns 12..25
```
Rows and columns are counted from 0, and pages from 1. A span includes its start but not its end. `titles: 1` repeats the first row or column on every page, and a page's `body` is the rows or columns that follow its titles. `breaks: [30]` is a manual break, which starts a page at row 30. `turning: :either` lets the package choose between upright and sideways paper.

| Call | What it does |
|-|-|
| `fit(sheet, setup, limit, permitted = percents(10, 100))` | It cuts the table at the largest permitted scale that meets the limit. A `Limit` can set `pages`, `across` and `down`, so `Limit { across: 1 }` is one page wide. |
| `paginate(sheet, setup, scale = 100)` | It cuts the table at a scale that you choose, in percent. |
| `layout.pages()`, `layout.page(number)` | These give the pages, in the setup's `order`. Each has its `rows` and `columns`, with their ranges and offsets, and the numbers of the pages `above`, `below`, `left` and `right`. |
| `layout.page_of(row, column)` | It gives the number of the page that a cell is on, unless the cell is in the titles or isn't printed. |
| `layout.place(number, cells)` | It says where to draw a cell or a merged cell on that page. |
| `layout.paper` | This is the paper to draw on, which is already turned. |
| `layout.splits` | This lists the merged cells that had to be split, by their positions in `merges`, and says why. |

For a whole program, see demo/main.stet. It fits a staff rota on six pages, and draws them as SVG:

    stet build demo/main.stet -o tmp/demo && tmp/demo > tmp/rota.svg

## Where to look things up
- To draw the pages, read [Drawing a merged cell](#drawing-a-merged-cell).
- The other options are [a heading and a print area](#a-heading-and-a-print-area), [a minimum for the last page](#a-minimum-for-the-last-page) and [hidden lines](#hidden-lines).
- If an answer surprises you, see [How the cuts are chosen](#how-the-cuts-are-chosen), [Known limits](#known-limits), [What's refused](#whats-refused) and [Speed](#speed).
- To change the package, start with [Where the code is](#where-the-code-is).

Those sections use these words:
- A *line* is a row or a column. A line of size 0 is *hidden*, and any other is *visible*.
- The *titles* are the lines that are repeated. The table's other lines are *body lines*, unless they're outside a print area.
- A *cut* is where one row, or column, of pages ends and the next begins.
- A *banner* is a merged cell that's too wide for a page.

## Drawing a merged cell
`place` gives a frame on every page that has any line of a cell, even a hidden line or a repeated title. So a cell that isn't in `splits` can still have several frames, and the page of its top left cell may be the wrong one for its text.
- Skip a frame that has no width or no height. Draw the cell's fill and border in all the others.
- Draw its text in its largest frame, and in any others of that size. Unless the cell is in `splits`, each of those has all of it that can be seen, and there are several only if it repeats with the titles. A smaller frame is then just a stub in the titles.
- For a cell that's in `splits`, this puts the text in its largest part or parts.

```stet
import print/widesheets { Cells, Frame, Layout }

// The numbers of the pages to draw a merged cell's text on, each with its frame.
fn text_frames(layout: Layout, cells: Cells) -> List<(Int, Frame)> {
  var frames = List<(Int, Frame)>()
  for number in 1..=layout.page_count() {
    frame = layout.place(number, cells) else continue
    if frame.width > 0 and frame.height > 0 { frames.push((number, frame)) }
  }

  largest = frames.map(((_, frame)) => (frame.width, frame.height)).max()
  frames.filter(((_, frame)) => (frame.width, frame.height) == largest)
}
```
With many pages, you needn't try them all. If a cell isn't in `splits`, and has a visible row and a visible column that are body lines, `page_of` that row and column is the one page for its text.

## A heading and a print area
Rows and columns each have two more options, for `paginate` and `fit` alike. `area` is the one run of lines to print, and `titles_start` is where the titles begin. The area's lines before the titles are the *heading*, which is printed once. They're body lines too, though a page lists them in `heading` and not in `body`.

```stet
import print/widesheets { Axis, Length, Margins, PaperLength, Setup, Sheet, Span }

fn main() {
  // Rows 0 and 1 are a heading, and row 2 names the columns. Column 0 has the names, and then
  // there's a column for each day of the year, of which February's are printed.
  sheet = Sheet {
    rows: Axis { sizes: List.filled(80, Length(300)), titles: 1, titles_start: 2 },
    columns: Axis {
      sizes: List.filled(366, Length(350)),
      titles: 1,
      area: Span { start: 32, end: 60 },
    },
  }

  setup = Setup { paper: widesheets.a4, margins: Margins.all(720) }
  for page in widesheets.paginate(sheet, setup).pages() {
    rows = page.rows
    Console.print("Page {page.number}, columns {page.columns.body.start}..{page.columns.body.end}")
    if rows.heading is some(heading) { show("heading", heading.lines, heading.offset) }
    show("titles", rows.titles, rows.titles_offset)
    show("body", rows.body, rows.body_offset)
  }
}

fn show(name: Str, rows: Span, offset: PaperLength) {
  Console.print("  {name} {rows.start}..{rows.end} at {offset}")
}
```
It prints:
```
Page 1, columns 32..60
  heading 0..2 at 720.00
  titles 2..3 at 1320.00
  body 3..51 at 1620.00
Page 2, columns 32..60
  titles 2..3 at 720.00
  body 51..80 at 1020.00
```
- A page shows its `heading`, `titles` and `body` in that order, with no gaps. It has the titles just when it has a line after them, even a hidden one. On a page with only heading lines, `titles` and `body` are both empty.
- Line numbers, and each `table_offset`, are those of the whole table. A cell that isn't printed has no page and no frame.
- Titles that lie before the area, wholly or partly, are still printed in full, and an area that's wholly within them gets just the titles. If the area has lines before the titles and none after them, it's cut as if there were no titles, so its lines are all in `body`.
- A manual break just before the titles, or just after them, ends the heading's page. One outside the area, or at either end of it or of its body lines, adds no page.
- For merged cells, lines that aren't printed count as hidden. A cell that then reaches from the heading into the titles counts as going on at least to the first visible line after them. One that begins in the titles is whole if its body part is on one page.

## A minimum for the last page
Set `last_page_minimum` on the rows or the columns, so that a line isn't left alone on the last row, or column, of pages. It's the fewest lines that you want there, for `paginate` and `fit` alike. It's 0 by default, and 0 or less asks for nothing.

```stet
import print/widesheets { Axis, Length, Margins, Setup, Sheet }

fn main() {
  // Column 0 has the names, and the others are the days of December. A page has room for ten days.
  sheet = Sheet {
    rows: Axis { sizes: List.filled(40, Length(300)), titles: 1 },
    columns: Axis { sizes: List.filled(32, Length(900)), titles: 1, last_page_minimum: 3 },
  }

  setup = Setup { paper: widesheets.a4, margins: Margins.all(720) }
  for days in widesheets.paginate(sheet, setup).column_strips {
    Console.print("December {days.body.start} to {days.body.end - 1}")
  }
}
```
Without the minimum, the 31st would have a page to itself. With it, this prints:
```
December 1 to 10
December 11 to 20
December 21 to 28
December 29 to 31
```
- Only body lines that can be seen count. So heading lines do, and titles and hidden lines don't.
- If the last page has too few, the last cut moves back just far enough. The ranges, offsets, `page_of` and `place` all follow it. No other cut moves, and the number of pages, the scale, the way that the paper is turned and `splits` don't change.
- The cut goes further back if it would split a merged cell, or newly cut one that's split anyway but whose lines fit a page, such as a banner's rows. The last page then gets more than the minimum.
- The cut stays where it was if it's a manual break, if the page before would be left with fewer than the minimum, or if the last page has no room for the lines. It never parts the titles from the first visible line after them. A direction that takes one page is left alone. Nothing is refused, so the last page may still be short.

## Hidden lines
To hide a row or a column, as a filter does, give it size 0. A filter leaves no empty pages. So long as a visible body line follows any titles, hiding body lines puts the same things on paper as deleting them would. Each hidden body line is still on exactly one page.
- The titles stay with the first visible line after them, and so do the hidden lines between. A manual break at any of those lines means the same as one just after the titles. If nothing visible follows the titles, they're printed once.
- A manual break with no visible body line before it, or none after it, adds no page and splits no cell. For one just before or just after the titles, visible titles count as a line after it.
- Of the other breaks, those with no visible body line between them count as one, at the last of them.
- A merged cell counts as if the hidden lines at its edges were left out of it, so a cut or a manual break through just its hidden end doesn't split it. Hidden lines between its visible ones remain part of it.
- A merged cell with no visible row, or no visible column, moves no cut and is never in `splits`. The other cells keep their positions in `merges` as you passed it.

## How the cuts are chosen
### Merged cells
A merged cell is split only if a manual break goes through it, if it's too large for a page, or if it's *interlocked*. Cells interlock when they're staggered like bricks, and leave no clean cut within a page's length. All of this is judged on the layout's own paper and at its own scale. Keeping a cell whole is worth any number of extra pages, even if `fit` then needs a smaller scale.

A banner has to be split, but its rows are still kept together, even if that takes an extra page. So are the lines of other merged cells that have to be split, where they can be.

Among cuts that keep the same cells whole, the *usual preferences* decide. First come fewer cuts through cells that could each be whole, then fewer through banners and the like, then fewer pages, and then fuller earlier pages.

### Giving up pages to meet a limit
`fit` gives up the extra pages that are spent on banners and the like, sooner than shrink the table or turn the paper to a way that splits more cells. So draw from the layout that it returns. `paginate` splits the same cells on that paper and at that scale, but may take more pages.

`fit` gives up no more of those pages than it needs to. Of the cuts that meet the limit and keep the same cells whole, it takes the best by the usual preferences. It gives up pages across, or if that isn't enough down, or else both. If it's both, the rows are chosen as if the columns took their fewest pages, and the columns then use what the limit leaves.

### Turning the paper
With `turning: :either`, the way with the larger fitted scale wins. Then comes the way with fewer merged cells split, for whatever reason, even if it takes more pages or meets the limit only by giving some up. Next `fit` prefers a way on which `paginate`'s own cuts meet the limit. Then come fewer pages, and then upright paper.

## Known limits
These all follow from the rules above, but may surprise you. In the examples, each line has size 10, there are 2 columns, and the paper is 40 by 40, unless it says otherwise.
- **A looser limit can split more cells,** since `fit` always takes the largest scale. Take 10 rows on paper that's 49 high, with cells over rows 0..5 and 5..10. Fitted to 2 pages, both are whole at 98%. Fitted to 3 pages, both are split as too large at 100%.
- **`fit` doesn't shrink a table to save an interlocked cell.** Take 6 rows, with one cell over rows 0..4 of column 0, and a second over rows 2..6 of column 1. Fitted to one page across, the second is split at 100%, though both are whole at 66%.
- **A merged cell that's listed twice counts twice.** If that second cell is listed twice, the first is split instead. A repeat can also turn the paper or add a page, so remove any that you don't mean.
- **More interlocked cells may be split than need be.** Take 5 rows and 7 columns, with cells at rows 0..3 by columns 0..4, rows 3..5 by columns 2..5, and rows 2..5 by columns 5..7. The last two are split, on 4 pages, though other cuts would split only the first, on 6.
- **A minimum can be missed, and nothing in the layout says so.** The cut never moves just part of the way, so asking for more can get less. With 9 rows, a minimum of 2 puts two rows on the last page, but a minimum of 3 leaves one there.
- **A minimum can spread a long merged cell over one more page.** With 9 rows, a cell over rows 2..8 is on two pages, and with a minimum of 2 it's on three.

## What's refused
Nothing is ever clipped. Instead, `paginate` and `fit` fail with a `Problem` that says what's wrong. If one direction, line or merged cell is at fault, the problem names it.

| Problem | When it's reported |
|-|-|
| `bad_titles` | The number of titles is negative, or they reach outside the table, whatever the area. |
| `bad_area` | The print area is empty, or reaches outside the table. |
| `bad_break` | A manual break is between two titles, or outside the table, whatever the area. |
| `bad_merge` | A merged cell is empty, or reaches outside the table. It's checked as you gave it, hidden or not, and named by its position in `merges`. |
| `margins_too_large` | Two opposite margins are together larger than the paper. |
| `titles_too_large` | The titles don't fit on a page. |
| `line_too_large` | A heading line doesn't fit on a page by itself, or another body line doesn't fit with the titles. A line that isn't printed is never too large. |
| `no_scales` | `fit` was given no permitted scales. |
| `limit_not_met` | The table can be cut, but no permitted scale meets the limit. |

If something is too large, `fit` goes on to a smaller scale. If it can't cut the table even at the smallest, it reports what's wrong there.

## Speed
On a table of a million rows, 16,384 columns and a million merged cells, `paginate` took about 0.3 s and `fit` about 0.8 s. Giving up just some of the pages of a million rows of banners took 0.3 to 0.9 s. test/largest.stet prints these times.

`fit` is slower if merged cells are what makes it miss the limit, since it then cuts the table at each such scale. With a million of them, one such search took 11 s, and one that was built to be slow took over 40 s. Permitting fewer scales shortens such a search.

That slow table had 1,048,576 rows of size 300, with one title. It had two title columns of 100, and 120 columns of 230 under headers that were merged in tens. A two-row cell began at each body row, in each title column by turns. It was fitted to 11 pages across from `percents(10, 400)`, on upright A4 with margins of 720. With 20,000 rows it took 0.3 s.

## What's proved
These hold of every layout that `paginate` or `fit` returns, with any options. They're stated in laws/ and as claims on the calls, in terms that rules.stet defines. proved.stet says where each rule's proof is.

Below, a merged cell means its visible part. "Other cuts" are ones that also keep your margins and the manual breaks that add a page, and keep the titles with the first visible line after them.

**Pages**
- Every cell of the area that isn't in a title line is on exactly one page, and `page_of` finds it. No other cell has a page number.
- Nothing outside the area is shown, or has a frame, but titles.
- The visible body lines on the two sides of a manual break never share a page.
- A manual break begins a row or a column of pages if there's a visible body line before it, and another between it and the next break or the area's end. Visible titles will do for the second, if the break is next to them. For a break anywhere from the titles to the first visible line after them, that page begins with the titles and the line just after them.
- No row or column of pages is without a visible body line, unless it's the only one that shows the titles, or the only one of all.
- The first row or column of pages that shows the titles has the first visible line after them, if there is one.
- The titles are on every page that has a line after them, and on none that has only heading lines.
- Every page's offsets are exact, and it stays within the margins.
- `place` gives the exact frame of the part of a cell that a page shows, and none if it shows no part. Frames stay within the margins, and those of separate cells don't overlap.
- Pages are numbered in the order that you chose, and each names the pages that adjoin it.
- A table with no merged cells takes the fewest pages that it can. An extra page is only ever spent on a merged cell: other cuts that take fewer pages, down or across, go more often through some cell, or part of one between manual breaks.

**Merged cells**
- No merged cell is split for nothing. Other cuts can't make a split cell whole without splitting one that's whole now.
- So if all the cells that fit a page, and have no manual break through them, can be whole together, they are.
- `splits` lists just the cells that have a cut through them, each with its position as you passed it and the right reason.

**The fitted scale**
- It's a permitted one, and meets the limit.
- No larger permitted scale can meet the limit, with the paper turned in any permitted way, except by splitting a cell that `paginate` keeps whole there.
- `fit` gives the same layout as `paginate` does on that paper and at that scale, unless that one misses the limit.
- When it gives up pages, no other cuts in one direction meet the limit, keep the same cells whole, and are better, given the other direction's cuts. Better means fewer cuts through cells that could each be whole, then through the listed parts of other cells, and then fewer pages. Listing those parts, such as a banner's rows, is only tested. This is proved of the cuts before any minimum moves the last one.

**Turning the paper, with `:either`**
- `paginate` chooses the way with fewer merged cells split, then fewer pages, and then upright.
- `fit` chooses the larger scale, then fewer merged cells split, then a way on which `paginate`'s own cuts meet the limit, then fewer pages, and then upright.

**What can't be seen**

None of these changes a cut, the scale or how the paper is turned, or gets a valid table refused:
- Trimming the hidden edges off merged cells, or leaving out those that can't be seen.
- Resizing lines that aren't printed.
- Adding or removing valid breaks outside the area or at its ends, or valid merged cells of which nothing is printed.

**A minimum for the last page**
- It never changes the number of pages, the scale, how the paper is turned or which merged cells are whole, and gets no table refused.
- It moves only the last cut in its own direction, and only if the last page is short.
- That cut goes back to the nearest line that gives both of the last two pages the minimum, and keeps the manual breaks and the margins. It passes over a line where it would newly cut a merged cell, or part of one between manual breaks, that fits a page in that direction. If no line will do, it stays.

**Getting an answer**
- Both calls always end.
- `paginate` refuses a table only if it's invalid, or if the margins leave no room for the titles, for one heading line, or for the titles and one other body line.
- `fit` succeeds if, at some permitted scale, any cuts meet the limit and keep whole the cells that `paginate` does there.
- `percents` gives just its range, with both ends.

### Where the proofs stop
- What's said of merged cells and extra pages is for the layout's own paper and scale. A smaller scale, or paper that's turned the other way, might split fewer cells.
- If merged cells interlock, the layout doesn't always split the fewest. Splitting one that it keeps might save two others, or a page, or let `fit` use a larger scale. There is a bound, for the cells that could each be whole: if other cuts go through them three times in all, the layout splits at most three of them, and so on.
- A call that panics or runs out of memory isn't covered. Indexes and arithmetic that aren't proved safe are checked at run time.

## What's only tested
These are tested on random tables and on examples:
- Hiding body lines puts the same things on paper as deleting them. Each random table is printed both ways.
- The advice on drawing a merged cell loses no text. tests/drawing.tests follows it.
- The order of the cells in `merges` makes no difference to the cuts.

For the next four, tables of up to eight lines each way are compared with a model that tries every way to cut them. The choice among cuts is also compared with a plain search, on tables of up to 120 lines, or 27 each way if pages are given up.
- A banner's rows are kept together, and so are the lines of other merged cells that are split anyway.
- When cells interlock, the ones that are split are those that NOTES.md says.
- Earlier pages are filled first, when several ways to cut are as good.
- When `fit` gives up pages, the two directions share the limit as described above, and the same interlocked cells are split as by `paginate`.

Examples alone test the sizes of the named papers, the defaults (such as `fit`'s 10% to 100%), and which `Problem` is reported.

## Where the code is
NOTES.md has the rules that must always hold, and a few fine points that aren't here. To check a change, run `stet prove --thorough` and then `stet test --thorough --scripts`.

| Files | What they do |
|-|-|
| sheet, setup, layout, problem | They define what a caller gives and gets. |
| widesheets, fit | They have the two calls, which choose the scale and how the paper is turned. |
| measure, hidden, area, format | They check a sheet, reduce it to what can be seen, and say how much of it a page holds. |
| arrange, rescue, squeeze, minimum | They cut the table, make more cells whole, give up pages and move the last cut, in that order. |
| strips, splits | They turn the cuts into ranges and offsets, and list the split cells. |
| engine/ | It finds the best cuts in one direction. |
| rules, proved, laws/ | They state what's proved. The lemmas are in laws/lemmas/ and the files that end in `_proof`. |
| former_names | It keeps some public terms that only a caller's claims may still use. |
| tests/ | It has the examples by topic, the slow model in model/, and the random tables in tables.tests. |
