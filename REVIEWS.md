# Reviews
The owner has settled every question below. The first review's 1 and 2, and the second's 1 and 4, were faults and are mended. README.md now covers the second's 3 and 6. The rest stand as they are.

## 2027-01-07, at 5230e4d
No bug found.

### What was tried
- 120,000 random tables of up to 11 lines each way, against a separate model that tries every way to cut them. They mixed titles, headings, areas, hidden lines, manual breaks, merged cells, minimums, margins, turning and limits. The scales, cuts, offsets, `splits`, neighbors, `page_of` and the merged cells' frames all agreed, as did which tables were refused. The model moved a last cut about 3,000 times, and gave up pages for a limit about 200 times.
- The largest and smallest integers as titles, breaks, areas, merged cells, minimums and limits. The largest sizes, scales of 1% and 65,535%, empty tables, paper of size 0, and no scales. Nothing panicked.
- A million rows, with a million breaks, or a million merged cells that were interlocked, identical or too large. Most calls took 1.2 s or less. A search that merged cells held up took 9 s, and one through 4,000 scales took 10 s.
- README.md's three examples, in a new program that adds the package, and the demo. They print what README.md says.

### For the owner to decide
These follow the written rules, but could hurt a user. Unless it says otherwise, lines are 10, there are 2 columns, and the paper is 40 by 40.
1. **A filtered list prints empty pages, and they count against the limit.** Take 9 rows, with row 0 as the title, breaks before rows 3, 5 and 7, and rows 3 to 6 hidden. Two of the four pages show only the title. `fit` with a limit of 2 pages fails at every scale, though only two pages have anything to read. Should a page with no visible body line be left out?
2. **A hidden line can strand the titles.** Take 7 rows, with row 3 as the title and row 4 hidden. The title is the last thing seen on page 1, and comes again on page 2. With row 4 as the title and rows 5 and 6 hidden, page 2 shows only the title. Should the titles stay with the first *visible* line after them?
3. **A minimum can be missed without a word.** With 9 rows, a minimum of 2 and a cell merged over rows 4..8, row 8 is still alone. So it is with no merged cell and a minimum of 3, though a minimum of 2 gives it company: asking for more gets less. Nothing in the layout says that the minimum wasn't met. Should it, or should the cut move part of the way?
4. **A minimum can spread a long merged cell over one more page.** With 9 rows and a cell over rows 2..8, the cell is on two pages. With a minimum of 2 it's on three.
5. **Interlocked cells can be split more than they need be** (settled before, and listed here with what it looks like). Take 5 rows and 7 columns, with cells at rows 0..3 by columns 0..4, rows 3..5 by columns 2..5, and rows 2..5 by columns 5..7. The last two are split, on 4 pages. Cuts before row 1 and columns 1 and 5 would split only the first, on 6. And `fit` doesn't shrink a table to save a cell: with 6 rows, cells over rows 0..4 of column 0 and rows 2..6 of column 1, and a limit of one page across, it splits one at 100%, though both are whole at 66%.

## 2027-01-07, a second review, at 868d026
No bug found. The first review compared small tables with a model, so this one compared answers with each other, on larger tables, from a program that adds the package.

### What was tried
- 20,000 random tables of 12 to 70 lines each way, with all the options mixed, and then one thing changed. Each difference followed a written rule.
  - The same table said another way: in other units, with rows and columns swapped, cropped by hand in place of an area, with hidden lines deleted, with one-cell merges added, and with breaks, scales or merged cells given twice.
  - An answer fed back in: its cuts as manual breaks, and its page counts as `fit`'s limit. A looser limit never gave a smaller scale.
  - Every merged cell drawn with `place` on every page, and its frames compared with `splits`. Also spans that are backwards or huge, and page numbers that don't exist.
- 2,000 A4 tables built from a known scale and known cuts, with every page exactly full. `fit` found that scale and those cuts each time.
- Lists of three-row records, forms, and a year's Gantt chart, of up to a million rows. With scales up to 400%, the slowest took 10 s. Item 6 was built to be slower.
- `stet test --for 2m`, which passed.

### For the owner to decide
These are in addition to the first review's, and also follow the written rules. Unless it says otherwise, lines are 10, there are 2 columns, and the paper is 40 by 40.
1. **Saving one page can cut half of the banners, without a word.** Take 120 rows and 6 columns, with every three rows merged across the whole width. With a limit of 40 pages down, each banner's rows stay together. With 39, `fit` takes just 30, and cuts through the rows of 20 banners, though 39 pages can be had by cutting 2. `splits` is the same both times. Should it give up only as many pages as the limit needs?
2. **A looser limit can split every record.** Take 10 rows on paper 40 by 49, with cells over rows 0..5 and 5..10. With a limit of 2 pages, both are whole at 98%. With a limit of 3, `fit` takes 3 pages at 100%, and splits both as too large. SPEC.md asks for the largest scale. Should there be a way to prefer whole cells?
3. **A cell that isn't in `splits` can have frames on several pages,** and a `Frame` doesn't say which part it is. Take 7 rows, with row 4 hidden and a cell over rows 4..7. `page_of(4, 0)` is page 1, where the frame has no height, and all that can be seen is on page 2. A caller who draws the text on the page of its top left cell loses it. Or take 2 rows and 7 columns, with column 0 as the title and a cell over columns 0..4. It's whole on page 1, and has a stub 10 wide on page 2. Should README.md say how to draw these?
4. **A cell in `splits` can be whole on paper.** Take 4 rows, with row 0 as the title, row 1 hidden, a break before row 2, and a cell over rows 0..4. It's reported as split by the break, though page 2 shows all three of its visible rows.
5. **A merged cell that's listed twice counts twice.** With 6 rows, and cells over rows 0..4 of column 0 and rows 2..6 of column 1, the second is split. List the second twice, and the first is split instead. In the random tables, a repeat also turned the paper, or added a page. Should repeats be dropped?
6. **A search can take four times README.md's 11 s.** Take 1,048,576 rows of 300, with one title. There are two title columns of 100, and 120 columns of 230 under headers merged in tens. A two-row cell begins at each body row, in each title column by turns. On upright A4 with margins of 720, fitting 11 pages across from `percents(10, 400)` took 44 s. With 20,000 rows it took 0.3 s.
