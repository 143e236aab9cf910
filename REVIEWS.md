# Reviews

## 2027-01-07, at 5230e4d
No bug found.

### What was tried
- 120,000 random tables of up to 11 lines each way, against a separate model that tries every way to cut them. They mixed titles, headings, areas, hidden lines, manual breaks, merged cells, minimums, margins, turning and limits. The scales, cuts, offsets, `splits`, neighbors, `page_of` and the merged cells' frames all agreed, as did which tables were refused. The model moved a last cut about 3,000 times, and gave up pages for a limit about 200 times.
- The largest and smallest integers as titles, breaks, areas, merged cells, minimums and limits. The largest sizes, scales of 1% and 65,535%, empty tables, paper of size 0, and no scales. Nothing panicked.
- A million rows, with a million breaks, or a million merged cells that were interlocked, identical or too large. Most calls took 1.2 s or less. A search that merged cells held up took 9 s, and one through 4,000 scales took 10 s.
- README.md's three examples, in a new program that adds the package, and the demo. They print what README.md says.

### For the owner to decide
These follow the written rules, but could hurt a user. Unless it says otherwise, lines are 10, there are 2 columns, and the paper is 40 by 40.
1. **A filtered list prints empty pages, and they count against the limit.** Take 9 rows, with row 0 as the title, breaks before rows 3, 5 and 7, and rows 3 to 6 hidden. Two of the four pages show only the title. `fit` with a limit of 2 pages fails at every scale, though only two pages have anything to read. Should a page with no visible body line be left out?
2. **A hidden line can strand the titles.** Take 7 rows, with row 3 as the title and row 4 hidden. The title is the last thing seen on page 1, and comes again on page 2. With row 4 as the title and rows 5 and 6 hidden, page 2 shows only the title. Should the titles stay with the first *visible* line after them?
3. **A minimum can be missed without a word.** With 9 rows, a minimum of 2 and a cell merged over rows 4..8, row 8 is still alone. So it is with no merged cell and a minimum of 3, though a minimum of 2 gives it company: asking for more gets less. Nothing in the layout says that the minimum wasn't met. Should it, or should the cut move part of the way?
4. **A minimum can spread a long merged cell over one more page.** With 9 rows and a cell over rows 2..8, the cell is on two pages. With a minimum of 2 it's on three.
5. **Interlocked cells can be split more than they need be** (settled before, and listed here with what it looks like). Take 5 rows and 7 columns, with cells at rows 0..3 by columns 0..4, rows 3..5 by columns 2..5, and rows 2..5 by columns 5..7. The last two are split, on 4 pages. Cuts before row 1 and columns 1 and 5 would split only the first, on 6. And `fit` doesn't shrink a table to save a cell: with 6 rows, cells over rows 0..4 of column 0 and rows 2..6 of column 1, and a limit of one page across, it splits one at 100%, though both are whole at 66%.
