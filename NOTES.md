# Notes

## Rules that must always hold
1. Every cell of my print area that isn't in a title line is on exactly one page, and nothing outside the area is printed but titles.
2. My manual breaks inside the print area are always kept: the visible body lines on the two sides of one never share a page.
3. Nothing runs into the margins: the titles and the body fit on each page, at its scale.
4. A merged cell is split only by a manual break, or when it can't fit whole.
5. The fitted scale is the largest permitted one that meets my page limit.
6. Pages come in the order that I chose, and each one names the pages that really adjoin it.
7. What can't be seen changes no cut, scale or orientation. That covers the hidden edges of my merged cells, cells that can't be seen at all, the sizes of lines that aren't printed, and valid breaks and merged cells among those lines.
8. When I let it choose how to turn the paper, asking for just the other way never gives the same scale with fewer merged cells split.
9. The titles are on every page that has a line after them, and never on a page that has only heading lines.
10. A minimum for the last page moves no cut but the last one in its own direction, and never changes the number of pages, the scale, or how the paper is turned.
11. No row or column of pages is without a visible body line, unless it's the only one that shows the titles, or the only one of all.
12. So long as a visible body line follows any titles, hiding body lines puts the same things on paper as deleting them would.
13. When fitting gives up pages, no cuts that are better by the usual preferences meet the limit, given the other direction's cuts.

## Other rules that a user would notice
- With `turning: :either`, the larger fitted scale wins. Then comes the way with fewer merged cells split, for whatever reason. Then, for `fit`, a way on which `paginate`'s own cuts meet the limit comes before one that has to give up pages. Then come fewer pages, and then upright.
- At the fitted scale, `fit` weighs each way that can meet the limit, even if only by giving up pages. It never chooses one that can't.
- "Can't fit whole" is judged on the paper and at the scale that were chosen.
- With the paper turned one way, keeping a merged cell whole is worth any number of extra pages, even if a search then needs a smaller scale.
- Merged cells that interlock, like bricks, count as "can't fit whole" if they leave no clean cut within a page's length. The number that are split needn't be the smallest, and `fit` needn't split others to reach a larger scale.
- If merged cells interlock, each direction is first cut through them as few times as it can be. Then each split cell that can be whole as well is made whole, from the top left. Their order in `merges` makes no difference.
- A cell that's split anyway may cost a page, but never scale. To meet a limit, `fit` may cut it again, even if a manual break already splits it.
- A merged cell that's too long for a page is cut wherever suits the others, and isn't moved to the top of a page.
- A heading line has to fit a page by itself, and any other body line with the titles. One that doesn't is refused, and the refusal names it. `fit` passes on to a smaller scale. A line that isn't printed is never too large.
- A print area that's empty or reaches outside the table is refused, with its direction. So are titles that reach outside the table, whatever the area.
- With `titles: 0` there's no heading, wherever `titles_start` is. It's still refused if it's outside the table.
- A page shows the titles just when it has a body line after them, even a hidden one. Titles that lie before the area, wholly or partly, are printed in full.
- The titles stay with the first visible line after them, and so do the hidden lines between. No cut parts them, even to meet a minimum. If nothing visible follows the titles, they're printed once.
- If the area has lines before the titles and none after them, it's cut as if there were no titles. All of its lines are then in `body`, and none in `heading`.
- For merged cells, lines that aren't printed count as hidden. After that trimming, a cell that reaches from the heading into the titles counts as going on at least to the first visible line after them.
- A merged cell that begins in the titles counts as whole if its body part is on one page.
- Merged cells that overlap are accepted, and each is treated by itself. One that's empty or outside the table is refused. It's checked as it's given, hidden or not.
- A manual break just before the titles, or just after them, means the same: the heading ends its page, and the titles begin the next. So does one at the first visible line after them, or at a hidden line on the way to it.
- A manual break outside the area, or at either end of it or of its body, is accepted, and adds no page. One between two titles, or outside the table, is refused, whatever the area.
- Hidden rows and columns have size 0. Each one in the body is still on exactly one page.
- A manual break with no visible body line before it, or none after it, adds no page and splits no cell. For one just before or just after the titles, visible titles count as a line after it. Of the other breaks, those with no visible body line between them count as one, at the last of them.
- If the area is wholly within the title rows, or the title columns, it still gets one row or column of pages, with all of the titles and nothing else. A table with no rows and no columns is one blank page.
- "Upright" is the paper as it's given, even if it's wider than it's tall. The margins stay with the table when the paper turns.
- Lengths are whole numbers below 2^32, and scales are whole percents below 2^16, so that every offset is exact.
- On the paper and at the scale that it chose, `fit` gives `paginate`'s layout if that meets the limit. Otherwise it splits the same cells, but gives up pages across, or if that isn't enough down, or else both. If it's both, the rows are chosen first, as if the columns took their fewest pages, and the columns then use what the limit leaves. `paginate` then takes more pages at that scale than `fit` does.
- A direction that gives up pages takes the best cuts that meet the limit, by the usual preferences: fewer cuts through cells that could be whole, then fewer through the parts of other cells that fit a page, then fewer pages, and then fuller earlier pages. So it may take fewer pages than the limit allows, if one more would spare nothing.
- If `fit` can't cut the table even at the smallest permitted scale, it reports why, and not just that the limit wasn't met.
- A minimum gives way to rules 2 and 3. The last cut stays where it was if it's a manual break, or if the last page has no room for the lines that it would gain. It never moves just part of the way.
- A minimum never changes which merged cells are split. Nor does it make a new cut through one that's split anyway, if its lines in that direction, or those after its last manual break, fit a page. So a banner's rows stay together. The cut passes over such cells, if the last page has room and the one before keeps the minimum, and otherwise stays. It may move into a cell that's too long for a page, or along one that it already goes through.
