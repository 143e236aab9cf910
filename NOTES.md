# Notes

## Rules that must always hold
1. Every cell of my print area that isn't in a title line is on exactly one page, and nothing outside the area is printed but titles.
2. My manual breaks inside the print area are always kept: the visible body lines on the two sides of one never share a page.
3. Nothing runs into the margins: the titles and the body fit on each page, at its scale.
4. A merged cell is split only by a manual break, or when it can't fit whole on the paper and at the scale that were chosen, because it's too large or it interlocks with others.
5. The fitted scale is the largest permitted one that meets my page limit.
6. Pages come in the order that I chose, and each one names the pages that really adjoin it.
7. What can't be seen changes no cut, scale or orientation. That covers the hidden edges of my merged cells, cells that can't be seen at all, the sizes of lines that aren't printed, and valid breaks and merged cells among those lines.
8. When I let it choose how to turn the paper, asking for just the other way never gives the same scale with fewer merged cells split.
9. The titles are on every page that has a line after them, and never on a page that has only heading lines.
10. A minimum for the last page moves no cut but the last one in its own direction, and never changes the number of pages, the scale, or how the paper is turned.
11. No row or column of pages is without a visible body line, unless it's the only one that shows the titles, or the only one of all.
12. So long as a visible body line follows any titles, hiding body lines puts the same things on paper as deleting them would.
13. When fitting gives up pages, no cuts that are better by the usual preferences meet the limit, given the other direction's cuts.

## Other rules that a user would notice
These are the ones that neither SPEC.md nor README.md gives.

**Merged cells**
- Merged cells that overlap are accepted, and each is treated by itself.
- A merged cell that's too long for a page is cut wherever suits the others, and isn't moved to the top of a page.
- If merged cells interlock, each direction is first cut through them as few times as it can be. Then each split cell that can be whole as well is made whole, from the top left.
- To meet a limit, `fit` may make another cut through a cell that's split anyway, even one that a manual break splits. It may take fewer pages than the limit allows, if one more would spare nothing.
- A minimum may move the last cut along a merged cell that it already goes through. It makes no new cut through the lines after a cell's last manual break, if those fit a page.

**The table and the paper**
- With `titles: 0` there's no heading, wherever `titles_start` is. It's still refused if it's outside the table.
- A table with no rows and no columns is one blank page.
- "Upright" is the paper as it's given, even if it's wider than it's tall. The margins stay with the table when the paper turns.
- Lengths are whole numbers below 2^32, and scales are whole percents below 2^16, so that every offset is exact.
- If several things are invalid, the rows' problem is reported first, then the columns', then the merged cells', and then that there are no scales.
