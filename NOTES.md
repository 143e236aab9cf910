# Notes

## Rules that must always hold
1. Every body cell is on exactly one page.
2. My manual breaks are always kept.
3. Nothing runs into the margins: the titles and the body fit on each page, at its scale.
4. A merged cell is split only by a manual break, or when it can't fit whole.
5. The fitted scale is the largest permitted one that meets my page limit.
6. Pages come in the order that I chose, and each one names the pages that really adjoin it.
7. Trimming the hidden edges off my merged cells, or leaving out those that can't be seen, changes no cut, scale or orientation.
8. When I let it choose how to turn the paper, asking for just the other way never gives the same scale with fewer merged cells split.

## Other rules that a user would notice
- With `turning: :either`, the larger fitted scale wins. Then comes the way with fewer merged cells split, for whatever reason. Then, for `fit`, a way on which `paginate`'s own cuts meet the limit comes before one that has to give up pages. Then come fewer pages, and then upright.
- At the fitted scale, `fit` weighs each way that can meet the limit, even if only by giving up pages. It never chooses one that can't.
- "Can't fit whole" is judged on the paper and at the scale that were chosen.
- With the paper turned one way, keeping a merged cell whole is worth any number of extra pages, even if a search then needs a smaller scale.
- Merged cells that interlock, like bricks, count as "can't fit whole" if they leave no clean cut within a page's length. The number that are split needn't be the smallest, and `fit` needn't split others to reach a larger scale.
- If merged cells interlock, each direction is first cut through them as few times as it can be. Then each split cell that can be whole as well is made whole, from the top left. Their order in `merges` makes no difference.
- A cell that's split anyway may cost a page, but never scale. To meet a limit, `fit` may cut it again, even if a manual break already splits it.
- A merged cell that's too long for a page is cut wherever suits the others, and isn't moved to the top of a page.
- A line that's larger than a page is refused, and the refusal names it. `fit` passes on to a smaller scale.
- Titles are the leading rows and columns.
- A merged cell may reach out of the titles into the body. It counts as whole if its body part is on one page.
- Merged cells that overlap are accepted, and each is treated by itself. One that's empty or outside the table is refused. It's checked as it's given, hidden or not.
- A manual break at either end of the table or of its body is accepted, and adds no page. One between two titles, or outside the table, is refused.
- Hidden rows and columns have size 0. Each is still on exactly one page, and a manual break at one is kept. They get a page to themselves only if manual breaks leave no choice.
- A table with no body rows, or no body columns, still gets one row or column of pages, with just its titles. A table with no rows and no columns is one blank page.
- "Upright" is the paper as it's given, even if it's wider than it's tall. The margins stay with the table when the paper turns.
- Lengths are whole numbers below 2^32, and scales are whole percents below 2^16, so that every offset is exact.
- On the paper and at the scale that it chose, `fit` gives `paginate`'s layout if that meets the limit. Otherwise it splits the same cells, but takes the fewest pages that it can across, or if that isn't enough down, or else both. Then `paginate` takes more pages at that scale than `fit` does.
- If `fit` can't cut the table even at the smallest permitted scale, it reports why, and not just that the limit wasn't met.
