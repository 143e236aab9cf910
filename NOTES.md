# Notes

## Open questions about the spec
- **Merged cells that interlock.** Cuts run straight across the table, so merged cells that are staggered like bricks can leave no clean cut within a page's length, though each would fit alone. I read "can't fit whole" as covering that case: such a run can't fit whole, so some of its cells are split, and the layout lists them. Each of those can't be whole together with the ones that are. That isn't always the smallest number of split cells, which would take a search of both directions at once. Does it need to be? Nor does `fit` split more of them, or other ones, to reach a larger scale.
- **A row or column that's larger than a page.** It can't be on exactly one page without being clipped, so that scale is refused, and the refusal names it. A search passes on to a smaller scale.
- **Which rows are titles.** I take them to be the first few rows and columns. Titles from the middle of a table aren't offered.
- **What makes one way of turning the paper better.** I take the larger fitted scale, then fewer pages, then fewer split merged cells, then upright. So "can't fit whole" is judged on the paper and at the scale that were chosen. With `turning: :either`, a heading that would be whole on sideways paper is split if upright paper takes one page fewer. Should fewer splits come before fewer pages?
- **Whether a cell that's split anyway is worth a page.** A banner that's too wide still has its rows kept together, and so does each piece of a cell that a manual break splits. I take that to be worth an extra page, but never a smaller scale, since the spec asks for the largest. So to meet a limit, `fit` may cut through such a cell again.

## Rules that must always hold
1. Every body cell is on exactly one page.
2. My manual breaks are always kept.
3. Nothing runs into the margins: the titles and the body fit on each page, at its scale.
4. A merged cell is split only by a manual break, or when it can't fit whole.
5. The fitted scale is the largest permitted one that meets my page limit.
6. Pages come in the order that I chose, and each one names the pages that really adjoin it.
7. Trimming the hidden edges off my merged cells, or leaving out those that can't be seen, changes no cut, scale or orientation.

## Other rules that a user would notice
- With the paper turned one way, keeping a merged cell whole is worth any number of extra pages, even if a search then needs a smaller scale.
- If merged cells interlock, each direction is first cut through them as few times as it can be. Then each split cell that can be whole as well is made whole, from the top left. Their order in `merges` makes no difference.
- A merged cell that's too long for a page is cut wherever suits the others, and isn't moved to the top of a page.
- A merged cell may reach out of the titles into the body. It counts as whole if its body part is on one page.
- Merged cells that overlap are accepted, and each is treated by itself. One that's empty or outside the table is refused. It's checked as it's given, hidden or not.
- A manual break at either end of the table or of its body is accepted, and adds no page. One between two titles, or outside the table, is refused.
- Hidden rows and columns have size 0. Each is still on exactly one page, and a manual break at one is kept. They get a page to themselves only if manual breaks leave no choice.
- A table with no body rows, or no body columns, still gets one row or column of pages, with just its titles. A table with no rows and no columns is one blank page.
- "Upright" is the paper as it's given, even if it's wider than it's tall. The margins stay with the table when the paper turns.
- Lengths are whole numbers below 2^32, and scales are whole percents below 2^16, so that every offset is exact.
- `fit` gives `paginate`'s layout at the fitted scale if that meets the limit, with the paper turned in any permitted way. Otherwise it splits the same cells, but takes the fewest pages that it can across, or if that isn't enough down, or else both. Then `paginate` takes more pages at that scale than `fit` does.
- If `fit` can't cut the table even at the smallest permitted scale, it reports why, and not just that the limit wasn't met.
