// The laws that follow for a user from the claims of `paginate` and `fit`. None of this is
// compiled. Each rule in NOTES.md is named at its laws:
//
//    1. Every body cell is on one page     laws/pages.stet
//    2. Manual breaks are kept             laws/breaks.stet
//    3. Nothing is in the margins          laws/pages.stet
//    4. Merged cells stay whole            laws/merges.stet
//    5. The scale is the largest           laws/scale.stet
//    6. Order and neighbors                the claims of `Layout.page`, in layout.stet
//    7. What's unseen changes nothing      laws/unseen.stet
//    8. Turning splits the fewest          laws/turning.stet
//    9. The titles are repeated            laws/titles.stet
//   10. A minimum moves only one cut       laws/minimum.stet
//   11. No page is empty                   laws/waste.stet
//   12. Hiding is like deleting            no law, but a test in tests/
//   13. Giving up pages keeps best cuts    laws/squeeze.stet
//
// Where a law takes a layout and speaks of merged cells, give it `sheet.visible()`, as those claims
// do. The files for rules 8, 10 and 13 are parts of widesheets, since their proofs look inside it.

part laws/terms
part laws/pages, laws/lemmas/pages
part laws/titles, laws/lemmas/titles
part laws/breaks, laws/lemmas/breaks
part laws/waste, laws/lemmas/waste
part laws/merges, laws/lemmas/merges
part laws/scale
part laws/unseen, laws/lemmas/unseen
part laws/lemmas/lines

import ./widesheets {
  Axis, Cells, Layout, Limit, Margins, Orientation, Paper, PaperLength, Percent, Setup, Sheet, Span,
  Strip, are_in_order, columns_of, fit, harmless_cuts_miss, hidden_lines_have_no_length, is_uncut,
  is_whole, misses, paginate, rows_of, same_print_is_cut_the_same, same_print_is_measured_the_same,
  stretches, tiles, times_cut, uncut_lines_fit,
}
