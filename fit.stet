// Searches for the scale that meets a page limit.

part of widesheets

// The most pages that there may be in all, side by side, and one below another.
pub data Limit { pages: Int? = none, across: Int? = none, down: Int? = none }

fn Limit.allows(self, down: Int, across: Int) -> Bool {
  is_at_most(down, @down) and is_at_most(across, @across) and is_at_most(down * across, @pages)
}

fn is_at_most(count: Int, most: Int?) -> Bool { most is not some(limit) or count <= limit }

// The most pages that there may be down, if there are so many across.
fn Limit.most_down(self, across: Int) -> Int {
  claim every down: Size {
    @is_met(down, across) == (down <= result and is_at_most(across, @across))
  }

  most_one_way(@down, @pages, across)
}

fn Limit.most_across(self, down: Int) -> Int {
  claim every across: Size {
    @is_met(down, across) == (across <= result and is_at_most(down, @down))
  }

  most_one_way(@across, @pages, down)
}

fn most_one_way(own_limit: Int?, pages: Int?, other_way: Int) -> Int {
  require other_way > 0

  most = own_limit else Int.max_value()
  if pages is some(total) { min(most, total.floor_div(other_way)) } else { most }
}

// Every whole percent from `smallest` to `largest`.
pub fn percents(smallest: Percent, largest: Percent) -> List<Percent> {
  claim every scale in result { smallest <= scale <= largest }
  claim every scale in smallest..=largest { result[scale - smallest] == scale }

  List.filled_by(max(largest - smallest + 1, 0), step => Percent(smallest + step))
}

// Cuts a table into pages at the largest permitted scale that meets the limit. The scales may come
// in any order. If the table can't be cut even at the smallest, it fails as `paginate` does there.
pub fn fit(
  sheet: Sheet,
  setup: Setup,
  limit: Limit,
  permitted: List<Percent> = percents(10, 100),
) -> Layout fails Problem {
  claim terminates
  claim if succeeds {
    result.prints(sheet, setup) and result.reports_splits(sheet, setup.margins)
  }

  claim if succeeds {
    result.prints(sheet.visible(), setup) and result.meets(limit)
  }

  claim if succeeds { result.splits_sparingly(sheet.visible(), setup.margins) }
  claim if succeeds { result.wastes_no_page(sheet.visible(), setup.margins) }

  claim if succeeds {
    permitted.has(result.scale) and setup.turning.allows(result.orientation)
  }

  // Take a permitted scale, and paper that's turned in a permitted way. If any cuts meet the limit
  // there, and split no cell that `paginate` keeps whole, then the search succeeds, and its scale
  // is at least as large.
  claim every scale in permitted {
    every orientation: Orientation {
      if setup.turning.allows(orientation)
          and paginate(sheet, setup.only(orientation), scale) returns layout
          and layout.could_meet(limit, sheet.visible(), setup.margins) {
        succeeds and result.scale >= scale
      }
    }
  }

  // The cuts differ from `paginate`'s only if those miss the limit.
  claim if succeeds
      and paginate(sheet, setup.only(result.orientation), result.scale) returns layout
      and layout.meets(limit) {
    identical(result, layout)
  }

  (measured, positions) = measure(sheet)
  proof printed_sheet_fits_the_same(sheet)

  // This step makes the proof much quicker.
  prove every scale in permitted {
    every orientation: Orientation {
      if setup.turning.allows(orientation)
          and paginate(sheet, setup.only(orientation), scale) returns layout
          and layout.could_meet(limit, sheet.visible(), setup.margins) {
        not measured.misses(limit, setup, scale)
      }
    }
  } by {
    prove paginate(sheet, setup.only(orientation), scale) returns _
    prove measured.arrange(setup.format(orientation, scale)) returns _
    if measured.arrange(setup.format(orientation, scale)) returns usual
        and measured.fill_last_pages(usual, setup.margins, sheet.minimums()) returns seen
        and paginate(sheet, setup.only(orientation), scale) returns layout {
      prove layout.is_cut_like(seen)
      printed_promises_are_the_tables(sheet, setup.margins, seen, layout)
      prove usual.could_meet(limit, sheet.as_printed(), setup.margins)
    }
  }

  chosen = measured.fit(setup, limit, permitted)

  // A minimum adds no page, so `paginate` meets the limit just when its first cuts do.
  proof paginate_keeps_its_rank(sheet, setup, chosen.orientation, chosen.scale)
  measured.fill_last_pages(chosen, setup.margins, sheet.minimums())
    .with_offsets(sheet)
    .with_positions(positions)
}

fn Measured.fit(self, setup: Setup, limit: Limit, permitted: [Percent]) -> Layout {
  claim if succeeds {
    @is_laid_out(result, setup.format(result.orientation, result.scale))
  }

  claim if succeeds { result.meets(limit) and @is_best_way(result, limit, setup) }
  claim if succeeds {
    permitted.has(result.scale) and setup.turning.allows(result.orientation)
  }

  claim every scale in permitted {
    @misses(limit, setup, scale) or (succeeds and result.scale >= scale)
  }

  claim if succeeds
      and @arrange(setup.format(result.orientation, result.scale)) returns usual
      and usual.meets(limit) {
    identical(result, usual)
  }

  scales = permitted.sorted()
  smallest = scales.first() else fail Problem.no_scales

  // A binary search would be wrong. A smaller scale can take more pages, since a merged cell that
  // was too large to keep whole may then fit, and push the cuts around it apart.
  for position, scale in reverse scales {
    invariant every i in position..scales.size { @misses(limit, setup, scales[i]) }

    // Every larger scale has been tried.
    prove every other in permitted { other <= scale or @misses(limit, setup, other) }

    if @arrange_within(limit, setup, scale) is some(layout) { return layout }
  }

  _ = @paginate(setup, smallest)
  fail Problem.limit_not_met
}

// The limit can't be met at this scale, on paper that's turned in any permitted way.
spec fn Measured.misses(self, limit: Limit, setup: Setup, scale: Percent) -> Bool {
  opaque
  every orientation: Orientation {
    format = setup.format(orientation, scale)
    if setup.turning.allows(orientation) {
      @candidate(limit, format) is none
        and if @arrange(format) returns layout {
          not layout.could_meet(limit, @sheet(), setup.margins)
        }
    }
  }
}

// The best layout at this scale that meets the limit, if there is one.
fn Measured.arrange_within(self, limit: Limit, setup: Setup, scale: Percent) -> Layout? {
  claim if result is none { @misses(limit, setup, scale) }
  claim if result is some(layout) {
    @is_laid_out(layout, setup.format(layout.orientation, scale)) and layout.meets(limit)
  }

  claim if result is some(layout) {
    layout.scale == scale and setup.turning.allows(layout.orientation)
  }

  claim if result is some(layout)
      and @arrange(setup.format(layout.orientation, scale)) returns usual
      and usual.meets(limit) {
    identical(layout, usual)
  }

  claim if result is some(layout) { @is_best_way(layout, limit, setup) }

  upright = if setup.turning.allows(:upright) {
    @candidate(limit, setup.format(:upright, scale))
  } else {
    none
  }

  sideways = if setup.turning.allows(:sideways) {
    @candidate(limit, setup.format(:sideways, scale))
  } else {
    none
  }

  if upright is some(one) and sideways is some(other) { return better(one, other) }
  (upright else sideways)?.layout
}

// Meets the limit on this paper and at this scale, if it can, and gives up pages only if it must.
fn Measured.candidate(self, limit: Limit, format: Format) -> Candidate? {
  claim if result is some(found) {
    @is_laid_out(found.layout, format) and found.layout.meets(limit)
  }

  claim if @arrange(format) returns usual {
    if result is some(found) {
      if usual.meets(limit) {
        identical(found.layout, usual) and not found.is_squeezed
      } else {
        found.is_squeezed
      }
    } else {
      not usual.could_meet(limit, @sheet(), format.margins)
    }
  }

  layout = try @arrange_unless_hopeless(limit, format)
  if limit.allows(layout.pages_down(), layout.pages_across()) { return Candidate { layout } }
  Candidate { layout: try @squeeze(layout, format, limit), is_squeezed: true }
}

// Returns none if the table doesn't fit on this paper at this scale, or would take too many pages
// even if it had no merged cells.
fn Measured.arrange_unless_hopeless(self, limit: Limit, format: Format) -> Layout? {
  claim if result is some(layout) {
    @is_laid_out(layout, format) and @sheet().fits(format.paper, format.margins, format.scale)
  }

  claim if @arrange(format) returns layout {
    if result is some(found) {
      identical(found, layout)
    } else {
      not layout.could_meet(limit, @sheet(), format.margins)
    }
  }

  // Most scales can be ruled out without looking at the merged cells.
  fewest_down = cuts.fewest_spans(@rows, format.down().room())
  fewest_across = cuts.fewest_spans(@columns, format.across().room())
  if not limit.allows(fewest_down, fewest_across) { return none }

  @arrange(format) catch _ { none }
}
