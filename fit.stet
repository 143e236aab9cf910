// Searches for the scale that meets a page limit.

part of widesheets

// The most pages that there may be in all, side by side, and one below another.
pub data Limit { pages: Int? = none, across: Int? = none, down: Int? = none }

fn Limit.allows(self, down: Int, across: Int) -> Bool {
  is_at_most(down, @down) and is_at_most(across, @across) and is_at_most(down * across, @pages)
}

fn is_at_most(count: Int, most: Int?) -> Bool { most is not some(limit) or count <= limit }

// Every whole percent from `smallest` to `largest`.
pub fn percents(smallest: Percent, largest: Percent) -> List<Percent> {
  claim every scale in result { smallest <= scale <= largest }
  claim every scale in smallest..=largest { result[scale - smallest] == scale }

  List.filled_by(max(largest - smallest + 1, 0), step => Percent(smallest + step))
}

// Cuts a table into pages at the largest permitted scale that meets the limit. The scales may come
// in any order. If the table can't be cut even at the smallest, it fails as `paginate` does there.
pub fn fit(
  sheet: Sheet,
  setup: Setup,
  limit: Limit,
  permitted: List<Percent> = percents(10, 100),
) -> Layout fails Problem {
  claim terminates
  claim if succeeds {
    result.prints(sheet, setup) and result.spares_merges(sheet, setup.margins)
  }

  claim if succeeds { result.wastes_no_page(sheet, setup.margins) }

  claim if succeeds {
    permitted.has(result.scale) and setup.turning.allows(result.orientation)
  }

  claim if succeeds { result.meets(limit) }

  // If `paginate` meets the limit at a permitted scale, on paper that's turned in a permitted way,
  // then the search succeeds, and its scale is at least as large.
  claim every scale in permitted {
    every orientation: Orientation {
      if setup.turning.allows(orientation)
          and paginate(sheet, setup.only(orientation), scale) returns layout
          and layout.meets(limit) {
        succeeds and result.scale >= scale
      }
    }
  }

  // The same goes for any other cuts that meet the limit, if they split no cell that `paginate`
  // keeps whole.
  claim every scale in permitted {
    every orientation: Orientation {
      if setup.turning.allows(orientation)
          and paginate(sheet, setup.only(orientation), scale) returns layout
          and layout.could_meet(limit, sheet, setup.margins) {
        succeeds and result.scale >= scale
      }
    }
  }

  measured = measure(sheet)

  // This step makes the proof much quicker.
  prove every scale in permitted {
    every orientation: Orientation {
      if setup.turning.allows(orientation)
          and paginate(sheet, setup.only(orientation), scale) returns layout
          and layout.meets(limit) {
        not measured.misses(limit, setup, scale)
      }
    }
  }

  scales = permitted.sorted()
  smallest = scales.first() else fail :no_scales

  // A binary search would be wrong. A smaller scale can take more pages, since a merged cell that
  // was too large to keep whole may then fit, and push the cuts around it apart.
  for position, scale in reverse scales {
    invariant every i in position..scales.size { measured.misses(limit, setup, scales[i]) }

    upright = measured.arrange_within(limit, setup, :upright, scale)
    sideways = measured.arrange_within(limit, setup, :sideways, scale)

    // Every larger scale has been tried.
    prove every other in permitted { other <= scale or measured.misses(limit, setup, other) }

    if upright is some(first) and sideways is some(second) { return better(first, second) }
    if (upright else sideways) is some(layout) { return layout }
  }

  _ = paginate(sheet, setup, smallest)
  fail :limit_not_met
}

// The limit can't be met at this scale, on paper that's turned in any permitted way.
spec fn Measured.misses(self, limit: Limit, setup: Setup, scale: Percent) -> Bool {
  opaque
  every orientation: Orientation {
    if @arrange(setup.format(orientation, scale)) returns layout {
      not (setup.turning.allows(orientation) and layout.meets(limit))
    }
  }
}

// Returns none if the paper may not be turned this way, or the table doesn't fit on it at this
// scale, or takes too many pages.
fn Measured.arrange_within(
  self,
  limit: Limit,
  setup: Setup,
  orientation: Orientation,
  scale: Percent,
) -> Layout? {
  claim if result is some(layout) {
    layout.prints(@sheet(), setup)
      and layout.spares_merges(@sheet(), setup.margins)
      and layout.wastes_no_page(@sheet(), setup.margins)
  }

  claim if result is some(layout) {
    layout.scale == scale and setup.turning.allows(layout.orientation) and layout.meets(limit)
  }

  claim if @arrange(setup.format(orientation, scale)) returns layout
      and setup.turning.allows(orientation)
      and layout.meets(limit) {
    result is not none
  }

  if not setup.turning.allows(orientation) { return none }

  // Most scales can be ruled out without looking at the merged cells.
  format = setup.format(orientation, scale)
  fewest_down = cuts.fewest_spans(@rows, format.down().room())
  fewest_across = cuts.fewest_spans(@columns, format.across().room())
  prove if @arrange(format) returns layout { fewest_down <= layout.row_strips.size }
  prove if @arrange(format) returns layout { fewest_across <= layout.column_strips.size }

  if not limit.allows(fewest_down, fewest_across) { return none }

  layout = @arrange(format) catch _ { return none }
  if limit.allows(layout.pages_down(), layout.pages_across()) { layout } else { none }
}
