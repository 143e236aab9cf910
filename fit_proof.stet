// Shows that `fit` turns the paper the better way, and that the layout which it returns has the
// best cuts if it gave up pages. These are the lemmas for laws/turning.stet and laws/squeeze.stet.
// None of this is compiled.

part of widesheets

// The layout is its own way's candidate, and no permitted way has a better one at its scale.
spec fn Measured.is_best_way(self, layout: Layout, limit: Limit, setup: Setup) -> Bool {
  opaque
  @candidate(limit, setup.format(layout.orientation, layout.scale)) is some(chosen)
    and identical(chosen.layout, layout)
    and (if @arrange(setup.format(layout.orientation, layout.scale)) returns usual {
      chosen.is_squeezed == not usual.meets(limit)
    })
    and every orientation: Orientation {
      if setup.turning.allows(orientation)
          and @candidate(limit, setup.format(orientation, layout.scale)) is some(other) {
        chosen.is_as_good_as(other)
      }
    }
}

spec fn Candidate.is_as_good_as(self, other: Candidate) -> Bool {
  pages = @layout.row_strips.size * @layout.column_strips.size
  other_pages = other.layout.row_strips.size * other.layout.column_strips.size
  if @layout.splits.size != other.layout.splits.size {
    return @layout.splits.size < other.layout.splits.size
  }

  if @is_squeezed != other.is_squeezed { return other.is_squeezed }
  if pages != other_pages { return pages < other_pages }
  @layout.orientation == :upright or other.layout.orientation == :sideways
}

// The layouts agree in all that the two ways of turning the paper are compared by.
spec fn Layout.ranks_like(self, other: Layout) -> Bool {
  (@orientation, @scale, @splits.size) == (other.orientation, other.scale, other.splits.size)
    and @row_strips.size == other.row_strips.size
    and @column_strips.size == other.column_strips.size
}

proof fn fit_keeps_its_rank(sheet: Sheet, setup: Setup, limit: Limit, permitted: List<Percent>) {
  claim if measure(sheet) returns (measured, _)
      and measured.fit(setup, limit, permitted) returns chosen
      and fit(sheet, setup, limit, permitted) returns layout {
    layout.ranks_like(chosen)
  }
}

proof fn paginate_keeps_its_rank(
  sheet: Sheet,
  setup: Setup,
  orientation: Orientation,
  scale: Percent,
) {
  claim if measure(sheet) returns (measured, _)
      and paginate(sheet, setup.only(orientation), scale) returns layout {
    measured.arrange(setup.format(orientation, scale)) returns usual and layout.ranks_like(usual)
  }
}

proof fn one_way_is_no_better(
  measured: Measured,
  setup: Setup,
  limit: Limit,
  orientation: Orientation,
  chosen: Layout,
  other: Layout,
) {
  require setup.turning.allows(orientation) and other.orientation == orientation
  require measured.is_best_way(chosen, limit, setup)
  require measured.is_best_way(other, limit, setup.only(orientation))
  claim not measured.misses(limit, setup, other.scale)
  claim if chosen.scale == other.scale { chosen.splits.size <= other.splits.size }
  claim if chosen.scale == other.scale
      and chosen.splits.size == other.splits.size
      and measured.arrange(setup.format(orientation, other.scale)) returns other_usual
      and measured.arrange(setup.format(chosen.orientation, chosen.scale)) returns chosen_usual {
    if chosen_usual.meets(limit) == other_usual.meets(limit) {
      saves_paper(chosen, other)
    } else {
      chosen_usual.meets(limit)
    }
  }

  prove setup.only(orientation).format(orientation, other.scale)
    == setup.format(orientation, other.scale)
}

proof fn best_way_has_best_cuts(
  measured: Measured,
  setup: Setup,
  limit: Limit,
  chosen: Layout,
  layout: Layout,
) {
  require measured.is_best_way(chosen, limit, setup) and layout.is_cut_like(chosen)

  spec format = setup.format(layout.orientation, layout.scale)
  claim if measured.arrange(format) returns usual
      and not usual.meets(limit)
      and measured.cells_not_in(usual.splits) returns whole
      and measured.lines_to_spare(format, whole) returns (rows, columns) {
    layout.has_best_cuts(measured.sheet(), setup.margins, limit, rows, columns)
  }
}
