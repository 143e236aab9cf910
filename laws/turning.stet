// Which way the paper is turned. The lemmas are in fit_proof.stet.

part of widesheets

// Rule 8. Given the choice, `paginate` turns the paper to a way that splits the fewest merged
// cells, then to one that takes the fewest pages, and then upright.
internal proof fn turning_splits_fewest_cells(
  sheet: Sheet,
  setup: Setup,
  scale: Percent,
  orientation: Orientation,
) {
  require setup.turning.allows(orientation)

  claim if paginate(sheet, setup.only(orientation), scale) returns other
      and paginate(sheet, setup, scale) returns chosen {
    chosen.splits.size <= other.splits.size
      and if chosen.splits.size == other.splits.size { saves_paper(chosen, other) }
  }
}

// Rule 8. Given the choice, `fit` turns the paper to the way with the largest scale, and then the
// fewest splits. Next it prefers one on which `paginate`'s own cuts meet the limit, and then saves
// paper.
pub proof fn fitted_turning_splits_fewest_cells(
  sheet: Sheet,
  setup: Setup,
  limit: Limit,
  permitted: List<Percent>,
  orientation: Orientation,
) {
  require setup.turning.allows(orientation)

  claim if fit(sheet, setup.only(orientation), limit, permitted) returns other
      and fit(sheet, setup, limit, permitted) returns chosen {
    chosen.scale >= other.scale
      and if chosen.scale == other.scale { chosen.splits.size <= other.splits.size }
  }

  claim if fit(sheet, setup.only(orientation), limit, permitted) returns other
      and fit(sheet, setup, limit, permitted) returns chosen
      and chosen.scale == other.scale
      and chosen.splits.size == other.splits.size
      and paginate(sheet, setup.only(orientation), other.scale) returns other_usual
      and paginate(sheet, setup.only(chosen.orientation), chosen.scale) returns chosen_usual {
    if chosen_usual.meets(limit) == other_usual.meets(limit) {
      saves_paper(chosen, other)
    } else {
      chosen_usual.meets(limit)
    }
  }

  if measure(sheet) returns (measured, _)
      and measured.fit(setup.only(orientation), limit, permitted) returns other
      and measured.fit(setup, limit, permitted) returns chosen {
    one_way_is_no_better(measured, setup, limit, orientation, chosen, other)
    fit_keeps_its_rank(sheet, setup, limit, permitted)
    fit_keeps_its_rank(sheet, setup.only(orientation), limit, permitted)
    paginate_keeps_its_rank(sheet, setup, orientation, other.scale)
    paginate_keeps_its_rank(sheet, setup, chosen.orientation, chosen.scale)
  }
}
