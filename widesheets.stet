// Cuts a table that's too wide and too long for one sheet of paper into a grid of pages.

pub module

part sheet
part setup
part layout
part problem
part format
part hidden
part hidden_proof
part arrange
part rescue
part rescue_proof
part fit
part squeeze
part squeeze_proof
part rules

import ./engine/cuts
import ./engine/merges { Merged, Priority }
import ./engine/ruler { Ruler }
import ./engine/runs { Runs }

// Cuts a table into pages at a scale of your choice. If the paper may be turned either way and
// neither works, it fails with the problem that upright paper has.
pub fn paginate(sheet: Sheet, setup: Setup, scale: Percent = 100) -> Layout fails Problem {
  claim terminates
  claim if succeeds {
    result.prints(sheet, setup) and result.reports_splits(sheet, setup.margins)
  }

  claim if succeeds { result.spares_merges(sheet.visible(), setup.margins) }
  claim if succeeds { result.wastes_no_page(sheet.visible(), setup.margins) }

  claim if succeeds {
    result.scale == scale and setup.turning.allows(result.orientation)
  }

  // It only refuses a sheet that's invalid, or that doesn't fit any way that the paper may be
  // turned.
  spec fits_upright = setup.turning != :sideways and sheet.fits(setup.paper, setup.margins, scale)
  spec fits_sideways =
    setup.turning != :upright and sheet.fits(setup.paper.turned(:sideways), setup.margins, scale)
  claim succeeds == (sheet.is_valid() and (fits_upright or fits_sideways))

  (measured, positions) = measure(sheet)
  measured.paginate(setup, scale).with_positions(positions)
}

fn Measured.paginate(self, setup: Setup, scale: Percent) -> Layout {
  match setup.turning {
    :upright => @arrange(setup.format(:upright, scale))
    :sideways => @arrange(setup.format(:sideways, scale))
    :either => {
      sideways = @arrange(setup.format(:sideways, scale)) catch _ {
        return @arrange(setup.format(:upright, scale))
      }

      upright = @arrange(setup.format(:upright, scale)) catch _ { return sideways }
      better(upright, sideways)
    }
  }
}

// Of two layouts at one scale, the one with fewer pages, or else fewer splits, or else the first.
fn better(take first: Layout, take second: Layout) -> Layout {
  claim identical(result, old first) or identical(result, old second)
  claim result.page_count() == min((old first).page_count(), (old second).page_count())

  is_second_better =
    (second.page_count(), second.splits.size) < (first.page_count(), first.splits.size)
  if is_second_better { second } else { first }
}
