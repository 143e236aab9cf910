// Cuts a table that's too wide and too long for one sheet of paper into a grid of pages.

pub module

part sheet
part setup
part layout
part problem
part format
part measure
part hidden
part hidden_proof
part area
part area_proof
part arrange
part arrange_proof
part strips
part splits
part rescue
part rescue_proof
part fit
part fit_proof
part squeeze
part squeeze_proof
part minimum
part minimum_proof
part rules
part former_names
part laws/turning, laws/minimum, laws/squeeze

import ./engine/choice
import ./engine/cuts
import ./engine/merges { LinesToSpare }
import ./engine/ruler { Ruler, offsets_of, same_axis_same_ruler }
import ./engine/runs { Runs }

// Cuts a table into pages at a scale of your choice. If the paper may be turned either way and
// neither works, it fails with the problem that upright paper has.
pub fn paginate(sheet: Sheet, setup: Setup, scale: Percent = 100) -> Layout fails Problem {
  claim terminates
  claim if succeeds {
    result.prints(sheet, setup) and result.reports_splits(sheet, setup.margins)
  }

  claim if succeeds { result.spares_merges(sheet.visible(), setup.margins) }
  claim if succeeds { result.wastes_no_page(sheet.visible(), setup.margins) }

  claim if succeeds {
    result.scale == scale and setup.turning.allows(result.orientation)
  }

  // It only refuses a sheet that's invalid, or that doesn't fit any way that the paper may be
  // turned.
  spec fits_upright = setup.turning != :sideways and sheet.fits(setup.paper, setup.margins, scale)
  spec fits_sideways =
    setup.turning != :upright and sheet.fits(setup.paper.turned(:sideways), setup.margins, scale)
  claim succeeds == (sheet.is_valid() and (fits_upright or fits_sideways))

  (measured, positions) = measure(sheet)
  proof printed_sheet_fits_the_same(sheet)
  chosen = measured.paginate(setup, scale)
  measured.fill_last_pages(chosen, setup.margins, sheet.minimums())
    .with_offsets(sheet)
    .with_positions(positions)
}

fn Measured.paginate(self, setup: Setup, scale: Percent) -> Layout {
  match setup.turning {
    :upright => @arrange(setup.format(:upright, scale))
    :sideways => @arrange(setup.format(:sideways, scale))
    :either => {
      sideways = @arrange(setup.format(:sideways, scale)) catch _ {
        return @arrange(setup.format(:upright, scale))
      }

      upright = @arrange(setup.format(:upright, scale)) catch _ { return sideways }
      better(Candidate { layout: upright }, Candidate { layout: sideways })
    }
  }
}

// The layout for one way of turning the paper, and whether it gave up pages to meet a limit.
data Candidate { layout: Layout, is_squeezed: Bool = false }

// Chooses between the two ways at one scale. A tie goes to upright.
fn better(take upright: Candidate, take sideways: Candidate) -> Layout {
  if sideways.rank() < upright.rank() { sideways.layout } else { upright.layout }
}

fn Candidate.rank(self) -> (Int, Bool, Int) {
  (@layout.splits.size, @is_squeezed, @layout.page_count())
}
