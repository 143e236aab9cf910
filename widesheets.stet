// Cuts a table that's too wide and too long for one sheet of paper into a grid of pages.

pub module

part sheet, setup, layout, problem, arrange

import ./engine/cuts
import ./engine/merges
import ./engine/ruler { Ruler }

// Cuts a table into pages at a scale of your choice.
pub fn paginate(sheet: Sheet, setup: Setup, scale: Percent = 100) -> Layout fails Problem {
  measure(sheet).arrange(setup, scale)
}
