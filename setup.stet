// The paper, and how it's to be used.

part of widesheets

// A scale, where 100 is the table's own size.
pub type Percent = Int where 1 <= it <= 0xffff

// A sheet of paper, as it is when it's upright.
pub data Paper { width: Length, height: Length }

// These sizes are in twips, which are twentieths of a point. An inch has 1,440.
pub const a3: Paper = Paper { width: 16_838, height: 23_811 }
pub const a4: Paper = Paper { width: 11_906, height: 16_838 }
pub const letter: Paper = Paper { width: 12_240, height: 15_840 }
pub const legal: Paper = Paper { width: 12_240, height: 20_160 }

// The top margin is above the table's first row, however the paper is turned.
pub data Margins { top: Length = 0, right: Length = 0, bottom: Length = 0, left: Length = 0 }

pub fn Margins.all(size: Length) -> Margins {
  Margins { top: size, right: size, bottom: size, left: size }
}

// Whether the second page is below the first, or to its right.
pub type Order = down_then_across | across_then_down

pub type Orientation = upright | sideways

pub fn Paper.turned(self, orientation: Orientation) -> Paper {
  claim if orientation == :upright {
    result == self
  } else {
    result.width == @height and result.height == @width
  }

  match orientation {
    :upright => self
    :sideways => Paper { width: @height, height: @width }
  }
}

// How the paper may be turned. With `either`, both ways are tried, and the better one is used.
pub type Turning = upright | sideways | either

pub table Turning.allows(self, orientation: Orientation) -> Bool {
  :upright or :either  | :upright  => true
  :sideways or :either | :sideways => true
  _                    | _         => false
}

claim every turning: Turning {
  turning.allows(:upright) == (turning != :sideways)
    and turning.allows(:sideways) == (turning != :upright)
}

pub data Setup {
  paper: Paper,
  margins: Margins = Margins {},
  turning: Turning = :upright,
  order: Order = :down_then_across,
}
