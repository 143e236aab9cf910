// The paper, once it's known which way it's turned and what the scale is.

part of widesheets

data Format {
  orientation: Orientation,
  paper: Paper,
  margins: Margins,
  scale: Percent,
  order: Order,
}

fn Setup.format(self, orientation: Orientation, scale: Percent) -> Format {
  Format { orientation, paper: @paper.turned(orientation), margins: @margins, scale, order: @order }
}

fn Layout.format(self, margins: Margins) -> Format {
  Format { orientation: @orientation, paper: @paper, margins, scale: @scale, order: @order }
}

spec fn Layout.has_format(self, format: Format) -> Bool {
  (@orientation, @paper, @scale, @order)
    == (format.orientation, format.paper, format.scale, format.order)
}

fn Format.down(self) -> Space {
  Space {
    margin: @margins.top,
    length: @paper.height - @margins.top - @margins.bottom,
    scale: @scale,
  }
}

fn Format.across(self) -> Space {
  Space {
    margin: @margins.left,
    length: @paper.width - @margins.left - @margins.right,
    scale: @scale,
  }
}

// The part of the paper that's between two margins, and the scale at which it's printed on.
data Space { margin: Length, length: Remainder, scale: Percent }

// What's left of a length after two margins. It's negative if they overlap.
type Remainder = Int where -2 * 0xffff_ffff <= it <= 0xffff_ffff

// How much of the table fits in the space. Rounding down loses nothing, since sizes are whole.
fn Space.room(self) -> Int { @length * 100 / @scale }

// Where on the paper this much of the table ends.
fn Space.position(self, length: Int) -> PaperLength {
  PaperLength.units(@margin * 100 + length * @scale)
}
