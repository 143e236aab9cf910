import widesheets { Axis, Cells, Length, Paper, Setup, Span, Strip }

// Lines that are each 10 units long.
pub fn tens(count: Size, titles: Int = 0, breaks: List<Int> = []) -> Axis {
  Axis { sizes: List.filled(count, Length(10)), titles, breaks }
}

pub fn cropped(take axis: Axis, start: Int, end: Int) -> Axis {
  Axis { ..axis, area: Span { start, end } }
}

pub fn on_paper(width: Length, height: Length) -> Setup { Setup { paper: Paper { width, height } } }

pub fn bodies(strips: [Strip]) -> List<(Int, Int)> {
  strips.map(strip => (strip.body.start, strip.body.end))
}

// The cells in the rows from `top` up to `bottom`, and the columns from `left` up to `right`.
pub fn block(top: Int, bottom: Int, left: Int, right: Int) -> Cells {
  Cells { rows: Span { start: top, end: bottom }, columns: Span { start: left, end: right } }
}
