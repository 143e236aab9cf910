import widesheets { Axis, Length, Paper, Setup, Strip }

// Lines that are each 10 units long.
pub fn tens(count: Size, titles: Int = 0, breaks: List<Int> = []) -> Axis {
  Axis { sizes: List.filled(count, Length(10)), titles, breaks }
}

pub fn on_paper(width: Length, height: Length) -> Setup { Setup { paper: Paper { width, height } } }

pub fn bodies(strips: [Strip]) -> List<(Int, Int)> {
  strips.map(strip => (strip.body.start, strip.body.end))
}
