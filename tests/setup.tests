import widesheets { Margins, Paper, Setup, a3, a4, legal, letter }

const twips_per_inch = 1440.0
const millimeters_per_inch = 25.4

fn twips(inches: F64) -> Int {
  (inches * twips_per_inch).round().to_int() else panic("a paper's size is finite")
}

fn in_inches(width: F64, height: F64) -> Paper {
  Paper { width: twips(width), height: twips(height) }
}

fn in_millimeters(width: F64, height: F64) -> Paper {
  in_inches(width / millimeters_per_inch, height / millimeters_per_inch)
}

test "the named papers have their standard sizes, to the nearest twip" {
  expect a3 == in_millimeters(297.0, 420.0)
  expect a4 == in_millimeters(210.0, 297.0)
  expect letter == in_inches(8.5, 11.0)
  expect legal == in_inches(8.5, 14.0)
}

test "equal margins are on all four sides" {
  expect Margins.all(7) == Margins { top: 7, right: 7, bottom: 7, left: 7 }
}

test "a setup is upright, has no margins and goes down first, unless it says otherwise" {
  expect Setup { paper: a4 }
    == Setup { paper: a4, margins: Margins.all(0), turning: :upright, order: :down_then_across }
}
