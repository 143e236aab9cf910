// The reasons why a table can't be cut into pages.

part of widesheets

pub type Problem =
  // The number of titles is negative, or they reach outside the table.
  | bad_titles(Direction)
  // The print area is empty, or reaches outside the table.
  | bad_area(Direction)
  // This manual break is outside the table, or is between two titles, where it couldn't be kept.
  | bad_break(Direction, Int)
  // The merged cell at this position in `merges` is empty, or reaches outside the table.
  | bad_merge(Int)
  // Two opposite margins are together larger than the paper.
  | margins_too_large
  | titles_too_large(Direction)
  // This line doesn't fit on a page, with any titles that come before it, so some would be lost.
  | line_too_large(Direction, Int)
  // `fit` was given no scales to choose from.
  | no_scales
  // The table takes too many pages at every permitted scale.
  | limit_not_met

Problem is Shown {
  fn text(self) -> Text {
    match self {
      :bad_titles(direction) => "the table doesn't have that many title {direction.name}"
      :bad_area(direction) => "the area of {direction.name} is empty or reaches outside the table"
      :bad_break(direction, line) =>
        "the break before {line_noun(direction)} {line} is outside the table or among its titles"
      :bad_merge(position) => "merged cell {position} is empty or reaches outside the table"
      :margins_too_large => "the margins are larger than the paper"
      :titles_too_large(direction) => "the title {direction.name} don't fit on a page"
      :line_too_large(direction, line) => "{line_noun(direction)} {line} doesn't fit on a page"
      :no_scales => "no scale is permitted"
      :limit_not_met => "no permitted scale meets the page limit"
    }
  }
}

table line_noun(direction: Direction) -> Str {
  :rows    => "row"
  :columns => "column"
}
