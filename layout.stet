// A table that has been cut into pages.

part of widesheets

// A distance on the paper, after scaling, in the table's unit. Two places make it exact.
pub type PaperLength = Decimal(2)

// The rows of one row of pages, or the columns of one column of pages.
pub data Strip {
  titles: Span,
  body: Span,
  // How far the first body line is from the table's top or left edge, before scaling.
  table_offset: Int,
  // How far from the paper's top or left edge the titles begin, the body begins and the body ends.
  titles_offset: PaperLength,
  body_offset: PaperLength,
  end_offset: PaperLength,
}

// There's a page for each pair of a row strip and a column strip.
pub type Layout {
  pub readonly paper: Paper,
  pub readonly scale: Percent,
  pub readonly row_strips: List<Strip>,
  pub readonly column_strips: List<Strip>,
}

pub fn Layout.pages_down(self) -> Int { @row_strips.size }

pub fn Layout.pages_across(self) -> Int { @column_strips.size }

pub fn Layout.page_count(self) -> Int { @pages_down() * @pages_across() }
