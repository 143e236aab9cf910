// The table that's to be printed.

part of widesheets

// A height or a width. Any unit will do, if the table and the paper use the same one.
pub type Length = Int where 0 <= it <= 0xffff_ffff

// The rows, or the columns, from `start` up to but not including `end`. They're counted from 0.
pub data Span { start: Int, end: Int }

pub fn Span.has(self, index: Int) -> Bool { @start <= index < @end }

pub type Direction = rows | columns

// All of a table's rows, or all of its columns. "Line" means either one.
pub data Axis {
  // Each row's height, or each column's width. A hidden line's is 0.
  sizes: List<Length>,
  // This many lines, from `titles_start`, are repeated on every page that has a line after them.
  // The area's other lines are called body lines.
  titles: Int = 0,
  // A new page begins at each of these lines, unless hidden lines would leave a page with nothing
  // to read. They may come in any order.
  breaks: List<Int> = [],
  // The only lines to print, apart from the titles. With none, it's all of them.
  area: Span? = none,
  // The first of the titles. The body lines before it are the heading, which is printed once.
  titles_start: Int = 0,
  // The fewest visible body lines that are wanted on the last row, or column, of pages. The last
  // cut moves back to give it that many, if it can. 0 or less asks for nothing.
  last_page_minimum: Int = 0,
}

// A rectangle of cells.
pub data Cells { rows: Span, columns: Span }

// Merged cells may come in any order, and may be among the titles or reach out of them.
pub data Sheet { rows: Axis, columns: Axis, merges: List<Cells> = [] }
