// Cuts a table that's too wide and too long for one sheet of paper into a grid of pages.

pub module

part sheet, setup, layout, problem

import ./engine/cuts { Cost }
import ./engine/ruler { Ruler }

// Cuts a table into pages at a scale of your choice.
pub fn paginate(sheet: Sheet, setup: Setup, scale: Percent = 100) -> Layout fails Problem {
  rows = Ruler.new(sheet.rows, :rows)
  columns = Ruler.new(sheet.columns, :columns)
  paper = setup.paper
  margins = setup.margins
  down = Space { margin: margins.top, length: paper.height - margins.top - margins.bottom, scale }
  across = Space { margin: margins.left, length: paper.width - margins.left - margins.right, scale }

  Layout {
    paper,
    scale,
    order: setup.order,
    row_strips: cut_strips(rows, down, :rows),
    column_strips: cut_strips(columns, across, :columns),
  }
}

// The part of the paper that's between two margins, and the scale at which it's printed on.
data Space { margin: Length, length: Int, scale: Percent }

// How much of the table fits in the space. Rounding down loses nothing, since sizes are whole.
fn Space.room(self) -> Int { @length * 100 / @scale }

// Where on the paper this much of the table ends.
fn Space.position(self, length: Int) -> PaperLength {
  PaperLength.units(@margin * 100 + length * @scale)
}

fn cut_strips(ruler: Ruler, space: Space, direction: Direction) -> List<Strip> {
  if space.length < 0 { fail Problem.margins_too_large }
  room = space.room()
  titles = ruler.titles_length()
  if titles > room { fail Problem.titles_too_large(direction) }
  if ruler.first_too_large(room) is some(line) { fail Problem.line_too_large(direction, line) }

  costs = List.filled(ruler.axis.sizes.size, Cost { pages: 1 })
  cuts.cheapest_spans(ruler, room, costs).map(body => Strip {
    titles: Span { start: 0, end: ruler.axis.titles },
    body,
    table_offset: ruler.offsets[body.start],
    titles_offset: space.position(0),
    body_offset: space.position(titles),
    end_offset: space.position(titles + ruler.offsets[body.end] - ruler.offsets[body.start]),
  })
}
