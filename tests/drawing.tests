// Follows README.md's advice on drawing a merged cell. `text_frames` is the same as it is there.

import random
import widesheets { Cells, Frame, Layout, Limit, PaperLength, Sheet, Split, fit, paginate }
import ./helpers { block, hiding, on_paper, shown, tens }
import ./model/lines { visible_lines }
import ./tables { any_setup, filtered_report, tables_for_each_seed }

// The numbers of the pages to draw a merged cell's text on, each with its frame.
fn text_frames(layout: Layout, cells: Cells) -> List<(Int, Frame)> {
  var frames = List<(Int, Frame)>()
  for number in 1..=layout.page_count() {
    frame = layout.place(number, cells) else continue
    if frame.width > 0 and frame.height > 0 { frames.push((number, frame)) }
  }

  largest = frames.map(((_, frame)) => (frame.width, frame.height)).max()
  frames.filter(((_, frame)) => (frame.width, frame.height) == largest)
}

test "a cell whose first row is hidden has its text on the page where it can be seen" {
  cells = block(4, 7, 0, 1)
  layout = paginate(
    Sheet { rows: hiding(tens(7), [4]), columns: tens(2), merges: [cells] },
    on_paper(40, 40),
  )
  expect shown(layout.row_strips) == "[0 1 2 3 4] [5 6]"
  expect layout.page_of(4, 0) == 1 and layout.place(1, cells)?.height == 0
  expect text_frames(layout, cells) == [(2, Frame { x: 0, y: 0, width: 10, height: 20 })]
}

test "a cell that begins in the titles has no text in its stubs" {
  cells = block(0, 1, 0, 4)
  layout = paginate(
    Sheet { rows: tens(2), columns: tens(7, titles: 1), merges: [cells] },
    on_paper(40, 40),
  )
  expect layout.place(2, cells)?.width == 10
  expect text_frames(layout, cells) == [(1, Frame { x: 0, y: 0, width: 40, height: 10 })]
}

test "a cell that's within the titles has its text on every page that repeats it" {
  cells = block(0, 1, 0, 2)
  layout = paginate(
    Sheet { rows: tens(7, titles: 1), columns: tens(2), merges: [cells] },
    on_paper(40, 40),
  )
  frame = Frame { x: 0, y: 0, width: 20, height: 10 }
  expect text_frames(layout, cells) == [(1, frame), (2, frame)]
}

test "a split cell has its text in its largest part, or in each of those that tie" {
  setup = on_paper(40, 40)
  uneven = block(2, 7, 0, 1)
  short = paginate(Sheet { rows: tens(7), columns: tens(2), merges: [uneven] }, setup)
  expect short.splits == [Split { merge: 0, reason: :too_large }]
  expect text_frames(short, uneven) == [(2, Frame { x: 0, y: 0, width: 10, height: 30 })]

  even = block(0, 8, 0, 1)
  long = paginate(Sheet { rows: tens(8), columns: tens(2), merges: [even] }, setup)
  half = Frame { x: 0, y: 0, width: 10, height: 40 }
  expect text_frames(long, even) == [(1, half), (2, half)]
}

test "no visible cell's text is lost, and a whole cell's is in a frame of its full size" (
  seed: u64,
) {
  var rng = random.new(seed)
  for _ in 0..tables_for_each_seed {
    sheet = filtered_report(edit rng)
    layout = fit(sheet, any_setup(edit rng), Limit {})
    for merge, cells in sheet.merges {
      rows = visible_lines(sheet.rows, cells.rows)
      columns = visible_lines(sheet.columns, cells.columns)
      frames = text_frames(layout, cells)
      expect frames.is_empty() == (rows.is_empty() or columns.is_empty())
      if layout.splits.any(split => split.merge == merge) { continue }

      width = columns.sum(column => sheet.columns.sizes[column] * layout.scale)
      height = rows.sum(row => sheet.rows.sizes[row] * layout.scale)
      for (_, frame) in frames {
        expect frame.width == PaperLength.units(width) and frame.height == PaperLength.units(height)
      }

      // Any visible body cell in it is on the one page that has its text.
      for home in rows.flat_map(row => columns.filter_map(column => layout.page_of(row, column))) {
        expect frames.map(((number, _)) => number) == [home]
      }
    }
  }
}
