// Checks what the pages of random tables show, and where, without asking the model for its cuts.

import random
import widesheets {
  Axis, Cells, Frame, Limit, Margins, Page, PaperLength, Sheet, Span, Strip, fit, percents,
}
import ./helpers { lines_on }
import ./model/lines {
  area_of, cuts_of, first_visible_after, is_body, is_visible_body, page_lines, parts, titles_of,
}
import ./tables { any_setup, any_sheet, filtered_report, report_sheet, tables_for_each_seed }

test "every body cell is on exactly one page" (seed: u64) {
  var rng = random.new(seed)
  for _ in 0..tables_for_each_seed {
    sheet = any_sheet(edit rng)
    layout = fit(sheet, any_setup(edit rng), Limit {}, [20, 100])
    pages = layout.pages()
    for row in sheet.rows.titles..sheet.rows.sizes.size {
      for column in sheet.columns.titles..sheet.columns.sizes.size {
        homes = pages.filter(page => page.has(row, column))
        expect homes.size == 1 and layout.page_of(row, column) == homes[0].number
      }
    }
  }
}

test "each page shows its share of the area, with the titles if a line comes after them" (
  seed: u64,
) {
  var rng = random.new(seed)
  for _ in 0..tables_for_each_seed {
    sheet = report_sheet(edit rng)
    layout = fit(sheet, any_setup(edit rng), Limit {})
    for (axis, strips) in [(sheet.rows, layout.row_strips), (sheet.columns, layout.column_strips)] {
      expect strips.map(lines_on)
        == parts(area_of(axis), cuts_of(strips)).map(lines => page_lines(axis, lines))
      for strip in strips {
        expect strip.table_offset == axis.sizes[..strip.body.start].sum(size => Int(size))
        heading = strip.heading else continue
        expect heading.table_offset == axis.sizes[..heading.lines.start].sum(size => Int(size))
      }
    }

    pages = layout.pages()
    for row in 0..sheet.rows.sizes.size {
      for column in 0..sheet.columns.sizes.size {
        homes = pages.filter(page => page.has(row, column)).map(page => page.number)
        expect homes.size == Int(is_body(sheet.rows, row) and is_body(sheet.columns, column))
        expect layout.page_of(row, column) == homes.first()
      }
    }
  }
}

test "the first page with the titles has the first visible line after them" (seed: u64) {
  var rng = random.new(seed)
  for _ in 0..tables_for_each_seed {
    sheet = filtered_report(edit rng)
    layout = fit(sheet, any_setup(edit rng), Limit {})
    for (axis, strips) in [(sheet.rows, layout.row_strips), (sheet.columns, layout.column_strips)] {
      titles = titles_of(axis) else continue
      line = first_visible_after(axis, titles) else continue
      expect strips.first_where(strip => strip.titles == titles) is some(first)
        and first.body.has(line)
    }
  }
}

test "every page has a visible body line, unless it's the only one, or the only one with the titles" (
  seed: u64,
) {
  var rng = random.new(seed)
  for _ in 0..tables_for_each_seed {
    sheet = filtered_report(edit rng)
    layout = fit(sheet, any_setup(edit rng), Limit {})
    for (axis, strips) in [(sheet.rows, layout.row_strips), (sheet.columns, layout.column_strips)] {
      with_titles = strips.filter(strip => strip.titles == titles_of(axis))
      for strip in strips {
        expect lines_on(strip).any(line => is_visible_body(axis, line))
          or strips == [strip]
          or with_titles == [strip]
      }
    }
  }
}

// Goes along a page from its margin, and returns where it passes the first of some lines, and how
// far it then goes among them.
fn walk(
  axis: Axis,
  strip: Strip,
  margin: Int,
  scale: Int,
  lines: Span,
) -> (PaperLength, PaperLength)? {
  var position = margin * 100, starts = List<Int>(), length = 0
  own = Span { start: strip.heading?.lines.start else strip.body.start, end: strip.body.end }
  for line in page_lines(axis, own) {
    size = axis.sizes[line]
    if lines.has(line) {
      starts.push(position)
      length += size * scale
    }

    position += size * scale
  }

  (PaperLength.units(try starts.first()), PaperLength.units(length))
}

fn frame_on(page: Page, sheet: Sheet, margins: Margins, scale: Int, cells: Cells) -> Frame? {
  (x, width) = try walk(sheet.columns, page.columns, margins.left, scale, cells.columns)
  (y, height) = try walk(sheet.rows, page.rows, margins.top, scale, cells.rows)
  Frame { x, y, width, height }
}

fn expect_frames(edit rng: random.Rng, sheet: Sheet) {
  setup = any_setup(edit rng)
  layout = fit(sheet, setup, Limit {}, percents(20, 20 + rng.below(200)))
  for page in layout.pages() {
    for cells in sheet.merges {
      expect layout.place(page.number, cells)
        == frame_on(page, sheet, setup.margins, layout.scale, cells)
    }
  }
}

test "cells are placed where a walk along the page finds them" (seed: u64) {
  var rng = random.new(seed)
  for _ in 0..tables_for_each_seed {
    sheet = any_sheet(edit rng)
    expect_frames(edit rng, sheet)
    report = report_sheet(edit rng)
    expect_frames(edit rng, report)
  }
}
