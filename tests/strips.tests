import widesheets { Axis, Length, Margins, Setup, Sheet, Span, Strip, paginate }
import ./helpers { bodies, on_paper, tens }

test "a table is cut in both directions" {
  layout = paginate(Sheet { rows: tens(7), columns: tens(5) }, on_paper(20, 35))
  expect bodies(layout.row_strips) == [(0, 3), (3, 6), (6, 7)]
  expect bodies(layout.column_strips) == [(0, 2), (2, 4), (4, 5)]
  expect layout.page_count() == 9
}

test "the titles take room on every page" {
  layout = paginate(Sheet { rows: tens(7, titles: 1), columns: tens(1) }, on_paper(10, 30))
  expect bodies(layout.row_strips) == [(1, 3), (3, 5), (5, 7)]
  expect layout.row_strips.all(strip => strip.titles == Span { start: 0, end: 1 })
}

test "manual breaks are kept, and those at an edge add no page" {
  sheet = Sheet { rows: tens(7, 1, [7, 3, 0, 1, 3]), columns: tens(3, breaks: [1]) }
  layout = paginate(sheet, on_paper(999, 999))
  expect bodies(layout.row_strips) == [(1, 3), (3, 7)]
  expect bodies(layout.column_strips) == [(0, 1), (1, 3)]
}

test "offsets allow for the margins, the titles and the scale" {
  setup = Setup { ..on_paper(30, 25), margins: Margins { top: 3, right: 1, bottom: 2, left: 7 } }
  layout = paginate(Sheet { rows: tens(9, titles: 1), columns: tens(8) }, setup, scale: 33)

  expect layout.row_strips[1] == Strip {
    titles: Span { start: 0, end: 1 },
    body: Span { start: 6, end: 9 },
    table_offset: 60,
    titles_offset: 3,
    body_offset: 6.3,
    end_offset: 16.2,
  }

  expect layout.column_strips.map(strip => (strip.body_offset, strip.end_offset))
    == [(7, 26.8), (7, 13.6)]
}

test "a table that fits exactly takes one page" {
  sheet = Sheet { rows: tens(10), columns: tens(1) }
  expect paginate(sheet, on_paper(33, 33), scale: 33).page_count() == 1
  expect paginate(sheet, on_paper(33, 33), scale: 34).page_count() == 2
}

test "a table with no body rows still prints its titles" {
  layout = paginate(Sheet { rows: tens(2, titles: 2), columns: tens(3) }, on_paper(20, 20))
  expect bodies(layout.row_strips) == [(2, 2)] and layout.page_count() == 2
}

test "a table with no cells is one blank page" {
  expect paginate(Sheet { rows: tens(0), columns: tens(0) }, on_paper(0, 0)).page_count() == 1
}

test "the largest lengths work at the smallest and largest scales" {
  most = 0xffff_ffff
  huge = Axis { sizes: List.filled(201, Length(most)), titles: 1 }
  shrunk = paginate(Sheet { rows: huge, columns: huge }, on_paper(most, most), scale: 1)
  expect bodies(shrunk.row_strips) == [(1, 100), (100, 199), (199, 201)]
  expect shrunk.row_strips[1].end_offset == 4_294_967_295

  enlarged = paginate(Sheet { rows: tens(2), columns: tens(2) }, on_paper(most, most), 0xffff)
  expect enlarged.row_strips.map(strip => strip.end_offset) == [13_107]
}
