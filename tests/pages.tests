import widesheets { Layout, Order, Setup, Sheet, paginate }
import ./helpers { on_paper, tens }

// Two pages down and three across, with one title row and one title column.
fn grid(order: Order) -> Layout {
  sheet = Sheet { rows: tens(5, titles: 1), columns: tens(7, titles: 1) }
  paginate(sheet, Setup { ..on_paper(30, 30), order })
}

fn corners(layout: Layout) -> List<(Int, Int)> {
  layout.pages().map(page => (page.rows.body.start, page.columns.body.start))
}

test "pages come in the chosen order" {
  expect corners(grid(:down_then_across)) == [(1, 1), (3, 1), (1, 3), (3, 3), (1, 5), (3, 5)]
  expect corners(grid(:across_then_down)) == [(1, 1), (1, 3), (1, 5), (3, 1), (3, 3), (3, 5)]
  expect grid(each(Order.all)).pages().map(page => page.number) == [1, 2, 3, 4, 5, 6]
}

// The numbers above, below, to the left and to the right of each page, with 0 for none.
fn neighbors(layout: Layout) -> List<Text> {
  layout.pages()
    .map(page => "{page.above else 0}{page.below else 0}{page.left else 0}{page.right else 0}")
}

test "each page names its neighbors" {
  expect neighbors(grid(:down_then_across)) == ["0203", "1004", "0415", "3026", "0630", "5040"]
  expect neighbors(grid(:across_then_down)) == ["0402", "0513", "0620", "1005", "2046", "3050"]
}

test "a page can be asked for by its number" {
  layout = grid(each(Order.all))
  for page in layout.pages() { expect layout.page(page.number) == page }
  expect layout.page(each(Int.min_value(), 0, 7, Int.max_value())) is none
}

test "a body cell's page can be looked up" {
  layout = grid(:down_then_across)
  expect layout.page_of(1, 1) == 1 and layout.page_of(2, 3) == 3 and layout.page_of(4, 6) == 6
  expect layout.page_of(0, 1) is none and layout.page_of(1, 0) is none
  expect layout.page_of(5, 1) is none and layout.page_of(1, -1) is none
}
