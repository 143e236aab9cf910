import widesheets { Axis, Frame, Layout, Margins, Setup, Sheet, paginate }
import ./helpers { block, on_paper }

// At half size, the rows are cut before row 3, and the columns before column 2.
fn grid() -> Layout {
  rows = Axis { sizes: [10, 20, 30, 15, 25], titles: 1 }
  columns = Axis { sizes: [20, 40, 30, 10], titles: 1 }
  setup = Setup { ..on_paper(33, 35), margins: Margins { top: 5, left: 3 } }
  paginate(Sheet { rows, columns }, setup, scale: 50)
}

test "a body cell is placed after the margins and the titles" {
  expect grid().place(4, block(4, 5, 3, 4)) == Frame { x: 28, y: 17.5, width: 5, height: 12.5 }
  expect grid().place(each(1, 2, 3), block(4, 5, 3, 4)) is none
}

test "the titles are in the same place on each page that shows them" {
  expect grid().place(each(1..=4), block(0, 1, 0, 1)) == Frame { x: 3, y: 5, width: 10, height: 5 }
  expect grid().place(each(1, 2), block(0, 1, 1, 2)) == Frame { x: 13, y: 5, width: 20, height: 5 }
  expect grid().place(each(3, 4), block(0, 1, 1, 2)) is none
}

test "a split cell has a frame for its part on each page" {
  expect grid().place(1, block(2, 4, 1, 2)) == Frame { x: 13, y: 20, width: 20, height: 15 }
  expect grid().place(2, block(2, 4, 1, 2)) == Frame { x: 13, y: 10, width: 20, height: 7.5 }
}

test "a banner that begins in the titles is one frame on each page" {
  expect grid().place(1, block(0, 1, 0, 3)) == Frame { x: 3, y: 5, width: 30, height: 5 }
  expect grid().place(3, block(0, 1, 0, 3)) == Frame { x: 3, y: 5, width: 25, height: 5 }
}

test "an enlarged cell is placed after all of the titles" {
  rows = Axis { sizes: [10, 20, 30, 15], titles: 2 }
  columns = Axis { sizes: [4, 6, 8, 10, 12], titles: 3 }
  layout = paginate(Sheet { rows, columns }, on_paper(45, 90), scale: 150)
  expect layout.place(4, block(3, 4, 4, 5)) == Frame { x: 27, y: 45, width: 18, height: 22.5 }
  expect layout.place(4, block(1, 2, 2, 3)) == Frame { x: 15, y: 15, width: 12, height: 30 }
}

test "any cells at all are placed within the margins, or not at all" (
  number: u8,
  top: Int,
  bottom: Int,
  left: Int,
  right: Int,
) {
  frame = grid().place(number % 6, block(top, bottom, left, right)) else return
  expect 3 <= frame.x <= frame.x + frame.width <= 33
  expect 5 <= frame.y <= frame.y + frame.height <= 35
}
