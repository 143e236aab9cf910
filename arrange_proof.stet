// Shows that the lines which the cuts spare are pieces of the table's merged cells. None of this is
// compiled.

part of widesheets

proof fn keepable_cells_are_pieces(sheet: Sheet, down: Int, across: Int) {
  require sheet.is_valid()
  claim every cells in sheet.keepable(down, across) {
    sheet.rows.is_piece(cells.rows, rows_of(sheet.merges), down)
      and sheet.columns.is_piece(cells.columns, columns_of(sheet.merges), across)
  }
}

proof fn pieces_of_some_are_pieces(sheet: Sheet, some_cells: [Cells], down: Int, across: Int) {
  require every cells in some_cells { sheet.merges.has(cells) }
  claim every piece: Span {
    if sheet.rows.is_piece(piece, rows_of(some_cells), down) {
      sheet.rows.is_piece(piece, rows_of(sheet.merges), down)
    }
  }

  claim every piece: Span {
    if sheet.columns.is_piece(piece, columns_of(some_cells), across) {
      sheet.columns.is_piece(piece, columns_of(sheet.merges), across)
    }
  }
}
