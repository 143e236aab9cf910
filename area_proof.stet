// Shows that a layout of what's printed of a sheet is one of the sheet itself. None of this is
// compiled.

part of widesheets

// Hiding the lines that aren't printed changes no length within the titles, or within the extent.
proof fn printed_lengths_are_the_same(axis: Axis, start: Int, end: Int) {
  require 0 <= start <= end <= axis.sizes.size
  require every line in start..end { axis.prints(line) }
  claim axis.as_printed().offset(end) - axis.as_printed().offset(start)
    == axis.offset(end) - axis.offset(start)
  decreases end - start

  if start < end { printed_lengths_are_the_same(axis, start, end - 1) }
}

proof fn whole_axis_is_printed(axis: Axis) {
  require axis.is_valid() and axis.area is none
  claim every line: Int { axis.as_printed().offset(line) == axis.offset(line) }
}

// The two axes differ in nothing that's on the paper.
spec fn Axis.looks_like(self, other: Axis) -> Bool {
  titles = @repeated()
  extent = @extent()
  titles == other.repeated()
    and extent == other.extent()
    and @lead() == other.lead()
    and @breaks_in_body() == other.breaks_in_body()
    and @length(titles) == other.length(titles)
    and every line in extent.start..=extent.end {
      @offset(line) - @offset(extent.start) == other.offset(line) - other.offset(extent.start)
    }
}

proof fn printed_axis_looks_the_same(axis: Axis) {
  require axis.is_valid()
  claim axis.looks_like(axis.as_printed()) and axis.page_breaks() == axis.as_printed().page_breaks()

  extent = axis.extent()
  prove every line in extent.start..=extent.end {
    axis.offset(line) - axis.offset(extent.start)
      == axis.as_printed().offset(line) - axis.as_printed().offset(extent.start)
  } by {
    printed_lengths_are_the_same(axis, extent.start, line)
  }

  prove axis.lead() == axis.as_printed().lead()
  like_axes_break_the_same(axis, axis.as_printed())
}

proof fn like_axes_break_the_same(axis: Axis, other: Axis) {
  require axis.looks_like(other)
  claim axis.page_breaks() == other.page_breaks()

  prove axis.asked_cuts() == other.asked_cuts()
  prove every cut in axis.asked_cuts() { cut < axis.extent().end }
  prove every start in axis.extent().start..=axis.extent().end {
    every end in 0..=axis.extent().end {
      axis.has_visible_body(start, end) == other.has_visible_body(start, end)
    }
  }

  prove every cut in axis.asked_cuts() { axis.adds_page(cut) == other.adds_page(cut) }

  filter_same(axis.asked_cuts(), cut => axis.adds_page(cut), cut => other.adds_page(cut))
}

// The two axes can be cut in the same ways, and the same lines are worth keeping together.
spec fn Axis.cuts_like(self, other: Axis, room: Int) -> Bool {
  @has_room(room) == other.has_room(room)
    and @page_breaks() == other.page_breaks()
    and (every spans: List<Span> { @can_be_cut(spans, room) == other.can_be_cut(spans, room) })
    and every lines: Span { @could_keep(lines, room) == other.could_keep(lines, room) }
}

proof fn printed_axis_cuts_the_same(axis: Axis, room: Int) {
  require axis.is_valid()
  claim axis.cuts_like(axis.as_printed(), room)

  printed = axis.as_printed()
  extent = axis.extent()
  printed_axis_looks_the_same(axis)
  prove every start in extent.start..=extent.end {
    every end in start..=extent.end {
      axis.page_length(start, end) == printed.page_length(start, end)
    }
  }
}

proof fn printed_sheet_fits_the_same(sheet: Sheet) {
  require sheet.is_valid()
  claim every paper: Paper {
    every margins: Margins {
      every scale: Percent {
        sheet.as_printed().fits(paper, margins, scale) == sheet.fits(paper, margins, scale)
      }
    }
  } by {
    printed_axis_cuts_the_same(
      sheet.rows,
      (paper.height - margins.top - margins.bottom) * 100 / scale,
    )
    printed_axis_cuts_the_same(
      sheet.columns,
      (paper.width - margins.left - margins.right) * 100 / scale,
    )
  }
}

// What the other layout does for what's printed of the sheet, this one does for the sheet itself.
spec fn Layout.cuts_table_as_well_as(self, other: Layout, sheet: Sheet, margins: Margins) -> Bool {
  seen = sheet.visible()
  printed = sheet.as_printed()
  (if other.is_cutting(printed, margins) { @is_cutting(seen, margins) })
    and (if other.splits_sparingly(printed, margins) { @splits_sparingly(seen, margins) })
    and (if other.spares_merges(printed, margins) { @spares_merges(seen, margins) })
    and (if other.wastes_no_page(printed, margins) { @wastes_no_page(seen, margins) })
    and (if other.lists_splits(printed, margins) and @splits == other.splits {
      @lists_splits(seen, margins)
    })
    and every limit: Limit {
      if @could_meet(limit, seen, margins) { other.could_meet(limit, printed, margins) }
    }
}

proof fn printed_promises_are_the_tables(
  sheet: Sheet,
  margins: Margins,
  layout: Layout,
  other: Layout,
) {
  require sheet.is_valid() and other.is_cut_like(layout)
  claim other.cuts_table_as_well_as(layout, sheet, margins)

  printed_axis_cuts_the_same(sheet.rows, layout.down_room(margins))
  printed_axis_cuts_the_same(sheet.columns, layout.across_room(margins))
  same_cuts_keep_promises(sheet.visible(), margins, layout, other)
  like_sheets_spare_the_same(sheet.visible(), sheet.as_printed(), margins, layout)
  like_sheets_take_the_same_pages(sheet.visible(), sheet.as_printed(), margins, layout)
  like_sheets_list_the_same(sheet.visible(), sheet.as_printed(), margins, layout)
}

spec fn Sheet.cuts_like(self, other: Sheet, layout: Layout, margins: Margins) -> Bool {
  @merges == other.merges
    and @rows.cuts_like(other.rows, layout.down_room(margins))
    and @columns.cuts_like(other.columns, layout.across_room(margins))
}

proof fn like_sheets_spare_the_same(sheet: Sheet, other: Sheet, margins: Margins, layout: Layout) {
  require sheet.cuts_like(other, layout, margins)
  claim if layout.splits_sparingly(other, margins) { layout.splits_sparingly(sheet, margins) }
  claim if layout.spares_merges(other, margins) { layout.spares_merges(sheet, margins) }

  down = layout.down_room(margins)
  across = layout.across_room(margins)
  whole = layout.whole_cells(sheet)
  prove whole == layout.whole_cells(other)
  prove sheet.keepable(down, across) == other.keepable(down, across)
  prove if layout.splits_none_for_nothing(other, margins) {
    layout.splits_none_for_nothing(sheet, margins)
  }

  prove if layout.cuts_least(other, margins, whole) { layout.cuts_least(sheet, margins, whole) }
}

proof fn like_sheets_take_the_same_pages(
  sheet: Sheet,
  other: Sheet,
  margins: Margins,
  layout: Layout,
) {
  require sheet.cuts_like(other, layout, margins)
  claim if layout.wastes_no_page(other, margins) { layout.wastes_no_page(sheet, margins) }
  claim every limit: Limit {
    if layout.could_meet(limit, sheet, margins) { layout.could_meet(limit, other, margins) }
  }
}

proof fn like_sheets_list_the_same(sheet: Sheet, other: Sheet, margins: Margins, layout: Layout) {
  require sheet.cuts_like(other, layout, margins)
  claim if layout.lists_splits(other, margins) { layout.lists_splits(sheet, margins) }
}

// The strips are the same, but are measured from the edge of the whole table.
spec fn Axis.remeasures(self, strips: [Strip], before: [Strip]) -> Bool {
  strips.size == before.size and every i, strip in strips {
    strip == Strip { ..before[i], heading: strip.heading, table_offset: strip.table_offset }
      and strip.table_offset == @offset(strip.body.start)
      and if strip.heading is some(heading) {
        before[i].heading
            == Heading { ..heading, table_offset: before[i].heading?.table_offset else 0 }
          and heading.table_offset == @offset(heading.lines.start)
      } else {
        before[i].heading is none
      }
  }
}

proof fn printed_strips_are_the_tables(
  axis: Axis,
  before: [Strip],
  strips: [Strip],
  near: Int,
  far: Int,
  scale: Int,
) {
  require axis.is_valid()
  claim if axis.as_printed().is_printed_by(before, near, far, scale)
      and axis.remeasures(strips, before) {
    axis.is_printed_by(strips, near, far, scale)
  }

  printed_axis_looks_the_same(axis)
}

// Sheets that are the same as they're printed are cut by the same calls.
pub proof fn same_print_is_measured_the_same(sheet: Sheet, other: Sheet) {
  require sheet.as_printed() == other.as_printed()
  claim if measure(sheet) returns (first, _) and measure(other) returns (second, _) {
    identical(first, second)
  }

  // All the rest of what's measured follows from the printed axes.
  if measure(sheet) returns (first, _) and measure(other) returns (second, _) {
    same_axis_same_ruler(first.rows, second.rows)
    same_axis_same_ruler(first.columns, second.columns)
  }
}

pub proof fn same_print_is_cut_the_same(sheet: Sheet, other: Sheet, setup: Setup, scale: Percent) {
  require sheet.as_printed() == other.as_printed()
  require sheet.rows.last_page_minimum == other.rows.last_page_minimum
  require sheet.columns.last_page_minimum == other.columns.last_page_minimum
  claim if paginate(sheet, setup, scale) returns first
      and paginate(other, setup, scale) returns second {
    stretches(first.row_strips) == stretches(second.row_strips)
      and stretches(first.column_strips) == stretches(second.column_strips)
  }

  same_print_is_measured_the_same(sheet, other)
  if measure(sheet) returns (measured, _)
      and measured.paginate(setup, scale) returns chosen
      and measured.fill_last_pages(chosen, setup.margins, sheet.minimums()) returns filled {
    prove if paginate(sheet, setup, scale) returns first { first.is_cut_like(filled) }
    prove if paginate(other, setup, scale) returns second { second.is_cut_like(filled) }
  }
}
