// Shows that a layout of a sheet's visible parts is one of the sheet itself. None of this is
// compiled.

part of widesheets

// These are the visible parts of the first `count` merged cells, and their positions, in order.
spec fn come_from(parts: [Cells], positions: [Int], sheet: Sheet, count: Int) -> Bool {
  positions.size == parts.size
    and count <= sheet.merges.size
    and (every i, position in positions {
      0 <= position < count and sheet.visible_part(sheet.merges[position]) == parts[i]
    })
    and (every later in 0..positions.size {
      every earlier in 0..later { positions[earlier] < positions[later] }
    })
    and every position in 0..count {
      sheet.visible_part(sheet.merges[position]) is none or positions.has(position)
    }
}

proof fn splits_are_reported(
  sheet: Sheet,
  margins: Margins,
  positions: [Int],
  layout: Layout,
  other: Layout,
) {
  require come_from(sheet.visible().merges, positions, sheet, sheet.merges.size)
  require layout.lists_splits(sheet.visible(), margins) and other.renumbers(layout, positions)
  claim other.reports_splits(sheet, margins)
}

// The layouts differ only in that this one gives each split cell its place among the `positions`.
spec fn Layout.renumbers(self, layout: Layout, positions: [Int]) -> Bool {
  identical(self, Layout { ..layout, splits: @splits })
    and @splits.size == layout.splits.size
    and every i, split in layout.splits {
      0 <= split.merge < positions.size
        and @splits[i].merge == positions[split.merge]
        and @splits[i].reason == split.reason
    }
}

// These promises are about the cuts alone, whatever `splits` says.
spec fn Layout.cuts_as_well_as(self, other: Layout, sheet: Sheet, margins: Margins) -> Bool {
  @splits_sparingly(sheet, margins) == other.splits_sparingly(sheet, margins)
    and @spares_merges(sheet, margins) == other.spares_merges(sheet, margins)
    and @wastes_no_page(sheet, margins) == other.wastes_no_page(sheet, margins)
    and every limit: Limit {
      @could_meet(limit, sheet, margins) == other.could_meet(limit, sheet, margins)
    }
}

proof fn same_cuts_keep_promises(sheet: Sheet, margins: Margins, layout: Layout, other: Layout) {
  require other.is_cut_like(layout)
  claim other.cuts_as_well_as(layout, sheet, margins)

  prove other.whole_cells(sheet) == layout.whole_cells(sheet)

  keepable = sheet.keepable(layout.down_room(margins), layout.across_room(margins))
  prove keepable.count(cells => not other.keeps_whole(cells))
    == keepable.count(cells => not layout.keeps_whole(cells))
}
