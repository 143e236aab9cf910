// Fits a staff rota on at most six sheets of A4, and prints a picture of them as SVG.

import markup
import widesheets { Axis, Cells, Layout, Length, Limit, Margins, Page, Setup, Sheet, Span }

const days = ["Monday", "Tuesday", "Wednesday", "Thursday", "Friday", "Saturday", "Sunday"]
const shifts = ["Early", "Day", "Late", "Night"]
const teams = ["Bakery", "Cellar", "Front", "Garden", "Kitchen", "Laundry", "Office", "Stables"]
const team_size = 8

// The space between the sheets in the picture, in twips.
const gap = 600

// A cell or a merged cell, and what's in it.
data Entry { cells: Cells, text: Text, color: Text }

fn block(row: Int, column: Int, height: Int = 1, width: Int = 1) -> Cells {
  Cells {
    rows: Span { start: row, end: row + height },
    columns: Span { start: column, end: column + width },
  }
}

// Two title rows name the days and shifts, and two title columns name the teams and people.
fn rota() -> List<Entry> {
  var entries = [Entry { cells: block(0, 0, 2, 2), text: "Rota", color: "#9fc0dc" }].list()
  for day, name in days {
    left = 2 + day * shifts.size
    entries.push(Entry { cells: block(0, left, width: shifts.size), text: name, color: "#9fc0dc" })
    for shift, text in shifts {
      entries.push(Entry { cells: block(1, left + shift), text, color: "#dce9f4" })
    }
  }

  for team, name in teams {
    top = 2 + team * team_size
    entries.push(Entry { cells: block(top, 0, height: team_size), text: name, color: "#9fc0dc" })
    for row in top..top + team_size { entries.append(week(row)) }
  }

  entries
}

fn week(row: Int) -> List<Entry> {
  var entries = [Entry { cells: block(row, 1), text: "No. {row - 1}", color: "#dce9f4" }].list()
  for slot in 0..days.size * shifts.size {
    is_on_duty = slot % shifts.size == (row + slot / 8) % 5
    (text, color) = if is_on_duty { ("on", "#fbe3a6") } else { ("", "white") }
    entries.push(Entry { cells: block(row, 2 + slot), text, color })
  }

  entries
}

fn sheet_of(entries: [Entry]) -> Sheet {
  Sheet {
    rows: Axis { sizes: List.filled(2 + teams.size * team_size, Length(560)), titles: 2 },
    columns: Axis { sizes: List.filled(2 + days.size * shifts.size, Length(1400)), titles: 2 },
    merges: entries.map(entry => entry.cells).filter(is_merged),
  }
}

fn is_merged(cells: Cells) -> Bool {
  cells.rows.end - cells.rows.start > 1 or cells.columns.end - cells.columns.start > 1
}

fn footer(page: Page) -> Text {
  var text = "Page {page.number}"
  for (side, neighbor) in [
    ("↑", page.above),
    ("↓", page.below),
    ("←", page.left),
    ("→", page.right),
  ] {
    if neighbor is some(number) { text.add(" · {side} {number}") }
  }

  text
}

fn draw_page(layout: Layout, page: Page, entries: [Entry]) -> Html {
  var shapes = List<Html>()
  for entry in entries {
    frame = layout.place(page.number, entry.cells) else continue
    shapes.push("""
      <svg x="{frame.x}" y="{frame.y}" width="{frame.width}" height="{frame.height}">
        <rect width="100%" height="100%" fill="{entry.color}" stroke="#789" stroke-width="20"/>
        <text x="50%" y="50%" font-size="{3 * layout.scale}">{entry.text}</text>
      </svg>
      """)
  }

  paper = layout.paper
  """
    <svg x="{gap + page.across * (paper.width + gap)}" y="{gap + page.down * (paper.height + gap)}">
      <rect width="{paper.width}" height="{paper.height}" fill="white"/>
      {shapes}
      <text x="{paper.width / 2}" y="{paper.height - 400}" font-size="320">{footer(page)}</text>
    </svg>
    """
}

fn main() {
  entries = rota()
  setup = Setup { paper: widesheets.a4, margins: Margins.all(720), turning: :either }
  layout = widesheets.fit(sheet_of(entries), setup, Limit { pages: 6 })
  Log.line("{layout.page_count()} pages, {layout.orientation.name}, at {layout.scale}%")

  width = gap + layout.pages_across() * (layout.paper.width + gap)
  height = gap + layout.pages_down() * (layout.paper.height + gap)
  picture: Html = """
    <svg xmlns="http://www.w3.org/2000/svg" viewBox="0 0 {width} {height}"
      font-family="sans-serif" text-anchor="middle" dominant-baseline="central">
      <rect width="100%" height="100%" fill="#556"/>
      {layout.pages().map(page => draw_page(layout, page, entries))}
    </svg>
    """
  Console.print(picture.text())
}
