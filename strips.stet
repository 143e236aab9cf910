// Turns the cuts in one direction into strips, with their headings, titles and offsets.

part of widesheets

// The strips are a way to print the axis in this space.
spec fn Space.has_strips(self, axis: Axis, strips: [Strip]) -> Bool {
  axis.is_printed_by(strips, @margin, @margin + @length, @scale)
    and axis.can_be_cut(stretches(strips), @room())
    and are_in_order(strips)
}

fn strips_of(ruler: Ruler, space: Space, spans: [Span]) -> List<Strip> {
  proved require space.length >= 0 and ruler.axis.can_be_cut(spans, space.room())
  claim space.has_strips(ruler.axis, result) and stretches(result) == spans

  strips = spans.map(lines => strip_of(ruler, space, lines))
  prove stretches(strips) == spans
  strips
}

spec fn Axis.can_be_page(self, lines: Span, room: Int) -> Bool {
  @extent().start <= lines.start < lines.end <= @extent().end
    and @can_cut_before(lines.end)
    and @holds(lines.start, lines.end, room)
}

// The strip whose pages have these of the extent's lines.
fn strip_of(ruler: Ruler, space: Space, lines: Span) -> Strip {
  claim if space.length >= 0 and ruler.axis.can_be_page(lines, space.room()) {
    ruler.axis.is_strip(result, space.margin, space.margin + space.length, space.scale)
  }

  heading = Span { ..lines, end: ruler.titles.start.clamp(lines.start, lines.end) }
  titles = if lines.end >= ruler.titles.end {
    ruler.titles
  } else {
    Span { start: lines.end, end: lines.end }
  }

  body = Span { ..lines, start: max(lines.start, titles.end) }
  before_body = ruler.length(heading) + ruler.length(titles)
  Strip {
    heading: if heading.start < heading.end {
      Heading {
        lines: heading,
        table_offset: ruler.offsets[heading.start],
        offset: space.position(0),
      }
    } else {
      none
    },
    titles,
    body,
    table_offset: ruler.offsets[body.start],
    titles_offset: space.position(ruler.length(heading)),
    body_offset: space.position(before_body),
    end_offset: space.position(before_body + ruler.length(body)),
  }
}
