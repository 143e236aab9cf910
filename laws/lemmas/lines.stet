// Lemmas about visible lines and their strips, which several laws share.

part of proved

proof fn visible_lines_have_length(axis: Axis, start: Int, end: Int) {
  require axis.is_valid() and axis.extent().start <= start <= end <= axis.extent().end
  claim axis.has_visible_body(start, end) == any_visible_body(axis, start, end)

  titles = axis.repeated()
  if start < titles.start {
    hidden_lines_have_no_length(axis, start, min(end, titles.start))
  }

  // The same goes for the lines after the titles.
  if titles.end < end {
    hidden_lines_have_no_length(axis, max(start, titles.end), end)
  }
}

proof fn lead_ends_at_a_visible_line(axis: Axis) {
  require axis.is_valid()

  spec titles = axis.repeated()
  spec end = axis.lead().end
  claim not any_visible_body(axis, titles.end, end)
  claim if titles.start < titles.end and any_visible_body(axis, titles.end, axis.sizes.size) {
    is_visible_body(axis, end)
  } else {
    end == titles.end
  }
}

proof fn is_in_a_strip(axis: Axis, strips: [Strip], line: Int) {
  require axis.is_valid() and tiles(stretches(strips), axis.extent().start, axis.extent().end)
  require every strip in strips { axis.has_strip(strip) }

  claim if is_body(axis, line) {
    any strip in strips { strip.owns(line) }
  }

  is_in_a_span(stretches(strips), axis.extent().start, axis.extent().end, line)
}

proof fn is_in_a_span(spans: [Span], start: Int, end: Int, line: Int) {
  require tiles(spans, start, end)

  claim if start <= line < end {
    any span in spans { span.start <= line < span.end }
  }
}
