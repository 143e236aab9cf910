// The lemmas for laws/pages.stet.

part of proved

proof fn shown_lines_are_printed(axis: Axis, strip: Strip) {
  require axis.is_valid() and axis.has_strip(strip)
  claim every line: Int {
    if strip.shows(line) { is_printed(axis, line) }
  }
}

proof fn stays_on_its_strip(
  axis: Axis,
  strip: Strip,
  near: Int,
  far: Int,
  scale: Percent,
  lines: Span,
) {
  require axis.has_strip(strip)
    and axis.is_strip(strip, near, far, scale)
    and strip.shows_any(lines)
  claim 0
    <= axis.shown_before(strip, lines.start) * scale
    <= axis.shown_before(strip, lines.end) * scale
    <= (far - near) * 100

  later_is_further(axis, strip, scale, lines.start, lines.end)
  later_is_further(axis, strip, scale, lines.end, max(lines.end, strip.body.end))
}

proof fn later_is_further(axis: Axis, strip: Strip, scale: Percent, earlier: Int, later: Int) {
  claim if earlier <= later {
    axis.shown_before(strip, earlier) * scale <= axis.shown_before(strip, later) * scale
  }

  decreases max(later - earlier, 0)

  if earlier < later { later_is_further(axis, strip, scale, earlier, later - 1) }
}
