// The lemmas for laws/titles.stet.

part of proved

proof fn strip_shows_title_rightly(axis: Axis, strip: Strip, title: Int) {
  require axis.is_valid() and axis.has_strip(strip)
  claim shows_title_rightly(axis, strip, title)

  prove if strip.heading is some(heading) { strip.owns(heading.lines.start) }
  prove if strip.body.start < strip.body.end { strip.owns(strip.body.start) }
}

proof fn lead_is_on_one_strip(axis: Axis, strips: [Strip], room: Int, line: Int) {
  require axis.is_valid() and axis.can_be_cut(stretches(strips), room)
  require every strip in strips { axis.has_strip(strip) }
  claim stays_with_titles(axis, strips, line)

  lead_ends_at_a_visible_line(axis)
}
