// Lemmas for the claims in outline.stet.
part of outline

proof fn first_part_is(line: Int, start: Int, places: [Place], levels: Int?) {
  require start <= line < places.size and is_part_within(levels, places, line)
  require every earlier in start..line { not is_part_within(levels, places, earlier) }
  claim parts_from(start, places, levels) == [line] + parts_from(line + 1, places, levels)

  range_list_join(start, line, places.size)
  range_list_join(line, line + 1, places.size)
  prove range_list(start, line).filter(earlier => is_part_within(levels, places, earlier)) == []
}
