// Lemmas for the claims about a document's order.
part of order

pub proof fn only_touched_lines_move(
  order: Order,
  lines: [Line],
  structure: Structure,
  span: Span,
  made: [Line],
  next_id: Int,
) {
  require span.first <= span.last < lines.size and structure.places.size == lines.size
  require has_distinct_ids(lines), every line in lines { line.id < next_id }

  spec all = span.above(lines) + made + span.below(lines)

  require has_distinct_ids(all)
  require every line in made {
    line.id >= next_id or any at in span.first..span.last + 1 { lines[at].id == line.id }
  }

  claim order.is_kept(lines, structure, 0, lines.size, all)
    == order.is_kept(lines, structure, span.first, span.last + 1, made)
}
