// Lemmas for the claims in document.stet.
part of document

proof fn only_touched_lines_move(document: Document, span: Span, made: [Line]) {
  require span.first <= span.last < document.lines.size

  spec all = document.lines[..span.first] + made + document.lines[span.last + 1..]

  require has_distinct_ids(all)
  require every line in made {
    line.id >= document.next_id
      or any at in span.first..span.last + 1 { document.lines[at].id == line.id }
  }

  claim document.keeps_order_in(all) == document.is_order_kept(span.first, span.last + 1, made)
}
