// Lemmas for the claims in names.stet.
part of names

proof fn reach_is_scope(document: Document, source: Int, line: Int) {
  require 0 <= source < document.lines.size and 0 <= line < document.lines.size
  claim if source < line {
    reach_of(document, source, first_function_of(document)).covers(document, line)
      == is_known(document, source, line)
  }
}

proof fn block_stops_at_functions(document: Document, line: Int) {
  require 0 <= line < document.lines.size and block_of(document, line) is not none
  claim reach_of(document, line, first_function_of(document)).stops_at_functions(document, line + 1)
}
