import ./name_model { Lines, Name }
import ./samples

test "a line's first undefined name is the plain model's" (lines: Lines, builtin: Name?) {
  builtins = Name.all.filter(name => name == builtin).map(name => "{name.name}")
  document = Document(0, name_model.program(lines), samples.plenty, builtins)
  spots = name_model.spots_in(document)
  var expected = spots.filter(spot => {
    spot.opening == ""
      and not builtins.has(spot.name)
      and name_model.meaning(document, spots, spot.line, spot.name) is none
  })

  expected.dedup_by(spot => spot.line)
  size = document.lines.size
  for line in 0..size {
    for (from, to) in [(0, line), (line, line + 1), (line + 1, size)] {
      expect in_lines(document, from, to).map(found => (found.line, found.column))
        == expected.filter(spot => from <= spot.line < to).map(spot => (spot.line, spot.column))
    }
  }
}
