// Describes code within a word budget. A description has one phrase for each of a list of parts.
import ./document { Document }
import ./location
import ./reading
import ./speech { Budget, Word }

// What is said about a line.
pub type View =
  | location  // the blocks that it's in, from the inside out
  | contents  // the line itself, and then each part directly inside it

// The parts are given by their first lines. One that was only partly said counts as left out.
pub data Description { text: Text, said: List<Int>, left_out: List<Int> }

pub fn describe(document: Document, view: View, line: Int, budget: Budget) -> Description {
  parts = parts_in_view(document, view, line)

  // There may be very many parts, so only those that could fit are put into words.
  var words = List<Word>(), pauses = List<Size>()
  for at in 0..parts.size {
    if words.size > budget { break }
    words.append(speech.words_in(phrase(document, view, parts, at)))
    pauses.push(words.size)
  }

  if parts.is_empty() { words = speech.words_in(location.nowhere) }

  spoken = speech.fit(words, pauses, budget)
  said = pauses.count(pause => pause <= spoken.words_said)
  Description { text: spoken.text, said: parts[..said], left_out: parts[said..] }
}

fn parts_in_view(document: Document, view: View, line: Int) -> List<Int> {
  match view {
    :location => location.blocks_around(document, line)
    :contents => [line] + document.structure.children(line)
  }
}

fn phrase(document: Document, view: View, parts: [Int], at: Int) -> Text {
  match view {
    :location if at == 0 => location.opening_phrase(document, parts[at])
    :location => location.outer_phrase(document, parts[at], parts[at - 1])
    :contents => reading.summary(document, parts[at]) + if at + 1 < parts.size { ";" } else { "" }
  }
}
