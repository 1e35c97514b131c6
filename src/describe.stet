// Describes code within a word budget. A description has one phrase for each of a list of parts.
import ./document { Document }
import ./location
import ./speech { Budget, Word }

// The parts are given by their first lines. One that was only partly said counts as left out.
pub data Description { text: Text, said: List<Int>, left_out: List<Int> }

// Says where a line is.
pub fn describe(document: Document, line: Int, budget: Budget) -> Description {
  parts = location.blocks_around(document, line)

  // There may be very many parts, so only those that could fit are put into words.
  var words = List<Word>(), pauses = List<Size>()
  for at, part in parts {
    if words.size > budget { break }
    phrase = if at == 0 {
      location.opening_phrase(document, part)
    } else {
      location.outer_phrase(document, part, parts[at - 1])
    }

    words.append(speech.words_in(phrase))
    pauses.push(words.size)
  }

  if parts.is_empty() { words = speech.words_in(location.nowhere) }

  spoken = speech.fit(words, pauses, budget)
  said = pauses.count(pause => pause <= spoken.words_said)
  Description { text: spoken.text, said: parts[..said], left_out: parts[said..] }
}
