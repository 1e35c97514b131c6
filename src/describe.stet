// Describes code within a word budget. A description has one phrase for each of a list of parts.
part proofs/describe

import ./document { Document }
import ./location
import ./names { Occurrence, Use }
import ./reading
import ./speech { Budget, Word }
import ./undefined

// What is said about a line.
pub type View =
  | location    // the blocks that it's in, from the inside out
  | around      // the same, to follow a `location` that was cut short
  | summary     // the line itself
  | contents    // the line itself, and then each part directly inside it
  | onward      // the line itself, and then each later part in the same block
  | definition  // the line that defines a name
  | uses        // the same, and then each line that uses it
  | later_uses  // each line that uses it, from this one on
  | undefined   // that a name is undefined, and then its line

pub fn View.is_about_name(self) -> Bool { self is :definition | :uses | :later_uses | :undefined }

// Something to say, less the words of its first phrase that have been said already.
pub data Passage {
  view: View,
  line: Int,
  words_said: Size = 0,
  name: Occurrence? = none,
  uses: List<Use> = [],  // all of the name's, which are found once since that reads the whole text
} where if view.is_about_name() { name is not none } else { name is none and uses.is_empty() }

// It goes `onward` from a part, and what it holds of a name is what the document gives.
pub spec fn Passage.is_of(self, document: Document) -> Bool {
  if @view is :onward { return document.structure.places.get(@line)?.is_part == true }
  name = @name else return true
  if @view is :undefined {
    return 0 <= @line < document.lines.size
      and undefined.in_lines(document, @line, @line + 1).first() == name
      and @uses.is_empty()
  }

  0 <= name.line < document.lines.size
    and name.kind is not :use
    and (@view is :later_uses or @line == name.line)
    and if @view is :definition {
      @uses.is_empty()
    } else {
      @uses == names.uses_of(document, name)
        and names.lists_uses(@uses, document, name, document.lines.size)
    }
}

// Returns the name that the passage is about.
pub fn Passage.occurrence(self) -> read Occurrence { @name else panic("the view is about a name") }

// Returns where the passage's name stands on one of its parts.
pub fn Passage.column_on(self, line: Int) -> Int? {
  name = try @name
  if line == name.line { return name.column }
  @uses[@uses.partition_point(use => use.line < line)].column
}

// Returns a view of a definition, which begins at its line.
pub fn definition(document: Document, view: View, name: Occurrence) -> Passage {
  proved require view is :definition | :uses | :later_uses
  proved require 0 <= name.line < document.lines.size and name.kind is not :use
  claim result.is_of(document) and result.view == view and result.name == name

  uses: List<Use> = if view is :definition { [] } else { names.uses_of(document, name) }
  Passage { view, line: name.line, name, uses }
}

// Says the line's first undefined name and then the line, or just the line if it has none.
pub fn undefined_on(document: Document, line: Int) -> Passage {
  claim result.is_of(document) and result.line == line
  claim result.view == if undefined.has_undefined(document, line) { :undefined } else { :summary }
  claim if result.name is some(name) {
    name.line == line and undefined.is_first_undefined(document, name)
  }

  name = undefined.in_lines(document, line, line + 1).first()
    else return Passage { view: :summary, line }
  Passage { view: :undefined, line, name }
}

// The parts are given by their first lines. One that was only partly said counts as left out.
pub data Description { text: Text, said: List<Int>, left_out: List<Int>, rest: Passage? }

// The passage has to pass `can_describe`.
pub fn describe(document: Document, passage: Passage, budget: Budget) -> Description {
  claim speech.word_count(result.text) <= budget

  // No part is dropped in silence.
  claim result.said + result.left_out == parts_in(document, passage)
  claim (result.rest is none) == result.left_out.is_empty()
  claim if passage.view is not (:location | :around | :later_uses) {
    (result.said + result.left_out).first() == passage.line
  }

  claim if not result.left_out.is_empty() { result.text.ends_with(" and more") }

  // The text has the words of the parts that were said and no others, and the rest begins with the
  // next word.
  claim tells(result, document, passage, budget)

  // The rest is about the same name, and has a use to begin with if it needs one.
  claim if passage.is_of(document) and result.rest is some(rest) {
    rest.is_of(document)
      and (rest.view is not :later_uses or rest.uses.any(use => use.line == rest.line))
  }

  parts = parts_in(document, passage)
  if parts.is_empty() {
    spoken = speech.fit(speech.words_in(location.nowhere), [], budget)
    return Description { text: spoken.text, said: [], left_out: [], rest: none }
  }

  // There may be very many parts, so only those that could fit are put into words.
  var words = List<Word>(), pauses = List<Size>()
  for at in 0..parts.size {
    invariant pauses.size == at and words == words_of(document, passage, parts, at)
    invariant every index, pause in pauses {
      1 <= pause <= words.size and words[..pause] == words_of(document, passage, parts, index + 1)
    }

    invariant every later in 0..at {
      every earlier in 0..later { pauses[earlier] < pauses[later] }
    }

    invariant at == 0 or pauses[at - 1] == words.size

    if words.size > budget { break }
    words.append(unsaid_words(document, passage, parts, at) else panic("a phrase has no words"))
    pauses.push(words.size)
  }

  // A budget is only spent on part of a phrase if that is the first one.
  spoken = speech.fit(words, pauses, budget)
  said = pauses.count(pause => pause <= spoken.words_said)
  proof count_splits(pauses, spoken.words_said)
  rest: Passage? = if said == 0 {
    // A `location` begins at the cursor's line, but its rest has to follow the block through edits.
    Passage { ..passage, line: parts[0], words_said: passage.words_said + spoken.words_said }
  } else {
    parts.get(said)
      .map(line => Passage { ..passage, view: passage.view.sequel(), line, words_said: 0 })
  }

  Description { text: spoken.text, said: parts[..said], left_out: parts[said..], rest }
}

spec fn tells(
  description: Description,
  document: Document,
  passage: Passage,
  budget: Budget,
) -> Bool {
  Description { text, said, left_out, rest } = description
  parts = said + left_out
  words = words_of(document, passage, parts, said.size)
  next = rest else return parts.is_empty() or text.bytes == speech.spaced(words)

  // The next part wouldn't have fit before "and more". If it's the first, it's said in part.
  with_next = words_of(document, passage, parts, said.size + 1)
  with_next.size > budget - 2
    and left_out.first() == next.line
    and next.name == passage.name
    and next.uses == passage.uses
    and if said.is_empty() {
      speech.is_cut_after(text, with_next[..budget - 2])
        and next.view == passage.view
        and next.words_said == passage.words_said + budget - 2
    } else {
      speech.is_cut_after(text, words)
        and next.view == passage.view.sequel()
        and next.words_said == 0
    }
}

// The words for the first `count` of a passage's parts.
spec fn words_of(document: Document, passage: Passage, parts: [Int], count: Int) -> [Word] {
  if count <= 0 { return [] }
  words_of(document, passage, parts, count - 1)
    + (unsaid_words(document, passage, parts, count - 1) else [])
}

// Returns false if the passage skips all of its first phrase, as only a made-up handle's would.
pub fn can_describe(document: Document, passage: Passage) -> Bool {
  if passage.words_said == 0 { return true }
  parts = parts_in(document, passage)
  not parts.is_empty() and unsaid_words(document, passage, parts, 0) is not none
}

// Returns what is still to be said of one part's phrase, or none if that's nothing.
fn unsaid_words(document: Document, passage: Passage, parts: [Int], at: Int) -> List<Word>? {
  claim if result is some(unsaid) { not unsaid.is_empty() }
  claim if result is some(unsaid) {
    unsaid
      == speech.words_in(phrase(document, passage, parts, at))[
        if at == 0 { passage.words_said } else { 0 }..
      ]
  }

  var words = speech.words_in(phrase(document, passage, parts, at))
  skipped = if at == 0 { passage.words_said } else { 0 }
  if words.size <= skipped { return none }
  words.remove_range(0, skipped)
  words
}

// Returns the view that carries on from a later part of this one.
fn View.sequel(self) -> View {
  match self {
    :location | :around => :around
    :summary | :contents | :onward => :onward
    :definition | :undefined => self  // There is only one part.
    :uses | :later_uses => :later_uses
  }
}

fn parts_in(document: Document, passage: Passage) -> List<Int> {
  // `uses` is about the definition and just the lines that lead to it, and its rest about those of
  // them that are left.
  claim if passage.is_of(document)
      and passage.name is some(name)
      and passage.view is :uses | :later_uses {
    every part: Int {
      result.has(part)
        == if passage.view is :uses {
          part == name.line or names.leads_to(document, part, name)
        } else {
          part >= passage.line and names.leads_to(document, part, name)
        }
    }
  }

  claim if passage.view is :uses | :later_uses {
    every at, part in result {
      (at == 0 and passage.view is :uses) or passage.uses.any(use => use.line == part)
    }
  }

  line = passage.line
  match passage.view {
    :location | :around => location.blocks_around(document, line)
    :summary | :definition | :undefined => [line]
    :contents => [line] + document.structure.children(line)
    :onward => [line] + document.structure.siblings(line).filter(part => part > line)
    :uses => [line] + passage.uses.map(use => use.line)
    :later_uses => passage.uses.map(use => use.line).filter(part => part >= line)
  }
}

fn phrase(document: Document, passage: Passage, parts: [Int], at: Int) -> Text {
  part = parts[at]
  pause = if at + 1 < parts.size { ";" } else { "" }
  match passage.view {
    :location if at == 0 => location.opening_phrase(document, part)
    :location | :around => location.outer_phrase(document, part, parts.get(at - 1))
    :summary | :contents | :onward => reading.summary(document, part) + pause
    :definition => reading.definition(document, passage.occurrence())
    :uses if at == 0 => {
      "{reading.definition(document, passage.occurrence())}, {reading.use_count(parts.size - 1)}{pause}"
    }
    :uses | :later_uses => reading.use_of(document, passage.occurrence(), part) + pause
    :undefined =>
      "{reading.undefined(passage.occurrence().name)}, {reading.summary(document, part)}"
  }
}
