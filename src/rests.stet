// A *rest* carries on an answer that was cut short, even after edits. It travels in a handle, and
// like any handle is gone with its line. Every other way for it to be gone is decided here.
import ./describe { Passage, View }
import ./document { Document }
import ./mentions { Kind }
import ./names { Occurrence }
import ./refusal { Refusal }

// In that `version` of the document, the answer stopped after `words_said` words of the phrase for
// the handle's line.
pub data Rest { topic: Topic, words_said: Size, version: Int }

// What the answer was saying, with any other line that it depends on.
pub type Topic =
  | line(LineView)
  | inside(part_id: Int)  // the later parts in the one that was expanded
  | top_level             // the later parts that are in no other
  | name(NameView, Definition)
  | made_up  // a `NameView` with no definition, which the server never gives out

pub type LineView = View where it is :location | :around | :summary | :contents | :undefined
pub type NameView = View where it is :definition | :uses | :later_uses

// Finds a definition again after its line is edited, when its column may have changed. `rank`
// counts the later ones on that line with the same name and kind.
pub data Definition { line_id: Int, name: Text, kind: Kind, rank: Int } where kind is not :use

pub fn Rest.is_about_name(self) -> Bool { @topic is :name(_, _) | :line(:undefined) }

// Returns the rest that leads to a passage.
pub fn rest_for(document: Document, passage: Passage) -> Rest {
  claim if passage.is_of(document)
      and (passage.view is not :later_uses or passage.uses.any(use => use.line == passage.line)) {
    resumes(result, document, passage)
  }

  topic: Topic = match passage.view {
    :location | :around | :summary | :contents | :undefined => :line(passage.view)
    :onward => match document.structure.parent(passage.line) {
      some(part) => :inside(document.lines[part].id)
      none => :top_level
    }
    :definition | :uses | :later_uses =>
      :name(passage.view, definition_for(document, passage.occurrence()))
  }

  Rest { topic, words_said: passage.words_said, version: document.version }
}

// Every question with a rest has to pass this. A rest carries on from its line, so it would skip a
// part that has moved above that.
pub fn check_order(document: Document, rest: Rest) fails Refusal {
  if rest.version < document.order.changed_at { fail :gone }
}

// Returns what expanding a rest says, now that it's on `line`.
pub fn resume(document: Document, rest: Rest, line: Int) -> Passage fails Refusal {
  claim if succeeds { result == passage_for(document, rest, line) }

  passage = passage_for(document, rest, line)
  if not describe.can_describe(document, passage) { fail :gone }
  passage
}

fn passage_for(document: Document, rest: Rest, line: Int) -> Passage fails Refusal {
  claim if succeeds { result.is_of(document) }

  // Until the next edit, a rest leads to exactly what it was made for.
  claim every unsaid: Passage {
    if resumes(rest, document, unsaid) and unsaid.line == line { succeeds and result == unsaid }
  }

  passage = match rest.topic {
    :line(:undefined) => describe.undefined_on(document, line)
    :line(view) => Passage { view, line }
    :inside(part_id) => later_parts(document, document.find(part_id) else fail :gone, line)
    :top_level => later_parts(document, none, line)
    :name(view, definition) => {
      defining_line = document.find(definition.line_id) else fail :gone
      about_name(document, view, definition.find_on(document, defining_line), line)
    }
    :made_up => fail :gone
  }

  // An edit may have changed the words, so the phrase starts again rather than skip any.
  words_said = if rest.version == document.version { rest.words_said } else { 0 }
  Passage { ..passage, words_said }
}

// An edit may have put the line in a new block, whose end isn't the end of the answer.
fn later_parts(document: Document, block: Int?, line: Int) -> Passage fails Refusal {
  part = document.structure.child_holding(block, line) else fail :nothing_there
  Passage { view: :onward, line: part }
}

fn about_name(document: Document, view: NameView, found: Occurrence?, line: Int) -> Passage
    fails Refusal {
  proved require if found is some(name) {
    0 <= name.line < document.lines.size and name.kind is not :use
  }

  claim if succeeds { result.is_of(document) }
  claim if found is some(name) {
    if succeeds {
      result.view == view
        and result.name == name
        and (view is not :later_uses or result.line == line)
    } else {
      view is :later_uses and not names.uses_of(document, name).any(use => use.line >= line)
    }
  }

  name = found else {
    // The line is still there to be heard, even if it no longer defines the name.
    if view is :definition { return Passage { view: :summary, line } }
    fail :nothing_there
  }

  passage = describe.definition(document, view, name)
  if view is not :later_uses { return passage }
  if not passage.uses.any(use => use.line >= line) { fail :nothing_there }
  Passage { ..passage, line }
}

fn definition_for(document: Document, defined: Occurrence) -> Definition {
  claim result.leads_to(document, defined)

  Occurrence { line, name, kind, .. } = defined
  rank = names.namesakes(document, line, name, kind).find(defined)
    else panic("the definition is on its line")
  Definition { line_id: document.lines[line].id, name, kind, rank }
}

// Returns none if the definition's line no longer defines its name.
fn Definition.find_on(self, document: Document, line: Int) -> Occurrence? {
  claim if result is some(found) {
    0 <= found.line < document.lines.size and found.kind is not :use
  }

  names.namesakes(document, line, @name, @kind).get(@rank)
}

// The rest holds all that `passage_for` needs to give the passage back.
pub spec fn resumes(rest: Rest, document: Document, passage: Passage) -> Bool {
  passage.is_of(document)
    and rest.words_said == passage.words_said
    and rest.version == document.version
    and (passage.view is not :later_uses or passage.uses.any(use => use.line == passage.line))
    and match rest.topic {
      :line(view) => passage.view == view
      :inside(part_id) => passage.view is :onward
        and document.find(part_id) is some(part)
        and document.structure.parent(passage.line) == part
      :top_level => passage.view is :onward and document.structure.parent(passage.line) is none
      :name(view, definition) =>
        passage.view == view and passage.name is some(name) and definition.leads_to(document, name)
      :made_up => false
    }
}

spec fn Definition.leads_to(self, document: Document, defined: Occurrence) -> Bool {
  document.find(@line_id) is some(line) and @find_on(document, line) == defined
}
