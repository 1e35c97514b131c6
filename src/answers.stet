// Describes a passage in the form that the editor is sent.
import ./describe { Passage, View }
import ./document { Document }
import ./handle { Definition, Handle, Resume, Subject }
import ./names { Meaning, Occurrence }
import ./protocol { Answer, Part }
import ./reading
import ./refusal { Refusal }
import ./speech { Budget }
import ./syntax { Role }

// A longer list would make the next answer wait. The handle in `rest` leads to all of them.
const max_listed = 100

pub fn answer(document: Document, passage: Passage, budget: Budget) -> Answer {
  claim keeps_to(result, budget)
  claim result.version == document.version
  claim if passage.view is not (:location | :around | :later_uses) {
    begins_at(result, document, passage.line)
  }

  // It has the description's words, and its handles lead to the description's parts and rest.
  spec whole = describe.describe(document, passage, budget)
  claim result.say == whole.text
  claim names_lines(result.parts, document, whole.said)
  claim names_lines(result.left_out, document, whole.left_out.first_items(max_listed))
  claim if whole.rest is some(rest) {
    result.rest is some(handle)
      and names_line(handle, document, rest.line)
      and (not passage.is_of(document) or resumes(handle, document, rest))
  }

  description = describe.describe(document, passage, budget)
  Answer {
    version: document.version,
    say: description.text,
    parts: description.said.map(line => part(document, passage, line)),
    left_out: description.left_out.first_items(max_listed)
      .map(line => part(document, passage, line)),
    rest: description.rest.map(rest => handle_of_passage(document, rest)),
  }
}

// Gives that view of a name's definition, or says why it has none.
pub fn about_name(document: Document, meaning: Meaning, view: View, budget: Budget) -> Answer {
  proved require view is :definition | :uses and meaning.is_in(document)
  claim keeps_to(result, budget)
  claim if meaning is :defined(name) {
    result == answer(document, describe.definition(document, view, name), budget)
  }

  match meaning {
    :defined(name) => answer(document, describe.definition(document, view, name), budget)
    :built_in(name) => remark(document, reading.built_in(name), budget)
    :undefined(name) => remark(document, reading.undefined(name), budget)
  }
}

// Says something that has no parts, and fits any budget.
fn remark(document: Document, text: Str, budget: Budget) -> Answer {
  claim keeps_to(result, budget)

  say = speech.fit(speech.words_in(text), [], budget).text
  Answer { version: document.version, say, parts: [], left_out: [], rest: none }
}

// The answer is within the budget. If it leaves anything out, it says so and has handles for it.
pub spec fn keeps_to(answer: Answer, budget: Budget) -> Bool {
  speech.word_count(answer.say) <= budget
    and (answer.rest is none) == answer.left_out.is_empty()
    and (answer.rest is none or answer.say.ends_with(" and more"))
}

pub spec fn names_line(handle: Handle, document: Document, line: Int) -> Bool {
  handle.key == document.key and document.lines.get(line)?.id == handle.line_id
}

// The handle holds all that `passage_of_handle` needs to give the passage back.
spec fn resumes(handle: Handle, document: Document, passage: Passage) -> Bool {
  resume = handle.resume else return false
  passage.is_of(document)
    and resume.view == passage.view
    and resume.words_said == passage.words_said
    and resume.version == document.version
    and (passage.view is not :later_uses or passage.uses.any(use => use.line == passage.line))
    and (passage.view is not :onward
      or (find_expanded(document, resume.subject) returns block
        and block == document.structure.parent(passage.line)))
    and (passage.view is not (:definition | :uses | :later_uses)
      or (find_definition(document, resume.subject) returns some(name) and passage.name == name))
}

spec fn names_lines(parts: [Part], document: Document, lines: [Int]) -> Bool {
  parts.size == lines.size and every at, part in parts {
    part.line == lines[at] + 1
      and names_line(part.handle, document, lines[at])
      and part.handle.resume is none
  }
}

pub spec fn first_part(answer: Answer) -> Part? {
  answer.parts.first() else answer.left_out.first()
}

pub spec fn begins_at(answer: Answer, document: Document, line: Int) -> Bool {
  first_part(answer) is some(first) and names_lines([first], document, [line])
}

fn handle_of_passage(document: Document, passage: Passage) -> Handle {
  claim names_line(result, document, passage.line)
  claim if passage.is_of(document)
      and (passage.view is not :later_uses or passage.uses.any(use => use.line == passage.line)) {
    resumes(result, document, passage)
  }

  subject: Subject? = if passage.view is :onward {
    document.structure.parent(passage.line).map(block => Subject.expanded(document.lines[block].id))
  } else if passage.name is some(name) and name.kind is not :use {
    :definition(handle_of_definition(document, name))
  } else {
    none
  }

  resume = Resume {
    view: passage.view,
    words_said: passage.words_said,
    version: document.version,
    subject,
  }

  Handle { ..handle_of(document, passage.line), resume }
}

// Returns what expanding a handle says, now that its code is on `line`.
pub fn passage_of_handle(document: Document, handle: Handle, line: Int) -> Passage fails Refusal {
  claim if succeeds { result.is_of(document) }

  // Until the next edit, a `rest` leads to exactly what it was made for.
  claim every rest: Passage {
    if resumes(handle, document, rest) and rest.line == line { succeeds and result == rest }
  }

  resume = handle.resume else return Passage { view: :contents, line }

  // An edit may have changed the words, so the phrase starts again rather than skip any.
  words_said = if resume.version == document.version { resume.words_said } else { 0 }
  passage = match resume.view {
    :location | :around | :summary | :contents => Passage { view: resume.view, line }
    :onward => resume_contents(document, resume.subject, line)
    :definition | :uses | :later_uses =>
      resume_definition(document, resume.view, resume.subject, line)
    :undefined => describe.undefined_on(document, line)
  }

  Passage { ..passage, words_said }
}

// An edit may have put the line in a new block, whose end isn't the end of the answer.
fn resume_contents(document: Document, subject: Subject?, line: Int) -> Passage fails Refusal {
  block = find_expanded(document, subject)
  part = document.structure.child_holding(block, line) else fail :nothing_there
  Passage { view: :onward, line: part }
}

// Returns none for the top level.
fn find_expanded(document: Document, subject: Subject?) -> Int? fails Refusal {
  some(:expanded(line_id)) = subject else return none
  document.find(line_id) else fail :gone
}

fn resume_definition(document: Document, view: View, subject: Subject?, line: Int) -> Passage
    fails Refusal {
  proved require view is :definition | :uses | :later_uses
  claim if succeeds { result.is_of(document) }
  claim if find_definition(document, subject) returns some(name) {
    if succeeds {
      result.view == view
        and result.name == name
        and (view is not :later_uses or result.line == line)
    } else {
      view is :later_uses and not names.uses_of(document, name).any(use => use.line >= line)
    }
  }

  name = find_definition(document, subject) else {
    // The line is still there to be heard, even if it no longer defines the name.
    if view is :definition { return Passage { view: :summary, line } }
    fail :nothing_there
  }

  passage = describe.definition(document, view, name)
  if view is not :later_uses { return passage }
  if not passage.uses.any(use => use.line >= line) { fail :nothing_there }
  Passage { ..passage, line }
}

fn handle_of_definition(document: Document, definition: Occurrence) -> Definition {
  claim definition.kind is :use
    or (find_definition(document, :definition(result)) returns some(found) and found == definition)

  Occurrence { line, name, kind, .. } = definition
  rank = names.namesakes(document, line, name, kind).find(definition)
    else panic("the definition is on its line")
  Definition { line_id: document.lines[line].id, name, kind, rank }
}

// Returns none if the definition's line is still there, but no longer defines its name.
fn find_definition(document: Document, subject: Subject?) -> Occurrence? fails Refusal {
  claim if succeeds and result is some(found) {
    0 <= found.line < document.lines.size and found.kind is not :use
  }

  some(:definition(Definition { line_id, name, kind, rank })) = subject else fail :gone
  line = document.find(line_id) else fail :gone
  if kind is :use { fail :gone }  // Only a made-up handle says so.
  names.namesakes(document, line, name, kind).get(rank)
}

fn handle_of(document: Document, line: Int) -> Handle {
  Handle { key: document.key, line_id: document.lines[line].id }
}

fn part(document: Document, passage: Passage, line: Int) -> Part {
  Part {
    line: line + 1,
    column: passage.column_on(line),
    kind: kind_of(document.role(line)),
    handle: handle_of(document, line),
  }
}

table kind_of(role: Role) -> Str {
  :function  => "function"
  :loop_head => "loop"
  :first_branch or :next_branch or :last_branch => "branch"
  :statement => "statement"
  :comment   => "comment"
  :end       => "end"
  :blank     => "blank"
}
