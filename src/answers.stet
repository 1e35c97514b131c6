// Describes a passage in the form that the editor is sent.
import ./describe { Passage, View }
import ./document { Document }
import ./handle { Handle }
import ./names { Meaning }
import ./protocol { Answer, Part }
import ./reading
import ./rests
import ./speech { Budget }
import ./syntax { Role }

// A longer list would make the next answer wait. The handle in `rest` leads to all of them.
const max_listed = 100

pub fn answer(document: Document, passage: Passage, budget: Budget) -> Answer {
  claim keeps_to(result, budget)
  claim result.version == document.version
  claim if passage.view is not (:location | :around | :later_uses) {
    begins_at(result, document, passage.line)
  }

  // It has the description's words, and its handles lead to the description's parts and rest.
  spec whole = describe.describe(document, passage, budget)
  claim result.say == whole.text
  claim names_lines(result.parts, document, whole.said)
  claim names_lines(result.left_out, document, whole.left_out.first_items(max_listed))
  claim if whole.rest is some(rest) {
    result.rest is some(handle)
      and names_line(handle, document, rest.line)
      and handle.rest is some(made)
      and (not passage.is_of(document) or rests.resumes(made, document, rest))
  }

  description = describe.describe(document, passage, budget)
  Answer {
    version: document.version,
    say: description.text,
    parts: description.said.map(line => part(document, passage, line)),
    left_out: description.left_out.first_items(max_listed)
      .map(line => part(document, passage, line)),
    rest: description.rest.map(rest => {
      Handle { ..handle_of(document, rest.line), rest: rests.rest_for(document, rest) }
    }),
  }
}

// Gives that view of a name's definition, or says why it has none.
pub fn about_name(document: Document, meaning: Meaning, view: View, budget: Budget) -> Answer {
  proved require view is :definition | :uses and meaning.is_in(document)
  claim keeps_to(result, budget)
  claim if meaning is :defined(name) {
    result == answer(document, describe.definition(document, view, name), budget)
  }

  match meaning {
    :defined(name) => answer(document, describe.definition(document, view, name), budget)
    :built_in(name) => remark(document, reading.built_in(name), budget)
    :undefined(name) => remark(document, reading.undefined(name), budget)
  }
}

// Says something that has no parts, and fits any budget.
fn remark(document: Document, text: Str, budget: Budget) -> Answer {
  claim keeps_to(result, budget)

  say = speech.fit(speech.words_in(text), [], budget).text
  Answer { version: document.version, say, parts: [], left_out: [], rest: none }
}

// The answer is within the budget. If it leaves anything out, it says so and has handles for it.
pub spec fn keeps_to(answer: Answer, budget: Budget) -> Bool {
  speech.word_count(answer.say) <= budget
    and (answer.rest is none) == answer.left_out.is_empty()
    and (answer.rest is none or answer.say.ends_with(" and more"))
}

pub spec fn names_line(handle: Handle, document: Document, line: Int) -> Bool {
  handle.key == document.key and document.lines.get(line)?.id == handle.line_id
}

spec fn names_lines(parts: [Part], document: Document, lines: [Int]) -> Bool {
  parts.size == lines.size and every at, part in parts {
    part.line == lines[at] + 1
      and names_line(part.handle, document, lines[at])
      and part.handle.rest is none
  }
}

pub spec fn first_part(answer: Answer) -> Part? {
  answer.parts.first() else answer.left_out.first()
}

pub spec fn begins_at(answer: Answer, document: Document, line: Int) -> Bool {
  first_part(answer) is some(first) and names_lines([first], document, [line])
}

fn handle_of(document: Document, line: Int) -> Handle {
  Handle { key: document.key, line_id: document.lines[line].id }
}

fn part(document: Document, passage: Passage, line: Int) -> Part {
  Part {
    line: line + 1,
    column: passage.column_on(line),
    kind: kind_of(document.role(line)),
    handle: handle_of(document, line),
  }
}

table kind_of(role: Role) -> Str {
  :function  => "function"
  :loop_head => "loop"
  :first_branch or :next_branch or :last_branch => "branch"
  :statement => "statement"
  :comment   => "comment"
  :end       => "end"
  :blank     => "blank"
}
