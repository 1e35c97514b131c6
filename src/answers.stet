// Turns a description into what the editor is sent.
import ./describe { Description, Passage }
import ./document { Document }
import ./handle { Handle, Resume }
import ./protocol { Answer, Part }
import ./syntax { Role }

// A longer list would make the next answer wait. The handle in `rest` leads to all of them.
const max_listed = 100

pub fn answer(document: Document, description: Description) -> Answer {
  Answer {
    version: document.version,
    say: description.text,
    parts: description.said.map(line => part(document, line)),
    left_out: description.left_out.first_items(max_listed).map(line => part(document, line)),
    rest: description.rest.map(passage => handle_of_passage(document, passage)),
  }
}

fn handle_of_passage(document: Document, passage: Passage) -> Handle {
  resume = Resume { view: passage.view, words_said: passage.words_said, version: document.version }
  Handle { ..handle_of(document, passage.line), resume }
}

// Returns what expanding a handle says, now that its code is on `line`.
pub fn passage_of_handle(document: Document, handle: Handle, line: Int) -> Passage {
  resume = handle.resume else return Passage { view: :contents, line }

  // An edit may have changed the words, so the phrase starts again rather than skip any.
  words_said = if resume.version == document.version { resume.words_said } else { 0 }
  Passage { view: resume.view, line, words_said }
}

fn handle_of(document: Document, line: Int) -> Handle {
  Handle { key: document.key, line_id: document.lines[line].id }
}

fn part(document: Document, line: Int) -> Part {
  Part { line: line + 1, kind: kind_of(document.role(line)), handle: handle_of(document, line) }
}

table kind_of(role: Role) -> Str {
  :function  => "function"
  :loop_head => "loop"
  :first_branch or :next_branch or :last_branch => "branch"
  :statement => "statement"
  :comment   => "comment"
  :end       => "end"
  :blank     => "blank"
}
