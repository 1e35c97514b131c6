// Turns a description into what the editor is sent.
import ./describe { Description }
import ./document { Document }
import ./protocol { Answer, Part }
import ./syntax { Role }

// A longer list would make the next answer wait.
const max_listed = 100

pub fn answer(document: Document, description: Description) -> Answer {
  Answer {
    version: document.version,
    say: description.text,
    parts: description.said.map(line => part(document, line)),
    left_out: description.left_out.first_items(max_listed).map(line => part(document, line)),
  }
}

fn part(document: Document, line: Int) -> Part {
  Part { line: line + 1, kind: kind_of(document.role(line)) }
}

table kind_of(role: Role) -> Str {
  :function  => "function"
  :loop_head => "loop"
  :first_branch or :next_branch or :last_branch => "branch"
  :statement => "statement"
  :comment   => "comment"
  :end       => "end"
  :blank     => "blank"
}
