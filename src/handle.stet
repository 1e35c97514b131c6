// A handle names a line by an id that moves with it, so the server keeps nothing for each handle.
import ./describe { View }
import ./mentions { Kind }

// `key` is drawn at random when a document is opened, so a handle from an earlier text, connection
// or run of the server matches nothing.
pub data Handle { key: Int, line_id: Int, resume: Resume? = none }

// Where a description stopped, in the phrase for the handle's line.
pub data Resume { view: View, words_said: Size, version: Int, subject: Subject? = none }

// What the question was about, where the rest depends on that as well as on its own line.
pub type Subject = expanded(line_id: Int) | definition(Definition)

// Finds a definition again after its line is edited, when its column may have changed. `rank`
// counts the later ones on that line with the same name and kind.
pub data Definition { line_id: Int, name: Text, kind: Kind, rank: Int }

pub Handle is Shown {
  fn text(self) -> Text {
    line = "{@key.hex(1)}-{@line_id}"
    resume = @resume else return line
    rest = "{line}-{resume.view.name}-{resume.words_said}-{resume.version}"
    match resume.subject {
      none => rest
      some(:expanded(line_id)) => "{rest}-{line_id}"
      some(:definition(Definition { line_id, name, kind, rank })) =>
        "{rest}-{line_id}-{name}-{kind.name}-{rank}"
    }
  }
}

pub Handle is FromText {
  misfit = "must be a handle from the server"

  fn read(text: Str) -> Handle? {
    fields = text.split_n('-', 10)
    [key, line_id, ..] = fields else return none
    resume: Resume? = match fields[2..] {
      [] => none
      [view, words_said, version, ..] => Resume {
        view: try View.from_name(view),
        words_said: try Size.of(try words_said.parse_digits(10)),
        version: try version.parse_digits(10),
        subject: if fields.size == 5 { none } else { try read_subject(fields[5..]) },
      }
      else => return none
    }

    Handle { key: try key.parse_digits(16), line_id: try line_id.parse_digits(10), resume }
  }
}

fn read_subject(fields: [Str]) -> Subject? {
  if fields is [block] { return :expanded(try block.parse_digits(10)) }
  [line_id, name, kind, rank] = fields else return none
  :definition(Definition {
    line_id: try line_id.parse_digits(10),
    name,
    kind: try Kind.from_name(kind),
    rank: try rank.parse_digits(10),
  })
}
