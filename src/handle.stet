// A handle names a line by an id that moves with it, so the server keeps nothing for each handle.
import ./describe { View }
import ./mentions { Kind }
import ./rests { Definition, Rest, Topic }

// `key` is drawn at random when a document is opened, so a handle from an earlier text, connection
// or run of the server matches nothing.
pub data Handle { key: Int, line_id: Int, rest: Rest? = none }

// It's spelled KEY-LINE, and with a rest KEY-LINE-VIEW-WORDS-VERSION and then its topic's fields.
pub Handle is Shown {
  fn text(self) -> Text {
    line = "{@key.hex(1)}-{@line_id}"
    rest = @rest else return line
    start = "{line}-{view_of(rest.topic).name}-{rest.words_said}-{rest.version}"
    match rest.topic {
      :line(_) | :top_level | :made_up => start
      :inside(part_id) => "{start}-{part_id}"
      :name(_, Definition { line_id, name, kind, rank }) =>
        "{start}-{line_id}-{name}-{kind.name}-{rank}"
    }
  }
}

fn view_of(topic: Topic) -> View {
  match topic {
    :line(view) => view
    :inside(_) | :top_level => :onward
    :name(view, _) => view
    :made_up => :definition
  }
}

pub Handle is FromText {
  misfit = "must be a handle from the server"

  fn read(text: Str) -> Handle? {
    fields = text.split_n('-', 10)
    [key, line_id, ..] = fields else return none
    rest: Rest? = match fields[2..] {
      [] => none
      [view, words_said, version, ..] => Rest {
        topic: try read_topic(try View.from_name(view), fields[5..]),
        words_said: try Size.of(try words_said.parse_digits(10)),
        version: try version.parse_digits(10),
      }
      else => return none
    }

    Handle { key: try key.parse_digits(16), line_id: try line_id.parse_digits(10), rest }
  }
}

// The fields have to be well formed, but those that the view has no use for are ignored.
fn read_topic(view: View, fields: [Str]) -> Topic? {
  var part_id: Int? = none, definition: Definition? = none
  match fields {
    [] => {}
    [id] => part_id = try id.parse_digits(10)
    [id, name, kind_name, place] => {
      (line_id, rank) = (try id.parse_digits(10), try place.parse_digits(10))
      kind = try Kind.from_name(kind_name)
      if kind is not :use { definition = Definition { line_id, name, kind, rank } }
    }
    else => return none
  }

  match view {
    :location | :around | :summary | :contents | :undefined => :line(view)
    :onward => if part_id is some(id) { :inside(id) } else { :top_level }
    :definition | :uses | :later_uses => if definition is some(found) {
      :name(view, found)
    } else {
      :made_up
    }
  }
}
