// Lists a document's parts in order, as fast as the editor asks for them.
import format { Flat }
import ./answers
import ./describe { Passage }
import ./document { Document }
import ./protocol { Count, Done, Entry, Paused, StartOutline }
import ./speech { Budget }

pub type Outline {
  pub readonly id: Int,
  document: Frozen<Document>,  // as it was at the request, so that no edit skips or repeats a part
  levels: Int?,
  budget: Budget,
  next_line: Int = 0,
  credit: Int,  // how many more entries the editor has asked for
  pub readonly state: State = :running,
}

pub type State = running | paused | finished

pub fn Outline.new(id: Int, take document: Frozen<Document>, request: StartOutline) -> Outline {
  Outline { id, document, levels: request.levels, budget: request.budget, credit: request.count }
}

pub fn Outline.allow(edit self, count: Count) {
  @credit += count
  if @state is :paused { @state = :running }
}

// Returns an entry, or else the line that says that the outline has paused or finished.
pub fn Outline.next_message(edit self) -> Text {
  require @state is :running

  structure = @document.structure
  skipped = structure.places[@next_line..].find_where(place => place.is_part) else {
    @state = :finished
    return protocol.reply(@id, Done {})
  }

  if @credit == 0 {
    @state = :paused
    return protocol.reply(@id, Paused {})
  }

  line = @next_line + skipped
  level = structure.places[line].depth + 1
  @credit -= 1
  @next_line = 1 + if @levels == level { structure.last_line(line) } else { line }

  answer = answers.answer(@document.value, Passage { view: :summary, line }, @budget)
  protocol.reply(@id, Entry { level, answer: Flat(answer) })
}
