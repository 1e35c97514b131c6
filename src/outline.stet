// Lists a document's parts in order, as fast as the editor asks for them.
part proofs/outline

import format { Flat }
import ./answers
import ./describe { Passage }
import ./document { Document }
import ./protocol { Count, Done, Entry, Paused, StartOutline }
import ./speech { Budget }
import ./structure { Place }

pub type Outline {
  pub readonly id: Int,
  document: Frozen<Document>,  // as it was at the request, so that no edit skips or repeats a part
  levels: Int?,
  budget: Budget,
  next_line: Int = 0,
  credit: Int,  // how many more entries the editor has asked for
  pub readonly state: State = :running,
}

pub type State = running | paused | finished

// The lines of the parts that are still to be listed, in order.
pub spec fn Outline.unsent(self) -> [Int] {
  parts_from(@next_line, @document.structure.places, @levels)
}

spec fn parts_from(start: Int, places: [Place], levels: Int?) -> [Int] {
  range_list(start, places.size).filter(line => is_part_within(levels, places, line))
}

spec fn is_part_within(levels: Int?, places: [Place], line: Int) -> Bool {
  place = places.get(line) else return false
  place.is_part and if levels is some(count) { place.depth + 1 <= count } else { true }
}

// However broken the code before it is, and however few the levels, every function is listed.
pub proof fn lists_every_function(document: Document, levels: Count?, line: Int) {
  require 0 <= line < document.lines.size and document.role(line) is :function
  claim parts_from(0, document.structure.places, levels).has(line)

  // A function is a part at the top level, which even one level reaches.
  prove is_part_within(levels, document.structure.places, line)
  prove range_list(0, document.structure.places.size)[line] == line
}

// An outline of all the levels lists every line that is broken.
pub proof fn lists_every_mistake(document: Document, line: Int) {
  require 0 <= line < document.lines.size and document.structure.places[line].is_broken()
  claim parts_from(0, document.structure.places, none).has(line)
}

// It also lists every line that has a comment, or any code but a bare `end`.
pub proof fn lists_every_line_with_words(document: Document, line: Int) {
  require 0 <= line < document.lines.size and structure.has_words(document.lines[line].shape)
  claim parts_from(0, document.structure.places, none).has(line)
}

pub fn Outline.new(id: Int, take document: Frozen<Document>, request: StartOutline) -> Outline {
  claim result.is_start_of(id, old document, request)

  Outline { id, document, levels: request.levels, budget: request.budget, credit: request.count }
}

pub spec fn Outline.is_start_of(
  self,
  id: Int,
  document: Frozen<Document>,
  request: StartOutline,
) -> Bool {
  @id == id
    and @document == document
    and @budget == request.budget
    and @credit == request.count
    and @state is :running
    and @unsent() == parts_from(0, document.structure.places, request.levels)
}

pub fn Outline.allow(edit self, count: Count) {
  claim (old self).is_allowed(count, self)

  @credit += count
  if @state is :paused { @state = :running }
}

pub spec fn Outline.is_allowed(self, count: Count, after: Outline) -> Bool {
  @is_same_as(after)
    and after.unsent() == @unsent()
    and after.credit == @credit + count
    and after.state is not :paused
}

spec fn Outline.is_same_as(self, other: Outline) -> Bool {
  @id == other.id
    and @document == other.document
    and @levels == other.levels
    and @budget == other.budget
}

// Returns an entry, or else the line that says that the outline has paused or finished.
pub fn Outline.next_message(edit self) -> Text {
  require @state is :running
  claim (old self).sends(result, self)

  places = @document.structure.places
  skipped = places[@next_line..].find_where(place => is_listed(place, @levels)) else {
    @state = :finished
    return protocol.reply(@id, Done {})
  }

  if @credit == 0 {
    @state = :paused
    return protocol.reply(@id, Paused {})
  }

  line = @next_line + skipped
  proof first_part_is(line, @next_line, places, @levels)
  @credit -= 1
  @next_line = line + 1

  answer = answers.answer(@document.value, Passage { view: :summary, line }, @budget)
  entry = Entry { level: places[line].depth + 1, answer: Flat(answer) }
  protocol.reply(@id, entry)
}

// An entry is for the first unsent part, which is then the only one to be sent. The outline
// finishes only when none is left, and pauses only when it has sent all that were asked for.
pub spec fn Outline.sends(self, message: Text, after: Outline) -> Bool {
  if not @is_same_as(after) { return false }
  line = @unsent().first()
    else return after.state is :finished and message == protocol.reply(@id, Done {})
  if @credit == 0 {
    return after.state is :paused
      and after.unsent() == @unsent()
      and after.credit == 0
      and message == protocol.reply(@id, Paused {})
  }

  after.state is :running
    and after.unsent() == @unsent()[1..]
    and after.credit == @credit - 1
    and any entry: Entry {
      message == protocol.reply(@id, entry) and @is_entry_for(line, entry)
    }
}

spec fn Outline.is_entry_for(self, line: Int, entry: Entry) -> Bool {
  entry.answer.value == answers.answer(@document.value, Passage { view: :summary, line }, @budget)
    and answers.keeps_to(entry.answer.value, @budget)
    and answers.begins_at(entry.answer.value, @document.value, line)
    and @document.structure.places.get(line) is some(place)
    and entry.level == place.depth + 1
}

fn is_listed(place: Place, levels: Int?) -> Bool {
  place.is_part and place.depth < (levels else Int.max_value())
}
