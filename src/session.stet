// What one editor has open, and the answers to its requests. Nothing here waits.
import clock
import server/config
import ./answers
import ./describe { Passage }
import ./document { Document, Extent }
import ./moves
import ./protocol { Accepted, Answer, Close, Done, Edit, Go, Open, Question, Request }
import ./refusal { Refusal }

const max_documents = 200
const max_text = Extent { bytes: 4 << 20, lines: 200_000 }  // for all of the documents together

// Room to read the largest request, and to parse the largest document.
const spare_memory = 64 << 20

pub type Session { documents: Map<Text, Document> = Map() }

pub fn Session.new() -> Session { Session {} }

// Returns the reply to a request.
pub fn Session.answer(edit self, id: Int, request: Request) -> Text {
  match request {
    :open(open) => protocol.reply(id, @open(open))
    :change(change) => protocol.reply(id, @apply(change))
    :close(close) => protocol.reply(id, @close(close))
    :locate(question) => protocol.reply(id, @locate(question))
    :expand(question) => protocol.reply(id, @expand(question))
    :go(go) => protocol.reply(id, @go(go))
  } catch Refusal(reason) {
    protocol.refusal(id, reason)
  }
}

fn Session.open(edit self, request: Open) -> Accepted fails Refusal {
  // The old text goes even if the new one is refused, since it's no longer what the editor has.
  @documents.swap_remove(request.doc)
  if @documents.size >= max_documents { fail :too_many_open }
  if not config.has_memory_for_growth(spare_memory) { fail :server_full }

  document = Document(clock.random_id(Int.max_value()), request.text, @room_for(request.doc))
  reply = accepted(document)
  @documents[request.doc] = document
  reply
}

fn Session.apply(edit self, request: Edit) -> Accepted fails Refusal {
  room = @room_for(request.doc)
  edit document = @documents.get(request.doc) else fail :not_open
  if request.version != document.version { fail :wrong_version }
  change = request.change.value
  if not change.text.is_empty() and not config.has_memory_for_growth(spare_memory) {
    fail :server_full
  }

  document.apply(change, room)
  accepted(document)
}

fn Session.close(edit self, request: Close) -> Done fails Refusal {
  if @documents.swap_remove(request.doc) is none { fail :not_open }
  Done {}
}

fn Session.locate(self, question: Question) -> Answer fails Refusal {
  Target { document, line } = @target(question)
  passage = Passage { view: :location, line }
  answers.answer(document, describe.describe(document, passage, question.budget))
}

fn Session.expand(self, question: Question) -> Answer fails Refusal {
  Target { document, line } = @target(question)
  passage = match question.handle {
    some(handle) => answers.passage_of_handle(document, handle, line)
    none => Passage {
      view: :contents,
      line: document.structure.part_at(line) else fail :nothing_there,
    }
  }

  answers.answer(document, describe.describe(document, passage, question.budget))
}

fn Session.go(self, request: Go) -> Answer fails Refusal {
  question = request.question.value
  Target { document, line } = @target(question)
  destination = moves.destination(document, line, request.to) else fail :nothing_there
  passage = Passage { view: :summary, line: destination }
  answers.answer(document, describe.describe(document, passage, question.budget))
}

// The line that a question is about.
data Target { document: read Document, line: Int }

fn Session.target(self, question: Question) -> Target fails Refusal {
  if question.handle is some(handle) {
    for _, document in @documents {
      if document.key == handle.key {
        return Target { document, line: document.find(handle.line_id) else fail :gone }
      }
    }

    fail :gone
  }

  document = @documents.get(question.doc else panic("a question has a doc")) else fail :not_open
  Target { document, line: document.line_index(question.line else panic("a question has a line")) }
}

// Returns how large the named document may be, given what the others hold.
fn Session.room_for(self, name: Str) -> Extent {
  var room = max_text
  for other, document in @documents {
    if other == name { continue }
    room.bytes -= document.extent().bytes
    room.lines -= document.extent().lines
  }

  room
}

fn accepted(document: Document) -> Accepted {
  Accepted { version: document.version, lines: document.lines.size }
}
