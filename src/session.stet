// What one editor has open, and the answers to its requests. Nothing here waits.
import server/config
import ./answers
import ./describe
import ./document { Document, Extent }
import ./protocol { Accepted, Answer, Open, Question, Request }
import ./refusal { Refusal }

const max_documents = 200
const max_text = Extent { bytes: 4 << 20, lines: 200_000 }  // for all of the documents together

// Room to read the largest request, and to parse the largest document.
const spare_memory = 64 << 20

pub type Session { documents: Map<Text, Document> = Map() }

pub fn Session.new() -> Session { Session {} }

// Returns the reply to a request.
pub fn Session.answer(edit self, id: Int, request: Request) -> Text {
  match request {
    :open(open) => protocol.reply(id, @open(open))
    :locate(question) => protocol.reply(id, @locate(question))
    :expand(question) => protocol.reply(id, @expand(question))
  } catch Refusal(reason) {
    protocol.refusal(id, reason)
  }
}

fn Session.open(edit self, request: Open) -> Accepted fails Refusal {
  // The old text goes even if the new one is refused, since it's no longer what the editor has.
  @documents.swap_remove(request.doc)
  if @documents.size >= max_documents { fail :too_many_open }
  if not config.has_memory_for_growth(spare_memory) { fail :server_full }

  document = Document(request.text, @room_for(request.doc))
  reply = accepted(document)
  @documents[request.doc] = document
  reply
}

fn Session.locate(self, question: Question) -> Answer fails Refusal {
  document = @documents.get(question.doc) else fail :not_open
  line = document.line_index(question.line)
  answers.answer(document, describe.describe(document, :location, line, question.budget))
}

fn Session.expand(self, question: Question) -> Answer fails Refusal {
  document = @documents.get(question.doc) else fail :not_open
  part = document.structure.part_at(document.line_index(question.line)) else fail :nothing_there
  answers.answer(document, describe.describe(document, :contents, part, question.budget))
}

// Returns how large the named document may be, given what the others hold.
fn Session.room_for(self, name: Str) -> Extent {
  var room = max_text
  for other, document in @documents {
    if other == name { continue }
    room.bytes -= document.extent().bytes
    room.lines -= document.extent().lines
  }

  room
}

fn accepted(document: Document) -> Accepted {
  Accepted { version: document.version, lines: document.lines.size }
}
