// What one editor has open: its documents and its outlines.
import clock
import server/config
import ./answers
import ./document { Document }
import ./handle { Handle }
import ./outline { Outline }
import ./protocol { Accepted, Cancel, Close, Done, Edit, More, Open, Question, StartOutline }
import ./refusal { Refusal }
import ./rests
import ./source { Change, Extent, changed_text, text_of }
import ./workload

const max_documents = 200
const max_outlines = 8  // Each may keep an old version of a document.
const max_text = Extent { bytes: 4 << 20, lines: 200_000 }  // for all of the documents together

// Room to build the largest document, and then, with that kept, to receive the largest request.
pub const spare_memory = 64 << 20

pub type Session {
  pub readonly documents: Map<Text, Frozen<Document>> = Map(),
  pub readonly outlines: List<Outline> = [],  // in the order of their turns
}
  // A handle can't mean two documents.
  claim every name, one in @documents {
    every other_name, other in @documents { name == other_name or one.key != other.key }
  }

  // Nor can an id mean two outlines.
  claim every a in 0..@outlines.size {
    every b in 0..a { @outlines[a].id != @outlines[b].id }
  }

pub fn Session.new() -> Session { Session {} }

pub spec fn Session.has_line_of(self, handle: Handle) -> Bool {
  any _, document in @documents {
    document.key == handle.key and document.lines.any(line => line.id == handle.line_id)
  }
}

pub spec fn Session.is_live(self, handle: Handle) -> Bool {
  @has_line_of(handle) and every _, document in @documents {
    if document.key == handle.key and handle.rest is some(rest) {
      rest.version >= document.order.changed_at
    }
  }
}

pub fn Session.is_streaming(self) -> Bool { @outlines.any(outline => outline.state is :running) }

// Returns one message from the outline whose turn it is, or none if no outline is running.
pub fn Session.next_streamed(edit self) -> Text? {
  claim identical(@documents, old @documents)
  claim (result is none) == not (old self).is_streaming()
  claim if result is none { identical(@outlines, old @outlines) }

  // The message is one outline's next, and that outline is only dropped once it has finished.
  claim if result is some(message) {
    any at, before in old @outlines {
      any after: Outline {
        before.sends(message, after)
          and @outlines
            == (old @outlines).without(at) + if after.state is :finished { [] } else { [after] }
      }
    }
  }

  var outline = @outlines.remove(try @outlines.find_where(one => one.state is :running))
  message = outline.next_message()
  if outline.state is not :finished { @outlines.push(outline) }
  message
}

// An `open` drops the old text even if it's refused, since that's no longer what the editor has.
pub fn Session.forget(edit self, name: Str) {
  claim not @documents.has(name)
  claim only_differ_at(name, old @documents, @documents)

  @documents.swap_remove(name)
}

pub fn Session.open(edit self, request: Open) -> Accepted {
  claim if fails { not @documents.has(request.doc) }
  claim only_differ_at(request.doc, old @documents, @documents)
  claim if succeeds {
    @documents.get(request.doc) is some(now) and text_of(now.lines) == request.text.bytes + ['\n']
  }

  @forget(request.doc)
  if @documents.size >= max_documents { fail Refusal.too_many_open }
  if not config.has_memory_for_growth(spare_memory) { fail Refusal.server_full }

  key = @unused_key()
  room = @room_for(request.doc)
  document = workload.run_or_refuse(
    request.text.size,
    () => Frozen.of(Document(key, request.text, room, request.builtins)),
  )
  @documents[request.doc] = document
  accepted(document.value)
}

spec fn only_differ_at(
  name: Str,
  was: Map<Text, Frozen<Document>>,
  now: Map<Text, Frozen<Document>>,
) -> Bool {
  every other: Text { other == name or identical(now.get(other), was.get(other)) }
}

fn Session.unused_key(self) -> Int {
  claim every _, document in @documents { document.key != result }

  loop {
    key = clock.random_id(Int.max_value())
    if @documents.all((_, document) => document.key != key) { return key }
  }
}

pub fn Session.apply(edit self, request: Edit) -> Accepted {
  claim if fails { identical(@documents, old @documents) }
  claim only_differ_at(request.doc, old @documents, @documents)

  // The change is made to the version that the editor meant, whether it's large or small.
  claim if succeeds {
    (old @documents).get(request.doc) is some(was)
      and @documents.get(request.doc) is some(now)
      and was.version == request.version
      and (any room: Extent {
        is_changed_to(was.value, request.change.value, room, now.value)
      })
      and text_of(now.lines) == changed_text(was.lines, request.change.value)
      and result == Accepted { version: now.version, lines: now.lines.size }
  }

  room = @room_for(request.doc)
  edit document = @documents.get(request.doc) else fail Refusal.not_open
  if request.version != document.version { fail Refusal.wrong_version }

  // Even a deletion needs memory, since an outline may keep the old version.
  if not config.has_memory_for_growth(spare_memory) { fail Refusal.server_full }

  change = request.change.value
  document =
    workload.run_or_refuse(change.text.size, () => Frozen.of(document.changed(change, room)))
  accepted(document.value)
}

spec fn is_changed_to(was: Document, change: Change, room: Extent, now: Document) -> Bool {
  was.changed(change, room) returns changed and changed == now
}

pub fn Session.close(edit self, request: Close) -> Done fails Refusal {
  claim not @documents.has(request.doc)
  claim only_differ_at(request.doc, old @documents, @documents)

  if @documents.swap_remove(request.doc) is none { fail :not_open }
  Done {}
}

pub fn Session.start_outline(edit self, id: Int, request: StartOutline) fails Refusal {
  claim if fails { identical(@outlines, old @outlines) }
  claim if succeeds {
    @outlines.last() is some(added)
      and @outlines == old @outlines + [added]
      and @documents.get(request.doc) is some(document)
      and added.is_start_of(id, document, request)
  }

  document = @documents.get(request.doc) else fail :not_open
  if @outlines.any(outline => outline.id == id) { fail :id_in_use }
  if @outlines.size >= max_outlines { fail :too_many_open }
  @outlines.push(Outline(id, document, request))
}

pub fn Session.allow_more(edit self, request: More) -> Done fails Refusal {
  claim @outlines.size == (old @outlines).size and every at, before in old @outlines {
    if before.id == request.outline {
      before.is_allowed(request.count, @outlines[at])
    } else {
      @outlines[at] == before
    }
  }

  @outlines[@find_outline(request.outline)].allow(request.count)
  Done {}
}

pub fn Session.cancel(edit self, request: Cancel) -> Done fails Refusal {
  claim every outline in @outlines {
    outline.id != request.outline and (old @outlines).has(outline)
  }

  claim every outline in old @outlines { outline.id == request.outline or @outlines.has(outline) }

  @outlines.remove(@find_outline(request.outline))
  Done {}
}

fn Session.find_outline(self, id: Int) -> Int fails Refusal {
  @outlines.find_where(outline => outline.id == id) else fail :no_such_outline
}

// The line that a question is about.
pub data Target { document: read Document, line: Int }

pub fn Session.target(self, question: Question) -> Target fails Refusal {
  claim if question.handle is some(handle) {
    if @is_live(handle) {
      succeeds
        and answers.names_line(handle, result.document, result.line)
        and any _, document in @documents { document.value == result.document }
    } else {
      fails :gone
    }
  }

  claim if succeeds and question.handle is none and question.doc is some(name) {
    @documents.get(name) is some(document)
      and document.value == result.document
      and question.line == result.line + 1
  }

  if question.handle is some(handle) {
    for _, document in @documents {
      if document.key == handle.key {
        if handle.rest is some(rest) { rests.check_order(document.value, rest) }
        return Target {
          document: document.value,
          line: document.find(handle.line_id) else fail :gone,
        }
      }
    }

    fail :gone
  }

  document = @documents.get(question.doc else panic("a question has a doc")) else fail :not_open
  Target {
    document: document.value,
    line: source.line_index(document.lines, question.line else panic("a question has a line")),
  }
}

// Returns how large the named document may be, given what the others hold.
fn Session.room_for(self, name: Str) -> Extent {
  var room = max_text
  for other, document in @documents {
    if other == name { continue }
    room.bytes -= document.extent().bytes
    room.lines -= document.extent().lines
  }

  room
}

fn accepted(document: Document) -> Accepted {
  Accepted { version: document.version, lines: document.lines.size }
}
