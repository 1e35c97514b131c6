// What one editor has open, and the answers to its requests.
import clock
import server/config
import ./answers
import ./describe { Passage, View }
import ./document { Document }
import ./handle { Handle }
import ./moves { Move }
import ./names { Meaning }
import ./outline { Outline }
import ./protocol {
  Accepted, Answer, Cancel, Close, Done, Edit, Go, More, NameQuestion, Open, Question, Request,
  StartOutline,
}
import ./refusal { Refusal }
import ./rests
import ./source { Change, Extent, changed_text, text_of }
import ./undefined
import ./workload

const max_documents = 200
const max_outlines = 8  // Each may keep an old version of a document.
const max_text = Extent { bytes: 4 << 20, lines: 200_000 }  // for all of the documents together

// Room to build the largest document, and then, with that kept, to receive the largest request.
const spare_memory = 64 << 20

pub type Session {
  documents: Map<Text, Frozen<Document>> = Map(),
  outlines: List<Outline> = [],  // in the order of their turns
}
  // A handle can't mean two documents.
  claim every name, one in @documents {
    every other_name, other in @documents { name == other_name or one.key != other.key }
  }

  // Nor can an id mean two outlines.
  claim every a in 0..@outlines.size {
    every b in 0..a { @outlines[a].id != @outlines[b].id }
  }

pub fn Session.new() -> Session { Session {} }

// Returns the reply to a request. An outline's replies come later, from `next_streamed`.
pub fn Session.answer(edit self, id: Int, request: Request) -> Text {
  claim if request is not (:open(_) | :change(_) | :close(_)) {
    identical(@documents, old @documents)
  }

  claim if request is not (:outline(_) | :more(_) | :cancel(_)) {
    identical(@outlines, old @outlines)
  }

  // A question is refused, or its answer keeps to the budget that it asked for.
  claim if question_in(request) is some(question) {
    succeeds
      and ((any reason: Refusal { result == protocol.refusal(id, reason) }) or any answer: Answer {
        result == protocol.reply(id, answer) and answers.keeps_to(answer, question.budget)
      })
  }

  // Running out of memory would end the connection, so no text is parsed without room to spare.
  claim before Document.new(_, _, _, _) { config.has_memory_for_growth(spare_memory) returned true }
  claim before apply_change(_, _, _) { config.has_memory_for_growth(spare_memory) returned true }

  // A handle whose code has gone is never answered, and nor is a rest from before parts changed
  // their order.
  claim if question_in(request)?.handle is some(handle) and not (old self).is_live(handle) {
    succeeds and result == protocol.refusal(id, :gone)
  }

  // Expanding the handle of a part that's still there begins with that very part.
  claim if request is :expand(question)
      and question.handle is some(handle)
      and handle.rest is none
      and (old self).has_line_of(handle) {
    succeeds and any answer: Answer {
      result == protocol.reply(id, answer) and answers.first_part(answer)?.handle == handle
    }
  }

  match request {
    :open(open) => protocol.reply(id, @open(open))
    :change(change) => protocol.reply(id, @apply(change))
    :close(close) => protocol.reply(id, @close(close))
    :locate(question) => protocol.reply(id, @locate(question))
    :expand(question) => protocol.reply(id, @expand(question))
    :go(go) => protocol.reply(id, @go(go))
    :definition(asked) => protocol.reply(id, @ask_about_name(asked, :definition))
    :uses(asked) => protocol.reply(id, @ask_about_name(asked, :uses))
    :outline(start) => {
      @start_outline(id, start)
      ""
    }
    :more(more) => protocol.reply(id, @allow_more(more))
    :cancel(cancel) => protocol.reply(id, @cancel(cancel))
  } catch Refusal(reason) {
    protocol.refusal(id, reason)
  }
}

spec fn question_in(request: Request) -> Question? {
  match request {
    :locate(question) | :expand(question) => question
    :go(go) => go.question.value
    :definition(asked) | :uses(asked) => asked.question.value
    :open(_) | :change(_) | :close(_) | :outline(_) | :more(_) | :cancel(_) => none
  }
}

spec fn Session.has_line_of(self, handle: Handle) -> Bool {
  any _, document in @documents {
    document.key == handle.key and document.lines.any(line => line.id == handle.line_id)
  }
}

spec fn Session.is_live(self, handle: Handle) -> Bool {
  @has_line_of(handle) and every _, document in @documents {
    if document.key == handle.key and handle.rest is some(rest) {
      rest.version >= document.order.changed_at
    }
  }
}

pub fn Session.is_streaming(self) -> Bool { @outlines.any(outline => outline.state is :running) }

// Returns one message from the outline whose turn it is, or none if no outline is running.
pub fn Session.next_streamed(edit self) -> Text? {
  claim identical(@documents, old @documents)
  claim (result is none) == not (old self).is_streaming()
  claim if result is none { identical(@outlines, old @outlines) }

  // The message is one outline's next, and that outline is only dropped once it has finished.
  claim if result is some(message) {
    any at, before in old @outlines {
      any after: Outline {
        before.sends(message, after)
          and @outlines
            == (old @outlines).without(at) + if after.state is :finished { [] } else { [after] }
      }
    }
  }

  var outline = @outlines.remove(try @outlines.find_where(one => one.state is :running))
  message = outline.next_message()
  if outline.state is not :finished { @outlines.push(outline) }
  message
}

// An `open` drops the old text even if it's refused, since that's no longer what the editor has.
pub fn Session.forget(edit self, name: Str) {
  claim not @documents.has(name)
  claim only_differ_at(name, old @documents, @documents)

  @documents.swap_remove(name)
}

fn Session.open(edit self, request: Open) -> Accepted {
  claim if fails { not @documents.has(request.doc) }
  claim only_differ_at(request.doc, old @documents, @documents)
  claim if succeeds {
    @documents.get(request.doc) is some(now) and text_of(now.lines) == request.text.bytes + ['\n']
  }

  @forget(request.doc)
  if @documents.size >= max_documents { fail Refusal.too_many_open }
  if not config.has_memory_for_growth(spare_memory) { fail Refusal.server_full }

  key = @unused_key()
  room = @room_for(request.doc)
  document = workload.run(
    request.text.size,
    () => Frozen.of(Document(key, request.text, room, request.builtins)),
  )
  @documents[request.doc] = document
  accepted(document.value)
}

spec fn only_differ_at(
  name: Str,
  was: Map<Text, Frozen<Document>>,
  now: Map<Text, Frozen<Document>>,
) -> Bool {
  every other: Text { other == name or identical(now.get(other), was.get(other)) }
}

fn Session.unused_key(self) -> Int {
  claim every _, document in @documents { document.key != result }

  loop {
    key = clock.random_id(Int.max_value())
    if @documents.all((_, document) => document.key != key) { return key }
  }
}

fn Session.apply(edit self, request: Edit) -> Accepted {
  claim if fails { identical(@documents, old @documents) }
  claim only_differ_at(request.doc, old @documents, @documents)

  // The change is made to the version that the editor meant, whether it's large or small.
  claim if succeeds {
    (old @documents).get(request.doc) is some(was)
      and @documents.get(request.doc) is some(now)
      and was.version == request.version
      and (any room: Extent {
        is_changed_to(was.value, request.change.value, room, now.value)
      })
      and text_of(now.lines) == changed_text(was.lines, request.change.value)
      and result == Accepted { version: now.version, lines: now.lines.size }
  }

  room = @room_for(request.doc)
  edit document = @documents.get(request.doc) else fail Refusal.not_open
  if request.version != document.version { fail Refusal.wrong_version }

  // Even a deletion needs memory, since an outline may keep the old version.
  if not config.has_memory_for_growth(spare_memory) { fail Refusal.server_full }

  apply_change(edit document, request.change.value, room)
  accepted(document.value)
}

fn apply_change(edit document: Frozen<Document>, change: Change, room: Extent) {
  claim if fails { identical(document, old document) }
  claim if succeeds {
    is_changed_to((old document).value, change, room, document.value)
  }

  claim if succeeds {
    text_of(document.lines) == changed_text((old document).lines, change)
      and document.key == (old document).key
  }

  document = workload.run(change.text.size, () => Frozen.of(document.changed(change, room)))
}

spec fn is_changed_to(was: Document, change: Change, room: Extent, now: Document) -> Bool {
  was.changed(change, room) returns changed and changed == now
}

fn Session.close(edit self, request: Close) -> Done fails Refusal {
  claim not @documents.has(request.doc)
  claim only_differ_at(request.doc, old @documents, @documents)

  if @documents.swap_remove(request.doc) is none { fail :not_open }
  Done {}
}

fn Session.locate(self, question: Question) -> Answer fails Refusal {
  claim if succeeds { answers.keeps_to(result, question.budget) }
  claim if @target(question) returns target {
    succeeds
      and result == answers.answer(
        target.document,
        Passage { view: :location, line: target.line },
        question.budget,
      )
  }

  Target { document, line } = @target(question)
  passage = Passage { view: :location, line }
  answers.answer(document, passage, question.budget)
}

fn Session.expand(self, question: Question) -> Answer fails Refusal {
  claim if succeeds { answers.keeps_to(result, question.budget) }
  claim if succeeds and question.handle is some(handle) {
    @target(question) returns target
      and result == answers.answer(
        target.document,
        passage_of_handle(target.document, handle, target.line),
        question.budget,
      )
  }

  claim if succeeds and question.handle is none {
    @target(question) returns target
      and target.document.structure.part_at(target.line) is some(part)
      and result
        == answers.answer(target.document, Passage { view: :contents, line: part }, question.budget)
  }

  Target { document, line } = @target(question)
  passage = match question.handle {
    some(handle) => search_for_passage(document, handle, line)
    none => Passage {
      view: :contents,
      line: document.structure.part_at(line) else fail :nothing_there,
    }
  }

  answers.answer(document, passage, question.budget)
}

fn search_for_passage(document: Document, handle: Handle, line: Int) -> Passage fails Refusal {
  claim if succeeds { result == passage_of_handle(document, handle, line) }
  claim if handle.rest is none { succeeds }

  size = search_size(document, handle.rest is some(rest) and rest.is_about_name())
  workload.search(size, () => passage_of_handle(document, handle, line))
}

// Returns what expanding a handle says, now that it's on `line`.
fn passage_of_handle(document: Document, handle: Handle, line: Int) -> Passage fails Refusal {
  claim if succeeds { result.is_of(document) }

  rest = handle.rest else return Passage { view: :contents, line }
  rests.resume(document, rest, line)
}

fn Session.go(self, request: Go) -> Answer fails Refusal {
  claim if succeeds { answers.keeps_to(result, request.question.value.budget) }
  claim if @target(request.question.value) returns target
      and arrival(target.document, target.line, request.to) is some(passage) {
    succeeds
      and answers.begins_at(result, target.document, passage.line)
      and result == answers.answer(target.document, passage, request.question.value.budget)
  }

  question = request.question.value
  Target { document, line } = @target(question)
  size = search_size(document, request.to.is_about_name())
  passage = workload.search(size, () => arrival(document, line, request.to))
  prove passage == arrival(document, line, request.to)
  answers.answer(document, passage else fail :nothing_there, question.budget)
}

// Returns what is said of the line that a move reaches.
fn arrival(document: Document, line: Int, move: Move) -> Passage? {
  claim if result is some(passage) { passage.view is :summary | :undefined }
  claim if moves.destination(document, line, move) is some(there) {
    result is some(passage)
      and passage.line == there
      and if move.is_about_name() {
        passage.name is some(name)
          and name.line == there
          and undefined.is_first_undefined(document, name)
      } else {
        passage == Passage { view: :summary, line: there }
      }
  }

  there = try moves.destination(document, line, move)
  if move.is_about_name() { return describe.undefined_on(document, there) }
  Passage { view: :summary, line: there }
}

// Follows a name to its definition, and gives that view of it.
fn Session.ask_about_name(self, request: NameQuestion, view: View) -> Answer fails Refusal {
  proved require view is :definition | :uses
  claim if succeeds { answers.keeps_to(result, request.question.value.budget) }
  claim if request.question.value.handle is some(handle) and not @is_live(handle) { fails :gone }

  claim if succeeds {
    @target(request.question.value) returns target
      and result == answers.about_name(
        target.document,
        meaning_asked(target.document, target.line, request),
        view,
        request.question.value.budget,
      )
  }

  question = request.question.value
  Target { document, line } = @target(question)
  workload.search(search_size(document, true), () => {
    answers.about_name(document, meaning_asked(document, line, request), view, question.budget)
  })
}

fn meaning_asked(document: Document, line: Int, request: NameQuestion) -> Meaning fails Refusal {
  match request.name {
    some(name) => names.meaning_by_name(document, line, name)
    none => names.meaning_at(document, line, request.column else panic("a question has a column"))
  }
}

// Only a question about a name has to read the whole text.
fn search_size(document: Document, is_about_name: Bool) -> Int {
  if is_about_name { document.extent().bytes } else { 0 }
}

fn Session.start_outline(edit self, id: Int, request: StartOutline) fails Refusal {
  claim if fails { identical(@outlines, old @outlines) }
  claim if succeeds {
    @outlines.last() is some(added)
      and @outlines == old @outlines + [added]
      and @documents.get(request.doc) is some(document)
      and added.is_start_of(id, document, request)
  }

  document = @documents.get(request.doc) else fail :not_open
  if @outlines.any(outline => outline.id == id) { fail :id_in_use }
  if @outlines.size >= max_outlines { fail :too_many_open }
  @outlines.push(Outline(id, document, request))
}

fn Session.allow_more(edit self, request: More) -> Done fails Refusal {
  claim @outlines.size == (old @outlines).size and every at, before in old @outlines {
    if before.id == request.outline {
      before.is_allowed(request.count, @outlines[at])
    } else {
      @outlines[at] == before
    }
  }

  @outlines[@find_outline(request.outline)].allow(request.count)
  Done {}
}

fn Session.cancel(edit self, request: Cancel) -> Done fails Refusal {
  claim every outline in @outlines {
    outline.id != request.outline and (old @outlines).has(outline)
  }

  claim every outline in old @outlines { outline.id == request.outline or @outlines.has(outline) }

  @outlines.remove(@find_outline(request.outline))
  Done {}
}

fn Session.find_outline(self, id: Int) -> Int fails Refusal {
  @outlines.find_where(outline => outline.id == id) else fail :no_such_outline
}

// The line that a question is about.
data Target { document: read Document, line: Int }

fn Session.target(self, question: Question) -> Target fails Refusal {
  claim if question.handle is some(handle) {
    if @is_live(handle) {
      succeeds
        and answers.names_line(handle, result.document, result.line)
        and any _, document in @documents { document.value == result.document }
    } else {
      fails :gone
    }
  }

  claim if succeeds and question.handle is none and question.doc is some(name) {
    @documents.get(name) is some(document)
      and document.value == result.document
      and question.line == result.line + 1
  }

  if question.handle is some(handle) {
    for _, document in @documents {
      if document.key == handle.key {
        if handle.rest is some(rest) { rests.check_order(document.value, rest) }
        return Target {
          document: document.value,
          line: document.find(handle.line_id) else fail :gone,
        }
      }
    }

    fail :gone
  }

  document = @documents.get(question.doc else panic("a question has a doc")) else fail :not_open
  Target {
    document: document.value,
    line: source.line_index(document.lines, question.line else panic("a question has a line")),
  }
}

// Returns how large the named document may be, given what the others hold.
fn Session.room_for(self, name: Str) -> Extent {
  var room = max_text
  for other, document in @documents {
    if other == name { continue }
    room.bytes -= document.extent().bytes
    room.lines -= document.extent().lines
  }

  room
}

fn accepted(document: Document) -> Accepted {
  Accepted { version: document.version, lines: document.lines.size }
}
