// Works out the answer to each kind of question. None of them changes the session.
import ./answers
import ./describe { Passage, View }
import ./document { Document }
import ./handle { Handle }
import ./moves { Move }
import ./names { Meaning }
import ./protocol { Answer, Go, NameQuestion, Question }
import ./refusal { Refusal }
import ./rests
import ./session { Session, Target }
import ./undefined
import ./workload

pub fn locate(session: Session, question: Question) -> Answer fails Refusal {
  claim if succeeds { answers.keeps_to(result, question.budget) }
  claim if session.target(question) returns target {
    succeeds
      and result == answers.answer(
        target.document,
        Passage { view: :location, line: target.line },
        question.budget,
      )
  }

  Target { document, line } = session.target(question)
  passage = Passage { view: :location, line }
  answers.answer(document, passage, question.budget)
}

pub fn expand(session: Session, question: Question) -> Answer fails Refusal {
  claim if succeeds { answers.keeps_to(result, question.budget) }
  claim if succeeds and question.handle is some(handle) {
    session.target(question) returns target
      and result == answers.answer(
        target.document,
        passage_of_handle(target.document, handle, target.line),
        question.budget,
      )
  }

  claim if succeeds and question.handle is none {
    session.target(question) returns target
      and target.document.structure.part_at(target.line) is some(part)
      and result
        == answers.answer(target.document, Passage { view: :contents, line: part }, question.budget)
  }

  Target { document, line } = session.target(question)
  passage = match question.handle {
    some(handle) => search_for_passage(document, handle, line)
    none => Passage {
      view: :contents,
      line: document.structure.part_at(line) else fail :nothing_there,
    }
  }

  answers.answer(document, passage, question.budget)
}

fn search_for_passage(document: Document, handle: Handle, line: Int) -> Passage fails Refusal {
  claim if succeeds { result == passage_of_handle(document, handle, line) }
  claim if handle.rest is none { succeeds }

  size = search_size(document, handle.rest is some(rest) and rest.is_about_name())
  workload.run_to_the_end(size, () => passage_of_handle(document, handle, line))
}

// Returns what expanding a handle says, now that it's on `line`.
fn passage_of_handle(document: Document, handle: Handle, line: Int) -> Passage fails Refusal {
  claim if succeeds { result.is_of(document) }

  rest = handle.rest else return Passage { view: :contents, line }
  rests.resume(document, rest, line)
}

pub fn go(session: Session, request: Go) -> Answer fails Refusal {
  claim if succeeds { answers.keeps_to(result, request.question.value.budget) }
  claim if session.target(request.question.value) returns target
      and arrival(target.document, target.line, request.to) is some(passage) {
    succeeds
      and answers.begins_at(result, target.document, passage.line)
      and result == answers.answer(target.document, passage, request.question.value.budget)
  }

  question = request.question.value
  Target { document, line } = session.target(question)
  size = search_size(document, request.to.is_about_name())
  passage = workload.run_to_the_end(size, () => arrival(document, line, request.to))
  prove passage == arrival(document, line, request.to)
  answers.answer(document, passage else fail :nothing_there, question.budget)
}

// Returns what is said of the line that a move reaches.
fn arrival(document: Document, line: Int, move: Move) -> Passage? {
  claim if result is some(passage) { passage.view is :summary | :undefined }
  claim if moves.destination(document, line, move) is some(there) {
    result is some(passage)
      and passage.line == there
      and if move.is_about_name() {
        passage.name is some(name)
          and name.line == there
          and undefined.is_first_undefined(document, name)
      } else {
        passage == Passage { view: :summary, line: there }
      }
  }

  there = try moves.destination(document, line, move)
  if move.is_about_name() { return describe.undefined_on(document, there) }
  Passage { view: :summary, line: there }
}

// Follows a name to its definition, and gives that view of it.
pub fn about_name(session: Session, request: NameQuestion, view: View) -> Answer fails Refusal {
  proved require view is :definition | :uses
  claim if succeeds { answers.keeps_to(result, request.question.value.budget) }
  claim if request.question.value.handle is some(handle) and not session.is_live(handle) {
    fails :gone
  }

  claim if succeeds {
    session.target(request.question.value) returns target
      and result == answers.about_name(
        target.document,
        meaning_asked(target.document, target.line, request),
        view,
        request.question.value.budget,
      )
  }

  question = request.question.value
  Target { document, line } = session.target(question)
  workload.run_to_the_end(search_size(document, true), () => {
    answers.about_name(document, meaning_asked(document, line, request), view, question.budget)
  })
}

fn meaning_asked(document: Document, line: Int, request: NameQuestion) -> Meaning fails Refusal {
  match request.name {
    some(name) => names.meaning_by_name(document, line, name)
    none => names.meaning_at(document, line, request.column else panic("a question has a column"))
  }
}

// Only a question about a name has to read the whole text.
fn search_size(document: Document, is_about_name: Bool) -> Int {
  if is_about_name { document.extent().bytes } else { 0 }
}
