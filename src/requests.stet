// Passes each request to the code for its `op`, and writes the reply.
import server/config
import ./answers
import ./document { Document }
import ./protocol { Answer, Question, Request }
import ./questions
import ./refusal { Refusal }
import ./session { Session, spare_memory }

// Returns the reply to a request. An outline's replies come later, from `Session.next_streamed`.
pub fn answer(edit session: Session, id: Int, request: Request) -> Text {
  claim if request is not (:open(_) | :change(_) | :close(_)) {
    identical(session.documents, old session.documents)
  }

  claim if request is not (:outline(_) | :more(_) | :cancel(_)) {
    identical(session.outlines, old session.outlines)
  }

  // A question is refused, or its answer keeps to the budget that it asked for.
  claim if question_in(request) is some(question) {
    succeeds
      and ((any reason: Refusal { result == protocol.refusal(id, reason) }) or any answer: Answer {
        result == protocol.reply(id, answer) and answers.keeps_to(answer, question.budget)
      })
  }

  // Running out of memory would end the connection, so no text is parsed without room to spare.
  claim before Document.new(_, _, _, _) { config.has_memory_for_growth(spare_memory) returned true }
  claim before Document.changed(_, _, _) {
    config.has_memory_for_growth(spare_memory) returned true
  }

  // A handle whose code has gone is never answered, and nor is a rest from before parts changed
  // their order.
  claim if question_in(request)?.handle is some(handle) and not (old session).is_live(handle) {
    succeeds and result == protocol.refusal(id, :gone)
  }

  // Expanding the handle of a part that's still there begins with that very part.
  claim if request is :expand(question)
      and question.handle is some(handle)
      and handle.rest is none
      and (old session).has_line_of(handle) {
    succeeds and any answer: Answer {
      result == protocol.reply(id, answer) and answers.first_part(answer)?.handle == handle
    }
  }

  match request {
    :open(open) => protocol.reply(id, session.open(open))
    :change(change) => protocol.reply(id, session.apply(change))
    :close(close) => protocol.reply(id, session.close(close))
    :locate(question) => protocol.reply(id, questions.locate(session, question))
    :expand(question) => protocol.reply(id, questions.expand(session, question))
    :go(go) => protocol.reply(id, questions.go(session, go))
    :definition(asked) => protocol.reply(id, questions.about_name(session, asked, :definition))
    :uses(asked) => protocol.reply(id, questions.about_name(session, asked, :uses))
    :outline(start) => {
      session.start_outline(id, start)
      ""
    }
    :more(more) => protocol.reply(id, session.allow_more(more))
    :cancel(cancel) => protocol.reply(id, session.cancel(cancel))
  } catch Refusal(reason) {
    protocol.refusal(id, reason)
  }
}

spec fn question_in(request: Request) -> Question? {
  match request {
    :locate(question) | :expand(question) => question
    :go(go) => go.question.value
    :definition(asked) | :uses(asked) => asked.question.value
    :open(_) | :change(_) | :close(_) | :outline(_) | :more(_) | :cancel(_) => none
  }
}
