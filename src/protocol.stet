// The messages, each of which is a line of JSON.
import format { Flat }
import json { Json }
import ./handle { Handle }
import ./mentions
import ./moves { Move }
import ./refusal { Refusal }
import ./source { Change }
import ./speech { Budget }

const default_budget = 20
const default_count = 50

pub type DocumentName = Text where 1 <= it.size <= 4096
pub type Count = Int where 1 <= it <= 1_000_000
pub type Name = Text where mentions.is_name(it), "must be a name"
pub type Builtin = Name where it.char_count() <= 100, "must have at most 100 characters"
pub type Builtins = List<Builtin> where it.size <= 1000

pub type Request =
  | open(Open)
  | change(Edit)
  | close(Close)
  | locate(Question)
  | expand(Question)
  | go(Go)
  | definition(NameQuestion)
  | uses(NameQuestion)
  | outline(StartOutline)
  | more(More)
  | cancel(Cancel)

pub Request is Json {
  tag = :member("op")
  change as "edit"
  locate as "where"
}

pub data Open { doc: DocumentName, text: Text, builtins: Builtins = ["print"] }

// `version` is the one that is changed, so once an edit is refused, so are those sent behind it.
pub data Edit { doc: DocumentName, version: Int, change: Flat<Change> }

pub data Close { doc: DocumentName }

pub data Question {
  doc: DocumentName?,
  line: Int?,
  handle: Handle?,
  budget: Budget = default_budget,
}
  where if handle is none { doc is not none and line is not none } else { line is none },
    "needs either a handle, or a doc and a line"

pub data Go { to: Move, question: Flat<Question> }

pub data NameQuestion { column: Int?, name: Name?, question: Flat<Question> }
  where (column is none) != (name is none), "needs either a column or a name"

pub data StartOutline {
  doc: DocumentName,
  levels: Count?,
  count: Count = default_count,     // how many entries to send before pausing
  budget: Budget = default_budget,  // for each entry
}

// `outline` is the id of the request that started it.
pub data More { outline: Int, count: Count = default_count }
pub data Cancel { outline: Int }

pub data Accepted is Json { version: Int, lines: Int }
pub data Done is Json { done: Bool = true }

// Only an answer about a name has columns.
pub data Part { line: Int, column: Int?, kind: Text, handle: Handle }

pub data Answer is Json {
  version: Int,
  say: Text,
  parts: List<Part>,
  left_out: List<Part>,
  rest: Handle?,
}

pub data Entry is Json { level: Int, answer: Flat<Answer> }
pub data Paused is Json { paused: Bool = true }

// `id` is missing only when the connection is about to close.
data Failure is Json { id: Int?, error: Text, message: Text }

// The id of the request is repeated in every reply to it.
pub fn reply<T: Json + Copy>(id: Int, body: T) -> Text {
  "{json.encode(Reply { id, body: Flat(body) })}\n"
}

data Reply<T> { id: Int, body: Flat<T> }
Reply<T: Json> is Json

// It has the reason's own message, unless another is given.
pub fn refusal(id: Int?, reason: Refusal, message: Str? = none) -> Text {
  failure(id, reason.name, message else reason.message)
}

pub fn bad_request(id: Int?, message: Str) -> Text { failure(id, "bad_request", message) }

fn failure(id: Int?, error: Str, message: Str) -> Text {
  "{json.encode(Failure { id, error, message })}\n"
}
