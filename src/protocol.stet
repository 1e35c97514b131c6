// The messages, each of which is a line of JSON.
import format { Flat }
import json { Json }
import ./handle { Handle }
import ./mentions
import ./moves { Move }
import ./refusal { Refusal }
import ./source { Change }
import ./speech { Budget }

const default_budget = 20
const default_count = 50

pub type DocumentName = Text where 1 <= it.size <= 4096
pub type Count = Int where 1 <= it <= 1_000_000
pub type Name = Text where mentions.is_name(it), "must be a name"
pub type Builtin = Name where it.char_count() <= 100, "must have at most 100 characters"
pub type Builtins = List<Builtin> where it.size <= 1000

pub type Request =
  | open(Open)
  | change(Edit)
  | close(Close)
  | locate(Question)
  | expand(Question)
  | go(Go)
  | definition(NameQuestion)
  | uses(NameQuestion)
  | outline(StartOutline)
  | more(More)
  | cancel(Cancel)

pub Request is Json {
  tag = :member("op")
  change as "edit"
  locate as "where"
}

pub data Open { doc: DocumentName, text: Text, builtins: Builtins = ["print"] }

// `version` is the one that is changed, so once an edit is refused, so are those sent behind it.
pub data Edit { doc: DocumentName, version: Int, change: Flat<Change> }

pub data Close { doc: DocumentName }

pub data Question {
  doc: DocumentName?,
  line: Int?,
  handle: Handle?,
  budget: Budget = default_budget,
}
  where if handle is none { doc is not none and line is not none } else { line is none },
    "needs either a handle, or a doc and a line"

pub data Go { to: Move, question: Flat<Question> }

pub data NameQuestion { column: Int?, name: Name?, question: Flat<Question> }
  where (column is none) != (name is none), "needs either a column or a name"

pub data StartOutline {
  doc: DocumentName,
  levels: Count?,
  count: Count = default_count,     // how many entries to send before pausing
  budget: Budget = default_budget,  // for each entry
}

// `outline` is the id of the request that started it.
pub data More { outline: Int, count: Count = default_count }
pub data Cancel { outline: Int }

pub data Accepted is Json { version: Int, lines: Int }
pub data Done is Json { done: Bool = true }

// Only an answer about a name has columns.
pub data Part { line: Int, column: Int?, kind: Text, handle: Handle }

pub data Answer is Json {
  version: Int,
  say: Text,
  parts: List<Part>,
  left_out: List<Part>,
  rest: Handle?,
}

pub data Entry is Json { level: Int, answer: Flat<Answer> }
pub data Paused is Json { paused: Bool = true }

// `id` is missing only when the connection is about to close.
data Failure is Json { id: Int?, error: Text, message: Text }

pub type Incoming =
  | request(id: Int, request: Request)
  | refused(reply: Text, opening: Text?)  // with the document's name, if it was an `open`

// A few of a request's fields, which can be read even if the request is wrong.
data Envelope is Json { id: json.RawJson, op: json.RawJson?, doc: json.RawJson? }
data Written is Json { text: json.RawJson }

// Returns none unless the line is a JSON object with an id. Without `has_room`, an `open` or an
// `edit` is refused before its text is copied.
//
// This decodes the line several times, since a tree from `json.parse` would take from three to
// eleven times its size.
pub fn parse(line: [u8], has_room: Bool = true) -> Incoming? {
  envelope = try read<Envelope>(line)
  id = try envelope.id.text().to_int()
  op = text_in(envelope.op)
  opening = if op == "open" { text_in(envelope.doc) } else { none }
  if not has_room and op is some("open" | "edit") {
    return :refused(refusal(id, :server_full), opening)
  }

  // Half a pair is read as U+FFFD, so both halves would take two columns where the editor has one.
  // Looking at the whole line first saves copying a large text.
  has_half_a_pair = op == "edit"
    and json.has_lone_surrogate(line)
    and read<Written>(line) is some(written)
    and json.has_lone_surrogate(written.text.text())

  request = json.decode<Request>(line) catch e {
    return :refused(failure(id, "bad_request", e.public_message()), opening)
  }

  if has_half_a_pair {
    return :refused(failure(id, "bad_request", `"text": has half of a surrogate pair`), none)
  }

  :request(id, request)
}

fn text_in(field: json.RawJson?) -> Text? { read<Text>((try field).text()) }

fn read<T: Json + Owned>(line: [u8]) -> T? {
  json.decode<T>(line) catch _ { return none }
}

// The id of the request is repeated in every reply to it.
pub fn reply<T: Json + Copy>(id: Int, body: T) -> Text {
  "{json.encode(Reply { id, body: Flat(body) })}\n"
}

data Reply<T> { id: Int, body: Flat<T> }
Reply<T: Json> is Json

pub fn refusal(id: Int, reason: Refusal) -> Text { failure(id, reason.name, reason.message) }

pub fn failure(id: Int?, error: Str, message: Str) -> Text {
  "{json.encode(Failure { id, error, message })}\n"
}
