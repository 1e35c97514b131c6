// Reads a line of JSON as a request, or refuses it.
//
// A line may be 16 MiB, and a tree from `json.parse` would take from three to eleven times that. So
// the line is decoded several times instead, each time into just the fields that are needed.
import json { Json }
import server/config
import ./protocol { Request }
import ./refusal { Refusal }
import ./workload

pub type Incoming =
  | request(id: Int, request: Request)
  | refused(reply: Text, opening: Text?)  // with the document's name, if it was an `open`

// Returns none unless the line is a JSON object with an id. It takes the line, so that its memory
// is free again before a document is built.
pub fn read(take line: List<u8>) -> Incoming? {
  if not workload.is_large(line.size) { return parse(line) }

  // There has to be room for the line, its text, and the copy that a helper thread hands back.
  has_room = config.has_memory_for_growth(3 * line.size)
  workload.run_or_refuse(line.size, () => parse(line, has_room)) catch Refusal(_) {
    parse(line, has_room: false)  // Memory ran out after all, and the refusal needs the id.
  }
}

// Without `has_room`, an `open` or an `edit` is refused before its text is copied.
fn parse(line: [u8], has_room: Bool = true) -> Incoming? {
  Header { id, op, opening } = try header_of(line)
  if not has_room and op is some("open" | "edit") {
    return :refused(protocol.refusal(id, :server_full), opening)
  }

  request = request_in(line, is_edit: op == "edit") catch BadRequest { message } {
    return :refused(protocol.bad_request(id, message), opening)
  }

  :request(id, request)
}

// What is needed to refuse a request, which can be read even if the rest of it is wrong.
data Header { id: Int, op: Text?, opening: Text? }
data RawHeader is Json { id: json.RawJson, op: json.RawJson?, doc: json.RawJson? }

fn header_of(line: [u8]) -> Header? {
  raw = try decoded<RawHeader>(line)
  op = text_in(raw.op)
  opening = if op == "open" { text_in(raw.doc) } else { none }
  Header { id: try raw.id.text().to_int(), op, opening }
}

data BadRequest { message: Text }

fn request_in(line: [u8], is_edit: Bool) -> Request fails BadRequest {
  // This is found before decoding, since it may copy the text, and there's no room for that copy
  // beside the request's. It's used afterward, since any other fault is named ahead of it.
  is_split = is_edit and has_half_a_pair(line)
  request = json.decode<Request>(line) catch e { fail BadRequest { message: e.public_message() } }
  if is_split {
    fail BadRequest { message: `"text": has half of a surrogate pair` }
  }

  request
}

data RawText is Json { text: json.RawJson }

// Half of a surrogate pair is decoded as U+FFFD, so only the `text` as it's written shows one. Two
// halves that are sent apart would take two columns, where the editor has one.
fn has_half_a_pair(line: [u8]) -> Bool {
  // Looking at the whole line first nearly always saves copying the text.
  json.has_lone_surrogate(line)
    and decoded<RawText>(line) is some(raw)
    and json.has_lone_surrogate(raw.text.text())
}

fn text_in(field: json.RawJson?) -> Text? { decoded<Text>((try field).text()) }

fn decoded<T: Json + Owned>(source: [u8]) -> T? {
  json.decode<T>(source) catch _ { return none }
}
