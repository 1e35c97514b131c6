// An editor's end of a connection, for the tests that run the real main.
import json
import server/scenarios { write_bytes }
import ./samples

// Sends requests together on the named connection, and returns the lines that come back.
pub fn send_all(editor: Str, requests: [Text]) -> List<Text> {
  received = write_bytes(editor, requests.map(line => "{line}\n").join(""), 1s).bytes().utf8_lossy()
  received.lines().map(line => "{line}")
}

pub fn send(editor: Str, request: Str) -> Text { send_all(editor, [request]).join("\n") }

// Begins a request.
pub fn request(id: Int, op: Str) -> json.Writer { json.object().put("id", id).put("op", op) }

pub fn open(editor: Str, doc: Str, text: Str) -> Text {
  send(editor, request(1, "open").put("doc", doc).put("text", text).finish())
}

// A position is a line and a column.
pub fn change(doc: Str, version: Int, from: (Int, Int), to: (Int, Int), text: Str) -> Text {
  request(1, "edit")
    .put("doc", doc)
    .put("version", version)
    .object("from", json.object().put("line", from.0).put("column", from.1))
    .object("to", json.object().put("line", to.0).put("column", to.1))
    .put("text", text)
    .finish()
}

pub fn error_of(reply: Str) -> Text { json.parse(reply).at("error").text() }

pub fn say_of(reply: Str) -> Text { json.parse(reply).at("say").text() }

// An answer as a client would read it, so that a handle is only text.
pub data Heard is json.Json {
  version: Int,
  say: Text,
  parts: List<Named>,
  left_out: List<Named>,
  rest: Text?,
}

pub data Named { line: Int, column: Int?, kind: Text, handle: Text }

// Reads an answer, and checks what every answer has to keep to.
pub fn hear(reply: Str, budget: Int) -> Heard {
  heard = json.decode<Heard>(reply)
  expect samples.words_of(heard.say).size <= budget
  expect (heard.rest is none) == heard.left_out.is_empty()
  expect heard.rest is none or heard.say.ends_with(" and more")
  heard
}

pub fn Heard.lines(self) -> List<Int> { (@parts + @left_out).map(part => part.line) }
