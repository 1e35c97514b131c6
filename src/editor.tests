// An editor's end of a connection, for the tests that run the real main. A helper that isn't told
// otherwise acts as the editor "ann", on the document "a".
import json
import server/scenarios { write_bytes, write_bytes_until }
import ./samples

// Sends requests together on the named connection, and returns the lines that come back.
pub fn send_all(editor: Str, requests: [Text]) -> List<Text> {
  received = write_bytes(editor, requests.map(line => "{line}\n").join(""), 1s).bytes().utf8_lossy()
  received.lines().map(line => "{line}")
}

pub fn send(editor: Str, request: Str) -> Text { send_all(editor, [request]).join("\n") }

// Sends a request, and reads no more than the first of what comes back.
pub fn send_and_pause(editor: Str, request: Str) -> Text {
  write_bytes_until(editor, "{request}\n", 0s, _ => true).bytes().utf8_lossy()
}

// Begins a request.
pub fn request(id: Int, op: Str) -> json.Writer { json.object().put("id", id).put("op", op) }

// A question to send among other requests.
pub const where_request = `{"id":9,"op":"where","doc":"a","line":1}`

pub fn open(editor: Str, doc: Str, text: Str) -> Text {
  send(editor, request(1, "open").put("doc", doc).put("text", text).finish())
}

// `builtins` is already written as JSON.
pub fn open_with_builtins(text: Str, builtins: Str) -> Text {
  send(
    "ann",
    request(1, "open").put("doc", "a").put("text", text).raw("builtins", builtins).finish(),
  )
}

// Opens code whose lines are separated by `|` or by line feeds, and returns the handles of the
// numbered lines. The outline has to give the same ones.
pub fn open_with_handles(code: Str, lines: [Int]) -> List<Text> {
  _ = open("ann", "a", code.replace("|", "\n"))
  handles = lines.map(line => first_handle(ask("expand", line), "parts"))
  entries = send_all("ann", [`{"id":2,"op":"outline","doc":"a"}`])
  listed = entries[..entries.size - 1].map(entry => first_handle(entry, "parts"))
  expect listed.filter(handle => handles.has(handle)) == handles
  handles
}

// Returns an `edit`. A position is a line and a column.
pub fn change(doc: Str, version: Int, from: (Int, Int), to: (Int, Int), text: Str) -> Text {
  request(1, "edit")
    .put("doc", doc)
    .put("version", version)
    .object("from", json.object().put("line", from.0).put("column", from.1))
    .object("to", json.object().put("line", to.0).put("column", to.1))
    .put("text", text)
    .finish()
}

// Returns an `edit` of the lines from `from` up to but not including `to`.
pub fn replace_lines(version: Int, from: Int, to: Int, text: Str) -> Text {
  change("a", version, (from, 1), (to, 1), text)
}

// Replaces the whole text, which was `before`. The lines are separated by `|` or by line feeds.
pub fn rewrite(version: Int, before: Str, after: Str) {
  lines = before.replace("|", "\n").split('\n').map(line => line.char_count())
  end = (lines.size, lines[lines.size - 1] + 1)
  expect send("ann", change("a", version, (1, 1), end, after.replace("|", "\n")))
    .contains(`"version":`)
}

// Asks about a line or a handle, with just the fields that are given, and returns the reply.
pub fn ask(
  op: Str,
  line: Int? = none,
  handle: Str? = none,
  to: Str? = none,
  column: Int? = none,
  name: Str? = none,
  budget: Int? = none,
  doc: Str = "a",
  editor: Str = "ann",
) -> Text {
  var question = request(2, op)
  if line is not none { question = question.put("doc", doc) }
  for (field, given) in [("line", line), ("column", column), ("budget", budget)] {
    if given is some(number) { question = question.put(field, number) }
  }

  for (field, given) in [("handle", handle), ("to", to), ("name", name)] {
    if given is some(text) { question = question.put(field, text) }
  }

  send(editor, question.finish())
}

// Returns the line that each handle leads to, or else its error.
pub fn destinations(handles: [Text]) -> Text {
  handles
    .map(handle => {
      reply = ask("expand", handle: handle)
      json.parse(reply).at("error").opt_text() else "{hear(reply, 20).lines()[0]}"
    })
    .join(" ")
}

pub fn error_of(reply: Str) -> Text { json.parse(reply).at("error").text() }

pub fn say_of(reply: Str) -> Text { json.parse(reply).at("say").text() }

pub fn rest_of(reply: Str) -> Text { json.parse(reply).at("rest").text() }

// `list` is "parts" or "left_out".
pub fn first_handle(reply: Str, list: Str) -> Text {
  json.parse(reply).at(list).item(0).at("handle").text()
}

// Shortens a reply to its id and its gist.
pub fn gist(reply: Str) -> Text {
  message = json.parse(reply)
  flag = if message.at("paused").as_bool() == true { "paused" } else { "done" }
  words = message.at("say").opt_text() else message.at("error").opt_text() else flag
  "{message.at("id").int()} {words}"
}

pub fn gists(editor: Str, requests: [Text]) -> List<Text> {
  send_all(editor, requests).map(reply => gist(reply))
}

// Returns an answer's words, and then the line and column of each part, and of each one left out.
pub fn placed(reply: Str) -> Text {
  heard = hear(reply, 30)
  lists = [heard.parts, heard.left_out].map(parts => {
    parts.map(part => "{part.line}:{part.column.map(column => "{column}") else "none"}").join(" ")
  })

  "{heard.say} [{lists[0]}] [{lists[1]}]"
}

// An answer as a client would read it, so that a handle is only text.
pub data Heard is json.Json {
  version: Int,
  say: Text,
  parts: List<Named>,
  left_out: List<Named>,
  rest: Text?,
}

pub data Named { line: Int, column: Int?, kind: Text, handle: Text }

// Reads an answer, and checks what every answer has to keep to.
pub fn hear(reply: Str, budget: Int) -> Heard {
  heard = json.decode<Heard>(reply)
  expect samples.words_of(heard.say).size <= budget
  expect (heard.rest is none) == heard.left_out.is_empty()
  expect heard.rest is none or heard.say.ends_with(" and more")
  heard
}

pub fn Heard.lines(self) -> List<Int> { (@parts + @left_out).map(part => part.line) }

// The words that stay the same wherever an answer is cut.
pub fn Heard.words(self) -> List<Text> { samples.plain_words(@say.trim_suffix(" and more")) }

// Returns an answer, and each one that follows from it by its `rest`.
pub fn hear_to_the_end(first_reply: Str, budget: Int) -> List<Heard> {
  var answers: List<Heard> = [hear(first_reply, budget)]
  while answers.last()?.rest is some(rest) {
    answers.push(hear(ask("expand", handle: rest, budget: budget), budget))
  }

  answers
}
