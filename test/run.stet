// Checks the built server for what a simulation can't show: real sockets and the largest sizes.
import exec
import json
import net
import settings
import tasks
import unix
import server/listener

type Editor { socket: net.Conn, connection: listener.Connection, last_id: Int = 0 }

fn connect(port: net.Port) -> Editor {
  socket = net.connect("127.0.0.1", port)
  connection = listener.wrap_outgoing(socket.id(), 60s)
  Editor { socket, connection }
}

fn Editor.send_line(edit self, line: Str) {
  @connection.send("{line}\n")
  @connection.flush()
}

// A request is written as the fields of a JSON object, and is given the next id as it's sent.
fn Editor.send(edit self, request: Str) {
  @last_id += 1
  @send_line("\{{request},\"id\":{@last_id}}")
}

fn Editor.receive(edit self) -> Text { @connection.read_line(16 << 20).utf8_lossy() }

fn has_id(reply: Str, id: Int) -> Bool { reply.starts_with(`{"id":` + "{id},") }

// Receives the next line, which has to be about the latest request.
fn Editor.reply(edit self) -> Text {
  reply = @receive()
  if not has_id(reply, @last_id) {
    panic("expected the id {@last_id} in {reply.first_bytes(300)}")
  }

  reply
}

fn Editor.ask(edit self, request: Str) -> Text {
  @send(request)
  @reply()
}

// Here and below, the text is already `written` as JSON, so that a check can choose its escapes.
fn open_request(doc: Str, written: Str) -> Text {
  `"op":"open","doc":` + json.encode(doc) + `,"text":` + written
}

// A position is a line and a column.
fn edit_request(doc: Str, version: Int, from: (Int, Int), to: (Int, Int), written: Str) -> Text {
  range = `"from":` + position(from) + `,"to":` + position(to)
  `"op":"edit","doc":`
    + json.encode(doc)
    + `,"version":`
    + "{version},{range}"
    + `,"text":`
    + written
}

fn position(at: (Int, Int)) -> Text { json.object().put("line", at.0).put("column", at.1).finish() }

fn Editor.open(edit self, doc: Str, text: Str) -> Text {
  @ask(open_request(doc, json.encode(text)))
}

fn check(reply: Str, expected: Str) {
  if not reply.contains(expected) { panic("expected {expected} in {reply.first_bytes(300)}") }
}

// Returns 200,000 lines, which is the most that an editor may have open. No function has its `end`.
fn largest_program() -> Text {
  List
    .filled_by(25_000, n => {
      "fn f{n}(items)\n  for item in items\n    if item > 100\n      print(item)\n"
        + "    else\n      print(0)\n    end\n  end"
    })
    .join("\n")
}

fn check_largest_program(port: net.Port) {
  var editor = connect(port)
  check(editor.open("big", largest_program()), `"lines":200000`)
  check(editor.open("another", ""), `"error":"too_large"`)
  check_question_during_outline(port, edit editor)
}

// The editor stops reading for a while, so the server is stuck in the middle of the outline.
fn check_question_during_outline(port: net.Port, edit editor: Editor) {
  check(editor.ask(`"op":"outline","doc":"big","count":1000000`), "function f0 of items")
  outline_id = editor.last_id
  _ = tasks.sleep(500ms)
  var other = connect(port)
  check(other.open("small", "x"), `"lines":1`)

  editor.send(`"op":"where","doc":"big","line":199998`)
  var entries = 1, entries_before_answer: Int? = none
  loop {
    reply = editor.receive()
    if reply == `{"id":` + "{outline_id}" + `,"done":true}` { break }
    if has_id(reply, editor.last_id) {
      check(reply, "second branch of the loop in unfinished f24999")
      entries_before_answer = entries
    } else {
      entries += 1
    }
  }

  if entries != 150_000 { panic("the outline had {entries} entries") }

  // Only what the sockets already held can come first.
  ahead = entries_before_answer else panic("the question waited for the whole outline")
  if ahead > 120_000 { panic("the question waited for {ahead} entries") }
}

fn check_deepest_nesting(port: net.Port) {
  var editor = connect(port)
  check(editor.open("a", "fn deep()" + "\nwhile x".repeat(199_999)), `"lines":200000`)
  check(editor.ask(`"op":"where","doc":"a","line":200000,"budget":10000`), ` and more"`)
  check(editor.ask(edit_request("a", 1, (1, 1), (199_999, 1), `""`)), `"lines":2}`)
}

// Opens the document "a", and returns how long a question about its names may take. That's half a
// second, but `stet test` gives this script a build that's several times slower than the real one.
// So it also allows three times as long as the `open`, which reads the text once.
fn Editor.open_timed(edit self, text: Str) -> Duration {
  start = Clock.monotonic()
  check(@open("a", text), `"version":1`)
  max(500ms, (Clock.monotonic() - start) * 3)
}

// The best of three tries counts, since the machine may be busy.
fn Editor.ask_within(edit self, limit: Duration, request: Str) -> Text {
  for _ in 0..3 {
    start = Clock.monotonic()
    reply = @ask(request)
    if Clock.monotonic() - start < limit { return reply }
  }

  panic("{request} took over {limit}")
}

fn rest_of(reply: Str) -> Text {
  `"op":"expand","handle":` + json.parse(reply).at("rest").json()
}

const next_undefined = `"op":"go","doc":"a","line":1,"to":"next_undefined"`
const first_where = `"op":"where","doc":"a","line":1`
const last_v = `"doc":"a","line":200000,"name":"v"`

fn check_names_in_deepest_nesting(port: net.Port) {
  var editor = connect(port)
  limit = editor.open_timed("fn f(v)" + "\nfor x in v".repeat(199_999))
  uses = editor.ask_within(limit, `"op":"uses",` + last_v)
  check(uses, "used on 199,999 lines; and more")
  if json.parse(uses).at("left_out").items().count() != 100 { panic("100 weren't left out") }
  check(editor.ask_within(limit, rest_of(uses)), `"parts":[{"line":2,"column":10,`)
  check(editor.ask_within(limit, `"op":"definition",` + last_v), `"parts":[{"line":1,"column":6,`)
  check(editor.ask_within(limit, next_undefined), `"error":"nothing_there"`)
}

// Each use has to find its function from far inside, and name it without reading its parameters.
fn check_uses_in_another_function(port: net.Port) {
  var editor = connect(port)
  header = "let v = 1\nfn f({"a,".repeat(32_000)}a)"
  limit = editor.open_timed(header + "\nif a".repeat(150_000) + "\nv".repeat(49_998))
  check(editor.ask_within(limit, `"op":"uses","budget":10000,` + last_v), "in unfinished f, v; and")
}

fn check_names_in_longest_lines(port: net.Port) {
  var editor = connect(port), other = connect(port)
  line = "é+".repeat(21_800) + "v\n"
  limit = editor.open_timed("let v = 1\nlet é = 1\n{line.repeat(64)}u")
  ask_uses = `"op":"uses","doc":"a","line":1,"name":"v"`
  uses = editor.ask_within(limit, ask_uses)
  check(uses, "used on 64 lines")
  check(editor.ask_within(limit, rest_of(uses)), `{"line":66,"column":43601,`)
  check(editor.ask_within(limit, next_undefined), "u is undefined, u")

  check(other.open("a", "x"), `"lines":1`)
  for request in [ask_uses, rest_of(uses), "{next_undefined}"] {
    check_other_is_not_held_up(edit editor, request, edit other)
  }
}

fn check_other_is_not_held_up(edit editor: Editor, request: Str, edit other: Editor) {
  editor.send(request)
  _ = tasks.sleep(10ms)
  start = Clock.monotonic()
  check(other.ask(first_where), "outside any function")
  waited = Clock.monotonic() - start
  check(editor.reply(), `"say":`)
  if waited * 2 > Clock.monotonic() - start {
    panic("another editor waited {waited} for {request}")
  }
}

// Opens the lines and replaces them all, and checks where the first one's handle then leads. The
// edit may take half a second, or in a slow build five times as long as the `open`.
fn check_replacement(port: net.Port, before: [Text], after: [Text], first_goes_to: Int) {
  var editor = connect(port)
  end = (before.size, before[before.size - 1].size + 1)
  request = edit_request("a", 1, (1, 1), end, json.encode(after.join("\n")))
  text = before.join("\n")
  for _ in 0..3 {
    opened = Clock.monotonic()
    check(editor.open("a", text), `"version":1`)
    limit = max(500ms, (Clock.monotonic() - opened) * 5)
    first = editor.ask(`"op":"expand","doc":"a","line":1`)
    handle = json.parse(first).at("parts").item(0).at("handle").json()

    start = Clock.monotonic()
    check(editor.ask(request), `"version":2`)
    took = Clock.monotonic() - start
    reply = editor.ask(`"op":"expand","handle":` + handle)
    check(reply, `"parts":[{"line":` + "{first_goes_to},")
    if took < limit { return }
  }

  panic("replacing the lines from {before[0]} on took too long")
}

fn check_largest_replacements(port: net.Port) {
  distinct = List.filled_by(200_000, n => "x{n + 1}")
  check_replacement(port, distinct, distinct.reversed().map(line => "  {line}"), 200_000)
  check_replacement(port, distinct.map(_ => "x"), distinct.map(_ => "\tx"), 1)

  // There are 100,000 functions to tell apart by name, and each call has a twin in another one. All
  // but the first are renamed, so the search for each other line's only copy finds nothing.
  before = List.filled_by(200_000, n => if n % 2 == 0 { "fn f{n}(a,b,c,d,e)" } else { call(n) })
  after =
    List.filled_by(200_000, n => if n % 2 == 0 { "fn g{n}(a,b,c,d,e)" } else { call(n * 7919) })
  check_replacement(port, before, after[1..] + before[..1], 200_000)
}

fn call(n: Int) -> Text { "longer_name({n % 200_000 / 4})" }

fn check_longest_lines(port: net.Port) {
  var editor = connect(port)
  line = "é+".repeat(21_845)
  check(editor.open("a", "{line}\n".repeat(64)), `"lines":65`)
  check(editor.ask(`"op":"expand","doc":"a","line":64,"budget":10000`), `plus, and more"`)
  check(editor.open("b", "x"), `"error":"too_large"`)

  // The other documents count against an edit too.
  check(editor.open("b", ""), `"lines":1`)
  check(editor.ask(edit_request("b", 1, (1, 1), (1, 1), `"x"`)), `"error":"too_large"`)

  editor.send_line("x".repeat((16 << 20) + 1))
  check(editor.receive(), "request too long")
}

fn check_half_close(port: net.Port) {
  var editor = connect(port)
  _ = editor.open("a", "x\n".repeat(1000))
  editor.send(`"op":"outline","doc":"a","count":1000`)
  _ = Net.shutdown(editor.socket)
  for _ in 0..1000 { check(editor.reply(), `"say":"x"`) }
  check(editor.reply(), `"done":true`)
}

// Each paused outline keeps a version, so even deleting fills the server.
fn check_full_server(port: net.Port) {
  var editor = connect(port), version = 1, outline_ids = List<Int>()
  check(editor.open("a", largest_program()), `"lines":200000`)
  loop {
    check(editor.ask(`"op":"outline","doc":"a","count":1`), `"say":`)
    outline_ids.push(editor.last_id)
    check(editor.reply(), `"paused":true`)
    reply = editor.ask(edit_request("a", version, (2, 1), (3, 1), `""`))
    if not is_acceptance(reply) { break }
    version += 1
    check(reply, `"version":` + "{version},")
  }

  check(editor.open("b", "x"), `"error":"server_full"`)
  check(editor.ask(first_where), `"version":` + "{version},")

  check(editor.ask(`"op":"uses","doc":"a","line":1,"name":"f0"`), ", unused")
  check(editor.ask(`"op":"go","doc":"a","line":1,"to":"next_undefined"`), "item is undefined")

  // There is room again once the old versions are dropped.
  for id in outline_ids {
    check(editor.ask(`"op":"cancel","outline":` + "{id}"), `"done":true`)
  }

  check(editor.ask(`"op":"close","doc":"a"`), `"done":true`)
  check(editor.open("b", "x"), `"lines":1`)
}

// Returns whether the reply accepts an `open` or an `edit`. If not, it has to be for lack of
// memory.
fn is_acceptance(reply: Str) -> Bool {
  if reply.contains(`"version":`) { return true }
  check(reply, `"error":"server_full"`)
  false
}

fn Editor.is_accepted(edit self, request: Str) -> Bool { is_acceptance(@ask(request)) }

// The text is 190,000 lines of `итог=итог+х`, which its escapes make 11 MB.
fn check_editors_with_escaped_text(port: net.Port) {
  line = `\u0438\u0442\u043e\u0433=\u0438\u0442\u043e\u0433+\u0445`
  text = List.filled(190_000, line).join(`\n`)
  var editors = List.filled_by(6, _ => connect(port))
  for at, edit editor in editors {
    if not editor.is_accepted(open_request("a", `"` + text + `"`)) and at == 0 {
      panic("the first editor was refused")
    }
  }

  _ = editors[0].is_accepted(edit_request("a", 1, (1, 1), (190_000, 12), `" ` + text + `"`))
  check(editors[0].ask(first_where), "outside any function")
}

// Ways to write one request. All but the first take nearly all of the 16 MiB that it may have.
type Spelling = plain | escaped | with_half_a_pair | with_unknown_list

// Returns as many lines as a document may have, and nearly as many bytes. Each is a function with a
// name of its own, which takes the most memory to pair.
fn Spelling.text(self, version: Int) -> Text {
  ending = if self is :escaped | :with_half_a_pair {
    `\u0028\u0061\u002c\u0062\u002c\u0063\u002c\u0064\u0029\u000a`
  } else {
    `(a,b,c,d)\n`
  }

  opening = if self is :escaped | :with_half_a_pair { `\u0066\u006e f` } else { "fn f" }
  lines = List.filled_by(199_999, n => "{opening}{(n + version % 2 * 200_000).zero_pad(6)}{ending}")
  `"` + lines.join("") + `"`
}

fn Spelling.finish(self, request: Str) -> Text {
  unknown: Text = match self {
    :plain | :escaped => ""
    :with_half_a_pair => `"x":"\ud83d",`
    :with_unknown_list => `"x":[` + "0,".repeat(6_000_000) + "0],"
  }

  unknown + request
}

// Editors open the largest document until the server is full, and after each one the first replaces
// its text. They take turns, so each request has to be answered however it's spelled.
fn check_filling_up(port: net.Port) {
  var editors = List<Editor>(), version = 1, refusals = 0
  while refusals < Spelling.all.size {
    spelling = Spelling.all[(editors.size + 1) % Spelling.all.size]
    var editor = connect(port)
    if not editor.is_accepted(spelling.finish(open_request("a", spelling.text(1)))) {
      if editors.is_empty() { panic("the first editor was refused") }
      refusals += 1
    }

    editors.push(editor)
    replacement = edit_request("a", version, (1, 1), (200_000, 1), spelling.text(version + 1))
    if editors[0].is_accepted(spelling.finish(replacement)) { version += 1 }
  }

  check(editors[0].ask(first_where), `"version":` + "{version},")
}

// There's room for either edit, but not for both at once. Only one of them has a large text.
fn check_typing_during_replacements(port: net.Port) {
  var formatter = connect(port), typist = connect(port), version = 1, typed = 1
  check(formatter.ask(open_request("a", Spelling.plain.text(1))), `"version":1`)
  check(typist.ask(open_request("a", Spelling.plain.text(1))), `"version":1`)
  for _ in 0..3 {
    formatted = Spelling.plain.text(version + 1)
    formatter.send(edit_request("a", version, (1, 1), (200_000, 1), formatted))
    while Net.peek(formatter.socket) is :quiet {
      if typist.is_accepted(edit_request("a", typed, (1, 1), (1, 1), `" "`)) { typed += 1 }
    }

    if is_acceptance(formatter.reply()) { version += 1 }
  }

  check(formatter.ask(first_where), `"version":` + "{version},")
  check(typist.ask(first_where), `"version":` + "{typed},")
}

fn memory_limit(size: Setting) -> List<exec.EnvVar> {
  [exec.EnvVar { name: "STET_MEMORY", value: size }]
}

fn with_server<E>(variables: List<exec.EnvVar>, checks: fn(net.Port) fails E) {
  program = Env.get("PROGRAM") else panic("PROGRAM isn't set")
  port = settings.port("PORT") else panic("PORT isn't set")
  command = exec.any_program(program, ["--listen", "127.0.0.1:{port}"])
  start = exec.Start { output: :pipe, error: :inherit, settings: variables }
  :started(server) = exec.start(command, start) else panic("the server didn't start")
  if Exec.stream(server, :output)?.next() is none { panic("the server didn't start") }

  checks(port)

  // On Windows, :term is a kill.
  stopped = exec.stop(server, :term, 10s)
  if stopped is not :exited(0) and Process.system() is not :windows {
    panic("the server didn't stop cleanly")
  }
}

fn main() {
  with_server([], port => {
    check_largest_program(port)
    check_deepest_nesting(port)
    check_longest_lines(port)
    check_names_in_deepest_nesting(port)
    check_uses_in_another_function(port)
    check_names_in_longest_lines(port)
    check_largest_replacements(port)
    check_half_close(port)
  })

  // About three versions of the largest document fill this, well before the limit of 8 outlines.
  with_server(memory_limit("192M"), port => check_full_server(port))

  // About five of those editors fit, so the last requests arrive when the server is nearly full.
  with_server(memory_limit("256M"), port => check_editors_with_escaped_text(port))

  // README.md promises nothing at 128 MB or less, so the first is the tightest case. Each of the
  // others leaves a different amount of room for a request, once the server is full.
  with_server(memory_limit("132M"), port => check_filling_up(port))
  with_server(memory_limit("160M"), port => check_filling_up(port))
  with_server(memory_limit("200M"), port => check_filling_up(port))

  // Beside two of the largest documents, each edit passes the check for room, but two at once can
  // run out of memory.
  with_server(memory_limit("190M"), port => check_typing_during_replacements(port))
}
