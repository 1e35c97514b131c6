// Checks the built server for what a simulation can't show: real sockets and the largest sizes.
import exec
import json
import net
import settings
import tasks
import unix
import server/listener

type Editor { socket: net.Conn, connection: listener.Connection }

fn connect(port: net.Port) -> Editor {
  socket = net.connect("127.0.0.1", port)
  connection = listener.wrap_outgoing(socket.id(), 60s)
  Editor { socket, connection }
}

fn Editor.send(edit self, request: Str) {
  @connection.send("{request}\n")
  @connection.flush()
}

fn Editor.receive(edit self) -> Text { @connection.read_line(16 << 20).utf8_lossy() }

fn Editor.ask(edit self, request: Str) -> Text {
  @send(request)
  @receive()
}

fn Editor.open(edit self, doc: Str, text: Str) -> Text {
  @ask(json.object().put("id", 1).put("op", "open").put("doc", doc).put("text", text).finish())
}

fn check(reply: Str, expected: Str) {
  if not reply.contains(expected) { panic("expected {expected} in {reply.first_bytes(300)}") }
}

// Returns 200,000 lines, which is the most that an editor may have open. No function has its `end`.
fn largest_program() -> Text {
  List
    .filled_by(25_000, n => {
      "fn f{n}(items)\n  for item in items\n    if item > 100\n      print(item)\n"
        + "    else\n      print(0)\n    end\n  end"
    })
    .join("\n")
}

fn check_largest_program(port: net.Port) {
  var editor = connect(port)
  check(editor.open("big", largest_program()), `"lines":200000`)
  check(editor.open("another", ""), `"error":"too_large"`)
  check_question_during_outline(port, edit editor)
}

// The editor stops reading for a while, so the server is stuck in the middle of the outline.
fn check_question_during_outline(port: net.Port, edit editor: Editor) {
  check(editor.ask(`{"id":2,"op":"outline","doc":"big","count":1000000}`), "function f0 of items")
  _ = tasks.sleep(500ms)
  var other = connect(port)
  check(other.open("small", "x"), `"lines":1`)

  editor.send(`{"id":3,"op":"where","doc":"big","line":199998}`)
  var entries = 1, entries_before_answer: Int? = none
  loop {
    reply = editor.receive()
    if reply == `{"id":2,"done":true}` { break }
    if reply.starts_with(`{"id":3,`) {
      check(reply, "second branch of the loop in unfinished f24999")
      entries_before_answer = entries
    } else {
      entries += 1
    }
  }

  if entries != 150_000 { panic("the outline had {entries} entries") }

  // Only what the sockets already held can come first.
  ahead = entries_before_answer else panic("the question waited for the whole outline")
  if ahead > 120_000 { panic("the question waited for {ahead} entries") }
}

fn check_deepest_nesting(port: net.Port) {
  var editor = connect(port)
  check(editor.open("a", "fn deep()" + "\nwhile x".repeat(199_999)), `"lines":200000`)
  check(editor.ask(`{"id":2,"op":"where","doc":"a","line":200000,"budget":10000}`), ` and more"`)

  range = `"from":{"line":1,"column":1},"to":{"line":199999,"column":1}`
  check(
    editor.ask(`{"id":3,"op":"edit","doc":"a","version":1,"text":"",` + range + "}"),
    `"lines":2}`,
  )
}

// Opens the document "a", and returns how long a question about its names may take. That's half a
// second, but `stet test` gives this script a build that's several times slower than the real one.
// So it also allows three times as long as the `open`, which reads the text once.
fn Editor.open_timed(edit self, text: Str) -> Duration {
  start = Clock.monotonic()
  check(@open("a", text), `"version":1`)
  max(500ms, (Clock.monotonic() - start) * 3)
}

// The best of three tries counts, since the machine may be busy.
fn Editor.ask_within(edit self, limit: Duration, fields: Str) -> Text {
  for _ in 0..3 {
    start = Clock.monotonic()
    reply = @ask(`{"id":2,` + fields + "}")
    if Clock.monotonic() - start < limit { return reply }
  }

  panic("{fields} took over {limit}")
}

fn rest_of(reply: Str) -> Text {
  `"op":"expand","handle":` + json.parse(reply).at("rest").json()
}

const next_undefined = `"op":"go","doc":"a","line":1,"to":"next_undefined"`
const last_v = `"doc":"a","line":200000,"name":"v"`

fn check_names_in_deepest_nesting(port: net.Port) {
  var editor = connect(port)
  limit = editor.open_timed("fn f(v)" + "\nfor x in v".repeat(199_999))
  uses = editor.ask_within(limit, `"op":"uses",` + last_v)
  check(uses, "used on 199,999 lines; and more")
  if json.parse(uses).at("left_out").items().count() != 100 { panic("100 weren't left out") }
  check(editor.ask_within(limit, rest_of(uses)), `"parts":[{"line":2,"column":10,`)
  check(editor.ask_within(limit, `"op":"definition",` + last_v), `"parts":[{"line":1,"column":6,`)
  check(editor.ask_within(limit, next_undefined), `"error":"nothing_there"`)
}

// Each use has to find its function from far inside, and name it without reading its parameters.
fn check_uses_in_another_function(port: net.Port) {
  var editor = connect(port)
  header = "let v = 1\nfn f({"a,".repeat(32_000)}a)"
  limit = editor.open_timed(header + "\nif a".repeat(150_000) + "\nv".repeat(49_998))
  check(editor.ask_within(limit, `"op":"uses","budget":10000,` + last_v), "in unfinished f, v; and")
}

fn check_names_in_longest_lines(port: net.Port) {
  var editor = connect(port), other = connect(port)
  line = "é+".repeat(21_800) + "v\n"
  limit = editor.open_timed("let v = 1\nlet é = 1\n{line.repeat(64)}u")
  ask_uses = `"op":"uses","doc":"a","line":1,"name":"v"`
  uses = editor.ask_within(limit, ask_uses)
  check(uses, "used on 64 lines")
  check(editor.ask_within(limit, rest_of(uses)), `{"line":66,"column":43601,`)
  check(editor.ask_within(limit, next_undefined), "u is undefined, u")

  check(other.open("a", "x"), `"lines":1`)
  for fields in [ask_uses, rest_of(uses), "{next_undefined}"] {
    check_other_is_not_held_up(edit editor, fields, edit other)
  }
}

fn check_other_is_not_held_up(edit editor: Editor, fields: Str, edit other: Editor) {
  editor.send(`{"id":2,` + fields + "}")
  _ = tasks.sleep(10ms)
  start = Clock.monotonic()
  check(other.ask(`{"id":2,"op":"where","doc":"a","line":1}`), "outside any function")
  waited = Clock.monotonic() - start
  check(editor.receive(), `"say":`)
  if waited * 2 > Clock.monotonic() - start { panic("another editor waited {waited} for {fields}") }
}

// Opens the lines and replaces them all, and checks where the first one's handle then leads. The
// edit may take half a second, or in a slow build five times as long as the `open`.
fn check_replacement(port: net.Port, before: [Text], after: [Text], first_goes_to: Int) {
  var editor = connect(port)
  to = json.object().put("line", before.size).put("column", before[before.size - 1].size + 1)
  request = json.object()
    .put("id", 3)
    .put("op", "edit")
    .put("doc", "a")
    .put("version", 1)
    .object("from", json.object().put("line", 1).put("column", 1))
    .object("to", to)
    .put("text", after.join("\n"))
    .finish()
  text = before.join("\n")
  for _ in 0..3 {
    opened = Clock.monotonic()
    check(editor.open("a", text), `"version":1`)
    limit = max(500ms, (Clock.monotonic() - opened) * 5)
    first = editor.ask(`{"id":2,"op":"expand","doc":"a","line":1}`)
    handle = json.parse(first).at("parts").item(0).at("handle").json()

    start = Clock.monotonic()
    check(editor.ask(request), `"version":2`)
    took = Clock.monotonic() - start
    reply = editor.ask(`{"id":2,"op":"expand","handle":` + "{handle}}")
    check(reply, `"parts":[{"line":` + "{first_goes_to},")
    if took < limit { return }
  }

  panic("replacing the lines from {before[0]} on took too long")
}

fn check_largest_replacements(port: net.Port) {
  distinct = List.filled_by(200_000, n => "x{n + 1}")
  check_replacement(port, distinct, distinct.reversed().map(line => "  {line}"), 200_000)
  check_replacement(port, distinct.map(_ => "x"), distinct.map(_ => "\tx"), 1)

  // Every line has a twin, and none keeps its neighbors or its function, so every step has work.
  before = List.filled_by(200_000, n => if n % 2 == 0 { "fn f{n}(a,b,c,d,e)" } else { call(n) })
  after =
    List.filled_by(200_000, n => if n % 2 == 0 { "fn g{n}(a,b,c,d,e)" } else { call(n * 7919) })
  check_replacement(port, before, after[1..] + before[..1], 200_000)
}

fn call(n: Int) -> Text { "longer_name({n % 200_000 / 4})" }

fn check_longest_lines(port: net.Port) {
  var editor = connect(port)
  line = "é+".repeat(21_845)
  check(editor.open("a", "{line}\n".repeat(64)), `"lines":65`)
  check(editor.ask(`{"id":2,"op":"expand","doc":"a","line":64,"budget":10000}`), `plus, and more"`)
  check(editor.open("b", "x"), `"error":"too_large"`)

  // The other documents count against an edit too.
  check(editor.open("b", ""), `"lines":1`)
  start = `{"line":1,"column":1}`
  insert = `{"id":3,"op":"edit","doc":"b","version":1,"text":"x","from":AT,"to":AT}`
  check(editor.ask(insert.replace("AT", start)), `"error":"too_large"`)
  check(editor.ask("x".repeat((16 << 20) + 1)), "request too long")
}

fn check_half_close(port: net.Port) {
  var editor = connect(port)
  _ = editor.open("a", "x\n".repeat(1000))
  editor.send(`{"id":2,"op":"outline","doc":"a","count":1000}`)
  _ = Net.shutdown(editor.socket)
  for _ in 0..1000 { check(editor.receive(), `"say":"x"`) }
  check(editor.receive(), `"done":true`)
}

// Each paused outline keeps a version, so even deleting fills the server.
fn check_full_server(port: net.Port) {
  var editor = connect(port), version = 1
  check(editor.open("a", largest_program()), `"lines":200000`)
  range = `"from":{"line":2,"column":1},"to":{"line":3,"column":1}`
  loop {
    check(editor.ask(`{"op":"outline","doc":"a","count":1,"id":` + "{10 + version}}"), `"say":`)
    check(editor.receive(), `"paused":true`)
    reply = editor.ask(`{"id":2,"op":"edit","doc":"a","text":"","version":` + "{version},{range}}")
    if reply.contains(`"error":"server_full"`) { break }
    version += 1
    check(reply, `"version":` + "{version},")
  }

  check(editor.open("b", "x"), `"error":"server_full"`)
  check(editor.ask(`{"id":3,"op":"where","doc":"a","line":1}`), `"version":` + "{version},")

  check(editor.ask(`{"id":3,"op":"uses","doc":"a","line":1,"name":"f0"}`), ", unused")
  check(
    editor.ask(`{"id":3,"op":"go","doc":"a","line":1,"to":"next_undefined"}`),
    "item is undefined",
  )

  // There is room again once the old versions are dropped.
  for id in 11..=10 + version {
    check(editor.ask(`{"id":4,"op":"cancel","outline":` + "{id}}"), `"done":true`)
  }

  check(editor.ask(`{"id":5,"op":"close","doc":"a"}`), `"done":true`)
  check(editor.open("b", "x"), `"lines":1`)
}

// Returns a request whose `text` is already written as JSON.
fn with_text(fields: json.Writer, written: Str) -> Text { fields.raw("text", written).finish() }

fn open_request(written: Str) -> Text {
  with_text(json.object().put("id", 7).put("op", "open").put("doc", "a"), written)
}

// Replaces a whole text, whose last line has that number and length.
fn replace_request(version: Int, lines: Int, length: Int, written: Str) -> Text {
  fields = json.object()
    .put("id", 7)
    .put("op", "edit")
    .put("doc", "a")
    .put("version", version)
    .object("from", json.object().put("line", 1).put("column", 1))
    .object("to", json.object().put("line", lines).put("column", length + 1))
  with_text(fields, written)
}

fn Editor.is_accepted(edit self, request: Str) -> Bool { is_acceptance(@ask(request)) }

// Returns whether a request with the id 7 was accepted. If not, it has to be for lack of memory.
fn is_acceptance(reply: Str) -> Bool {
  if reply.starts_with(`{"id":7,"version":`) { return true }
  check(reply, `{"id":7,"error":"server_full"`)
  false
}

const first_where = `{"id":2,"op":"where","doc":"a","line":1}`

// The text is 190,000 lines of `итог=итог+х`, which its escapes make 11 MB.
fn check_editors_with_escaped_text(port: net.Port) {
  line = `\u0438\u0442\u043e\u0433=\u0438\u0442\u043e\u0433+\u0445`
  text = List.filled(190_000, line).join(`\n`)
  var editors = List.filled_by(6, _ => connect(port))
  for at, edit editor in editors {
    if not editor.is_accepted(open_request(`"` + text + `"`)) and at == 0 {
      panic("the first editor was refused")
    }
  }

  _ = editors[0].is_accepted(replace_request(1, 190_000, 11, `" ` + text + `"`))
  check(editors[0].ask(first_where), "outside any function")
}

// Ways to write one request. All but the first take nearly all of the 16 MiB that it may have.
type Spelling = plain | escaped | with_half_a_pair | with_unknown_list

// Returns as many lines as a document may have, and nearly as many bytes. Each is a function with a
// name of its own, which takes the most memory to pair.
fn Spelling.text(self, version: Int) -> Text {
  ending = if self is :escaped | :with_half_a_pair {
    `\u0028\u0061\u002c\u0062\u002c\u0063\u002c\u0064\u0029\u000a`
  } else {
    `(a,b,c,d)\n`
  }

  opening = if self is :escaped | :with_half_a_pair { `\u0066\u006e f` } else { "fn f" }
  lines = List.filled_by(199_999, n => "{opening}{(n + version % 2 * 200_000).zero_pad(6)}{ending}")
  `"` + lines.join("") + `"`
}

fn Spelling.finish(self, request: Str) -> Text {
  unknown: Text = match self {
    :plain | :escaped => ""
    :with_half_a_pair => `"x":"\ud83d",`
    :with_unknown_list => `"x":[` + "0,".repeat(6_000_000) + "0],"
  }

  "\{{unknown}{request[1..]}"
}

// Editors open the largest document until the server is full, and after each one the first replaces
// its text. They take turns, so each request has to be answered however it's spelled.
fn check_filling_up(port: net.Port) {
  var editors = List<Editor>(), version = 1, refusals = 0
  while refusals < Spelling.all.size {
    spelling = Spelling.all[(editors.size + 1) % Spelling.all.size]
    var editor = connect(port)
    if not editor.is_accepted(spelling.finish(open_request(spelling.text(1)))) {
      if editors.is_empty() { panic("the first editor was refused") }
      refusals += 1
    }

    editors.push(editor)
    replacement = replace_request(version, 200_000, 0, spelling.text(version + 1))
    if editors[0].is_accepted(spelling.finish(replacement)) { version += 1 }
  }

  check(editors[0].ask(first_where), `"version":` + "{version},")
}

// There's room for either edit, but not for both at once. Only one of them has a large text.
fn check_typing_during_replacements(port: net.Port) {
  var formatter = connect(port), typist = connect(port), version = 1, typed = 1
  check(formatter.ask(open_request(Spelling.plain.text(1))), `"version":1`)
  check(typist.ask(open_request(Spelling.plain.text(1))), `"version":1`)
  for _ in 0..3 {
    formatter.send(replace_request(version, 200_000, 0, Spelling.plain.text(version + 1)))
    while Net.peek(formatter.socket) is :quiet {
      if typist.is_accepted(replace_request(typed, 1, 0, `" "`)) { typed += 1 }
    }

    if is_acceptance(formatter.receive()) { version += 1 }
  }

  check(formatter.ask(first_where), `"version":` + "{version},")
  check(typist.ask(first_where), `"version":` + "{typed},")
}

fn memory_limit(size: Setting) -> List<exec.EnvVar> {
  [exec.EnvVar { name: "STET_MEMORY", value: size }]
}

fn with_server<E>(variables: List<exec.EnvVar>, checks: fn(net.Port) fails E) {
  program = Env.get("PROGRAM") else panic("PROGRAM isn't set")
  port = settings.port("PORT") else panic("PORT isn't set")
  command = exec.any_program(program, ["--listen", "127.0.0.1:{port}"])
  start = exec.Start { output: :pipe, error: :inherit, settings: variables }
  :started(server) = exec.start(command, start) else panic("the server didn't start")
  if Exec.stream(server, :output)?.next() is none { panic("the server didn't start") }

  checks(port)

  // On Windows, :term is a kill.
  stopped = exec.stop(server, :term, 10s)
  if stopped is not :exited(0) and Process.system() is not :windows {
    panic("the server didn't stop cleanly")
  }
}

fn main() {
  with_server([], port => {
    check_largest_program(port)
    check_deepest_nesting(port)
    check_longest_lines(port)
    check_names_in_deepest_nesting(port)
    check_uses_in_another_function(port)
    check_names_in_longest_lines(port)
    check_largest_replacements(port)
    check_half_close(port)
  })

  with_server(memory_limit("192M"), port => check_full_server(port))
  with_server(memory_limit("256M"), port => check_editors_with_escaped_text(port))
  with_server(memory_limit("132M"), port => check_filling_up(port))
  with_server(memory_limit("160M"), port => check_filling_up(port))
  with_server(memory_limit("200M"), port => check_filling_up(port))
  with_server(memory_limit("190M"), port => check_typing_during_replacements(port))
}
