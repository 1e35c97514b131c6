// These tests run the real main on a simulated network and clock.
import json
import server/scenarios { checkpoint, send_sigterm, wait, write_bytes }
import ./samples

fn with_server(scenario: fn()) {
  scenarios.run(main, settings: ["--listen", "127.0.0.1:8090"], scenario)
}

// Sends requests together on the named connection, and returns the lines that come back.
fn send_all(editor: Str, requests: [Text]) -> List<Text> {
  received = write_bytes(editor, requests.map(line => "{line}\n").join(""), 1s).bytes().utf8_lossy()
  received.lines().map(line => "{line}")
}

fn send(editor: Str, request: Str) -> Text { send_all(editor, [request]).join("\n") }

fn open(editor: Str, doc: Str, text: Str) -> Text {
  send(
    editor,
    json.object().put("id", 1).put("op", "open").put("doc", doc).put("text", text).finish(),
  )
}

fn error_of(reply: Str) -> Text { json.parse(reply).at("error").text() }

test "a document is opened" with scenarios {
  with_server(() => {
    expect open("ann", "a", "fn total()\nend\n") == `{"id":1,"version":1,"lines":3}`
    expect open("ann", "a", "") == `{"id":1,"version":1,"lines":1}`
  })
}

fn say_of(reply: Str) -> Text { json.parse(reply).at("say").text() }

test "where am I?" with scenarios {
  with_server(() => {
    _ = open("ann", "a", samples.total)
    expect say_of(send("ann", `{"id":2,"op":"where","doc":"a","line":7}`))
      == "second branch of the loop in total"
    expect say_of(send("ann", `{"id":3,"op":"where","doc":"a","line":7,"budget":4}`))
      == "second branch, and more"

    expect error_of(send("ann", `{"id":4,"op":"where","doc":"a","line":7,"budget":2}`))
      == "bad_request"
    expect error_of(send("ann", `{"id":5,"op":"where","doc":"a","line":0}`)) == "out_of_range"
    expect error_of(send("ann", `{"id":6,"op":"where","doc":"a","line":16}`)) == "out_of_range"
    expect error_of(send("bob", `{"id":7,"op":"where","doc":"a","line":1}`)) == "not_open"
  })
}

test "the part at the cursor is expanded" with scenarios {
  with_server(() => {
    _ = open("ann", "a", samples.total)
    expect say_of(send("ann", `{"id":2,"op":"expand","doc":"a","line":9}`))
      == "for item in items, 2 parts; if item greater than 100, 1 part; else, 1 part"
    expect error_of(send("ann", `{"id":3,"op":"expand","doc":"a","line":12}`)) == "nothing_there"
  })
}

fn expand(editor: Str, handle: Str) -> Text {
  send(editor, json.object().put("id", 1).put("op", "expand").put("handle", handle).finish())
}

fn first_handle(reply: Str, list: Str) -> Text {
  json.parse(reply).at(list).item(0).at("handle").text()
}

fn rest_of(reply: Str) -> Text { json.parse(reply).at("rest").text() }

test "handles lead to what was left out" with scenarios {
  with_server(() => {
    _ = open("ann", "a", samples.total)
    _ = open("ann", "b", "fn other()")
    reply = send("ann", `{"id":2,"op":"where","doc":"a","line":7,"budget":4}`)
    expect say_of(expand("ann", rest_of(reply))) == "in the loop in total"
    expect say_of(expand("ann", first_handle(reply, "left_out"))).starts_with("for item in items")
    expect say_of(expand("ann", first_handle(reply, "parts")))
      == "else, 1 part; sum becomes sum plus item"
  })
}

test "a handle is gone once its document is replaced, and means nothing to others" with scenarios {
  with_server(() => {
    for editor in ["ann", "bob"] { _ = open(editor, "a", samples.total) }
    handle = first_handle(send("ann", `{"id":2,"op":"where","doc":"a","line":7}`), "parts")
    expect error_of(expand("bob", handle)) == "gone"
    expect error_of(expand("ann", "{handle}-contents-99-1")) == "gone"

    _ = open("ann", "a", samples.total)
    expect error_of(expand("ann", handle)) == "gone"
  })
}

test "a move reads the part that it reaches" with scenarios {
  with_server(() => {
    _ = open("ann", "a", "fn broken(\n  if \"\n" + samples.total)
    reply = send("ann", `{"id":2,"op":"go","to":"next_function","doc":"a","line":2}`)
    expect say_of(reply) == "function total of items, 3 parts"

    from_total = `{"id":3,"op":"go","handle":"` + first_handle(reply, "parts")
    expect say_of(send("ann", from_total + `","to":"previous_mistake","budget":5}`))
      == "if quote, empty, and more"
    expect error_of(send("ann", from_total + `","to":"parent"}`)) == "nothing_there"
    expect error_of(send("ann", from_total + `","to":"sideways"}`)) == "bad_request"
    expect error_of(send("ann", `{"id":4,"op":"go","to":"next"}`)) == "bad_request"
  })
}

// Replaces the lines from `from` up to but not including `to`.
fn edit_request(version: Int, from: Int, to: Int, text: Str) -> Text {
  range = `"from":{"line":FROM,"column":1},"to":{"line":TO,"column":1}`
    .replace("FROM", "{from}")
    .replace("TO", "{to}")
  `{"id":1,"op":"edit","doc":"a",` + "\"version\":{version},{range},\"text\":{json.quote(text)}}"
}

test "a handle follows edits until its code is deleted" with scenarios {
  with_server(() => {
    _ = open("ann", "a", samples.total)
    handle = first_handle(send("ann", `{"id":2,"op":"where","doc":"a","line":7}`), "parts")
    expect send("ann", edit_request(1, 1, 1, "fn broken(\nif \"\n"))
      == `{"id":1,"version":2,"lines":17}`
    expect say_of(send("ann", `{"id":2,"op":"where","handle":"` + handle + `"}`))
      == "second branch of the loop in total"
    expect json.parse(expand("ann", handle)).at("parts").item(0).at("line").int() == 8

    _ = send("ann", edit_request(2, 8, 10, ""))
    expect expand("ann", handle) == `{"id":1,"error":"gone","message":"it is gone"}`
    _ = send("ann", edit_request(3, 8, 8, "    else\n"))
    expect error_of(expand("ann", handle)) == "gone"
  })
}

test "after an edit, a phrase that was cut starts again" with scenarios {
  with_server(() => {
    _ = open("ann", "a", "a + b + c\n")
    rest = rest_of(send("ann", `{"id":2,"op":"expand","doc":"a","line":1,"budget":4}`))
    expect say_of(expand("ann", rest)) == "b plus c"
    _ = send("ann", edit_request(1, 1, 1, "-"))
    expect say_of(expand("ann", rest)) == "minus a plus b plus c"
  })
}

test "the edits behind a refused one are refused too" with scenarios {
  with_server(() => {
    _ = open("ann", "a", "x")
    replies = send_all("ann", [edit_request(1, 1, 9, ""), edit_request(2, 1, 1, "y")])
    expect replies.map(reply => error_of(reply)) == ["out_of_range", "wrong_version"]

    expect error_of(open("ann", "a", "x".repeat(70_000))) == "too_large"
    expect error_of(send("ann", edit_request(1, 1, 1, "y"))) == "not_open"
  })
}

test "a document is closed" with scenarios {
  with_server(() => {
    _ = open("ann", "a", samples.total)
    handle = first_handle(send("ann", `{"id":2,"op":"where","doc":"a","line":7}`), "parts")
    expect send("ann", `{"id":3,"op":"close","doc":"a"}`) == `{"id":3,"done":true}`
    expect error_of(send("ann", `{"id":4,"op":"close","doc":"a"}`)) == "not_open"
    expect error_of(expand("ann", handle)) == "gone"
  })
}

test "a question needs exactly one target" with scenarios {
  with_server(() => {
    for target in [`"line":1`, `"doc":"a"`, `"handle":"1-1","line":1`, `"handle":"x"`] {
      expect error_of(send("ann", `{"id":1,"op":"where",` + target + "}")) == "bad_request"
    }
  })
}

test "a bad request is explained, and the connection carries on" with scenarios {
  with_server(() => {
    expect error_of(send("ann", `{"id":1,"op":"sing"}`)) == "bad_request"
    expect send("ann", `{"id":2,"op":"open","doc":"a"}`)
      == `{"id":2,"error":"bad_request","message":"\"text\": is needed"}`
    expect open("ann", "a", "") == `{"id":1,"version":1,"lines":1}`
  })
}

test "a line with no id closes the connection" with scenarios {
  with_server(() => {
    reply = write_bytes("ann", each("hello\n", "[]\n", "\{\"id\":\"1\"}\n"), 1s)
    expect reply.bytes() == `{"error":"bad_request","message":"expected JSON with an id"}` + "\n"
    expect reply.is_closed()
  })
}

test "one editor can open 200 documents" with scenarios {
  with_server(() => {
    for n in 0..200 {
      expect open("ann", "{n}", "") == `{"id":1,"version":1,"lines":1}`
    }

    expect error_of(open("ann", "another", "")) == "too_many_open"
    expect open("ann", "0", "") == `{"id":1,"version":1,"lines":1}`
    expect open("bob", "another", "") == `{"id":1,"version":1,"lines":1}`
  })
}

test "a quiet editor stays connected, and doesn't hold up a shutdown" with scenarios {
  with_server(() => {
    _ = open("ann", "a", "")
    wait(10m)
    expect not write_bytes("ann", "", 1s).is_closed()

    since = checkpoint()
    send_sigterm()
    expect since.exit_codes() == [0]
    expect checkpoint().at - since.at < 1000
  })
}
