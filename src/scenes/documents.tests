// Opening, editing and closing a document, whose text has to be the editor's.
import json
import server/scenarios
import /src/editor {
  ask, change, error_of, first_handle, open, replace_lines, say_of, send, send_all,
}
import /src/main { with_server }
import /src/samples

// Returns an edit of version 1 that inserts text on line 1, spelled in the JSON just as `written`.
fn insertion(column: Int, written: Str) -> Text {
  change("a", 1, (1, column), (1, column), "WRITTEN").replace("WRITTEN", written)
}

test "a document is opened" with scenarios {
  with_server(() => {
    expect open("ann", "a", "fn total()\nend\n") == `{"id":1,"version":1,"lines":3}`
    expect open("ann", "a", "") == `{"id":1,"version":1,"lines":1}`
  })
}

test "a document is closed" with scenarios {
  with_server(() => {
    _ = open("ann", "a", samples.total)
    handle = first_handle(send("ann", `{"id":2,"op":"where","doc":"a","line":7}`), "parts")
    expect send("ann", `{"id":3,"op":"close","doc":"a"}`) == `{"id":3,"done":true}`
    expect error_of(send("ann", `{"id":4,"op":"close","doc":"a"}`)) == "not_open"
    expect error_of(send("ann", `{"id":5,"op":"outline","doc":"a"}`)) == "not_open"
    expect error_of(ask("expand", handle: handle)) == "gone"
  })
}

test "one editor can open 200 documents" with scenarios {
  with_server(() => {
    for n in 0..200 {
      expect open("ann", "{n}", "") == `{"id":1,"version":1,"lines":1}`
    }

    expect error_of(open("ann", "another", "")) == "too_many_open"
    expect open("ann", "0", "") == `{"id":1,"version":1,"lines":1}`
    expect open("bob", "another", "") == `{"id":1,"version":1,"lines":1}`
  })
}

test "a large paste is applied like any other edit" with scenarios {
  with_server(() => {
    _ = open("ann", "a", samples.total)
    handle = first_handle(send("ann", `{"id":2,"op":"where","doc":"a","line":7}`), "parts")
    expect error_of(send("ann", replace_lines(1, 1, 1, "x".repeat(70_000)))) == "too_large"
    expect send("ann", replace_lines(1, 1, 1, ("x".repeat(699) + "\n").repeat(100)))
      == `{"id":1,"version":2,"lines":115}`
    expect json.parse(ask("expand", handle: handle)).at("parts").item(0).at("line").int() == 106
  })
}

test "the edits behind a refused one are refused too" with scenarios {
  with_server(() => {
    _ = open("ann", "a", "x")
    replies = send_all("ann", [replace_lines(1, 1, 9, ""), replace_lines(2, 1, 1, "y")])
    expect replies.map(reply => error_of(reply)) == ["out_of_range", "wrong_version"]

    expect error_of(open("ann", "a", "x".repeat(70_000))) == "too_large"
    expect error_of(send("ann", replace_lines(1, 1, 1, "y"))) == "not_open"
  })
}

test "a malformed open closes the document too, so no edit lands on the old text" with scenarios {
  with_server(() => {
    for doc in ["a", "b"] { _ = open("ann", doc, "old") }
    expect error_of(send("ann", `{"id":1,"op":"edit","doc":"b"}`)) == "bad_request"
    expect error_of(send("ann", `{"id":1,"op":"open","doc":"a"` + each(`,"text":null}`, "}")))
      == "bad_request"

    expect error_of(send("ann", replace_lines(1, 1, 1, "y"))) == "not_open"
    expect say_of(send("ann", `{"id":2,"op":"expand","doc":"b","line":1}`)) == "old"
    expect error_of(send("ann", `{"id":3,"op":"open","doc":5}`)) == "bad_request"
    expect error_of(send("ann", `{"id":4,"op":5,"doc":"b"}`)) == "bad_request"
  })
}

test "half of a surrogate pair takes one column" with scenarios {
  with_server(() => {
    _ = send("ann", `{"id":1,"op":"open","doc":"a","text":"#\ud800😀a"}`)
    _ = send("ann", change("a", 1, (1, 4), (1, 5), "b"))
    expect say_of(send("ann", `{"id":2,"op":"expand","doc":"a","line":1}`)) == "comment \u{fffd}😀b"
  })
}

test "an edit with half of a surrogate pair is refused, and changes nothing" with scenarios {
  with_server(() => {
    _ = open("ann", "a", `x = "ab" + y`)
    for written in [`\ud83d`, `\ude00`, `\ude00\ud83d`] {
      expect send("ann", insertion(6, written))
        == `{"id":1,"error":"bad_request","message":"\"text\": has half of a surrogate pair"}`
    }

    expect say_of(ask("expand", 1)) == "x becomes quote ab unquote plus y"
    expect send("ann", insertion(6, `\ud83d\ude00`)) == `{"id":1,"version":2,"lines":1}`
    _ = send("ann", change("a", 2, (1, 13), (1, 14), "z"))
    expect say_of(ask("expand", 1)) == "x becomes quote 😀ab unquote plus z"
  })
}

test "text that only resembles half of a pair is accepted" with scenarios {
  with_server(() => {
    (written, meant) = each((`\ufffd`, "\u{fffd}"), (`\\ud83d`, `\ud83d`))
    _ = open("ann", "a", "#")
    expect send("ann", insertion(2, written)) == `{"id":1,"version":2,"lines":1}`
    expect say_of(ask("expand", 1)) == "comment {meant}"
  })
}

test "only a line feed ends a line" with scenarios {
  with_server(() => {
    text = "fn a()\rend\rfn b()\rend"
    expect open("ann", "a", text) == `{"id":1,"version":1,"lines":1}`
    expect error_of(ask("go", 1, to: "next_function")) == "nothing_there"

    expect open("ann", "a", text.replace("\r", "\r\n")) == `{"id":1,"version":1,"lines":4}`
    expect say_of(ask("go", 1, to: "next_function")) == "function b of nothing, empty"
  })
}
