// These tests run the real main on a simulated network and clock.
import json
import tasks
import server/scenarios {
  checkpoint, main_host, send_sigterm, wait, write_bytes, write_bytes_until,
}
import ./editor {
  ask, change, destinations, error_of, first_handle, gist, gists, hear, hear_to_the_end, open,
  open_with_builtins, open_with_handles, placed, replace_lines, request, rest_of, rewrite, say_of,
  send, send_all, send_and_pause, where_request,
}
import ./handle_model
import ./name_model
import ./outline_model
import ./rest_model
import ./samples { Few, SampleLine, SmallBudget, numbers, traced }

fn with_server(scenario: fn()) {
  scenarios.run(main, settings: ["--listen", "127.0.0.1:8090"], scenario)
}

test "a document is opened" with scenarios {
  with_server(() => {
    expect open("ann", "a", "fn total()\nend\n") == `{"id":1,"version":1,"lines":3}`
    expect open("ann", "a", "") == `{"id":1,"version":1,"lines":1}`
  })
}

test "where am I?" with scenarios {
  with_server(() => {
    _ = open("ann", "a", samples.total)
    expect say_of(send("ann", `{"id":2,"op":"where","doc":"a","line":7}`))
      == "second branch of the loop in total"
    expect say_of(send("ann", `{"id":3,"op":"where","doc":"a","line":7,"budget":4}`))
      == "second branch, and more"

    expect error_of(send("ann", `{"id":4,"op":"where","doc":"a","line":7,"budget":2}`))
      == "bad_request"
    expect error_of(send("ann", `{"id":5,"op":"where","doc":"a","line":0}`)) == "out_of_range"
    expect error_of(send("ann", `{"id":6,"op":"where","doc":"a","line":16}`)) == "out_of_range"
    expect error_of(send("bob", `{"id":7,"op":"where","doc":"a","line":1}`)) == "not_open"
  })
}

test "the part at the cursor is expanded" with scenarios {
  with_server(() => {
    _ = open("ann", "a", samples.total)
    expect say_of(send("ann", `{"id":2,"op":"expand","doc":"a","line":9}`))
      == "for item in items, 2 parts; if item greater than 100, 1 part; else, 1 part"
    expect error_of(send("ann", `{"id":3,"op":"expand","doc":"a","line":12}`)) == "nothing_there"
  })
}

test "handles lead to what was left out" with scenarios {
  with_server(() => {
    _ = open("ann", "a", samples.total)
    _ = open("ann", "b", "fn other()")
    reply = send("ann", `{"id":2,"op":"where","doc":"a","line":7,"budget":4}`)
    expect say_of(ask("expand", handle: rest_of(reply))) == "in the loop in total"
    expect say_of(ask("expand", handle: first_handle(reply, "left_out")))
      .starts_with("for item in items")
    expect say_of(ask("expand", handle: first_handle(reply, "parts")))
      == "else, 1 part; sum becomes sum plus item"
  })
}

test "the rest leads past the 100 parts that are listed" with scenarios {
  with_server(() => {
    _ = open("ann", "a", "fn a()\n{numbers(150)}\nend")
    first = hear(send("ann", `{"id":2,"op":"expand","doc":"a","line":1,"budget":8}`), 8)
    expect first.lines() == List.filled_by(101, at => at + 1)

    expect hear(ask("expand", handle: first.rest else "", budget: 150), 150).parts
        .map(part => part.line)
      == List.filled_by(150, at => at + 2)
  })
}

test "each part is given its kind" with scenarios {
  with_server(() => {
    _ = open("ann", "a", "fn a()\n# b\nc\nif d\nelse if e\nelse\nend\nwhile f\nend\n  end\nend")
    heard = hear(send("ann", `{"id":2,"op":"expand","doc":"a","line":1,"budget":99}`), 99)
    expect heard.parts.map(part => part.kind).join(" ")
      == "function comment statement branch branch branch loop end"
  })
}

test "a handle is gone once its document is replaced, and means nothing to others" with scenarios {
  with_server(() => {
    for editor in ["ann", "bob"] { _ = open(editor, "a", samples.total) }
    handle = first_handle(send("ann", `{"id":2,"op":"where","doc":"a","line":7}`), "parts")
    expect error_of(ask("expand", handle: handle, editor: "bob")) == "gone"
    expect error_of(ask("expand", handle: "{handle}-contents-99-1")) == "gone"

    _ = open("ann", "a", samples.total)
    expect error_of(ask("expand", handle: handle)) == "gone"
  })
}

test "a move reads the part that it reaches" with scenarios {
  with_server(() => {
    _ = open("ann", "a", "fn broken(\n  if \"\n" + samples.total)
    reply = send("ann", `{"id":2,"op":"go","to":"next_function","doc":"a","line":2}`)
    expect say_of(reply) == "function total of items, 3 parts"

    from_total = `{"id":3,"op":"go","handle":"` + first_handle(reply, "parts")
    expect say_of(send("ann", from_total + `","to":"previous_mistake","budget":5}`))
      == "if quote, empty, and more"
    expect error_of(send("ann", from_total + `","to":"parent"}`)) == "nothing_there"
    expect error_of(send("ann", from_total + `","to":"sideways"}`)) == "bad_request"
    expect error_of(send("ann", `{"id":4,"op":"go","to":"next"}`)) == "bad_request"
  })
}

test "a handle follows edits until its code is deleted" with scenarios {
  with_server(() => {
    _ = open("ann", "a", samples.total)
    handle = first_handle(send("ann", `{"id":2,"op":"where","doc":"a","line":7}`), "parts")
    expect send("ann", replace_lines(1, 1, 1, "fn broken(\nif \"\n"))
      == `{"id":1,"version":2,"lines":17}`
    expect say_of(send("ann", `{"id":2,"op":"where","handle":"` + handle + `"}`))
      == "second branch of the loop in total"
    expect json.parse(ask("expand", handle: handle)).at("parts").item(0).at("line").int() == 8

    _ = send("ann", replace_lines(2, 8, 10, ""))
    expect ask("expand", handle: handle) == `{"id":2,"error":"gone","message":"it is gone"}`
    _ = send("ann", replace_lines(3, 8, 8, "    else\n"))
    expect error_of(ask("expand", handle: handle)) == "gone"
  })
}

test "answers and handles agree with the editor's text through any edits" (
  lines: Few<SampleLine>,
  steps: Few<handle_model.Step>,
) with scenarios {
  with_server(() => {
    var model = handle_model.Model(samples.program(lines) + "\n" + samples.total)
    for step in steps { model.check(step) }
  })
}

test "a large paste is applied like any other edit" with scenarios {
  with_server(() => {
    _ = open("ann", "a", samples.total)
    handle = first_handle(send("ann", `{"id":2,"op":"where","doc":"a","line":7}`), "parts")
    expect error_of(send("ann", replace_lines(1, 1, 1, "x".repeat(70_000)))) == "too_large"
    expect send("ann", replace_lines(1, 1, 1, ("x".repeat(699) + "\n").repeat(100)))
      == `{"id":1,"version":2,"lines":115}`
    expect json.parse(ask("expand", handle: handle)).at("parts").item(0).at("line").int() == 106
  })
}

test "after an edit, a phrase that was cut starts again" with scenarios {
  with_server(() => {
    _ = open("ann", "a", "a + b + c\n")
    rest = rest_of(send("ann", `{"id":2,"op":"expand","doc":"a","line":1,"budget":4}`))
    expect say_of(ask("expand", handle: rest)) == "b plus c"
    _ = send("ann", replace_lines(1, 1, 1, "-"))
    expect say_of(ask("expand", handle: rest)) == "minus a plus b plus c"
  })
}

test "the rest of a block's name follows the block, and not the cursor" with scenarios {
  with_server(() => {
    _ = open("ann", "a", "fn a()\nwhile x\nend\nwhile y\nz\nend\nend")
    rest = rest_of(send("ann", `{"id":2,"op":"where","doc":"a","line":5,"budget":3}`))
    expect say_of(ask("expand", handle: rest)) == "loop in a"

    // The cursor's line moves into a third loop, and is then deleted.
    _ = send("ann", replace_lines(1, 5, 5, "end\nwhile z\n"))
    expect say_of(ask("expand", handle: rest)) == "second loop in a"
    _ = send("ann", replace_lines(2, 7, 8, ""))
    expect say_of(ask("expand", handle: rest)) == "second loop in a"

    _ = send("ann", replace_lines(3, 4, 6, ""))
    expect error_of(ask("expand", handle: rest)) == "gone"
  })
}

test "the edits behind a refused one are refused too" with scenarios {
  with_server(() => {
    _ = open("ann", "a", "x")
    replies = send_all("ann", [replace_lines(1, 1, 9, ""), replace_lines(2, 1, 1, "y")])
    expect replies.map(reply => error_of(reply)) == ["out_of_range", "wrong_version"]

    expect error_of(open("ann", "a", "x".repeat(70_000))) == "too_large"
    expect error_of(send("ann", replace_lines(1, 1, 1, "y"))) == "not_open"
  })
}

test "a malformed open closes the document too, so no edit lands on the old text" with scenarios {
  with_server(() => {
    for doc in ["a", "b"] { _ = open("ann", doc, "old") }
    expect error_of(send("ann", `{"id":1,"op":"edit","doc":"b"}`)) == "bad_request"
    expect error_of(send("ann", `{"id":1,"op":"open","doc":"a"` + each(`,"text":null}`, "}")))
      == "bad_request"

    expect error_of(send("ann", replace_lines(1, 1, 1, "y"))) == "not_open"
    expect say_of(send("ann", `{"id":2,"op":"expand","doc":"b","line":1}`)) == "old"
    expect error_of(send("ann", `{"id":3,"op":"open","doc":5}`)) == "bad_request"
    expect error_of(send("ann", `{"id":4,"op":5,"doc":"b"}`)) == "bad_request"
  })
}

test "a document is closed" with scenarios {
  with_server(() => {
    _ = open("ann", "a", samples.total)
    handle = first_handle(send("ann", `{"id":2,"op":"where","doc":"a","line":7}`), "parts")
    expect send("ann", `{"id":3,"op":"close","doc":"a"}`) == `{"id":3,"done":true}`
    expect error_of(send("ann", `{"id":4,"op":"close","doc":"a"}`)) == "not_open"
    expect error_of(send("ann", `{"id":5,"op":"outline","doc":"a"}`)) == "not_open"
    expect error_of(ask("expand", handle: handle)) == "gone"
  })
}

test "a question needs exactly one target" with scenarios {
  with_server(() => {
    for target in [`"line":1`, `"doc":"a"`, `"handle":"1-1","line":1`, `"handle":"x"`] {
      expect error_of(send("ann", `{"id":1,"op":"where",` + target + "}")) == "bad_request"
    }
  })
}

test "half of a surrogate pair takes one column" with scenarios {
  with_server(() => {
    _ = send("ann", `{"id":1,"op":"open","doc":"a","text":"#\ud800😀a"}`)
    _ = send("ann", change("a", 1, (1, 4), (1, 5), "b"))
    expect say_of(send("ann", `{"id":2,"op":"expand","doc":"a","line":1}`)) == "comment \u{fffd}😀b"
  })
}

// Returns an edit of version 1 that inserts text on line 1, spelled in the JSON just as `written`.
fn insertion(column: Int, written: Str) -> Text {
  change("a", 1, (1, column), (1, column), "WRITTEN").replace("WRITTEN", written)
}

test "an edit with half of a surrogate pair is refused, and changes nothing" with scenarios {
  with_server(() => {
    _ = open("ann", "a", `x = "ab" + y`)
    for written in [`\ud83d`, `\ude00`, `\ude00\ud83d`] {
      expect send("ann", insertion(6, written))
        == `{"id":1,"error":"bad_request","message":"\"text\": has half of a surrogate pair"}`
    }

    expect say_of(ask("expand", 1)) == "x becomes quote ab unquote plus y"
    expect send("ann", insertion(6, `\ud83d\ude00`)) == `{"id":1,"version":2,"lines":1}`
    _ = send("ann", change("a", 2, (1, 13), (1, 14), "z"))
    expect say_of(ask("expand", 1)) == "x becomes quote 😀ab unquote plus z"
  })
}

test "text that only resembles half of a pair is accepted" with scenarios {
  with_server(() => {
    (written, meant) = each((`\ufffd`, "\u{fffd}"), (`\\ud83d`, `\ud83d`))
    _ = open("ann", "a", "#")
    expect send("ann", insertion(2, written)) == `{"id":1,"version":2,"lines":1}`
    expect say_of(ask("expand", 1)) == "comment {meant}"
  })
}

test "a bad request is explained, and the connection carries on" with scenarios {
  with_server(() => {
    expect error_of(send("ann", `{"id":1,"op":"sing"}`)) == "bad_request"
    expect send("ann", `{"id":2,"op":"open","doc":"a"}`)
      == `{"id":2,"error":"bad_request","message":"\"text\": is needed"}`
    expect open("ann", "a", "") == `{"id":1,"version":1,"lines":1}`
  })
}

test "a line with no id closes the connection" with scenarios {
  with_server(() => {
    reply = write_bytes("ann", each("hello\n", "[]\n", "\{\"id\":\"1\"}\n"), 1s)
    expect reply.bytes() == `{"error":"bad_request","message":"expected JSON with an id"}` + "\n"
    expect reply.is_closed()
  })
}

test "one editor can open 200 documents" with scenarios {
  with_server(() => {
    for n in 0..200 {
      expect open("ann", "{n}", "") == `{"id":1,"version":1,"lines":1}`
    }

    expect error_of(open("ann", "another", "")) == "too_many_open"
    expect open("ann", "0", "") == `{"id":1,"version":1,"lines":1}`
    expect open("bob", "another", "") == `{"id":1,"version":1,"lines":1}`
  })
}

test "an outline lists every part with its level, within the budget" with scenarios {
  with_server(() => {
    _ = open("ann", "a", "fn a(\n while x\n  y\n\nfn b()\n z\nend\n")
    replies = send_all("ann", [`{"id":2,"op":"outline","doc":"a","budget":6}`])
    expect replies.map(reply => gist(reply)) == [
      "2 function a of, 1, and more",
      "2 while x, 1 part, and more",
      "2 y",
      "2 function b of nothing, 1 part",
      "2 z",
      "2 done",
    ]
    expect replies[..5].map(reply => json.parse(reply).at("level").int()) == [1, 2, 3, 1, 2]
    expect say_of(ask("expand", handle: rest_of(replies[1]))) == "missing its end"

    expect gists("ann", [`{"id":3,"op":"outline","doc":"a","levels":1,"budget":4}`])
      == ["3 function a, and more", "3 function b, and more", "3 done"]
  })
}

test "code that was joined to an end is heard, with its mistake" with scenarios {
  with_server(() => {
    _ = open("ann", "a", "fn a()\n x\nend y")
    expect gists("ann", [`{"id":2,"op":"outline","doc":"a"}`])
      == ["2 function a of nothing, 2 parts", "2 x", "2 end y, mistake: unexpected text", "2 done"]
    expect say_of(send("ann", `{"id":3,"op":"expand","doc":"a","line":3}`))
      == "end y, mistake: unexpected text"
  })
}

const commented_end = "fn a()\n  for x in xs\n    f(x)\n  end # TODO stop early\n  g()\nend"

test "a comment after an end is in the outline, and isn't a mistake" with scenarios {
  with_server(() => {
    _ = open("ann", "a", commented_end)
    replies = send_all("ann", [`{"id":2,"op":"outline","doc":"a"}`])
    expect replies.map(reply => gist(reply)) == [
      "2 function a of nothing, 2 parts",
      "2 for x in xs, 2 parts",
      "2 f of x",
      "2 end comment TODO stop early",
      "2 g of nothing",
      "2 done",
    ]
    expect replies[..5].map(reply => json.parse(reply).at("level").int()) == [1, 2, 3, 3, 2]
    expect error_of(ask("go", 1, to: "next_mistake")) == "nothing_there"
  })
}

test "an end with a comment is expanded as its block's last part" with scenarios {
  with_server(() => {
    _ = open("ann", "a", commented_end)
    expect say_of(ask("expand", 2)) == "for x in xs, 2 parts; f of x; end comment TODO stop early"
    expect say_of(ask("expand", 4)) == "end comment TODO stop early"
    expect say_of(ask("where", 4)) == "loop in a"

    cut = hear(send("ann", `{"id":2,"op":"expand","doc":"a","line":2,"budget":11}`), 11)
    expect cut.say == "for x in xs, 2 parts; f of x; and more"
    expect cut.left_out.map(part => (part.line, part.kind)) == [(4, "end")]
    expect say_of(ask("expand", handle: cut.rest else "")) == "end comment TODO stop early"
  })
}

test "an end is reached only while it has its comment" with scenarios {
  with_server(() => {
    _ = open("ann", "a", commented_end)
    expect hear(ask("go", 3, to: "next"), 20).lines() == [4]
    expect hear(ask("go", 4, to: "previous"), 20).lines() == [3]

    _ = send("ann", change("a", 1, (4, 6), (4, 24), ""))
    expect say_of(ask("expand", 2)) == "for x in xs, 1 part; f of x"
    expect error_of(ask("go", 3, to: "next")) == "nothing_there"
  })
}

test "a full outline leads to the words of a comment on any line" (
  lines: Few<SampleLine>,
  budget: SmallBudget,
) with scenarios {
  with_server(() => {
    code = (samples.program(lines) + "\n" + samples.total).split('\n').list()
    _ = open("ann", "a", List.filled_by(code.size, at => "{code[at]}# note {at} here").join("\n"))
    replies =
      send_all("ann", [request(2, "outline").put("doc", "a").put("budget", budget).finish()])
    answers = replies[..replies.size - 1].flat_map(entry => hear_to_the_end(entry, budget))
    heard = answers.flat_map(answer => answer.words()).join(" ")
    for at in 0..code.size { expect heard.contains("note {at} here") }
  })
}

test "assigning to a call or a sum is a mistake, which go stops at" with scenarios {
  with_server(() => {
    lines = [
      "x = 1", "xs(0) = 2", "x + 1 = y", "f(x)[0] = 2", "xs[f(i)][0] = 2", "1 = 2", "xs(0) =",
    ]
    _ = open("ann", "a", lines.join("\n"))
    expect [1, 2, 3, 4, 6].map(line => say_of(ask("go", line, to: "next_mistake"))) == [
      "xs of 0 close becomes 2, mistake: bad assignment",
      "x plus 1 becomes y, mistake: bad assignment",
      "f of x close at 0 close becomes 2, mistake: bad assignment",
      "1 becomes 2, mistake: missing name",
      "xs of 0 close becomes, mistake: missing value",
    ]
    expect say_of(ask("expand", 5)) == "xs at f of i close close at 0 close becomes 2"
  })
}

test "an outline pauses until more is asked for, and keeps to the text that it began with"
    with scenarios {
  with_server(() => {
    _ = open("ann", "a", numbers(4))
    expect gists("ann", [`{"id":2,"op":"outline","doc":"a","count":2}`])
      == ["2 0", "2 1", "2 paused"]
    expect send("ann", replace_lines(1, 1, 4, "")) == `{"id":1,"version":2,"lines":1}`

    replies = send_all("ann", [`{"id":3,"op":"more","outline":2,"count":2}`])
    expect replies.map(reply => gist(reply)) == ["3 done", "2 2", "2 3", "2 done"]
    expect error_of(ask("expand", handle: first_handle(replies[1], "parts"))) == "gone"
    expect say_of(ask("expand", handle: first_handle(replies[2], "parts"))) == "3"
    expect gists("ann", [`{"id":4,"op":"more","outline":2}`]) == ["4 no_such_outline"]
  })
}

test "the budget is 20 words and the count 50 entries, unless they're given" with scenarios {
  with_server(() => {
    _ = open("ann", "a", "#{" a".repeat(20)}\n{numbers(50)}")
    cut = "comment{" a".repeat(17)}, and more"
    expect say_of(send("ann", `{"id":2,"op":"expand","doc":"a","line":1}`)) == cut

    heard = gists("ann", [`{"id":3,"op":"outline","doc":"a"}`])
    expect heard[0] == "3 {cut}"
    expect heard[49..] == ["3 48", "3 paused"]
  })
}

test "a question jumps ahead of outlines, which take turns" with scenarios {
  with_server(() => {
    _ = open("ann", "a", numbers(2))
    outlines = [`{"id":2,"op":"outline","doc":"a"}`, `{"id":3,"op":"outline","doc":"a"}`]
    expect gists("ann", [outlines[0], outlines[1], where_request])
      == ["9 outside any function", "2 0", "3 0", "2 1", "3 1", "2 done", "3 done"]
  })
}

test "a question waits for at most one batch of the largest outline" with scenarios {
  with_server(() => {
    function = "fn fN(items)\n  for item in items\n    if item > 100\n      print(item)\n"
      + "    else\n      print(0)\n    end\n  end"
    largest = List.filled_by(25_000, n => function.replace("N", "{n}")).join("\n")
    expect open("ann", "a", largest) == `{"id":1,"version":1,"lines":200000}`

    outline = `{"id":2,"op":"outline","doc":"a","count":1000000}`
    _ = write_bytes_until("ann", "{outline}\n", 0s, _ => true)
    wait(1ms)

    // While the server is frozen, the question arrives and the editor takes what was already sent.
    main_host().pause(10s)
    cancel = `{"id":3,"op":"cancel","outline":2}`
    expect not send_all("ann", [where_request, cancel]).is_empty()

    later = write_bytes("ann", "", 20s).bytes().utf8_lossy()
    (entries, _) = later.cut_text(`{"id":9,`)
    expect entries.size <= 4096 + 200  // The entry that fills a batch is its last.
    expect later[entries.size..].lines().map(reply => gist(reply))
      == ["9 in unfinished f0", "3 done"]
  })
}

test "outlines list each part once and in order, whatever is asked meanwhile" (
  lines: Few<SampleLine>,
  batches: Few<Few<outline_model.Action>>,
) with scenarios {
  with_server(() => {
    var model = outline_model.Model(samples.program(lines) + "\n" + samples.total)
    model.check([:outline(10, none, 2, 5)])
    for batch in batches { model.check(batch) }
    model.finish()
  })
}

test "half a request doesn't stop an outline" with scenarios {
  with_server(() => {
    _ = open("ann", "a", numbers(1))
    reply = write_bytes("ann", `{"id":2,"op":"outline","doc":"a"}` + "\n" + where_request[..9], 1s)
    expect reply.bytes().utf8_lossy().lines().map(line => gist(line)) == ["2 0", "2 done"]
    expect gists("ann", [where_request[9..]]) == ["9 outside any function"]
  })
}

test "outlines are limited, and can be canceled" with scenarios {
  with_server(() => {
    _ = open("ann", "a", numbers(2))
    start = `{"id":ID,"op":"outline","doc":"a","count":1}`
    for id in 0..8 {
      expect gists("ann", [start.replace("ID", "{id}")]) == ["{id} 0", "{id} paused"]
    }

    expect gists("ann", [start.replace("ID", "7")]) == ["7 id_in_use"]
    expect gists("ann", [start.replace("ID", "8")]) == ["8 too_many_open"]

    cancel = `{"id":10,"op":"cancel","outline":0}`
    expect gists("ann", [`{"id":9,"op":"more","outline":0}`, cancel, cancel])
      == ["9 done", "10 done", "10 no_such_outline"]
    expect gists("ann", [start.replace("ID", "8")]) == ["8 0", "8 paused"]
  })
}

test "editors that act at once each hear only their own code" with scenarios {
  with_server(() => {
    for n in 0..3 { _ = open("editor-{n}", "a", "fn f{n}()\nend") }
    requests: List<Text> = [`{"id":2,"op":"outline","doc":"a"}`, where_request]
    heard = simulate(only: [], () => tasks.map_index(3, n => gists("editor-{n}", requests)))
    for n, replies in heard {
      expect replies == ["9 in f{n}", "2 function f{n} of nothing, empty", "2 done"]
    }
  })
}

test "a quiet editor stays connected, and doesn't hold up a shutdown" with scenarios {
  with_server(() => {
    _ = open("ann", "a", "")
    wait(10m)
    expect not write_bytes("ann", "", 1s).is_closed()

    since = checkpoint()
    send_sigterm()
    expect since.exit_codes() == [0]
    expect checkpoint().at - since.at < 1000
  })
}

test "a name is followed to its definition" with scenarios {
  with_server(() => {
    _ = open("ann", "a", samples.shop)
    for column in [16, 21] {
      expect placed(ask("definition", 5, column: column))
        == "function price of item, 1 part [14:4] []"
    }

    expect placed(ask("definition", 5, column: 22)) == "for item in items, 3 parts [4:7] []"
    expect placed(ask("definition", 15, name: "item"))
      == "parameter of function price of item, 1 part [14:10] []"
    expect placed(ask("definition", 1, name: "total"))
      == "function total of items, 3 parts [2:4] []"
    expect placed(ask("definition", 7, column: 17)) == "let sum be 0 [3:7] []"
    for reply in [ask("definition", 7, column: 11), ask("definition", 7, name: "sum")] {
      expect placed(reply) == "let sum be sum plus 1 [7:11] []"
    }

    handle = first_handle(ask("expand", 15), "parts")
    expect placed(ask("definition", handle: handle, column: 17)) == "let tax be 2 [1:5] []"
    expect not ask("expand", handle: handle).contains("column")
  })
}

test "a name with no defining line is built-in or undefined" with scenarios {
  with_server(() => {
    _ = open("ann", "a", samples.shop)
    expect placed(ask("definition", 12, name: "cost", budget: 3)) == "cost is undefined [] []"
    expect placed(ask("definition", 12, name: "print", budget: 3)) == "print is built-in [] []"
    expect say_of(ask("definition", 12, name: "Sum")) == "Sum is undefined"

    _ = open_with_builtins(samples.shop, `["summ","tax"]`)
    _ = send("ann", replace_lines(1, 18, 18, "\n"))
    expect ["summ", "print", "tax"].map(name => say_of(ask("definition", 12, name: name)))
      == ["summ is built-in", "print is undefined", "let tax be 2"]
  })
}

test "there may be 1,000 builtins, each a name of up to 100 characters" with scenarios {
  with_server(() => {
    most = List.filled(1000, "é".repeat(100))
    for builtins in ["[]", json.encode(most)] {
      expect open_with_builtins("", builtins) == `{"id":1,"version":1,"lines":1}`
    }

    too_many = json.encode(most + ["a"])
    too_long = json.encode(["a".repeat(101)])
    for builtins in [`["a b"]`, `["end"]`, `[""]`, `[1]`, `"a"`, "null", too_many, too_long] {
      expect error_of(open_with_builtins("", builtins)) == "bad_request"
    }
  })
}

test "a question about a name needs either a column that's at one, or a name" with scenarios {
  with_server(() => {
    op = each("definition", "uses")
    _ = open("ann", "a", samples.shop)
    for (line, column) in [(10, 24), (18, 9), (3, 3), (1, 12)] {
      expect error_of(ask(op, line, column: column)) == "nothing_there"
    }

    for column in [13, 0, Int.min_value(), Int.max_value()] {
      expect error_of(ask(op, 1, column: column)) == "out_of_range"
    }

    for name in ["a b", "end", ""] { expect error_of(ask(op, 1, name: name)) == "bad_request" }
    expect error_of(ask(op, 1, column: 5, name: "tax")) == "bad_request"
    expect error_of(ask(op, 1)) == "bad_request"
  })
}

test "the rest of a definition carries on, and starts again after an edit" with scenarios {
  with_server(() => {
    _ = open("ann", "a", "fn f(a, a)\nend")
    reply = ask("definition", 1, name: "a", budget: 5)
    expect placed(reply) == "parameter of function, and more [] [1:6]"
    expect placed(ask("expand", handle: rest_of(reply))) == "f of a comma a, empty [1:6] []"

    _ = send("ann", change("a", 1, (1, 4), (1, 5), "go"))
    expect placed(ask("expand", handle: rest_of(reply)))
      == "parameter of function go of a comma a, empty [1:7] []"
    _ = send("ann", change("a", 2, (1, 7), (1, 11), "b"))
    expect placed(ask("expand", handle: rest_of(reply))) == "function go of b, empty [1:none] []"
  })
}

test "a name's uses are listed, but not those of another that's spelled the same" with scenarios {
  with_server(() => {
    _ = open("ann", "a", samples.shop)
    expect placed(ask("uses", 3, name: "sum", budget: 21))
      == "let sum be 0, used on 2 lines; let sum be sum plus 1; "
        + "sum becomes sum plus cost comment sum [3:7 7:17 10:5] []"
    expect say_of(ask("uses", 8, name: "sum"))
      == "let sum be sum plus 1, used on 1 line; print of sum"
    expect say_of(ask("uses", 5, name: "total")) == "function total of items, 3 parts, unused"
    expect say_of(ask("uses", 18, name: "n"))
      == "let n be price of 1, used on 1 line; print of quote price unquote comma n"
    expect placed(ask("uses", 15, name: "n")) == "n is undefined [] []"
    expect placed(ask("uses", 8, name: "print")) == "print is built-in [] []"
  })
}

test "a use in another function says where it is" with scenarios {
  with_server(() => {
    _ = open("ann", "a", samples.shop)
    expect say_of(ask("uses", 5, name: "price", budget: 30))
      == "function price of item, 1 part, used on 2 lines; in total, let cost be price of item; "
        + "outside any function, let n be price of 1"
    expect say_of(ask("uses", 5, name: "tax", budget: 30))
      == "let tax be 2, used on 1 line; in price, return item times tax"

    _ = open("ann", "a", "fn f()\nf\nend\nfn f()\nf\nend\nfn\nf\nf")
    expect say_of(ask("uses", 1, name: "f")) == "function f of nothing, 1 part, unused"
    expect say_of(ask("uses", 2, name: "f", budget: 30))
      == "function f of nothing, 1 part, used on 4 lines; in f, f; f; "
        + "in an unfinished unnamed function, f; in an unfinished unnamed function, f"
  })
}

test "the rest of a name's uses carries on with the present ones" with scenarios {
  with_server(() => {
    _ = open("ann", "a", samples.shop)
    reply = ask("uses", 3, name: "sum")
    expect placed(reply)
      == "let sum be 0, used on 2 lines; let sum be sum plus 1; and more [3:7 7:17] [10:5]"
    rest = rest_of(reply)
    expect placed(ask("expand", handle: rest)) == "sum becomes sum plus cost comment sum [10:5] []"

    _ = send("ann", change("a", 1, (12, 10), (12, 14), "sum"))
    expect say_of(ask("expand", handle: rest))
      == "sum becomes sum plus cost comment sum; return sum plus cost"
    _ = send("ann", change("a", 2, (3, 7), (3, 10), "acc"))
    expect error_of(ask("expand", handle: rest)) == "nothing_there"
    _ = send("ann", replace_lines(3, 3, 4, ""))
    expect error_of(ask("expand", handle: rest)) == "gone"
  })
}

test "the rest of a name's uses needs its own line, but not a use on it" with scenarios {
  with_server(() => {
    _ = open("ann", "a", "fn f(x)\n1 + x\n2 + x\nend")
    rest = rest_of(ask("uses", 1, name: "x", budget: 14))

    // The definition moves down and along.
    _ = send("ann", replace_lines(1, 1, 1, "let x = 0\n"))
    _ = send("ann", change("a", 2, (2, 6), (2, 6), "y, "))
    expect placed(ask("expand", handle: rest)) == "1 plus x; 2 plus x [3:5 4:5] []"
    _ = send("ann", change("a", 3, (3, 5), (3, 6), "y"))
    expect placed(ask("expand", handle: rest)) == "2 plus x [4:5] []"
    _ = send("ann", change("a", 4, (4, 5), (4, 6), "y"))
    expect error_of(ask("expand", handle: rest)) == "nothing_there"
    _ = send("ann", replace_lines(5, 3, 4, ""))
    expect error_of(ask("expand", handle: rest)) == "gone"
  })
}

test "the rest of a parameter's uses never becomes that of its function" with scenarios {
  with_server(() => {
    _ = open("ann", "a", "fn f(f)\nf(1)\nend")
    rest = rest_of(ask("uses", 2, name: "f", budget: each(3, 14)))
    expect say_of(ask("expand", handle: rest)).ends_with("f of 1")
    _ = send("ann", change("a", 1, (1, 6), (1, 7), ""))
    expect error_of(ask("expand", handle: rest)) == "nothing_there"
  })
}

test "names are followed through broken code" with scenarios {
  with_server(() => {
    broken = "fn price(a\n  let k = a +\n  for x in\n    price(x, k\n"
    _ = open("ann", "a", broken + "fn price(b)\n  return price(k) + a\nend")
    expect hear(ask("uses", 4, name: "x"), 20).lines() == [3, 4]
    expect hear(ask("uses", 2, name: "a"), 20).lines() == [1, 2]
    for line in [4, 6] {
      expect hear(ask("definition", line, name: "price"), 20).lines() == [5]
    }

    for name in ["k", "a"] {
      expect say_of(ask("definition", 6, name: name)) == "{name} is undefined"
    }

    expect say_of(ask("uses", 1, column: 4)).ends_with(", unused")
  })
}

test "uses and its rests list what the plain model does" (
  lines: Few<name_model.NamedLine>,
  budget: SmallBudget,
) with scenarios {
  with_server(() => {
    text = "let a = b\n{name_model.program(lines)}\nfn b ( c )\na + b + c"
    _ = open("ann", "a", text)
    document = samples.document_of(text)
    spots = name_model.spots_in(document)
    for spot in spots.filter(one => one.opening != "") {
      reply = ask("uses", spot.line + 1, column: spot.column, budget: budget)
      parts = hear_to_the_end(reply, budget).flat_map(answer => answer.parts)
      expect parts.map(part => (part.line, part.column))
        == ([spot] + name_model.uses_of(document, spots, spot)).map(
          one => (one.line + 1, some(one.column))
        )
    }
  })
}

test "a move reaches the nearest undefined name, which isn't a mistake" with scenarios {
  with_server(() => {
    _ = open("ann", "a", samples.shop)
    expect placed(ask("go", 1, to: "next_undefined"))
      == "summ is undefined, return summ plus cost [12:10] []"
    for (to, line) in [("next_undefined", 12), ("previous_undefined", 12), ("next_mistake", 1)] {
      expect error_of(ask("go", line, to: to)) == "nothing_there"
    }

    _ = open_with_builtins(samples.shop, `["summ"]`)
    expect say_of(ask("go", 1, to: "next_undefined")) == "print is undefined, print of sum"
    expect placed(ask("go", 18, to: "previous_undefined"))
      == "cost is undefined, return summ plus cost [12:17] []"
    expect error_of(ask("go", 18, to: "next_undefined")) == "nothing_there"
  })
}

test "the rest of an undefined name's line starts again after an edit" with scenarios {
  with_server(() => {
    _ = open("ann", "a", "\nx + y")
    reply = ask("go", 1, to: "next_undefined", budget: 5)
    expect placed(reply) == "x is undefined, and more [] [2:1]"
    expect placed(ask("expand", handle: rest_of(reply))) == "x plus y [2:1] []"

    _ = send("ann", replace_lines(1, 1, 1, "let x = 1\n"))
    expect placed(ask("expand", handle: rest_of(reply))) == "y is undefined, x plus y [3:5] []"
    _ = send("ann", replace_lines(2, 1, 1, "let y = 1\n"))
    expect placed(ask("expand", handle: rest_of(reply))) == "x plus y [4:none] []"
  })
}

test "questions about names jump ahead of an outline" with scenarios {
  with_server(() => {
    _ = open("ann", "a", "let x = 1\ny")
    requests: List<Text> = [
      `{"id":2,"op":"outline","doc":"a"}`,
      `{"id":3,"op":"definition","doc":"a","line":2,"name":"x"}`,
      `{"id":4,"op":"uses","doc":"a","line":2,"name":"x"}`,
      `{"id":5,"op":"go","doc":"a","line":1,"to":"next_undefined"}`,
    ]
    expect gists("ann", requests) == [
      "3 let x be 1",
      "4 let x be 1, unused",
      "5 y is undefined, y",
      "2 let x be 1",
      "2 y",
      "2 done",
    ]
  })
}

const traced_parts: List<Int> = [1, 2, 3, 4, 5, 7, 10, 11]

// Returns the lines of `traced` that have these numbers, each with `indent` and a line feed.
fn traced_lines(line_numbers: [Int], indent: Str = "") -> Text {
  line_numbers.map(number => "{indent}{traced.lines()[number - 1]}\n").join("")
}

test "handles are kept when their lines are indented" with scenarios {
  with_server(() => {
    indented = traced_lines([3, 4, 5, 6], "  ")
    for request in [
      replace_lines(1, 3, 7, indented),
      change("a", 1, (3, 3), (6, 3), indented[2..].trim_suffix("end\n")),
      replace_lines(1, 4, 5, traced_lines([4])),
    ] {
      handles = open_with_handles(traced, traced_parts)
      expect send("ann", request) == `{"id":1,"version":2,"lines":12}`
      expect destinations(handles) == "1 2 3 4 5 7 10 11"
      expect say_of(ask("expand", handle: handles[3])) == "sum becomes sum plus item"
    }
  })
}

test "handles are kept when the whole text is formatted" with scenarios {
  with_server(() => {
    handles = open_with_handles(traced, traced_parts)
    rewrite(1, traced, samples.formatted())
    expect destinations(handles) == "2 3 4 5 6 8 10 11"
  })
}

test "handles are kept when their lines are put inside a new block" with scenarios {
  with_server(() => {
    handles = open_with_handles(traced, traced_parts)
    _ = send(
      "ann",
      replace_lines(1, 4, 6, "    if item > 0\n{traced_lines([4, 5], "  ")}    end\n"),
    )
    expect destinations(handles) == "1 2 3 5 6 9 12 13"
    expect say_of(ask("where", handle: handles[3])) == "branch of the loop in total"
  })
}

test "handles follow lines and functions that are moved" with scenarios {
  with_server(() => {
    var handles = open_with_handles(traced, traced_parts)
    _ = send("ann", replace_lines(1, 4, 6, traced_lines([5, 4])))
    expect destinations(handles) == "1 2 3 5 4 7 10 11"

    handles = open_with_handles(traced, traced_parts)
    rewrite(1, traced, traced_lines([10, 11, 12, 9, 1, 2, 3, 4, 5, 6, 7, 8]))
    expect destinations(handles) == "5 6 7 8 9 11 1 2"
  })
}

test "a line with other inner spaces, or without its comment, is another line" with scenarios {
  with_server(() => {
    handles = open_with_handles(traced, traced_parts)
    rewrite(1, traced, samples.respelled())
    expect destinations(handles) == "1 gone 3 4 gone 7 10 11"
  })
}

test "a rest is kept if the lines that it depends on are written again" with scenarios {
  with_server(() => {
    _ = open("ann", "a", traced)
    reply = ask("uses", 2, name: "sum", budget: 12)
    expect say_of(reply) == "let sum be 0, used on 2 lines; and more"
    rewrite(1, traced, samples.formatted())
    expect placed(ask("expand", handle: rest_of(reply)))
      == "sum becomes sum plus item; return sum [5:3 8:9] []"

    _ = open("ann", "a", traced)
    rest = rest_of(ask("uses", 2, name: "sum", budget: 12))
    rewrite(1, traced, samples.respelled())
    expect error_of(ask("expand", handle: rest)) == "gone"
  })
}

test "a line that's put back by a later edit, or by an open, has a new handle" with scenarios {
  with_server(() => {
    handles = open_with_handles(traced, traced_parts)
    _ = send("ann", replace_lines(1, 4, 5, ""))
    _ = send("ann", replace_lines(2, 4, 4, traced_lines([4])))
    expect destinations(handles) == "1 2 3 gone 5 7 10 11"
    _ = open("ann", "a", traced)
    expect destinations(handles) == "gone gone gone gone gone gone gone gone"
  })
}

test "a handle doesn't pass to a line that's spelled the same in another function" with scenarios {
  with_server(() => {
    before = "fn a(x)|if x|f()|else|g()|end|end|fn b(x)|if x > 1|h()|end|end"
    handles = open_with_handles(before, [1, 2, 3, 4, 5, 8, 9, 10])
    rewrite(1, before, "fn a(x)|if x|f()|end|end|fn b(x)|if x > 1|h()|else|k()|end|end")
    expect destinations(handles) == "1 2 3 gone gone 6 7 8"
  })
}

test "a handle doesn't pass to a line that formatting has made its twin" with scenarios {
  with_server(() => {
    before = "fn f(a)|let n=0|print(a+1)|n=n+1|print(a + 1)|return n*2|end"
    handles = open_with_handles(before, [1, 2, 3, 4, 5, 6])
    rewrite(1, before, "fn f(a)|let n = 0|print(a + 1)|n = n + 1|print(a + 1)|return n * 2|end")
    expect destinations(handles) == "1 gone gone gone gone gone"
  })
}

test "identical lines are followed only behind lines that are kept" with scenarios {
  with_server(() => {
    before = "fn a(x)|if x < 0|return 0|end|if x > 9|return 0|end|end"
    var handles = open_with_handles(before, [3, 6])
    rewrite(1, before, "fn a(x)|if x > 9|return 0|end|if x < 0|return 0|end|end")
    expect destinations(handles) == "6 3"

    handles = open_with_handles(before, [3, 6])
    rewrite(1, before, "fn a(x)|if x>9|return 0|end|if x<0|return 0|end|end")
    expect destinations(handles) == "gone gone"
  })
}

const four_calls = "fn a(v)|one(v)|two(v)|three(v)|four(v)|end"

// Opens `four_calls`, and returns a `rest` that stops before `two(v)`.
fn rest_of_four_calls() -> Text {
  _ = open("ann", "a", four_calls.replace("|", "\n"))
  reply = ask("expand", 1, budget: 11)
  expect say_of(reply) == "function a of v, 4 parts; one of v; and more"
  rest_of(reply)
}

test "the rest of an expand carries on in that part, when its line is put in a block"
    with scenarios {
  with_server(() => {
    rest = rest_of_four_calls()
    if each(true, false) {
      rewrite(1, four_calls, "fn a(v)|one(v)|if v|two(v)|end|three(v)|four(v)|end")
    } else {
      _ = send_all("ann", [replace_lines(1, 3, 3, "if v\n"), replace_lines(2, 5, 5, "end\n")])
    }

    expect say_of(ask("expand", handle: rest)) == "if v, 1 part; three of v; four of v"
  })
}

test "the rest of an expand needs that part, and its own line inside it" with scenarios {
  with_server(() => {
    (line, next_line, text, error) = each(
      (1, 2, "fn b(v)\n", "gone"),
      (3, 4, "", "gone"),
      (3, 3, "end\n", "nothing_there"),
      (3, 3, "fn b()\n", "nothing_there"),
    )

    rest = rest_of_four_calls()
    _ = send("ann", replace_lines(1, line, next_line, text))
    expect error_of(ask("expand", handle: rest)) == error
  })
}

test "a rest passes over new lines above it, and its own rest stays in the same part"
    with scenarios {
  with_server(() => {
    rest = rest_of_four_calls()
    rewrite(1, four_calls, "fn a(v)|one(v)|new()|while v|if v|two(v)|end|end|three(v)|four(v)|end")
    reply = ask("expand", handle: rest, budget: 4)
    expect say_of(reply) == "while v, and more"
    expect say_of(ask("expand", handle: rest_of(reply))) == "1 part; three of v; four of v"
  })
}

test "every kind of rest is gone once parts change their order, but later ones aren't"
    with scenarios {
  with_server(() => {
    _ = open("ann", "a", "fn a(v)\nwhile x\nend\np\nq\nr")
    asked = each(
      `"op":"where","line":2`,
      `"op":"expand","line":1`,
      `"op":"go","line":1,"to":"next_undefined"`,
      `"op":"definition","line":1,"name":"v"`,
      `"op":"outline","count":1`,
    )
    rest = rest_of(send_all("ann", [`{"id":2,"doc":"a","budget":3,` + asked + "}"])[0])
    _ = send("ann", change("a", 1, (5, 1), (6, 2), "r\nq"))
    for op in ["expand", "where"] { expect error_of(ask(op, handle: rest)) == "gone" }

    later = rest_of(ask("expand", 1, budget: 3))
    expect say_of(ask("expand", handle: later)).starts_with("a of v")
  })
}

test "moving a bare end loses no rest, unless it has been a part" with scenarios {
  with_server(() => {
    (comment, expected) = each(("", "one of v; if v, 2 parts"), (" # why", "gone"))
    _ = open("ann", "a", "fn a(v)\none(v)\nif v\nx\nend{comment}\ny\nend")
    rest = rest_of(ask("expand", 1, budget: 8))
    _ = send("ann", change("a", 1, (5, 4), (5, 4 + comment.size), ""))
    _ = send("ann", replace_lines(2, 5, 7, "y\nend\n"))
    expect gist(ask("expand", handle: rest)) == "2 {expected}"
  })
}

test "a rest is gone for good once parts change their order" with scenarios {
  with_server(() => {
    rest = rest_of_four_calls()
    moved = "fn a(v)|one(v)|three(v)|four(v)|two(v)|end"
    rewrite(1, four_calls, moved)
    expect error_of(ask("expand", handle: rest)) == "gone"
    rewrite(2, moved, four_calls)
    expect error_of(ask("expand", handle: rest)) == "gone"
  })
}

test "the rest of a name's uses is gone once a function moves, but not once it's indented"
    with scenarios {
  with_server(() => {
    (a, b, c) = ("fn a()|return tax|end", "fn b()|return tax|end", "fn c()|return tax|end")
    before = "let tax = 2|{a}|{b}|{c}"
    handles = open_with_handles(before, [9])
    reply = ask("uses", 1, name: "tax", budget: 14)
    expect say_of(reply) == "let tax be 2, used on 3 lines; in a, return tax; and more"
    if each(true, false) {
      rewrite(1, before, "let tax = 2|{c}|{a}|{b}")
      expect error_of(ask("expand", handle: rest_of(reply))) == "gone"
      expect destinations(handles) == "3"
    } else {
      rewrite(1, before, before.replace("return", "  return"))
      expect say_of(ask("expand", handle: rest_of(reply))) == "in b, return tax; in c, return tax"
    }
  })
}

type CuttingBudget = Int where 7 <= it <= 20

test "after any edits, a rest is gone or skips nothing" (
  codes: Few<rest_model.Code>,
  question: rest_model.Question,
  line: u8,
  budget: CuttingBudget,
  edits: Few<rest_model.Edit>,
) with scenarios {
  with_server(() => {
    var model = rest_model.Model.ask(codes, question, line, budget) else return
    for action in edits { model.check(action) }
  })
}

// Opens 1,000 functions, whose outline is far more than a socket holds.
fn open_many_functions(editor: Str) {
  text = List.filled_by(1000, n => "fn f{n}(x)\n  let y = x + {n}\n  return y\nend").join("\n")
  expect open(editor, "a", text) == `{"id":1,"version":1,"lines":4000}`
}

const long_outline = `{"id":2,"op":"outline","doc":"a","count":6000}`

test "an editor may take minutes over a long outline" with scenarios {
  with_server(() => {
    open_many_functions("ann")
    first = send_and_pause("ann", long_outline)
    wait(140s)

    later = write_bytes("ann", `{"id":3,"op":"where","doc":"a","line":2}` + "\n", 10s)
    expect not later.is_closed()
    heard = (first + later.bytes().utf8_lossy()).lines().map(reply => gist(reply))
    expect heard.has("3 in f0")
    expect (heard.size, heard[3001]) == (3002, "2 done")
  })
}

test "an editor that isn't reading holds up neither another one nor a shutdown" with scenarios {
  with_server(() => {
    open_many_functions("ann")
    _ = send_and_pause("ann", long_outline)
    wait(30s)
    expect open("bob", "a", "") == `{"id":1,"version":1,"lines":1}`

    since = checkpoint()
    send_sigterm()
    expect since.exit_codes() == [0]
    expect checkpoint().at - since.at < 1000
  })
}

// What an editor asks for, and how long it then leaves the replies unread.
data Unhurried { asks: Asked, minutes: u16 }
type Asked = outline | long_answer | short_answer | nothing

fn Asked.request(self, id: Int) -> Text {
  match self {
    :outline => request(id, "outline").put("doc", "a").put("count", 1000).finish() + "\n"
    :long_answer | :short_answer => {
      budget = if self is :long_answer { 10_000 } else { 3 }
      request(id, "expand").put("doc", "a").put("line", 1).put("budget", budget).finish() + "\n"
    }
    :nothing => ""
  }
}

test "however long an editor leaves any replies unread, it loses none" (steps: Few<Unhurried>)
    with scenarios {
  with_server(() => {
    _ = open("ann", "a", "fn a()\n{numbers(799)}\nend")
    var received = List<u8>()
    for id, step in steps {
      received.extend(write_bytes_until("ann", step.asks.request(id), 0s, _ => true).bytes())
      wait(1m * step.minutes)
    }

    received.extend(write_bytes("ann", "", 10s).bytes())
    replies = received.utf8_lossy().lines().map(line => "{line}")
    for id, step in steps {
      expect replies.count(reply => reply.starts_with(`{"id":` + "{id},")) == match step.asks {
        :outline => 801
        :long_answer | :short_answer => 1
        :nothing => 0
      }
    }

    expect say_of(send("ann", where_request)) == "in a"
  })
}

test "a half-written line after a correct function doesn't make it sound broken" with scenarios {
  with_server(() => {
    text = "fn total(items)\n  for item in items\n    let n = item\nprint(n)\n  end\nend\nif ready"
    _ = open("ann", "a", text)
    expect say_of(ask("where", 4)) == "loop in total"
    expect say_of(ask("definition", 4, name: "n")) == "let n be item"

    mistake = hear(ask("go", 1, to: "next_mistake"), 20)
    expect (mistake.say, mistake.lines()) == ("if ready, empty, missing its end", [7])
  })
}
