// What an outline lists, and how it gives way to questions.
import json
import server/scenarios { main_host, wait, write_bytes, write_bytes_until }
import /src/editor {
  ask, error_of, first_handle, gist, gists, open, replace_lines, rest_of, say_of, send, send_all,
  where_request,
}
import /src/main { with_server }
import /src/outline_model
import /src/samples { Few, SampleLine, numbers }

test "an outline lists every part with its level, within the budget" with scenarios {
  with_server(() => {
    _ = open("ann", "a", "fn a(\n while x\n  y\n\nfn b()\n z\nend\n")
    replies = send_all("ann", [`{"id":2,"op":"outline","doc":"a","budget":6}`])
    expect replies.map(reply => gist(reply)) == [
      "2 function a of, 1, and more",
      "2 while x, 1 part, and more",
      "2 y",
      "2 function b of nothing, 1 part",
      "2 z",
      "2 done",
    ]
    expect replies[..5].map(reply => json.parse(reply).at("level").int()) == [1, 2, 3, 1, 2]
    expect say_of(ask("expand", handle: rest_of(replies[1]))) == "missing its end"

    expect gists("ann", [`{"id":3,"op":"outline","doc":"a","levels":1,"budget":4}`])
      == ["3 function a, and more", "3 function b, and more", "3 done"]
  })
}

test "an outline pauses until more is asked for, and keeps to the text that it began with"
    with scenarios {
  with_server(() => {
    _ = open("ann", "a", numbers(4))
    expect gists("ann", [`{"id":2,"op":"outline","doc":"a","count":2}`])
      == ["2 0", "2 1", "2 paused"]
    expect send("ann", replace_lines(1, 1, 4, "")) == `{"id":1,"version":2,"lines":1}`

    replies = send_all("ann", [`{"id":3,"op":"more","outline":2,"count":2}`])
    expect replies.map(reply => gist(reply)) == ["3 done", "2 2", "2 3", "2 done"]
    expect error_of(ask("expand", handle: first_handle(replies[1], "parts"))) == "gone"
    expect say_of(ask("expand", handle: first_handle(replies[2], "parts"))) == "3"
    expect gists("ann", [`{"id":4,"op":"more","outline":2}`]) == ["4 no_such_outline"]
  })
}

test "outlines are limited, and can be canceled" with scenarios {
  with_server(() => {
    _ = open("ann", "a", numbers(2))
    start = `{"id":ID,"op":"outline","doc":"a","count":1}`
    for id in 0..8 {
      expect gists("ann", [start.replace("ID", "{id}")]) == ["{id} 0", "{id} paused"]
    }

    expect gists("ann", [start.replace("ID", "7")]) == ["7 id_in_use"]
    expect gists("ann", [start.replace("ID", "8")]) == ["8 too_many_open"]

    cancel = `{"id":10,"op":"cancel","outline":0}`
    expect gists("ann", [`{"id":9,"op":"more","outline":0}`, cancel, cancel])
      == ["9 done", "10 done", "10 no_such_outline"]
    expect gists("ann", [start.replace("ID", "8")]) == ["8 0", "8 paused"]
  })
}

test "outlines list each part once and in order, whatever is asked meanwhile" (
  lines: Few<SampleLine>,
  batches: Few<Few<outline_model.Action>>,
) with scenarios {
  with_server(() => {
    var model = outline_model.Model(samples.program(lines) + "\n" + samples.total)
    model.check([:outline(10, none, 2, 5)])
    for batch in batches { model.check(batch) }
    model.finish()
  })
}

test "a question jumps ahead of outlines, which take turns" with scenarios {
  with_server(() => {
    _ = open("ann", "a", numbers(2))
    outlines = [`{"id":2,"op":"outline","doc":"a"}`, `{"id":3,"op":"outline","doc":"a"}`]
    expect gists("ann", [outlines[0], outlines[1], where_request])
      == ["9 outside any function", "2 0", "3 0", "2 1", "3 1", "2 done", "3 done"]
  })
}

test "questions about names jump ahead of an outline" with scenarios {
  with_server(() => {
    _ = open("ann", "a", "let x = 1\ny")
    requests: List<Text> = [
      `{"id":2,"op":"outline","doc":"a"}`,
      `{"id":3,"op":"definition","doc":"a","line":2,"name":"x"}`,
      `{"id":4,"op":"uses","doc":"a","line":2,"name":"x"}`,
      `{"id":5,"op":"go","doc":"a","line":1,"to":"next_undefined"}`,
    ]
    expect gists("ann", requests) == [
      "3 let x be 1",
      "4 let x be 1, unused",
      "5 y is undefined, y",
      "2 let x be 1",
      "2 y",
      "2 done",
    ]
  })
}

test "a question waits for at most one batch of the largest outline" with scenarios {
  with_server(() => {
    function = "fn fN(items)\n  for item in items\n    if item > 100\n      print(item)\n"
      + "    else\n      print(0)\n    end\n  end"
    largest = List.filled_by(25_000, n => function.replace("N", "{n}")).join("\n")
    expect open("ann", "a", largest) == `{"id":1,"version":1,"lines":200000}`

    outline = `{"id":2,"op":"outline","doc":"a","count":1000000}`
    _ = write_bytes_until("ann", "{outline}\n", 0s, _ => true)
    wait(1ms)

    // While the server is frozen, the question arrives and the editor takes what was already sent.
    main_host().pause(10s)
    cancel = `{"id":3,"op":"cancel","outline":2}`
    expect not send_all("ann", [where_request, cancel]).is_empty()

    later = write_bytes("ann", "", 20s).bytes().utf8_lossy()
    (entries, _) = later.cut_text(`{"id":9,`)
    expect entries.size <= 4096 + 200  // The entry that fills a batch is its last.
    expect later[entries.size..].lines().map(reply => gist(reply))
      == ["9 in unfinished f0", "3 done"]
  })
}

test "half a request doesn't stop an outline" with scenarios {
  with_server(() => {
    _ = open("ann", "a", numbers(1))
    reply = write_bytes("ann", `{"id":2,"op":"outline","doc":"a"}` + "\n" + where_request[..9], 1s)
    expect reply.bytes().utf8_lossy().lines().map(line => gist(line)) == ["2 0", "2 done"]
    expect gists("ann", [where_request[9..]]) == ["9 outside any function"]
  })
}

test "an outline carries on after its document is closed, but its handles are gone" with scenarios {
  with_server(() => {
    _ = open("ann", "a", "one()\ntwo()")
    expect gists("ann", [`{"id":2,"op":"outline","doc":"a","count":1}`])
      == ["2 one of nothing", "2 paused"]
    expect gists("ann", [`{"id":3,"op":"close","doc":"a"}`]) == ["3 done"]

    replies = send_all("ann", [`{"id":4,"op":"more","outline":2}`])
    expect replies.map(reply => gist(reply)) == ["4 done", "2 two of nothing", "2 done"]
    expect error_of(ask("expand", handle: first_handle(replies[1], "parts"))) == "gone"
  })
}
