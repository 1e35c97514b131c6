// Requests that can't be understood.
import server/scenarios { write_bytes }
import /src/editor { error_of, gists, open, send }
import /src/main { with_server }

test "a bad request is explained, and the connection carries on" with scenarios {
  with_server(() => {
    expect error_of(send("ann", `{"id":1,"op":"sing"}`)) == "bad_request"
    expect send("ann", `{"id":2,"op":"open","doc":"a"}`)
      == `{"id":2,"error":"bad_request","message":"\"text\": is needed"}`
    expect open("ann", "a", "") == `{"id":1,"version":1,"lines":1}`
  })
}

test "a question needs exactly one target" with scenarios {
  with_server(() => {
    for target in [`"line":1`, `"doc":"a"`, `"handle":"1-1","line":1`, `"handle":"x"`] {
      expect error_of(send("ann", `{"id":1,"op":"where",` + target + "}")) == "bad_request"
    }
  })
}

test "a line with no id closes the connection" with scenarios {
  with_server(() => {
    reply = write_bytes("ann", each("hello\n", "[]\n", "\{\"id\":\"1\"}\n"), 1s)
    expect reply.bytes() == `{"error":"bad_request","message":"expected JSON with an id"}` + "\n"
    expect reply.is_closed()
  })
}

test "an unknown field may be repeated, but a repeated id closes the connection" with scenarios {
  with_server(() => {
    _ = open("ann", "a", "x")
    start = `{"id":9,"op":"where","doc":"a","line":1,`
    expect gists("ann", [start + `"z":1,"z":2}`]) == ["9 outside any function"]
    expect gists("ann", [start + `"line":1}`]) == ["9 bad_request"]

    reply = write_bytes("ann", start + `"id":9}` + "\n", 1s)
    expect reply.bytes() == `{"error":"bad_request","message":"expected JSON with an id"}` + "\n"
    expect reply.is_closed()
  })
}
