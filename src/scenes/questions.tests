// `where`, `expand` and `go`, and what their answers say and leave out.
import server/scenarios
import /src/editor { ask, error_of, first_handle, gists, hear, open, rest_of, say_of, send }
import /src/main { with_server }
import /src/samples { numbers }

test "where am I?" with scenarios {
  with_server(() => {
    _ = open("ann", "a", samples.total)
    expect say_of(send("ann", `{"id":2,"op":"where","doc":"a","line":7}`))
      == "second branch of the loop in total"
    expect say_of(send("ann", `{"id":3,"op":"where","doc":"a","line":7,"budget":4}`))
      == "second branch, and more"

    expect error_of(send("ann", `{"id":4,"op":"where","doc":"a","line":7,"budget":2}`))
      == "bad_request"
    expect error_of(send("ann", `{"id":5,"op":"where","doc":"a","line":0}`)) == "out_of_range"
    expect error_of(send("ann", `{"id":6,"op":"where","doc":"a","line":16}`)) == "out_of_range"
    expect error_of(send("bob", `{"id":7,"op":"where","doc":"a","line":1}`)) == "not_open"
  })
}

test "the part at the cursor is expanded" with scenarios {
  with_server(() => {
    _ = open("ann", "a", samples.total)
    expect say_of(send("ann", `{"id":2,"op":"expand","doc":"a","line":9}`))
      == "for item in items, 2 parts; if item greater than 100, 1 part; else, 1 part"
    expect error_of(send("ann", `{"id":3,"op":"expand","doc":"a","line":12}`)) == "nothing_there"
  })
}

test "a move reads the part that it reaches" with scenarios {
  with_server(() => {
    _ = open("ann", "a", "fn broken(\n  if \"\n" + samples.total)
    reply = send("ann", `{"id":2,"op":"go","to":"next_function","doc":"a","line":2}`)
    expect say_of(reply) == "function total of items, 3 parts"

    from_total = `{"id":3,"op":"go","handle":"` + first_handle(reply, "parts")
    expect say_of(send("ann", from_total + `","to":"previous_mistake","budget":5}`))
      == "if quote, empty, and more"
    expect error_of(send("ann", from_total + `","to":"parent"}`)) == "nothing_there"
    expect error_of(send("ann", from_total + `","to":"sideways"}`)) == "bad_request"
    expect error_of(send("ann", `{"id":4,"op":"go","to":"next"}`)) == "bad_request"
  })
}

test "each part is given its kind" with scenarios {
  with_server(() => {
    _ = open("ann", "a", "fn a()\n# b\nc\nif d\nelse if e\nelse\nend\nwhile f\nend\n  end\nend")
    heard = hear(send("ann", `{"id":2,"op":"expand","doc":"a","line":1,"budget":99}`), 99)
    expect heard.parts.map(part => part.kind).join(" ")
      == "function comment statement branch branch branch loop end"
  })
}

test "the budget is 20 words and the count 50 entries, unless they're given" with scenarios {
  with_server(() => {
    _ = open("ann", "a", "#{" a".repeat(20)}\n{numbers(50)}")
    cut = "comment{" a".repeat(17)}, and more"
    expect say_of(send("ann", `{"id":2,"op":"expand","doc":"a","line":1}`)) == cut

    heard = gists("ann", [`{"id":3,"op":"outline","doc":"a"}`])
    expect heard[0] == "3 {cut}"
    expect heard[49..] == ["3 48", "3 paused"]
  })
}

test "handles lead to what was left out" with scenarios {
  with_server(() => {
    _ = open("ann", "a", samples.total)
    _ = open("ann", "b", "fn other()")
    reply = send("ann", `{"id":2,"op":"where","doc":"a","line":7,"budget":4}`)
    expect say_of(ask("expand", handle: rest_of(reply))) == "in the loop in total"
    expect say_of(ask("expand", handle: first_handle(reply, "left_out")))
      .starts_with("for item in items")
    expect say_of(ask("expand", handle: first_handle(reply, "parts")))
      == "else, 1 part; sum becomes sum plus item"
  })
}

test "the rest leads past the 100 parts that are listed" with scenarios {
  with_server(() => {
    _ = open("ann", "a", "fn a()\n{numbers(150)}\nend")
    first = hear(send("ann", `{"id":2,"op":"expand","doc":"a","line":1,"budget":8}`), 8)
    expect first.lines() == List.filled_by(101, at => at + 1)

    expect hear(ask("expand", handle: first.rest else "", budget: 150), 150).parts
        .map(part => part.line)
      == List.filled_by(150, at => at + 2)
  })
}

test "blocks outside any function are numbered across the whole document" with scenarios {
  with_server(() => {
    _ = open("ann", "a", "while a\nend\nfn f()\nwhile b\nend\nend\nwhile c\nend")
    expect [1, 4, 7].map(line => say_of(ask("where", line)))
      == ["first loop outside any function", "loop in f", "second loop outside any function"]
  })
}
