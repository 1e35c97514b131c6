// Which edits keep a part's handle, and which lose it.
import json
import server/scenarios
import /src/editor {
  ask, change, destinations, error_of, first_handle, open, open_with_handles, replace_lines,
  rewrite, say_of, send,
}
import /src/handle_model
import /src/main { with_server }
import /src/samples { Few, SampleLine, traced }

const traced_parts: List<Int> = [1, 2, 3, 4, 5, 7, 10, 11]

// Returns the lines of `traced` that have these numbers, each with `indent` and a line feed.
fn traced_lines(line_numbers: [Int], indent: Str = "") -> Text {
  line_numbers.map(number => "{indent}{traced.lines()[number - 1]}\n").join("")
}

test "a handle follows edits until its code is deleted" with scenarios {
  with_server(() => {
    _ = open("ann", "a", samples.total)
    handle = first_handle(send("ann", `{"id":2,"op":"where","doc":"a","line":7}`), "parts")
    expect send("ann", replace_lines(1, 1, 1, "fn broken(\nif \"\n"))
      == `{"id":1,"version":2,"lines":17}`
    expect say_of(send("ann", `{"id":2,"op":"where","handle":"` + handle + `"}`))
      == "second branch of the loop in total"
    expect json.parse(ask("expand", handle: handle)).at("parts").item(0).at("line").int() == 8

    _ = send("ann", replace_lines(2, 8, 10, ""))
    expect ask("expand", handle: handle) == `{"id":2,"error":"gone","message":"it is gone"}`
    _ = send("ann", replace_lines(3, 8, 8, "    else\n"))
    expect error_of(ask("expand", handle: handle)) == "gone"
  })
}

test "a handle is gone once its document is replaced, and means nothing to others" with scenarios {
  with_server(() => {
    for editor in ["ann", "bob"] { _ = open(editor, "a", samples.total) }
    handle = first_handle(send("ann", `{"id":2,"op":"where","doc":"a","line":7}`), "parts")
    expect error_of(ask("expand", handle: handle, editor: "bob")) == "gone"
    expect error_of(ask("expand", handle: "{handle}-contents-99-1")) == "gone"

    _ = open("ann", "a", samples.total)
    expect error_of(ask("expand", handle: handle)) == "gone"
  })
}

test "answers and handles agree with the editor's text through any edits" (
  lines: Few<SampleLine>,
  steps: Few<handle_model.Step>,
) with scenarios {
  with_server(() => {
    var model = handle_model.Model(samples.program(lines) + "\n" + samples.total)
    for step in steps { model.check(step) }
  })
}

test "handles are kept when their lines are indented" with scenarios {
  with_server(() => {
    indented = traced_lines([3, 4, 5, 6], "  ")
    for request in [
      replace_lines(1, 3, 7, indented),
      change("a", 1, (3, 3), (6, 3), indented[2..].trim_suffix("end\n")),
      replace_lines(1, 4, 5, traced_lines([4])),
    ] {
      handles = open_with_handles(traced, traced_parts)
      expect send("ann", request) == `{"id":1,"version":2,"lines":12}`
      expect destinations(handles) == "1 2 3 4 5 7 10 11"
      expect say_of(ask("expand", handle: handles[3])) == "sum becomes sum plus item"
    }
  })
}

test "handles are kept when the whole text is formatted" with scenarios {
  with_server(() => {
    handles = open_with_handles(traced, traced_parts)
    rewrite(1, traced, samples.formatted())
    expect destinations(handles) == "2 3 4 5 6 8 10 11"
  })
}

test "handles are kept when their lines are put inside a new block" with scenarios {
  with_server(() => {
    handles = open_with_handles(traced, traced_parts)
    _ = send(
      "ann",
      replace_lines(1, 4, 6, "    if item > 0\n{traced_lines([4, 5], "  ")}    end\n"),
    )
    expect destinations(handles) == "1 2 3 5 6 9 12 13"
    expect say_of(ask("where", handle: handles[3])) == "branch of the loop in total"
  })
}

test "handles follow lines and functions that are moved" with scenarios {
  with_server(() => {
    var handles = open_with_handles(traced, traced_parts)
    _ = send("ann", replace_lines(1, 4, 6, traced_lines([5, 4])))
    expect destinations(handles) == "1 2 3 5 4 7 10 11"

    handles = open_with_handles(traced, traced_parts)
    rewrite(1, traced, traced_lines([10, 11, 12, 9, 1, 2, 3, 4, 5, 6, 7, 8]))
    expect destinations(handles) == "5 6 7 8 9 11 1 2"
  })
}

test "a line with other inner spaces, or without its comment, is another line" with scenarios {
  with_server(() => {
    handles = open_with_handles(traced, traced_parts)
    rewrite(1, traced, samples.respelled())
    expect destinations(handles) == "1 gone 3 4 gone 7 10 11"
  })
}

test "a line that's put back by a later edit, or by an open, has a new handle" with scenarios {
  with_server(() => {
    handles = open_with_handles(traced, traced_parts)
    _ = send("ann", replace_lines(1, 4, 5, ""))
    _ = send("ann", replace_lines(2, 4, 4, traced_lines([4])))
    expect destinations(handles) == "1 2 3 gone 5 7 10 11"
    _ = open("ann", "a", traced)
    expect destinations(handles) == "gone gone gone gone gone gone gone gone"
  })
}

test "a handle doesn't pass to a line that's spelled the same in another function" with scenarios {
  with_server(() => {
    before = "fn a(x)|if x|f()|else|g()|end|end|fn b(x)|if x > 1|h()|end|end"
    handles = open_with_handles(before, [1, 2, 3, 4, 5, 8, 9, 10])
    rewrite(1, before, "fn a(x)|if x|f()|end|end|fn b(x)|if x > 1|h()|else|k()|end|end")
    expect destinations(handles) == "1 2 3 gone gone 6 7 8"
  })
}

test "a handle doesn't pass to a line that formatting has made its twin" with scenarios {
  with_server(() => {
    before = "fn f(a)|let n=0|print(a+1)|n=n+1|print(a + 1)|return n*2|end"
    handles = open_with_handles(before, [1, 2, 3, 4, 5, 6])
    rewrite(1, before, "fn f(a)|let n = 0|print(a + 1)|n = n + 1|print(a + 1)|return n * 2|end")
    expect destinations(handles) == "1 gone gone gone gone gone"
  })
}

test "identical lines are followed only behind lines that are kept" with scenarios {
  with_server(() => {
    before = "fn a(x)|if x < 0|return 0|end|if x > 9|return 0|end|end"
    var handles = open_with_handles(before, [3, 6])
    rewrite(1, before, "fn a(x)|if x > 9|return 0|end|if x < 0|return 0|end|end")
    expect destinations(handles) == "6 3"

    handles = open_with_handles(before, [3, 6])
    rewrite(1, before, "fn a(x)|if x>9|return 0|end|if x<0|return 0|end|end")
    expect destinations(handles) == "gone gone"
  })
}

test "a line that's typed in front of another, a key at a time, can lose its handle"
    with scenarios {
  with_server(() => {
    var handles = open_with_handles("fn f(x)|end", [1])
    _ = send("ann", replace_lines(1, 1, 1, "#\n"))
    expect destinations(handles) == "2"

    handles = open_with_handles("fn f(x)|end", [1])
    _ = send("ann", replace_lines(1, 1, 1, "#"))
    expect send("ann", change("a", 2, (1, 2), (1, 2), "\n")) == `{"id":1,"version":3,"lines":3}`
    expect destinations(handles) == "gone"
  })
}
