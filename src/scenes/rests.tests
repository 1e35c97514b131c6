// Where a `rest` carries on after an edit, and when it's gone.
import server/scenarios
import /src/editor {
  ask, change, destinations, error_of, first_handle, gist, gists, open, open_with_handles, placed,
  replace_lines, rest_of, rewrite, say_of, send, send_all,
}
import /src/main { with_server }
import /src/rest_model
import /src/samples { Few, traced }

const four_calls = "fn a(v)|one(v)|two(v)|three(v)|four(v)|end"

// Opens `four_calls`, and returns a `rest` that stops before `two(v)`.
fn rest_of_four_calls() -> Text {
  _ = open("ann", "a", four_calls.replace("|", "\n"))
  reply = ask("expand", 1, budget: 11)
  expect say_of(reply) == "function a of v, 4 parts; one of v; and more"
  rest_of(reply)
}

test "after an edit, a phrase that was cut starts again" with scenarios {
  with_server(() => {
    _ = open("ann", "a", "a + b + c\n")
    rest = rest_of(send("ann", `{"id":2,"op":"expand","doc":"a","line":1,"budget":4}`))
    expect say_of(ask("expand", handle: rest)) == "b plus c"
    _ = send("ann", replace_lines(1, 1, 1, "-"))
    expect say_of(ask("expand", handle: rest)) == "minus a plus b plus c"
  })
}

test "the rest of a block's name follows the block, and not the cursor" with scenarios {
  with_server(() => {
    _ = open("ann", "a", "fn a()\nwhile x\nend\nwhile y\nz\nend\nend")
    rest = rest_of(send("ann", `{"id":2,"op":"where","doc":"a","line":5,"budget":3}`))
    expect say_of(ask("expand", handle: rest)) == "loop in a"

    // The cursor's line moves into a third loop, and is then deleted.
    _ = send("ann", replace_lines(1, 5, 5, "end\nwhile z\n"))
    expect say_of(ask("expand", handle: rest)) == "second loop in a"
    _ = send("ann", replace_lines(2, 7, 8, ""))
    expect say_of(ask("expand", handle: rest)) == "second loop in a"

    _ = send("ann", replace_lines(3, 4, 6, ""))
    expect error_of(ask("expand", handle: rest)) == "gone"
  })
}

test "the rest of an expand carries on in that part, when its line is put in a block"
    with scenarios {
  with_server(() => {
    rest = rest_of_four_calls()
    if each(true, false) {
      rewrite(1, four_calls, "fn a(v)|one(v)|if v|two(v)|end|three(v)|four(v)|end")
    } else {
      _ = send_all("ann", [replace_lines(1, 3, 3, "if v\n"), replace_lines(2, 5, 5, "end\n")])
    }

    expect say_of(ask("expand", handle: rest)) == "if v, 1 part; three of v; four of v"
  })
}

test "the rest of an expand needs that part, and its own line inside it" with scenarios {
  with_server(() => {
    (line, next_line, text, error) = each(
      (1, 2, "fn b(v)\n", "gone"),
      (3, 4, "", "gone"),
      (3, 3, "end\n", "nothing_there"),
      (3, 3, "fn b()\n", "nothing_there"),
    )

    rest = rest_of_four_calls()
    _ = send("ann", replace_lines(1, line, next_line, text))
    expect error_of(ask("expand", handle: rest)) == error
  })
}

test "a rest passes over new lines above it, and its own rest stays in the same part"
    with scenarios {
  with_server(() => {
    rest = rest_of_four_calls()
    rewrite(1, four_calls, "fn a(v)|one(v)|new()|while v|if v|two(v)|end|end|three(v)|four(v)|end")
    reply = ask("expand", handle: rest, budget: 4)
    expect say_of(reply) == "while v, and more"
    expect say_of(ask("expand", handle: rest_of(reply))) == "1 part; three of v; four of v"
  })
}

test "the rest of a definition carries on, and starts again after an edit" with scenarios {
  with_server(() => {
    _ = open("ann", "a", "fn f(a, a)\nend")
    reply = ask("definition", 1, name: "a", budget: 5)
    expect placed(reply) == "parameter of function, and more [] [1:6]"
    expect placed(ask("expand", handle: rest_of(reply))) == "f of a comma a, empty [1:6] []"

    _ = send("ann", change("a", 1, (1, 4), (1, 5), "go"))
    expect placed(ask("expand", handle: rest_of(reply)))
      == "parameter of function go of a comma a, empty [1:7] []"
    _ = send("ann", change("a", 2, (1, 7), (1, 11), "b"))
    expect placed(ask("expand", handle: rest_of(reply))) == "function go of b, empty [1:none] []"
  })
}

test "the rest of a name's uses carries on with the present ones" with scenarios {
  with_server(() => {
    _ = open("ann", "a", samples.shop)
    reply = ask("uses", 3, name: "sum")
    expect placed(reply)
      == "let sum be 0, used on 2 lines; let sum be sum plus 1; and more [3:7 7:17] [10:5]"
    rest = rest_of(reply)
    expect placed(ask("expand", handle: rest)) == "sum becomes sum plus cost comment sum [10:5] []"

    _ = send("ann", change("a", 1, (12, 10), (12, 14), "sum"))
    expect say_of(ask("expand", handle: rest))
      == "sum becomes sum plus cost comment sum; return sum plus cost"
    _ = send("ann", change("a", 2, (3, 7), (3, 10), "acc"))
    expect error_of(ask("expand", handle: rest)) == "nothing_there"
    _ = send("ann", replace_lines(3, 3, 4, ""))
    expect error_of(ask("expand", handle: rest)) == "gone"
  })
}

test "the rest of a name's uses needs its own line, but not a use on it" with scenarios {
  with_server(() => {
    _ = open("ann", "a", "fn f(x)\n1 + x\n2 + x\nend")
    rest = rest_of(ask("uses", 1, name: "x", budget: 14))

    // The definition moves down and along.
    _ = send("ann", replace_lines(1, 1, 1, "let x = 0\n"))
    _ = send("ann", change("a", 2, (2, 6), (2, 6), "y, "))
    expect placed(ask("expand", handle: rest)) == "1 plus x; 2 plus x [3:5 4:5] []"
    _ = send("ann", change("a", 3, (3, 5), (3, 6), "y"))
    expect placed(ask("expand", handle: rest)) == "2 plus x [4:5] []"
    _ = send("ann", change("a", 4, (4, 5), (4, 6), "y"))
    expect error_of(ask("expand", handle: rest)) == "nothing_there"
    _ = send("ann", replace_lines(5, 3, 4, ""))
    expect error_of(ask("expand", handle: rest)) == "gone"
  })
}

test "the rest of a parameter's uses never becomes that of its function" with scenarios {
  with_server(() => {
    _ = open("ann", "a", "fn f(f)\nf(1)\nend")
    rest = rest_of(ask("uses", 2, name: "f", budget: each(3, 14)))
    expect say_of(ask("expand", handle: rest)).ends_with("f of 1")
    _ = send("ann", change("a", 1, (1, 6), (1, 7), ""))
    expect error_of(ask("expand", handle: rest)) == "nothing_there"
  })
}

test "the rest of an undefined name's line starts again after an edit" with scenarios {
  with_server(() => {
    _ = open("ann", "a", "\nx + y")
    reply = ask("go", 1, to: "next_undefined", budget: 5)
    expect placed(reply) == "x is undefined, and more [] [2:1]"
    expect placed(ask("expand", handle: rest_of(reply))) == "x plus y [2:1] []"

    _ = send("ann", replace_lines(1, 1, 1, "let x = 1\n"))
    expect placed(ask("expand", handle: rest_of(reply))) == "y is undefined, x plus y [3:5] []"
    _ = send("ann", replace_lines(2, 1, 1, "let y = 1\n"))
    expect placed(ask("expand", handle: rest_of(reply))) == "x plus y [4:none] []"
  })
}

test "a rest is kept if the lines that it depends on are written again" with scenarios {
  with_server(() => {
    _ = open("ann", "a", traced)
    reply = ask("uses", 2, name: "sum", budget: 12)
    expect say_of(reply) == "let sum be 0, used on 2 lines; and more"
    rewrite(1, traced, samples.formatted())
    expect placed(ask("expand", handle: rest_of(reply)))
      == "sum becomes sum plus item; return sum [5:3 8:9] []"

    _ = open("ann", "a", traced)
    rest = rest_of(ask("uses", 2, name: "sum", budget: 12))
    rewrite(1, traced, samples.respelled())
    expect error_of(ask("expand", handle: rest)) == "gone"
  })
}

test "every kind of rest is gone once parts change their order, but later ones aren't"
    with scenarios {
  with_server(() => {
    _ = open("ann", "a", "fn a(v)\nwhile x\nend\np\nq\nr")
    asked = each(
      `"op":"where","line":2`,
      `"op":"expand","line":1`,
      `"op":"go","line":1,"to":"next_undefined"`,
      `"op":"definition","line":1,"name":"v"`,
      `"op":"outline","count":1`,
    )
    rest = rest_of(send_all("ann", [`{"id":2,"doc":"a","budget":3,` + asked + "}"])[0])
    _ = send("ann", change("a", 1, (5, 1), (6, 2), "r\nq"))
    for op in ["expand", "where"] { expect error_of(ask(op, handle: rest)) == "gone" }

    later = rest_of(ask("expand", 1, budget: 3))
    expect say_of(ask("expand", handle: later)).starts_with("a of v")
  })
}

test "a rest is gone for good once parts change their order" with scenarios {
  with_server(() => {
    rest = rest_of_four_calls()
    moved = "fn a(v)|one(v)|three(v)|four(v)|two(v)|end"
    rewrite(1, four_calls, moved)
    expect error_of(ask("expand", handle: rest)) == "gone"
    rewrite(2, moved, four_calls)
    expect error_of(ask("expand", handle: rest)) == "gone"
  })
}

test "moving a bare end loses no rest, unless it has been a part" with scenarios {
  with_server(() => {
    (comment, expected) = each(("", "one of v; if v, 2 parts"), (" # why", "gone"))
    _ = open("ann", "a", "fn a(v)\none(v)\nif v\nx\nend{comment}\ny\nend")
    rest = rest_of(ask("expand", 1, budget: 8))
    _ = send("ann", change("a", 1, (5, 4), (5, 4 + comment.size), ""))
    _ = send("ann", replace_lines(2, 5, 7, "y\nend\n"))
    expect gist(ask("expand", handle: rest)) == "2 {expected}"
  })
}

test "the rest of a name's uses is gone once a function moves, but not once it's indented"
    with scenarios {
  with_server(() => {
    (a, b, c) = ("fn a()|return tax|end", "fn b()|return tax|end", "fn c()|return tax|end")
    before = "let tax = 2|{a}|{b}|{c}"
    handles = open_with_handles(before, [9])
    reply = ask("uses", 1, name: "tax", budget: 14)
    expect say_of(reply) == "let tax be 2, used on 3 lines; in a, return tax; and more"
    if each(true, false) {
      rewrite(1, before, "let tax = 2|{c}|{a}|{b}")
      expect error_of(ask("expand", handle: rest_of(reply))) == "gone"
      expect destinations(handles) == "3"
    } else {
      rewrite(1, before, before.replace("return", "  return"))
      expect say_of(ask("expand", handle: rest_of(reply))) == "in b, return tax; in c, return tax"
    }
  })
}

type CuttingBudget = Int where 7 <= it <= 20

test "after any edits, a rest is gone or skips nothing" (
  codes: Few<rest_model.Code>,
  question: rest_model.Question,
  line: u8,
  budget: CuttingBudget,
  edits: Few<rest_model.Edit>,
) with scenarios {
  with_server(() => {
    var model = rest_model.Model.ask(codes, question, line, budget) else return
    for action in edits { model.check(action) }
  })
}

test "an outline's later rests are gone too, once parts change their order" with scenarios {
  with_server(() => {
    _ = open("ann", "a", "p\nq\na + b + c")
    expect gists("ann", [`{"id":2,"op":"outline","doc":"a","count":2,"budget":4}`])
      == ["2 p", "2 q", "2 paused"]
    _ = send("ann", replace_lines(1, 1, 3, "q\np\n"))

    entry = send_all("ann", [`{"id":3,"op":"more","outline":2}`])[1]
    expect say_of(entry) == "a plus, and more"
    expect destinations([rest_of(entry), first_handle(entry, "left_out")]) == "gone 3"
  })
}

test "a made-up rest is gone if it has no definition to follow, or skips all of its words"
    with scenarios {
  with_server(() => {
    handle = open_with_handles("let x = 1|x", [1])[0]
    made_up = each("uses-0-1", "definition-0-1-0", "later_uses-0-1-1-x-use-0", "summary-4-1")
    expect error_of(ask("expand", handle: "{handle}-{made_up}")) == "gone"

    // Any other question needs only its line.
    expect say_of(ask("where", handle: "{handle}-{made_up}")) == "outside any function"
  })
}
