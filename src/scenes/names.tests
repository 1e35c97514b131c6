// `definition`, `uses` and the moves to undefined names.
import json
import server/scenarios
import /src/editor {
  ask, error_of, first_handle, hear, hear_to_the_end, open, open_with_builtins, placed,
  replace_lines, say_of, send,
}
import /src/main { with_server }
import /src/name_model
import /src/samples { Few, SmallBudget }

test "a name is followed to its definition" with scenarios {
  with_server(() => {
    _ = open("ann", "a", samples.shop)
    for column in [16, 21] {
      expect placed(ask("definition", 5, column: column))
        == "function price of item, 1 part [14:4] []"
    }

    expect placed(ask("definition", 5, column: 22)) == "for item in items, 3 parts [4:7] []"
    expect placed(ask("definition", 15, name: "item"))
      == "parameter of function price of item, 1 part [14:10] []"
    expect placed(ask("definition", 1, name: "total"))
      == "function total of items, 3 parts [2:4] []"
    expect placed(ask("definition", 7, column: 17)) == "let sum be 0 [3:7] []"
    for reply in [ask("definition", 7, column: 11), ask("definition", 7, name: "sum")] {
      expect placed(reply) == "let sum be sum plus 1 [7:11] []"
    }

    handle = first_handle(ask("expand", 15), "parts")
    expect placed(ask("definition", handle: handle, column: 17)) == "let tax be 2 [1:5] []"
    expect not ask("expand", handle: handle).contains("column")
  })
}

test "a name with no defining line is built-in or undefined" with scenarios {
  with_server(() => {
    _ = open("ann", "a", samples.shop)
    expect placed(ask("definition", 12, name: "cost", budget: 3)) == "cost is undefined [] []"
    expect placed(ask("definition", 12, name: "print", budget: 3)) == "print is built-in [] []"
    expect say_of(ask("definition", 12, name: "Sum")) == "Sum is undefined"

    _ = open_with_builtins(samples.shop, `["summ","tax"]`)
    _ = send("ann", replace_lines(1, 18, 18, "\n"))
    expect ["summ", "print", "tax"].map(name => say_of(ask("definition", 12, name: name)))
      == ["summ is built-in", "print is undefined", "let tax be 2"]
  })
}

test "there may be 1,000 builtins, each a name of up to 100 characters" with scenarios {
  with_server(() => {
    most = List.filled(1000, "é".repeat(100))
    for builtins in ["[]", json.encode(most)] {
      expect open_with_builtins("", builtins) == `{"id":1,"version":1,"lines":1}`
    }

    too_many = json.encode(most + ["a"])
    too_long = json.encode(["a".repeat(101)])
    for builtins in [`["a b"]`, `["end"]`, `[""]`, `[1]`, `"a"`, "null", too_many, too_long] {
      expect error_of(open_with_builtins("", builtins)) == "bad_request"
    }
  })
}

test "a question about a name needs either a column that's at one, or a name" with scenarios {
  with_server(() => {
    op = each("definition", "uses")
    _ = open("ann", "a", samples.shop)
    for (line, column) in [(10, 24), (18, 9), (3, 3), (1, 12)] {
      expect error_of(ask(op, line, column: column)) == "nothing_there"
    }

    for column in [13, 0, Int.min_value(), Int.max_value()] {
      expect error_of(ask(op, 1, column: column)) == "out_of_range"
    }

    for name in ["a b", "end", ""] { expect error_of(ask(op, 1, name: name)) == "bad_request" }
    expect error_of(ask(op, 1, column: 5, name: "tax")) == "bad_request"
    expect error_of(ask(op, 1)) == "bad_request"
  })
}

test "a name's uses are listed, but not those of another that's spelled the same" with scenarios {
  with_server(() => {
    _ = open("ann", "a", samples.shop)
    expect placed(ask("uses", 3, name: "sum", budget: 21))
      == "let sum be 0, used on 2 lines; let sum be sum plus 1; "
        + "sum becomes sum plus cost comment sum [3:7 7:17 10:5] []"
    expect say_of(ask("uses", 8, name: "sum"))
      == "let sum be sum plus 1, used on 1 line; print of sum"
    expect say_of(ask("uses", 5, name: "total")) == "function total of items, 3 parts, unused"
    expect say_of(ask("uses", 18, name: "n"))
      == "let n be price of 1, used on 1 line; print of quote price unquote comma n"
    expect placed(ask("uses", 15, name: "n")) == "n is undefined [] []"
    expect placed(ask("uses", 8, name: "print")) == "print is built-in [] []"
  })
}

test "a use in another function says where it is" with scenarios {
  with_server(() => {
    _ = open("ann", "a", samples.shop)
    expect say_of(ask("uses", 5, name: "price", budget: 30))
      == "function price of item, 1 part, used on 2 lines; in total, let cost be price of item; "
        + "outside any function, let n be price of 1"
    expect say_of(ask("uses", 5, name: "tax", budget: 30))
      == "let tax be 2, used on 1 line; in price, return item times tax"

    _ = open("ann", "a", "fn f()\nf\nend\nfn f()\nf\nend\nfn\nf\nf")
    expect say_of(ask("uses", 1, name: "f")) == "function f of nothing, 1 part, unused"
    expect say_of(ask("uses", 2, name: "f", budget: 30))
      == "function f of nothing, 1 part, used on 4 lines; in f, f; f; "
        + "in an unfinished unnamed function, f; in an unfinished unnamed function, f"
  })
}

test "names are followed through broken code" with scenarios {
  with_server(() => {
    broken = "fn price(a\n  let k = a +\n  for x in\n    price(x, k\n"
    _ = open("ann", "a", broken + "fn price(b)\n  return price(k) + a\nend")
    expect hear(ask("uses", 4, name: "x"), 20).lines() == [3, 4]
    expect hear(ask("uses", 2, name: "a"), 20).lines() == [1, 2]
    for line in [4, 6] {
      expect hear(ask("definition", line, name: "price"), 20).lines() == [5]
    }

    for name in ["k", "a"] {
      expect say_of(ask("definition", 6, name: name)) == "{name} is undefined"
    }

    expect say_of(ask("uses", 1, column: 4)).ends_with(", unused")
  })
}

test "uses and its rests list what the plain model does" (
  lines: Few<name_model.NamedLine>,
  budget: SmallBudget,
) with scenarios {
  with_server(() => {
    text = "let a = b\n{name_model.program(lines)}\nfn b ( c )\na + b + c"
    _ = open("ann", "a", text)
    document = samples.document_of(text)
    spots = name_model.spots_in(document)
    for spot in spots.filter(one => one.opening != "") {
      reply = ask("uses", spot.line + 1, column: spot.column, budget: budget)
      parts = hear_to_the_end(reply, budget).flat_map(answer => answer.parts)
      expect parts.map(part => (part.line, part.column))
        == ([spot] + name_model.uses_of(document, spots, spot)).map(
          one => (one.line + 1, some(one.column))
        )
    }
  })
}

test "a move reaches the nearest undefined name, which isn't a mistake" with scenarios {
  with_server(() => {
    _ = open("ann", "a", samples.shop)
    expect placed(ask("go", 1, to: "next_undefined"))
      == "summ is undefined, return summ plus cost [12:10] []"
    for (to, line) in [("next_undefined", 12), ("previous_undefined", 12), ("next_mistake", 1)] {
      expect error_of(ask("go", line, to: to)) == "nothing_there"
    }

    _ = open_with_builtins(samples.shop, `["summ"]`)
    expect say_of(ask("go", 1, to: "next_undefined")) == "print is undefined, print of sum"
    expect placed(ask("go", 18, to: "previous_undefined"))
      == "cost is undefined, return summ plus cost [12:17] []"
    expect error_of(ask("go", 18, to: "next_undefined")) == "nothing_there"
  })
}

test "later functions see the variables of a first one whose fn is mistyped" with scenarios {
  with_server(() => {
    (keyword, expected) = each(("Fn", "let price be 1"), ("fn", "function price of x, 1 part"))
    later = "fn price(x)\nreturn x\nend\nfn b()\nreturn price(2)\nend"
    _ = open("ann", "a", "{keyword} a()\nlet price = 1\nend\n{later}")
    expect say_of(ask("definition", 8, name: "price")) == expected
  })
}
