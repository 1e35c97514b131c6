// What is said of broken code.
import server/scenarios
import /src/editor { ask, gists, hear, open, say_of, send }
import /src/main { with_server }

test "code that was joined to an end is heard, with its mistake" with scenarios {
  with_server(() => {
    _ = open("ann", "a", "fn a()\n x\nend y")
    expect gists("ann", [`{"id":2,"op":"outline","doc":"a"}`])
      == ["2 function a of nothing, 2 parts", "2 x", "2 end y, mistake: unexpected text", "2 done"]
    expect say_of(send("ann", `{"id":3,"op":"expand","doc":"a","line":3}`))
      == "end y, mistake: unexpected text"
  })
}

test "assigning to a call or a sum is a mistake, which go stops at" with scenarios {
  with_server(() => {
    lines = [
      "x = 1", "xs(0) = 2", "x + 1 = y", "f(x)[0] = 2", "xs[f(i)][0] = 2", "1 = 2", "xs(0) =",
    ]
    _ = open("ann", "a", lines.join("\n"))
    expect [1, 2, 3, 4, 6].map(line => say_of(ask("go", line, to: "next_mistake"))) == [
      "xs of 0 close becomes 2, mistake: bad assignment",
      "x plus 1 becomes y, mistake: bad assignment",
      "f of x close at 0 close becomes 2, mistake: bad assignment",
      "1 becomes 2, mistake: missing name",
      "xs of 0 close becomes, mistake: missing value",
    ]
    expect say_of(ask("expand", 5)) == "xs at f of i close close at 0 close becomes 2"
  })
}

test "a half-written line after a correct function doesn't make it sound broken" with scenarios {
  with_server(() => {
    text = "fn total(items)\n  for item in items\n    let n = item\nprint(n)\n  end\nend\nif ready"
    _ = open("ann", "a", text)
    expect say_of(ask("where", 4)) == "loop in total"
    expect say_of(ask("definition", 4, name: "n")) == "let n be item"

    mistake = hear(ask("go", 1, to: "next_mistake"), 20)
    expect (mistake.say, mistake.lines()) == ("if ready, empty, missing its end", [7])
  })
}

test "a misplaced else or end is named, and not an unclosed string on its line" with scenarios {
  with_server(() => {
    _ = open("ann", "a", "fn f(x)\nif x\nelse\nelse if x == \"a\nend\nend")
    expect say_of(ask("go", 1, to: "next_mistake"))
      == "else if x equals quote a, empty, mistake: branch after the last else"

    _ = open("ann", "a", `end "a`)
    expect say_of(ask("expand", 1)) == "end quote a, mistake: nothing to end"
  })
}
