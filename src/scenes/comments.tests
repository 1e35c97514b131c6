// Every comment can be heard, even one after an `end`.
import json
import server/scenarios
import /src/editor {
  ask, change, error_of, gist, hear, hear_to_the_end, open, request, say_of, send, send_all,
}
import /src/main { with_server }
import /src/samples { Few, SampleLine, SmallBudget }

const commented_end = "fn a()\n  for x in xs\n    f(x)\n  end # TODO stop early\n  g()\nend"

test "a comment after an end is in the outline, and isn't a mistake" with scenarios {
  with_server(() => {
    _ = open("ann", "a", commented_end)
    replies = send_all("ann", [`{"id":2,"op":"outline","doc":"a"}`])
    expect replies.map(reply => gist(reply)) == [
      "2 function a of nothing, 2 parts",
      "2 for x in xs, 2 parts",
      "2 f of x",
      "2 end comment TODO stop early",
      "2 g of nothing",
      "2 done",
    ]
    expect replies[..5].map(reply => json.parse(reply).at("level").int()) == [1, 2, 3, 3, 2]
    expect error_of(ask("go", 1, to: "next_mistake")) == "nothing_there"
  })
}

test "an end with a comment is expanded as its block's last part" with scenarios {
  with_server(() => {
    _ = open("ann", "a", commented_end)
    expect say_of(ask("expand", 2)) == "for x in xs, 2 parts; f of x; end comment TODO stop early"
    expect say_of(ask("expand", 4)) == "end comment TODO stop early"
    expect say_of(ask("where", 4)) == "loop in a"

    cut = hear(send("ann", `{"id":2,"op":"expand","doc":"a","line":2,"budget":11}`), 11)
    expect cut.say == "for x in xs, 2 parts; f of x; and more"
    expect cut.left_out.map(part => (part.line, part.kind)) == [(4, "end")]
    expect say_of(ask("expand", handle: cut.rest else "")) == "end comment TODO stop early"
  })
}

test "an end is reached only while it has its comment" with scenarios {
  with_server(() => {
    _ = open("ann", "a", commented_end)
    expect hear(ask("go", 3, to: "next"), 20).lines() == [4]
    expect hear(ask("go", 4, to: "previous"), 20).lines() == [3]

    _ = send("ann", change("a", 1, (4, 6), (4, 24), ""))
    expect say_of(ask("expand", 2)) == "for x in xs, 1 part; f of x"
    expect error_of(ask("go", 3, to: "next")) == "nothing_there"
  })
}

test "a full outline leads to the words of a comment on any line" (
  lines: Few<SampleLine>,
  budget: SmallBudget,
) with scenarios {
  with_server(() => {
    code = (samples.program(lines) + "\n" + samples.total).split('\n').list()
    _ = open("ann", "a", List.filled_by(code.size, at => "{code[at]}# note {at} here").join("\n"))
    replies =
      send_all("ann", [request(2, "outline").put("doc", "a").put("budget", budget).finish()])
    answers = replies[..replies.size - 1].flat_map(entry => hear_to_the_end(entry, budget))
    heard = answers.flat_map(answer => answer.words()).join(" ")
    for at in 0..code.size { expect heard.contains("note {at} here") }
  })
}
