// Editors that act at once, keep quiet or read slowly, and stopping the server.
import tasks
import server/scenarios { checkpoint, send_sigterm, wait, write_bytes, write_bytes_until }
import /src/editor { gist, gists, open, request, say_of, send, send_and_pause, where_request }
import /src/main { with_server }
import /src/samples { Few, numbers }

// Opens 1,000 functions, whose outline is far more than a socket holds.
fn open_many_functions(editor: Str) {
  text = List.filled_by(1000, n => "fn f{n}(x)\n  let y = x + {n}\n  return y\nend").join("\n")
  expect open(editor, "a", text) == `{"id":1,"version":1,"lines":4000}`
}

const long_outline = `{"id":2,"op":"outline","doc":"a","count":6000}`

test "editors that act at once each hear only their own code" with scenarios {
  with_server(() => {
    for n in 0..3 { _ = open("editor-{n}", "a", "fn f{n}()\nend") }
    requests: List<Text> = [`{"id":2,"op":"outline","doc":"a"}`, where_request]
    heard = simulate(only: [], () => tasks.map_index(3, n => gists("editor-{n}", requests)))
    for n, replies in heard {
      expect replies == ["9 in f{n}", "2 function f{n} of nothing, empty", "2 done"]
    }
  })
}

test "a quiet editor stays connected, and doesn't hold up a shutdown" with scenarios {
  with_server(() => {
    _ = open("ann", "a", "")
    wait(10m)
    expect not write_bytes("ann", "", 1s).is_closed()

    since = checkpoint()
    send_sigterm()
    expect since.exit_codes() == [0]
    expect checkpoint().at - since.at < 1000
  })
}

test "an editor may take minutes over a long outline" with scenarios {
  with_server(() => {
    open_many_functions("ann")
    first = send_and_pause("ann", long_outline)
    wait(140s)

    later = write_bytes("ann", `{"id":3,"op":"where","doc":"a","line":2}` + "\n", 10s)
    expect not later.is_closed()
    heard = (first + later.bytes().utf8_lossy()).lines().map(reply => gist(reply))
    expect heard.has("3 in f0")
    expect (heard.size, heard[3001]) == (3002, "2 done")
  })
}

test "an editor that isn't reading holds up neither another one nor a shutdown" with scenarios {
  with_server(() => {
    open_many_functions("ann")
    _ = send_and_pause("ann", long_outline)
    wait(30s)
    expect open("bob", "a", "") == `{"id":1,"version":1,"lines":1}`

    since = checkpoint()
    send_sigterm()
    expect since.exit_codes() == [0]
    expect checkpoint().at - since.at < 1000
  })
}

// What an editor asks for, and how long it then leaves the replies unread.
data Unhurried { asks: Asked, minutes: u16 }
type Asked = outline | long_answer | short_answer | nothing

fn Asked.request(self, id: Int) -> Text {
  match self {
    :outline => request(id, "outline").put("doc", "a").put("count", 1000).finish() + "\n"
    :long_answer | :short_answer => {
      budget = if self is :long_answer { 10_000 } else { 3 }
      request(id, "expand").put("doc", "a").put("line", 1).put("budget", budget).finish() + "\n"
    }
    :nothing => ""
  }
}

test "however long an editor leaves any replies unread, it loses none" (steps: Few<Unhurried>)
    with scenarios {
  with_server(() => {
    _ = open("ann", "a", "fn a()\n{numbers(799)}\nend")
    var received = List<u8>()
    for id, step in steps {
      received.extend(write_bytes_until("ann", step.asks.request(id), 0s, _ => true).bytes())
      wait(1m * step.minutes)
    }

    received.extend(write_bytes("ann", "", 10s).bytes())
    replies = received.utf8_lossy().lines().map(line => "{line}")
    for id, step in steps {
      expect replies.count(reply => reply.starts_with(`{"id":` + "{id},")) == match step.asks {
        :outline => 801
        :long_answer | :short_answer => 1
        :nothing => 0
      }
    }

    expect say_of(send("ann", where_request)) == "in a"
  })
}
