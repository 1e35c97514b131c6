// Checks the built server for what a simulation can't show: real sockets and the largest sizes.
import exec
import json
import net
import settings
import unix
import server/listener

type Editor { socket: net.Conn, connection: listener.Connection }

fn connect(port: net.Port) -> Editor {
  socket = net.connect("127.0.0.1", port)
  connection = listener.wrap_outgoing(socket.id(), 60s)
  Editor { socket, connection }
}

fn Editor.send(edit self, request: Str) {
  @connection.send("{request}\n")
  @connection.flush()
}

fn Editor.receive(edit self) -> Text { @connection.read_line(16 << 20).utf8_lossy() }

fn Editor.ask(edit self, request: Str) -> Text {
  @send(request)
  @receive()
}

fn Editor.open(edit self, doc: Str, text: Str) -> Text {
  @ask(json.object().put("id", 1).put("op", "open").put("doc", doc).put("text", text).finish())
}

fn check(reply: Str, expected: Str) {
  if not reply.contains(expected) { panic("expected {expected} in {reply.first_bytes(300)}") }
}

// Returns 200,000 lines, which is the most that an editor may have open.
fn largest_program() -> Text {
  List
    .filled_by(25_000, n => {
      "fn f{n}(items)\n  for item in items\n    if item > 100\n      print(item)\n"
        + "    else\n      print(0)\n    end\n  end"
    })
    .join("\n")
}

fn check_largest_program(port: net.Port) {
  var editor = connect(port)
  check(editor.open("big", largest_program()), `"lines":200000`)
  check(editor.open("another", ""), `"error":"too_large"`)
}

fn main() {
  program = Env.get("PROGRAM") else panic("PROGRAM isn't set")
  port = settings.port("PORT") else panic("PORT isn't set")
  command = exec.any_program(program, ["--listen", "127.0.0.1:{port}"])
  :started(server) = exec.start(command, exec.Start { output: :pipe, error: :inherit })
    else panic("the server didn't start")
  if Exec.stream(server, :output)?.next() is none { panic("the server didn't start") }

  check_largest_program(port)

  // On Windows, :term is a kill.
  stopped = exec.stop(server, :term, 10s)
  if stopped is not :exited(0) and Process.system() is not :windows {
    panic("the server didn't stop cleanly")
  }
}
