// Handles one connection: it reads each request, sends the reply, and streams outlines in between.
import net
import tasks
import server/listener
import ./incoming
import ./protocol
import ./requests
import ./session { Session }

const max_request_size = 16 << 20  // The largest document may grow this much by JSON's escapes.
const batch_size = 4 << 10
const batch_time = 2ms  // An entry for a very long line is short, but slow to make.

// `read_line_or` tests its condition again whenever a Notify wakes it. Only this connection's own
// requests can start an outline, so the condition never changes during the wait.
const never_woken = tasks.Notify.new()

pub const options: listener.Options = listener.Options {
  shutdown_timeout: 1s,  // An editor that isn't reading takes all of the time that it's allowed.
  read_timeout: 60s,
  write_timeout: forever,  // An editor may read at the pace of speech, or pause.
  files_per_connection: 0,
  memory_per_connection: 1 << 20,
  limits: tasks.Limits { cpu: :per_slice(10s), memory: 512 << 20 },
}

// Outlines are sent only while no request is waiting, and a batch at a time, so a question waits
// for at most one batch.
pub fn handle_connection(edit connection: listener.Connection) {
  var session = Session()
  loop {
    connection.mark_idle()
    request = next_request(edit connection, session.is_streaming()) catch :closed {
      // A client that has closed only its sending side still gets what it asked for.
      while session.is_streaming() { send_batch(edit connection, edit session) }
      return wait_until_received(connection.socket)
    }

    line = request else {
      send_batch(edit connection, edit session)
      continue
    }

    // Without an id there's no way to reply, and the client may be speaking some other protocol.
    reply = answer_line(edit session, line)
      else return connection.send(protocol.bad_request(none, "expected JSON with an id"))

    connection.send_while_reading(reply, max_request_size)
    connection.idle_timeout = forever  // An editor may be quiet all night.
  }
}

// While there's something to stream, this returns none rather than wait.
fn next_request(edit connection: listener.Connection, is_streaming: Bool) -> List<u8>?
    fails listener.EndReason {
  connection.read_line_or(max_request_size, never_woken, () => is_streaming)
}

fn send_batch(edit connection: listener.Connection, edit session: Session) {
  connection.send_while_reading(next_batch(edit session), max_request_size)
  _ = tasks.yield_now()  // so that other editors don't wait either
}

// Once a socket is closed, the system gives up on a paused reader after a few minutes.
fn wait_until_received(socket: net.ConnId) {
  while Net.unacked_bytes(socket) > 0 and Net.peek(socket) is not :broken {
    if tasks.sleep(100ms) is not :woke { return }
  }
}

fn next_batch(edit session: Session) -> Text {
  var batch = ""
  deadline = Clock.monotonic() + batch_time
  while session.next_streamed() is some(message) {
    batch.add(message)
    if batch.size >= batch_size or Clock.monotonic() >= deadline { break }
  }

  batch
}

// Returns none unless the line is a JSON object with an id.
fn answer_line(edit session: Session, take line: List<u8>) -> Text? {
  match try incoming.read(line) {
    :request(id, request) => requests.answer(edit session, id, request)
    :refused(reply, opening) => {
      if opening is some(name) { session.forget(name) }
      reply
    }
  }
}

// The listener calls this whenever a connection ends, unless handle_connection returned normally.
pub fn send_goodbye(socket: net.Conn, reason: listener.EndReason) {
  match reason {
    :full => _ = Net.write(socket, protocol.refusal(none, :server_full))
    :too_long => _ = Net.write(socket, protocol.refusal(none, :too_large, "request too long"))
    :draining | :idle | :stopped(_) | :closed | :aborted => {}
  }
}
