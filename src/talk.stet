// Handles one connection: it reads each request, and sends the reply.
import json
import net
import tasks
import server/listener
import ./protocol { Request }
import ./session { Session }

const max_request_size = 16 << 20  // The largest document may grow this much by JSON's escapes.

pub const options: listener.Options = listener.Options {
  shutdown_timeout: 4s,
  read_timeout: 60s,
  files_per_connection: 0,
  memory_per_connection: 1 << 20,
  limits: tasks.Limits { cpu: :per_slice(10s), memory: 512 << 20 },
}

pub fn handle_connection(edit connection: listener.Connection) {
  var session = Session()
  loop {
    connection.mark_idle()
    line = connection.read_line(max_request_size)

    // Without an id there's no way to reply, and the client may be speaking some other protocol.
    reply = answer_line(edit session, line)
      else return connection.send(protocol.failure(none, "bad_request", "expected JSON with an id"))

    connection.send(reply)
    connection.idle_timeout = forever  // An editor may be quiet all night.
  }
}

// Returns none unless the line is a JSON object with an id.
fn answer_line(edit session: Session, line: [u8]) -> Text? {
  message = json.parse(line) catch _ { return none }
  id = try message.at("id").as_int()
  request = message.root().decode<Request>() catch e {
    return protocol.failure(id, "bad_request", e.public_message())
  }

  session.answer(id, request)
}

// The listener calls this whenever a connection ends, unless handle_connection returned normally.
pub fn send_goodbye(socket: net.Conn, reason: listener.EndReason) {
  match reason {
    :full => _ = Net.write(socket, protocol.failure(none, "server_full", "server is full"))
    :too_long => _ = Net.write(socket, protocol.failure(none, "too_large", "request too long"))
    :draining | :idle | :stopped(_) | :closed | :aborted => {}
  }
}
