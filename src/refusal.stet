// The reasons that a request can be refused, other than being malformed. A case's name is its code
// in the protocol.

pub table Refusal | message: Str {
  not_open        | "document not open"
  out_of_range    | "no such position"
  nothing_there   | "nothing there"
  gone            | "it is gone"
  wrong_version   | "wrong version"
  no_such_outline | "no such outline"
  id_in_use       | "id in use"
  too_large       | "too much text"
  too_many_open   | "too many open"
  server_full     | "server is full"
}
