// What travels over a connection: one JSON object on each line.
import json { Json }
import ./refusal { Refusal }

pub type Request = open | join(Join)

pub Request is Json { tag = :member("op") }

pub data Join { page: Text }

// Each request gets one reply, in order. `closing` comes unasked, as a connection's last line.
pub type Message = opened(Opened) | error(Refusal) | closing(Closing)

pub Message is Json { tag = :member("type") }

pub data Opened { page: Text }
pub data Closing { reason: CloseReason }
pub type CloseReason = not_json | line_too_long | idle | full | shutdown

pub data NotJson {}

pub fn parse_request(line: [u8]) -> Request fails Refusal | NotJson {
  json.decode_strict<Request>(line) catch e {
    if e.cause is :not_json { fail NotJson {} }
    fail Refusal(:bad_request, "{e}")
  }
}

pub fn Message.line(self) -> Text { json.encode(self) + "\n" }
