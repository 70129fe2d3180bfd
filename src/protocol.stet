// What travels over a connection: one JSON object on each line.
import json { Json }
import ./changes { Change, Handle }
import ./page { Applied }
import ./refusal { Refusal }

pub type Request = open | join(Join) | apply(Apply) | describe(Describe) | query(Query)

pub Request is Json { tag = :member("op") }

pub data Join { page: Text }
pub data Apply { changes: List<Change> }
pub data Describe { handle: Handle }
pub data Query { selector: Text }

// Each request gets one reply, in order. `closing` comes unasked, as a connection's last line.
pub type Message =
  | opened(Opened)
  | applied(Applied)
  | element(Description)
  | matches(Matches)
  | error(Refusal)
  | closing(Closing)

pub Message is Json { tag = :member("type") }

pub data Opened { page: Text }
pub data Matches { handles: List<Handle> }

pub data Description {
  handle: Handle,
  tag: Text,
  attributes: Map<Text, Text>,
  text: Text,
  parent: Handle?,
  children: List<Handle>,
}

pub data Closing { reason: CloseReason }
pub type CloseReason = not_json | line_too_long | idle | full | shutdown

pub data NotJson {}

pub fn parse_request(line: [u8]) -> Request fails Refusal | NotJson {
  json.decode_strict<Request>(line) catch e {
    if e.cause is :not_json { fail NotJson {} }
    fail Refusal(:bad_request, "{e}")
  }
}

pub fn Message.line(self) -> Text { json.encode(self) + "\n" }
