// What travels over a connection: one JSON object on each line.
import json { Json }
import ./calls { CallId, Ending, Millis, Outcome, Verdict }
import ./changes { Change, Handle }
import ./refusal { Refusal }
import ./versions { VersionName, VersionedHandle, max_versions }

pub type Request =
  | open
  | join(Join)
  | apply(Apply)
  | describe(Describe)
  | query(Query)
  | wait(Wait)
  | cancel(Cancel)
  | advance(Advance)
  | save(Version)
  | restore(Version)
  | forget(Version)
  | propose(Propose)

pub Request is Json { tag = :member("op") }

pub data Join { page: Text }
pub data Apply { changes: List<Change> }
pub data Describe { handle: Handle }
pub data Query { selector: Text, version: VersionName? = none }
pub data Wait { selector: Text, until: Until, quiet_ms: Millis? = none, timeout_ms: Millis? = none }
pub type Until = appears | vanishes | settles
pub data Cancel { call: CallId }
pub data Advance { ms: Millis }
pub data Version { version: VersionName }
pub data Propose { targets: Targets, use_text: Bool = false }
pub type Targets = List<VersionedHandle> where 1 <= it.size <= max_versions

// Each request gets one reply, in order. Only `ended` and `closing` aren't replies.
pub type Message =
  | opened(Opened)
  | applied(Applied)
  | element(Description)
  | matches(Matches)
  | accepted(Accepted)
  | canceled(Canceled)
  | advanced(Advanced)
  | saved
  | restored(Restored)
  | forgotten
  | proposal(Proposal)
  | error(Refusal)
  | ended(Ended)
  | closing(Closing)

pub Message is Json { tag = :member("type") }

pub data Opened { page: Text }
pub data Matches { handles: List<Handle> }
pub data Proposal { selector: Text }

// In these replies, `ended` lists the calls that the request ended, whoever opened them.
pub data Applied { revision: Int, created: List<Handle>, ended: List<CallId> }
pub data Restored { revision: Int, ended: List<CallId> }
pub data Accepted { call: CallId, ended: List<CallId> }
pub data Canceled { ended: List<CallId> }
pub data Advanced { time_ms: Millis, ended: List<CallId> }

pub data Ended {
  call: CallId,
  outcome: Outcome,
  handles: List<Handle>,
  revision: Int,
  time_ms: Int,
}

pub data Description {
  handle: Handle,
  tag: Text,
  attributes: Map<Text, Text>,
  text: Text,
  parent: Handle?,
  children: List<Handle>,
}

pub data Closing { reason: CloseReason }
pub type CloseReason = not_json | line_too_long | idle | full | shutdown

pub data NotJson {}

pub fn parse_request(line: [u8]) -> Request fails Refusal | NotJson {
  json.decode_strict<Request>(line) catch e {
    if e.cause is :not_json { fail NotJson {} }
    fail Refusal(:bad_request, "{e}")
  }
}

pub fn Message.line(self) -> Text { json.encode(self) + "\n" }

pub fn Message.of_ending(ending: Ending) -> Message {
  Verdict { outcome, handles, revision, time } = ending.verdict
  :ended(Ended { call: ending.call, outcome, handles: handles.value, revision, time_ms: time })
}
