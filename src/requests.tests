// Writes requests as a client would. It spells out every name itself, and doesn't use the server's
// own encoding, so that a test notices if one changes.
import json
import ./changes { Change, Handle, NewElement }

pub fn open() -> Text { op("open", []) }

pub fn join(page: Str) -> Text { op("join", [text("page", page)]) }

pub fn apply(changes: [Change]) -> Text { apply_json(changes.map(change_json)) }

// For changes that have to be spelled in just one way.
pub fn apply_json(changes: [Text]) -> Text { op("apply", [list("changes", changes)]) }

pub fn query(selector: Str, version: Str? = none) -> Text {
  op("query", [text("selector", selector), text("version", version)])
}

pub fn describe(handle: Handle) -> Text { op("describe", [int("handle", handle)]) }

pub fn wait_until(
  selector: Str,
  until: Str,
  quiet_ms: Int? = none,
  timeout_ms: Int? = none,
) -> Text {
  op("wait", [
    text("selector", selector),
    text("until", until),
    int("quiet_ms", quiet_ms),
    int("timeout_ms", timeout_ms),
  ])
}

pub fn cancel(call: Int) -> Text { op("cancel", [int("call", call)]) }

pub fn advance(ms: Int) -> Text { op("advance", [int("ms", ms)]) }

pub fn save(version: Str) -> Text { op("save", [text("version", version)]) }

pub fn restore(version: Str) -> Text { op("restore", [text("version", version)]) }

pub fn forget(version: Str) -> Text { op("forget", [text("version", version)]) }

// Each target is a version and a handle.
pub fn propose(targets: [(Str, Handle)], use_text: Bool? = none) -> Text {
  named =
    targets.map(((version, handle)) => object([text("version", version), int("handle", handle)]))
  op("propose", [list("targets", named), bool("use_text", use_text)])
}

fn change_json(change: Change) -> Text {
  match change {
    :insert(it) => op("insert", [
      int("parent", it.parent),
      int("before", it.before),
      member("element", element_json(it.element)),
    ])
    :replace(it) =>
      op("replace", [int("handle", it.handle), member("element", element_json(it.element))])
    :remove(it) => op("remove", [int("handle", it.handle)])
    :move(it) =>
      op("move", [int("handle", it.handle), int("parent", it.parent), int("before", it.before)])
    :set_attribute(it) => op("set_attribute", [
      int("handle", it.handle),
      text("name", it.name),
      text("value", it.value),
    ])
    :remove_attribute(it) =>
      op("remove_attribute", [int("handle", it.handle), text("name", it.name)])
    :set_text(it) => op("set_text", [int("handle", it.handle), text("text", it.text)])
  }
}

// It leaves out the fields that are empty.
fn element_json(it: NewElement) -> Text {
  object([
    text("tag", it.tag),
    if it.attributes.is_empty() { none } else { member("attributes", json.encode(it.attributes)) },
    if it.text.is_empty() { none } else { text("text", it.text) },
    if it.children.is_empty() { none } else { list("children", it.children.map(element_json)) },
  ])
}

// A member of a JSON object, as in `"ms":5`, or none if it's left out.
type Member = Text?

fn member(name: Str, written: Str) -> Member { "{json.quote(name)}:{written}" }

fn text(name: Str, value: Str?) -> Member { member(name, json.quote(try value)) }

fn int(name: Str, value: Int?) -> Member { member(name, "{try value}") }

fn bool(name: Str, value: Bool?) -> Member { member(name, "{try value}") }

fn list(name: Str, items: [Text]) -> Member { member(name, "[{items.join(",")}]") }

fn object(members: [Member]) -> Text { `{` + members.filter_map(it => copy it).join(",") + "}" }

fn op(name: Str, members: [Member]) -> Text { object([text("op", name)] + members) }
