// These tests run the real main on a simulated network and clock, so a wait takes no time and a
// race can be repeated. They write each request with requests.tests, unless it's malformed or its
// exact spelling is what's being tested.
import json
import random
import tasks
import server/scenarios { checkpoint, close, send_sigterm, wait, write_bytes }
import ./call_model { Action, ModelEnding, ModelPage }
import ./changes { Change, Handle }
import ./helpers {
  element, insert, move, orders, remove, replace_with, set, set_text, unset, with_text,
}
import ./requests {
  advance, apply, apply_json, cancel, describe, forget, join, open, propose, query, restore, save,
  wait_until,
}

fn with_server(scenario: fn()) {
  scenarios.run(main, settings: ["--listen", "127.0.0.1:8090"], scenario)
}

// Sends text on the named connection, which stays open, and returns what arrives within a second.
fn exchange(connection: Str, text: Str) -> Text {
  write_bytes(connection, text, 1s).bytes().utf8_lossy().trim_end()
}

fn send(connection: Str, request: Str) -> Text { exchange(connection, "{request}\n") }

fn receive(connection: Str) -> Text { exchange(connection, "") }

// Sends a request that only sets the scene, and so has to succeed.
fn given(connection: Str, request: Str) {
  reply = send(connection, request).lines()[0]
  match json.parse(request).at("op").text()[..] {
    "join" => expect reply.starts_with(`{"type":"opened",`)
    "apply" => expect reply.starts_with(`{"type":"applied",`)
    "wait" => expect reply.starts_with(`{"type":"accepted",`)
    "advance" => expect reply.starts_with(`{"type":"advanced",`)
    "restore" => expect reply.starts_with(`{"type":"restored",`)
    "save" => expect reply == `{"type":"saved"}`
    "forget" => expect reply == `{"type":"forgotten"}`
    else => panic("that request sets no scene")
  }
}

// Returns the new page's token.
fn open_page(connection: Str) -> Text { json.parse(send(connection, open())).at("page").text() }

// Returns the selector's matches, as in "[2,3]".
fn found(connection: Str, selector: Str) -> Text {
  json.parse(send(connection, query(selector))).at("handles").json()
}

fn error_code(reply: Str) -> Text { json.parse(reply).at("code").text() }

// Returns the endings among these lines, as in "1 appeared [2]".
fn endings(lines: Str) -> List<Text> {
  lines.lines().filter(line => line.starts_with(`{"type":"ended"`)).map(line => {
    ending = json.parse(line)
    "{ending.at("call").int()} {ending.at("outcome").text()} {ending.at("handles").json()}"
  })
}

fn add_button() -> Change { insert(1, element("button id=go")) }

fn add_nested(depth: Int) -> Text {
  nested = `{"tag":"a","children":[`.repeat(depth) + "]}".repeat(depth)
  apply_json([`{"op":"insert","parent":1,"element":` + nested + "}"])
}

// Opens a page on connection a, fills it, and saves it as "start" at revision 1. It's html 1, with
// ul#jobs 2 (which has li 3 and li 4) and p.status 5.
fn open_jobs() -> Text {
  page = open_page("a")
  jobs = element("ul id=jobs", [with_text("li", "Queued"), with_text("li", "Queued")])
  given("a", apply([insert(1, jobs), insert(1, with_text("p class=status", "Idle"))]))
  given("a", save("start"))
  page
}

// The targets for an element that has this handle in both of the versions a and b.
fn in_both(handle: Handle) -> List<(Str, Handle)> { [("a", handle), ("b", handle)] }

fn request_for(action: Action) -> Text {
  match action {
    :apply(batch) => apply(batch)
    :wait(pattern, :appear, timeout) => wait_until(pattern.text(), "appears", timeout_ms: timeout)
    :wait(pattern, :vanish, timeout) => wait_until(pattern.text(), "vanishes", timeout_ms: timeout)
    :wait(pattern, :settle(quiet), timeout) => wait_until(pattern.text(), "settles", quiet, timeout)
    :advance(span) => advance(span)
    :cancel(id) => cancel(id)
    :save(name) => save(name)
    :restore(name) => restore(name)
  }
}

fn line_for(ending: ModelEnding) -> Text {
  ModelEnding { call, outcome, handles, revision, time, .. } = ending
  `{"type":"ended","call":`
    + "{call},\"outcome\":\"{outcome}\",\"handles\":{json.encode(handles)},"
    + "\"revision\":{revision},\"time_ms\":{time}}"
}

test "a page lasts until its last connection ends" with scenarios {
  with_server(() => {
    page = open_page("a")
    expect open_page("other") != page
    expect send("b", join(page)) == `{"type":"opened","page":"` + page + `"}`

    close("a")
    wait(1h)
    expect send("c", join(page)).contains("opened")

    close("b")
    close("c")
    wait(1s)
    expect error_code(send("d", join(page))) == "no_such_page"
  })
}

test "a connection keeps to one page" with scenarios {
  with_server(() => {
    page = open_page("a")
    _ = open_page("b")
    expect error_code(send("b", join(page))) == "bad_request"
    expect error_code(send("b", open())) == "bad_request"
  })
}

test "a bad request is refused, and a line that isn't JSON ends the connection" with scenarios {
  with_server(() => {
    expect error_code(send("a", `{"op":"fly"}`)) == "bad_request"
    expect error_code(send("a", `{"op":"open","typo":1}`)) == "bad_request"

    reply = write_bytes("a", "hello\n{open()}\n", 1s)
    expect reply.bytes() == `{"type":"closing","reason":"not_json"}` + "\n"
    expect reply.is_closed()
  })
}

test "a line may end in CR LF, and an empty one ends the connection" with scenarios {
  with_server(() => {
    _ = open_page("a")
    given("a", wait_until("p", "appears"))
    request = query("html")
    expect exchange("a", "{request}\r\n\n{request}\n").lines() == [
      `{"type":"matches","handles":[1]}`,
      `{"type":"ended","call":1,"outcome":"canceled","handles":[],"revision":0,"time_ms":0}`,
      `{"type":"closing","reason":"not_json"}`,
    ]
  })
}

test "half of a surrogate pair is refused, and a whole one is a character" with scenarios {
  with_server(() => {
    _ = open_page("a")
    add_p: Text = `{"op":"insert","parent":1,"element":{"tag":"p"}}`
    refusal = send("a", apply_json([add_p, `{"op":"set_text","handle":2,"text":"\ud83d"}`]))
    expect error_code(refusal) == "bad_request" and not refusal.contains(`"change":`)
    expect found("a", "*") == "[1]"

    expect send("a", apply_json([add_p, `{"op":"set_text","handle":2,"text":"\ud83d\ude00"}`]))
      == `{"type":"applied","revision":1,"created":[2],"ended":[]}`
    expect json.parse(send("a", describe(2))).at("text").text() == "😀"
  })
}

test "a shutdown doesn't wait for an idle client" with scenarios {
  with_server(() => {
    _ = open_page("a")
    since = checkpoint()
    send_sigterm()
    expect since.exit_codes() == [0]
    expect checkpoint().at - since.at < 1000
    expect receive("a") == `{"type":"closing","reason":"shutdown"}`
  })
}

test "an element's optional fields may be given, and empty" with scenarios {
  with_server(() => {
    _ = open_page("a")
    bare = `{"tag":"p","attributes":{},"text":"","children":[]}`
    given("a", apply_json([`{"op":"insert","parent":1,"element":` + bare + "}"]))
    expect found("a", "p:empty") == "[2]"
  })
}

test "those who share a page see its changes, and others don't" with scenarios {
  with_server(() => {
    expect error_code(send("a", apply([add_button()]))) == "bad_request"
    given("b", join(open_page("a")))
    _ = open_page("other")
    expect send("a", apply([add_button(), set_text(2, "Go")]))
      == `{"type":"applied","revision":1,"created":[2],"ended":[]}`

    expect send("b", describe(2))
      == `{"type":"element","handle":2,"tag":"button","attributes":{"id":"go"},"text":"Go",`
        + `"parent":1,"children":[]}`

    expect error_code(send("other", describe(2))) == "no_such_handle"
  })
}

test "an element's children are described in page order, and not in order of age" with scenarios {
  with_server(() => {
    _ = open_page("a")
    given("a", apply([add_button(), add_button(), move(3, 1, before: 2)]))
    expect send("a", describe(1))
      == `{"type":"element","handle":1,"tag":"html","attributes":{},"text":"","children":[3,2]}`
  })
}

test "a batch with a bad change leaves no trace" with scenarios {
  with_server(() => {
    _ = open_page("a")
    expect send("a", apply([add_button(), remove(1)]))
      == `{"type":"error","code":"bad_place","message":"the root has to stay where it is",`
        + `"change":1}`

    expect send("a", describe(1)).ends_with(`"children":[]}`)
    expect send("a", apply([add_button()]))
      == `{"type":"applied","revision":1,"created":[2],"ended":[]}`
  })
}

test "clients that insert at once get different handles" with scenarios {
  with_server(() => {
    page = open_page("owner")
    for i in 0..3 { given("client-{i}", join(page)) }
    replies =
      simulate(only: [], () => tasks.map_index(3, i => send("client-{i}", apply([add_button()]))))
    expect replies.map(reply => json.parse(reply).at("created").item(0).int()).sorted() == [2, 3, 4]
  })
}

test "a query searches the page as it is now" with scenarios {
  with_server(() => {
    _ = open_page("a")
    expect send("a", query("#go")) == `{"type":"matches","handles":[]}`
    given("a", apply([add_button(), add_button()]))
    expect send("a", query("#go")) == `{"type":"matches","handles":[2,3]}`
    expect error_code(send("a", query("a:hover"))) == "bad_selector"
  })
}

test "a call ends when another connection's batch makes its element appear" with scenarios {
  with_server(() => {
    given("extension", join(open_page("test")))
    expect send("extension", wait_until("#go", "appears"))
      == `{"type":"accepted","call":1,"ended":[]}`
    wait(1h)
    expect send("test", apply([add_button()]))
      == `{"type":"applied","revision":1,"created":[2],"ended":[1]}`
    expect receive("extension")
      == `{"type":"ended","call":1,"outcome":"appeared","handles":[2],"revision":1,"time_ms":0}`

    given("test", apply([add_button()]))
    expect receive("extension") == ""
  })
}

test "a silent connection hears of every kind of ending that another causes" with scenarios {
  with_server(() => {
    page = open_page("test")
    given("test", apply([add_button()]))
    for name in ["vanish", "settle", "time-out", "bystander"] { given(name, join(page)) }
    given("vanish", wait_until("#go", "vanishes"))
    given("settle", wait_until("html", "settles", quiet_ms: 10))
    given("time-out", wait_until("p", "appears", timeout_ms: 20))
    given("bystander", wait_until("p", "appears"))

    given("test", apply([remove(2)]))
    expect endings(receive("vanish")) == ["1 vanished []"]
    given("test", advance(10))
    expect endings(receive("settle")) == ["2 settled [1]"]
    given("test", advance(10))
    expect endings(receive("time-out")) == ["3 timed_out []"]
    expect ["test", "vanish", "settle", "time-out", "bystander"].all(name => receive(name) == "")
  })
}

test "a call that has nothing to wait for ends right after its reply" with scenarios {
  with_server(() => {
    _ = open_page("a")
    lines = send("a", wait_until("#go", "vanishes"))
    expect lines.lines()[0] == `{"type":"accepted","call":1,"ended":[1]}`
    expect endings(lines) == ["1 vanished []"]
  })
}

test "a call doesn't see the middle of a batch" with scenarios {
  with_server(() => {
    _ = open_page("a")
    given("a", wait_until("#go", "appears"))
    expect endings(send("a", apply([add_button(), remove(2)]))) == []
    expect endings(send("a", apply([add_button(), remove(9)]))) == []
    expect endings(send("a", apply([add_button()]))) == ["1 appeared [3]"]

    given("a", wait_until("#go", "vanishes"))
    expect endings(send("a", apply([remove(3), add_button()]))) == []
    expect error_code(send("a", describe(3))) == "removed"
    expect endings(send("a", apply([unset(4, "id")]))) == ["2 vanished []"]
  })
}

test "only a call's own connection can cancel it" with scenarios {
  with_server(() => {
    given("b", join(open_page("a")))
    given("a", wait_until("#go", "appears"))
    expect error_code(send("b", cancel(1))) == "no_such_call"
    expect error_code(send("a", cancel(2))) == "no_such_call"
    expect endings(send("a", cancel(1))) == ["1 canceled []"]
    expect send("a", cancel(1)) == `{"type":"canceled","ended":[]}`
  })
}

test "a call ends once when a cancel races with two batches" with scenarios {
  with_server(() => {
    page = open_page("client-0")
    for i in 1..3 { given("client-{i}", join(page)) }
    given("client-0", wait_until("#go", "appears"))
    replies = simulate(only: [], () => tasks.map_index(3, i => {
      if i == 0 { send("client-0", cancel(1)) } else { send("client-{i}", apply([add_button()])) }
    }))

    expect replies.count(reply => reply.contains(`"ended":[1]`)) == 1
    expect receive("client-0") == ""
    if replies[0].starts_with(`{"type":"canceled"`) {
      expect endings(replies[0]) == ["1 canceled []"]
    } else {
      expect endings(replies[0]) == ["1 appeared [2]"]
    }
  })
}

test "a call's ending follows its reply, when a batch races with the wait" with scenarios {
  with_server(() => {
    given("b", join(open_page("a")))
    replies = simulate(only: [], () => tasks.map_index(2, i => {
      if i == 0 {
        send("a", wait_until("#go", "appears"))
      } else {
        send("b", apply([add_button()]))
      }
    }))

    heard = replies[0] + "\n" + receive("a")
    expect heard.starts_with(`{"type":"accepted","call":1,`)
    expect endings(heard) == ["1 appeared [2]"]
  })
}

test "an ending comes before a refusal that its batch led to" with scenarios {
  with_server(() => {
    given("b", join(open_page("a")))
    given("a", apply([add_button()]))
    given("a", wait_until("#go", "vanishes"))
    replies = simulate(only: [], () => tasks.map_index(2, i => {
      if i == 0 { send("a", describe(2)) } else { send("b", apply([remove(2)])) }
    }))

    heard = (replies[0] + "\n" + receive("a")).trim().lines()
    kinds = heard.map(line => json.parse(line).at("type").text())
    expect kinds == ["element", "ended"] or kinds == ["ended", "error"]
  })
}

test "a connection's calls go with it, and others' stay" with scenarios {
  with_server(() => {
    given("b", join(open_page("a")))
    given("a", wait_until("#go", "appears"))
    given("b", wait_until("#go", "appears"))
    close("a")
    wait(1s)
    expect send("b", apply([add_button()])).contains(`"ended":[2]`)
  })
}

test "a client hears that its calls are canceled before the server hangs up" with scenarios {
  with_server(() => {
    for name in ["a", "b", "stalled"] {
      _ = open_page(name)
      given(name, wait_until("#go", "appears"))
    }

    canceled =
      `{"type":"ended","call":1,"outcome":"canceled","handles":[],"revision":0,"time_ms":0}`
    expect send("a", "oops").lines() == [canceled, `{"type":"closing","reason":"not_json"}`]

    _ = exchange("stalled", `{"op":`)
    wait(61s)
    expect receive("stalled").lines() == [canceled, `{"type":"closing","reason":"idle"}`]

    send_sigterm()
    expect receive("b").lines() == [canceled, `{"type":"closing","reason":"shutdown"}`]
  })
}

test "each of a connection's calls is canceled when it ends, oldest first" with scenarios {
  with_server(() => {
    given("b", join(open_page("a")))
    for name in ["a", "b", "a", "a"] { given(name, wait_until("#go", "appears")) }
    expect endings(send("a", "oops")) == ["1 canceled []", "3 canceled []", "4 canceled []"]
    expect endings(send("b", apply([add_button()]))) == ["2 appeared [2]"]
  })
}

// The first batch's endings are more than a socket holds, so the rest come while the server is
// stuck.
test "a client that's slow to read still hears each ending once, in order" with scenarios {
  set_time_limit(120s)
  with_server(() => {
    given("slow", join(open_page("test")))
    for _ in 0..100 { given("slow", wait_until("#go", "appears")) }
    for tag in ["p", "q"] { given("slow", wait_until(tag, "appears")) }
    given("test", apply(List.filled(500, add_button())))
    for tag in ["q", "p"] { given("test", apply([insert(1, element("{tag} id=go"))])) }

    buttons = json.encode(List.filled_by(500, i => i + 2))
    expect endings(receive("slow"))
      == List.filled_by(100, i => "{i + 1} appeared {buttons}")
        + ["102 appeared [502]", "101 appeared [503]"]
  })
}

test "only the page's own clock times a call out or lets it settle" with scenarios {
  with_server(() => {
    _ = open_page("a")
    given("a", wait_until("p", "appears", timeout_ms: 500))
    given("a", wait_until("html", "settles", quiet_ms: 100))
    wait(1h)
    expect receive("a") == ""
    expect send("a", advance(600)).lines() == [
      `{"type":"advanced","time_ms":600,"ended":[2,1]}`,
      `{"type":"ended","call":2,"outcome":"settled","handles":[1],"revision":0,"time_ms":100}`,
      `{"type":"ended","call":1,"outcome":"timed_out","handles":[],"revision":0,"time_ms":500}`,
    ]
  })
}

test "a call on a sibling settles with one on its match, whatever comes after it" with scenarios {
  with_server(() => {
    _ = open_page("a")
    given("a", apply([insert(1, element("h2")), insert(1, element("ul"))]))
    given("a", wait_until("h2 + ul", "settles", quiet_ms: 100))
    given("a", wait_until("ul", "settles", quiet_ms: 100))
    given("a", advance(60))
    given("a", apply([insert(3, element("li"))]))
    given("a", advance(60))
    given("a", apply([insert(1, element("p"))]))
    expect send("a", advance(39)) == `{"type":"advanced","time_ms":159,"ended":[]}`
    expect send("a", advance(1)).lines() == [
      `{"type":"advanced","time_ms":160,"ended":[1,2]}`,
      `{"type":"ended","call":1,"outcome":"settled","handles":[3],"revision":3,"time_ms":160}`,
      `{"type":"ended","call":2,"outcome":"settled","handles":[3],"revision":3,"time_ms":160}`,
    ]
  })
}

test "a time that's missing, misplaced or out of range is refused" with scenarios {
  with_server(() => {
    _ = open_page("a")
    for request in [
      wait_until("p", "settles"),
      wait_until("p", "appears", quiet_ms: 1),
      wait_until("p", "appears", timeout_ms: -1),
      advance(-1),
      advance(Int.max_value()),
    ] {
      expect error_code(send("a", request)) == "bad_request"
    }
  })
}

test "a saved version stays as it was" with scenarios {
  with_server(() => {
    _ = open_page("a")
    given("a", apply([add_button()]))
    expect send("a", save("v1")) == `{"type":"saved"}`
    given("a", apply([set(2, "id", "stop"), add_button()]))

    in_v1 = query("#go", version: "v1")
    expect send("a", in_v1) == `{"type":"matches","handles":[2]}`
    expect send("a", query("#go")) == `{"type":"matches","handles":[3]}`
    expect send("a", forget("v1")) == `{"type":"forgotten"}`
    expect error_code(send("a", in_v1)) == "no_such_version"
  })
}

test "a version's name has 1 to 200 bytes" with scenarios {
  with_server(() => {
    _ = open_page("a")
    given("a", apply([insert(1, with_text("p", "😀"))]))
    longest = "é".repeat(100)
    given("a", save(longest))
    expect send("a", query("p", version: longest)) == `{"type":"matches","handles":[2]}`

    for name in ["{longest}x", ""] { expect error_code(send("a", save(name))) == "bad_request" }
  })
}

test "a restore puts back text, attributes and order" with scenarios {
  with_server(() => {
    _ = open_jobs()
    edits = [set_text(3, "Done"), set(4, "class", "late"), unset(5, "class"), move(4, 2, before: 3)]
    given("a", apply(edits))
    expect send("a", restore("start")) == `{"type":"restored","revision":3,"ended":[]}`
    expect found("a", "li") == "[3,4]" and found("a", ".status") == "[5]"
    expect found("a", ":text(Done), .late") == "[]"
  })
}

test "a page can go back and forth between its versions" with scenarios {
  with_server(() => {
    _ = open_jobs()
    given("a", apply([set_text(5, "Busy")]))
    given("a", save("busy"))
    for (version, status) in [("start", "Idle"), ("busy", "Busy"), ("start", "Idle")] {
      given("a", restore(version))
      expect found("a", "p:text({status})") == "[5]"
    }
  })
}

test "a restore ends calls on every connection" with scenarios {
  with_server(() => {
    given("b", join(open_jobs()))
    given("a", apply([set_text(5, "Busy")]))
    given("a", wait_until("p:text(Idle)", "appears"))
    given("b", wait_until(":text(Busy)", "vanishes"))
    expect send("a", restore("start")).lines() == [
      `{"type":"restored","revision":3,"ended":[1,2]}`,
      `{"type":"ended","call":1,"outcome":"appeared","handles":[5],"revision":3,"time_ms":0}`,
    ]
    expect endings(receive("b")) == ["2 vanished []"]
  })
}

test "a restore only disturbs the calls whose matches it changes" with scenarios {
  with_server(() => {
    _ = open_jobs()
    given("a", apply([set_text(5, "Busy")]))
    given("a", wait_until("#jobs", "settles", quiet_ms: 100))
    given("a", wait_until("p", "settles", quiet_ms: 100))
    given("a", advance(60))
    expect send("a", restore("start")) == `{"type":"restored","revision":3,"ended":[]}`
    expect send("a", advance(40)).lines() == [
      `{"type":"advanced","time_ms":100,"ended":[1]}`,
      `{"type":"ended","call":1,"outcome":"settled","handles":[2],"revision":3,"time_ms":100}`,
    ]
    expect send("a", advance(60)).lines() == [
      `{"type":"advanced","time_ms":160,"ended":[2]}`,
      `{"type":"ended","call":2,"outcome":"settled","handles":[5],"revision":3,"time_ms":160}`,
    ]
  })
}

test "a restore counts as a revision even if nothing differs, unless it's refused" with scenarios {
  with_server(() => {
    _ = open_jobs()
    expect send("a", restore("start")) == `{"type":"restored","revision":2,"ended":[]}`
    expect error_code(send("a", restore("other"))) == "no_such_version"
    expect error_code(send("a", `{"op":"restore"}`)) == "bad_request"
    expect send("a", restore("start")) == `{"type":"restored","revision":3,"ended":[]}`
  })
}

test "a restore can put an element back above one that it's now below" with scenarios {
  with_server(() => {
    _ = open_jobs()
    given("a", apply([move(2, 5)]))
    given("a", save("inside"))
    given("a", apply([move(2, 1), move(5, 3)]))
    expect send("a", restore("inside")) == `{"type":"restored","revision":4,"ended":[]}`
    expect found("a", "p > ul > li") == "[3,4]"
    given("a", restore("start"))
    expect found("a", "html > *") == "[2,5]"
  })
}

test "a restore removes what was added since, and doesn't turn the clock back" with scenarios {
  with_server(() => {
    _ = open_jobs()
    given("a", advance(160))
    given("a", apply([insert(1, element("div"))]))
    given("a", wait_until("div", "vanishes"))
    expect send("a", restore("start")).lines() == [
      `{"type":"restored","revision":3,"ended":[1]}`,
      `{"type":"ended","call":1,"outcome":"vanished","handles":[],"revision":3,"time_ms":160}`,
    ]
  })
}

test "an element comes back with a new handle, and its version keeps the old one" with scenarios {
  with_server(() => {
    _ = open_page("a")
    given("a", apply([add_button()]))
    given("a", save("v1"))
    given("a", apply([remove(2)]))
    given("a", wait_until("#go", "appears"))
    expect endings(send("a", restore("v1"))) == ["1 appeared [3]"]
    expect error_code(send("a", describe(2))) == "removed"
    expect send("a", query("#go", version: "v1")) == `{"type":"matches","handles":[2]}`

    given("a", restore("v1"))
    expect found("a", "#go") == "[4]"
    given("a", forget("v1"))
    expect error_code(send("a", restore("v1"))) == "no_such_version"
    expect send("a", apply([add_button()]))
      == `{"type":"applied","revision":5,"created":[5],"ended":[]}`
  })
}

test "nobody sees part of a restore, when two race with a query" with scenarios {
  with_server(() => {
    page = open_page("waiter")
    for i in 0..3 { given("client-{i}", join(page)) }
    given("waiter", apply([insert(1, element("a")), insert(1, element("b"))]))
    given("waiter", save("v0"))
    given("waiter", apply([move(2, 3)]))
    given("waiter", save("v1"))
    given("waiter", apply([move(2, 1), move(3, 2)]))

    // Every revision has both elements, and only v1 has the a inside the b.
    given("waiter", wait_until("html:has(a):has(b)", "vanishes"))
    given("waiter", wait_until("b > a", "appears"))
    replies = simulate(only: [], () => tasks.map_index(3, i => {
      if i < 2 { send("client-{i}", restore("v{i}")) } else { found("client-2", "html > *") }
    }))

    revisions = replies[..2].map(reply => json.parse(reply).at("revision").int())
    expect revisions.sorted() == [4, 5]
    expect replies[0].ends_with(`"ended":[]}`) and replies[1].ends_with(`"ended":[2]}`)
    expect replies[2] is "[2]" | "[2,3]" | "[3]"
    expect endings(receive("waiter")) == ["2 appeared [2]"]
    expect found("waiter", "html > *") == if revisions[0] == 5 { "[2,3]" } else { "[3]" }
  })
}

test "a proposal finds an element and the one that replaced it" with scenarios {
  with_server(() => {
    _ = open_page("a")
    given("a", apply([add_button()]))
    given("a", save("v1"))
    given("a", apply([replace_with(2, element("a id=go"))]))
    given("a", save("v2"))

    expect send("a", propose([("v1", 2), ("v2", 3)])) == `{"type":"proposal","selector":"#go"}`
    expect error_code(send("a", propose([("v1", 2), ("v2", 2)]))) == "no_such_handle"
    expect error_code(send("a", propose([("v1", 2), ("v9", 3)]))) == "no_such_version"
    expect error_code(send("a", propose([]))) == "bad_request"
  })
}

test "rows that differ only in text get a proposal, if it may use text" with scenarios {
  with_server(() => {
    _ = open_page("a")
    given("a", apply(orders()))
    given("a", save("a"))
    given("a", apply([move(9, 2, before: 3)]))
    given("a", save("b"))

    expect error_code(send("a", propose(in_both(14)))) == "no_selector"
    expect error_code(send("a", propose(in_both(14), use_text: false))) == "no_selector"
    by_text = propose(in_both(14), use_text: true)
    expect error_code(send("a", by_text.replace("true", `"yes"`))) == "bad_request"
    expect json.parse(send("a", by_text)).at("selector").text() == `tr:has(:text("#1042")) button`
    for use_text in [none, some(true)] {
      expect send("a", propose(in_both(15), use_text)) == `{"type":"proposal","selector":"p"}`
    }
  })
}

test "an id that stays is found behind new wrappers, in either order" with scenarios {
  with_server(() => {
    _ = open_page("a")
    given("a", apply([
      insert(1, element("div id=cart class=card+p-4", [with_text("button", "Buy")])),
      insert(1, element("div id=saved class=card+p-4", [element("button")])),
    ]))
    given("a", save("a"))
    ad = element("div id=ad class=card+p-4", [element("button")])
    given("a", apply([
      insert(2, element("div class=card+p-4")),
      move(3, 6),
      unset(2, "class"),
      insert(1, ad, before: 2),
    ]))
    given("a", save("b"))

    for use_text in [none, some(true)] {
      for targets in [in_both(3), in_both(3).reversed()] {
        expect send("a", propose(targets, use_text))
          == `{"type":"proposal","selector":"#cart button"}`
      }
    }
  })
}

test "a proposal uses an id of 199 bytes, and none that's longer" with scenarios {
  id = "x".repeat(each(199, 200))
  with_server(() => {
    _ = open_page("a")
    for it in [id[..], "other"] {
      given("a", apply([insert(1, element("div id={it}", [element("button")]))]))
    }

    given("a", save("a"))
    given("a", apply([move(2, 1)]))
    given("a", save("b"))

    reply = send("a", propose(in_both(3)))
    if id.size == 199 {
      expect json.parse(reply).at("selector").text() == "#{id} *"
    } else {
      expect error_code(reply) == "no_selector"
    }
  })
}

test "one change can nest 256 elements, and a deeper one is refused" with scenarios {
  with_server(() => {
    _ = open_page("a")
    expect send("a", add_nested(256)).contains("applied")
    expect error_code(send("a", add_nested(257))) == "bad_request"
    expect error_code(send("a", add_nested(2000))) == "bad_request"
  })
}

// Clients 0 to 2 share a page. Client 3 has another, whose calls have the same numbers.
test "each connection hears just its own endings, without asking" (seed: u64) with scenarios {
  set_time_limit(120s)
  with_server(() => {
    token = open_page("client-0")
    for client in 1..3 { given("client-{client}", join(token)) }
    _ = open_page("client-3")

    var rng = random.new(seed), models = [ModelPage {}, ModelPage {}]
    for _ in 0..72 {
      actor = rng.below(4)
      action = models[actor / 3].random_action(edit rng)
      expected = models[actor / 3].act(actor, action)
      lines = send("client-{actor}", request_for(action)).lines().map(line => copy line)
      if action is :save(_) {
        expect lines[0] == `{"type":"saved"}`
      } else if expected is some(ended) {
        expect json.parse(lines[0]).at("ended").json() == json.encode(ended.map(it => it.call))
      } else {
        expect json.parse(lines[0]).at("type").text() == "error"
      }

      for client in 0..4 {
        heard = if client == actor { lines[1..].join("\n") } else { receive("client-{client}") }
        expect heard
          == (expected else []).filter(it => it.client == client).map(line_for).join("\n")
      }
    }
  })
}
