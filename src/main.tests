// These tests run the real main on a simulated network and clock, so a wait takes no time and a
// race can be repeated.
import json
import random
import tasks
import server/scenarios { checkpoint, close, send_sigterm, wait, write_bytes }
import ./call_model { Action, ModelEnding, ModelPage }
import ./changes { Change }
import ./helpers { element, insert, move, orders, set, set_text, unset, with_text }

fn with_server(scenario: fn()) {
  scenarios.run(main, settings: ["--listen", "127.0.0.1:8090"], scenario)
}

// Sends text on the named connection, which stays open, and returns what arrives within a second.
fn exchange(connection: Str, text: Str) -> Text {
  write_bytes(connection, text, 1s).bytes().utf8_lossy().trim_end()
}

fn send(connection: Str, request: Str) -> Text { exchange(connection, "{request}\n") }

fn receive(connection: Str) -> Text { exchange(connection, "") }

// Returns the new page's token.
fn open(connection: Str) -> Text {
  json.parse(send(connection, `{"op":"open"}`)).at("page").text()
}

fn join(connection: Str, page: Str) -> Text {
  send(connection, `{"op":"join","page":` + json.quote(page) + "}")
}

fn error_code(reply: Str) -> Text { json.parse(reply).at("code").text() }

fn apply(connection: Str, changes: [Str]) -> Text {
  send(connection, `{"op":"apply","changes":[` + changes.join(",") + "]}")
}

fn query(connection: Str, selector: Str) -> Text {
  send(connection, `{"op":"query","selector":` + json.quote(selector) + "}")
}

fn wait_until(connection: Str, selector: Str, until: Str) -> Text {
  send(
    connection,
    json.object().put("op", "wait").put("selector", selector).put("until", until).finish(),
  )
}

// Returns the endings among these lines, as in "1 appeared [2]".
fn endings(lines: Str) -> List<Text> {
  lines.lines().filter(line => line.starts_with(`{"type":"ended"`)).map(line => {
    ending = json.parse(line)
    "{ending.at("call").int()} {ending.at("outcome").text()} {ending.at("handles").json()}"
  })
}

const add_button = `{"op":"insert","parent":1,"element":{"tag":"button","attributes":{"id":"go"}}}`

test "a page lasts until its last connection ends" with scenarios {
  with_server(() => {
    page = open("a")
    expect open("other") != page
    expect join("b", page) == `{"type":"opened","page":"` + page + `"}`

    close("a")
    wait(1h)
    expect join("c", page).contains("opened")

    close("b")
    close("c")
    wait(1s)
    expect error_code(join("d", page)) == "no_such_page"
  })
}

test "a connection keeps to one page" with scenarios {
  with_server(() => {
    page = open("a")
    _ = open("b")
    expect error_code(join("b", page)) == "bad_request"
    expect error_code(send("b", `{"op":"open"}`)) == "bad_request"
  })
}

test "a bad request is refused, and a line that isn't JSON ends the connection" with scenarios {
  with_server(() => {
    expect error_code(send("a", `{"op":"fly"}`)) == "bad_request"
    expect error_code(send("a", `{"op":"open","typo":1}`)) == "bad_request"

    reply = write_bytes("a", "hello\n" + `{"op":"open"}` + "\n", 1s)
    expect reply.bytes() == `{"type":"closing","reason":"not_json"}` + "\n"
    expect reply.is_closed()
  })
}

test "a line may end in CR LF, and an empty one ends the connection" with scenarios {
  with_server(() => {
    _ = open("a")
    _ = wait_until("a", "p", "appears")
    request = `{"op":"query","selector":"html"}`
    expect exchange("a", "{request}\r\n\n{request}\n").lines() == [
      `{"type":"matches","handles":[1]}`,
      `{"type":"ended","call":1,"outcome":"canceled","handles":[],"revision":0,"time_ms":0}`,
      `{"type":"closing","reason":"not_json"}`,
    ]
  })
}

test "half of a surrogate pair is refused, and a whole one is a character" with scenarios {
  with_server(() => {
    _ = open("a")
    add_p = `{"op":"insert","parent":1,"element":{"tag":"p"}}`
    refusal = apply("a", [add_p, `{"op":"set_text","handle":2,"text":"\ud83d"}`])
    expect error_code(refusal) == "bad_request" and not refusal.contains(`"change":`)
    expect found("a", "*") == "[1]"

    expect apply("a", [add_p, `{"op":"set_text","handle":2,"text":"\ud83d\ude00"}`])
      == `{"type":"applied","revision":1,"created":[2],"ended":[]}`
    expect json.parse(send("a", `{"op":"describe","handle":2}`)).at("text").text() == "😀"
  })
}

test "a shutdown doesn't wait for an idle client" with scenarios {
  with_server(() => {
    _ = open("a")
    since = checkpoint()
    send_sigterm()
    expect since.exit_codes() == [0]
    expect checkpoint().at - since.at < 1000
    expect receive("a") == `{"type":"closing","reason":"shutdown"}`
  })
}

test "those who share a page see its changes, and others don't" with scenarios {
  with_server(() => {
    expect error_code(apply("a", [add_button])) == "bad_request"
    _ = join("b", open("a"))
    _ = open("other")
    expect apply("a", [add_button, `{"op":"set_text","handle":2,"text":"Go"}`])
      == `{"type":"applied","revision":1,"created":[2],"ended":[]}`

    expect send("b", `{"op":"describe","handle":2}`)
      == `{"type":"element","handle":2,"tag":"button","attributes":{"id":"go"},"text":"Go",`
        + `"parent":1,"children":[]}`

    expect error_code(send("other", `{"op":"describe","handle":2}`)) == "no_such_handle"
  })
}

test "an element's children are described in page order, and not in order of age" with scenarios {
  with_server(() => {
    _ = open("a")
    _ = apply("a", [add_button, add_button, `{"op":"move","handle":3,"parent":1,"before":2}`])
    expect send("a", `{"op":"describe","handle":1}`)
      == `{"type":"element","handle":1,"tag":"html","attributes":{},"text":"","children":[3,2]}`
  })
}

test "a batch with a bad change leaves no trace" with scenarios {
  with_server(() => {
    _ = open("a")
    expect apply("a", [add_button, `{"op":"remove","handle":1}`])
      == `{"type":"error","code":"bad_place","message":"the root has to stay where it is",`
        + `"change":1}`

    expect send("a", `{"op":"describe","handle":1}`).ends_with(`"children":[]}`)
    expect apply("a", [add_button]) == `{"type":"applied","revision":1,"created":[2],"ended":[]}`
  })
}

test "clients that insert at once get different handles" with scenarios {
  with_server(() => {
    page = open("owner")
    for i in 0..3 { _ = join("client-{i}", page) }
    replies = simulate(only: [], () => tasks.map_index(3, i => apply("client-{i}", [add_button])))
    expect replies.map(reply => json.parse(reply).at("created").item(0).int()).sorted() == [2, 3, 4]
  })
}

test "a query searches the page as it is now" with scenarios {
  with_server(() => {
    _ = open("a")
    expect query("a", "#go") == `{"type":"matches","handles":[]}`
    _ = apply("a", [add_button, add_button])
    expect query("a", "#go") == `{"type":"matches","handles":[2,3]}`
    expect error_code(query("a", "a:hover")) == "bad_selector"
  })
}

test "a call ends when another connection's batch makes its element appear" with scenarios {
  with_server(() => {
    _ = join("extension", open("test"))
    expect wait_until("extension", "#go", "appears") == `{"type":"accepted","call":1,"ended":[]}`
    wait(1h)
    expect apply("test", [add_button])
      == `{"type":"applied","revision":1,"created":[2],"ended":[1]}`
    expect receive("extension")
      == `{"type":"ended","call":1,"outcome":"appeared","handles":[2],"revision":1,"time_ms":0}`

    _ = apply("test", [add_button])
    expect receive("extension") == ""
  })
}

test "a silent connection hears of every kind of ending that another causes" with scenarios {
  with_server(() => {
    page = open("test")
    _ = apply("test", [add_button])
    for name in ["vanish", "settle", "time-out", "bystander"] { _ = join(name, page) }
    _ = wait_until("vanish", "#go", "vanishes")
    _ = send("settle", `{"op":"wait","selector":"html","until":"settles","quiet_ms":10}`)
    _ = send("time-out", `{"op":"wait","selector":"p","until":"appears","timeout_ms":20}`)
    _ = wait_until("bystander", "p", "appears")

    _ = apply("test", [`{"op":"remove","handle":2}`])
    expect endings(receive("vanish")) == ["1 vanished []"]
    _ = send("test", `{"op":"advance","ms":10}`)
    expect endings(receive("settle")) == ["2 settled [1]"]
    _ = send("test", `{"op":"advance","ms":10}`)
    expect endings(receive("time-out")) == ["3 timed_out []"]
    expect ["test", "vanish", "settle", "time-out", "bystander"].all(name => receive(name) == "")
  })
}

test "a call that has nothing to wait for ends right after its reply" with scenarios {
  with_server(() => {
    _ = open("a")
    lines = wait_until("a", "#go", "vanishes")
    expect lines.lines()[0] == `{"type":"accepted","call":1,"ended":[1]}`
    expect endings(lines) == ["1 vanished []"]
  })
}

test "a call doesn't see the middle of a batch" with scenarios {
  with_server(() => {
    _ = open("a")
    _ = wait_until("a", "#go", "appears")
    expect endings(apply("a", [add_button, `{"op":"remove","handle":2}`])) == []
    expect endings(apply("a", [add_button, `{"op":"remove","handle":9}`])) == []
    expect endings(apply("a", [add_button])) == ["1 appeared [3]"]

    _ = wait_until("a", "#go", "vanishes")
    expect endings(apply("a", [`{"op":"remove","handle":3}`, add_button])) == []
    expect error_code(send("a", `{"op":"describe","handle":3}`)) == "removed"
    expect endings(apply("a", [`{"op":"remove_attribute","handle":4,"name":"id"}`]))
      == ["2 vanished []"]
  })
}

test "only a call's own connection can cancel it" with scenarios {
  with_server(() => {
    _ = join("b", open("a"))
    _ = wait_until("a", "#go", "appears")
    expect error_code(send("b", `{"op":"cancel","call":1}`)) == "no_such_call"
    expect error_code(send("a", `{"op":"cancel","call":2}`)) == "no_such_call"
    expect endings(send("a", `{"op":"cancel","call":1}`)) == ["1 canceled []"]
    expect send("a", `{"op":"cancel","call":1}`) == `{"type":"canceled","ended":[]}`
  })
}

test "a call ends once when a cancel races with two batches" with scenarios {
  with_server(() => {
    page = open("client-0")
    for i in 1..3 { _ = join("client-{i}", page) }
    _ = wait_until("client-0", "#go", "appears")
    replies = simulate(only: [], () => tasks.map_index(3, i => {
      if i == 0 {
        send("client-0", `{"op":"cancel","call":1}`)
      } else {
        apply("client-{i}", [add_button])
      }
    }))

    expect replies.count(reply => reply.contains(`"ended":[1]`)) == 1
    expect receive("client-0") == ""
    if replies[0].starts_with(`{"type":"canceled"`) {
      expect endings(replies[0]) == ["1 canceled []"]
    } else {
      expect endings(replies[0]) == ["1 appeared [2]"]
    }
  })
}

test "a call's ending follows its reply, when a batch races with the wait" with scenarios {
  with_server(() => {
    _ = join("b", open("a"))
    replies = simulate(only: [], () => tasks.map_index(2, i => {
      if i == 0 { wait_until("a", "#go", "appears") } else { apply("b", [add_button]) }
    }))

    heard = replies[0] + "\n" + receive("a")
    expect heard.starts_with(`{"type":"accepted","call":1,`)
    expect endings(heard) == ["1 appeared [2]"]
  })
}

test "an ending comes before a refusal that its batch led to" with scenarios {
  with_server(() => {
    _ = join("b", open("a"))
    _ = apply("a", [add_button])
    _ = wait_until("a", "#go", "vanishes")
    replies = simulate(only: [], () => tasks.map_index(2, i => {
      if i == 0 {
        send("a", `{"op":"describe","handle":2}`)
      } else {
        apply("b", [`{"op":"remove","handle":2}`])
      }
    }))

    heard = (replies[0] + "\n" + receive("a")).trim().lines()
    kinds = heard.map(line => json.parse(line).at("type").text())
    expect kinds == ["element", "ended"] or kinds == ["ended", "error"]
  })
}

test "a connection's calls go with it, and others' stay" with scenarios {
  with_server(() => {
    _ = join("b", open("a"))
    _ = wait_until("a", "#go", "appears")
    _ = wait_until("b", "#go", "appears")
    close("a")
    wait(1s)
    expect apply("b", [add_button]).contains(`"ended":[2]`)
  })
}

test "a client hears that its calls are canceled before the server hangs up" with scenarios {
  with_server(() => {
    for name in ["a", "b", "stalled"] {
      _ = open(name)
      _ = wait_until(name, "#go", "appears")
    }

    canceled =
      `{"type":"ended","call":1,"outcome":"canceled","handles":[],"revision":0,"time_ms":0}`
    expect send("a", "oops").lines() == [canceled, `{"type":"closing","reason":"not_json"}`]

    _ = exchange("stalled", `{"op":`)
    wait(61s)
    expect receive("stalled").lines() == [canceled, `{"type":"closing","reason":"idle"}`]

    send_sigterm()
    expect receive("b").lines() == [canceled, `{"type":"closing","reason":"shutdown"}`]
  })
}

test "each of a connection's calls is canceled when it ends, oldest first" with scenarios {
  with_server(() => {
    _ = join("b", open("a"))
    for name in ["a", "b", "a", "a"] { _ = wait_until(name, "#go", "appears") }
    expect endings(send("a", "oops")) == ["1 canceled []", "3 canceled []", "4 canceled []"]
    expect endings(apply("b", [add_button])) == ["2 appeared [2]"]
  })
}

// The first batch's endings are more than a socket holds, so the rest come while the server is
// stuck.
test "a client that's slow to read still hears each ending once, in order" with scenarios {
  set_time_limit(120s)
  with_server(() => {
    _ = join("slow", open("test"))
    for _ in 0..100 { _ = wait_until("slow", "#go", "appears") }
    for tag in ["p", "q"] { _ = wait_until("slow", tag, "appears") }
    _ = apply("test", List.filled(500, add_button[..]))
    for tag in ["q", "p"] { _ = apply("test", [add_button.replace("button", tag)]) }

    buttons = json.encode(List.filled_by(500, i => i + 2))
    expect endings(receive("slow"))
      == List.filled_by(100, i => "{i + 1} appeared {buttons}")
        + ["102 appeared [502]", "101 appeared [503]"]
  })
}

test "only the page's own clock times a call out or lets it settle" with scenarios {
  with_server(() => {
    _ = open("a")
    _ = send("a", `{"op":"wait","selector":"p","until":"appears","timeout_ms":500}`)
    _ = send("a", `{"op":"wait","selector":"html","until":"settles","quiet_ms":100}`)
    wait(1h)
    expect receive("a") == ""
    expect send("a", `{"op":"advance","ms":600}`).lines() == [
      `{"type":"advanced","time_ms":600,"ended":[2,1]}`,
      `{"type":"ended","call":2,"outcome":"settled","handles":[1],"revision":0,"time_ms":100}`,
      `{"type":"ended","call":1,"outcome":"timed_out","handles":[],"revision":0,"time_ms":500}`,
    ]
  })
}

test "a call on a sibling settles with one on its match, whatever comes after it" with scenarios {
  with_server(() => {
    _ = open("a")
    change("a", [insert(1, element("h2")), insert(1, element("ul"))])
    _ = send("a", `{"op":"wait","selector":"h2 + ul","until":"settles","quiet_ms":100}`)
    _ = send("a", `{"op":"wait","selector":"ul","until":"settles","quiet_ms":100}`)
    _ = send("a", `{"op":"advance","ms":60}`)
    change("a", [insert(3, element("li"))])
    _ = send("a", `{"op":"advance","ms":60}`)
    change("a", [insert(1, element("p"))])
    expect send("a", `{"op":"advance","ms":39}`) == `{"type":"advanced","time_ms":159,"ended":[]}`
    expect send("a", `{"op":"advance","ms":1}`).lines() == [
      `{"type":"advanced","time_ms":160,"ended":[1,2]}`,
      `{"type":"ended","call":1,"outcome":"settled","handles":[3],"revision":3,"time_ms":160}`,
      `{"type":"ended","call":2,"outcome":"settled","handles":[3],"revision":3,"time_ms":160}`,
    ]
  })
}

test "a time that's missing, misplaced or out of range is refused" with scenarios {
  with_server(() => {
    _ = open("a")
    for request in [
      `{"op":"wait","selector":"p","until":"settles"}`,
      `{"op":"wait","selector":"p","until":"appears","quiet_ms":1}`,
      `{"op":"wait","selector":"p","until":"appears","timeout_ms":-1}`,
      `{"op":"advance","ms":-1}`,
      `{"op":"advance","ms":9223372036854775807}`,
    ] {
      expect error_code(send("a", request)) == "bad_request"
    }
  })
}

test "a saved version stays as it was" with scenarios {
  with_server(() => {
    _ = open("a")
    _ = apply("a", [add_button])
    expect send("a", `{"op":"save","version":"v1"}`) == `{"type":"saved"}`
    _ = apply("a", [`{"op":"set_attribute","handle":2,"name":"id","value":"stop"}`, add_button])

    in_v1 = `{"op":"query","selector":"#go","version":"v1"}`
    expect send("a", in_v1) == `{"type":"matches","handles":[2]}`
    expect query("a", "#go") == `{"type":"matches","handles":[3]}`
    expect send("a", `{"op":"forget","version":"v1"}`) == `{"type":"forgotten"}`
    expect error_code(send("a", in_v1)) == "no_such_version"
  })
}

test "a version's name has 1 to 200 bytes" with scenarios {
  with_server(() => {
    _ = open("a")
    change("a", [insert(1, with_text("p", "😀"))])
    longest = "é".repeat(100)
    save("a", longest)
    expect send("a", `{"op":"query","selector":"p","version":` + json.quote(longest) + "}")
      == `{"type":"matches","handles":[2]}`

    for name in ["{longest}x", ""] {
      expect error_code(send("a", `{"op":"save","version":` + json.quote(name) + "}"))
        == "bad_request"
    }
  })
}

fn save(connection: Str, version: Str) {
  expect send(connection, `{"op":"save","version":` + json.quote(version) + "}")
    == `{"type":"saved"}`
}

fn restore(connection: Str, version: Str) -> Text {
  send(connection, `{"op":"restore","version":` + json.quote(version) + "}")
}

fn change(connection: Str, take batch: List<Change>) {
  expect send(connection, request_for(:apply(batch))).starts_with(`{"type":"applied"`)
}

fn found(connection: Str, selector: Str) -> Text {
  json.parse(query(connection, selector)).at("handles").json()
}

test "a page goes back and forth between its versions, and its calls look on" with scenarios {
  with_server(() => {
    _ = join("b", open("a"))
    jobs = element("ul id=jobs", [with_text("li", "Queued"), with_text("li", "Queued")])
    change("a", [insert(1, jobs), insert(1, with_text("p class=status", "Idle"))])
    save("a", "start")

    // Text, attributes and order all go back.
    change("a", [set_text(3, "Done"), set(4, "class", "late"), unset(5, "class"), move(4, 2, 3)])
    expect restore("a", "start") == `{"type":"restored","revision":3,"ended":[]}`
    expect found("a", "li") == "[3,4]" and found("a", ".status") == "[5]"
    expect found("a", ":text(Done), .late") == "[]"

    // It ends calls on every connection.
    change("a", [set_text(5, "Busy")])
    save("a", "busy")
    _ = wait_until("a", "p:text(Idle)", "appears")
    _ = wait_until("b", ":text(Busy)", "vanishes")
    expect restore("a", "start").lines() == [
      `{"type":"restored","revision":5,"ended":[1,2]}`,
      `{"type":"ended","call":1,"outcome":"appeared","handles":[5],"revision":5,"time_ms":0}`,
    ]
    expect endings(receive("b")) == ["2 vanished []"]
    _ = restore("a", "busy")
    expect found("a", "p:text(Busy)") == "[5]"

    // It only disturbs the calls whose matches it changes.
    _ = send("a", `{"op":"wait","selector":"#jobs","until":"settles","quiet_ms":100}`)
    _ = send("a", `{"op":"wait","selector":"p","until":"settles","quiet_ms":100}`)
    _ = send("a", `{"op":"advance","ms":60}`)
    expect restore("a", "start") == `{"type":"restored","revision":7,"ended":[]}`
    expect send("a", `{"op":"advance","ms":40}`).lines() == [
      `{"type":"advanced","time_ms":100,"ended":[3]}`,
      `{"type":"ended","call":3,"outcome":"settled","handles":[2],"revision":7,"time_ms":100}`,
    ]
    expect send("a", `{"op":"advance","ms":60}`).lines() == [
      `{"type":"advanced","time_ms":160,"ended":[4]}`,
      `{"type":"ended","call":4,"outcome":"settled","handles":[5],"revision":7,"time_ms":160}`,
    ]

    // It counts even if nothing differs, but not if it's refused.
    expect restore("a", "start") == `{"type":"restored","revision":8,"ended":[]}`
    expect error_code(restore("a", "other")) == "no_such_version"
    expect error_code(send("a", `{"op":"restore"}`)) == "bad_request"

    // An element can go back above one that it's now below.
    change("a", [move(2, 5)])
    save("a", "inside")
    change("a", [move(2, 1), move(5, 3)])
    expect restore("a", "inside") == `{"type":"restored","revision":11,"ended":[]}`
    expect found("a", "p > ul > li") == "[3,4]"
    _ = restore("a", "start")
    expect found("a", "html > *") == "[2,5]"

    // What was added since is gone.
    change("a", [insert(1, element("div"))])
    _ = wait_until("a", "div", "vanishes")
    expect restore("a", "start").lines() == [
      `{"type":"restored","revision":14,"ended":[5]}`,
      `{"type":"ended","call":5,"outcome":"vanished","handles":[],"revision":14,"time_ms":160}`,
    ]
  })
}

test "an element comes back with a new handle, and its version keeps the old one" with scenarios {
  with_server(() => {
    _ = open("a")
    _ = apply("a", [add_button])
    save("a", "v1")
    _ = apply("a", [`{"op":"remove","handle":2}`])
    _ = wait_until("a", "#go", "appears")
    expect endings(restore("a", "v1")) == ["1 appeared [3]"]
    expect error_code(send("a", `{"op":"describe","handle":2}`)) == "removed"
    expect send("a", `{"op":"query","selector":"#go","version":"v1"}`)
      == `{"type":"matches","handles":[2]}`

    _ = restore("a", "v1")
    expect found("a", "#go") == "[4]"
    _ = send("a", `{"op":"forget","version":"v1"}`)
    expect error_code(restore("a", "v1")) == "no_such_version"
    expect apply("a", [add_button]) == `{"type":"applied","revision":5,"created":[5],"ended":[]}`
  })
}

test "nobody sees part of a restore, when two race with a query" with scenarios {
  with_server(() => {
    page = open("waiter")
    for i in 0..3 { _ = join("client-{i}", page) }
    change("waiter", [insert(1, element("a")), insert(1, element("b"))])
    save("waiter", "v0")
    change("waiter", [move(2, 3)])
    save("waiter", "v1")
    change("waiter", [move(2, 1), move(3, 2)])

    // Every revision has both elements, and only v1 has the a inside the b.
    _ = wait_until("waiter", "html:has(a):has(b)", "vanishes")
    _ = wait_until("waiter", "b > a", "appears")
    replies = simulate(only: [], () => tasks.map_index(3, i => {
      if i < 2 { restore("client-{i}", "v{i}") } else { found("client-2", "html > *") }
    }))

    revisions = replies[..2].map(reply => json.parse(reply).at("revision").int())
    expect revisions.sorted() == [4, 5]
    expect replies[0].ends_with(`"ended":[]}`) and replies[1].ends_with(`"ended":[2]}`)
    expect replies[2] is "[2]" | "[2,3]" | "[3]"
    expect endings(receive("waiter")) == ["2 appeared [2]"]
    expect found("waiter", "html > *") == if revisions[0] == 5 { "[2,3]" } else { "[3]" }
  })
}

test "a proposal finds an element and the one that replaced it" with scenarios {
  with_server(() => {
    _ = open("a")
    _ = apply("a", [add_button])
    _ = send("a", `{"op":"save","version":"v1"}`)
    _ = apply("a", [`{"op":"replace","handle":2,"element":{"tag":"a","attributes":{"id":"go"}}}`])
    _ = send("a", `{"op":"save","version":"v2"}`)

    both = `{"op":"propose","targets":[{"version":"v1","handle":2},{"version":"v2","handle":3}]}`
    expect send("a", both) == `{"type":"proposal","selector":"#go"}`
    expect error_code(send("a", both.replace("3", "2"))) == "no_such_handle"
    expect error_code(send("a", both.replace("v2", "v9"))) == "no_such_version"
    expect error_code(send("a", `{"op":"propose","targets":[]}`)) == "bad_request"
  })
}

test "rows that differ only in text get a proposal, if it may use text" with scenarios {
  with_server(() => {
    _ = open("a")
    _ = send("a", request_for(:apply(orders())))
    _ = send("a", `{"op":"save","version":"a"}`)
    _ = apply("a", [`{"op":"move","handle":9,"parent":2,"before":3}`])
    _ = send("a", `{"op":"save","version":"b"}`)

    expect error_code(propose_in_both(14, "")) == "no_selector"
    expect error_code(propose_in_both(14, `,"use_text":false`)) == "no_selector"
    expect error_code(propose_in_both(14, `,"use_text":"yes"`)) == "bad_request"
    expect json.parse(propose_in_both(14, `,"use_text":true`)).at("selector").text()
      == `tr:has(:text("#1042")) button`
    for option in ["", `,"use_text":true`] {
      expect propose_in_both(15, option) == `{"type":"proposal","selector":"p"}`
    }
  })
}

test "an id that stays is found behind new wrappers, in either order" with scenarios {
  with_server(() => {
    _ = open("a")
    change("a", [
      insert(1, element("div id=cart class=card+p-4", [with_text("button", "Buy")])),
      insert(1, element("div id=saved class=card+p-4", [element("button")])),
    ])
    save("a", "a")
    ad = element("div id=ad class=card+p-4", [element("button")])
    change("a", [
      insert(2, element("div class=card+p-4")),
      move(3, 6),
      unset(2, "class"),
      insert(1, ad, before: 2),
    ])
    save("a", "b")

    for option in ["", `,"use_text":true`] {
      for order in [["a", "b"], ["b", "a"]] {
        expect propose_in_both(3, option, order) == `{"type":"proposal","selector":"#cart button"}`
      }
    }
  })
}

test "a proposal uses an id of 199 bytes, and none that's longer" with scenarios {
  id = "x".repeat(each(199, 200))
  with_server(() => {
    _ = open("a")
    change("a", [id[..], "other"].map(it => insert(1, element("div id={it}", [element("button")]))))
    save("a", "a")
    change("a", [move(2, 1)])
    save("a", "b")

    reply = propose_in_both(3, "")
    if id.size == 199 {
      expect json.parse(reply).at("selector").text() == "#{id} *"
    } else {
      expect error_code(reply) == "no_selector"
    }
  })
}

fn propose_in_both(handle: Int, option: Str, order: [Str; 2] = ["a", "b"]) -> Text {
  targets = order.map(it => json.object().put("version", it).put("handle", handle).finish())
  send("a", `{"op":"propose","targets":[` + "{targets.join(",")}]{option}}")
}

test "one change can nest 256 elements, and a deeper one is refused" with scenarios {
  with_server(() => {
    _ = open("a")
    expect apply("a", [insert_nested(256)]).contains("applied")
    expect error_code(apply("a", [insert_nested(257)])) == "bad_request"
    expect error_code(apply("a", [insert_nested(2000)])) == "bad_request"
  })
}

fn insert_nested(depth: Int) -> Text {
  `{"op":"insert","parent":1,"element":`
    + `{"tag":"a","children":[`.repeat(depth)
    + "]}".repeat(depth)
    + "}"
}

fn request_for(action: Action) -> Text {
  match action {
    :apply(batch) => `{"op":"apply","changes":` + json.encode_deep(batch) + "}"
    :wait(pattern, goal, timeout) => {
      until = match goal {
        :appear => `"appears"`
        :vanish => `"vanishes"`
        :settle(quiet) => `"settles","quiet_ms":` + "{quiet}"
      }

      limit = timeout.map(span => `,"timeout_ms":` + "{span}") else ""
      `{"op":"wait","selector":` + json.quote(pattern.text()) + `,"until":` + until + limit + "}"
    }
    :advance(span) => `{"op":"advance","ms":` + "{span}}"
    :cancel(id) => `{"op":"cancel","call":` + "{id}}"
    :save(name) => `{"op":"save","version":` + json.quote(name) + "}"
    :restore(name) => `{"op":"restore","version":` + json.quote(name) + "}"
  }
}

fn line_for(ending: ModelEnding) -> Text {
  ModelEnding { call, outcome, handles, revision, time, .. } = ending
  `{"type":"ended","call":`
    + "{call},\"outcome\":\"{outcome}\",\"handles\":{json.encode(handles)},"
    + "\"revision\":{revision},\"time_ms\":{time}}"
}

// Clients 0 to 2 share a page. Client 3 has another, whose calls have the same numbers.
test "each connection hears just its own endings, without asking" (seed: u64) with scenarios {
  set_time_limit(120s)
  with_server(() => {
    token = open("client-0")
    for client in 1..3 { _ = join("client-{client}", token) }
    _ = open("client-3")

    var rng = random.new(seed), models = [ModelPage {}, ModelPage {}]
    for _ in 0..72 {
      actor = rng.below(4)
      action = models[actor / 3].random_action(edit rng)
      expected = models[actor / 3].act(actor, action)
      lines = send("client-{actor}", request_for(action)).lines().map(line => copy line)
      if action is :save(_) {
        expect lines[0] == `{"type":"saved"}`
      } else if expected is some(ended) {
        expect json.parse(lines[0]).at("ended").json() == json.encode(ended.map(it => it.call))
      } else {
        expect json.parse(lines[0]).at("type").text() == "error"
      }

      for client in 0..4 {
        heard = if client == actor { lines[1..].join("\n") } else { receive("client-{client}") }
        expect heard
          == (expected else []).filter(it => it.client == client).map(line_for).join("\n")
      }
    }
  })
}
