// These tests run the real main on a simulated network and clock, so a wait takes no time and a
// race can be repeated.
import json
import tasks
import server/scenarios { checkpoint, close, send_sigterm, wait, write_bytes }

fn with_server(scenario: fn()) {
  scenarios.run(main, settings: ["--listen", "127.0.0.1:8090"], scenario)
}

// Sends text on the named connection, which stays open, and returns what arrives within a second.
fn exchange(connection: Str, text: Str) -> Text {
  write_bytes(connection, text, 1s).bytes().utf8_lossy().trim_end()
}

fn send(connection: Str, request: Str) -> Text { exchange(connection, "{request}\n") }

fn receive(connection: Str) -> Text { exchange(connection, "") }

// Returns the new page's token.
fn open(connection: Str) -> Text {
  json.parse(send(connection, `{"op":"open"}`)).at("page").text()
}

fn join(connection: Str, page: Str) -> Text {
  send(connection, `{"op":"join","page":` + json.quote(page) + "}")
}

fn error_code(reply: Str) -> Text { json.parse(reply).at("code").text() }

fn apply(connection: Str, changes: [Str]) -> Text {
  send(connection, `{"op":"apply","changes":[` + changes.join(",") + "]}")
}

fn query(connection: Str, selector: Str) -> Text {
  send(connection, `{"op":"query","selector":` + json.quote(selector) + "}")
}

const add_button = `{"op":"insert","parent":1,"element":{"tag":"button","attributes":{"id":"go"}}}`

test "a page lasts until its last connection ends" with scenarios {
  with_server(() => {
    page = open("a")
    expect open("other") != page
    expect join("b", page) == `{"type":"opened","page":"` + page + `"}`

    close("a")
    wait(1h)
    expect join("c", page).contains("opened")

    close("b")
    close("c")
    wait(1s)
    expect error_code(join("d", page)) == "no_such_page"
  })
}

test "a connection keeps to one page" with scenarios {
  with_server(() => {
    page = open("a")
    _ = open("b")
    expect error_code(join("b", page)) == "bad_request"
    expect error_code(send("b", `{"op":"open"}`)) == "bad_request"
  })
}

test "a bad request is refused, and a line that isn't JSON ends the connection" with scenarios {
  with_server(() => {
    expect error_code(send("a", `{"op":"fly"}`)) == "bad_request"
    expect error_code(send("a", `{"op":"open","typo":1}`)) == "bad_request"

    reply = write_bytes("a", "hello\n" + `{"op":"open"}` + "\n", 1s)
    expect reply.bytes() == `{"type":"closing","reason":"not_json"}` + "\n"
    expect reply.is_closed()
  })
}

test "a shutdown doesn't wait for an idle client" with scenarios {
  with_server(() => {
    _ = open("a")
    since = checkpoint()
    send_sigterm()
    expect since.exit_codes() == [0]
    expect checkpoint().at - since.at < 1000
    expect receive("a") == `{"type":"closing","reason":"shutdown"}`
  })
}

test "those who share a page see its changes, and others don't" with scenarios {
  with_server(() => {
    expect error_code(apply("a", [add_button])) == "bad_request"
    _ = join("b", open("a"))
    _ = open("other")
    expect apply("a", [add_button, `{"op":"set_text","handle":2,"text":"Go"}`])
      == `{"type":"applied","revision":1,"created":[2]}`

    expect send("b", `{"op":"describe","handle":2}`)
      == `{"type":"element","handle":2,"tag":"button","attributes":{"id":"go"},"text":"Go",`
        + `"parent":1,"children":[]}`

    expect error_code(send("other", `{"op":"describe","handle":2}`)) == "no_such_handle"
  })
}

test "a batch with a bad change leaves no trace" with scenarios {
  with_server(() => {
    _ = open("a")
    expect apply("a", [add_button, `{"op":"remove","handle":1}`])
      == `{"type":"error","code":"bad_place","message":"the root has to stay where it is",`
        + `"change":1}`

    expect send("a", `{"op":"describe","handle":1}`).ends_with(`"children":[]}`)
    expect apply("a", [add_button]) == `{"type":"applied","revision":1,"created":[2]}`
  })
}

test "clients that insert at once get different handles" with scenarios {
  with_server(() => {
    page = open("owner")
    for i in 0..3 { _ = join("client-{i}", page) }
    replies = simulate(only: [], () => tasks.map_index(3, i => apply("client-{i}", [add_button])))
    expect replies.map(reply => json.parse(reply).at("created").item(0).int()).sorted() == [2, 3, 4]
  })
}

test "a query searches the page as it is now" with scenarios {
  with_server(() => {
    _ = open("a")
    expect query("a", "#go") == `{"type":"matches","handles":[]}`
    _ = apply("a", [add_button, add_button])
    expect query("a", "#go") == `{"type":"matches","handles":[2,3]}`
    expect error_code(query("a", "a:hover")) == "bad_selector"
  })
}
