// These tests run the real main on a simulated network and clock, so a wait takes no time and a
// race can be repeated.
import json
import tasks
import server/scenarios { checkpoint, close, send_sigterm, wait, write_bytes }

fn with_server(scenario: fn()) {
  scenarios.run(main, settings: ["--listen", "127.0.0.1:8090"], scenario)
}

// Sends text on the named connection, which stays open, and returns what arrives within a second.
fn exchange(connection: Str, text: Str) -> Text {
  write_bytes(connection, text, 1s).bytes().utf8_lossy().trim_end()
}

fn send(connection: Str, request: Str) -> Text { exchange(connection, "{request}\n") }

fn receive(connection: Str) -> Text { exchange(connection, "") }

// Returns the new page's token.
fn open(connection: Str) -> Text {
  json.parse(send(connection, `{"op":"open"}`)).at("page").text()
}

fn join(connection: Str, page: Str) -> Text {
  send(connection, `{"op":"join","page":` + json.quote(page) + "}")
}

fn error_code(reply: Str) -> Text { json.parse(reply).at("code").text() }

test "a page lasts until its last connection ends" with scenarios {
  with_server(() => {
    page = open("a")
    expect open("other") != page
    expect join("b", page) == `{"type":"opened","page":"` + page + `"}`

    close("a")
    wait(1h)
    expect join("c", page).contains("opened")

    close("b")
    close("c")
    wait(1s)
    expect error_code(join("d", page)) == "no_such_page"
  })
}

test "a connection keeps to one page" with scenarios {
  with_server(() => {
    page = open("a")
    _ = open("b")
    expect error_code(join("b", page)) == "bad_request"
    expect error_code(send("b", `{"op":"open"}`)) == "bad_request"
  })
}

test "a bad request is refused, and a line that isn't JSON ends the connection" with scenarios {
  with_server(() => {
    expect error_code(send("a", `{"op":"fly"}`)) == "bad_request"
    expect error_code(send("a", `{"op":"open","typo":1}`)) == "bad_request"

    reply = write_bytes("a", "hello\n" + `{"op":"open"}` + "\n", 1s)
    expect reply.bytes() == `{"type":"closing","reason":"not_json"}` + "\n"
    expect reply.is_closed()
  })
}

test "a shutdown doesn't wait for an idle client" with scenarios {
  with_server(() => {
    _ = open("a")
    since = checkpoint()
    send_sigterm()
    expect since.exit_codes() == [0]
    expect checkpoint().at - since.at < 1000
    expect receive("a") == `{"type":"closing","reason":"shutdown"}`
  })
}
