#!/usr/bin/env python3
"""Runs the built server short of memory, and checks that nobody loses a page or an ending."""
import json
import socket
import time

from harness import CALLS, PORT, Client, part, run
from harness import batch, element, insert, unset, wait


def first_reply(**request):
    """Returns the `code` or else the `type` of a new connection's first reply."""
    with socket.create_connection(("127.0.0.1", PORT), timeout=120) as connection:
        connection.sendall(json.dumps(request).encode() + b"\n")
        reply = json.loads(connection.makefile("rb").readline())
        return reply.get("code", reply["type"])


def eventually(is_so):
    deadline = time.monotonic() + 10
    while not is_so():
        assert time.monotonic() < deadline
        time.sleep(0.05)


def expect_gone(page):
    eventually(lambda: first_reply(op="join", page=page) == "no_such_page")


def is_done(reply):
    assert reply["type"] != "closing" and reply.get("code", "full") == "full", reply
    return reply["type"] != "error"


def unhide_saved_texts(test, count):
    """The version keeps each element as it was, so the page needs a copy of it."""
    handles = list(range(2, count + 2))
    for _ in handles:
        test.apply([insert(1, dict(tag="p", attributes=dict(hidden=""), text="x" * 100_000))])
    assert test.ask(op="save", version="v")["type"] == "saved"
    shown = [it for it in handles if is_done(test.ask(**batch(unset(it, "hidden"))))]
    assert test.query("p:not([hidden])") == shown
    assert test.ask(op="query", selector="[hidden]", version="v")["handles"] == handles


def own_page_stays(test):
    with part("remove attributes after a save"):
        unhide_saved_texts(test, 800)


def other_page_stays(test):
    with part("the same, beside another test"), Client(test.page) as second, Client() as third:
        second.ask(**wait("#w", "appears"))
        third.apply([insert(1, element("p"))])
        third.ask(**wait("b", "appears"))
        unhide_saved_texts(test, 5000)
        assert third.query("p") == [2]
        assert third.ask(op="cancel", call=1)["ended"] == [1]
        assert third.take_endings() == {1: ("canceled", [])}


def page_goes(test):
    with part("the same, and then hang up with every call open"):
        with Client(test.page) as second:
            second.ask_all([wait(f"#w{i}", "appears") for i in range(CALLS)])
            unhide_saved_texts(test, 700)
            test.close()
        expect_gone(test.page)
        assert first_reply(op="open") == "opened"


run([own_page_stays], STET_MEMORY=str(200 << 20))
run([other_page_stays], STET_MEMORY=str(1000 << 20))
run([page_goes], STET_MEMORY=str(200 << 20))
