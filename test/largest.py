#!/usr/bin/env python3
"""Runs the built server at its limits, on real sockets, and prints how long each part takes."""
import json
import socket

from harness import CALLS, ELEMENTS, Client, element, insert, mark, part, run, wait


def many_calls(test):
    """Each call waits on its own list of eight items, in a page that's nearly full."""
    first_item = lambda i: 3 + 9 * i
    lists = [element("ul", [element("li")] * 8, id=f"list-{i}") for i in range(CALLS)]
    with part("build a page"):
        test.apply([insert(1, it) for it in lists])

    with Client(test.page) as extension:
        with part("open every call"):
            extension.ask_all([wait(f"#list-{i} > li.ready", "appears") for i in range(CALLS)])
            assert extension.ask(**wait("p", "appears"))["code"] == "over_limit"
        with part("1,000 batches that affect no call"):
            for i in range(1000):
                assert test.apply([dict(op="set_text", handle=3, text=str(i))])["ended"] == []
        with part("20 batches that each end one"):
            for i in range(20):
                assert test.apply([mark(first_item(i), "ready")])["ended"] == [i + 1]
        with part("one batch that ends the rest"):
            test.apply([mark(first_item(i), "ready") for i in range(20, CALLS)])
            expected = {i + 1: ("appeared", [first_item(i)]) for i in range(CALLS)}
            assert extension.take_endings() == expected
        with part("settle every list"):
            extension.ask_all([wait(f"#list-{i} > li", "settles", quiet_ms=9) for i in range(CALLS)])
            test.ask(op="advance", ms=5)
            test.apply([mark(first_item(i), "busy") for i in range(0, CALLS, 2)])
            assert len(test.ask(op="advance", ms=5)["ended"]) == CALLS // 2
            assert len(test.ask(op="advance", ms=5)["ended"]) == CALLS // 2
            assert len(extension.take_endings()) == CALLS

    with part("save every version"):
        for i in range(100):
            test.apply([mark(2 + 9 * i, "seen")])
            assert test.ask(op="save", version=f"v{i}")["type"] == "saved"
    with part("propose across them all"):
        assert test.propose([first_item(9000) + 2] * 100) == "#list-9000 :nth-child(3)"
    with part("find that there's nothing to propose"):
        assert test.propose([first_item(9000 + i) + 2 for i in range(100)]) == "no_selector"


def wide_page(test):
    last = ELEMENTS
    with part("fill one parent"):
        test.apply([insert(1, element("a"))] * (ELEMENTS - 1))
        assert test.ask(op="apply", changes=[insert(1, element("a"))])["code"] == "over_limit"
        grow = dict(op="replace", handle=2, element=element("a", [element("a")]))
        assert test.ask(op="apply", changes=[grow])["code"] == "over_limit"
    with part("search it"):
        assert test.query(":last-child" + " ~ a" * 63) == []
        assert test.query("a" + " + a" * 63) == list(range(65, last + 1))
    with part("propose in it"):
        test.ask(op="save", version="v0")
        assert test.propose([50_001]) == ":nth-child(50000)"
    with part("empty it from the middle"):
        test.ask(**wait("a", "vanishes"))
        test.apply([dict(op="replace", handle=2, element=element("a"))])  # It frees its own room.
        order = [*range(last // 2, last + 2), *range(3, last // 2)]
        assert test.apply([dict(op="remove", handle=it) for it in order])["ended"] == [1]


def deep_page(test):
    with part("build one chain"):
        test.apply([insert(i, element("a")) for i in range(1, ELEMENTS)])
    with part("search it"):
        assert test.query(":not(*)" + " a" * 63) == []
        assert len(test.query("html a")) == ELEMENTS - 1
    with part("propose in it"):
        test.ask(op="save", version="v0")
        assert test.propose([64]) == "html" + " > *" * 63
        with Client(test.page) as other:
            target = dict(version="v0", handle=50_000)
            other.socket.sendall(json.dumps(dict(op="propose", targets=[target])).encode() + b"\n")
            assert test.query(":root") == [1]
            assert other.reply()["code"] == "no_selector"
    with part("remove it"):
        test.ask(**wait("a", "vanishes"))
        assert test.apply([dict(op="remove", handle=2)])["ended"] == [1]


def long_lines(test):
    with part("the longest line, and one that's longer"):
        change = dict(op="set_text", handle=1, text="")
        change["text"] = "x" * (2**24 - len(json.dumps(dict(op="apply", changes=[change]))))
        test.apply([change])
        assert test.ask(op="describe", handle=1)["text"] == change["text"]
        change["text"] += "x"
        assert test.ask(op="apply", changes=[change])["reason"] == "line_too_long"


def many_clients(test):
    with part("200 clients, one of which hangs up its sending side"):
        clients = [Client(test.page) for _ in range(200)]
        calls = [client.ask(**wait("p", "appears"))["call"] for client in clients]
        clients[0].socket.shutdown(socket.SHUT_WR)
        assert json.loads(clients[0].lines.read())["outcome"] == "canceled"
        assert test.apply([insert(1, element("p"))])["ended"] == calls[1:]
        for call, client in zip(calls[1:], clients[1:]):
            assert client.take_endings() == {call: ("appeared", [2])}


run([many_clients, many_calls, wide_page, deep_page, long_lines])
