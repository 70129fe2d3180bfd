#!/usr/bin/env python3
"""Asks the built server for more than it can give, on real sockets."""
from harness import CALLS, ELEMENTS, Client, element, insert, mark, part, run, wait


def full_memory(test):
    with part("fill the memory, and free it again"):
        added = insert(1, dict(tag="p", text="x" * 2**19))
        replies = test.ask_all([dict(op="apply", changes=[added])] * 400)
        handles = [reply["created"][0] for reply in replies if reply["type"] == "applied"]
        assert 100 < len(handles) and replies[-1]["code"] == "full"
        assert test.query("p") == handles
        test.apply([dict(op="remove", handle=it) for it in handles])
        assert test.query("p") == []


def many_pages(_):
    with part("fill the memory with pages, and search each"):
        items = [insert(1, element("li", id=f"item-{i}")) for i in range(2000)]
        clients = [Client() for _ in range(300)]
        replies = [client.ask(op="apply", changes=items) for client in clients]
        built = [client for client, reply in zip(clients, replies) if reply["type"] == "applied"]
        assert 100 < len(built) and replies[-1]["code"] == "full"
        for client in built:
            assert client.query("#item-1") == [3]


def long_batch(test):
    with part("a batch that would take far too long"):
        test.apply([insert(1, element("a"))] * (ELEMENTS - 1))
        slow = [wait(f".on > :not(a, .n{i})" + " + a" * 60, "appears") for i in range(CALLS)]
        test.ask_all(slow)
        assert test.ask(op="apply", changes=[mark(1, "on")])["code"] == "over_limit"
        assert test.query(".on") == []
        assert test.ask(op="cancel", call=1)["ended"] == [1]


run([full_memory], STET_MEMORY=str(200 << 20))
run([many_pages], STET_MEMORY=str(200 << 20))
run([long_batch])
