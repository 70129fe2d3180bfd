#!/usr/bin/env python3
"""Asks the built server for more than it can give, on real sockets."""
from harness import insert, part, run


def full_memory(test):
    with part("fill the memory, and free it again"):
        added = insert(1, dict(tag="p", text="x" * 2**19))
        replies = test.ask_all([dict(op="apply", changes=[added])] * 400)
        handles = [reply["created"][0] for reply in replies if reply["type"] == "applied"]
        assert 100 < len(handles) and replies[-1]["code"] == "full"
        assert test.query("p") == handles
        test.apply([dict(op="remove", handle=it) for it in handles])
        assert test.query("p") == []


run([full_memory], STET_MEMORY=str(200 << 20))
