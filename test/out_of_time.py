#!/usr/bin/env python3
"""Asks the built server for work that takes too long."""
import time

from harness import CALLS, ELEMENTS, part, run
from harness import batch, element, insert, mark, proposal, unset, wait


def long_batch(test):
    with part("a batch that would take far too long"):
        test.apply([insert(1, element("a"))] * (ELEMENTS - 1) + [mark(1, "on")])
        test.save("on")
        test.apply([unset(1, "class")])
        slow = [wait(f".on > :not(a, .n{i})" + " + a" * 60, "appears") for i in range(CALLS)]
        test.ask_all(slow)
        assert test.ask(**batch(mark(1, "on")))["code"] == "over_limit"
        assert test.query(".on") == []
        assert test.ask(op="cancel", call=1)["ended"] == [1]
    with part("a restore that would too"):
        assert test.ask(op="restore", version="on")["code"] == "over_limit"
        assert test.query(".on") == []
        assert test.ask(op="cancel", call=2)["ended"] == [2]
        assert test.apply([])["revision"] == 3


def long_proposal(test):
    with part("a reply doesn't wait for the proposal behind it"):
        test.apply([insert(i, element("a")) for i in range(1, ELEMENTS)])
        test.save("v0")
        slow = proposal([("v0", 64)] * 50)
        start = time.monotonic()
        test.send(dict(op="advance", ms=1), slow, slow)
        assert test.reply()["type"] == "advanced"
        waited = time.monotonic() - start
        assert test.reply()["type"] == "proposal"
        assert waited < (time.monotonic() - start) / 2


run([long_batch, long_proposal])
