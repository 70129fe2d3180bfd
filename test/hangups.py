#!/usr/bin/env python3
"""Ends the built server's connections in the ways that a simulated network and clock can't."""
import json
import socket
import time
from unittest import TestCase

from harness import ELEMENTS, Client, part, run, server
from harness import element, insert, proposal, wait


def unfinished_line(test):
    with part("hang up the sending side, after a request with no line end"):
        test.ask(**wait("p", "appears"))
        test.socket.sendall(b'{"op":"query","selector":"html"}')
        test.socket.shutdown(socket.SHUT_WR)
        ending = dict(call=1, outcome="canceled", handles=[], revision=0, time_ms=0)
        assert [json.loads(line) for line in test.lines] == [dict(type="ended", **ending)]


def cut_off_proposal():
    with part("a shutdown cuts off a proposal"), server() as process, Client() as test:
        link = element("a", **{"class": " ".join(f"c{i}" for i in range(60))})
        for start in range(1, ELEMENTS, 5000):
            test.apply([insert(i, link) for i in range(start, min(start + 5000, ELEMENTS))])
        test.save("v0")

        # This is some 17 s of work, and a shutdown gives it about 3.5 s.
        test.send(proposal([("v0", 64)] * 100))
        time.sleep(0.1)
        process.terminate()
        assert process.wait(10) == 0
        with TestCase().assertRaises(ConnectionResetError):
            test.lines.read(1)


run([unfinished_line])
cut_off_proposal()
