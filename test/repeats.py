#!/usr/bin/env python3
"""Asks the built server for proposals on large pages whose elements are all alike."""
import re
import time

from harness import element, insert, part, run

CLASSES = """flex flex-col items-start gap-2 px-4 py-2 text-sm border-l w-full min-w-0 rounded-md
shadow-sm bg-white text-gray-900 relative overflow-hidden""".split()


def build(test, parents, attributes):
    """The first element gets the handle 2, and has the first of these parents."""
    changes = [insert(parent, element("div", **attributes())) for parent in parents]
    for start in range(0, len(changes), 5000):
        test.apply(changes[start : start + 5000])
    test.ask(op="save", version="v0")


def chains(count, depth):
    return [1 if i % depth == 0 else i + 1 for i in range(count * depth)]


def expect_proposal(test, handle):
    """It comes within 5 s, finds just that element, and has no part to spare."""
    start = time.monotonic()
    selector = test.propose([handle])
    assert time.monotonic() - start < 5, selector
    assert test.query(selector) == [handle], selector
    for it in re.finditer(r"\[.*?\]|[.#:]?[\w-]+(\(\d+\))?", selector):
        shorter = f" {selector[: it.start()]}\0{selector[it.end() :]} ".replace(" \0 ", " * ")
        assert test.query(shorter.replace("\0", "").strip()) != [handle], selector


def cards(class_count):
    def scenario(test):
        with part(f"the last of 16,000 cards, with {class_count} classes"):
            build(test, chains(16_000, 6), lambda: {"class": " ".join(CLASSES[:class_count])})
            expect_proposal(test, 96_001)

    return scenario


run([cards(16), cards(8)])
