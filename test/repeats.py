#!/usr/bin/env python3
"""Asks the built server for proposals on large pages whose elements are all alike."""
import random
import re
import time

from harness import ELEMENTS, element, insert, part, run

CLASSES = """flex flex-col items-start gap-2 px-4 py-2 text-sm border-l w-full min-w-0 rounded-md
shadow-sm bg-white text-gray-900 relative overflow-hidden""".split()


def build(test, parents, attributes):
    """The first element gets the handle 2, and has the first of these parents."""
    changes = [insert(parent, element("div", **attributes())) for parent in parents]
    for start in range(0, len(changes), 5000):
        test.apply(changes[start : start + 5000])
    test.save("v0")


def chains(count, depth):
    return [1 if i % depth == 0 else i + 1 for i in range(count * depth)]


def expect_proposal(test, handle):
    """It comes within 5 s, finds just that element, and has no part to spare."""
    start = time.monotonic()
    selector = test.propose([handle])
    assert time.monotonic() - start < 5, selector
    assert test.query(selector) == [handle], selector
    for it in re.finditer(r"\[.*?\]|[.#:]?[\w-]+(\(\d+\))?", selector):
        shorter = f" {selector[: it.start()]}\0{selector[it.end() :]} ".replace(" \0 ", " * ")
        assert test.query(shorter.replace("\0", "").strip()) != [handle], selector


def cards(class_count):
    def scenario(test):
        with part(f"the last of 16,000 cards, with {class_count} classes"):
            build(test, chains(16_000, 6), lambda: {"class": " ".join(CLASSES[:class_count])})
            expect_proposal(test, 96_001)

    return scenario


def combs(count, depth, width):
    """Each level has `width` elements, and the last of those holds the next level."""
    size = depth * width
    return [1 if i % size < width else i - i % width + 1 for i in range(count * size)]


SHAPES = {
    "one parent": [1] * (ELEMENTS - 1),
    "a binary tree": [i // 2 for i in range(2, ELEMENTS + 1)],
    "chains of 20": chains(4999, 20),
    "chains of 63": chains(1587, 63),
    "deep and wide cards": combs(47, 63, 33),
}

LOOKS = {
    "the same 8 attributes": lambda rng: {f"data-{it}": it for it in CLASSES[:8]},
    "the same 40 classes": lambda rng: {"class": " ".join(f"c{i}" for i in range(40))},
    "all but one of 16 classes": lambda rng: {"class": " ".join(rng.sample(CLASSES, 15))},
    "nearly the same classes": lambda rng: {"class": " ".join(CLASSES[rng.randrange(3) :])},
}


def drawn(shape, look):
    """In one version, any element that's under 64 levels deep gets a proposal as quickly."""

    def scenario(test):
        rng, parents = random.Random(shape + look), SHAPES[shape]
        with part(f"{shape}, with {look}"):
            build(test, parents, lambda: LOOKS[look](rng))
            for handle in [len(parents) + 1, rng.randrange(2, len(parents) + 2)]:
                expect_proposal(test, handle)

    return scenario


run([cards(16), cards(8)])

# Each shape gets two of the looks, in turn.
run([drawn(shape, look) for i, shape in enumerate(SHAPES) for look in list(LOOKS)[i % 2 :: 2]])
