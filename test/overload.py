#!/usr/bin/env python3
"""Asks the built server for more than it can give, on real sockets."""
import random
import time

from harness import CALLS, ELEMENTS, Client, element, insert, mark, part, run, wait

ITEMS = [element("li", id=f"item-{i}") for i in range(30_000)]


def full_memory(test):
    with part("fill the memory, and free it again"):
        added = insert(1, dict(tag="p", text="x" * 2**19))
        replies = test.ask_all([dict(op="apply", changes=[added])] * 400)
        handles = [reply["created"][0] for reply in replies if reply["type"] == "applied"]
        assert 100 < len(handles) and replies[-1]["code"] == "full"
        assert test.query("p") == handles
        test.apply([dict(op="remove", handle=it) for it in handles])
        assert test.query("p") == []


def many_pages(_):
    with part("fill the memory with pages, and search each"):
        items = [insert(1, item) for item in ITEMS[:2000]]
        # With so many classes, a page's snapshot is much larger than the page.
        items.append(mark(1, " ".join(map(str, range(10_000)))))
        clients = [Client() for _ in range(300)]
        replies = [client.ask(op="apply", changes=items) for client in clients]
        built = [client for client, reply in zip(clients, replies) if reply["type"] == "applied"]
        assert 100 < len(built) and replies[-1]["code"] == "full"
        for client in built:
            assert client.query("#item-1") == [3]


def random_request(rng, revision):
    """Any kind of request that a page can take, from tiny to many megabytes."""
    items = ITEMS[: rng.choice([1, 2000, 30_000])]
    text = "x" * rng.choice([1, 2**19, 2**23])
    return rng.choice([
        dict(op="apply", changes=[insert(1, element("ul", items))]),
        dict(op="apply", changes=[insert(1, dict(tag="p", text=text))]),
        dict(op="apply", changes=[dict(op="set_text", handle=1, text=text)]),
        dict(op="apply", changes=[dict(op="remove_attribute", handle=1, name="id")]),
        dict(op="query", selector=rng.choice(["#item-0", "ul *"])),
        dict(op="describe", handle=1),
        dict(op="save", version=f"v{revision % 3}"),
        dict(op="restore", version=f"v{rng.randrange(3)}"),
        dict(op="propose", targets=[dict(version=f"v{revision % 3}", handle=2)]),
        dict(op="advance", ms=1),
        wait("html", "settles", quiet_ms=3),
        wait("li", "appears"),
        wait("b", "appears"),
    ])


def any_requests(_):
    """However little memory is left, a request is done or refused, and nothing else is lost."""
    with part("random requests, long after the memory is full"):
        rng = random.Random(1)
        clients = [Client() for _ in range(20)]
        revisions, times, calls = ({client: 0 for client in clients} for _ in range(3))
        refused = 0
        for _ in range(650):
            client = rng.choice(clients)
            request = random_request(rng, revisions[client])
            reply = client.ask(**request)
            assert reply["type"] != "closing", reply
            refused += reply.get("code") == "full"
            for counts, field in [(revisions, "revision"), (times, "time_ms"), (calls, "call")]:
                if field in reply:
                    counts[client] += 1
                    assert reply[field] == counts[client], "a refused request left a trace"

        assert refused > 50
        for client in clients:
            opened = range(1, calls[client] + 1)
            client.ask_all([dict(op="cancel", call=call) for call in opened])
            assert sorted(client.take_endings()) == list(opened)


def long_batch(test):
    with part("a batch that would take far too long"):
        test.apply([insert(1, element("a"))] * (ELEMENTS - 1) + [mark(1, "on")])
        test.ask(op="save", version="on")
        test.apply([dict(op="remove_attribute", handle=1, name="class")])
        slow = [wait(f".on > :not(a, .n{i})" + " + a" * 60, "appears") for i in range(CALLS)]
        test.ask_all(slow)
        assert test.ask(op="apply", changes=[mark(1, "on")])["code"] == "over_limit"
        assert test.query(".on") == []
        assert test.ask(op="cancel", call=1)["ended"] == [1]
    with part("a restore that would too"):
        assert test.ask(op="restore", version="on")["code"] == "over_limit"
        assert test.query(".on") == []
        assert test.ask(op="cancel", call=2)["ended"] == [2]
        assert test.apply([])["revision"] == 3


def long_proposal(test):
    with part("a reply doesn't wait for the proposal behind it"):
        test.apply([insert(i, element("a")) for i in range(1, ELEMENTS)])
        test.ask(op="save", version="v0")
        slow = dict(op="propose", targets=[dict(version="v0", handle=64)] * 50)
        start = time.monotonic()
        test.send(dict(op="advance", ms=1), slow, slow)
        assert test.reply()["type"] == "advanced"
        waited = time.monotonic() - start
        assert test.reply()["type"] == "proposal"
        assert waited < (time.monotonic() - start) / 2


run([full_memory], STET_MEMORY=str(200 << 20))
run([many_pages], STET_MEMORY=str(200 << 20))
for megabytes in [100, 200]:
    run([any_requests], STET_MEMORY=str(megabytes << 20))
run([long_batch, long_proposal])
