#!/usr/bin/env python3
"""Runs the built server short of memory, and checks that nobody loses a page or an ending."""
import json
import random
import select
import socket
import time

from harness import CALLS, PORT, Client, part, run
from harness import batch, element, insert, mark, proposal, remove, set_text, unset, wait, with_text

ITEMS = [element("li", id=f"item-{i}") for i in range(30_000)]
BULK = "x" * 100_000
HEAVY = with_text("p", BULK, hidden="")


def first_reply(**request):
    """Returns the `code` or else the `type` of a new connection's first reply."""
    with socket.create_connection(("127.0.0.1", PORT), timeout=120) as connection:
        connection.sendall(json.dumps(request).encode() + b"\n")
        reply = json.loads(connection.makefile("rb").readline())
        return reply.get("code", reply["type"])


def eventually(is_so):
    deadline = time.monotonic() + 10
    while not is_so():
        assert time.monotonic() < deadline
        time.sleep(0.05)


def expect_gone(page):
    eventually(lambda: first_reply(op="join", page=page) == "no_such_page")


def expect_cancel(client):
    """The client's only call is still waiting, and can be canceled."""
    assert client.ask(op="cancel", call=1)["ended"] == [1]
    assert client.take_endings() == {1: ("canceled", [])}


def is_done(reply):
    assert reply["type"] != "closing" and reply.get("code", "full") == "full", reply
    return reply["type"] != "error"


def fill(client, next_change, refusals=1):
    """Sends one change after another until so many are refused. Returns the new handles."""
    created = []
    while refusals > 0:
        reply = client.ask(**batch(next_change()))
        if is_done(reply):
            created += reply["created"]
        else:
            refusals -= 1
    return created


def full_memory(test):
    with part("fill the memory, and free it again"):
        added = insert(1, with_text("p", "x" * 2**19))
        replies = test.ask_all([batch(added)] * 400)
        handles = [reply["created"][0] for reply in replies if reply["type"] == "applied"]
        assert 100 < len(handles) and replies[-1]["code"] == "full"
        assert test.query("p") == handles
        test.apply([remove(it) for it in handles])
        assert test.query("p") == []


def many_pages(_):
    with part("fill the memory with pages, and search each"):
        items = [insert(1, item) for item in ITEMS[:2000]]
        # With so many classes, a page's snapshot is much larger than the page.
        items.append(mark(1, " ".join(map(str, range(10_000)))))
        clients = [Client() for _ in range(300)]
        replies = [client.ask(**batch(*items)) for client in clients]
        built = [client for client, reply in zip(clients, replies) if reply["type"] == "applied"]
        assert 100 < len(built) and replies[-1]["code"] == "full"
        for client in built:
            assert client.query("#item-1") == [3]


def random_request(rng, revision):
    """Any kind of request that a page can take, from tiny to many megabytes."""
    items = ITEMS[: rng.choice([1, 2000, 30_000])]
    text = "x" * rng.choice([1, 2**19, 2**23])
    return rng.choice([
        batch(insert(1, element("ul", items))),
        batch(insert(1, with_text("p", text))),
        batch(set_text(1, text)),
        batch(unset(1, "id")),
        dict(op="query", selector=rng.choice(["#item-0", "ul *"])),
        dict(op="describe", handle=1),
        dict(op="save", version=f"v{revision % 3}"),
        dict(op="restore", version=f"v{rng.randrange(3)}"),
        proposal([(f"v{revision % 3}", 2)]),
        dict(op="advance", ms=1),
        wait("html", "settles", quiet_ms=3),
        wait("li", "appears"),
        wait("b", "appears"),
    ])


def any_requests(_):
    """However little memory is left, a request is done or refused, and nothing else is lost."""
    with part("random requests, long after the memory is full"):
        rng = random.Random(1)
        clients = [Client() for _ in range(20)]
        revisions, times, calls = ({client: 0 for client in clients} for _ in range(3))
        refused = 0
        for _ in range(650):
            client = rng.choice(clients)
            request = random_request(rng, revisions[client])
            reply = client.ask(**request)
            assert reply["type"] != "closing", reply
            refused += reply.get("code") == "full"
            for counts, field in [(revisions, "revision"), (times, "time_ms"), (calls, "call")]:
                if field in reply:
                    counts[client] += 1
                    assert reply[field] == counts[client], "a refused request left a trace"

        assert refused > 50
        for client in clients:
            opened = range(1, calls[client] + 1)
            client.ask_all([dict(op="cancel", call=call) for call in opened])
            assert sorted(client.take_endings()) == list(opened)


def unhide_saved_texts(test, count):
    """The version keeps each element as it was, so the page needs a copy of it."""
    handles = list(range(2, count + 2))
    for _ in handles:
        test.apply([insert(1, HEAVY)])
    test.save("v")
    shown = [it for it in handles if is_done(test.ask(**batch(unset(it, "hidden"))))]
    assert test.query("p:not([hidden])") == shown
    assert test.query("[hidden]", version="v") == handles


def own_page_stays(test):
    with part("remove attributes after a save"):
        unhide_saved_texts(test, 800)


def other_page_stays(test):
    with part("the same, beside another test"), Client(test.page) as second, Client() as third:
        second.ask(**wait("#w", "appears"))
        third.apply([insert(1, element("p"))])
        third.ask(**wait("b", "appears"))
        unhide_saved_texts(test, 5000)
        assert third.query("p") == [2]
        expect_cancel(third)


def page_goes(test):
    with part("the same, and then hang up with every call open"):
        with Client(test.page) as second:
            second.ask_all([wait(f"#w{i}", "appears") for i in range(CALLS)])
            unhide_saved_texts(test, 700)
            test.close()
        expect_gone(test.page)
        assert first_reply(op="open") == "opened"


def back_to_empty(test):
    with part("restore the empty page, on a full server"):
        test.save("empty")
        added = insert(1, with_text("p", "x" * 10_000))
        fill(test, lambda: added, refusals=20)
        assert test.ask(op="restore", version="other")["code"] == "no_such_version"
        assert test.ask(op="restore", version="empty")["type"] == "restored"
        assert test.query("*") == [1]
        eventually(lambda: is_done(test.ask(**batch(added))))


def any_way_back(test):
    """However the page has grown since a save, and however full the server is, it can go back."""
    rng = random.Random(1)
    bulky = lambda: with_text("p", "x" * rng.choice([10_000, 1_000_000]))
    with part("restore each earlier version of a page that only grew, on a full server"):
        handles, saved = [1], []
        for count in [0, 1, 300, 5000, 80_000]:
            items = [insert(rng.choice(handles), element("li", id=str(i))) for i in range(count)]
            handles += test.apply(items)["created"]
            test.save(f"v{len(saved)}")
            saved.append(test.query("*"))

        call = test.ask(**wait("html", "settles", quiet_ms=1))["call"]
        with Client() as other:
            for number, expected in reversed(list(enumerate(saved))):
                for client, parents in [(test, expected), (other, [1])]:
                    fill(client, lambda: insert(rng.choice(parents), bulky()))
                assert test.ask(op="restore", version="other")["code"] == "no_such_version"
                assert test.ask(op="restore", version=f"v{number}")["type"] == "restored"
                assert test.query("*") == expected

            # What would add elements is held back, as it is in a batch.
            fill(other, lambda: insert(1, bulky()))
            assert not is_done(test.ask(op="restore", version="v4")) and test.query("*") == [1]
            assert test.ask(op="advance", ms=1)["ended"] == [call]


def beside_proposal(test):
    """Its index of the texts in each version is as large as all that the server holds."""
    with part("carry on beside a proposal by text"), Client() as other:
        test.apply([insert(1, with_text("p", str(i))) for i in range(50_000)])
        test.save("v")
        fill(other, lambda: insert(1, with_text("p", BULK)))

        test.send(proposal([("v", 10 + i) for i in range(90)], use_text=True))
        while not select.select([test.socket], [], [], 0.005)[0]:
            assert other.query(":root") == [1]
        assert test.reply()["code"] in ["no_selector", "full", "over_limit"]
        assert test.query(":root") == [1]


def build_gates_and_heavies(test, megabytes, rng):
    """Saves a page of 100 gates, a long list and some heavy elements, whose handles it returns.
    The gates are 2, 4 and so on, and each has one child."""
    gates = [element("b", [element("i")], id=f"g{i}") for i in range(100)]
    test.apply([insert(1, it) for it in gates + [element("ul", [element("li")] * 10_000)]])
    kinds = [HEAVY, element("p", hidden="", src=BULK)]
    drawn = [rng.choice(kinds) for _ in range(megabytes * 3)]
    heavies = [test.apply([insert(1, it)])["created"][0] for it in drawn]
    test.save("v")
    return heavies


def watch_gates(watcher, megabytes):
    """Opens every call. With its gate empty, one that settles keeps its own list of the items."""
    lists = [f"#g{i % 100}:empty ~ ul > :not(.n{i})" for i in range(megabytes * 15)]
    waits = [wait(it, "settles", quiet_ms=9) for it in lists]
    waits += [wait(f"#w{i}", "appears") for i in range(CALLS - len(waits))]
    assert all(map(is_done, watcher.ask_all(waits)))


def growing_changes(kind, heavies):
    """Returns a selector, and small changes that each come with the element that it then finds."""
    return {
        "unset": ("p:not([hidden])", [(unset(it, "hidden"), it) for it in heavies]),
        "set": ("p.seen", [(mark(it, "seen"), it) for it in heavies]),
        "remove": ("b:empty", [(remove(it + 1), it) for it in range(2, 202, 2)]),
    }[kind]


def apply_what_fits(test, changes, rng, after_each):
    """Tries ever smaller batches. Returns the elements of the changes that were made."""
    done = []
    for size in [len(changes), *sorted(rng.sample(range(2, len(changes)), 5), reverse=True), 1]:
        while changes and is_done(test.ask(**batch(*[it for it, _ in changes[:size]]))):
            done, changes = done + [it for _, it in changes[:size]], changes[size:]
            after_each()
        after_each()
    return done


def grow_beside_others(test, megabytes, kind, rng):
    """Returns a selector, and the elements that it has to find after the changes that were made."""
    heavies = build_gates_and_heavies(test, megabytes, rng)
    probe, changes = growing_changes(kind, heavies)
    with Client(test.page) as watcher, Client() as other, Client() as filler:
        watch_gates(watcher, megabytes)
        other.ask(**wait("b", "appears"))

        def carry_on():
            assert other.query("*") == [1]
            assert first_reply(op="join", page=test.page) in ["opened", "full"]

        # Another page takes nearly all that it may, so this one has to grow into what's left.
        added = fill(filler, lambda: insert(1, HEAVY))
        filler.apply([remove(it) for it in added[: rng.choice([0, 10])]])
        done = apply_what_fits(test, changes, rng, carry_on)

        assert test.query("[hidden]", version="v") == heavies
        expect_cancel(other)
        if rng.random() < 0.5:
            watcher.socket.shutdown(socket.SHUT_WR)
            assert [json.loads(it)["call"] for it in watcher.lines] == list(range(1, CALLS + 1))
    return probe, done


def any_growth(megabytes, kind, seed):
    """A few bytes of a request can make the server hold far more. However that comes about, and in
    steps of any size, the request is done or refused, and every connection can carry on."""

    def scenario(test):
        with part(f"grow by {kind} under {megabytes} MB, with seed {seed}"):
            probe, done = grow_beside_others(test, megabytes, kind, random.Random(seed))
            eventually(lambda: test.ask(op="query", selector=probe).get("handles") == done)

            # The memory is free again once everyone has left.
            test.close()
            expect_gone(test.page)
            with Client() as fresh:
                fresh.apply([insert(1, with_text("p", BULK))] * 100)

    return scenario


def run_under(megabytes, scenario):
    run([scenario], STET_MEMORY=str(megabytes << 20))


run_under(200, full_memory)
run_under(200, many_pages)
run_under(100, any_requests)
run_under(200, any_requests)
run_under(200, own_page_stays)
run_under(1000, other_page_stays)
run_under(200, page_goes)
run_under(200, back_to_empty)
run_under(200, any_way_back)
run_under(200, beside_proposal)
for seed, kind in enumerate(["unset", "set", "remove"] * 3):
    megabytes = 200 + 50 * (seed // 3)
    run_under(megabytes, any_growth(megabytes, kind, seed))
