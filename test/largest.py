#!/usr/bin/env python3
"""Runs the built server at its limits, on real sockets, and prints how long each part takes."""
import json
import socket
import time

from harness import CALLS, ELEMENTS, Client, part, run
from harness import batch, element, insert, mark, move, proposal, remove, replace, set_text, unset
from harness import wait, with_text


def many_calls(test):
    """Each call waits on its own list of eight items, in a page that's nearly full."""
    first_item = lambda i: 3 + 9 * i
    lists = [element("ul", [element("li")] * 8, id=f"list-{i}") for i in range(CALLS)]
    with part("build a page"):
        test.apply([insert(1, it) for it in lists])

    with Client(test.page) as extension:
        with part("open every call"):
            extension.ask_all([wait(f"#list-{i} > li.ready", "appears") for i in range(CALLS)])
            assert extension.ask(**wait("p", "appears"))["code"] == "over_limit"
        with part("1,000 batches that affect no call"):
            for i in range(1000):
                assert test.apply([set_text(3, str(i))])["ended"] == []
        with part("20 batches that each end one"):
            for i in range(20):
                assert test.apply([mark(first_item(i), "ready")])["ended"] == [i + 1]
        with part("one batch that ends the rest"):
            test.apply([mark(first_item(i), "ready") for i in range(20, CALLS)])
            expected = {i + 1: ("appeared", [first_item(i)]) for i in range(CALLS)}
            assert extension.take_endings() == expected
        with part("settle every list"):
            extension.ask_all([wait(f"#list-{i} > li", "settles", quiet_ms=9) for i in range(CALLS)])
            test.ask(op="advance", ms=5)
            test.apply([mark(first_item(i), "busy") for i in range(0, CALLS, 2)])
            assert len(test.ask(op="advance", ms=5)["ended"]) == CALLS // 2
            assert len(test.ask(op="advance", ms=5)["ended"]) == CALLS // 2
            assert len(extension.take_endings()) == CALLS

    with part("save every version"):
        for i in range(100):
            test.apply([mark(2 + 9 * i, "seen")])
            test.save(f"v{i}")
    with part("propose across them all"):
        assert test.propose([first_item(9000) + 2] * 100) == "#list-9000 :nth-child(3)"
    with part("find that there's nothing to propose"):
        assert test.propose([first_item(9000 + i) + 2 for i in range(100)]) == "no_selector"


def wide_page(test):
    last = ELEMENTS
    with part("fill one parent"):
        test.apply([insert(1, element("a"))] * (ELEMENTS - 1))
        assert test.ask(**batch(insert(1, element("a"))))["code"] == "over_limit"
        grow = replace(2, element("a", [element("a")]))
        assert test.ask(**batch(grow))["code"] == "over_limit"
    with part("search it"):
        assert test.query(":last-child" + " ~ a" * 63) == []
        assert test.query("a" + " + a" * 63) == list(range(65, last + 1))
    with part("propose in it"):
        test.save("v0")
        assert test.propose([50_001]) == ":nth-child(50000)"
    with part("empty it from the middle"):
        test.ask(**wait("a", "vanishes"))
        test.apply([replace(2, element("a"))])  # It frees its own room.
        order = [*range(last // 2, last + 2), *range(3, last // 2)]
        assert test.apply([remove(it) for it in order])["ended"] == [1]


def deep_page(test):
    with part("build one chain"):
        test.apply([insert(i, element("a")) for i in range(1, ELEMENTS)])
    with part("search it"):
        assert test.query(":not(*)" + " a" * 63) == []
        assert len(test.query("html a")) == ELEMENTS - 1
    with part("propose in it"):
        test.save("v0")
        assert test.propose([64]) == "html" + " > *" * 63
        with Client(test.page) as other:
            other.send(proposal([("v0", 50_000)]))
            assert test.query(":root") == [1]
            assert other.reply()["code"] == "no_selector"
    with part("remove it"):
        test.ask(**wait("a", "vanishes"))
        assert test.apply([remove(2)])["ended"] == [1]


def expect_quickly(test, answers):
    """Each takes some 10 ms, so the second that it's allowed leaves room for a busy machine."""
    for selector, handles in answers.items():
        start = time.monotonic()
        assert test.query(selector) == list(handles), selector
        assert time.monotonic() - start < 1, selector


def wide_page_of_words(test):
    last = ELEMENTS
    test.apply([insert(1, with_text("a", f"item {i}\n  of many")) for i in range(2, last + 1)])
    with part("search one parent by text and by relatives"):
        expect_quickly(test, {
            ':text("item 777 of many")': [777],
            ':contains("m 777 o")': [1, 777],
            ":contains(manyitem)": [1],
            ":not(:empty)": range(1, last + 1),
            ':has(~ :contains("item 50000"))': range(2, 50_000),
            "a:has(+ a + :last-child)": [last - 2],
        })
    with part("search it with every step in a :has"):
        assert test.query(":has(" + "~ a" * 63 + ")") == list(range(2, last - 62))


def deep_page_of_words(test):
    last = ELEMENTS
    test.apply([insert(i, with_text("a", "the same words ")) for i in range(1, last)])
    test.apply([set_text(last, "end")])
    long = "the same words " * 270
    with part("search one chain by text and by relatives"):
        expect_quickly(test, {
            ':text("the same words end")': [last - 1],
            f':text("{long}end")': [last - 270],
            f':contains("{long[1:]}")': range(1, last - 269),
            f':contains("{long}x")': [],
            ":contains(end) > :last-child": range(2, last + 1),
            ":has(:text(end))": range(1, last),
            ":not(:has(a a))": [last - 1, last],
        })
    with part("search it with every step in a :has"):
        assert test.query(":has(" + "a " * 63 + ")") == list(range(1, last - 62))


def many_jobs(test):
    """Each call waits on the text of its own job, in a page that's nearly full."""
    job, status = lambda i: 2 + 9 * i, lambda i: 3 + 9 * i
    rest = [element("td")] * 7
    jobs = [element("tr", [with_text("td", "Busy"), *rest], id=f"job{i}") for i in range(CALLS)]
    test.apply([insert(1, it) for it in jobs])
    forms = ['#job{}:text("Done")', "#job{}:contains(Done)", "#job{}:has(:text(Done))"]
    test.ask_all([wait(forms[i % 3].format(i), "appears") for i in range(CALLS)])
    with part("20 batches that each set one job's text"):
        for i in range(20):
            assert test.apply([set_text(status(i), "Done")])["ended"] == [i + 1]
    with part("one batch that sets the rest"):
        test.apply([set_text(status(i), "Done") for i in range(20, CALLS)])
        assert test.take_endings() == {i + 1: ("appeared", [job(i)]) for i in range(CALLS)}

    with part("propose by text, across 20 orders of the jobs"):
        test.apply([set_text(status(i), f"Job {i}") for i in range(CALLS)])
        test.apply([unset(job(i), "id") for i in range(CALLS)])
        for i in range(20):
            test.apply([move(job(5000), 1, before=job(99 * i))])
            test.save(f"v{i}")
        assert test.propose([status(5000)] * 20) == "no_selector"
        assert test.propose([status(5000)] * 20, use_text=True) == 'td:text("Job 5000")'


def restore_quickly(test, version):
    """README.md promises under a second, with no calls waiting."""
    start = time.monotonic()
    assert test.ask(op="restore", version=version)["type"] == "restored"
    assert time.monotonic() - start < 1, version


def full_versions(test):
    last = ELEMENTS
    test.apply([insert(1, element("a", id=f"a{i}")) for i in range(2, last + 1)])
    test.save("wide")
    test.apply([move(i, i + 1) for i in range(2, last)])
    test.save("deep")
    with part("restore one parent and one chain, of the same elements"):
        restore_quickly(test, "wide")
        assert test.query("html > a") == list(range(2, last + 1))
        restore_quickly(test, "deep")
        assert test.query("a:only-child") == list(range(last, 1, -1))

    test.apply([remove(last)] + [insert(1, element("b"))] * (last - 1))
    with part("restore each over a full page of other elements"):
        restore_quickly(test, "deep")
        assert test.query("a:only-child") == list(range(2 * last, 3 * last - 1))
        restore_quickly(test, "wide")
        assert test.query("html > a") == list(range(3 * last - 1, 4 * last - 2))


def restores_with_calls(test):
    """Each call waits for its own list to go back to how it was saved."""
    first_item = lambda i: 3 + 9 * i
    test.apply([insert(1, element("ul", [element("li")] * 8, id=f"list-{i}")) for i in range(CALLS)])
    test.save("start")
    test.apply([mark(first_item(i), "busy") for i in range(CALLS)])
    test.save("busy")
    test.ask_all([wait(f"#list-{i} > .busy", "vanishes") for i in range(CALLS)])
    with part("a restore that affects no call"):
        assert test.ask(op="restore", version="busy")["ended"] == []
    with part("one that ends them all"):
        assert test.ask(op="restore", version="start")["ended"] == list(range(1, CALLS + 1))
        assert test.take_endings() == {i + 1: ("vanished", []) for i in range(CALLS)}


def growing_feed(test):
    test.apply([insert(1, element("ul", id="feed"))])
    test.ask(**wait("ul#feed", "settles", quiet_ms=100))
    with part("add 20,000 items to a feed that a call waits on"):
        hundred = [batch(insert(2, element("li", [element("a"), element("span")])))] * 100
        start = time.monotonic()
        for _ in range(200):
            assert all(reply["ended"] == [] for reply in test.ask_all(hundred))
            assert time.monotonic() - start < 5

    assert test.ask(op="advance", ms=99)["ended"] == []
    assert test.ask(op="advance", ms=1)["ended"] == [1]
    ending = dict(call=1, outcome="settled", handles=[2], revision=20_001, time_ms=100)
    assert json.loads(test.lines.readline()) == dict(type="ended", **ending)


def small_batches(test):
    """None of the batches' own elements could match, though some have part of what's asked for."""
    selectors = ["ul#feed", "main > .feed", "ul:not(.new)", "[class*=fee]", "ul[hidden], li.old"]
    selectors += ["main :not(ul, .new, a, b)", "span", "html", "main:has(> ul#feed)"]

    def seconds(client, selector):
        call = client.ask(**wait(selector, "settles", quiet_ms=2))["call"]
        client.ask(op="advance", ms=1)
        times = []
        for _ in range(5):
            item = client.apply([insert(5, element("a"))])["created"][0]
            requests = []
            for new in range(item + 1, item + 121, 3):
                inside = [element("ul", **{"class": "new"}), element("b", id="feed", hidden="")]
                requests += [
                    batch(insert(3, element("li", inside, **{"class": "new"}))),
                    batch(mark(new + 2, "new old"), unset(new + 2, "hidden"), set_text(item, str(new))),
                    batch(move(new, 5)),
                    batch(remove(new)),
                ]
            start = time.monotonic()
            assert all(reply["ended"] == [] for reply in client.ask_all(requests))
            times.append(time.monotonic() - start)

        assert client.ask(op="advance", ms=1)["ended"] == []
        assert client.ask(op="advance", ms=1)["ended"] == [call]
        return min(times)

    with part("small batches inside a match, on a small page and a large one"), Client() as large:
        # The page is html 1, main 2 and ul 3, whose first li is 4 and that one's first span 5.
        for client, count in [(test, 1), (large, 5000)]:
            items = [element("li", [element("span")] * 18, **{"class": "old"})] * count
            feed = element("ul", items, id="feed", **{"class": "feed"})
            client.apply([insert(1, element("main", [feed]))])
        for selector in selectors:
            assert seconds(large, selector) < 4 * seconds(test, selector), selector


def long_lines(test):
    with part("the longest line, and one that's longer"):
        change = set_text(1, "")
        change["text"] = "x" * (2**24 - len(json.dumps(batch(change))))
        test.apply([change])
        assert test.ask(op="describe", handle=1)["text"] == change["text"]
        change["text"] += "x"
        assert test.ask(**batch(change))["reason"] == "line_too_long"


def many_clients(test):
    with part("200 clients, one of which hangs up its sending side"):
        clients = [Client(test.page) for _ in range(200)]
        calls = [client.ask(**wait("p", "appears"))["call"] for client in clients]
        clients[0].socket.shutdown(socket.SHUT_WR)
        assert json.loads(clients[0].lines.read())["outcome"] == "canceled"
        assert test.apply([insert(1, element("p"))])["ended"] == calls[1:]
        for call, client in zip(calls[1:], clients[1:]):
            assert client.take_endings() == {call: ("appeared", [2])}


run([many_clients, many_calls, wide_page, deep_page, long_lines])
run([wide_page_of_words, deep_page_of_words, many_jobs])
run([full_versions, restores_with_calls])
run([small_batches, growing_feed])
