"""What the scripts share: a client, short ways to write requests, and a server to run them on."""
import json
import os
import socket
import subprocess
import sys
import tempfile
import time
from contextlib import contextmanager

PORT = int(os.environ["PORT"])
ELEMENTS = 100_000
CALLS = 10_000


class Client:
    def __init__(self, page=None):
        self.socket = socket.create_connection(("127.0.0.1", PORT), timeout=120)
        self.lines = self.socket.makefile("rb")
        self.endings = {}
        self.page = (self.ask(op="join", page=page) if page else self.ask(op="open"))["page"]

    def __enter__(self):
        return self

    def __exit__(self, *_):
        self.close()

    def close(self):
        self.lines.close()
        self.socket.close()

    def send(self, *requests):
        """Writes them all at once, and doesn't wait for a reply."""
        self.socket.sendall("".join(json.dumps(it) + "\n" for it in requests).encode())

    def reply(self):
        while (message := json.loads(self.lines.readline()))["type"] == "ended":
            assert message["call"] not in self.endings, "a call ended twice"
            self.endings[message["call"]] = (message["outcome"], message["handles"])
        return message

    def ask_all(self, requests):
        replies = []
        for start in range(0, len(requests), 200):
            part = requests[start : start + 200]
            self.send(*part)
            replies += [self.reply() for _ in part]
        return replies

    def ask(self, **request):
        return self.ask_all([request])[0]

    def apply(self, changes):
        reply = self.ask(**batch(*changes))
        assert reply["type"] == "applied", reply
        return reply

    def query(self, selector, **options):
        return self.ask(op="query", selector=selector, **options)["handles"]

    def save(self, version):
        reply = self.ask(op="save", version=version)
        assert reply["type"] == "saved", reply

    def propose(self, handles, **options):
        """The handles are those of the element in the versions v0, v1 and so on."""
        reply = self.ask(**proposal([(f"v{i}", it) for i, it in enumerate(handles)], **options))
        return reply.get("selector") or reply["code"]

    def take_endings(self):
        self.ask(op="advance", ms=0)  # The endings that are owed come before this reply.
        endings, self.endings = self.endings, {}
        return endings


@contextmanager
def part(name):
    start = time.monotonic()
    yield
    print(f"{time.monotonic() - start:6.2f} s  {name}", flush=True)


def element(tag, children=(), **attributes):
    return dict(tag=tag, attributes=attributes, children=list(children))


def with_text(tag, text, **attributes):
    return dict(tag=tag, attributes=attributes, text=text)


def set_text(handle, text):
    return dict(op="set_text", handle=handle, text=text)


def insert(parent, added):
    return dict(op="insert", parent=parent, element=added)


def replace(handle, added):
    return dict(op="replace", handle=handle, element=added)


def remove(handle):
    return dict(op="remove", handle=handle)


def move(handle, parent, **place):
    return dict(op="move", handle=handle, parent=parent, **place)


def mark(handle, classes):
    return dict(op="set_attribute", handle=handle, name="class", value=classes)


def unset(handle, name):
    return dict(op="remove_attribute", handle=handle, name=name)


def batch(*changes):
    return dict(op="apply", changes=changes)


def wait(selector, until, **times):
    return dict(op="wait", selector=selector, until=until, **times)


def proposal(targets, **options):
    """Each target is a version and a handle."""
    named = [dict(version=version, handle=handle) for version, handle in targets]
    return dict(op="propose", targets=named, **options)


@contextmanager
def server(**settings):
    """Yields the running program, which then has to stop cleanly and to have logged no panic."""
    command = [os.environ["PROGRAM"], "--listen", f"127.0.0.1:{PORT}"]
    log = tempfile.TemporaryFile()
    env = {**os.environ, **settings}
    process = subprocess.Popen(command, stdout=subprocess.PIPE, stderr=log, env=env)
    try:
        assert process.stdout.readline().startswith(b"listening on")
        yield process
        process.terminate()
        assert process.wait(10) == 0
    finally:
        process.kill()
        process.wait()
        log.seek(0)
        logged = log.read().decode()
        sys.stderr.write(logged)
    assert "Panic" not in logged


def run(scenarios, **settings):
    """Runs the scenarios in turn on one server, each with a new page."""
    with server(**settings):
        for scenario in scenarios:
            with Client() as client:
                scenario(client)
