#!/usr/bin/env python3
"""Listens slowly on real sockets, which takes seven minutes: slow/listening.py tmp/main"""
import json
import socket
import subprocess
import sys
import time


def ask_for_outline(port, functions):
    editor = socket.create_connection(("127.0.0.1", port), timeout=60)
    replies = (json.loads(line) for line in editor.makefile("rb"))
    text = "\n".join(f"fn f{n}(x)\n  let y = x + {n}\n  return y\nend" for n in range(functions))
    send(editor, id=1, op="open", doc="a", text=text)
    assert next(replies)["version"] == 1
    send(editor, id=2, op="outline", doc="a", count=6000)
    return editor, replies


def send(editor, **request):
    editor.sendall(json.dumps(request).encode() + b"\n")


def hear_the_rest(replies):
    return [reply["say"] for reply in iter(lambda: next(replies), {"id": 2, "done": True})]


def check(port):
    # This outline fits in the sockets, so the server has nothing more to do for its editor.
    half_closed, unread = ask_for_outline(port, 400)
    half_closed.shutdown(socket.SHUT_WR)

    listener, replies = ask_for_outline(port, 1000)
    for _ in range(400):
        assert "say" in next(replies)
        time.sleep(1)

    send(listener, id=3, op="where", doc="a", line=2)
    heard = hear_the_rest(replies)
    assert "in f0" in heard and len(heard) == 3001 - 400
    assert len(hear_the_rest(unread)) == 1200


with subprocess.Popen([sys.argv[1], "--listen", "127.0.0.1:0"], stdout=subprocess.PIPE) as server:
    try:
        check(int(server.stdout.readline().split(b":")[-1]))
    finally:
        server.terminate()
print("passed")
