#!/usr/bin/env python3
"""Tests what the worker does while its output is a full pipe that nobody reads."""
import json
import os
import signal
import subprocess
import sys
import time

sys.dont_write_bytecode = True
from harness import line, start_stock_service, start_worker

show = {
    "products": [{"id": "coat", "name": "大衣"}],
    "topics": [{"name": "stock", "keywords": ["有货"]}],
    "seconds": {"stock_life": 4},
}


def fill(writer):
    was_blocking = os.get_blocking(writer)
    os.set_blocking(writer, False)
    try:
        while True:
            os.write(writer, b"\n" * 4096)
    except BlockingIOError:
        os.set_blocking(writer, was_blocking)


def start_with_output(url, writer):
    return start_worker(show, url, stdin=subprocess.PIPE, stdout=writer, stderr=subprocess.PIPE)


def ask_while_stalled():
    """Stalls after the first, empty screen, and returns once the worker has asked for the stock."""
    url, calls = start_stock_service(delay=0)
    reader, writer = os.pipe()
    worker = start_with_output(url, writer)
    assert json.loads(os.read(reader, 4096)) == {"type": "screen", "cards": []}
    fill(writer)
    os.close(writer)
    worker.stdin.write(line("comment", viewer="ann", position_ms=0, text="大衣有货吗"))
    worker.stdin.flush()
    deadline = time.monotonic() + 30
    while not calls:
        assert time.monotonic() < deadline
        time.sleep(0.05)
    return worker, open(reader), calls


# The first answer expires during the stall, so the reply has to come from a later check.
worker, output, calls = ask_while_stalled()
time.sleep(4.5)
worker.stdin.close()
resumed = time.monotonic()
[reply] = [message for message in map(json.loads, output.read().split()) if "text" in message]
count = int(reply["text"].removeprefix("大衣：有货，还剩").removesuffix("件"))
assert count > 1 and resumed < calls[count - 1] + 4, reply
assert worker.wait(10) == 0

# SIGTERM doesn't wait forever for the reader, and the card is left on standard error.
worker, output, _ = ask_while_stalled()
worker.terminate()
assert worker.wait(20) == 3
[handoff] = [json.loads(each) for each in worker.stderr if each.startswith(b"{")]
assert handoff["askers"] == [{"viewer": "ann", "question": "大衣有货吗"}]

# It's left there too if the reader has no room even for the first screen, and then goes away.
reader, writer = os.pipe()
fill(writer)
worker = start_with_output(start_stock_service(delay=0)[0], writer)
os.close(writer)
worker.stdin.write(line("comment", viewer="ann", position_ms=0, text="大衣有货吗"))
worker.stdin.flush()
time.sleep(0.5)
os.close(reader)
assert worker.wait(10) == 3
[handoff] = [json.loads(each) for each in worker.stderr if each.startswith(b"{")]
assert handoff["askers"] == [{"viewer": "ann", "question": "大衣有货吗"}]

# A question that came in during the stall is still unread at SIGTERM, and support gets it too.
worker, output, _ = ask_while_stalled()
time.sleep(0.5)
worker.stdin.write(line("comment", viewer="bo", position_ms=0, text="起球吗"))
worker.stdin.flush()
worker.terminate()
assert '"viewer":"bo"' in output.read()

# However the worker is stopped, every line that it was sent before then counts: support gets each
# question once, and not the one that the host has answered.
viewers = [f"v{number}" for number in range(100)]
for stop, reader in [
    (signal.SIGTERM, "resumes"),
    (signal.SIGINT, "resumes"),
    (signal.SIGHUP, "resumes"),
    (signal.SIGINT, "closes"),
    (None, "closes"),
    (signal.SIGTERM, "stays stalled"),
]:
    worker, output, _ = ask_while_stalled()
    time.sleep(0.3)
    for viewer in viewers:
        worker.stdin.write(line("comment", viewer=viewer, position_ms=0, text=f"{viewer}起球吗"))
    worker.stdin.write(line("answered", card=1))
    worker.stdin.flush()
    if stop:
        worker.send_signal(stop)
    time.sleep(0.3)

    printed = output.read() if reader == "resumes" else ""
    if reader == "closes":
        output.close()
    printed += worker.stderr.read().decode()
    messages = [json.loads(each) for each in printed.splitlines() if each.startswith("{")]
    handoffs = [message for message in messages if message["type"] == "handoff"]
    served = [asker["viewer"] for handoff in handoffs for asker in handoff["askers"]]
    assert served == viewers, (stop, reader, served)
    assert worker.wait(10) == (-stop if reader == "resumes" else 3), (stop, reader)
