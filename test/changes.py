#!/usr/bin/env python3
"""Changes and announces answers, and merges cards, in the built worker with 20,000 viewers."""
import json
import re
import subprocess
import sys
import threading
import time

sys.dont_write_bytecode = True
from harness import line, run_worker, start_stock_service, start_worker

VIEWERS = 20_000
COAT = {"id": "coat", "name": "大衣", "facts": {"price": "0"}}


def show_selling(products, **seconds):
    return {
        "products": products,
        "topics": [{"name": "price", "keywords": ["多少钱"]}],
        "seconds": {"reply_gap": 0.01, "repeat_gap": 0.01, **seconds},
    }


def ask(viewer, text):
    return line("comment", viewer=f"v{viewer}", position_ms=0, text=text)


def test_a_chain_of_merges_keeps_each_viewer_once(url):
    """Each viewer is on two cards, and each card is merged into the one before it. Then they all
    ask again, in wordings that have been merged."""
    wordings = 200
    with open("feed", "wb") as feed:
        feed.write(line("feature", product="coat", position_ms=0))
        for shift in [0, 7]:
            for viewer in range(VIEWERS):
                feed.write(ask(viewer, f"{(viewer + shift) % wordings}斤能穿吗"))
        for card in range(wordings, 1, -1):
            feed.write(line("merge", card=card, into=card - 1))
        for viewer in range(VIEWERS + 1):
            feed.write(ask(viewer, f"{(viewer + 99) % wordings}斤能穿吗"))

    messages = run_worker(show_selling([COAT]), url, stdin=open("feed"))
    [handoff] = [message for message in messages if message["type"] != "screen"]
    assert sorted(asker["viewer"] for asker in handoff["askers"]) == sorted(
        f"v{viewer}" for viewer in range(VIEWERS + 1)
    )


def test_no_reply_gives_a_price_that_has_been_cut(url):
    """A refused fact follows each price cut. Both outputs share one pipe, so its log line shows
    that the worker has read that cut, and no reply after it may give an earlier price."""
    cuts = 40
    streams = {"stdin": subprocess.PIPE, "stdout": subprocess.PIPE, "stderr": subprocess.STDOUT}
    worker = start_worker(show_selling([COAT]), url, **streams)

    def cut_prices():
        worker.stdin.write(line("feature", product="coat", position_ms=0))
        for cut in range(1, cuts + 1):
            worker.stdin.write(line("fact", product="coat", topic="price", text=str(cut)))
            worker.stdin.write(line("fact", product=f"cut{cut}", topic="price", text="0"))
            for viewer in range(cut - 1, VIEWERS, cuts):
                worker.stdin.write(ask(viewer, "多少钱"))
            worker.stdin.flush()
            time.sleep(0.05)
        worker.stdin.close()

    threading.Thread(target=cut_prices, daemon=True).start()
    cuts_read, served = 0, 0
    for printed in worker.stdout:
        if logged := re.search(rb"the show has no product cut(\d+)", printed):
            cuts_read = int(logged[1])
        elif (message := json.loads(printed))["type"] != "screen":
            assert int(message["text"].removeprefix("大衣：")) >= cuts_read, message
            served += message["askers"]
    assert (cuts_read, served, worker.wait(10)) == (cuts, VIEWERS, 1)


def test_each_last_correction_is_announced_once(url):
    """Every viewer waits on a question with no answer, and then the studio announces each
    product's, and corrects it 500 times. The input ends there, and the announcements outlast
    `linger`."""
    products, rounds = 40, 500
    show = show_selling([{"id": f"p{n}", "name": f"{n}号"} for n in range(products)], linger=1)
    with open("feed", "wb") as feed:
        for viewer in range(VIEWERS):
            feed.write(ask(viewer, f"{viewer % products}号多少钱"))
        for cut in range(rounds + 1):
            for n in range(products):
                fact = line("fact", product=f"p{n}", topic="price", text=str(cut), announce=True)
                feed.write(fact)

    messages = run_worker(show, url, stdin=open("feed"))
    replies = [message for message in messages if message["type"] == "reply"]
    texts = [reply["text"] for reply in replies]
    assert len(texts) == len(set(texts))
    assert [text for text in texts if text.endswith(f"：{rounds}")] == [
        f"{n}号：{rounds}" for n in range(products)
    ]
    handed = sum(len(message["askers"]) for message in messages if message["type"] == "handoff")
    assert handed + sum(reply["askers"] for reply in replies) == VIEWERS


stock_url, _ = start_stock_service(delay=0)
test_a_chain_of_merges_keeps_each_viewer_once(stock_url)
test_no_reply_gives_a_price_that_has_been_cut(stock_url)
test_each_last_correction_is_announced_once(stock_url)
