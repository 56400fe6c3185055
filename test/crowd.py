#!/usr/bin/env python3
"""Plays a whole show at once: 500,000 comments from 20,000 delayed viewers, on 200 products."""
import collections
import random
import sys
import time

sys.dont_write_bytecode = True
from harness import line, run_worker, start_stock_service

PRODUCTS, VIEWERS, COMMENTS_EACH, SLOT_MS = 200, 20_000, 2_500, 60_000
TOPICS = {"price": "多少钱", "stock": "有货吗", "size": "尺码"}
show = {
    "products": [
        {"id": f"p{n}", "name": f"{n}号", "facts": {"price": f"{n}元"}} for n in range(PRODUCTS)
    ],
    "topics": [{"name": name, "keywords": [keyword]} for name, keyword in TOPICS.items()],
    "seconds": {"linger": 3, "reply_gap": 0.2},
}

rng = random.Random(1)
lags = [rng.randrange(30_000) for _ in range(VIEWERS)]
asked = collections.defaultdict(set)
with open("feed", "wb") as feed:
    for slot in range(PRODUCTS):
        feed.write(line("feature", product=f"p{slot}", position_ms=slot * SLOT_MS))
        resent = rng.randrange(slot + 1)
        feed.write(line("feature", product=f"p{resent}", position_ms=resent * SLOT_MS + 0.5))
        for index in range(COMMENTS_EACH):
            viewer = rng.randrange(VIEWERS)
            position = max(slot * SLOT_MS + index * SLOT_MS // COMMENTS_EACH - lags[viewer], 0)
            topic = rng.choice([*TOPICS, None])
            text = TOPICS[topic] if topic else f"第{slot}个{index}怎么用"
            asked[f"p{position // SLOT_MS}", topic].add(f"v{viewer}")
            if topic and rng.randrange(4) == 0:
                text += "？起球不"
                asked[f"p{position // SLOT_MS}", None].add(f"v{viewer}")
            feed.write(line("comment", viewer=f"v{viewer}", position_ms=position + 0.9, text=text))

url, _ = start_stock_service(delay=0.5)
started = time.monotonic()
messages = run_worker(show, url, stdin=open("feed"))
seconds = time.monotonic() - started

handed, replied = collections.defaultdict(set), collections.Counter()
for message in messages:
    subject = message.get("product"), message.get("topic")
    if message["type"] == "screen":
        assert len(message["cards"]) <= 3
    elif message["type"] == "reply":
        replied[subject] += message["askers"]
    else:
        viewers = [asker["viewer"] for asker in message["askers"]]
        assert len(viewers) == len(set(viewers)), subject
        handed[subject].update(viewers)

# A reply only counts its askers, and one of them may ask again on a later card.
assert set(handed) | set(replied) == set(asked)
for subject, viewers in asked.items():
    assert handed[subject] <= viewers, subject
    assert len(viewers - handed[subject]) <= replied[subject], subject

replies = [message for message in messages if message["type"] == "reply"]
assert {reply["topic"] for reply in replies} == {"price", "stock"}
assert len(replies) <= seconds / 0.2 + 1
print(f"{len(messages)} messages in {seconds:.1f} s")
