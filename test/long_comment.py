#!/usr/bin/env python3
"""Asks one comment of 1 MB, whose last part of 40,000 has to be found again as it was typed."""
import sys

sys.dont_write_bytecode = True
from harness import line, run_worker, start_stock_service

show = {
    "products": [{"id": "coat", "name": "大衣", "facts": {"price": "399元"}}],
    "topics": [{"name": "price", "keywords": ["多少钱"]}],
}
text = "多少钱？" + "－ ５度大衣能穿吗？" * 40_000 + " 是Ｖ领的吗"
feed = line("comment", viewer="ann", position_ms=0, text=text)

url, _ = start_stock_service(delay=0)
messages = run_worker(show, url, piped=feed, timeout=30)

rows = [row["question"] for message in messages for row in message.get("cards", [])]
assert rows == ["－ ５度大衣能穿吗？", "是Ｖ领的吗"], rows
handoffs = [message for message in messages if message["type"] == "handoff"]
assert [handoff["askers"][0]["question"] for handoff in handoffs] == [text, text]
