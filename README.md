# Live Host Question Cards

A worker that boils a live shopping show's comments down to a few question cards. It works out which
product each delayed viewer was watching, answers known facts and stock in paced replies, ranks the
rest for the host's screen, and passes unanswered cards to support with their askers.

## Running it
Build it with `stet build`. Then this plays a short show, with a folder as the stock service:

    python3 -m http.server 8765 --bind 127.0.0.1 --directory demo &
    sleep 1
    STOCK_URL=http://127.0.0.1:8765 tmp/main demo/show.json < demo/feed.jsonl
    kill $!

**The show file,** such as demo/show.json, lists the `products` with their keywords and facts, and
the `topics` with their keywords. The topic named `stock` is answered by the stock service. These
are optional:

| Setting | Default | Meaning |
|-|-|-|
| `screen_cards` | 3 | How many cards the host sees |
| `question_words` | ?, 吗, 怎么 and others | What makes a comment on no topic a question |
| `seconds.linger` | 30 | How long a card stays open while its product is off air |
| `seconds.reply_gap` | 2 | The least time between two replies |
| `seconds.repeat_gap` | 15 | The same, for two replies on one product and topic |
| `seconds.stock_life` | 10 | How long a stock answer is good for |

**Standard input** has one JSON event on each line. `position_ms` is a position in the stream: where
the studio changed product, or where the viewer's player was as they typed. A break has no
`product`.

    {"type":"feature","product":"coat","position_ms":0}
    {"type":"comment","viewer":"小红","position_ms":52000,"text":"尺码偏大吗"}
    {"type":"answered","card":1}

**Standard output** has one JSON message on each line. A `reply` is for the chat. One about stock
has an `expires_at`, and whatever posts it must not do so after that time. A `screen` replaces the
host's whole screen: the product on air first, then the most askers, then the oldest. A `handoff` is
for support, and its `reason` is `expired` or `show_ended`.

    {"type":"reply","card":2,"product":"tea","topic":"price","askers":1,"text":"西湖龙井：128元一罐"}
    {"type":"screen","cards":[{"card":1,"product":"coat","topic":"size","question":"尺码偏大吗","askers":1}]}
    {"type":"handoff","card":1,"product":"coat","topic":"size","reason":"expired","askers":[{"viewer":"小红","question":"尺码偏大吗"}]}

**The stock service** answers `GET $STOCK_URL/stock/ID` with `{"available": 12}`, and may add
`valid_for_ms` to shorten that answer's life. While it's failing, the host sees the question.

**When the input ends,** replies go on for up to `linger`, and then the open cards go to support. At
SIGTERM, SIGHUP or Ctrl-C they go at once. The exit code is 1 if a line was skipped, the studio
presented a product that isn't in the show file, or the input broke, and 2 for a bad setting. It's 3
if the output broke, and the handoffs are then on standard error. Cards are only in memory, so a
kill or a power cut loses the open ones.

## What's proved
- A question in which no product's keyword is found belongs to the product at that viewer's
  position.
- Each question found in a comment puts its viewer on its card, and a repeat doesn't raise the
  count.
- Expiry removes exactly the cards whose time is up. A handoff lists each of its card's askers once.
  An answer closes only the card with that number.
- A stock reply is only chosen while that product's latest answer is unexpired, counting from when
  it was asked for.
- Sending a reply starts both gaps, and no reply is chosen during a gap that applies to it.
- The screen never has more than `screen_cards` cards.

## What's only tested
- Finding keywords, ranking, setting each card's deadline, applying the show's settings, and the
  wording of replies. Generated shows are compared with a plain model.
- The loop that reads, calls the service and writes: that a stock answer is held back if a slow
  reader would make it late, that a broken service holds up nothing else, and that no question is
  lost or served twice. These run under simulated faults, or against the built program.
- Size: 500,000 comments from 20,000 viewers take about a second of CPU time and 170 MB.
