# Live Host Question Cards

Thousands of viewers type questions during a Chinese live shopping show, and their pictures lag the
studio by different amounts. This worker works out which product each viewer was watching, and
gathers those who ask the same thing on one *card*. It replies in the chat when it knows the answer,
shows the host the most wanted of the rest, and passes unanswered cards to support.

## Running it
Build the worker, and play it a short show:

    stet build
    tmp/main demo/show.json < demo/feed.jsonl

It warns that there's no stock service, and prints this:

    {"type":"screen","cards":[]}
    {"type":"reply","card":2,"product":"tea","topic":"price","askers":1,"text":"西湖龙井：128元一罐"}
    {"type":"screen","cards":[{"card":4,"product":"tea","question":"是明前的吗？","askers":2},{"card":3,"product":"coat","topic":"stock","question":"1号还有货吗","askers":1},{"card":5,"product":"coat","topic":"size","question":"尺码偏大吗","askers":1}]}
    {"type":"reply","card":1,"product":"coat","topic":"price","askers":1,"text":"羊毛大衣：直播价399元"}
    {"type":"handoff","card":3,"product":"coat","topic":"stock","reason":"show_ended","askers":[{"viewer":"老王","question":"1号还有货吗"}]}
    {"type":"handoff","card":4,"product":"tea","reason":"show_ended","askers":[{"viewer":"阿明","question":"是明前的吗？"},{"viewer":"丽丽","question":"龙井是明前的吗"}]}
    {"type":"handoff","card":5,"product":"coat","topic":"size","reason":"show_ended","askers":[{"viewer":"小红","question":"尺码偏大吗"}]}
    {"type":"screen","cards":[]}

Two viewers asked the price. The tea was on air, but one still had the coat in her picture, so she
got the coat's. A `reply` is for the chat, a `screen` replaces all that the host sees, and a
`handoff` is for support.

### The show file
A show file such as demo/show.json lists the `products` with their keywords and facts, and the
`topics` with their keywords. These settings are optional:

| Setting | Default | Meaning |
|-|-|-|
| `screen_cards` | 3 | How many cards the host sees |
| `question_words` | ?, 吗, 怎么 and others | What makes a comment on no topic a question, in place of the usual words |
| `seconds.linger` | 30 | How long a card stays open while its product is off air |
| `seconds.reply_gap` | 2 | The least time between two replies |
| `seconds.repeat_gap` | 15 | The least time between two replies on one subject |
| `seconds.stock_life` | 10 | How long a stock count is good for, and how long its card waits before the host sees it |

A card's *subject* is its product together with its topic, or with its wording if it has no topic.

### Events
Standard input has one JSON event on each line.

    {"type":"feature","product":"coat","position_ms":0}
    {"type":"comment","viewer":"小红","position_ms":52000,"text":"会起球吗"}
    {"type":"answered","card":1,"text":"这款不起球"}
    {"type":"fact","product":"coat","topic":"price","text":"359元","announce":true}
    {"type":"merge","card":5,"into":1}

- `feature` reports that the studio changed product at that position in the stream. A break has no
  `product`.
- `comment` has the position of the viewer's player as they typed. It can ask several questions.
- `answered` closes a card that the host has answered. If it has a `text`, whoever asks about that
  subject from then on gets it as a reply.
- `fact` sets the answer for a product and topic. With `announce`, the chat gets it even if nobody
  has asked. A correction needs its own `announce`.
- `merge` says that `card`, which is on no topic, asks the same as `into`. Its askers move there,
  and so does anyone who uses its wording later.

A reply is just the product's name and the text, so write "这款不起球" and not "不会". A saved text
never expires, so it shouldn't give a stock count. A blank text withdraws the answer.

### Stock
The topic named `stock` is answered by a service, whose address you put in `STOCK_URL`. It answers
`GET $STOCK_URL/stock/ID` with `{"available": 12}`, and may add `valid_for_ms` to shorten that
count's life. To try it, serve the demo folder over HTTP. A stock reply has an `expires_at`, and
whatever posts it must not do so after that time. If there's no service, the host gets these cards.

### Stopping
When the input ends, replies go on for up to `linger`, and then the open cards go to support. At
SIGTERM, SIGHUP or Ctrl-C, they go at once. The exit code is 1 if some input was wrong, which is
logged, and 2 for a bad setting. It's 3 if the output broke, and the handoffs are then on standard
error. NOTES.md has the finer rules.

## Limits
**Finding questions can guess wrong,** since it goes by keywords, question words and punctuation.
- Words such as 嘛 and 如何 only make a question if you list them in `question_words`. Spellings such
  as "2 号" have to be listed as keywords.
- A name is missed when numerals meet at its edge, as in "文山三七一斤". The date in "2号能到吗" is
  taken for the product "2号".
- Most symbols don't keep questions apart, so "S23+能用吗" gets the answer to "S23能用吗".
- Each part of a comment is matched by its own words. So "多少钱？我160斤，能穿吗" gets any answer
  that's saved for "能穿吗", and the host doesn't see "我160斤".
- A second question is lost if its only question word is a leading ？, as in "多少钱？？起球".

**Answers are coarse.**
- A topic has one answer, however narrow the row that the host saw, and a stock count is the whole
  product's.
- A merge can't be undone, and a reply that has been written isn't taken back.
- An announcement can wait for `repeat_gap`, and later ones wait behind it. One that's sent again
  after it was written goes out again.
- In a busy show, a card with few askers can expire before its turn, and a slow service's counts can
  all miss theirs.

**A run keeps everything in memory.**
- A kill or a power cut loses the open cards, and a restart goes back to the show file's answers.
- A stream that restarts at position 0 needs a new run, and a new run reuses card numbers.
- Comments are expected to be chat-sized. Each card keeps the whole comment, so one of 80 KB that's
  full of different questions makes 400 MB of handoffs.

**The programs around it have to do their share.**
- Any other chat platform or stock service needs an adapter. It must leave the worker's own replies
  out of the comments, or they can repeat without end.
- The studio's report has to come before the comments on it. If one is missing or malformed, viewers
  get the previous product's answers.
- A reply counts as served once it's written, so if the poster drops it, its askers get nothing.
- The worker reads nothing while its standard output or standard error is full. So the reply that
  ends such a wait can have an answer whose correction is still unread.
- A stop gives a slow reader only 5 s, and the remaining handoffs go to standard error. A second
  Ctrl-C, or a stop that takes over 10 s, is like a kill.

## What's proved
`stet prove` proves these for any input and any settings. Each is about one step, such as handling
an event or choosing a reply, and assumes that the step doesn't panic. No proof says that a question
gets an answer or a place on the screen, since its card may just go to support.

- A comment in which no product's keyword is found is about the product in that viewer's picture.
  Otherwise it's only about products that were found.
- A report that's resent, and was never corrected, changes nothing.
- A viewer counts once on a card. Unless they're merged, questions on no topic only share a card if
  their letters and numbers match, leaving aside keywords, case and width.
- A card only closes by its reply, the host's answer, a merge, its expiry or the show's end. In the
  last two cases it gets one handoff, which lists each asker once.
- A merge loses no asker, and moves nobody to another product.
- A reply is for an open card, or for a text that the studio announced. Unless it's on stock, it has
  that subject's newest answer, which is never blank.
- A stock count is only chosen for a reply while it has over a second left.
- No reply is chosen within `reply_gap` of the last, or within `repeat_gap` of the last on its
  subject.
- Announcements go first when their gaps allow, in order, and each leaves the line once it's
  written. Any other reply goes to a card with the most askers among those that are ready, so a card
  that's waiting for stock holds up no other.
- The screen has at most `screen_cards` cards, and each new one has the highest ranked of those that
  need the host, and none that has closed or expired. A card needs the host if it has no answer. A
  stock card only does if the service is missing or failing, or it has waited `stock_life` beyond
  its `repeat_gap`.
- An event that's refused changes nothing, except that an answered card still closes.

## What's only tested
`stet test --scripts` checks these by examples, generated input, a plain model and simulated faults.

- Reading a comment is only tested. That covers finding keywords, cutting it into parts, choosing
  each part's product, telling a question from chatter, minus signs and the words on a row.
- The loop around the proved steps is only tested: that it keeps taking them with the right time,
  never waits for the stock service, and loses no question at a stop.
- Calling the stock service, noticing that it fails, and the order of its checks are only tested. So
  are ties between replies.
- Reading the show file and the events, the JSON that's written, the log and the exit codes are only
  tested.
- A test plays 500,000 comments from 20,000 viewers, which take one or two seconds of CPU time.

Offsets within a comment, and that the stock service's queues never overflow, are checked as the
worker runs. Only a bug could fail those checks, but the worker would then lose its open cards.
