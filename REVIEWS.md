# Reviews

## 2027-01-09, of 93f556b
I ran the built worker, with demo/show.json unless it says otherwise. I tried odd and broken lines,
show files and settings; a stock service that's slow, hangs, redirects or answers nonsense;
announcements against gaps, corrections, merges and the end of the input; late and resent reports;
a stalled, closed or full output, with and without a signal; a kill and a restart; and the worker
piped into itself. I also tried thousands of generated questions after "多少钱？", 500,000 different
questions (3 s), a four-hour show with a report every second (6 s), and comments of up to 700 KB.
Nothing panicked. I found two bugs.

### Bug 1. In a busy show, the most wanted stock question can go unanswered and unseen
**Input.** Use the default settings, and add 20 products to the show, each with a price, named
"商品100号" to "商品119号". The stock service always answers after 3 s, with
`{"available":7,"valid_for_ms":5000}`.
- At 0 s, the coat goes on air, and a viewer asks "商品100号多少钱", and the same of 101 and 102.
- At 1.5 s, 500 viewers ask "有货吗".
- From then on, each second, a new viewer asks the price of the next of the 20 products, going round.
- After 90 s, send SIGTERM.

**The right answer.** The 500 viewers get the coat's stock within seconds, or else the host sees
their card. SPEC.md has the worker check stock through a slow service, and give the host the rest.
This service answers every call in time, and NOTES.md takes replies in the screen's order, where
this card is first: it's on air, and has the most askers.

**What it did.** It called the service 23 times, and wrote 46 replies, all about the prices of
products that were off air. The stock card got no reply, was never on the screen, and nothing was
logged. It went to support at the signal, with its 500 askers.

It depends on when the question comes. Asked at 1.25, 1.5 or 1.75 s, it failed in every run, and at
0.25 or 0.75 s it was answered at 4.1 s. It also failed with a service that takes 1.2 s and gives
`valid_for_ms` 3000 (asked at 1.25 s), and with one that takes 8.3 s and gives none (at 1.05 s).

### Bug 2. A blank fact in the show file is sent as an answer, and the question is lost
**Input.** Give the coat `"facts":{"price":""}`, as a show might before its price is revealed.

    {"type":"feature","product":"coat","position_ms":0}
    {"type":"comment","viewer":"a","position_ms":1,"text":"多少钱"}

**The right answer.** A blank is no answer, so the host sees the question, as happens when a `fact`
event has the same blank text. Or the show file is refused, as it is for a blank keyword.

**What it did.** It wrote this, closed the card, and exited with 0. Neither the host nor support
saw the question. A fact of only spaces does the same.

    {"type":"reply","card":1,"product":"coat","topic":"price","askers":1,"text":"羊毛大衣："}

### For the owner to decide
Each of these follows the rules as they're written, but could hurt someone. I saw them all. The
coat is on air.

1. **The host can't always tell which question a card is.** "多少钱？会起球吗？能机洗吗？" makes two
   rows that differ only in their numbers. And "主播你好请问一下这件大衣现在直播间多少钱？会起球吗？" shows
   as "主播你好请问一下这件大衣现在直播间多少…", though its card is about pilling. When the host saves
   "399元" for it, whoever asks "会起球吗" gets "羊毛大衣：399元". Should a row show its own part?
2. **A flash price can wait 15 s, and holds up other products' announcements.** After a reply on the
   coat's price at 0.1 s, its new price and then the tea's were announced at 0.5 s. They went at 15.2
   and 17.2 s, and an ordinary reply passed both at 2.1 s. The ticket says that they go first.
   NOTES.md has this question open.
3. **The host can cancel an announcement without knowing.** While "359元" waits as above, the host
   answers the price card with the text "现在359元". Nothing is announced, and nothing is logged.
   NOTES.md has this question open too.
4. **A viewer can see an announced text twice.** The same line sent again 0.3 s later is announced
   again at 15 s. So is the text, as a reply, if a waiting viewer repeats "多少钱" just after it.
5. **Naming a product in a second question takes over the first.** "这件多少钱？2号是明前的吗" gets
   the tea's price, and nobody sees the question about the coat's. "1、2号多少钱" gets only the tea's.
6. **A saved answer reaches questions that differ in a symbol.** The answer to "🐶能用吗" is sent for
   "🐱能用吗", and the one to "S23能用吗" for "S23+能用吗". As README.md warns, the one to "能穿吗" is
   sent for "多少钱？我200斤，能穿吗", and a wrong merge shares an answer for the rest of the run.
7. **A topic's reply closes whatever has its keyword.** "快递弄丢了怎么办" gets the shipping times, and
   "多少钱会起球吗" only the price. No person sees either. Nor does anyone see the second question in
   "多少钱？？起球", though "？起球" gets a card alone.
8. **Correcting an older report undoes the later ones.** After coat at 0, tea at 60000, kettle at
   120000, and then tea at 58000, a viewer at 130000 gets the tea's price, with nothing logged. After
   a malformed report, which is logged, viewers get the previous product's price.
9. **A restart reuses card numbers.** The host's "这款不起球" for the killed run's card 1, if it comes
   after the new run has opened its own, is saved for that one, and sent to those who ask "能机洗吗".
   Until the studio's next report, the new run's questions have no product.
10. **A slow reader can cause an old answer, or silence.** An announcement was written after a
    stall of the output, though its correction had been waiting in the input. With standard error
    unread, 3,000 bad lines stopped all replies until it was read.
