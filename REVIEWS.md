# Reviews

## 2027-01-09, of 93f556b
I ran the built worker, with demo/show.json unless it says otherwise. I tried odd and broken lines,
show files and settings; a stock service that's slow, hangs, redirects or answers nonsense;
announcements against gaps, corrections, merges and the end of the input; late and resent reports;
a stalled, closed or full output, with and without a signal; a kill and a restart; and the worker
piped into itself. I also tried thousands of generated questions after "多少钱？", 500,000 different
questions (3 s), a four-hour show with a report every second (6 s), and comments of up to 700 KB.
Nothing panicked. I found two bugs.

### Bug 1. In a busy show, the most wanted stock question can go unanswered and unseen
**Input.** Use the default settings, and add 20 products to the show, each with a price, named
"商品100号" to "商品119号". The stock service always answers after 3 s, with
`{"available":7,"valid_for_ms":5000}`.
- At 0 s, the coat goes on air, and a viewer asks "商品100号多少钱", and the same of 101 and 102.
- At 1.5 s, 500 viewers ask "有货吗".
- From then on, each second, a new viewer asks the price of the next of the 20 products, going round.
- After 90 s, send SIGTERM.

**The right answer.** The 500 viewers get the coat's stock within seconds, or else the host sees
their card. SPEC.md has the worker check stock through a slow service, and give the host the rest.
This service answers every call in time, and NOTES.md takes replies in the screen's order, where
this card is first: it's on air, and has the most askers.

**What it did.** It called the service 23 times, and wrote 46 replies, all about the prices of
products that were off air. The stock card got no reply, was never on the screen, and nothing was
logged. It went to support at the signal, with its 500 askers.

It depends on when the question comes. Asked at 1.25, 1.5 or 1.75 s, it failed in every run, and at
0.25 or 0.75 s it was answered at 4.1 s. It also failed with a service that takes 1.2 s and gives
`valid_for_ms` 3000 (asked at 1.25 s), and with one that takes 8.3 s and gives none (at 1.05 s).

### Bug 2. A blank fact in the show file is sent as an answer, and the question is lost
**Input.** Give the coat `"facts":{"price":""}`, as a show might before its price is revealed.

    {"type":"feature","product":"coat","position_ms":0}
    {"type":"comment","viewer":"a","position_ms":1,"text":"多少钱"}

**The right answer.** A blank is no answer, so the host sees the question, as happens when a `fact`
event has the same blank text. Or the show file is refused, as it is for a blank keyword.

**What it did.** It wrote this, closed the card, and exited with 0. Neither the host nor support
saw the question. A fact of only spaces does the same.

    {"type":"reply","card":1,"product":"coat","topic":"price","askers":1,"text":"羊毛大衣："}

### For the owner to decide
Each of these follows the rules as they're written, but could hurt someone. I saw them all. The
coat is on air.

1. **The host can't always tell which question a card is.** "多少钱？会起球吗？能机洗吗？" makes two
   rows that differ only in their numbers. And "主播你好请问一下这件大衣现在直播间多少钱？会起球吗？" shows
   as "主播你好请问一下这件大衣现在直播间多少…", though its card is about pilling. When the host saves
   "399元" for it, whoever asks "会起球吗" gets "羊毛大衣：399元". Should a row show its own part?
2. **A flash price can wait 15 s, and holds up other products' announcements.** After a reply on the
   coat's price at 0.1 s, its new price and then the tea's were announced at 0.5 s. They went at 15.2
   and 17.2 s, and an ordinary reply passed both at 2.1 s. The ticket says that they go first.
   NOTES.md has this question open.
3. **The host can cancel an announcement without knowing.** While "359元" waits as above, the host
   answers the price card with the text "现在359元". Nothing is announced, and nothing is logged.
   NOTES.md has this question open too.
4. **A viewer can see an announced text twice.** The same line sent again 0.3 s later is announced
   again at 15 s. So is the text, as a reply, if a waiting viewer repeats "多少钱" just after it.
5. **Naming a product in a second question takes over the first.** "这件多少钱？2号是明前的吗" gets
   the tea's price, and nobody sees the question about the coat's. "1、2号多少钱" gets only the tea's.
6. **A saved answer reaches questions that differ in a symbol.** The answer to "🐶能用吗" is sent for
   "🐱能用吗", and the one to "S23能用吗" for "S23+能用吗". As README.md warns, the one to "能穿吗" is
   sent for "多少钱？我200斤，能穿吗", and a wrong merge shares an answer for the rest of the run.
7. **A topic's reply closes whatever has its keyword.** "快递弄丢了怎么办" gets the shipping times, and
   "多少钱会起球吗" only the price. No person sees either. Nor does anyone see the second question in
   "多少钱？？起球", though "？起球" gets a card alone.
8. **Correcting an older report undoes the later ones.** After coat at 0, tea at 60000, kettle at
   120000, and then tea at 58000, a viewer at 130000 gets the tea's price, with nothing logged. After
   a malformed report, which is logged, viewers get the previous product's price.
9. **A restart reuses card numbers.** The host's "这款不起球" for the killed run's card 1, if it comes
   after the new run has opened its own, is saved for that one, and sent to those who ask "能机洗吗".
   Until the studio's next report, the new run's questions have no product.
10. **A slow reader can cause an old answer, or silence.** An announcement was written after a
    stall of the output, though its correction had been waiting in the input. With standard error
    unread, 3,000 bad lines stopped all replies until it was read.

## 2027-01-09, of 6c3f0c7
I ran the built worker with demo/show.json, and looked where the review above didn't. I tried signs,
numerals, dates and everyday spellings in comments; 108 generated shows with odd keywords, each with
4,000 comments of odd characters; byte-order marks, CRLF, GBK, half an emoji and repeated keys; a
STOCK_URL with a path or a query; stock answers that are compressed, dripped or endless; stops with
up to 500,000 open cards, and with readers that are slow but working; a terminal, closed streams,
nohup and a paused process; and replies that come back as comments. In six generated shows of
merges, announcements and a flaky stock service, the askers in replies and handoffs added up to
those who had asked. Nothing panicked. I found one more bug, a small one. The code hasn't changed
since the review above, so its two bugs still stand.

### Bug 3. A minus sign can be dropped, so a question about −5° gets the answer for 5°
**Input.** The last line has U+2212, the minus sign.

    {"type":"feature","product":"coat","position_ms":0}
    {"type":"comment","viewer":"a","position_ms":1,"text":"5度能穿吗"}
    {"type":"answered","card":1,"text":"可以穿，很暖和"}
    {"type":"comment","viewer":"b","position_ms":1,"text":"−5度能穿吗"}

**The right answer.** The second question gets a card of its own on the host's screen, as "-5度能穿吗"
and "－5度能穿吗" do. NOTES.md says "A minus sign counts", and its rule 11 says that a viewer only gets
an answer that was given for their question.

**What it did.** It wrote this, and closed the card. Neither the host nor support saw the question.

    {"type":"reply","card":2,"product":"coat","askers":1,"text":"羊毛大衣：可以穿，很暖和"}

The plain "-" is dropped too in "- 5度能穿吗", and in "-十度能穿吗", which gets the answer to "十度能穿吗".
So are "–", "—" and "➖" before the 5.

### For the owner to decide
These go on from the ten above. Each follows the written rules or a limit that README.md names, but
could hurt someone. I saw them all. The coat is on air.

11. **A chat that echoes the worker's replies makes them repeat without end.** I fed each reply back
    as a comment, as a platform's comment stream might. One announcement of "今晚下单包邮" went out at
    0, 15, 30, 45 and 60 s, when I stopped it, and one stock reply repeated likewise. Each has its
    own topic's keyword. No setting ignores a viewer, and README.md doesn't tell an adapter to.
12. **One viewer can take every reply from 500 delayed ones.** With eight answers on the coat (two
    facts and six saved texts), one viewer asked all eight each second. 500 viewers who still saw
    the tea asked "多少钱". They got no reply, and went to support 30 s later, while 15 replies went
    to that one viewer. NOTES.md only warns that a card with few askers can expire first.
13. **A product's full name is missed when numerals meet at its edge.** With products named "文山三七"
    and "三只松鼠" added, "文山三七一斤多少钱" and "双十一三只松鼠多少钱" get the coat's price, and nobody
    sees them. "文山三七多少钱一斤" gets the right one. "2️⃣号多少钱" gets the coat's too.
14. **Everyday questions are dropped as chatter,** with no card, handoff or log: "会起球嘛", "起不起球",
    "可不可以机洗", "如何清洗", "咋洗", "會起球嗎" and "会起球❓". The second question is lost in
    "多少钱 160能穿吗", "多少钱～能机洗吗" and "多少钱...能机洗吗".
15. **A stream that restarts at position 0 keeps its old products.** After coat at 0 and tea at
    60000, a new report of coat at 0 is ignored as resent. The tea stays on air, and a viewer at
    61000 gets its price, with nothing logged. A studio can't undo a wrong report that way either.
16. **A stop gives support's reader only 5 s.** With 2,000 open cards and a reader that takes 20 ms
    a line, SIGTERM sent it 761 handoffs. The other 1,239 went to standard error, with "can't write
    to standard output" and exit code 3. With 3,000 cards and standard error read as slowly, the
    10 s ran out and 1,459 were lost. README.md names only the 10 s.
17. **A topic has one answer, however narrow the question that the host saw.** "袖长62厘米", saved for
    the row "XL的袖子多长", is sent for "160斤穿多大". "黑色M码还有货吗" gets the whole product's
    "有货，还剩12件". And if the host's tap carries `"text":""`, it withdraws a price that the studio
    has just announced, with nothing logged.
18. **Comparisons are split or mixed up.** "1号和2号哪个好" takes two of the host's three rows, and if
    the host answers one, the other still goes to support. The text saved for "这个比2号贵吗" about the
    coat is sent for the same words about the kettle, once that's on screen.
19. **A stock service that hangs can hide the top question for 20 s.** Four off-air products' calls
    were hanging when 500 viewers asked "有货吗" at 0.5 s. Their card reached the screen at 20.2 s.
