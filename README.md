# Live Host Question Cards

A worker that boils a live shopping show's comments down to a few question cards. It works out which
product each delayed viewer was watching, answers known facts and stock in paced replies, ranks the
rest for the host's screen, and passes unanswered cards to support with their askers.

## Running it
Build it with `stet build`. Then this plays a short show, with a folder as the stock service:

    python3 -m http.server 8765 --bind 127.0.0.1 --directory demo &
    sleep 1
    STOCK_URL=http://127.0.0.1:8765 tmp/main demo/show.json < demo/feed.jsonl
    kill $!

**The show file,** such as demo/show.json, lists the `products` with their keywords and facts, and
the `topics` with their keywords. The topic named `stock` is answered by the stock service. A
blank fact, such as a price that isn't revealed yet, is no answer, so the host gets that question
until one is saved. These are optional:

| Setting | Default | Meaning |
|-|-|-|
| `screen_cards` | 3 | How many cards the host sees |
| `question_words` | ?, 吗, 怎么, 几天, a final 不 or 么, and others | What makes a comment or a part on no topic a question |
| `seconds.linger` | 30 | How long a card stays open while its product is off air |
| `seconds.reply_gap` | 2 | The least time between two replies |
| `seconds.repeat_gap` | 15 | The same, for two replies to one question |
| `seconds.stock_life` | 10 | How long a stock answer is good for, and a stock card waits before the host gets it |

**Standard input** has one JSON event on each line. `position_ms` is a position in the stream: where
the studio changed product, or where the viewer's player was as they typed. A fraction is rounded
down, and a negative position is refused. A break has no `product`.

    {"type":"feature","product":"coat","position_ms":0}
    {"type":"comment","viewer":"小红","position_ms":52000,"text":"尺码偏大吗"}
    {"type":"answered","card":1}

A comment can ask several questions. "多少钱？会起球吗？" gets the price, and a card for the host too,
whose row shows "会起球吗？". NOTES.md has the rules for finding them.

**Answers can change during the show.** A card's *question* is its product with its topic or
wording.

    {"type":"fact","product":"coat","topic":"price","text":"359元"}
    {"type":"answered","card":2,"text":"这款不起球"}
    {"type":"merge","card":5,"into":2}

- `fact` sets the answer for a product and topic, in place of any other, even the show file's.
- `answered` with a `text` saves that as the answer to the card's question, even if the card closed
  long ago. Whoever asks it from then on gets a reply, and the host doesn't see the card.
- In either, a blank `text` withdraws the answer, so the question goes to the host again.
- `merge` says that `card`, which is on no topic, asks the same as `into`, which may have closed or
  have a topic. Its askers move there, and for that product its wording counts as `into`'s question
  from then on. It's ignored if `card` has closed, or the two have the same question already.

**A saved text should make sense without its question,** since a reply is just the product's name
and the text: "这款不起球", and not "不会". **It never expires, so it shouldn't give a stock count.**

**To announce a new price,** or any other fact, add `announce`. The answer is saved, and the chat
gets a reply with it even if nobody has asked.

    {"type":"fact","product":"coat","topic":"price","text":"359元","announce":true}

- Announcements go ahead of the waiting replies, in the order that they came, whichever product is
  on air. They still keep `reply_gap` and `repeat_gap` (see Limits).
- If a card is open on that question, the announcement is its reply, and it closes. Otherwise the
  reply has no `card`, and its `askers` is 0.
- If the answer changes while its announcement is waiting, that's dropped. **So a correction needs
  its own `announce`.**
- A blank `text` or a refused `fact` announces nothing. An `announce` of false or null is the same
  as none, and a line with any other value but true is skipped.

These are refused, and logged with their line numbers. They change nothing, except that an answered
card still closes.
- A `fact` with no `text`, on stock, or with a product or topic that the show file lacks.
- An `answered` with a `text`, if the number hasn't been given yet, the question is on stock, or it
  has no product from the show file.
- A `merge`, if either number hasn't been given yet, `card` was opened on a topic, or their products
  differ.

**Standard output** has one JSON message on each line. A `reply` is for the chat, and has no `topic`
if its card has none. After announcements, replies go to the most askers first, then the product on
air, then the oldest card. One about stock has an `expires_at`, and whatever posts it must not do so
after that time. A `screen` replaces the host's whole screen: the product on air first, then the
most askers, then the oldest. Every run begins with an empty one, which clears any cards that a
killed run left. A `handoff` is for support, and its `reason` is `expired` or `show_ended`. If an
asker made other comments on a topic's card, `later` lists them in order, without exact repeats of
that asker's earlier words.

    {"type":"reply","card":2,"product":"tea","topic":"price","askers":1,"text":"西湖龙井：128元一罐"}
    {"type":"reply","product":"coat","topic":"price","askers":0,"text":"羊毛大衣：359元"}
    {"type":"screen","cards":[{"card":1,"product":"coat","topic":"size","question":"尺码偏大吗","askers":1}]}
    {"type":"handoff","card":1,"product":"coat","topic":"size","reason":"expired","askers":[{"viewer":"小红","question":"尺码偏大吗","later":["XL的袖子多长"]}]}

**The stock service** answers `GET $STOCK_URL/stock/ID` with `{"available": 12}`, and may add
`valid_for_ms` to shorten that answer's life. While it's failing, the host gets the question.
Whatever it does, the host also gets a stock card that has waited `stock_life` beyond its
`repeat_gap`, which can still get a reply. If STOCK_URL isn't set, the worker says so once on
standard error, and the host gets all such questions.

**When the input ends,** replies go on for up to `linger`, and then the open cards go to support.
Announcements go on until the last is written. At SIGTERM, SIGHUP or Ctrl-C, the worker reads its
input for a last tenth of a second, and then the cards go at once, and waiting announcements are
dropped. The exit code is 1 if a line was skipped or refused, the studio presented a product that
isn't in the show file, or the input broke, and 2 for a bad setting. It's 3 if the output broke. The
worker then stops in the same way, with the handoffs on standard error.

## Limits
- **Finding questions can guess wrong.** It goes by keywords, question words and punctuation, so it
  can miss a question, make a card of chatter, or pick the wrong product or topic. Spellings such as
  "2 号" have to be listed in the show file, and the date in "2号能到吗" names product "2号". A part
  is matched by its own words, so "多少钱？我160斤，能穿吗" shares the card of "能穿吗", and gets any
  answer that's saved for it.
- **Symbols don't keep questions apart,** other than a minus sign before a number and whatever is
  between two digits. "−5度能穿吗" and "5度能穿吗" are two questions, but "S23+能用吗" gets the answer
  to "S23能用吗", and "🐱能用吗" the one to "🐶能用吗".
- **A row on no topic leaves out its comment's other parts,** such as "我160斤" in
  "多少钱？我160斤，能穿吗". The host sees only "能穿吗", and support gets the whole comment.
- **Answers and merges last for the run.** The show file is never written, so a restart goes back to
  its facts, with its old prices.
- **An announcement can wait for `repeat_gap`,** and one more turn, if its question has just had a
  reply. Later announcements wait behind it, while replies on other questions go on. A show with
  flash prices may want a shorter `repeat_gap`.
- **An announcement that's sent again after it was written is a new one,** since the worker can't
  tell that from a reminder. A viewer whose question is read after it gets a reply as usual.
- **A merge can't be undone.** After a wrong one, a text for either card answers both wordings.
  Withdrawing it sends them both to the host. One into stock gets the stock count from then on.
- **A change counts once it has been read.** The worker reads nothing while it waits for a slow
  reader of its output, so the reply that ends such a wait can still have the old answer. A reply
  that has been written isn't taken back.
- **Comments are expected to be chat-sized,** and their length has no limit. Each of a comment's
  cards keeps all of its words, so one of 15 KB with 1,000 different questions makes 15 MB of
  handoffs, and one of 80 KB makes 400 MB.
- **The formats are the ones above.** Any other chat platform or stock service needs an adapter.
- **A slow stock service's counts can all miss their turn** in a busy show, since no other reply
  waits for one. The host then gets the card, and sees it if it ranks high enough for the screen.
- **Cards linger.** One stays open for `linger` after its product leaves the air, since delayed
  viewers are still asking.
- **A product that the show file lacks gets no replies.** If the studio presents one, its questions
  go to the host.
- **A report has to come before the comments on it.** A resent one is ignored, unless it has been
  corrected since. Any other late one is a correction, which moves no question that's already on a
  card. A malformed one is logged and skipped, so viewers get the previous product's answers until
  the next report.
- **Cards don't survive a kill** or a power cut, since they're only in memory. A second Ctrl-C, or a
  stop that takes over 10 s, is like a kill. A line that's sent after the last read is never seen.
- **A reply counts as served once it's written.** Keeping up is the poster's job. One that has
  fallen behind has to honor `expires_at`, and may find several replies waiting. The askers of a
  reply that it drops get nothing.
- **Standard error has to be read,** since the worker waits while that's full.

## What's proved
The numbers are those of the rules in NOTES.md. Each proof holds for any settings, and is about one
step, such as handling an event or choosing a reply. None covers a step that panics. That the worker
keeps taking those steps, and gives each the right time, is only tested. **No proof says that a
question gets an answer or a place on the screen,** or how soon. Its card may just go to support.

1. **The right product.** A studio report that isn't ignored (8) holds from its own position onward,
   and nothing else changes what was in the picture. If no product's keyword is found anywhere in a
   comment, its questions belong to the product at that viewer's position. Otherwise they all belong
   to products that were found, and each topic is asked about each of those. Finding the keywords,
   cutting a comment into parts, which product a part is about, and telling a question from chatter,
   are only tested.
2. **Counting once.** A comment puts its viewer on the card of each question that's found in it, or
   the one that it was merged into, and on no other. A repeat changes neither the count nor their
   first words, and a topic's card keeps their new words too. A reply and a redrawn screen give that
   count. Unless they've been merged, two questions on no topic share a card only if all their
   letters and numbers outside keywords match. Symbols and emoji needn't match. Ignoring case and
   width, taking out the keywords, keeping the marks in a number, and that matching questions do
   share a card, are only tested.
3. **No stale stock.** A stock reply is only chosen while that product's latest answer has over a
   second left, counting from when it was asked for, and it gives that answer's count. The worker
   allows the write to wait only until that last second. That each answer comes back with its own
   product and time of asking, that the wait really ends, and the time in `expires_at`, are only
   tested.
4. **Served once.** A card only closes by its reply, the host's answer, a merge (12), its expiry or
   the show's end. Each of those closes just its own cards, and no number is used twice in a run. A
   reply closes its card exactly when it has been written. A card that expires or is open at the end
   gets one handoff, with each asker once and all their words that it kept, and the worker tries to
   write it. That handoffs reach standard error if the output breaks, and that waiting input is read
   at a stop, are only tested. A question that the keywords miss never gets a card (see Limits).
5. **No flood.** No reply is chosen within `reply_gap` of the last one, or within `repeat_gap` of
   the last on its question. No event changes a gap, and nothing writes a reply any other way.
6. **The host's screen.** It never has more than `screen_cards` cards, and each check of the screen
   removes any that has closed or expired. Whenever it changes, and at each check from a second
   later, it has the cards that need the host, in order, and leaves one out only if it's full of
   cards that rank higher. A card needs the host if it has no answer. But one about stock only does
   if there's no stock service, or it's marked as failing for that product, or the card has waited
   too long (15). A card has a deadline exactly while its product is off air, which is `linger`
   after it left the air or was opened. The worker's loop takes no event until it has written an
   empty screen. Noticing that the service is failing, and that the screen reaches the output, are
   only tested.
7. **Stock holds up nothing else.** When it's time for a reply, one is chosen if any card is ready,
   however many others are waiting for stock. A card is ready if it has an answer, is outside its
   `repeat_gap`, and has no announcement to wait for. That the worker never waits for the service is
   only tested.
8. **Resent reports.** A report is ignored exactly when the same one has been accepted, and none
   since then starts at or before it. It then changes no picture, card or deadline.

Rule 9 is only tested.

10. **The newest answer.** A `text` that isn't refused is its question's answer as soon as its event
    has been handled, and a blank one leaves it with none. A reply that isn't about stock has the
    answer that its question has when it's chosen, and no event is handled between that and writing
    it. That every whole line that has been read is handled before the next reply is only tested.
11. **The right answer.** A run starts with the show file's answers, less any blanks. A question's
    answer only changes by a `fact` on it, by the host's `text` for one of its cards, or by being
    merged into another. A card's number keeps its question, or follows its merge. No merge moves a
    question to another product or off a topic, and nothing is ever saved about stock. Events are
    refused exactly as listed above, and then change nothing, except that an answered card closes.
    Refusing a `fact` with no `text`, that no number counts as given before its card opens, the log
    and the exit code are only tested.
12. **Merging.** Each of the card's askers ends up on `into`'s question, once. Those who are new to
    it follow the others in order, with their first words, and no other card changes. Whatever
    counted as the card's question counts as `into`'s from then on, and no card is ever open on a
    merged wording. An ignored merge changes nothing.
13. **No reply unasked.** A reply is for an open card or a waiting announcement. Only a `fact` with
    `announce` that's neither refused nor blank makes an announcement, and each of those leaves its
    text waiting. It keeps its place in line until it's written or its answer changes. The oldest is
    chosen whenever both gaps allow, and no later announcement passes it, though other replies can.
    Reading `announce`, and that the last ones are sent after the input ends, are only tested.
14. **Announced once.** An announcement has the number and the count of its question's open card, if
    there is one. That card gets no other reply while the announcement waits. Writing it closes the
    card and takes it out of the line. The same text can still go out again, if the studio resends
    it or a viewer asks afterward (see Limits).
15. **No stock question left unseen.** A stock card needs the host (6) once `stock_life` has passed
    since both its opening and the end of its `repeat_gap`, whatever the service has said. No event
    restarts that wait. Like any card, it's left off a screen that's full of cards that rank higher.
16. **The most askers first.** Unless it's an announcement, the reply that's chosen has at least as
    many askers as any card that's ready (7). Which of two cards with as many askers gets it, and
    the order of stock checks, are only tested.
17. **No blank answer.** No reply that's chosen has an answer that's empty or only white space,
    whether it's from the show file, the studio or the host. Other invisible characters, such as a
    soft hyphen, don't count as blank.

## What's only tested
- Finding keywords, against a plain search.
- That a comment's parts get the cards that they'd get alone, on generated comments, and that no
  short question is lost after "多少钱？" (rule 9). One whose only question word is a leading ？, as in
  "？起球", is left out, and does get lost.
- That every minus sign counts, and as the same one, on generated comments.
- That a position is rounded down, on generated numbers.
- The order of replies, against a plain model that plays generated shows with generated settings,
  changes to answers, announcements and merges.
- That a row shows its own part as typed, on generated comments, and after merges in that model.
- When stock is checked and retried, cutting a row to fit, reading the show file and the feed, and
  the JSON that's written, by examples.
- The loop as a whole: that it keeps running each step with the right time, that a broken service
  holds up nothing else, and that no question is lost or served twice. These run under simulated
  faults, with a reader that stalls, or against the built program.
- Size: 500,000 comments from 20,000 viewers take one or two seconds of CPU time and about 225 MB.
  An `answered` or a `merge` looks at every open card, so 20,000 of them on as many cards take 3 s.
  Correcting an announcement looks at all that are waiting, so 500,000 with 2,000 waiting take 4 s.

## What's checked as it runs
The offsets of keywords and parts, and that the stock service's queues never overflow. Only a bug
could fail one of those checks, but the worker would then stop and lose its open cards.
