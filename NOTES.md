# Notes

## Open questions
- SPEC.md names no chat platform or stock service. The worker reads and writes JSON lines, and asks
  for stock over HTTP, in shapes that we chose. Do the real ones fit?
- Do cards expire at the very moment that the product changes? We give them a short while longer,
  since delayed viewers are still watching that product and asking about it.
- Can the studio's report of a change arrive after comments from viewers who have already seen it?
  We assume not, since every picture lags the studio. If it did, those comments would stay with the
  earlier product, and get its price.
- Can a studio report be repeated late, or be malformed? A repeat of an old one puts that product
  back on air, and one that's skipped leaves the previous product there. Until the next report,
  viewers get that product's answers. After a skipped line, we could ask the host instead.
- Must open cards survive a kill or a power cut? SPEC.md asks for nothing to be saved, so they
  don't, and rule 4 holds only while the worker runs or is stopped in good order. A new run
  also starts again from card 1, and doesn't clear the host's screen. So answering a card that's
  left over from a kill closes whichever new card has that number, even one that the host never saw.
- Can the chat's poster fall behind? A reply counts as sent once it's in the pipe. If a stock answer
  expires there, the poster has to drop it, and its askers then get nothing, against rule 4. To mend
  that, the poster would have to confirm each reply.
- Should a question on no topic get its own card when the comment also has a topic? Today
  "多少钱？会起球吗？" gets the price, and nobody sees the second question. Splitting comments at their
  punctuation would keep it, but would also make cards of phrases such as "请问".
- Should support see a viewer's later words on a topic? After "尺码偏大吗", their "XL的袖子多长" is
  dropped as a repeat.
- Are the keywords and the usual question words enough? "起球不", "保暖么" and "几天能到" are taken for
  chatter, "2️⃣号" and "2 号" don't name "2号", and a date with no month, as in "2号能到吗", does. The
  show file can list more words and spellings, but can't tell such a date from a product.

## Rules that must always hold
1. If I name no product, my question is about the one that was on my screen when I typed it.
2. I count once on a card, however often I repeat myself.
3. I'm never sent a stock answer that has expired.
4. My question is never lost. It gets a reply, or the host answers it, or support gets it with my
   name on it, and only one of those happens.
5. Replies never flood the chat.
6. As the host, I see only a few cards, the most wanted first, and none that has expired.
7. A slow or broken stock service holds up nothing but the stock answers.

## Other rules
- When two reports from the studio cover the same part of the stream, the newer one wins.
- Keywords ignore case and full-width forms. Where they overlap, the first wins, and then the
  longest. None is found inside a longer number, date or Latin word, so "21号", "2.1号" and "2月1号"
  don't name "1号".
- A product that isn't in the show file can't be named, so such a question goes by the picture. If
  the studio presents one, that's logged, and its cards have the studio's id and go to the host. Its
  stock isn't checked.
- A comment that names several products or topics asks about each pair of them.
- A comment with a topic's keyword is a question, even with no question word. A question word
  doesn't count inside a product's name or keyword, or inside a longer Latin word.
- Questions on no topic share a card only if their letters and numbers are the same, leaving out the
  product's name. A minus sign counts, and so does whatever is between two digits. Those that name
  several products have to name the same ones, in the same order.
- A card keeps each viewer's first words, and drops their repeats.
- A card that's opened while its product is off air expires `linger` after that. Asking again never
  extends it. If the product comes back on air first, the card stays.
- A question that was typed while no product was in the picture has a card with no product, which
  counts as on air during a break.
- The screen changes at most once a second, but a card that has closed or expired leaves it at once.
  It shows the first asker's words on one line, with no control characters, cut to 40 columns.
- The host's answer to a card that has already closed is ignored. A viewer who asks after a card has
  closed opens a new one, even if their picture hasn't reached the answer yet.
- Replies are taken in the screen's order, so under heavy load a card with few askers can expire
  first, and go to support.
- A stock answer ages from when it was asked for, and isn't sent in its last second.
- The stock service gets at most four calls at once. After one fails, that product's stock card is
  on the host's list until a check succeeds, and it's tried again 5 s later.
