# Notes

## Rules that must always hold
1. If I name no product, my question is about the one that was on my screen when I typed it.
2. I count once on a card, however often I repeat myself, and however many of my comments support
   gets.
3. I'm never sent a stock answer that has expired.
4. Unless the worker is killed, my question is never lost. A reply to it is written, or the host
   answers it, or support gets it with my name on it, and only one of those happens.
5. Replies never flood the chat.
6. As the host, I see only a few cards, the most wanted first, and none that has expired.
7. A slow or broken stock service holds up nothing but the stock answers.
8. A resent report that the studio never corrected changes nothing.
9. A question that would get a card alone isn't lost because I put it after "多少钱？", unless it's
   only question words and keywords.
10. Once the worker has read a change to an answer, it never begins a reply with the replaced or
    withdrawn one.
11. I only get an answer that was given for my product, and for my question or the one that it was
    merged into.
12. A merge never loses my question, or counts me twice.
13. The chat gets no reply that nobody asked for, unless the studio announced it.
14. I never see one announcement twice, even if I was waiting for that answer.
15. My stock question never waits longer than `stock_life`, beyond its `repeat_gap`, without being
    on the host's list.
16. Announcements aside, no reply goes ahead of mine if mine is ready and has more askers.
17. I'm never sent a blank answer.

## Other rules
- When two reports from the studio cover the same part of the stream, the newer one wins. But one
  with the same product and position as an earlier one is ignored, unless a report accepted since
  then starts at or before that position.
- Keywords ignore case and full-width forms. Where they overlap, the first wins, and then the
  longest. None is found inside a longer number, date or Latin word, so "21号", "2.1号" and "2月1号"
  don't name "1号".
- A product that isn't in the show file can't be named, so such a question goes by the picture. If
  the studio presents one, that's logged, and its cards have the studio's id and go to the host. Its
  stock isn't checked.
- A comment that names several products or topics asks about each pair of them.
- A comment with a topic's keyword is a question, even with no question word. A question word
  doesn't count inside a product's name or keyword, or inside a longer Latin word.
- Unless the show sets `question_words`, 不 or 么 is one when it follows a letter and ends a comment
  or part, marks aside.
- A comment with a topic is read in parts. It's cut after each ? ! , ; or 。 of either width, and at
  spaces between Chinese characters, but never inside a keyword, or at a mark with a digit on each
  side. A comment with no topic isn't cut, so "起球不，主播" is chatter.
- A part with no topic is a question if it has a question word, and a letter or number outside
  question words and keywords. If no part after the last topic's is one, they're tried together,
  so "多少钱？起球！？" gets a second card, and so does "多少钱？请问，谢谢". Stops that come straight
  after the topic's part belong to it, so "多少钱？？谢谢" gets none.
- Such a question is about the products that it names, or else those of the comment's topic cards,
  which open first. It shares a card with the same question asked alone, and support gets the whole
  comment.
- Questions on no topic share a card only if their letters and numbers are the same, leaving out the
  product's name. A minus sign counts, and so does whatever is between two digits. Those that name
  several products have to name the same ones, in the same order.
- Each of - − – — ➖, in either width, is the same minus sign when a number follows it, with nothing
  or only spaces and marks between. It doesn't reach across a cut or a product's name, so
  "多少钱？-，5度能穿吗" and "-大衣5度能穿吗" ask about 5°. The number may be in digits or Chinese
  numerals, even formal ones such as 伍. Between two digits, each mark counts as itself, so "3-5"
  isn't "3–5".
- A card on no topic keeps only each viewer's first words. A viewer's `later` words on a topic's
  card only go to support, so the host's answer or a reply closes those too.
- A card that's opened while its product is off air expires `linger` after that. Asking again never
  extends it. If the product comes back on air first, the card stays.
- A question that was typed while no product was in the picture has a card with no product, which
  counts as on air during a break.
- The screen changes at most once a second, but a card that has closed or expired leaves it at once.
  It shows the first asker's words on one line, with no control characters, cut to 40 columns.
- A row on no topic shows just the part in which its first asker asked it, even after a merge.
  That's as typed, with the stop that ends it and no spaces around it. Parts that were tried
  together are shown together. A topic's row, or one whose comment isn't read in parts, has the
  whole comment.
- The host's answer to a card that has already closed closes no other, but its text is still saved.
  A viewer who asks after a card has closed opens a new one, even if their picture hasn't reached
  the answer yet.
- A card's question is its product with its topic or wording. The newest `fact`, or `answered` with
  a `text`, sets that question's answer, even for an open card, and outranks the show file.
- A `text` that's empty or only white space withdraws the answer, and the show file's doesn't come
  back. Zero-width spaces count as white space. A `text` of null is the same as none.
- A fact in the show file that's blank in that way is no answer, and no error. But one on stock, or
  on a topic that the file lacks, is refused like any other.
- A card that gains or loses an answer leaves or joins the screen at its next change, within a
  second.
- `repeat_gap` applies to each question. No change to an answer, and no merge, touches a gap. After
  a merge, only `into`'s gap counts.
- An announcement waits for both gaps, and starts both, like any reply. While it waits, its
  question's card gets no other reply, but can still expire or be answered by the host.
- A waiting announcement is dropped when its answer is withdrawn or gets a different text. If that
  text is announced, it joins the end of the line. The same text again, announced or not, leaves it
  in its place. Once it has been written, announcing that text again makes a new announcement.
- When the input ends, announcements go on until the last is written, even after the cards have gone
  to support. At a signal, or if the output breaks, those that are waiting are dropped.
- A merged card's askers join `into`'s question as if they had just asked it. So an open card keeps
  its deadline, a new one gets its own, and someone on both cards keeps both comments only if `into`
  is on a topic.
- From then on, for that product alone, the merged wording and any that were merged into it count as
  `into`'s question. So do their cards' numbers, when saving a text or as `into`.
- Two cards with no product can be merged, and so can two on one product that the show file lacks,
  though no text can be saved for them.
- A refused event changes nothing, except that an answered card still closes. A line with a field of
  the wrong type is skipped whole, so an `answered` whose `text` is a number closes no card.
- After announcements, replies go to the card with the most askers, then the product on air, then
  the oldest, and stock is checked in that order too. So under heavy load a card with few askers can
  expire first, and go to support.
- A stock answer ages from when it was asked for, and isn't sent in its last second.
- The stock service gets at most four calls at once. After one fails, that product's stock card is
  on the host's list until a check succeeds, and it's tried again 5 s later.
- A stock card that has waited `stock_life` is on the host's list until it closes, whatever the
  service does. That counts from when it opened or its `repeat_gap` ended, whichever is later. It
  can still get a reply, even after the input ends, and no other reply waits for it.
