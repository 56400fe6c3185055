# Notes

## Rules that must always hold
1. If I name no product, my question is about the one that was on my screen when I typed it.
2. I count once on a card, however often I repeat myself, however many of my comments support gets,
   and whatever is merged.
3. I'm never sent a stock answer that has expired. It ages from when it was asked for, and isn't
   sent in its last second.
4. Unless the worker is killed, my question is never lost, even by a merge. A reply to it is
   written, or the host answers it, or support gets it with my name on it, and only one of those
   happens.
5. Replies never flood the chat. Each waits for both gaps and starts both, even an announcement. No
   change to an answer, and no merge, shortens or restarts a gap.
6. As the host, I see only a few cards, and none that has expired. The product on air comes first,
   then the most askers, then the oldest card.
7. A slow or broken stock service holds up nothing but the stock answers.
8. A resent report that the studio never corrected changes nothing. That's one with the same product
   and position as an earlier one, where no report accepted since starts at or before that position.
9. A question that would get a card alone isn't lost because I put it after "多少钱？", unless it's
   only question words and keywords.
10. Once the worker has read a change to an answer, it never begins a reply with the replaced or
    withdrawn one, even for a card that was open already.
11. I only get an answer that was given for my product, and for my subject or the one that it was
    merged into.
12. The chat gets no reply that nobody asked for, unless the studio announced it.
13. I never see one announcement twice, even if I was waiting for that answer.
14. My stock card never waits longer than `stock_life` without being on the host's list, whatever
    the service does. That counts from when it opened or its `repeat_gap` ended, whichever is later.
    It stays on the list until it closes, and can still get a reply, even after the input ends.
15. Announcements aside, no reply goes ahead of mine if mine is ready and has more askers. Ties go
    to the product on air, and then to the oldest card.
16. I'm never sent a blank answer, whether it's from the show file, the studio or the host. A blank
    is empty or only white space, which includes zero-width spaces.

## Other rules

### Products
- A position's fraction is rounded down, and a negative position is refused.
- When two reports cover the same part of the stream, the newer one wins. It moves no question
  that's already on a card.
- A product that isn't in the show file can't be named, so such a question goes by the picture. If
  the studio presents one, that's logged as wrong input, and its cards have the studio's id and go
  to the host. Its stock isn't checked.
- A question that was typed while no product was in the picture has a card with no product, which
  counts as on air during a break.

### Reading a comment
- Keywords ignore case and full-width forms. Where they overlap, the first wins, and then the
  longest. None is found inside a longer number, date or Latin word, so "21号", "2.1号" and "2月1号"
  don't name "1号". Formal numerals don't make a number longer, so "双十一陆羽茶" names "陆羽茶".
- A comment that names several products or topics asks about each pair of them.
- A comment with a topic's keyword is a question, even with no question word. A question word
  doesn't count inside a product's name or keyword, or inside a longer Latin word.
- Unless the show sets `question_words`, 不 or 么 is one when it follows a letter and ends a comment
  or part, marks aside.
- A comment with a topic is read in parts. It's cut after each ? ! , ; or 。 of either width, and at
  spaces between Chinese characters, but never inside a keyword, or at a mark with a digit on each
  side. A comment with no topic isn't cut, so "起球不，主播" is chatter.
- A part with no topic is a question if it has a question word, and a letter or number outside
  question words and keywords. If no part after the last topic's is one, they're tried together,
  so "多少钱？起球！？" gets a second card, and so does "多少钱？请问，谢谢". Stops that come straight
  after the topic's part belong to it, so "多少钱？？谢谢" gets none.
- Such a question is about the products that it names, or else those of the comment's topic cards,
  which open first. It shares a card with the same question asked alone.
- Questions on no topic share a card only if their letters and numbers are the same, leaving out the
  product's name. Whatever is between two digits counts as itself, so "3-5" isn't "3–5". Those that
  name several products have to name the same ones, in the same order.
- Elsewhere, each of - − – — ➖, in either width, counts as the same minus sign when a number follows
  it, with nothing or only spaces and marks between. The number may be in digits or Chinese
  numerals, even formal ones such as 伍. The sign doesn't reach across a cut or a product's name, so
  "多少钱？-，5度能穿吗" and "-大衣5度能穿吗" ask about 5°.

### Cards and the screen
- A card that's opened while its product is off air expires `linger` after that. Asking again never
  extends it. If the product comes back on air first, the card stays.
- A viewer who asks after a card has closed opens a new one, even if their picture hasn't reached
  the answer yet.
- A handoff's `reason` is `expired` or `show_ended`, and it has each asker's whole first comment. On
  a topic's card, `later` lists their other comments in order, without exact repeats. Those only go
  to support, so the host's answer or a reply closes them too.
- Every run begins with an empty screen, which clears any cards that a killed run left.
- The screen changes at most once a second, but a card that has closed or expired leaves it at once.
  One that gains or loses an answer leaves or joins it at the next change.
- A row has the first asker's words on one line, with no control characters, cut to 40 columns. On
  no topic, that's just the part that asked it, even after a merge: as typed, with the stop that
  ends it and no spaces around it. Parts that were tried together are shown together. A topic's row,
  or one whose comment isn't read in parts, has the whole comment.

### Answers and announcements
- The newest `fact`, or `answered` with a `text`, outranks the show file, whose answer doesn't come
  back after a withdrawal. A `text` of null is the same as none.
- The host's answer to a card that has already closed closes no other, but its text is still saved.
- A blank fact in the show file is no answer, and no error. But one on stock, or on a topic that the
  file lacks, is refused like any other.
- An announcement is the reply to its subject's open card, and closes it. With no such card, the
  reply has no `card`, and its `askers` is 0. While it waits, that card gets no other reply, but can
  still expire or be answered by the host.
- A waiting announcement is dropped when its answer is withdrawn or gets a different text. If that
  text is announced, it joins the end of the line. The same text again, announced or not, keeps its
  place.
- A blank `text` announces nothing, and nor does an `announce` of false or null.

### Merges
- A merged card's askers join `into`'s subject as if they had just asked it, even if `into` has
  closed. So an open card keeps its deadline, a new one gets its own, only `into`'s `repeat_gap`
  counts, and someone on both cards keeps both comments only if `into` is on a topic.
- From then on, for that product alone, the merged wording and any that were merged into it count as
  `into`'s subject. So do their cards' numbers, when saving a text or as `into`.
- A merge is ignored if `card` has closed, or the two have the same subject already.
- Two cards with no product can be merged, and so can two on one product that the show file lacks.

### Wrong input
- A line that isn't an event, or has a field of the wrong type, is skipped whole. So an `answered`
  whose `text` is a number closes no card. Skipped and refused lines are logged with their numbers.
- A `fact` is refused if it has no `text`, is on stock, or has a product or topic that the show file
  lacks.
- An `answered` with a `text` is refused if its number hasn't been given yet, or its subject is on
  stock or has no product from the show file.
- A `merge` is refused if either number hasn't been given yet, `card` was opened on a topic, or
  their products differ.

### Stock and stopping
- The stock service gets at most four calls at once, in the order of replies. After one fails, that
  product's stock card is on the host's list until a check succeeds, and it's tried again 5 s later.
- When the input ends, announcements go on until the last is written, even after the cards have gone
  to support.
- At a signal, or if the output breaks, the worker reads its input for a last tenth of a second, and
  waiting announcements are dropped.
