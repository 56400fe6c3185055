// Which reply goes to the chat next.
part of desk

// A reply that's ready to send. Its card stays open until it has been sent.
pub type Draft {
  pub readonly reply: Reply,
  pub readonly expires_at: MonotonicTime?,
  subject: Subject,
}

// A saved answer never expires, and a stock answer does.
data Answer { words: Text, expires_at: MonotonicTime? }

pub fn Desk.has_announcements(self) -> Bool { not @announcements.is_empty() }

pub fn Desk.has_replies_waiting(self, now: MonotonicTime) -> Bool {
  @has_announcements() or @cards.open.any((_, card) => @responder(card, now) != :host)
}

spec fn Desk.knows_answer(self, subject: Subject, now: MonotonicTime) -> Bool {
  subject.product is some(id)
    and @has_product(id)
    and if subject.about == :topic("stock") {
      @stock.fresh_count(id, now) is not none
    } else {
      @saved_answer(subject) is not none
    }
}

// A card on an announced subject waits for that announcement.
spec fn Desk.is_ready(self, subject: Subject, now: MonotonicTime) -> Bool {
  @knows_answer(subject, now)
    and not @pace.is_resting(subject, now)
    and not @announcements.has(subject)
}

// Returns the most pressing reply that may be sent now.
pub fn Desk.next_reply(self, now: MonotonicTime) -> Draft? {
  claim if result is some(draft) {
    @pace.has_slot(now) and not @pace.is_resting(draft.subject, now)
  }

  // It answers its subject's open card, and counts each asker once. Only an announcement may have
  // no card.
  claim if result is some(draft) {
    (@cards.open.has(draft.subject) or @announcements.has(draft.subject))
      and draft.reply.card == @cards.open.get(draft.subject)?.id
      and draft.reply.askers == @cards.count(draft.subject)
      and draft.subject.product == draft.reply.product
      and draft.subject.topic() == draft.reply.topic
  }

  // The oldest announcement goes at the first turn that its subject's gap allows. No other reply
  // is on a subject that has one waiting.
  spec oldest = @announcements.line().first()
  claim if oldest is some(subject) and @pace.has_slot(now) and not @pace.is_resting(subject, now) {
    result is some(draft) and draft.subject == subject
  }

  claim if result is some(draft) and @announcements.has(draft.subject) { draft.subject == oldest }

  // A reply about stock gives that product's count, which has over a second left. Any other gives
  // the answer that its own subject has now, which is never blank.
  claim if result is some(draft) {
    @show.product(draft.reply.product) is some(product)
      and if draft.reply.topic == "stock" {
        @stock.fresh_count(product.id, now) is some(count)
          and draft.reply.text == "{product.name}：{count.words()}"
          and draft.expires_at == count.expires_at
          and now + 1s < count.expires_at
      } else {
        @saved_answer(draft.subject) is some(saved)
          and not saved.is_blank()
          and draft.reply.text == "{product.name}：{saved}"
          and draft.expires_at is none
      }
  }

  // No turn is wasted while a card could be answered, so one that waits for stock holds up no
  // other.
  claim if result is none and @pace.has_slot(now) {
    every subject, _ in @cards.open { not @is_ready(subject, now) }
  }

  // Announcements aside, no reply goes ahead of a card that's ready and has more askers.
  claim if result is some(draft) and not @announcements.has(draft.subject) {
    every subject, card in @cards.open {
      if @is_ready(subject, now) { card.askers.size <= draft.reply.askers }
    }
  }

  if not @pace.has_slot(now) { return none }
  if @announcements.oldest() is some(subject) and not @pace.is_resting(subject, now) {
    return @draft(subject, now)
  }

  // A card on an announced subject gets no reply of its own, or its askers would see that text
  // twice.
  waiting = @in_reply_order(
    now,
    subject => @source_of(subject) is not none and not @announcements.has(subject),
  )
  for at, card in waiting {
    invariant every passed in waiting[..at] { not @knows_answer(passed.subject, now) }

    if @draft(card.subject, now) is some(draft) { return draft }
  }

  none
}

// Returns the cards on the wanted subjects, other than those that are resting.
fn Desk.in_reply_order(
  self,
  now: MonotonicTime,
  is_wanted: fn(Subject) -> Bool,
) -> List<read Card> {
  claim every subject, _ in @cards.open {
    if is_wanted(subject) and not @pace.is_resting(subject, now) {
      any card in result { card.subject == subject }
    }
  }

  claim every later, card in result {
    card.askers.size == @cards.count(card.subject)
      and every earlier in 0..later { result[earlier].askers.size >= card.askers.size }
  }

  @cards.ranked(
    :most_askers_first,
    @timeline.on_air(),
    card => is_wanted(card.subject) and not @pace.is_resting(card.subject, now),
  )
}

// A reply names its product, since each viewer may be watching a different one.
fn Desk.draft(self, subject: Subject, now: MonotonicTime) -> Draft? {
  claim (result is not none) == @knows_answer(subject, now)

  product = try @show.product(try subject.product)
  answer = try @answer(subject, now)
  card = @cards.open.get(subject)
  reply = Reply {
    card: card?.id,
    product: product.id,
    topic: subject.topic(),
    askers: card?.askers.size else 0,
    text: "{product.name}：{answer.words}",
  }

  Draft { reply, expires_at: answer.expires_at, subject }
}

fn Desk.answer(self, subject: Subject, now: MonotonicTime) -> Answer? {
  match try @source_of(subject) {
    :saved(text) => Answer { words: text, expires_at: none }
    :stock(id) => {
      count = try @stock.fresh_count(id, now)
      Answer { words: count.words(), expires_at: count.expires_at }
    }
  }
}

pub fn Desk.mark_sent(edit self, draft: Draft, now: MonotonicTime) {
  // Both of the show's gaps start now, and every other subject keeps its own.
  claim every later: MonotonicTime {
    @pace.has_slot(later) == (later >= now + @show.seconds.reply_gap) and every subject: Subject {
      @pace.is_resting(subject, later)
        == if subject == draft.subject {
          later < now + @show.seconds.repeat_gap
        } else {
          (old @pace).is_resting(subject, later)
        }
    }
  }

  // Neither its card nor its announcement is left to be sent again, and all the others are kept.
  claim @cards.has_closed(old @cards, card => card.id == draft.reply.card)
  claim @announcements.line() == (old @announcements).line().filter(other => other != draft.subject)
  claim identical(self, Desk {
    ..old self,
    pace: @pace,
    cards: @cards,
    announcements: @announcements,
  })

  @pace.record(draft.subject, now)
  @announcements.remove(draft.subject)
  if draft.reply.card is some(id) { @cards.close(id) }
}
