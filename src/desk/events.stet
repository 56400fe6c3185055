// What each event from the feed does to the desk. Each kind's rule stands above its handler.
part of desk

// Fails with a Refusal if the event can't be carried out.
pub fn Desk.handle(edit self, event: Event, now: MonotonicTime) {
  claim fails == (old self).refuses(event)
  claim match event {
    :feature(report) => @has_taken_report(old self, report, now)
    :comment(comment) =>
      @has_taken_comment(old self, comment, @classifier.questions(comment, @timeline), now)
    :answered(answered) => @has_taken_answered(old self, answered)
    :fact(fact) => @has_taken_fact(old self, fact)
    :merge(merge) => @has_taken_merge(old self, merge, now)
  }

  // Whatever happens, no text is waiting to be announced unless the studio asked for that very
  // text.
  claim every subject in @announcements.line() {
    ((old @announcements).has(subject)
        and @saved_answer(subject) == (old self).saved_answer(subject))
      or (event is :fact(fact)
        and fact.announce == true
        and fact.subject() == subject
        and @saved_answer(subject) == fact.text)
  }

  match event {
    :feature(report) => @take_report(report, now)
    :comment(comment) => @take_comment(comment, now)
    :answered(answered) => @take_answered(answered)
    :fact(fact) => @take_fact(fact)
    :merge(merge) => @take_merge(merge, now)
  }
}

spec fn Desk.refuses(self, event: Event) -> Bool {
  match event {
    :feature(_) | :comment(_) => false
    :fact(fact) => not can_save(Subject { product: fact.product, about: :topic(fact.topic) }, @show)
    :answered(answered) => answered.text is not none
      and not (@stands_for(answered.card) is some(subject) and can_save(subject, @show))
    :merge(merge) => not (@cards.subject_of(merge.card) is some(from)
      and @cards.subject_of(merge.into) is some(into)
      and from.about is not :topic(_)
      and from.product == into.product)
  }
}

// ## The studio's reports

// A resent report that the studio never corrected changes nothing. Any other holds from its own
// position onward. It keeps every card, and those that it takes off air have `linger` left.
spec fn Desk.has_taken_report(self, before: Desk, report: Feature, now: MonotonicTime) -> Bool {
  if before.timeline.has_uncorrected(report.product, report.position_ms) {
    return identical(self, before)
  }

  identical(self, Desk { ..before, timeline: @timeline, cards: @cards })
    and @timeline.on_air() == report.product
    and @cards.has_followed(before.cards, report.product, now + @show.seconds.linger)
    and every position: Position {
      @timeline.product_at(position)
        == if position >= report.position_ms {
          report.product
        } else {
          before.timeline.product_at(position)
        }
    }
}

fn Desk.take_report(edit self, report: Feature, now: MonotonicTime) {
  claim @has_taken_report(old self, report, now)

  if @is_resent(report) { return }
  @timeline.feature(report.product, report.position_ms)
  @cards.follow(report.product, now + @show.seconds.linger)
}

pub fn Desk.is_resent(self, report: Feature) -> Bool {
  @timeline.is_resent(report.product, report.position_ms)
}

// ## Comments

// A comment puts its viewer on each of its questions' cards, and on no other.
spec fn Desk.has_taken_comment(
  self,
  before: Desk,
  comment: Comment,
  questions: [Question],
  now: MonotonicTime,
) -> Bool {
  asked = questions.map(question => @merges.resolve(question.subject))
  identical(self, Desk { ..before, cards: @cards })
    and @cards.has_gained(before.cards, asked, comment.viewer, comment.text)
    and @has_timed_new_cards(before, now)
}

// A new card waits from now, and has `linger` left if its product is off air.
spec fn Desk.has_timed_new_cards(self, before: Desk, now: MonotonicTime) -> Bool {
  every subject, card in @cards.open {
    before.cards.open.has(subject)
      or (card.opened_at == now
        and (card.expires_at is none or card.expires_at == now + @show.seconds.linger))
  }
}

fn Desk.take_comment(edit self, comment: Comment, now: MonotonicTime) {
  claim @has_taken_comment(old self, comment, @classifier.questions(comment, @timeline), now)

  questions = @classifier.questions(comment, @timeline)
  spec asked = questions.map(question => @merges.resolve(question.subject))
  for at, question in take questions {
    invariant @cards.has_gained(old @cards, asked[..at], comment.viewer, comment.text)
    invariant @cards.reuses_no_id(old @cards) and @has_timed_new_cards(old self, now)

    subject = @merges.resolve(question.subject)
    opening = Opening { part: question.part, at: now, expires_at: @new_deadline(subject, now) }
    @cards.ask(subject, comment.viewer, comment.text, opening)
  }
}

// The deadline for a card that opens now.
fn Desk.new_deadline(self, subject: Subject, now: MonotonicTime) -> MonotonicTime? {
  if subject.product == @timeline.on_air() { none } else { now + @show.seconds.linger }
}

// ## The host's answers, and the studio's facts

// The host's answer closes that card alone, even if its text is refused.
spec fn Desk.has_taken_answered(self, before: Desk, answered: Answered) -> Bool {
  if not @cards.has_closed(before.cards, card => card.id == answered.card) { return false }
  if answered.text is some(text)
      and before.stands_for(answered.card) is some(subject)
      and can_save(subject, @show) {
    identical(self, Desk {
      ..before,
      cards: @cards,
      answers: @answers,
      announcements: @announcements,
    }) and @has_saved(before, subject, text, false)
  } else {
    identical(self, Desk { ..before, cards: @cards })
  }
}

fn Desk.take_answered(edit self, answered: Answered) {
  claim fails == (old self).refuses(:answered(answered))
  claim @has_taken_answered(old self, answered)

  @cards.close(answered.card)
  if answered.text is some(text) {
    @save(@subject_now(answered.card), text, is_announced: false)
  }
}

// A fact touches no card, and one that's refused changes nothing.
spec fn Desk.has_taken_fact(self, before: Desk, fact: Fact) -> Bool {
  subject = Subject { product: fact.product, about: :topic(fact.topic) }
  if not can_save(subject, @show) { return identical(self, before) }
  identical(self, Desk { ..before, answers: @answers, announcements: @announcements })
    and @has_saved(before, subject, fact.text, fact.announce == true)
}

fn Desk.take_fact(edit self, fact: Fact) {
  claim fails == (old self).refuses(:fact(fact))
  claim @has_taken_fact(old self, fact)

  @save(fact.subject(), fact.text, is_announced: fact.announce == true)
}

// Only this subject's answer changes, and a blank leaves it with none. An announcement keeps its
// place for just as long as its answer stays the same, and a new one goes last.
spec fn Desk.has_saved(
  self,
  before: Desk,
  subject: Subject,
  text: Text,
  is_announced: Bool,
) -> Bool {
  kept =
    before.announcements.line().filter(each => @saved_answer(each) == before.saved_answer(each))
  is_new = is_announced and not text.is_blank() and not kept.has(subject)
  @saved_answer(subject) == (if text.is_blank() { none } else { some(text[..]) })
    and (every other: Subject {
      other == subject or @saved_answer(other) == before.saved_answer(other)
    })
    and @announcements.line() == if is_new { kept + [subject] } else { kept }
}

// An announcement is of one text, so it's dropped if that stops being the answer while it waits.
fn Desk.save(edit self, subject: Subject, text: Text, is_announced: Bool) {
  proved require not is_announced or subject.about is :topic(_)
  claim if succeeds { @has_saved(old self, subject, text, is_announced) }

  is_change = @saved_answer(subject) != text
  @answers.set(subject, text, @show)
  if is_change { @announcements.remove(subject) }
  if is_announced and not text.is_blank() { @announcements.add(subject) }
}

spec fn Desk.stands_for(self, id: CardId) -> Subject? { @merges.resolve(try @cards.subject_of(id)) }

// The subject that a card's number stands for now, whether or not the card is still open.
fn Desk.subject_now(self, id: CardId) -> Subject {
  @merges.resolve(@cards.subject_of(id) else fail Refusal.unknown_card(id))
}

// ## Merges

// The subjects that are merged, unless the merge is refused or ignored.
spec fn Desk.merged_by(self, merge: Merge) -> (Subject, Subject)? {
  from = try @cards.subject_of(merge.card)
  into = try @stands_for(merge.into)
  is_open = any _, card in @cards.open { card.id == merge.card }
  if is_open and from != into and not @refuses(:merge(merge)) { (from, into) } else { none }
}

// A merge moves the card's askers, and whatever counted as its subject, which loses its answer. One
// that's refused or ignored changes nothing.
spec fn Desk.has_taken_merge(self, before: Desk, merge: Merge, now: MonotonicTime) -> Bool {
  (from, into) = before.merged_by(merge) else return identical(self, before)
  identical(self, Desk { ..before, cards: @cards, answers: @answers, merges: @merges })
    and @cards.has_merged(before.cards, from, into)
    and @has_timed_new_cards(before, now)
    and every subject: Subject {
      counted_as = before.merges.resolve(subject)
      @merges.resolve(subject) == (if counted_as == from { into } else { counted_as })
        and @saved_answer(subject)
          == if subject == from { none } else { before.saved_answer(subject) }
    }
}

fn Desk.take_merge(edit self, merge: Merge, now: MonotonicTime) {
  claim fails == (old self).refuses(:merge(merge))
  claim @has_taken_merge(old self, merge, now)

  // Whatever is merged, each viewer who was waiting is still on a card for their own product.
  claim every subject, card in (old @cards).open {
    every viewer, _ in card.askers {
      counts_as = @merges.resolve(subject)
      @cards.has_asker(counts_as, viewer) and counts_as.product == subject.product
    }
  }

  from = @cards.subject_of(merge.card) else fail Refusal.unknown_card(merge.card)
  into = @subject_now(merge.into)
  if from.about is :topic(_) { fail Refusal.opened_on_topic(merge.card) }
  if from.product != into.product { fail Refusal.different_products }
  if @cards.open.get(from)?.id != merge.card or from == into { return }

  @cards.merge(from, into, now, @new_deadline(into, now))
  @merges.add(from, into)
  @answers.withdraw(from)
}
