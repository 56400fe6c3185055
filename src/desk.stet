// All that the worker knows about a show in progress. It uses no ports.
import ./announcements { Announcements }
import ./answers { Answers, can_save }
import ./cards { Card, CardId, Cards, Opening }
import ./merges { Merges }
import ./messages { Answered, Event, Fact, Feature, Handoff, Merge, Reply, View, are_handoffs_for }
import ./pace { Pace }
import ./position { Position }
import ./questions { Classifier, Comment, Question }
import ./refusal { Refusal }
import ./screen { Screen }
import ./show { Show }
import ./stock { Check, Checked, Stock }
import ./subject { Subject }
import ./timeline { Timeline }

pub type Desk {
  show: Show,
  has_stock_service: Bool,
  classifier: Classifier,
  timeline: Timeline,
  cards: Cards,
  answers: Answers,
  announcements: Announcements,
  merges: Merges,
  screen: Screen,
  pace: Pace,
  stock: Stock,
}
  claim @pace.timing == @show.seconds and @stock.fresh_for == @show.seconds.stock_life
  claim @screen.rows.size <= @show.screen_cards

  // A card has a deadline exactly while its product is off air.
  claim every subject, card in @cards.open {
    (card.expires_at is none) == (subject.product == @timeline.on_air())
  }

  // Nothing is ever saved about stock, or for a product or topic that the show file lacks.
  claim @answers.are_all_allowed(@show)

  // Whatever is waiting to be announced has an answer to give, so it can't block the line.
  claim every question in @announcements.line() {
    question.about is :topic(_)
      and can_save(question, @show)
      and @answers.get(question, @show) is some(text)
      and not text.is_blank()
  }

  // Nobody is left waiting on a wording that has been merged.
  claim every subject, _ in @cards.open { @merges.resolve(subject) == subject }

  // A card that has closed never comes back, so it can't be served again.
  claim every method { @cards.reuses_no_id(old @cards) }

  claim every method {
    identical(@show, old @show)
      and identical(@classifier, old @classifier)
      and @has_stock_service == old @has_stock_service
  }

// A reply that's ready to send. Its card stays open until it has been sent.
pub type Draft {
  pub readonly reply: Reply,
  pub readonly expires_at: MonotonicTime?,
  subject: Subject,
}

// A saved answer never expires, and a stock answer does.
data Answer { words: Text, expires_at: MonotonicTime? }

spec fn listed_fact(show: Show, subject: Subject) -> Str? {
  product = try show.product(try subject.product)
  fact = try product.facts.get(try subject.topic())
  if fact.is_blank() { none } else { fact }
}

pub fn Desk.new(take show: Show, has_stock_service: Bool = true) -> Desk {
  claim if succeeds {
    identical(result.show, old show)
      and result.has_stock_service == has_stock_service
      and result.cards.open.is_empty()
      and result.announcements.is_empty()
      and (every id: Text {
        every now: MonotonicTime { result.stock.fresh_count(id, now) is none }
      })
      and every position: Position { result.timeline.product_at(position) is none }
  }

  // The answers are the show file's, less any blanks, and no card has been opened or merged.
  claim if succeeds {
    (every id: CardId { result.cards.subject_of(id) is none }) and every subject: Subject {
      result.merges.resolve(subject) == subject
        and result.saved_answer(subject) == listed_fact(result.show, subject)
    }
  }

  Desk {
    classifier: Classifier.new(show),
    pace: Pace.new(show.seconds),
    stock: Stock.new(show.seconds.stock_life),
    show,
    has_stock_service,
    timeline: Timeline.new(),
    cards: Cards.new(),
    answers: Answers.new(),
    announcements: Announcements.new(),
    merges: Merges.new(),
    screen: Screen.new(),
  }
}

// Fails with a Refusal if the event can't be carried out.
pub fn Desk.handle(edit self, event: Event, now: MonotonicTime) {
  claim fails == (old self).refuses(event)
  claim match event {
    :feature(report) => @has_taken_report(old self, report, now)
    :comment(comment) =>
      @has_taken_comment(old self, comment, @classifier.questions(comment, @timeline), now)
    :answered(answered) => @has_taken_answered(old self, answered)
    :fact(fact) => @has_taken_fact(old self, fact)
    :merge(merge) => @has_taken_merge(old self, merge, now)
  }

  // Whatever happens, no text is waiting to be announced unless the studio asked for that very
  // text.
  claim every subject in @announcements.line() {
    ((old @announcements).has(subject)
        and @saved_answer(subject) == (old self).saved_answer(subject))
      or (event is :fact(fact)
        and fact.announce == true
        and fact.subject() == subject
        and @saved_answer(subject) == fact.text)
  }

  match event {
    :feature(report) => @take_report(report, now)
    :comment(comment) => @take_comment(comment, now)
    :answered(answered) => @take_answered(answered)
    :fact(fact) => @take_fact(fact)
    :merge(merge) => @take_merge(merge, now)
  }
}

spec fn Desk.refuses(self, event: Event) -> Bool {
  match event {
    :feature(_) | :comment(_) => false
    :fact(fact) => not can_save(Subject { product: fact.product, about: :topic(fact.topic) }, @show)
    :answered(answered) => answered.text is not none
      and not (@stands_for(answered.card) is some(subject) and can_save(subject, @show))
    :merge(merge) => not (@cards.subject_of(merge.card) is some(from)
      and @cards.subject_of(merge.into) is some(into)
      and from.about is not :topic(_)
      and from.product == into.product)
  }
}

// ## The studio's reports

// A resent report that the studio never corrected changes nothing. Any other holds from its own
// position onward. It keeps every card, and those that it takes off air have `linger` left.
spec fn Desk.has_taken_report(self, before: Desk, report: Feature, now: MonotonicTime) -> Bool {
  if before.timeline.has_uncorrected(report.product, report.position_ms) {
    return identical(self, before)
  }

  identical(self, Desk { ..before, timeline: @timeline, cards: @cards })
    and @timeline.on_air() == report.product
    and @cards.has_followed(before.cards, report.product, now + @show.seconds.linger)
    and every position: Position {
      @timeline.product_at(position)
        == if position >= report.position_ms {
          report.product
        } else {
          before.timeline.product_at(position)
        }
    }
}

fn Desk.take_report(edit self, report: Feature, now: MonotonicTime) {
  claim @has_taken_report(old self, report, now)

  if @is_resent(report) { return }
  @timeline.feature(report.product, report.position_ms)
  @cards.follow(report.product, now + @show.seconds.linger)
}

pub fn Desk.is_resent(self, report: Feature) -> Bool {
  @timeline.is_resent(report.product, report.position_ms)
}

// ## Comments

// A comment puts its viewer on each of its questions' cards, and on no other.
spec fn Desk.has_taken_comment(
  self,
  before: Desk,
  comment: Comment,
  questions: [Question],
  now: MonotonicTime,
) -> Bool {
  asked = questions.map(question => @merges.resolve(question.subject))
  identical(self, Desk { ..before, cards: @cards })
    and @cards.has_gained(before.cards, asked, comment.viewer, comment.text)
    and @has_timed_new_cards(before, now)
}

// A new card waits from now, and has `linger` left if its product is off air.
spec fn Desk.has_timed_new_cards(self, before: Desk, now: MonotonicTime) -> Bool {
  every subject, card in @cards.open {
    before.cards.open.has(subject)
      or (card.opened_at == now
        and (card.expires_at is none or card.expires_at == now + @show.seconds.linger))
  }
}

fn Desk.take_comment(edit self, comment: Comment, now: MonotonicTime) {
  claim @has_taken_comment(old self, comment, @classifier.questions(comment, @timeline), now)

  questions = @classifier.questions(comment, @timeline)
  spec asked = questions.map(question => @merges.resolve(question.subject))
  for at, question in take questions {
    invariant @cards.has_gained(old @cards, asked[..at], comment.viewer, comment.text)
    invariant @cards.reuses_no_id(old @cards) and @has_timed_new_cards(old self, now)

    subject = @merges.resolve(question.subject)
    opening = Opening { part: question.part, at: now, expires_at: @new_deadline(subject, now) }
    @cards.ask(subject, comment.viewer, comment.text, opening)
  }
}

// The deadline for a card that opens now.
fn Desk.new_deadline(self, subject: Subject, now: MonotonicTime) -> MonotonicTime? {
  if subject.product == @timeline.on_air() { none } else { now + @show.seconds.linger }
}

// ## The host's answers, and the studio's facts

// The host's answer closes that card alone, even if its text is refused.
spec fn Desk.has_taken_answered(self, before: Desk, answered: Answered) -> Bool {
  if not @cards.has_closed(before.cards, card => card.id == answered.card) { return false }
  if answered.text is some(text)
      and before.stands_for(answered.card) is some(subject)
      and can_save(subject, @show) {
    identical(self, Desk {
      ..before,
      cards: @cards,
      answers: @answers,
      announcements: @announcements,
    }) and @has_saved(before, subject, text, false)
  } else {
    identical(self, Desk { ..before, cards: @cards })
  }
}

fn Desk.take_answered(edit self, answered: Answered) {
  claim fails == (old self).refuses(:answered(answered))
  claim @has_taken_answered(old self, answered)

  @cards.close(answered.card)
  if answered.text is some(text) {
    @save(@subject_now(answered.card), text, is_announced: false)
  }
}

// A fact touches no card, and one that's refused changes nothing.
spec fn Desk.has_taken_fact(self, before: Desk, fact: Fact) -> Bool {
  subject = Subject { product: fact.product, about: :topic(fact.topic) }
  if not can_save(subject, @show) { return identical(self, before) }
  identical(self, Desk { ..before, answers: @answers, announcements: @announcements })
    and @has_saved(before, subject, fact.text, fact.announce == true)
}

fn Desk.take_fact(edit self, fact: Fact) {
  claim fails == (old self).refuses(:fact(fact))
  claim @has_taken_fact(old self, fact)

  @save(fact.subject(), fact.text, is_announced: fact.announce == true)
}

// Only this subject's answer changes, and a blank leaves it with none. An announcement keeps its
// place for just as long as its answer stays the same, and a new one goes last.
spec fn Desk.has_saved(
  self,
  before: Desk,
  subject: Subject,
  text: Text,
  is_announced: Bool,
) -> Bool {
  kept =
    before.announcements.line().filter(each => @saved_answer(each) == before.saved_answer(each))
  is_new = is_announced and not text.is_blank() and not kept.has(subject)
  @saved_answer(subject) == (if text.is_blank() { none } else { some(text[..]) })
    and (every other: Subject {
      other == subject or @saved_answer(other) == before.saved_answer(other)
    })
    and @announcements.line() == if is_new { kept + [subject] } else { kept }
}

// An announcement is of one text, so it's dropped if that stops being the answer while it waits.
fn Desk.save(edit self, subject: Subject, text: Text, is_announced: Bool) {
  proved require not is_announced or subject.about is :topic(_)
  claim if succeeds { @has_saved(old self, subject, text, is_announced) }

  is_change = @saved_answer(subject) != text
  @answers.set(subject, text, @show)
  if is_change { @announcements.remove(subject) }
  if is_announced and not text.is_blank() { @announcements.add(subject) }
}

spec fn Desk.stands_for(self, id: CardId) -> Subject? { @merges.resolve(try @cards.subject_of(id)) }

// The subject that a card's number stands for now, whether or not the card is still open.
fn Desk.subject_now(self, id: CardId) -> Subject {
  @merges.resolve(@cards.subject_of(id) else fail Refusal.unknown_card(id))
}

// ## Merges

// The subjects that are merged, unless the merge is refused or ignored.
spec fn Desk.merged_by(self, merge: Merge) -> (Subject, Subject)? {
  from = try @cards.subject_of(merge.card)
  into = try @stands_for(merge.into)
  is_open = any _, card in @cards.open { card.id == merge.card }
  if is_open and from != into and not @refuses(:merge(merge)) { (from, into) } else { none }
}

// A merge moves the card's askers, and whatever counted as its subject, which loses its answer. One
// that's refused or ignored changes nothing.
spec fn Desk.has_taken_merge(self, before: Desk, merge: Merge, now: MonotonicTime) -> Bool {
  (from, into) = before.merged_by(merge) else return identical(self, before)
  identical(self, Desk { ..before, cards: @cards, answers: @answers, merges: @merges })
    and @cards.has_merged(before.cards, from, into)
    and @has_timed_new_cards(before, now)
    and every subject: Subject {
      counted_as = before.merges.resolve(subject)
      @merges.resolve(subject) == (if counted_as == from { into } else { counted_as })
        and @saved_answer(subject)
          == if subject == from { none } else { before.saved_answer(subject) }
    }
}

fn Desk.take_merge(edit self, merge: Merge, now: MonotonicTime) {
  claim fails == (old self).refuses(:merge(merge))
  claim @has_taken_merge(old self, merge, now)

  // Whatever is merged, each viewer who was waiting is still on a card for their own product.
  claim every subject, card in (old @cards).open {
    every viewer, _ in card.askers {
      counts_as = @merges.resolve(subject)
      @cards.has_asker(counts_as, viewer) and counts_as.product == subject.product
    }
  }

  from = @cards.subject_of(merge.card) else fail Refusal.unknown_card(merge.card)
  into = @subject_now(merge.into)
  if from.about is :topic(_) { fail Refusal.opened_on_topic(merge.card) }
  if from.product != into.product { fail Refusal.different_products }
  if @cards.open.get(from)?.id != merge.card or from == into { return }

  @cards.merge(from, into, now, @new_deadline(into, now))
  @merges.add(from, into)
  @answers.withdraw(from)
}

// ## Closing cards

pub fn Desk.expire(edit self, now: MonotonicTime) -> List<Handoff> {
  // Each card either stays as it was, or closes and goes to support once.
  claim @cards.has_closed(old @cards, card => card.is_expired(now))
  claim are_handoffs_for(result, (old @cards).expired(now), :expired)
  claim identical(self, Desk { ..old self, cards: @cards })

  @cards.expire(now).map(card => Handoff.of(card, :expired))
}

// The studio may present a product that the show file lacks. Its questions are left to the host.
pub fn Desk.has_product(self, id: Str) -> Bool { @show.product(id) is not none }

// Where the worker gets an answer from.
type Source = saved(text: Str) | stock(product: Str)

// Only the show file's ids have been checked, so no other goes to the stock service.
fn Desk.source_of(self, subject: Subject) -> Source? {
  if subject.is_on_stock() and subject.product is some(id) and @has_product(id) {
    return :stock(id)
  }

  :saved(try @saved_answer(subject))
}

// Whether the subject has a saved answer, or a working stock service can give one.
spec fn Desk.expects_answer(self, subject: Subject) -> Bool {
  subject.product is some(id)
    and @has_product(id)
    and if subject.about == :topic("stock") {
      @has_stock_service and not @stock.is_failing(id)
    } else {
      @saved_answer(subject) is not none
    }
}

// Neither the service nor the other replies can put this off.
spec fn Desk.is_overdue(self, card: Card, now: MonotonicTime) -> Bool {
  card.subject.about == :topic("stock")
    and now >= card.opened_at + @show.seconds.stock_life
    and now >= @pace.rest_end(card.subject) + @show.seconds.stock_life
}

// Who is expected to answer a card, as things stand. With `either`, the host sees a card that's
// still waiting for its reply.
type Responder = worker | host | either

fn Desk.responder(self, card: Card, now: MonotonicTime) -> Responder {
  claim (result == :host) == not @expects_answer(card.subject)
  claim (result == :either) == (@expects_answer(card.subject) and @is_overdue(card, now))

  match @source_of(card.subject) {
    none => :host
    some(:saved(_)) => :worker
    some(:stock(id)) if not @has_stock_service or @stock.is_failing(id) => :host

    // Even a working service may never give a count that's fresh at the card's turn.
    some(:stock(_)) => {
      waiting_since = max(card.opened_at, @pace.rest_end(card.subject))
      if now >= waiting_since + @show.seconds.stock_life { :either } else { :worker }
    }
  }
}

fn Desk.answer(self, subject: Subject, now: MonotonicTime) -> Answer? {
  match try @source_of(subject) {
    :saved(text) => Answer { words: text, expires_at: none }
    :stock(id) => {
      count = try @stock.fresh_count(id, now)
      Answer { words: count.words(), expires_at: count.expires_at }
    }
  }
}

fn Desk.saved_answer(self, subject: Subject) -> Str? { @answers.get(subject, @show) }

pub fn Desk.has_announcements(self) -> Bool { not @announcements.is_empty() }

pub fn Desk.has_replies_waiting(self, now: MonotonicTime) -> Bool {
  @has_announcements() or @cards.open.any((_, card) => @responder(card, now) != :host)
}

spec fn Desk.knows_answer(self, subject: Subject, now: MonotonicTime) -> Bool {
  subject.product is some(id)
    and @has_product(id)
    and if subject.about == :topic("stock") {
      @stock.fresh_count(id, now) is not none
    } else {
      @saved_answer(subject) is not none
    }
}

// A card on an announced question waits for that announcement.
spec fn Desk.is_ready(self, subject: Subject, now: MonotonicTime) -> Bool {
  @knows_answer(subject, now)
    and not @pace.is_resting(subject, now)
    and not @announcements.has(subject)
}

// Returns the most pressing reply that may be sent now.
pub fn Desk.next_reply(self, now: MonotonicTime) -> Draft? {
  claim if result is some(draft) {
    @pace.has_slot(now) and not @pace.is_resting(draft.subject, now)
  }

  // It answers its question's open card, and counts each asker once. Only an announcement may have
  // no card.
  claim if result is some(draft) {
    (@cards.open.has(draft.subject) or @announcements.has(draft.subject))
      and draft.reply.card == @cards.open.get(draft.subject)?.id
      and draft.reply.askers == @cards.count(draft.subject)
      and draft.subject.product == draft.reply.product
      and draft.subject.topic() == draft.reply.topic
  }

  // The oldest announcement goes at the first turn that its question's gap allows. No other reply
  // is on a question that has one waiting.
  spec oldest = @announcements.line().first()
  claim if oldest is some(question)
      and @pace.has_slot(now)
      and not @pace.is_resting(question, now) {
    result is some(draft) and draft.subject == question
  }

  claim if result is some(draft) and @announcements.has(draft.subject) { draft.subject == oldest }

  // A reply about stock gives that product's count, which has over a second left. Any other gives
  // the answer that its own question has now, which is never blank.
  claim if result is some(draft) {
    @show.product(draft.reply.product) is some(product)
      and if draft.reply.topic == "stock" {
        @stock.fresh_count(product.id, now) is some(count)
          and draft.reply.text == "{product.name}：{count.words()}"
          and draft.expires_at == count.expires_at
          and now + 1s < count.expires_at
      } else {
        @saved_answer(draft.subject) is some(saved)
          and not saved.is_blank()
          and draft.reply.text == "{product.name}：{saved}"
          and draft.expires_at is none
      }
  }

  // No turn is wasted while a card could be answered, so one that waits for stock holds up no
  // other.
  claim if result is none and @pace.has_slot(now) {
    every subject, _ in @cards.open { not @is_ready(subject, now) }
  }

  // Announcements aside, no reply goes ahead of a card that's ready and has more askers.
  claim if result is some(draft) and not @announcements.has(draft.subject) {
    every subject, card in @cards.open {
      if @is_ready(subject, now) { card.askers.size <= draft.reply.askers }
    }
  }

  if not @pace.has_slot(now) { return none }
  if @announcements.oldest() is some(subject) and not @pace.is_resting(subject, now) {
    return @draft(subject, now)
  }

  // A card on an announced subject gets no reply of its own, or its askers would see that text
  // twice.
  waiting = @in_reply_order(
    now,
    subject => @source_of(subject) is not none and not @announcements.has(subject),
  )
  for at, card in waiting {
    invariant every passed in waiting[..at] { not @knows_answer(passed.subject, now) }

    if @draft(card.subject, now) is some(draft) { return draft }
  }

  none
}

// Returns the cards on the wanted subjects, other than those that are resting.
fn Desk.in_reply_order(
  self,
  now: MonotonicTime,
  is_wanted: fn(Subject) -> Bool,
) -> List<read Card> {
  claim every subject, _ in @cards.open {
    if is_wanted(subject) and not @pace.is_resting(subject, now) {
      any card in result { card.subject == subject }
    }
  }

  claim every later, card in result {
    card.askers.size == @cards.count(card.subject)
      and every earlier in 0..later { result[earlier].askers.size >= card.askers.size }
  }

  @cards.ranked(
    :most_askers_first,
    @timeline.on_air(),
    card => is_wanted(card.subject) and not @pace.is_resting(card.subject, now),
  )
}

// A reply names its product, since each viewer may be watching a different one.
fn Desk.draft(self, subject: Subject, now: MonotonicTime) -> Draft? {
  claim (result is not none) == @knows_answer(subject, now)

  product = try @show.product(try subject.product)
  answer = try @answer(subject, now)
  card = @cards.open.get(subject)
  reply = Reply {
    card: card?.id,
    product: product.id,
    topic: subject.topic(),
    askers: card?.askers.size else 0,
    text: "{product.name}：{answer.words}",
  }

  Draft { reply, expires_at: answer.expires_at, subject }
}

pub fn Desk.mark_sent(edit self, draft: Draft, now: MonotonicTime) {
  // Both of the show's gaps start now, and every other subject keeps its own.
  claim every later: MonotonicTime {
    @pace.has_slot(later) == (later >= now + @show.seconds.reply_gap) and every subject: Subject {
      @pace.is_resting(subject, later)
        == if subject == draft.subject {
          later < now + @show.seconds.repeat_gap
        } else {
          (old @pace).is_resting(subject, later)
        }
    }
  }

  // Neither its card nor its announcement is left to be sent again, and all the others are kept.
  claim @cards.has_closed(old @cards, card => card.id == draft.reply.card)
  claim @announcements.line() == (old @announcements).line().filter(other => other != draft.subject)
  claim identical(self, Desk {
    ..old self,
    pace: @pace,
    cards: @cards,
    announcements: @announcements,
  })

  @pace.record(draft.subject, now)
  @announcements.remove(draft.subject)
  if draft.reply.card is some(id) { @cards.close(id) }
}

// Returns the stock checks to make now, for the most pressing cards.
pub fn Desk.start_checks(edit self, now: MonotonicTime) -> List<Check> {
  // Each is stamped with this time, and is for a product in the show file.
  claim every check in result { check.asked_at == now and @has_product(check.product) }
  claim @has_stock_service or result.is_empty()
  claim every id: Text { @stock.has_same_count(old @stock, id) }
  claim identical(self, Desk { ..old self, stock: @stock })

  if not @has_stock_service { return [] }
  products: List<Text> = @in_reply_order(now, subject => subject.is_on_stock())
    .filter_map(card => if @source_of(card.subject) is some(:stock(id)) { copy id } else { none })
  products.filter_map(id => @stock.start_check(id, now))
}

pub fn Desk.record_check(edit self, checked: Checked, now: MonotonicTime) {
  claim @stock.goes_by(checked, @show.seconds.stock_life)
  claim every id: Text {
    id == checked.check.product or @stock.has_same_count(old @stock, id)
  }

  claim identical(self, Desk { ..old self, stock: @stock })

  @stock.record(checked, now)
}

spec fn Desk.is_for_host(self, card: Card, now: MonotonicTime) -> Bool {
  not card.is_expired(now) and (not @expects_answer(card.subject) or @is_overdue(card, now))
}

// Whether the rows are the host's cards, in order, and leave one out only for want of room.
spec fn Desk.shows_most_wanted(self, now: MonotonicTime) -> Bool {
  rows = @screen.rows
  on_air = @timeline.on_air()
  (every row in rows {
    any _, card in @cards.open { row.shows(card) and @is_for_host(card, now) }
  })
    and (every later, row in rows {
      every earlier in 0..later {
        rows[earlier].standing().is_ahead_of(row.standing(), :on_air_first, on_air)
      }
    })
    and every _, card in @cards.open {
      if @is_for_host(card, now) and every row in rows { row.card != card.id } {
        rows.size == @show.screen_cards and every row in rows {
          row.standing().is_ahead_of(card.standing(), :on_air_first, on_air)
        }
      }
    }
}

// Returns the host's screen, if it's time to change it.
pub fn Desk.redraw(edit self, now: MonotonicTime) -> View? {
  // `@screen.rows` is what the host sees, whether or not this call changes it.
  claim @screen.rows == if result is some(view) { view.cards } else { old @screen.rows }
  claim every row in @screen.rows {
    any _, card in @cards.open { card.id == row.card and not card.is_expired(now) }
  }

  // It's right whenever it changes, and from a second after it last did.
  claim if result is not none or now >= old @screen.next_redraw { @shows_most_wanted(now) }
  claim @screen.next_redraw == if result is none { old @screen.next_redraw } else { now + 1s }
  claim identical(self, Desk { ..old self, screen: @screen })

  if not @screen.is_due(@cards, now) { return none }
  ranked = @cards.ranked(
    :on_air_first,
    @timeline.on_air(),
    card => not card.is_expired(now) and @responder(card, now) != :worker,
  )
  View { cards: try @screen.draw(ranked.first_items(@show.screen_cards), now) }
}

// Passes every card that's still open to support.
pub fn Desk.close(edit self) -> List<Handoff> {
  claim @cards.open.is_empty() and are_handoffs_for(result, (old @cards).open.values(), :show_ended)
  claim identical(self, Desk { ..old self, cards: @cards })

  @cards.close_all().map(card => Handoff.of(card, :show_ended))
}
