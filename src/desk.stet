// All that the worker knows about a show in progress. It uses no ports.
import ./cards { Card, Cards }
import ./messages { Event, Handoff, Reply, View }
import ./pace { Pace }
import ./questions { Classifier, Subject }
import ./screen { Screen }
import ./show { Show }
import ./timeline { Timeline }

pub type Desk {
  show: Show,
  classifier: Classifier,
  timeline: Timeline,
  cards: Cards,
  screen: Screen,
  pace: Pace,
}

// A reply that's ready to send. Its card stays open until it has been sent.
pub type Draft { pub readonly reply: Reply, subject: Subject }

pub type UnknownProduct { id: Text }

UnknownProduct is Shown {
  fn text(self) -> LogLine { "the show has no product {@id}" }
}

pub fn Desk.new(take show: Show) -> Desk {
  Desk {
    classifier: Classifier.new(show),
    pace: Pace.new(show.seconds),
    show,
    timeline: Timeline.new(),
    cards: Cards.new(),
    screen: Screen.new(),
  }
}

pub fn Desk.handle(edit self, event: Event, now: MonotonicTime) {
  deadline = now + @show.seconds.linger
  match event {
    :feature(feature) => {
      if feature.product is some(id) and @show.product(id) is none { fail UnknownProduct { id } }
      @timeline.feature(feature.product, feature.position_ms)
      @cards.follow(feature.product, deadline)
    }
    :comment(comment) => for subject in @classifier.subjects(comment, @timeline) {
      expires_at = if subject.product == @timeline.on_air() { none } else { some(deadline) }
      @cards.ask(subject, comment.viewer, comment.text, expires_at)
    }
    :answered(answered) => @cards.close(answered.card)
  }
}

pub fn Desk.expire(edit self, now: MonotonicTime) -> List<Handoff> {
  @cards.expire(now).map(card => Handoff.of(card, :expired))
}

fn Desk.needs_host(self, subject: Subject) -> Bool { @fact(subject) is none }

fn Desk.fact(self, subject: Subject) -> Str? {
  product = try @show.product(try subject.product)
  try product.facts.get(try subject.topic())
}

pub fn Desk.has_replies_waiting(self) -> Bool {
  @cards.open.any((subject, _) => not @needs_host(subject))
}

// Returns the most pressing reply that may be sent now.
pub fn Desk.next_reply(self, now: MonotonicTime) -> Draft? {
  if not @pace.has_slot(now) { return none }
  for card in @awaiting_reply(now) {
    if @draft(card) is some(draft) { return draft }
  }

  none
}

fn Desk.awaiting_reply(self, now: MonotonicTime) -> List<read Card> {
  @cards.ranked(
    @timeline.on_air(),
    card => card.subject.about is :topic(_) and not @pace.is_resting(card.subject, now),
  )
}

// A reply names its product, since each viewer may be watching a different one.
fn Desk.draft(self, card: Card) -> Draft? {
  product = try @show.product(try card.subject.product)
  topic = try card.subject.topic()
  answer = try @fact(card.subject)
  reply = Reply {
    card: card.id,
    product: product.id,
    topic,
    askers: card.askers.size,
    text: "{product.name}：{answer}",
  }

  Draft { reply, subject: card.subject }
}

pub fn Desk.mark_sent(edit self, draft: Draft, now: MonotonicTime) {
  @pace.record(draft.subject, now)
  @cards.close(draft.reply.card)
}

// Returns the host's screen, if it's time to change it.
pub fn Desk.redraw(edit self, now: MonotonicTime) -> View? {
  if not @screen.is_due(@cards, now) { return none }
  ranked = @cards.ranked(
    @timeline.on_air(),
    card => not card.is_expired(now) and @needs_host(card.subject),
  )
  View { cards: try @screen.draw(ranked.first_items(@show.screen_cards), now) }
}

// Passes every card that's still open to support.
pub fn Desk.close(edit self) -> List<Handoff> {
  @cards.close_all().map(card => Handoff.of(card, :show_ended))
}
