// All that the worker knows about a show in progress. It uses no ports.
import ./announcements { Announcements }
import ./answers { Answers, can_save }
import ./cards { Card, CardId, Cards, Opening }
import ./merges { Merges }
import ./messages { Answered, Event, Fact, Feature, Handoff, Merge, Reply, View, are_handoffs_for }
import ./pace { Pace }
import ./position { Position }
import ./questions { Classifier, Comment, Question }
import ./refusal { Refusal }
import ./screen { Screen }
import ./show { Show }
import ./stock { Check, Checked, Stock }
import ./subject { Subject }
import ./timeline { Timeline }

part desk/events, desk/host_screen, desk/replies, desk/responders, desk/stock_checks

pub type Desk {
  show: Show,
  has_stock_service: Bool,
  classifier: Classifier,
  timeline: Timeline,
  cards: Cards,
  answers: Answers,
  announcements: Announcements,
  merges: Merges,
  screen: Screen,
  pace: Pace,
  stock: Stock,
}
  claim @pace.timing == @show.seconds and @stock.fresh_for == @show.seconds.stock_life
  claim @screen.rows.size <= @show.screen_cards

  // A card has a deadline exactly while its product is off air.
  claim every subject, card in @cards.open {
    (card.expires_at is none) == (subject.product == @timeline.on_air())
  }

  // Nothing is ever saved about stock, or for a product or topic that the show file lacks.
  claim @answers.are_all_allowed(@show)

  // Whatever is waiting to be announced has an answer to give, so it can't block the line.
  claim every subject in @announcements.line() {
    subject.about is :topic(_)
      and can_save(subject, @show)
      and @answers.get(subject, @show) is some(text)
      and not text.is_blank()
  }

  // Nobody is left waiting on a wording that has been merged.
  claim every subject, _ in @cards.open { @merges.resolve(subject) == subject }

  // A card that has closed never comes back, so it can't be served again.
  claim every method { @cards.reuses_no_id(old @cards) }

  claim every method {
    identical(@show, old @show)
      and identical(@classifier, old @classifier)
      and @has_stock_service == old @has_stock_service
  }

spec fn listed_fact(show: Show, subject: Subject) -> Str? {
  product = try show.product(try subject.product)
  fact = try product.facts.get(try subject.topic())
  if fact.is_blank() { none } else { fact }
}

pub fn Desk.new(take show: Show, has_stock_service: Bool = true) -> Desk {
  claim if succeeds {
    identical(result.show, old show)
      and result.has_stock_service == has_stock_service
      and result.cards.open.is_empty()
      and result.announcements.is_empty()
      and (every id: Text {
        every now: MonotonicTime { result.stock.fresh_count(id, now) is none }
      })
      and every position: Position { result.timeline.product_at(position) is none }
  }

  // The answers are the show file's, less any blanks, and no card has been opened or merged.
  claim if succeeds {
    (every id: CardId { result.cards.subject_of(id) is none }) and every subject: Subject {
      result.merges.resolve(subject) == subject
        and result.saved_answer(subject) == listed_fact(result.show, subject)
    }
  }

  Desk {
    classifier: Classifier.new(show),
    pace: Pace.new(show.seconds),
    stock: Stock.new(show.seconds.stock_life),
    show,
    has_stock_service,
    timeline: Timeline.new(),
    cards: Cards.new(),
    answers: Answers.new(),
    announcements: Announcements.new(),
    merges: Merges.new(),
    screen: Screen.new(),
  }
}

// The studio may present a product that the show file lacks. Its questions are left to the host.
pub fn Desk.has_product(self, id: Str) -> Bool { @show.product(id) is not none }

fn Desk.saved_answer(self, subject: Subject) -> Str? { @answers.get(subject, @show) }

// Passes the cards that have expired to support.
pub fn Desk.expire(edit self, now: MonotonicTime) -> List<Handoff> {
  // Each card either stays as it was, or closes and goes to support once.
  claim @cards.has_closed(old @cards, card => card.is_expired(now))
  claim are_handoffs_for(result, (old @cards).expired(now), :expired)
  claim identical(self, Desk { ..old self, cards: @cards })

  @cards.expire(now).map(card => Handoff.of(card, :expired))
}

// Passes every card that's still open to support.
pub fn Desk.close(edit self) -> List<Handoff> {
  claim @cards.open.is_empty() and are_handoffs_for(result, (old @cards).open.values(), :show_ended)
  claim identical(self, Desk { ..old self, cards: @cards })

  @cards.close_all().map(card => Handoff.of(card, :show_ended))
}
