// All that the worker knows about a show in progress. It uses no ports.
import ./cards { Cards }
import ./messages { Event, Handoff, View }
import ./questions { Classifier }
import ./screen { Screen }
import ./show { Show }
import ./timeline { Timeline }

pub type Desk {
  show: Show,
  classifier: Classifier,
  timeline: Timeline,
  cards: Cards,
  screen: Screen,
}

pub type UnknownProduct { id: Text }

UnknownProduct is Shown {
  fn text(self) -> LogLine { "the show has no product {@id}" }
}

pub fn Desk.new(take show: Show) -> Desk {
  Desk {
    classifier: Classifier.new(show),
    show,
    timeline: Timeline.new(),
    cards: Cards.new(),
    screen: Screen.new(),
  }
}

pub fn Desk.handle(edit self, event: Event, now: MonotonicTime) {
  deadline = now + @show.seconds.linger
  match event {
    :feature(feature) => {
      if feature.product is some(id) and @show.product(id) is none { fail UnknownProduct { id } }
      @timeline.feature(feature.product, feature.position_ms)
      @cards.follow(feature.product, deadline)
    }
    :comment(comment) => for subject in @classifier.subjects(comment, @timeline) {
      expires_at = if subject.product == @timeline.on_air() { none } else { some(deadline) }
      @cards.ask(subject, comment.viewer, comment.text, expires_at)
    }
    :answered(answered) => @cards.close(answered.card)
  }
}

pub fn Desk.expire(edit self, now: MonotonicTime) -> List<Handoff> {
  @cards.expire(now).map(card => Handoff.of(card, :expired))
}

// Returns the host's screen, if it's time to change it.
pub fn Desk.redraw(edit self, now: MonotonicTime) -> View? {
  if not @screen.is_due(@cards, now) { return none }
  ranked = @cards.ranked(@timeline.on_air(), card => not card.is_expired(now))
  View { cards: try @screen.draw(ranked.first_items(@show.screen_cards), now) }
}

// Passes every card that's still open to support.
pub fn Desk.close(edit self) -> List<Handoff> {
  @cards.close_all().map(card => Handoff.of(card, :show_ended))
}
