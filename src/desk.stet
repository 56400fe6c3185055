// All that the worker knows about a show in progress. It uses no ports.
import ./cards { Cards }
import ./messages { Event, Handoff }
import ./questions { Classifier }
import ./show { Show }
import ./timeline { Timeline }

pub type Desk { show: Show, classifier: Classifier, timeline: Timeline, cards: Cards }

pub type UnknownProduct { id: Text }

UnknownProduct is Shown {
  fn text(self) -> LogLine { "the show has no product {@id}" }
}

pub fn Desk.new(take show: Show) -> Desk {
  Desk { classifier: Classifier.new(show), show, timeline: Timeline.new(), cards: Cards.new() }
}

pub fn Desk.handle(edit self, event: Event) {
  match event {
    :feature(feature) => {
      if feature.product is some(id) and @show.product(id) is none { fail UnknownProduct { id } }
      @timeline.feature(feature.product, feature.position_ms)
    }
    :comment(comment) => for subject in @classifier.subjects(comment, @timeline) {
      @cards.ask(subject, comment.viewer, comment.text)
    }
  }
}

// Passes every card that's still open to support.
pub fn Desk.close(edit self) -> List<Handoff> { @cards.close_all().map(card => Handoff.of(card)) }
