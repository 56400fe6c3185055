// The JSON lines that the worker reads and writes.
import json { Json }
import ./cards { Card, CardId }
import ./questions { Comment, Subject }
import ./timeline { Position }

pub type Event = feature(Feature) | comment(Comment)
pub Event is Json { tag = :member("type") }

// The studio has moved on to this product, or to a break if there's none.
pub data Feature { product: Text?, position_ms: Position }

pub type Message = handoff(Handoff)
pub Message is Json { tag = :member("type") }

// An unanswered card, for the support staff.
pub data Handoff { card: CardId, product: Text?, topic: Text?, reason: Reason, askers: List<Asker> }
pub type Reason = expired | show_ended
pub data Asker { viewer: Text, question: Text }

pub fn Handoff.of(card: Card, reason: Reason) -> Handoff {
  // Support gets every asker, once.
  claim result.askers.map(asker => asker.viewer) == card.askers.keys()

  Handoff {
    card: card.id,
    product: card.subject.product,
    topic: card.subject.topic(),
    reason,
    askers: card.askers.keys().map(viewer => Asker { viewer, question: card.askers[viewer] }),
  }
}

pub fn Message.line(self) -> Text { "{json.encode(self)}\n" }
