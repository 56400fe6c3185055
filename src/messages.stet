// The JSON lines that the worker reads and writes.
import json { Json }
import ./cards { Card, CardId }
import ./position { Position }
import ./questions { Comment }
import ./screen { Row }
import ./subject { Subject }

pub type Event =
  | feature(Feature)
  | comment(Comment)
  | answered(Answered)
  | fact(Fact)
  | merge(Merge)

pub Event is Json { tag = :member("type") }

// The studio has moved on to this product, or to a break if there's none.
pub data Feature { product: Text?, position_ms: Position }

// The host has answered this card on air. A `text` is saved as a fact's is, for the card's
// subject.
pub data Answered { card: CardId, text: Text? = none }

// The answer on this product and topic from now on. A blank text withdraws it. With `announce`,
// the chat gets it even if nobody has asked.
pub data Fact { product: Text, topic: Text, text: Text, announce: Bool? = none }

pub fn Fact.subject(self) -> Subject { Subject { product: @product, about: :topic(@topic) } }

// `card` asks the same as `into`, in other words.
pub data Merge { card: CardId, into: CardId }

pub type Message = reply(Reply) | screen(View) | handoff(Handoff)
pub Message is Json { tag = :member("type") }

// One message for the show's chat, which answers everyone on a card.
pub data Reply {
  card: CardId?,  // none for an announcement that nobody is waiting for
  product: Text,
  topic: Text?,
  askers: Int,
  text: Text,
  expires_at: Moment? = none,  // for a stock answer, the time after which it mustn't be posted
}

// All that the host's screen should now show.
pub data View { cards: List<Row> }

// An unanswered card, for the support staff.
pub data Handoff { card: CardId, product: Text?, topic: Text?, reason: Reason, askers: List<Asker> }
pub type Reason = expired | show_ended

// `later` has their other comments on a topic's card.
pub data Asker { viewer: Text, question: Text, later: List<Text> = [] }
Asker is Json { omits_defaults = true }

// Support gets every asker, once, with their own words.
spec fn Handoff.is_for(self, card: Card, reason: Reason) -> Bool {
  @card == card.id
    and @product == card.subject.product
    and @topic == card.subject.topic()
    and @reason == reason
    and @askers.map(asker => asker.viewer) == card.askers.keys()
    and every asker in @askers {
      card.askers.get(asker.viewer) is some(words)
        and asker.question == words.first
        and asker.later == words.later.keys()
    }
}

// Whether there's one handoff for each of these cards, and no other.
pub spec fn are_handoffs_for(handoffs: [Handoff], cards: [Card], reason: Reason) -> Bool {
  handoffs.size == cards.size and every at, card in cards { handoffs[at].is_for(card, reason) }
}

pub fn Handoff.of(card: Card, reason: Reason) -> Handoff {
  claim result.is_for(card, reason)

  Handoff {
    card: card.id,
    product: card.subject.product,
    topic: card.subject.topic(),
    reason,
    askers: card.askers.keys().map(viewer => {
      words = card.askers[viewer]
      Asker { viewer, question: words.first, later: words.later.keys() }
    }),
  }
}

pub fn Message.line(self) -> Text { "{json.encode(self)}\n" }
