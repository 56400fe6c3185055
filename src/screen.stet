// The host's small screen.
import json { Json }
import unicode
import ./cards { Card, CardId, Cards, Standing }
import ./subject { Subject }

// The host reads while talking, so the screen is redrawn at most this often, unless a card has
// closed or expired.
const redraw_gap = 1s

// A Chinese character takes two columns.
const caption_columns = 40

pub data Row { card: CardId, product: Text?, topic: Text?, caption: Text, askers: Int }
pub Row is Json { caption as "question" }

pub spec fn Row.standing(self) -> Standing {
  Standing { product: @product, askers: @askers, id: @card }
}

pub spec fn Row.shows(self, card: Card) -> Bool {
  @standing() == card.standing() and @topic == card.subject.topic()
}

fn Row.of(card: Card) -> Row {
  claim result.shows(card)

  Row {
    card: card.id,
    product: card.subject.product,
    topic: card.subject.topic(),
    caption: unicode.truncate(one_line(card.caption()), caption_columns),
    askers: card.askers.size,
  }
}

// Line breaks and other control characters take no columns, so cutting wouldn't limit them.
fn one_line(text: Str) -> Text {
  unicode
    .split_where(text, char => char.is_space() or char.is_unsafe_to_print())
    .filter(word => not word.is_empty())
    .join(" ")
}

pub type Screen {
  pub readonly rows: List<Row> = [],
  shown: List<(Subject, CardId)> = [],
  pub readonly next_redraw: MonotonicTime = MonotonicTime.distant_past(),
}
  claim @shown.size == @rows.size and every at, row in @rows { @shown[at].1 == row.card }

pub fn Screen.new() -> Screen { Screen {} }

pub fn Screen.is_due(self, cards: Cards, now: MonotonicTime) -> Bool {
  now >= @next_redraw or @shown.any(((subject, id)) => not cards.is_live(subject, id, now))
}

// Shows these cards, and returns their rows if that changes what the host sees.
pub fn Screen.draw(edit self, cards: [read Card], now: MonotonicTime) -> List<Row>? {
  claim @rows.size == cards.size and every at, card in cards { @rows[at].shows(card) }
  claim @rows == (result else old @rows)
  claim @next_redraw == if result is none { old @next_redraw } else { now + 1s }

  rows = cards.map(card => Row.of(card))
  if rows == @rows { return none }
  @rows = rows
  @shown = cards.map(card => (card.subject, card.id))
  @next_redraw = now + redraw_gap
  rows
}
