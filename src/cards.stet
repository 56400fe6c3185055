// The open question cards, and who asked each one.
import ./subject { Subject }

pub type CardId = Int where it >= 1

// A viewer's comments on a card. Only a topic's card keeps `later` ones, since any other card's
// comments all ask the same question.
pub data Words { first: Text, later: Set<Text> = Set() }

pub type Card {
  pub readonly id: CardId,
  pub readonly subject: Subject,
  pub readonly opened_at: MonotonicTime,

  // Each viewer's words on the subject, in the order that they first asked.
  pub readonly askers: Map<Text, Words>,

  // The caption, if it isn't the first asker's whole comment, which is in `askers` already.
  excerpt: Text?,

  // This is none while the card's product is on air.
  pub readonly expires_at: MonotonicTime?,
}

pub fn Card.is_expired(self, now: MonotonicTime) -> Bool {
  // Other claims rely on this function, so it has its own.
  claim result == (@expires_at is some(deadline) and deadline <= now)

  @expires_at is some(deadline) and now >= deadline
}

// The words that the host is shown.
pub fn Card.caption(self) -> Str { @excerpt else @askers.value_at(0).first }

spec fn Card.has_times(self, opened_at: MonotonicTime, expires_at: MonotonicTime?) -> Bool {
  @opened_at == opened_at and @expires_at == expires_at
}

// What decides a card's place in the queue.
pub spec data Standing { product: Text?, askers: Int, id: Int }

pub spec fn Card.standing(self) -> Standing {
  Standing { product: @subject.product, askers: @askers.size, id: @id }
}

// Each breaks its ties by the other, and then puts the oldest card first.
pub type Order = on_air_first | most_askers_first

pub spec fn Standing.is_ahead_of(self, other: Standing, order: Order, on_air: Text?) -> Bool {
  if order == :most_askers_first and @askers != other.askers { return @askers > other.askers }
  if (@product == on_air) != (other.product == on_air) { return @product == on_air }
  if @askers != other.askers { @askers > other.askers } else { @id < other.id }
}

// Lower ranks come first.
fn Card.rank(self, order: Order, on_air: Text?) -> (Bool, Int, Bool, Int) {
  is_off_air = @subject.product != on_air
  (order == :on_air_first and is_off_air, -@askers.size, is_off_air, @id)
}

pub type Cards {
  pub readonly open: Map<Subject, Card> = Map(),

  // What each card was opened on, from card 1 onward. The host may still name one that has closed.
  opened_on: List<Subject> = [],
}
  claim every subject, card in @open {
    card.subject == subject and @opened_on.get(card.id - 1) == subject
  }

  // The screen shows the first asker's words, and would panic on a card with none.
  claim every _, card in @open { not card.askers.is_empty() }

  // An answer closes just one card.
  claim every subject, card in @open {
    every other, other_card in @open { subject == other or card.id != other_card.id }
  }

// Whether each card either was open `before`, or has a number that was still to be given then. The
// numbers that had been given keep their subjects.
pub spec fn Cards.reuses_no_id(self, before: Cards) -> Bool {
  @opened_on.size >= before.opened_on.size
    and (every at, subject in before.opened_on { @opened_on[at] == subject })
    and every subject, card in @open {
      card.id > before.opened_on.size or before.open.get(subject)?.id == card.id
    }
}

pub fn Cards.new() -> Cards { Cards {} }

// Returns none if the number hasn't been given yet.
pub fn Cards.subject_of(self, id: CardId) -> Subject? {
  claim every subject, card in @open { card.id != id or result == subject }

  try @opened_on.get(id - 1)
}

pub spec fn Cards.has_asker(self, subject: Subject, viewer: Text) -> Bool {
  @open.get(subject) is some(card) and card.askers.has(viewer)
}

// The number that the host sees on the subject's card.
pub spec fn Cards.count(self, subject: Subject) -> Int {
  if @open.get(subject) is some(card) { card.askers.size } else { 0 }
}

// Whether this card is still open, and hasn't expired.
pub fn Cards.is_live(self, subject: Subject, id: CardId, now: MonotonicTime) -> Bool {
  @open.get(subject) is some(card) and card.id == id and not card.is_expired(now)
}

pub spec fn Cards.words_of(self, subject: Subject, viewer: Text) -> [Text] {
  if @open.get(subject) is some(card) and card.askers.get(viewer) is some(words) {
    [words.first] + words.later.keys()
  } else {
    []
  }
}

// Whether these are the cards from `before`, once the viewer has asked about each of `asked`.
pub spec fn Cards.has_gained(
  self,
  before: Cards,
  asked: [Subject],
  viewer: Text,
  words: Text,
) -> Bool {
  every subject: Subject {
    joins = asked.has(subject) and not before.has_asker(subject, viewer)
    @count(subject) == before.count(subject) + if joins { 1 } else { 0 }
      and every anyone: Text {
        said = before.words_of(subject, anyone)
        is_kept = asked.has(subject)
          and anyone == viewer
          and (joins or (subject.about is :topic(_) and not said.has(words)))
        @words_of(subject, anyone) == if is_kept { said + [words] } else { said }
      }
      and if before.open.get(subject) is some(card) {
        @open.get(subject) is some(kept)
          and kept.id == card.id
          and kept.has_times(card.opened_at, card.expires_at)
      }
  }
}

// What a card begins with. `part` is the part of its first asker's comment that asked it.
pub data Opening { part: Str, at: MonotonicTime, expires_at: MonotonicTime? }

// `opening` is only for a new card, so asking again never restarts a card's wait or keeps it open
// longer.
pub fn Cards.ask(edit self, subject: Subject, viewer: Text, words: Text, opening: Opening) {
  // The viewer counts once, however often they repeat themselves, and nobody else joins or leaves
  // any card. Everyone keeps their words, and an open card keeps its number and its times.
  claim @has_gained(old self, [subject], viewer, words)
  claim @viewers(subject)
    == if (old self).has_asker(subject, viewer) {
      (old self).viewers(subject)
    } else {
      (old self).viewers(subject) + [viewer]
    }

  claim (old @open).has(subject) or @open[subject].has_times(opening.at, opening.expires_at)
  claim every other: Subject {
    other == subject or identical(@open.get(other), (old @open).get(other))
  }

  if not @open.has(subject) {
    is_shown_whole = subject.about is :topic(_) or opening.part == words
    @opened_on.push(subject)
    @open[subject] = Card {
      id: @opened_on.size,
      subject,
      opened_at: opening.at,
      askers: Map(),
      excerpt: if is_shown_whole { none } else { opening.part },
      expires_at: opening.expires_at,
    }
  }

  edit said = @open[subject].askers.get_or_insert_by(viewer, () => Words { first: words })
  if subject.about is :topic(_) and words != said.first { said.later.add(words) }
}

// Whether these are the cards from `before`, once `from` has closed and these askers have moved.
spec fn Cards.has_moved(self, before: Cards, from: Subject, into: Subject, moved: [Text]) -> Bool {
  not @open.has(from)
    and (every viewer: Text {
      @has_asker(into, viewer) == (before.has_asker(into, viewer) or moved.has(viewer))
    })
    and (every viewer: Text {
      said = before.words_of(into, viewer)
      if moved.has(viewer) and before.open.get(from)?.askers.get(viewer) is some(words) {
        is_kept = said.is_empty() or (into.about is :topic(_) and not said.has(words.first))
        @words_of(into, viewer) == if is_kept { said + [words.first] } else { said }
      } else {
        @words_of(into, viewer) == said
      }
    })
    and (if before.open.get(into) is some(card) {
      @open.get(into) is some(kept)
        and kept.id == card.id
        and kept.has_times(card.opened_at, card.expires_at)
    })
    and every other: Subject {
      other == from or other == into or identical(@open.get(other), before.open.get(other))
    }
}

// Whether every asker has moved. Those who weren't on `into` yet follow the ones who were, in
// order.
pub spec fn Cards.has_merged(self, before: Cards, from: Subject, into: Subject) -> Bool {
  before.open.has(from)
    and @has_moved(before, from, into, before.viewers(from))
    and @viewers(into) == before.viewers_with(into, before.viewers(from))
}

spec fn Cards.viewers(self, subject: Subject) -> [Text] {
  if @open.get(subject) is some(card) { card.askers.keys() } else { [] }
}

spec fn Cards.viewers_with(self, subject: Subject, others: [Text]) -> [Text] {
  @viewers(subject) + others.filter(viewer => not @has_asker(subject, viewer))
}

// Closes the card on `from`, and has each of its askers ask `into` in the same words. If that
// opens a card, it has the same first asker, and so the same part.
pub fn Cards.merge(
  edit self,
  from: Subject,
  into: Subject,
  now: MonotonicTime,
  expires_at: MonotonicTime?,
) {
  proved require @open.has(from) and from != into
  claim @has_merged(old self, from, into) and @reuses_no_id(old self)
  claim @open.has(into) and ((old @open).has(into) or @open[into].has_times(now, expires_at))

  card = @open[from]
  @close(card.id)
  opening = Opening { part: card.caption(), at: now, expires_at }
  viewers = card.askers.keys()
  for at, viewer in viewers {
    invariant @has_moved(old self, from, into, viewers[..at]) and @reuses_no_id(old self)
    invariant @viewers(into) == (old self).viewers_with(into, viewers[..at])
    invariant if @open.get(into) is some(open) {
      (old @open).has(into) or open.has_times(now, expires_at)
    }

    @ask(into, viewer, card.askers[viewer].first, opening)
  }
}

// Whether these are the cards from `before`, with the deadlines that `follow` should give them.
pub spec fn Cards.has_followed(
  self,
  before: Cards,
  on_air: Text?,
  deadline: MonotonicTime,
) -> Bool {
  @open.keys() == before.open.keys() and every subject, card in before.open {
    @open.get(subject) is some(kept)
      and kept.id == card.id
      and kept.opened_at == card.opened_at
      and identical(kept.askers, card.askers)
      and if subject.product == on_air {
        kept.expires_at is none
      } else {
        kept.expires_at == (card.expires_at else deadline)
      }
  }
}

// Keeps the cards of the product that's now on air, and has the others expire by the deadline.
pub fn Cards.follow(edit self, on_air: Text?, deadline: MonotonicTime) {
  claim @has_followed(old self, on_air, deadline)

  for subject, edit card in @open {
    card.expires_at = if subject.product == on_air { none } else { card.expires_at else deadline }
  }
}

// Whether these are the cards from `before`, less the closed ones, and with nothing else changed.
pub spec fn Cards.has_closed(self, before: Cards, is_closed: fn(Card) -> Bool) -> Bool {
  every subject: Subject {
    if before.open.get(subject) is some(card) and not is_closed(card) {
      @open.get(subject) is some(kept) and identical(kept, card)
    } else {
      not @open.has(subject)
    }
  }
}

pub spec fn Cards.expired(self, now: MonotonicTime) -> [Card] {
  @open.entry_list().filter(entry => entry.value.is_expired(now)).map(entry => entry.value)
}

// Removes the cards that have expired, and returns them.
pub fn Cards.expire(edit self, now: MonotonicTime) -> List<Card> {
  // Each card is either kept as it was or returned, and its deadline alone decides which.
  claim @has_closed(old self, card => card.is_expired(now))
  claim identical(result, (old self).expired(now))

  expired = @open.filter((_, card) => card.is_expired(now)).values()
  if not expired.is_empty() { @open.retain((_, card) => not card.is_expired(now)) }
  expired
}

// Returns the cards that are wanted, the most pressing first.
pub fn Cards.ranked(
  self,
  order: Order,
  on_air: Text?,
  is_wanted: fn(Card) -> Bool,
) -> List<read Card> {
  claim every card in result {
    is_wanted(card) and @open.get(card.subject) is some(open) and identical(open, card)
  }

  claim every _, card in @open {
    if is_wanted(card) {
      any each in result { identical(each, card) }
    }
  }

  claim every later, card in result {
    every earlier in 0..later {
      result[earlier].standing().is_ahead_of(card.standing(), order, on_air)
    }
  }

  var wanted = List<read Card>()
  for _, card in @open {
    invariant every each in wanted { not _rest.has(each.subject) }
    invariant every later, each in wanted {
      every earlier in 0..later { wanted[earlier].id != each.id }
    }

    if is_wanted(card) { wanted.push(card) }
  }

  wanted.sort_by(card => card.rank(order, on_air))
  wanted
}

// Removes a card that has been answered, unless it has already closed.
pub fn Cards.close(edit self, id: CardId) {
  claim @has_closed(old self, card => card.id == id)

  @open.retain((_, card) => card.id != id)
}

pub fn Cards.close_all(edit self) -> List<Card> {
  claim @open.is_empty() and identical(result, (old @open).values())

  closed = @open.values()
  @open.clear()
  closed
}
