// Which cards the host sees.
part of desk

spec fn Desk.is_for_host(self, card: Card, now: MonotonicTime) -> Bool {
  not card.is_expired(now) and (not @expects_answer(card.subject) or @is_overdue(card, now))
}

// Whether the rows are the host's cards, in order, and leave one out only for want of room.
spec fn Desk.shows_most_wanted(self, now: MonotonicTime) -> Bool {
  rows = @screen.rows
  on_air = @timeline.on_air()
  (every row in rows {
    any _, card in @cards.open { row.shows(card) and @is_for_host(card, now) }
  })
    and (every later, row in rows {
      every earlier in 0..later {
        rows[earlier].standing().is_ahead_of(row.standing(), :on_air_first, on_air)
      }
    })
    and every _, card in @cards.open {
      if @is_for_host(card, now) and every row in rows { row.card != card.id } {
        rows.size == @show.screen_cards and every row in rows {
          row.standing().is_ahead_of(card.standing(), :on_air_first, on_air)
        }
      }
    }
}

// Returns the host's screen, if it's time to change it.
pub fn Desk.redraw(edit self, now: MonotonicTime) -> View? {
  // `@screen.rows` is what the host sees, whether or not this call changes it.
  claim @screen.rows == if result is some(view) { view.cards } else { old @screen.rows }
  claim every row in @screen.rows {
    any _, card in @cards.open { card.id == row.card and not card.is_expired(now) }
  }

  // It's right whenever it changes, and from a second after it last did.
  claim if result is not none or now >= old @screen.next_redraw { @shows_most_wanted(now) }
  claim @screen.next_redraw == if result is none { old @screen.next_redraw } else { now + 1s }
  claim identical(self, Desk { ..old self, screen: @screen })

  if not @screen.is_due(@cards, now) { return none }
  ranked = @cards.ranked(
    :on_air_first,
    @timeline.on_air(),
    card => not card.is_expired(now) and @responder(card, now) != :worker,
  )
  View { cards: try @screen.draw(ranked.first_items(@show.screen_cards), now) }
}
