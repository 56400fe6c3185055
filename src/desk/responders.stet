// Who answers each card, and from what.
part of desk

// Where the worker gets an answer from.
type Source = saved(text: Str) | stock(product: Str)

// Only the show file's ids have been checked, so no other goes to the stock service.
fn Desk.source_of(self, subject: Subject) -> Source? {
  if subject.is_on_stock() and subject.product is some(id) and @has_product(id) {
    return :stock(id)
  }

  :saved(try @saved_answer(subject))
}

// Whether the subject has a saved answer, or a working stock service can give one.
spec fn Desk.expects_answer(self, subject: Subject) -> Bool {
  subject.product is some(id)
    and @has_product(id)
    and if subject.about == :topic("stock") {
      @has_stock_service and not @stock.is_failing(id)
    } else {
      @saved_answer(subject) is not none
    }
}

// Neither the service nor the other replies can put this off.
spec fn Desk.is_overdue(self, card: Card, now: MonotonicTime) -> Bool {
  card.subject.about == :topic("stock")
    and now >= card.opened_at + @show.seconds.stock_life
    and now >= @pace.rest_end(card.subject) + @show.seconds.stock_life
}

// Who is expected to answer a card, as things stand. With `either`, the host sees a card that's
// still waiting for its reply.
type Responder = worker | host | either

fn Desk.responder(self, card: Card, now: MonotonicTime) -> Responder {
  claim (result == :host) == not @expects_answer(card.subject)
  claim (result == :either) == (@expects_answer(card.subject) and @is_overdue(card, now))

  match @source_of(card.subject) {
    none => :host
    some(:saved(_)) => :worker
    some(:stock(id)) if not @has_stock_service or @stock.is_failing(id) => :host

    // Even a working service may never give a count that's fresh at the card's turn.
    some(:stock(_)) => {
      waiting_since = max(card.opened_at, @pace.rest_end(card.subject))
      if now >= waiting_since + @show.seconds.stock_life { :either } else { :worker }
    }
  }
}
