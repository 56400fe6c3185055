fn price_of(product: Text?) -> Subject { Subject { product, about: :topic("price") } }

fn Cards.ask_price(edit self, product: Text, viewer: Text, words: Text) {
  opening = Opening { part: words, at: Clock.monotonic(), expires_at: none }
  @ask(price_of(product), viewer, words, opening)
}

test "a viewer counts once on each card, with all their words" {
  var cards = Cards.new()
  cards.ask_price("coat", "ann", "多少钱")
  cards.ask_price("coat", "bo", "几块")
  cards.ask_price("coat", "ann", "到底多少钱")
  cards.ask_price("tea", "ann", "什么价")

  twice = Words { first: "多少钱", later: Set.of(["到底多少钱"]) }
  expect cards.close_all().map(card => (card.id, card.askers.into_list())) == [
    (1, [("ann", twice), ("bo", Words { first: "几块" })]),
    (2, [("ann", Words { first: "什么价" })]),
  ]
}

test "a closed card's id isn't used again" {
  var cards = Cards.new()
  cards.ask_price("coat", "ann", "多少钱")
  _ = cards.close_all()
  cards.ask_price("coat", "ann", "多少钱")
  expect cards.open[price_of("coat")].id == 2
}
