fn price_of(product: Text?) -> Subject { Subject { product, about: :topic("price") } }

test "a viewer counts once on each card, with all their words" {
  var cards = Cards.new()
  cards.ask(price_of("coat"), "ann", "多少钱", none, Clock.monotonic(), none)
  cards.ask(price_of("coat"), "bo", "几块", none, Clock.monotonic(), none)
  cards.ask(price_of("coat"), "ann", "到底多少钱", none, Clock.monotonic(), none)
  cards.ask(price_of("tea"), "ann", "什么价", none, Clock.monotonic(), none)

  twice = Words { first: "多少钱", later: Set.of(["到底多少钱"]) }
  expect cards.close_all().map(card => (card.id, card.askers.into_list())) == [
    (1, [("ann", twice), ("bo", Words { first: "几块" })]),
    (2, [("ann", Words { first: "什么价" })]),
  ]
}

test "a closed card's id isn't used again" {
  var cards = Cards.new()
  cards.ask(price_of("coat"), "ann", "多少钱", none, Clock.monotonic(), none)
  _ = cards.close_all()
  cards.ask(price_of("coat"), "ann", "多少钱", none, Clock.monotonic(), none)
  expect cards.open[price_of("coat")].id == 2
}
