// What a card is about. Answers, gaps and merges all go by it.
import ./show { stock_topic }

// A question on none of the show's topics is known by its wording, so that unrelated ones don't
// share a card. One that names several products is also known by those, in their order.
pub type About = topic(Text) | wording(Text) | comparison(products: List<Text>, wording: Text)

// Questions with the same subject share a card. `product` is none if none was in the picture.
pub data Subject { product: Text?, about: About }

pub fn Subject.topic(self) -> Text? {
  claim every name: Text { (result == name) == (@about == :topic(name)) }

  if @about is :topic(name) { name } else { none }
}

pub fn Subject.is_on_stock(self) -> Bool { @about is :topic(name) and name == stock_topic }
