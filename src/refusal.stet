// Why an event that's well formed can't be carried out.
import ./cards { CardId }

pub type Refusal =
  | unknown_card(CardId)
  | no_product
  | unknown_product(Text)
  | unknown_topic(Text)
  | on_stock
  | opened_on_topic(CardId)
  | different_products

pub Refusal is Shown {
  fn text(self) -> LogLine {
    match self {
      :unknown_card(id) => "there has been no card {id}"
      :no_product => "an answer can't be saved for a question with no product"
      :unknown_product(id) => "the show has no product {id}"
      :unknown_topic(name) => "the show has no topic {name}"
      :on_stock => "an answer about stock can't be saved, since it would go out of date"
      :opened_on_topic(id) => "card {id} is on a topic, so it can't be merged into another"
      :different_products => "cards on different products can't be merged"
    }
  }
}
