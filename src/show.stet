// The show file, which has the products, the topics and the keywords that viewers use for them.
import json { Json }
import time
import unicode
import ./stock

// Questions on this topic are answered by the stock service, and never from the show file.
pub const stock_topic = "stock"

pub data Show {
  products: List<Product>,
  topics: List<Topic>,
  screen_cards: ScreenSize = 3,
  seconds: Timing = Timing {},

  // A comment on none of the topics is a question only if it has one of these. With none set, the
  // usual ones count.
  question_words: List<Text>? = none,
}

pub Show is Json { null_is_none = false }

pub data Product is Json {
  id: Text,
  name: Text,
  keywords: List<Text> = [],       // what viewers call it, besides its name
  facts: Map<Text, Text> = Map(),  // the known answer for each topic that has one
}

pub data Topic is Json { name: Text, keywords: List<Text> }

pub type ScreenSize = Int where it >= 1
pub type Period = time.Seconds where it > 0s, "has to be more than 0"
pub type StockLife = time.Seconds where it > stock.delivery_time, "has to be more than 1"

pub data Timing is Json {
  linger: Period = 30s,      // how long a card stays open while its product is off air
  reply_gap: Period = 2s,    // the least time between two replies
  repeat_gap: Period = 15s,  // the same, for two on one product and one topic or wording

  // How long a stock answer is good for, from when it was asked for. It's also how long a stock
  // card waits, beyond its `repeat_gap`, before the host sees it.
  stock_life: StockLife = 10s,
}

pub type Mistake =
  | bad_id(Text)
  | repeated_product(Text)
  | repeated_topic(Text)
  | blank_keyword(owner: Text)
  | shared_keyword(Text)
  | unknown_topic(Text)
  | stock_as_fact(product: Text)

Mistake is Shown {
  fn text(self) -> LogLine {
    match self {
      :bad_id(id) => "the id {id} has to be made of ASCII letters, digits, - and _"
      :repeated_product(id) => "two products have the id {id}"
      :repeated_topic(name) => "two topics are named {name}"
      :blank_keyword(owner) => "{owner} has a blank name or keyword"
      :shared_keyword(keyword) => "the keyword {keyword} has two meanings"
      :unknown_topic(name) => "there's a fact about {name}, which isn't a topic"
      :stock_as_fact(product) => "{product} has a fact about stock, which would go out of date"
    }
  }
}

// What a keyword stands for.
pub type Meaning = product(Text) | topic(Text)

// Drops the differences of case and width, so that "１号" is "1号" and "XL" is "xl".
pub fn fold(text: Str) -> Text { unicode.name_key(unicode.nfkc(text)) }

pub fn Show.product(self, id: Str) -> read Product? {
  claim match result {
    some(found) => found.id == id and any product in @products { identical(product, found) }
    none => every product in @products { product.id != id }
  }

  @products.first_where(product => product.id == id)
}

// Returns every keyword, folded, with its meaning.
pub fn Show.vocabulary(self) -> Map<Text, Meaning> {
  var meanings = Map<Text, Meaning>()
  for product in @products {
    define(edit meanings, product.name, :product(product.id))
    for keyword in product.keywords { define(edit meanings, keyword, :product(product.id)) }
  }

  for topic in @topics {
    for keyword in topic.keywords { define(edit meanings, keyword, :topic(topic.name)) }
  }

  meanings
}

fn define(edit meanings: Map<Text, Meaning>, keyword: Str, meaning: Meaning) {
  folded = fold(keyword)
  if folded.is_empty() {
    fail Mistake.blank_keyword(match meaning {
      :product(name) | :topic(name) => name
    })
  }

  if meanings.get_or_insert(folded, meaning) != meaning { fail Mistake.shared_keyword(keyword) }
}

// An id goes in the path of a call to the stock service.
fn is_id(text: Str) -> Bool {
  not text.is_empty() and text.bytes.all(c => c.is_letter() or c.is_digit() or c is '-' | '_')
}

// Fails with the first mistake that the file's types can't rule out.
pub fn Show.check(self) {
  var topics = Set<Text>(), ids = Set<Text>()
  for topic in @topics {
    if not topics.add(topic.name) { fail Mistake.repeated_topic(topic.name) }
  }

  for product in @products {
    if not is_id(product.id) { fail Mistake.bad_id(product.id) }
    if not ids.add(product.id) { fail Mistake.repeated_product(product.id) }
    for topic, _ in product.facts {
      if topic == stock_topic { fail Mistake.stock_as_fact(product.id) }
      if not topics.has(topic) { fail Mistake.unknown_topic(topic) }
    }
  }

  if @question_words is some(words) and words.any(word => fold(word).is_empty()) {
    fail Mistake.blank_keyword("question_words")
  }

  _ = @vocabulary()
}
