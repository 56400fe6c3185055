import json
import ./samples { sample_show }

fn with_product(take product: Product) -> Show {
  var show = sample_show()
  show.products.push(product)
  show
}

fn hat() -> Product { Product { id: "hat", name: "帽子" } }

expect sample_show().check() succeeds
expect with_product(hat()).check() succeeds
expect fold(" ＸL １号？") == "xl 1号?"

test "a product may list its own name as a keyword" {
  expect with_product(Product { ..hat(), keywords: ["帽子"] }).check() succeeds
}

test "ids and topics are unique, and an id is safe in a path" {
  expect with_product(Product { ..hat(), id: "coat" }).check() fails :repeated_product("coat")
  expect with_product(Product { ..hat(), id: each("", "..", "a/b") }).check() fails :bad_id(_)

  var show = sample_show()
  show.topics.push(Topic { name: "size", keywords: [] })
  expect show.check() fails :repeated_topic("size")
}

test "a keyword has exactly one meaning" {
  expect with_product(Product { ..hat(), keywords: [" "] }).check() fails :blank_keyword("hat")
  expect with_product(Product { ..hat(), keywords: [each("１号", "xl")] })
    .check() fails :shared_keyword(_)
}

test "a fact is about a listed topic, and never about stock" {
  expect with_product(Product { ..hat(), facts: Map.of_pairs([("color", "红")]) })
    .check() fails :unknown_topic("color")
  expect with_product(Product { ..hat(), facts: Map.of_pairs([("stock", "有")]) })
    .check() fails :stock_as_fact("hat")
}

test "a blank fact is no mistake, and doesn't excuse one" {
  expect with_product(Product { ..hat(), facts: Map.of_pairs([("price", "")]) }).check() succeeds
  expect with_product(Product { ..hat(), facts: Map.of_pairs([("color", "")]) })
    .check() fails :unknown_topic("color")
  expect with_product(Product { ..hat(), facts: Map.of_pairs([("stock", "")]) })
    .check() fails :stock_as_fact("hat")
}

test "question words can be left out, but can't be null" {
  expect sample_show().question_words is none
  expect json.decode_strict<Show>(`{"products": [], "topics": [], "question_words": null}`) fails _
}

test "a blank question word, which every comment has, is refused" {
  expect Show { ..sample_show(), question_words: [""] }.check() fails :blank_keyword(_)
}
