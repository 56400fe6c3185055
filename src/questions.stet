// Works out what a comment asks, and about which product.
import json { Json }
import unicode
import ./keywords { Keywords, Mentions, has_word }
import ./position { Position }
import ./show { Show, fold, stock_topic }
import ./timeline { Timeline }

// `position_ms` is where the viewer's player was when the comment was typed.
pub data Comment is Json { viewer: Viewer, position_ms: Position, text: Text }
pub type Viewer = Text where not it.is_empty(), "can't be empty"

// A question on none of the show's topics is known by its wording, so that unrelated ones don't
// share a card. One that names several products is also known by those, in their order.
pub type About = topic(Text) | wording(Text) | comparison(products: List<Text>, wording: Text)

// Questions with the same subject share a card. `product` is none if none was in the picture.
pub data Subject { product: Text?, about: About }

pub fn Subject.topic(self) -> Text? {
  claim every name: Text { (result == name) == (@about == :topic(name)) }

  if @about is :topic(name) { name } else { none }
}

// Returns the product whose stock this asks about, if it does.
pub fn Subject.stock_product(self) -> Text? {
  if @about is :topic(name) and name == stock_topic { @product } else { none }
}

pub type Classifier { keywords: Keywords, question_words: List<Text> }

pub fn Classifier.new(show: Show) -> Classifier {
  Classifier {
    keywords: Keywords.new(show),
    question_words: show.question_words.map(word => fold(word)),
  }
}

// Returns a subject for each topic of each product that the comment asks about, or none for
// chatter.
pub fn Classifier.subjects(self, comment: Comment, timeline: Timeline) -> List<Subject> {
  // Its products are those that it names, or else the one that its viewer was watching.
  spec found = @keywords.find(fold(comment.text)).mentions
  spec watched = timeline.product_at(comment.position_ms)
  claim every subject in result {
    if found.products.is_empty() {
      subject.product == watched
    } else {
      subject.product is some(id) and found.products.has(id)
    }
  }

  // Each topic that's found is asked about each of them.
  claim every name in found.topics {
    if found.products.is_empty() {
      result.has(Subject { product: watched, about: :topic(name) })
    } else {
      every id in found.products { result.has(Subject { product: id, about: :topic(name) }) }
    }
  }

  mentions = @keywords.find(fold(comment.text)).mentions
  subjects_for(mentions.products, @abouts(mentions), timeline, comment.position_ms)
}

fn Classifier.abouts(self, mentions: Mentions) -> List<About> {
  if not mentions.topics.is_empty() { return mentions.topics.map(name => About.topic(name)) }
  if not @question_words.any(word => has_word(mentions.rest, word)) { return [] }

  wording = wording_of(mentions.rest)
  if mentions.products.size > 1 { return [:comparison(mentions.products, wording)] }
  if wording.is_empty() and mentions.products.is_empty() { [] } else { [:wording(wording)] }
}

// Keeps the letters and digits, and the marks that belong to a number, as in "1-2岁" and "-5度".
fn wording_of(text: Str) -> Text {
  var wording = "", marks = "", follows_digit = false
  for char in text.chars {
    is_digit = unicode.is_digit(char)
    if not is_digit and not unicode.is_letter(char) {
      marks.push_char(char)
      continue
    }

    if is_digit and follows_digit {
      wording.add(marks)
    } else if is_digit and marks.ends_with("-") {
      wording.push('-')
    }

    wording.push_char(char)
    marks.clear()
    follows_digit = is_digit
  }

  wording
}

fn subjects_for(
  named: [Text],
  abouts: [About],
  timeline: Timeline,
  position: Position,
) -> List<Subject> {
  // A question that names no product belongs to the one that the viewer was watching.
  claim if named.is_empty() {
    result.size == abouts.size
      and every subject in result { subject.product == timeline.product_at(position) }
  }

  // One that names products is never put down to another.
  claim if not named.is_empty() {
    every subject in result { subject.product is some(id) and named.has(id) }
  }

  // No question is dropped.
  claim every about in abouts {
    if named.is_empty() {
      result.has(Subject { product: timeline.product_at(position), about })
    } else {
      every id in named { result.has(Subject { product: id, about }) }
    }
  }

  var subjects = List<Subject>()
  for about in abouts {
    if named.is_empty() {
      subjects.push(Subject { product: timeline.product_at(position), about })
    }

    for id in named { subjects.push(Subject { product: id, about }) }
  }

  subjects
}
