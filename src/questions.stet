// Works out what a comment asks, and about which product.
import json { Json }
import unicode
import ./chars { is_mark, last_char }
import ./keywords { Keywords, Passage, word_starts }
import ./parts { as_typed, parts_of, tail_of }
import ./position { Position }
import ./show { Show, fold }
import ./subject { About, Subject }
import ./timeline { Timeline }
import ./wording { about_of, spells }

// `position_ms` is where the viewer's player was when the comment was typed.
pub data Comment is Json { viewer: Viewer, position_ms: Position, text: Text }
pub type Viewer = Text where not it.is_empty(), "can't be empty"

// One of a comment's questions, with the part of the comment that asks it, as that was typed. A
// topic is asked by the whole comment.
pub data Question { subject: Subject, part: Str }

spec fn asks(questions: [Question], subject: Subject) -> Bool {
  any question in questions { question.subject == subject }
}

const usual_question_words: List<Text> = [
  "?", "吗", "呢", "什么", "怎么", "啥", "哪", "多少", "多久", "几天", "有没有", "能不能", "是不是",
  "会不会", "请问",
]

// These are usual too, but only at the end, since "不错" and "这么好看" ask nothing.
const usual_final_words: List<Text> = ["不", "么"]

pub type Classifier { keywords: Keywords, question_words: List<Text>, final_words: List<Text> }

pub fn Classifier.new(show: Show) -> Classifier {
  Classifier {
    keywords: Keywords.new(show),
    question_words: (show.question_words else usual_question_words).map(word => fold(word)),
    final_words: if show.question_words is none { usual_final_words } else { [] },
  }
}

// Returns a question for each topic of each product that the comment asks about, and then its
// questions on no topic. Chatter has none.
pub fn Classifier.questions(self, comment: Comment, timeline: Timeline) -> List<Question> {
  from comment

  // Its products are those that it names, or else the one that its viewer was watching.
  spec found = @keywords.find(fold(comment.text)).mentions
  spec watched = timeline.product_at(comment.position_ms)
  claim every question in result {
    if found.products.is_empty() {
      question.subject.product == watched
    } else {
      question.subject.product is some(id) and found.products.has(id)
    }
  }

  // Each topic that's found is asked about each of them.
  claim every name in found.topics {
    if found.products.is_empty() {
      asks(result, Subject { product: watched, about: :topic(name) })
    } else {
      every id in found.products { asks(result, Subject { product: id, about: :topic(name) }) }
    }
  }

  // Each passage on no topic gets a subject, and any such subject has all of a passage's letters
  // and numbers. So questions share a card only if those match.
  spec asking = @passages_on_no_topic(@keywords.find(fold(comment.text)))
  claim every passage in asking {
    any question in result { spells(question.subject.about, passage.mentions) }
  }

  claim every question in result {
    question.subject.about is :topic(_)
      or any passage in asking { spells(question.subject.about, passage.mentions) }
  }

  folded = fold(comment.text)
  whole = @keywords.find(folded)
  named = whole.mentions.products
  topics = whole.mentions.topics.map(name => About.topic(name))
  on_topics = subjects_for(named, topics, timeline, comment.position_ms)
  spec topic_subjects = on_topics
  var all = asked_by(comment.text, on_topics)
  passages = @passages_on_no_topic(whole)
  typed = as_typed(passages, comment.text, folded)
  for at, passage in passages {
    invariant every done in asking[..at] {
      any question in all { spells(question.subject.about, done.mentions) }
    }

    invariant every subject in topic_subjects { asks(all, subject) }
    invariant every question in all {
      if named.is_empty() {
        question.subject.product == watched
      } else {
        question.subject.product is some(id) and named.has(id)
      }
    }

    invariant every question in all {
      question.subject.about is :topic(_)
        or any done in asking { spells(question.subject.about, done.mentions) }
    }

    own = passage.mentions.products
    products = if own.is_empty() { named } else { own }
    subjects = subjects_for(products, [about_of(passage)], timeline, comment.position_ms)
    prove not subjects.is_empty() and spells(subjects[0].about, passage.mentions)
    all.append(asked_by(typed[at], subjects))
  }

  all
}

// Returns the passages that ask something on no topic. A comment with a topic is read in parts, and
// any other is read whole.
fn Classifier.passages_on_no_topic(self, whole: Passage) -> List<Passage> {
  claim every passage in result {
    every id in passage.mentions.products { whole.mentions.products.has(id) }
  }

  if whole.mentions.topics.is_empty() {
    return if @asks_anything(whole) { [whole] } else { [] }
  }

  parts = parts_of(whole)
  var asking = parts.filter(part => part.mentions.topics.is_empty() and @asks_by_itself(part))

  // Cutting can separate a question from its question word, as in "多少钱？起球！？".
  tail = tail_of(parts)
  if tail.any(part => @has_own_words(part)) and not tail.any(part => @asks_by_itself(part)) {
    joined = whole.between(whole.text.size - tail.sum(part => part.text.size), whole.text.size)
    if @asks_by_itself(joined) { asking.push(joined) }
  }

  asking
}

fn Classifier.asks_anything(self, whole: Passage) -> Bool {
  not @question_words_in(whole).is_empty()
    and not (whole.mentions.products.is_empty() and whole.mentions.rest.chars.all(is_mark))
}

// A part has to say something of its own, or the "请问" in "请问，多少钱" would get a card.
fn Classifier.asks_by_itself(self, part: Passage) -> Bool {
  not @question_words_in(part).is_empty() and @has_own_words(part)
}

// Whether it has a letter or a number outside question words and keywords.
fn Classifier.has_own_words(self, part: Passage) -> Bool {
  var is_in_word = List.filled(part.mentions.rest.size, false)
  for (start, end) in @question_words_in(part) {
    for at in start..end { is_in_word[at] = true }
  }

  unicode.char_indices(part.mentions.rest)
    .any(((at, char)) => not is_in_word[at] and not is_mark(char))
}

// Returns where each one starts and ends in `mentions.rest`. They may overlap.
fn Classifier.question_words_in(self, passage: Passage) -> List<(Int, Int)> {
  var found = List<(Int, Int)>()
  for word in @question_words {
    for start in word_starts(passage.mentions.rest, word) { found.push((start, start + word.size)) }
  }

  if @final_words.first_where(word => ends_with_word(passage, word)) is some(word) {
    end = without_last_marks(passage.mentions.rest).size
    found.push((end - word.size, end))
  }

  found
}

// Whether it follows a letter, and ends the passage, marks aside. The letter may be a keyword's, as
// in "这是龙井么", but the word may not.
fn ends_with_word(passage: Passage, word: Str) -> Bool {
  stem = without_last_marks(passage.text).strip_suffix(word) else return false
  last_char(stem) is some(char)
    and unicode.is_letter(char)
    and passage.keyword_at(stem.size) is none
}

fn without_last_marks(text: Str) -> Str { unicode.split_suffix_where(text, is_mark).0 }

fn subjects_for(
  named: [Text],
  abouts: [About],
  timeline: Timeline,
  position: Position,
) -> List<Subject> {
  // A question that names no product belongs to the one that the viewer was watching.
  claim if named.is_empty() {
    result.size == abouts.size
      and every subject in result { subject.product == timeline.product_at(position) }
  }

  // One that names products is never put down to another.
  claim if not named.is_empty() {
    every subject in result { subject.product is some(id) and named.has(id) }
  }

  // No question is made up, or dropped.
  claim every subject in result { abouts.has(subject.about) }
  claim every about in abouts {
    if named.is_empty() {
      result.has(Subject { product: timeline.product_at(position), about })
    } else {
      every id in named { result.has(Subject { product: id, about }) }
    }
  }

  var subjects = List<Subject>()
  for about in abouts {
    if named.is_empty() {
      subjects.push(Subject { product: timeline.product_at(position), about })
    }

    for id in named { subjects.push(Subject { product: id, about }) }
  }

  subjects
}

fn asked_by(part: Str, take subjects: List<Subject>) -> List<Question> {
  claim every subject in old subjects { asks(result, subject) }
  claim every question in result { (old subjects).has(question.subject) }

  // `map` would copy each subject.
  var questions = List<Question>()
  for subject in take subjects { questions.push(Question { subject, part }) }
  questions
}
