import ./samples { sample_show }
import ./show { Product }

// The coat is in the picture from 1 s, and the tea from 60 s.
fn subjects_at(position: Position, text: Str) -> List<Subject> {
  var timeline = Timeline.new()
  timeline.feature("coat", 1000)
  timeline.feature("tea", 60_000)
  Classifier.new(sample_show())
    .subjects(Comment { viewer: "ann", position_ms: position, text }, timeline)
}

fn topic(product: Text?, name: Str) -> Subject { Subject { product, about: :topic(name) } }

test "a question that names no product is about the one that its viewer saw" {
  expect subjects_at(59_999, "多少钱") == [topic("coat", "price")]
  expect subjects_at(60_000, "多少钱") == [topic("tea", "price")]
  expect subjects_at(0, "多少钱") == [topic(none, "price")]
}

test "a product that's named wins over the picture" {
  expect subjects_at(60_000, "１号有ＸＬ吗") == [topic("coat", "size")]
}

test "a comment can ask several questions" {
  expect subjects_at(0, "1号2号多少钱，有货吗") == [
    topic("coat", "price"),
    topic("tea", "price"),
    topic("coat", "stock"),
    topic("tea", "stock"),
  ]
}

fn worded(product: Text, wording: Str) -> Subject { Subject { product, about: :wording(wording) } }

test "a question on no topic isn't lost behind one on a topic" {
  expect subjects_at(1000, "多少钱？会起球吗？")
    == [topic("coat", "price"), worded("coat", "会起球吗")]
}

test "a question on no topic is known by its wording, without punctuation" {
  expect subjects_at(1000, each("会起球吗", "会起球吗？？", " 会 起球吗😭"))
    == [Subject { product: "coat", about: :wording("会起球吗") }]
}

test "questions that differ only in a number don't share a card" {
  expect subjects_at(1000, "120斤能穿吗") != subjects_at(1000, "160斤能穿吗")
}

test "a range of ages isn't taken for one age" {
  expect subjects_at(1000, "1-2岁能穿吗") != subjects_at(1000, "12岁能穿吗")
}

test "a comparison that's turned around is another question" {
  expect subjects_at(1000, "1号比2号贵吗").sorted_by(subject => subject.product else "")
    != subjects_at(1000, "2号比1号贵吗").sorted_by(subject => subject.product else "")
}

// The host sees one asker's words, so a card that's shared by mistake loses the other's question.
fn expect_separate_cards(questions: [Text]) {
  var asked = Map<Subject, Text>()
  for question in questions {
    subjects = subjects_at(1000, question)
    expect not subjects.is_empty()
    for subject in subjects { expect asked.get_or_insert(subject, question) == question }
  }
}

test "every way to sign, split or join some digits is a question of its own" {
  signs: [Str] = ["", "-"]
  marks: [Str] = ["", ".", "-", "/", ":", "*", "+", " ", "、"]
  numbers = signs.flat_map(sign => marks.flat_map(a => marks.map(b => "{sign}3{a}4{b}5")))
  (before, after) = each(("", "能用吗"), ("能用吗", ""), ("请问", "度行吗"))
  expect_separate_cards(numbers.map(number => "{before}{number}{after}"))
}

test "so is every choice and order of products to compare" {
  names: [Str] = ["1号", "2号", "11号"]
  pairs = names.flat_map(a => names.filter(b => b != a).map(b => "{a}比{b}好吗"))
  expect_separate_cards(pairs)
}

test "the same number or comparison, written another way, shares its card" {
  expect subjects_at(1000, "请问，１．５米能用吗？") == subjects_at(1000, "请问1.5米能用吗")
  expect subjects_at(1000, "能用吗 1.5...") == subjects_at(1000, "能用吗1.5")
  expect subjects_at(1000, "大衣比龙井好吗？") == subjects_at(1000, "1号比2号好吗")
}

test "the show's own question words replace the usual ones, in any case or width" {
  classifier = Classifier.new(Show { ..sample_show(), question_words: ["ＨＯＷ"] })
  (text, questions) = each(("How warm", 1), ("暖和吗", 0))
  comment = Comment { viewer: "ann", position_ms: 0, text }
  expect classifier.subjects(comment, Timeline.new()).size == questions
}

test "naming the product doesn't make it another question" {
  expect subjects_at(60_000, "龙井好不好呢") == subjects_at(60_000, "好不好呢")
  expect subjects_at(60_000, "1号？") == [Subject { product: "coat", about: :wording("") }]
}

test "chatter asks nothing" {
  expect subjects_at(1000, each("", "666", "大衣真好看", "？？？")).is_empty()
}

fn is_question(show: Show, text: Text) -> Bool {
  comment = Comment { viewer: "ann", position_ms: 0, text }
  not Classifier.new(show).subjects(comment, Timeline.new()).is_empty()
}

fn show_selling(name: Text) -> Show {
  Show { products: [Product { id: "coat", name }], topics: [] }
}

test "the 呢 in a woollen coat's name doesn't make a question" {
  expect not is_question(show_selling("毛呢大衣"), "已拍毛呢大衣")
}

test "a question word counts beside a product's name, and never inside it" {
  for word in sample_show().question_words {
    for name in ["{word}吒", "毛{word}大衣", "你好{word}"] {
      expect not is_question(show_selling(name), "已拍{name}啦")
      expect is_question(show_selling(name), "{name}保暖{word}")
      expect is_question(show_selling(name), "{word}{name}")
    }
  }
}

test "a question word counts as a whole word, and never as part of one" {
  show = Show { ..show_selling("大衣"), question_words: ["how"] }
  for before in ["", "s", "s ", "好", "s大衣", "show "] {
    for after in ["", "l", " l", "好", "大衣l"] {
      expect is_question(show, "{before}how{after}") == (before != "s" and after != "l")
    }
  }
}

test "any text can be classified" (text: Text) {
  expect subjects_at(1000, text).all(subject => subject.product is not none)
}
