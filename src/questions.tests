import ./samples { sample_show }
import ./show { Product }

// The coat is in the picture from 1 s, and the tea from 60 s.
fn Classifier.subjects(self, text: Str, position: Position = 0) -> List<Subject> {
  var timeline = Timeline.new()
  timeline.feature("coat", 1000)
  timeline.feature("tea", 60_000)
  comment = Comment { viewer: "ann", position_ms: position, text }
  @questions(comment, timeline).map(question => question.subject)
}

fn subjects_at(position: Position, text: Str) -> List<Subject> {
  Classifier.new(sample_show()).subjects(text, position)
}

fn topic(product: Text?, name: Str) -> Subject { Subject { product, about: :topic(name) } }

fn worded(product: Text, wording: Str) -> Subject { Subject { product, about: :wording(wording) } }

test "a question that names no product is about the one that its viewer saw" {
  expect subjects_at(59_999, "多少钱") == [topic("coat", "price")]
  expect subjects_at(60_000, "多少钱") == [topic("tea", "price")]
  expect subjects_at(0, "多少钱") == [topic(none, "price")]
}

test "a product that's named wins over the picture" {
  expect subjects_at(60_000, "１号有ＸＬ吗") == [topic("coat", "size")]
}

test "a comment can ask several questions" {
  expect subjects_at(0, "1号2号多少钱，有货吗") == [
    topic("coat", "price"),
    topic("tea", "price"),
    topic("coat", "stock"),
    topic("tea", "stock"),
  ]
}

test "a question on no topic isn't lost behind one on a topic" {
  expect subjects_at(1000, "多少钱？会起球吗？")
    == [topic("coat", "price"), worded("coat", "会起球吗")]
}

test "a question on no topic is known by its wording, without punctuation" {
  expect subjects_at(1000, each("会起球吗", "会起球吗？？", " 会 起球吗😭"))
    == [Subject { product: "coat", about: :wording("会起球吗") }]
}

test "questions that differ only in a number don't share a card" {
  expect subjects_at(1000, "120斤能穿吗") != subjects_at(1000, "160斤能穿吗")
}

test "a Chinese zero is a number" { expect_separate_cards(["一〇〇斤能穿吗", "一〇斤能穿吗"]) }

test "a range of ages isn't taken for one age" {
  expect subjects_at(1000, "1-2岁能穿吗") != subjects_at(1000, "12岁能穿吗")
}

test "a comparison that's turned around is another question" {
  expect subjects_at(1000, "1号比2号贵吗").sorted_by(subject => subject.product else "")
    != subjects_at(1000, "2号比1号贵吗").sorted_by(subject => subject.product else "")
}

// The host sees one asker's words, so a card that's shared by mistake loses the other's question.
fn expect_separate_cards(questions: [Text]) {
  var asked = Map<Subject, Text>()
  for question in questions {
    subjects = subjects_at(1000, question)
    expect not subjects.is_empty()
    for subject in subjects { expect asked.get_or_insert(subject, question) == question }
  }
}

test "every way to sign, split or join some digits is a question of its own" {
  signs: [Str] = ["", "-"]
  marks: [Str] = ["", ".", "-", "/", ":", "*", "+", " ", "、"]
  numbers = signs.flat_map(sign => marks.flat_map(a => marks.map(b => "{sign}3{a}4{b}5")))
  (before, after) = each(("", "能用吗"), ("能用吗", ""), ("请问", "度行吗"))
  expect_separate_cards(numbers.map(number => "{before}{number}{after}"))
}

test "so is every choice and order of products to compare" {
  names: [Str] = ["1号", "2号", "11号"]
  pairs = names.flat_map(a => names.filter(b => b != a).map(b => "{a}比{b}好吗"))
  expect_separate_cards(pairs)
}

// The last three are the wide and small forms.
const minus_signs: List<Text> = ["-", "−", "–", "—", "➖", "－", "﹣", "﹘"]

table Filler | text: Str {
  space      | " "
  wide       | "\u{3000}"
  emoji      | "🥶"
  style      | "\u{fe0f}"
  paren      | "（"
  dot        | "."
  dash       | "—"
}

test "a number with any minus sign is one question, and the plain number is another" (
  fillers: List<Filler>,
) {
  between = fillers.map(filler => filler.text).join("")
  opening = each("", "请问", "大衣", "多少钱？", "160斤", "三")
  classifier = Classifier.new(sample_show())
  for number in "5５٥〇零一二两三四五六七八九十百千万壹伍拾兩".chars {
    abouts = (minus_signs + [""]).map(sign => {
      gap = if sign == "" { "" } else { between }
      text = "{opening}{sign}{gap}{number}度能穿吗"
      (classifier.subjects(text).last() else panic("it's a question")).about
    })

    expect abouts[..minus_signs.size].all(about => about == abouts[0])
    expect abouts.last() != abouts[0]
  }
}

test "a dash is no minus sign if a word, a product's name or nothing follows it" {
  sign = each(minus_signs)
  for text in [
    "_请问5度能穿吗",
    "5度_能穿吗",
    "5度能穿吗_",
    "_大衣5度能穿吗",
    "大衣好_1号 十度能穿吗",
  ] {
    expect subjects_at(1000, text.replace("_", sign)) == subjects_at(1000, text.replace("_", ""))
  }
}

test "between two digits, each dash and space counts as itself" {
  marks: [Str] = ["", "-", "−", "–", "—", "➖", "--", " -", "- "]
  expect_separate_cards(marks.map(mark => "3{mark}5岁能穿吗"))
}

test "questions that differ only near their ends don't share a card" {
  expect_separate_cards(["这件衣服放进洗衣机里会掉色吗", "这件衣服放进洗衣机里会缩水吗"])
}

test "one character, anywhere in a question of any length, makes it another question" {
  (opening, padding) = (each("", "多少钱？", "1号比2号"), each("长", "w", "7"))
  middles: [Str] = ["", "甲", "乙", "a", "b", "é", "1", "2", "12", "1-2", "1.2"]
  for (before, after) in [(0, 0), (1, 40), (40, 1), (300, 300), (20_000, 0), (0, 20_000)] {
    abouts = middles.map(middle => {
      text = "{opening}这{padding.repeat(before)}是{middle}的{padding.repeat(after)}吗"
      (subjects_at(1000, text).last() else panic("it's a question")).about
    })

    expect Set.of(abouts).size == middles.size
  }
}

test "the same number or comparison, written another way, shares its card" {
  expect subjects_at(1000, "请问，１．５米能用吗？") == subjects_at(1000, "请问1.5米能用吗")
  expect subjects_at(1000, "能用吗 1.5...") == subjects_at(1000, "能用吗1.5")
  expect subjects_at(1000, "大衣比龙井好吗？") == subjects_at(1000, "1号比2号好吗")
}

test "the show's own question words replace the usual ones, in any case or width" {
  classifier = Classifier.new(Show { ..sample_show(), question_words: ["ＨＯＷ"] })
  (text, questions) = each(("How warm", 1), ("暖和吗", 0))
  expect classifier.subjects(text).size == questions
}

test "naming the product doesn't make it another question" {
  expect subjects_at(60_000, "龙井好不好呢") == subjects_at(60_000, "好不好呢")
  expect subjects_at(60_000, "1号？") == [Subject { product: "coat", about: :wording("") }]
}

test "a question can end in 不 or 么, or ask how many days" {
  text = each("起球不", "保暖么", "几天能到")
  expect subjects_at(1000, text) == [worded("coat", text)]
}

test "chatter asks nothing" {
  expect subjects_at(1000, each("", "666", "大衣真好看", "？？？")).is_empty()
}

fn is_question(show: Show, text: Text) -> Bool {
  not Classifier.new(show).subjects(text).is_empty()
}

fn show_selling(name: Text) -> Show {
  Show { products: [Product { id: "coat", name }], topics: [] }
}

test "the 呢 in a woollen coat's name doesn't make a question" {
  expect not is_question(show_selling("毛呢大衣"), "已拍毛呢大衣")
}

test "a question word counts beside a product's name, and never inside it" {
  for word in usual_question_words {
    for name in ["{word}吒", "毛{word}大衣", "你好{word}"] {
      expect not is_question(show_selling(name), "已拍{name}啦")
      expect is_question(show_selling(name), "{name}保暖{word}")
      expect is_question(show_selling(name), "{word}{name}")
    }
  }
}

test "a question word counts as a whole word, and never as part of one" {
  show = Show { ..show_selling("大衣"), question_words: ["how"] }
  for before in ["", "s", "s ", "好", "s大衣", "show "] {
    for after in ["", "l", " l", "好", "大衣l"] {
      expect is_question(show, "{before}how{after}") == (before != "s" and after != "l")
    }
  }
}

test "不 or 么 asks just when it follows a letter, and only marks follow it" {
  // A keyword's letter is a letter too, but a keyword isn't a mark.
  stems = [
    ("起球", true),
    ("ok", true),
    ("这是龙井", true),
    ("3", false),
    ("好，", false),
    ("", false),
  ]
  endings = [
    ("", true),
    ("～", true),
    ("。。 😭", true),
    ("错", false),
    ("，3", false),
    (" 大衣", false),
  ]
  particle = each("不", "么")
  for (stem, is_letter) in stems {
    for (ending, is_marks) in endings {
      text = "{stem}{particle}{ending}"
      expect is_question(sample_show(), text) == (is_letter and is_marks)
    }
  }
}

test "it can end any part, where it's a question word like the others" {
  particle = each("不", "么")
  for text in ["多少钱？起球{particle}", "起球{particle}，多少钱", "起球{particle} 多少钱"] {
    expect subjects_at(1000, text) == [topic("coat", "price"), worded("coat", "起球{particle}")]
  }

  expect subjects_at(1000, "多少钱？大衣{particle}，几天") == [topic("coat", "price")]
  expect not is_question(show_selling("好{particle}"), "行{particle}好{particle}")
}

test "a show that sets its question words has no others" {
  words: List<Text> = each([], ["吗"], ["?", "吗", "呢", "什么", "怎么"])
  show = Show { ..sample_show(), question_words: words }
  expect not is_question(show, each("起球不", "保暖么", "几天能到"))
}

test "any text can be classified" (text: Text) {
  expect subjects_at(1000, text).all(subject => subject.product is not none)
}

// ## Comments with several parts

// What a part is, taken by itself.
type Role = on_topic | question | chatter

table Phrase  | text: Str        | role: Role {
  price       | "多少钱"         | :on_topic
  tea_stock   | "2号有货吗"      | :on_topic
  pills       | "会起球吗"       | :question
  weight      | "穿1,200次行吗"  | :question
  range       | "能不能 3 4岁穿" | :question
  latin       | "哪有 l 码"      | :question
  kettle      | "水壶重吗"       | :question
  comparison  | "大衣比龙井好吗" | :question
  excuse_me   | "请问"           | :chatter
  only_named  | "大衣呢😭"       | :chatter
  overlapping | "是不是不是"     | :chatter
  thanks      | "谢谢"           | :chatter
}

const stops: List<Text> = ["?", "？", "!", "！", ",", "，", ";", "；", "。", "｡"]

fn topic_subjects(subjects: [Subject]) -> List<Subject> {
  subjects.filter(subject => subject.about is :topic(_))
}

test "each question in a comment gets the card that it would get alone, after the topics' cards" (
  before: List<Phrase>,
  after: List<Phrase>,
) {
  phrases = before + [Phrase.price] + after + [Phrase.pills]
  text = phrases.map(phrase => phrase.text).join(each("，", "!! ", "；"))
  subjects = subjects_at(1000, text)

  // With no marks the comment is one part, and has only its topics' cards.
  var expected = topic_subjects(subjects_at(1000, phrases.map(phrase => phrase.text).join("~")))
  products = expected.filter(subject => subject.topic() == "price").map(subject => subject.product)
  for phrase in phrases.filter(phrase => phrase.role == :question) {
    alone = subjects_at(1000, phrase.text)
    names_product = phrase is :kettle | :comparison
    expected += if names_product {
      alone
    } else {
      products.map(product => Subject { ..alone[0], product })
    }
  }

  expect subjects == expected
}

test "a comment is cut after each stop, and at spaces between Chinese characters" {
  for cut in stops + [" ", "\u{3000}", "  ", "\n"] {
    for text in ["多少钱{cut}会起球吗", "会起球吗{cut}多少钱", "1号多少钱{cut}大衣会起球吗"] {
      expect subjects_at(1000, text) == [topic("coat", "price"), worded("coat", "会起球吗")]
    }
  }
}

test "it's cut nowhere else" {
  for text in [
    "多少钱.起球吗", "多少钱、起球吗", "多少钱~ 起球吗", "多少钱 a起球吗", "多少钱a 起球吗",
  ] {
    expect subjects_at(1000, text) == [topic("coat", "price")]
  }

  for stop in stops {
    expect subjects_at(1000, "多少钱1{stop}2起球吗") == [topic("coat", "price")]
    expect subjects_at(1000, "多少钱1{stop}起球吗").size == 2
    expect subjects_at(1000, "多少钱{stop}2起球吗").size == 2
  }
}

test "it's never cut inside a keyword, but may be just after one" {
  for cut in stops + [" "] {
    var show = sample_show()
    show.products.push(Product { id: "hat", name: "你好{cut}帽子", keywords: ["哇{cut}"] })
    for (text, wording) in [
      ("多少钱,这你好{cut}帽子暖吗", "这暖吗"),
      ("多少钱哇{cut}暖吗", "暖吗"),
    ] {
      expect Classifier.new(show).subjects(text) == [topic("hat", "price"), worded("hat", wording)]
    }
  }
}

test "a part that's only question words and keywords, or has no question word, asks nothing" {
  for part in [
    "请问", "谢谢", "大衣呢", "1号？", "是不是不是", "请问，大衣吗😭", "？？", "？？谢谢",
  ] {
    expect subjects_at(1000, "多少钱？{part}") == [topic("coat", "price")]
  }

  expect subjects_at(1000, each("请问，多少钱？谢谢", "请问，主播，多少钱"))
    == [topic("coat", "price")]
}

// Of these, 起球 and 3 are never question words, keywords or marks.
const pieces: List<Text> = ["起球", "3", "吗", "请问", "不", "大衣", "？", "，", " ", "😭"]

test "no question is lost because it follows 多少钱？, however it's punctuated" {
  classifier = Classifier.new(sample_show())
  pairs = pieces.flat_map(a => pieces.map(b => "{a}{b}"))
  for text in pairs.flat_map(a => pairs.map(b => "{a}{b}")) {
    // Any stops at the start would be part of the first question, as in "多少钱？？".
    question = unicode.split_prefix_where(text, char => char is '？' | '，' | ' ').1
    if (question.contains("起球") or question.contains("3"))
        and not classifier.subjects(question).is_empty() {
      expect classifier.subjects("多少钱？{text}").any(subject => subject.topic() is none)
    }
  }
}
