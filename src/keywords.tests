import ./samples { sample_show }
import ./show { Product }

fn mentions(text: Str) -> Mentions { Keywords.new(sample_show()).find(text).mentions }

expect mentions("") == Mentions {}
expect mentions("主播好") == Mentions { rest: "主播好" }
expect mentions("羊毛大衣多少钱") == Mentions { products: ["coat"], topics: ["price"], rest: "  " }

expect mentions("2号和1号大衣有货吗包邮吗")
  == Mentions { products: ["tea", "coat"], topics: ["stock", "shipping"], rest: " 和   吗 吗" }

test "a keyword isn't found inside a longer number or word" {
  expect mentions(each("11号", "十一号")).products == ["kettle"]
  longer = each("21号", "二十一号", "xxl", "xls")
  expect mentions(longer) == Mentions { rest: longer }
  expect mentions("有xl吗").topics == ["size"]
}

fn products_named(keyword: Text, text: Str) -> List<Text> {
  show = Show { products: [Product { id: "oil", name: keyword }], topics: [] }
  Keywords.new(show).find(text).mentions.products
}

test "a date or a decimal doesn't name a product" {
  (keyword, text) = each(("2号", "1月2号能发货吗"), ("5升", "1.5升的多少钱"))
  expect products_named(keyword, text).is_empty()
}

test "no part of a number or a date is a keyword, but the whole of it can be" {
  number: Str =
    each("1.5", "20.25", "1月2", "11月11", "十二月二十", "1月二", "两千五百", "一万五千")
  chars = number.chars.map(char => "{char}")
  for at in 1..chars.size {
    expect products_named("{chars[at..].join("")}号", "是{number}号吗").is_empty()
    expect products_named("是{chars[..at].join("")}", "是{number}号吗").is_empty()
  }

  expect products_named("{number}号", "是{number}号吗") == ["oil"]
}

test "a stop or a month that isn't inside a number hides no keyword" {
  expect mentions(each("好...2号", "6个月2号能用", "1号.2号", "3月 2号")).products.has("tea")
}

test "a keyword inside a longer one doesn't count" {
  var show = sample_show()
  show.products.push(Product { id: "knife", name: "大衣快递开箱刀" })
  expect Keywords.new(show).find("大衣快递开箱刀").mentions
    == Mentions { products: ["knife"], rest: " " }
}

test "a show may have no keywords" {
  expect Keywords.new(Show { products: [], topics: [] }).find("多少钱").mentions
    == Mentions { rest: "多少钱" }
}

test "a stretch of a comment has the keywords that it would have alone" {
  keywords = Keywords.new(sample_show())
  stretches: [Str] = ["", "1号多少钱,", "好,", "大衣和2号?"]
  (before, middle, after) = (each(stretches), each(stretches), each(stretches))
  text = "{before}{middle}{after}"
  expect keywords.find(text).between(before.size, before.size + middle.size).mentions
    == mentions(middle)
}

test "each byte of a keyword belongs to it, and no other does" {
  passage = Keywords.new(sample_show()).find("a 1号xl b")
  expect List.filled_by(10, offset => passage.keyword_at(offset)?.start else -1)
    == [-1, -1, 2, 2, 2, 2, 6, 6, -1, -1]
}

test "the space that stands for a keyword is told from one that was typed" {
  passage = Keywords.new(sample_show()).find("a 1号xl b")
  expect passage.mentions.rest == "a    b"
  expect List.filled_by(6, offset => passage.is_keyword_space(offset))
    == [false, false, true, true, false, false]
}

// ## A plain model, which tries every keyword at every character

// Whole keywords, parts of them, and characters of each size that may run into them.
const pieces: List<Text> = [
  "1号", "1", "号", "一号", "十", "羊毛", "大衣", "大", "多", "少钱", "有货", "还有吗", "发", "货",
  "xl", "x", " ", "é", "😭", ".", "月", "千",
]

type Piece = Int where 0 <= it < pieces.size

// Writes each digit as 0, each Chinese numeral as 零 and each Latin letter as a.
fn shape(text: Str) -> Text {
  runs: [Str] = ["0123456789", "abcdefghijklmnopqrstuvwxyz", "零一二两三四五六七八九十百千万"]
  var shaped = ""
  for char in text.chars {
    shaped.push_char(runs.first_where(run => run.chars.has(char))?.chars.first() else char)
  }

  shaped
}

fn run_together(before: Str, after: Str) -> Bool {
  wholes: [Str] = ["00", "aa", "零零", "0.0", "0月0", "0月零", "零月0", "零月零"]
  left = shape(before)
  right = shape(after)
  for whole in wholes {
    for at in 1..whole.size {
      if left.bytes.ends_with(whole.bytes[..at]) and right.bytes.starts_with(whole.bytes[at..]) {
        return true
      }
    }
  }

  false
}

fn plain_mentions(vocabulary: Map<Text, Meaning>, text: Str) -> Mentions {
  var found = Mentions {}, done = ""
  while done.size < text.size {
    rest = text[done.size..]
    fitting = vocabulary.keys().filter(word => {
      rest.starts_with(word)
        and not run_together(done, rest)
        and not run_together("{done}{word}", rest[word.size..])
    })

    if fitting.max_by(word => word.size) is some(word) {
      match vocabulary[word] {
        :product(id) => found.products.push_unique(id)
        :topic(name) => found.topics.push_unique(name)
      }

      found.rest.push(' ')
      done.add(word)
    } else {
      char = rest.char_list()[0]
      found.rest.push_char(char)
      done.push_char(char)
    }
  }

  found
}

test "keywords are found as the plain model finds them" (chosen: List<Piece>) {
  text = chosen.map(piece => pieces[piece]).join("")
  expect mentions(text) == plain_mentions(sample_show().vocabulary(), text)
}

test "they are in every text of three pieces" {
  keywords = Keywords.new(sample_show())
  vocabulary = sample_show().vocabulary()
  for text in pieces.flat_map(a => pieces.flat_map(b => pieces.map(c => "{a}{b}{c}"))) {
    expect keywords.find(text).mentions == plain_mentions(vocabulary, text)
  }
}
