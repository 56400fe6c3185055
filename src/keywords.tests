import ./samples { sample_show }
import ./show { Product }

fn mentions(text: Str) -> Mentions { Keywords.new(sample_show()).find(text) }

expect mentions("") == Mentions {}
expect mentions("主播好") == Mentions { rest: "主播好" }
expect mentions("羊毛大衣多少钱") == Mentions { products: ["coat"], topics: ["price"] }

expect mentions("2号和1号大衣有货吗包邮吗")
  == Mentions { products: ["tea", "coat"], topics: ["stock", "shipping"], rest: "和吗吗" }

test "a keyword isn't found inside a longer number or word" {
  expect mentions(each("11号", "十一号")).products == ["kettle"]
  longer = each("21号", "二十一号", "xxl", "xls")
  expect mentions(longer) == Mentions { rest: longer }
  expect mentions("有xl吗").topics == ["size"]
}

test "a keyword inside a longer one doesn't count" {
  var show = sample_show()
  show.products.push(Product { id: "knife", name: "大衣快递开箱刀" })
  expect Keywords.new(show).find("大衣快递开箱刀") == Mentions { products: ["knife"] }
}

test "a show may have no keywords" {
  expect Keywords.new(Show { products: [], topics: [] }).find("多少钱")
    == Mentions { rest: "多少钱" }
}
