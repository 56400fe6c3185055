// Whole runs of the real main, as the owner has given them, each with its exact output.
import json
import server/scenarios { CommandResult, run_command, write_file }
import ./main { empty_screen, no_service_notice, without_stock_service }
import ./show { Product, Show, Topic }

with scenarios

fn facts(pairs: [(Text, Text)]) -> Map<Text, Text> { Map.of_pairs(pairs) }

const small_show = Show {
  products: [
    Product { id: "coat", name: "羊毛大衣", keywords: ["1号"], facts: facts([("price", "399元")]) },
    Product { id: "tea", name: "西湖龙井", keywords: ["2号"], facts: facts([("price", "128元")]) },
  ],
  topics: [
    Topic { name: "price", keywords: ["多少钱"] },
    Topic { name: "stock", keywords: ["有货"] },
    Topic { name: "size", keywords: ["尺码", "XL"] },
  ],
}

// `errors` are the lines that are logged, each of which makes the exit code 1.
fn expect_run(input: [Str], output: [Str], errors: [Str] = [], show: Show = small_show) {
  without_stock_service(() => {
    write_file("small.json", json.encode(show))
    expect run_command("small.json", input: "{input.join("\n")}\n") == CommandResult {
      exit_code: if errors.is_empty() { 0 } else { 1 },
      stdout: "{output.join("\n")}\n",
      stderr: no_service_notice + errors.map(each => "question-cards: {each}\n").join(""),
    }
  })
}

// ## Which product a question is about

test "a report that was corrected can be sent again, and one that wasn't is ignored" {
  expect_run(
    [
      `{"type":"feature","position_ms":0,"product":"coat"}`,
      `{"type":"feature","position_ms":60000,"product":"tea"}`,
      `{"type":"feature","position_ms":60000,"product":"coat"}`,
      `{"type":"feature","position_ms":60000,"product":"tea"}`,
      `{"type":"feature","position_ms":0,"product":"coat"}`,
      `{"type":"comment","viewer":"a","position_ms":65000,"text":"多少钱"}`,
    ],
    [
      empty_screen,
      `{"type":"reply","card":1,"product":"tea","topic":"price","askers":1,"text":"西湖龙井：128元"}`,
    ],
  )
}

test "replies and cards go by positions that have been rounded down" {
  expect_run(
    [
      `{"type":"feature","position_ms":0,"product":"coat"}`,
      `{"type":"feature","position_ms":60000.5,"product":"tea"}`,
      `{"type":"comment","viewer":"a","position_ms":60000.25,"text":"多少钱"}`,
      `{"type":"comment","viewer":"b","position_ms":59999.9,"text":"尺码偏大吗"}`,
    ],
    [
      empty_screen,
      `{"type":"reply","card":1,"product":"tea","topic":"price","askers":1,"text":"西湖龙井：128元"}`,
      `{"type":"screen","cards":[{"card":2,"product":"coat","topic":"size","question":"尺码偏大吗","askers":1}]}`,
      `{"type":"handoff","card":2,"product":"coat","topic":"size","reason":"show_ended","askers":[{"viewer":"b","question":"尺码偏大吗"}]}`,
      empty_screen,
    ],
  )
}

test "a second question is about the product that the first one names" {
  expect_run(
    [
      `{"type":"feature","position_ms":0,"product":"coat"}`,
      `{"type":"comment","viewer":"a","position_ms":1,"text":"2号多少钱，是明前的吗"}`,
    ],
    [
      empty_screen,
      `{"type":"reply","card":1,"product":"tea","topic":"price","askers":1,"text":"西湖龙井：128元"}`,
      `{"type":"screen","cards":[{"card":2,"product":"tea","question":"是明前的吗","askers":1}]}`,
      `{"type":"handoff","card":2,"product":"tea","reason":"show_ended","askers":[{"viewer":"a","question":"2号多少钱，是明前的吗"}]}`,
      empty_screen,
    ],
  )
}

test "a question during a break has no product, and a delayed viewer's still has one" {
  expect_run(
    [
      `{"type":"feature","position_ms":0,"product":"coat"}`,
      `{"type":"feature","position_ms":60000}`,
      `{"type":"comment","viewer":"a","position_ms":59000,"text":"尺码偏大吗"}`,
      `{"type":"comment","viewer":"b","position_ms":61000,"text":"多少钱"}`,
    ],
    [
      empty_screen,
      `{"type":"screen","cards":[{"card":2,"topic":"price","question":"多少钱","askers":1},{"card":1,"product":"coat","topic":"size","question":"尺码偏大吗","askers":1}]}`,
      `{"type":"handoff","card":1,"product":"coat","topic":"size","reason":"show_ended","askers":[{"viewer":"a","question":"尺码偏大吗"}]}`,
      `{"type":"handoff","card":2,"topic":"price","reason":"show_ended","askers":[{"viewer":"b","question":"多少钱"}]}`,
      empty_screen,
    ],
  )
}

test "a name may begin with a formal numeral, but none is found inside a number or a date" {
  var show = small_show
  show.products.push(Product { id: "luyu", name: "陆羽茶", facts: facts([("price", "88元")]) })
  expect_run(
    [
      `{"type":"feature","position_ms":0,"product":"tea"}`,
      `{"type":"comment","viewer":"a","position_ms":1000,"text":"双十一陆羽茶多少钱"}`,
      `{"type":"comment","viewer":"b","position_ms":1000,"text":"21号多少钱"}`,
      `{"type":"comment","viewer":"c","position_ms":1000,"text":"2月1号多少钱"}`,
    ],
    [
      empty_screen,
      `{"type":"reply","card":2,"product":"tea","topic":"price","askers":2,"text":"西湖龙井：128元"}`,
      `{"type":"reply","card":1,"product":"luyu","topic":"price","askers":1,"text":"陆羽茶：88元"}`,
    ],
    show: show,
  )
}

// ## Finding the questions in a comment

test "a final 不 or 么 makes a question, and any other doesn't" {
  expect_run(
    [
      `{"type":"feature","position_ms":0,"product":"coat"}`,
      `{"type":"comment","viewer":"a","position_ms":1,"text":"起球不"}`,
      `{"type":"comment","viewer":"b","position_ms":2,"text":"保暖么～"}`,
      `{"type":"comment","viewer":"c","position_ms":3,"text":"几天能到"}`,
      `{"type":"comment","viewer":"d","position_ms":4,"text":"不错"}`,
      `{"type":"comment","viewer":"e","position_ms":5,"text":"这么好看"}`,
      `{"type":"comment","viewer":"f","position_ms":6,"text":"不"}`,
    ],
    [
      empty_screen,
      `{"type":"screen","cards":[{"card":1,"product":"coat","question":"起球不","askers":1},{"card":2,"product":"coat","question":"保暖么～","askers":1},{"card":3,"product":"coat","question":"几天能到","askers":1}]}`,
      `{"type":"handoff","card":1,"product":"coat","reason":"show_ended","askers":[{"viewer":"a","question":"起球不"}]}`,
      `{"type":"handoff","card":2,"product":"coat","reason":"show_ended","askers":[{"viewer":"b","question":"保暖么～"}]}`,
      `{"type":"handoff","card":3,"product":"coat","reason":"show_ended","askers":[{"viewer":"c","question":"几天能到"}]}`,
      empty_screen,
    ],
  )
}

test "a second question gets a card, which those who ask it alone share" {
  expect_run(
    [
      `{"type":"feature","position_ms":0,"product":"coat"}`,
      `{"type":"comment","viewer":"a","position_ms":1,"text":"多少钱？会起球吗？"}`,
      `{"type":"comment","viewer":"b","position_ms":2,"text":"会起球吗"}`,
      `{"type":"comment","viewer":"c","position_ms":3,"text":"请问，多少钱？谢谢"}`,
      `{"type":"comment","viewer":"d","position_ms":4,"text":"多少钱 会起球吗"}`,
    ],
    [
      empty_screen,
      `{"type":"reply","card":1,"product":"coat","topic":"price","askers":3,"text":"羊毛大衣：399元"}`,
      `{"type":"screen","cards":[{"card":2,"product":"coat","question":"会起球吗？","askers":3}]}`,
      `{"type":"handoff","card":2,"product":"coat","reason":"show_ended","askers":[{"viewer":"a","question":"多少钱？会起球吗？"},{"viewer":"b","question":"会起球吗"},{"viewer":"d","question":"多少钱 会起球吗"}]}`,
      empty_screen,
    ],
  )
}

test "the show's own question words replace the usual ones" {
  show = Show { ..small_show, question_words: ["嘛"] }
  expect_run(
    [
      `{"type":"feature","position_ms":0,"product":"coat"}`,
      `{"type":"comment","viewer":"a","position_ms":1000,"text":"会起球嘛"}`,
      `{"type":"comment","viewer":"b","position_ms":1000,"text":"会掉色吗"}`,
      `{"type":"comment","viewer":"c","position_ms":1000,"text":"起球不"}`,
      `{"type":"comment","viewer":"d","position_ms":1000,"text":"这件衣服\n放进洗衣机里用热水洗过以后会不会缩水变形嘛"}`,
    ],
    [
      empty_screen,
      `{"type":"screen","cards":[{"card":1,"product":"coat","question":"会起球嘛","askers":1},{"card":2,"product":"coat","question":"这件衣服 放进洗衣机里用热水洗过以后会不…","askers":1}]}`,
      `{"type":"handoff","card":1,"product":"coat","reason":"show_ended","askers":[{"viewer":"a","question":"会起球嘛"}]}`,
      `{"type":"handoff","card":2,"product":"coat","reason":"show_ended","askers":[{"viewer":"d","question":"这件衣服\n放进洗衣机里用热水洗过以后会不会缩水变形嘛"}]}`,
      empty_screen,
    ],
    show: show,
  )
}

// ## Which questions share a card

test "an asker counts once, and only their own repeats are left out" {
  expect_run(
    [
      `{"type":"feature","position_ms":0,"product":"coat"}`,
      `{"type":"comment","viewer":"a","position_ms":1,"text":"尺码偏大吗"}`,
      `{"type":"comment","viewer":"a","position_ms":2,"text":"XL的袖子多长"}`,
      `{"type":"comment","viewer":"b","position_ms":3,"text":"有XL吗"}`,
      `{"type":"comment","viewer":"a","position_ms":4,"text":"尺码偏大吗"}`,
      `{"type":"comment","viewer":"a","position_ms":5,"text":"XL的袖子多长"}`,
      `{"type":"comment","viewer":"a","position_ms":6,"text":"有XL吗"}`,
      `{"type":"comment","viewer":"b","position_ms":7,"text":"有XL吗"}`,
    ],
    [
      empty_screen,
      `{"type":"screen","cards":[{"card":1,"product":"coat","topic":"size","question":"尺码偏大吗","askers":2}]}`,
      `{"type":"handoff","card":1,"product":"coat","topic":"size","reason":"show_ended","askers":[{"viewer":"a","question":"尺码偏大吗","later":["XL的袖子多长","有XL吗"]},{"viewer":"b","question":"有XL吗"}]}`,
      empty_screen,
    ],
  )
}

test "long questions that differ get a card each" {
  expect_run(
    [
      `{"type":"feature","position_ms":0,"product":"coat"}`,
      `{"type":"comment","viewer":"a","position_ms":1,"text":"这件衣服放进洗衣机里会掉色吗"}`,
      `{"type":"comment","viewer":"b","position_ms":2,"text":"这件衣服放进洗衣机里会缩水吗"}`,
    ],
    [
      empty_screen,
      `{"type":"screen","cards":[{"card":1,"product":"coat","question":"这件衣服放进洗衣机里会掉色吗","askers":1},{"card":2,"product":"coat","question":"这件衣服放进洗衣机里会缩水吗","askers":1}]}`,
      `{"type":"handoff","card":1,"product":"coat","reason":"show_ended","askers":[{"viewer":"a","question":"这件衣服放进洗衣机里会掉色吗"}]}`,
      `{"type":"handoff","card":2,"product":"coat","reason":"show_ended","askers":[{"viewer":"b","question":"这件衣服放进洗衣机里会缩水吗"}]}`,
      empty_screen,
    ],
  )
}

test "every minus sign makes one question, which doesn't get the answer for the plain number" {
  expect_run(
    [
      `{"type":"feature","position_ms":0,"product":"coat"}`,
      `{"type":"comment","viewer":"a","position_ms":1000,"text":"5度能穿吗"}`,
      `{"type":"answered","card":1,"text":"5度可以穿"}`,
      `{"type":"comment","viewer":"b","position_ms":1000,"text":"−5度能穿吗"}`,
      `{"type":"comment","viewer":"c","position_ms":1000,"text":"-5度能穿吗"}`,
      `{"type":"comment","viewer":"d","position_ms":1000,"text":"- 5度能穿吗"}`,
      `{"type":"comment","viewer":"e","position_ms":1000,"text":"–5度能穿吗"}`,
      `{"type":"comment","viewer":"f","position_ms":1000,"text":"—5度能穿吗"}`,
      `{"type":"comment","viewer":"g","position_ms":1000,"text":"➖5度能穿吗"}`,
      `{"type":"comment","viewer":"h","position_ms":1000,"text":"5度能穿吗"}`,
    ],
    [
      empty_screen,
      `{"type":"reply","card":3,"product":"coat","askers":1,"text":"羊毛大衣：5度可以穿"}`,
      `{"type":"screen","cards":[{"card":2,"product":"coat","question":"−5度能穿吗","askers":6}]}`,
      `{"type":"handoff","card":2,"product":"coat","reason":"show_ended","askers":[{"viewer":"b","question":"−5度能穿吗"},{"viewer":"c","question":"-5度能穿吗"},{"viewer":"d","question":"- 5度能穿吗"},{"viewer":"e","question":"–5度能穿吗"},{"viewer":"f","question":"—5度能穿吗"},{"viewer":"g","question":"➖5度能穿吗"}]}`,
      empty_screen,
    ],
  )
}

test "a minus sign counts before a Chinese numeral, and a dash at the end doesn't" {
  expect_run(
    [
      `{"type":"feature","position_ms":0,"product":"coat"}`,
      `{"type":"comment","viewer":"a","position_ms":1000,"text":"十度能穿吗"}`,
      `{"type":"answered","card":1,"text":"十度可以穿"}`,
      `{"type":"comment","viewer":"b","position_ms":1000,"text":"-十度能穿吗"}`,
      `{"type":"comment","viewer":"c","position_ms":1000,"text":"十度能穿吗——"}`,
      `{"type":"comment","viewer":"d","position_ms":1000,"text":"－十度能穿吗"}`,
    ],
    [
      empty_screen,
      `{"type":"reply","card":3,"product":"coat","askers":1,"text":"羊毛大衣：十度可以穿"}`,
      `{"type":"screen","cards":[{"card":2,"product":"coat","question":"-十度能穿吗","askers":2}]}`,
      `{"type":"handoff","card":2,"product":"coat","reason":"show_ended","askers":[{"viewer":"b","question":"-十度能穿吗"},{"viewer":"d","question":"－十度能穿吗"}]}`,
      empty_screen,
    ],
  )
}

test "a minus sign counts before a formal numeral, but not across a cut or a product's name" {
  expect_run(
    [
      `{"type":"feature","position_ms":0,"product":"coat"}`,
      `{"type":"comment","viewer":"a","position_ms":1000,"text":"伍度能穿吗"}`,
      `{"type":"comment","viewer":"b","position_ms":1000,"text":"-伍度能穿吗"}`,
      `{"type":"comment","viewer":"c","position_ms":1000,"text":"多少钱？-，伍度能穿吗"}`,
      `{"type":"comment","viewer":"d","position_ms":1000,"text":"-羊毛大衣伍度能穿吗"}`,
    ],
    [
      empty_screen,
      `{"type":"reply","card":3,"product":"coat","topic":"price","askers":1,"text":"羊毛大衣：399元"}`,
      `{"type":"screen","cards":[{"card":1,"product":"coat","question":"伍度能穿吗","askers":3},{"card":2,"product":"coat","question":"-伍度能穿吗","askers":1}]}`,
      `{"type":"handoff","card":1,"product":"coat","reason":"show_ended","askers":[{"viewer":"a","question":"伍度能穿吗"},{"viewer":"c","question":"多少钱？-，伍度能穿吗"},{"viewer":"d","question":"-羊毛大衣伍度能穿吗"}]}`,
      `{"type":"handoff","card":2,"product":"coat","reason":"show_ended","askers":[{"viewer":"b","question":"-伍度能穿吗"}]}`,
      empty_screen,
    ],
  )
}

test "each product that's named gets a card, and a comparison's order counts" {
  show = Show { ..small_show, screen_cards: 2 }
  expect_run(
    [
      `{"type":"feature","position_ms":0,"product":"coat"}`,
      `{"type":"comment","viewer":"a","position_ms":1000,"text":"1号2号尺码准吗"}`,
      `{"type":"comment","viewer":"b","position_ms":1000,"text":"2号比1号好吗"}`,
      `{"type":"comment","viewer":"c","position_ms":1000,"text":"1号比2号好吗"}`,
    ],
    [
      empty_screen,
      `{"type":"screen","cards":[{"card":1,"product":"coat","topic":"size","question":"1号2号尺码准吗","askers":1},{"card":4,"product":"coat","question":"2号比1号好吗","askers":1}]}`,
      `{"type":"handoff","card":1,"product":"coat","topic":"size","reason":"show_ended","askers":[{"viewer":"a","question":"1号2号尺码准吗"}]}`,
      `{"type":"handoff","card":2,"product":"tea","topic":"size","reason":"show_ended","askers":[{"viewer":"a","question":"1号2号尺码准吗"}]}`,
      `{"type":"handoff","card":3,"product":"tea","reason":"show_ended","askers":[{"viewer":"b","question":"2号比1号好吗"}]}`,
      `{"type":"handoff","card":4,"product":"coat","reason":"show_ended","askers":[{"viewer":"b","question":"2号比1号好吗"}]}`,
      `{"type":"handoff","card":5,"product":"coat","reason":"show_ended","askers":[{"viewer":"c","question":"1号比2号好吗"}]}`,
      `{"type":"handoff","card":6,"product":"tea","reason":"show_ended","askers":[{"viewer":"c","question":"1号比2号好吗"}]}`,
      empty_screen,
    ],
    show: show,
  )
}

// ## The host's rows

test "two questions in one comment each get a row with their own words" {
  expect_run(
    [
      `{"type":"feature","position_ms":0,"product":"coat"}`,
      `{"type":"comment","viewer":"a","position_ms":1000,"text":"多少钱？会起球吗？ 能机洗吗"}`,
    ],
    [
      empty_screen,
      `{"type":"reply","card":1,"product":"coat","topic":"price","askers":1,"text":"羊毛大衣：399元"}`,
      `{"type":"screen","cards":[{"card":2,"product":"coat","question":"会起球吗？","askers":1},{"card":3,"product":"coat","question":"能机洗吗","askers":1}]}`,
      `{"type":"handoff","card":2,"product":"coat","reason":"show_ended","askers":[{"viewer":"a","question":"多少钱？会起球吗？ 能机洗吗"}]}`,
      `{"type":"handoff","card":3,"product":"coat","reason":"show_ended","askers":[{"viewer":"a","question":"多少钱？会起球吗？ 能机洗吗"}]}`,
      empty_screen,
    ],
  )
}

test "a row on no topic has its part as it was typed, and a topic's row has the whole comment" {
  expect_run(
    [
      `{"type":"feature","position_ms":0,"product":"coat"}`,
      `{"type":"comment","viewer":"a","position_ms":1000,"text":"主播你好请问一下这件大衣现在直播间多少钱？是Ｖ领的吗"}`,
      `{"type":"comment","viewer":"b","position_ms":1000,"text":"尺码偏大吗，会掉色吗"}`,
    ],
    [
      empty_screen,
      `{"type":"reply","card":1,"product":"coat","topic":"price","askers":1,"text":"羊毛大衣：399元"}`,
      `{"type":"screen","cards":[{"card":2,"product":"coat","question":"是Ｖ领的吗","askers":1},{"card":3,"product":"coat","topic":"size","question":"尺码偏大吗，会掉色吗","askers":1},{"card":4,"product":"coat","question":"会掉色吗","askers":1}]}`,
      `{"type":"handoff","card":2,"product":"coat","reason":"show_ended","askers":[{"viewer":"a","question":"主播你好请问一下这件大衣现在直播间多少钱？是Ｖ领的吗"}]}`,
      `{"type":"handoff","card":3,"product":"coat","topic":"size","reason":"show_ended","askers":[{"viewer":"b","question":"尺码偏大吗，会掉色吗"}]}`,
      `{"type":"handoff","card":4,"product":"coat","reason":"show_ended","askers":[{"viewer":"b","question":"尺码偏大吗，会掉色吗"}]}`,
      empty_screen,
    ],
  )
}

test "a row keeps its part after a merge, and a comment with no topic is shown whole" {
  expect_run(
    [
      `{"type":"feature","position_ms":0,"product":"coat"}`,
      `{"type":"comment","viewer":"a","position_ms":1000,"text":"孕妇能穿吗"}`,
      `{"type":"answered","card":1}`,
      `{"type":"comment","viewer":"b","position_ms":1000,"text":"多少钱 孕妇可以穿吗"}`,
      `{"type":"merge","card":3,"into":1}`,
      `{"type":"comment","viewer":"c","position_ms":1000,"text":"我160斤，能穿吗"}`,
    ],
    [
      empty_screen,
      `{"type":"reply","card":2,"product":"coat","topic":"price","askers":1,"text":"羊毛大衣：399元"}`,
      `{"type":"screen","cards":[{"card":4,"product":"coat","question":"孕妇可以穿吗","askers":1},{"card":5,"product":"coat","question":"我160斤，能穿吗","askers":1}]}`,
      `{"type":"handoff","card":4,"product":"coat","reason":"show_ended","askers":[{"viewer":"b","question":"多少钱 孕妇可以穿吗"}]}`,
      `{"type":"handoff","card":5,"product":"coat","reason":"show_ended","askers":[{"viewer":"c","question":"我160斤，能穿吗"}]}`,
      empty_screen,
    ],
  )
}

test "a part that's merged into a topic gets a row with the whole comment" {
  expect_run(
    [
      `{"type":"feature","position_ms":0,"product":"coat"}`,
      `{"type":"comment","viewer":"a","position_ms":1000,"text":"尺码偏大吗"}`,
      `{"type":"answered","card":1}`,
      `{"type":"comment","viewer":"b","position_ms":1000,"text":"多少钱？160斤能穿吗"}`,
      `{"type":"merge","card":3,"into":1}`,
    ],
    [
      empty_screen,
      `{"type":"reply","card":2,"product":"coat","topic":"price","askers":1,"text":"羊毛大衣：399元"}`,
      `{"type":"screen","cards":[{"card":4,"product":"coat","topic":"size","question":"多少钱？160斤能穿吗","askers":1}]}`,
      `{"type":"handoff","card":4,"product":"coat","topic":"size","reason":"show_ended","askers":[{"viewer":"b","question":"多少钱？160斤能穿吗"}]}`,
      empty_screen,
    ],
  )
}

// ## The order of replies

test "with as many askers, the product on air gets its reply first, and the screen keeps its order" {
  expect_run(
    [
      `{"type":"feature","position_ms":0,"product":"tea"}`,
      `{"type":"feature","position_ms":60000,"product":"coat"}`,
      `{"type":"comment","viewer":"a","position_ms":50000,"text":"多少钱"}`,
      `{"type":"comment","viewer":"a","position_ms":51000,"text":"多少钱"}`,
      `{"type":"comment","viewer":"b","position_ms":61000,"text":"多少钱"}`,
      `{"type":"comment","viewer":"c","position_ms":50000,"text":"是明前的吗"}`,
      `{"type":"comment","viewer":"d","position_ms":50000,"text":"是明前的吗"}`,
      `{"type":"comment","viewer":"e","position_ms":61000,"text":"会起球吗"}`,
    ],
    [
      empty_screen,
      `{"type":"reply","card":2,"product":"coat","topic":"price","askers":1,"text":"羊毛大衣：399元"}`,
      `{"type":"screen","cards":[{"card":4,"product":"coat","question":"会起球吗","askers":1},{"card":3,"product":"tea","question":"是明前的吗","askers":2}]}`,
      `{"type":"reply","card":1,"product":"tea","topic":"price","askers":1,"text":"西湖龙井：128元"}`,
      `{"type":"handoff","card":3,"product":"tea","reason":"show_ended","askers":[{"viewer":"c","question":"是明前的吗"},{"viewer":"d","question":"是明前的吗"}]}`,
      `{"type":"handoff","card":4,"product":"coat","reason":"show_ended","askers":[{"viewer":"e","question":"会起球吗"}]}`,
      empty_screen,
    ],
  )
}

test "after an announcement, two delayed viewers get their reply before one who's up to date" {
  expect_run(
    [
      `{"type":"feature","position_ms":0,"product":"tea"}`,
      `{"type":"feature","position_ms":60000,"product":"coat"}`,
      `{"type":"comment","viewer":"a","position_ms":61000,"text":"多少钱"}`,
      `{"type":"comment","viewer":"b","position_ms":50000,"text":"多少钱"}`,
      `{"type":"comment","viewer":"c","position_ms":52000,"text":"多少钱"}`,
      `{"type":"fact","product":"coat","topic":"size","text":"S到XL","announce":true}`,
    ],
    [
      empty_screen,
      `{"type":"reply","product":"coat","topic":"size","askers":0,"text":"羊毛大衣：S到XL"}`,
      `{"type":"reply","card":2,"product":"tea","topic":"price","askers":2,"text":"西湖龙井：128元"}`,
      `{"type":"reply","card":1,"product":"coat","topic":"price","askers":1,"text":"羊毛大衣：399元"}`,
    ],
  )
}

// ## Questions that go to the host

test "with no stock service, a stock question goes to the host and then to support" {
  expect_run(
    [
      `{"type":"feature","position_ms":0,"product":"coat"}`,
      `{"type":"comment","viewer":"a","position_ms":1,"text":"有货吗"}`,
    ],
    [
      empty_screen,
      `{"type":"screen","cards":[{"card":1,"product":"coat","topic":"stock","question":"有货吗","askers":1}]}`,
      `{"type":"handoff","card":1,"product":"coat","topic":"stock","reason":"show_ended","askers":[{"viewer":"a","question":"有货吗"}]}`,
      empty_screen,
    ],
  )
}

test "a blank in the show file leaves the question to the host, until an answer is saved" {
  var show = small_show
  show.products[0].facts = facts([("price", ""), ("size", " \u{3000}")])
  show.products[1].facts = facts([("price", "")])
  expect_run(
    [
      `{"type":"feature","position_ms":0,"product":"coat"}`,
      `{"type":"comment","viewer":"a","position_ms":1000,"text":"多少钱"}`,
      `{"type":"comment","viewer":"b","position_ms":1000,"text":"尺码偏大吗"}`,
      `{"type":"comment","viewer":"c","position_ms":1000,"text":"2号多少钱"}`,
      `{"type":"fact","product":"tea","topic":"price","text":"99元"}`,
    ],
    [
      empty_screen,
      `{"type":"reply","card":3,"product":"tea","topic":"price","askers":1,"text":"西湖龙井：99元"}`,
      `{"type":"screen","cards":[{"card":1,"product":"coat","topic":"price","question":"多少钱","askers":1},{"card":2,"product":"coat","topic":"size","question":"尺码偏大吗","askers":1}]}`,
      `{"type":"handoff","card":1,"product":"coat","topic":"price","reason":"show_ended","askers":[{"viewer":"a","question":"多少钱"}]}`,
      `{"type":"handoff","card":2,"product":"coat","topic":"size","reason":"show_ended","askers":[{"viewer":"b","question":"尺码偏大吗"}]}`,
      empty_screen,
    ],
    show: show,
  )
}

test "a product that the show file lacks goes to the host, and a listed one can still be named" {
  expect_run(
    [
      `{"type":"feature","position_ms":0,"product":"hat"}`,
      `{"type":"comment","viewer":"a","position_ms":1000,"text":"多少钱"}`,
      `{"type":"comment","viewer":"b","position_ms":1000,"text":"1号多少钱"}`,
    ],
    [
      empty_screen,
      `{"type":"reply","card":2,"product":"coat","topic":"price","askers":1,"text":"羊毛大衣：399元"}`,
      `{"type":"screen","cards":[{"card":1,"product":"hat","topic":"price","question":"多少钱","askers":1}]}`,
      `{"type":"handoff","card":1,"product":"hat","topic":"price","reason":"show_ended","askers":[{"viewer":"a","question":"多少钱"}]}`,
      empty_screen,
    ],
    ["line 1: the show has no product hat"],
  )
}

// ## Changing answers

test "the newest fact wins, even for an open card, and sends nothing by itself" {
  expect_run(
    [
      `{"type":"feature","position_ms":0,"product":"coat"}`,
      `{"type":"comment","viewer":"a","position_ms":1000,"text":"多少钱"}`,
      `{"type":"fact","product":"coat","topic":"price","text":"379元"}`,
      `{"type":"fact","product":"coat","topic":"price","text":"359元"}`,
      `{"type":"fact","product":"tea","topic":"price","text":"99元"}`,
      `{"type":"comment","viewer":"b","position_ms":1000,"text":"多少钱"}`,
    ],
    [
      empty_screen,
      `{"type":"reply","card":1,"product":"coat","topic":"price","askers":2,"text":"羊毛大衣：359元"}`,
    ],
  )
}

test "the host's text answers the next viewer, for that product alone" {
  expect_run(
    [
      `{"type":"feature","position_ms":0,"product":"coat"}`,
      `{"type":"comment","viewer":"a","position_ms":1000,"text":"会起球吗"}`,
      `{"type":"answered","card":1,"text":"这款不起球"}`,
      `{"type":"comment","viewer":"b","position_ms":1000,"text":"会起球吗？"}`,
      `{"type":"comment","viewer":"c","position_ms":1000,"text":"2号会起球吗"}`,
      `{"type":"comment","viewer":"b","position_ms":1000,"text":"会起球吗"}`,
      `{"type":"answered","card":1}`,
    ],
    [
      empty_screen,
      `{"type":"reply","card":2,"product":"coat","askers":1,"text":"羊毛大衣：这款不起球"}`,
      `{"type":"screen","cards":[{"card":3,"product":"tea","question":"2号会起球吗","askers":1}]}`,
      `{"type":"handoff","card":3,"product":"tea","reason":"show_ended","askers":[{"viewer":"c","question":"2号会起球吗"}]}`,
      empty_screen,
    ],
  )
}

test "a text for a closed card replaces a fact, and closes no other card" {
  expect_run(
    [
      `{"type":"feature","position_ms":0,"product":"coat"}`,
      `{"type":"comment","viewer":"a","position_ms":1000,"text":"尺码偏大吗"}`,
      `{"type":"answered","card":1,"text":"偏大一码"}`,
      `{"type":"fact","product":"coat","topic":"size","text":"偏小一码"}`,
      `{"type":"comment","viewer":"b","position_ms":1000,"text":"有XL吗"}`,
      `{"type":"answered","card":1,"text":"尺码标准，有XL"}`,
    ],
    [
      empty_screen,
      `{"type":"reply","card":2,"product":"coat","topic":"size","askers":1,"text":"羊毛大衣：尺码标准，有XL"}`,
    ],
  )
}

test "a blank text sends a question back to the host" {
  expect_run(
    [
      `{"type":"feature","position_ms":0,"product":"coat"}`,
      `{"type":"comment","viewer":"a","position_ms":1000,"text":"多少钱"}`,
      `{"type":"fact","product":"coat","topic":"price","text":""}`,
      `{"type":"comment","viewer":"b","position_ms":1000,"text":"会起球吗"}`,
      `{"type":"answered","card":2,"text":"这款不起球"}`,
      `{"type":"comment","viewer":"c","position_ms":1000,"text":"会起球吗"}`,
      `{"type":"answered","card":2,"text":" "}`,
    ],
    [
      empty_screen,
      `{"type":"screen","cards":[{"card":1,"product":"coat","topic":"price","question":"多少钱","askers":1},{"card":3,"product":"coat","question":"会起球吗","askers":1}]}`,
      `{"type":"handoff","card":1,"product":"coat","topic":"price","reason":"show_ended","askers":[{"viewer":"a","question":"多少钱"}]}`,
      `{"type":"handoff","card":3,"product":"coat","reason":"show_ended","askers":[{"viewer":"c","question":"会起球吗"}]}`,
      empty_screen,
    ],
  )
}

// ## Merging

test "merges chain, and one that's repeated or turned around is ignored" {
  expect_run(
    [
      `{"type":"feature","position_ms":0,"product":"coat"}`,
      `{"type":"comment","viewer":"a","position_ms":1000,"text":"孕妇能穿吗"}`,
      `{"type":"comment","viewer":"b","position_ms":1000,"text":"孕妇可以穿吗"}`,
      `{"type":"comment","viewer":"a","position_ms":1000,"text":"孕妇可以穿吗"}`,
      `{"type":"comment","viewer":"c","position_ms":1000,"text":"怀孕能不能穿"}`,
      `{"type":"merge","card":3,"into":2}`,
      `{"type":"merge","card":2,"into":1}`,
      `{"type":"merge","card":2,"into":1}`,
      `{"type":"merge","card":1,"into":3}`,
      `{"type":"comment","viewer":"d","position_ms":1000,"text":"怀孕能不能穿"}`,
      `{"type":"answered","card":2}`,
    ],
    [
      empty_screen,
      `{"type":"screen","cards":[{"card":1,"product":"coat","question":"孕妇能穿吗","askers":4}]}`,
      `{"type":"handoff","card":1,"product":"coat","reason":"show_ended","askers":[{"viewer":"a","question":"孕妇能穿吗"},{"viewer":"b","question":"孕妇可以穿吗"},{"viewer":"c","question":"怀孕能不能穿"},{"viewer":"d","question":"怀孕能不能穿"}]}`,
      empty_screen,
    ],
  )
}

test "a merge into a closed card gets its answer, and both numbers then stand for it" {
  expect_run(
    [
      `{"type":"feature","position_ms":0,"product":"coat"}`,
      `{"type":"comment","viewer":"a","position_ms":1000,"text":"孕妇能穿吗"}`,
      `{"type":"answered","card":1,"text":"孕妇可以穿"}`,
      `{"type":"comment","viewer":"b","position_ms":1000,"text":"孕妇可以穿吗"}`,
      `{"type":"merge","card":2,"into":1}`,
      `{"type":"comment","viewer":"c","position_ms":1000,"text":"孕妇可以穿吗"}`,
      `{"type":"comment","viewer":"d","position_ms":1000,"text":"孕妇能穿吗"}`,
      `{"type":"answered","card":2,"text":"孕妇可以穿，建议大一码"}`,
    ],
    [
      empty_screen,
      `{"type":"reply","card":3,"product":"coat","askers":3,"text":"羊毛大衣：孕妇可以穿，建议大一码"}`,
    ],
  )
}

test "a merge into a topic keeps a viewer's other words, and is for that product alone" {
  expect_run(
    [
      `{"type":"feature","position_ms":0,"product":"coat"}`,
      `{"type":"comment","viewer":"a","position_ms":1000,"text":"尺码偏大吗"}`,
      `{"type":"comment","viewer":"a","position_ms":1000,"text":"160斤能穿吗"}`,
      `{"type":"comment","viewer":"b","position_ms":1000,"text":"160斤能穿吗"}`,
      `{"type":"merge","card":2,"into":1}`,
      `{"type":"comment","viewer":"c","position_ms":1000,"text":"2号，160斤能穿吗"}`,
    ],
    [
      empty_screen,
      `{"type":"screen","cards":[{"card":1,"product":"coat","topic":"size","question":"尺码偏大吗","askers":2},{"card":3,"product":"tea","question":"2号，160斤能穿吗","askers":1}]}`,
      `{"type":"handoff","card":1,"product":"coat","topic":"size","reason":"show_ended","askers":[{"viewer":"a","question":"尺码偏大吗","later":["160斤能穿吗"]},{"viewer":"b","question":"160斤能穿吗"}]}`,
      `{"type":"handoff","card":3,"product":"tea","reason":"show_ended","askers":[{"viewer":"c","question":"2号，160斤能穿吗"}]}`,
      empty_screen,
    ],
  )
}

// ## Announcements

test "an announcement that nobody asked for has no card, and is sent from the last line" {
  expect_run(
    [
      `{"type":"feature","position_ms":0,"product":"coat"}`,
      `{"type":"fact","product":"coat","topic":"price","text":"359元","announce":true}`,
    ],
    [
      empty_screen,
      `{"type":"reply","product":"coat","topic":"price","askers":0,"text":"羊毛大衣：359元"}`,
    ],
  )
}

test "an announcement is the reply to its question's open card" {
  expect_run(
    [
      `{"type":"feature","position_ms":0,"product":"coat"}`,
      `{"type":"comment","viewer":"a","position_ms":1000,"text":"尺码偏大吗"}`,
      `{"type":"comment","viewer":"b","position_ms":1000,"text":"有XL吗"}`,
      `{"type":"comment","viewer":"a","position_ms":1000,"text":"尺码偏大吗"}`,
      `{"type":"fact","product":"coat","topic":"size","text":"尺码标准，S到XL","announce":true}`,
    ],
    [
      empty_screen,
      `{"type":"reply","card":1,"product":"coat","topic":"size","askers":2,"text":"羊毛大衣：尺码标准，S到XL"}`,
    ],
  )
}

test "an announcement for a product that's off air goes ahead of a waiting reply" {
  expect_run(
    [
      `{"type":"feature","position_ms":0,"product":"coat"}`,
      `{"type":"comment","viewer":"a","position_ms":1000,"text":"多少钱"}`,
      `{"type":"comment","viewer":"b","position_ms":1000,"text":"多少钱"}`,
      `{"type":"fact","product":"tea","topic":"price","text":"99元","announce":true}`,
    ],
    [
      empty_screen,
      `{"type":"reply","product":"tea","topic":"price","askers":0,"text":"西湖龙井：99元"}`,
      `{"type":"reply","card":1,"product":"coat","topic":"price","askers":2,"text":"羊毛大衣：399元"}`,
    ],
  )
}

test "an announcement uses up no card number" {
  expect_run(
    [
      `{"type":"feature","position_ms":0,"product":"coat"}`,
      `{"type":"fact","product":"coat","topic":"price","text":"359元","announce":true}`,
      `{"type":"comment","viewer":"a","position_ms":1000,"text":"会起球吗"}`,
    ],
    [
      empty_screen,
      `{"type":"reply","product":"coat","topic":"price","askers":0,"text":"羊毛大衣：359元"}`,
      `{"type":"screen","cards":[{"card":1,"product":"coat","question":"会起球吗","askers":1}]}`,
      `{"type":"handoff","card":1,"product":"coat","reason":"show_ended","askers":[{"viewer":"a","question":"会起球吗"}]}`,
      empty_screen,
    ],
  )
}

test "an announce of false or null announces nothing" {
  expect_run(
    [
      `{"type":"feature","position_ms":0,"product":"coat"}`,
      `{"type":"fact","product":"coat","topic":"price","text":"359元","announce":false}`,
      `{"type":"fact","product":"tea","topic":"price","text":"99元","announce":null}`,
      `{"type":"fact","product":"coat","topic":"size","text":"尺码标准","announce":false}`,
      `{"type":"comment","viewer":"a","position_ms":1000,"text":"多少钱"}`,
    ],
    [
      empty_screen,
      `{"type":"reply","card":1,"product":"coat","topic":"price","askers":1,"text":"羊毛大衣：359元"}`,
    ],
  )
}

test "a blank text withdraws the answer, and announces nothing" {
  expect_run(
    [
      `{"type":"feature","position_ms":0,"product":"coat"}`,
      `{"type":"fact","product":"coat","topic":"price","text":" ","announce":true}`,
      `{"type":"comment","viewer":"a","position_ms":1000,"text":"多少钱"}`,
    ],
    [
      empty_screen,
      `{"type":"screen","cards":[{"card":1,"product":"coat","topic":"price","question":"多少钱","askers":1}]}`,
      `{"type":"handoff","card":1,"product":"coat","topic":"price","reason":"show_ended","askers":[{"viewer":"a","question":"多少钱"}]}`,
      empty_screen,
    ],
  )
}

test "a correction goes last in line, a withdrawal drops out, and the same text stays" {
  expect_run(
    [
      `{"type":"feature","position_ms":0,"product":"coat"}`,
      `{"type":"fact","product":"coat","topic":"price","text":"359元","announce":true}`,
      `{"type":"fact","product":"coat","topic":"size","text":"S到XL","announce":true}`,
      `{"type":"fact","product":"tea","topic":"price","text":"99元","announce":true}`,
      `{"type":"fact","product":"coat","topic":"price","text":"339元","announce":true}`,
      `{"type":"fact","product":"coat","topic":"size","text":""}`,
      `{"type":"fact","product":"tea","topic":"price","text":"99元"}`,
    ],
    [
      empty_screen,
      `{"type":"reply","product":"tea","topic":"price","askers":0,"text":"西湖龙井：99元"}`,
      `{"type":"reply","product":"coat","topic":"price","askers":0,"text":"羊毛大衣：339元"}`,
    ],
  )
}

// ## Refused and skipped lines

test "each refusal is logged with its line number, and an answered card still closes" {
  expect_run(
    [
      `{"type":"feature","position_ms":0,"product":"coat"}`,
      `{"type":"comment","viewer":"a","position_ms":1000,"text":"有货吗"}`,
      `{"type":"answered","card":1,"text":"还有5件"}`,
      `{"type":"fact","product":"coat","topic":"stock","text":"还有5件"}`,
      `{"type":"comment","viewer":"b","position_ms":1000,"text":"有货吗"}`,
      `{"type":"comment","viewer":"c","position_ms":1000,"text":"会起球吗"}`,
      `{"type":"comment","viewer":"d","position_ms":1000,"text":"2号是明前的吗"}`,
      `{"type":"merge","card":2,"into":3}`,
      `{"type":"merge","card":4,"into":3}`,
      `{"type":"merge","card":3,"into":9}`,
      `{"type":"fact","product":"hat","topic":"price","text":"59元"}`,
    ],
    [
      empty_screen,
      `{"type":"screen","cards":[{"card":2,"product":"coat","topic":"stock","question":"有货吗","askers":1},{"card":3,"product":"coat","question":"会起球吗","askers":1},{"card":4,"product":"tea","question":"2号是明前的吗","askers":1}]}`,
      `{"type":"handoff","card":2,"product":"coat","topic":"stock","reason":"show_ended","askers":[{"viewer":"b","question":"有货吗"}]}`,
      `{"type":"handoff","card":3,"product":"coat","reason":"show_ended","askers":[{"viewer":"c","question":"会起球吗"}]}`,
      `{"type":"handoff","card":4,"product":"tea","reason":"show_ended","askers":[{"viewer":"d","question":"2号是明前的吗"}]}`,
      empty_screen,
    ],
    [
      "line 3: an answer about stock can't be saved, since it would go out of date",
      "line 4: an answer about stock can't be saved, since it would go out of date",
      "line 8: card 2 is on a topic, so it can't be merged into another",
      "line 9: cards on different products can't be merged",
      "line 10: there has been no card 9",
      "line 11: the show has no product hat",
    ],
  )
}

test "a fact that's refused announces nothing" {
  expect_run(
    [
      `{"type":"feature","position_ms":0,"product":"coat"}`,
      `{"type":"fact","product":"coat","topic":"stock","text":"还剩5件","announce":true}`,
      `{"type":"fact","product":"hat","topic":"price","text":"59元","announce":true}`,
    ],
    [empty_screen],
    [
      "line 2: an answer about stock can't be saved, since it would go out of date",
      "line 3: the show has no product hat",
    ],
  )
}

test "an announce of the wrong type skips its line, so the answer isn't saved" {
  value = each(`"yes"`, `"true"`, `""`, "1", "0", "[]", `{}`)
  fields = `"type":"fact","product":"coat","topic":"price","text":"359元","announce":`
  expect_run(
    [
      `{"type":"feature","position_ms":0,"product":"coat"}`,
      "\{{fields}{value}\}",
      `{"type":"comment","viewer":"a","position_ms":1000,"text":"多少钱"}`,
    ],
    [
      empty_screen,
      `{"type":"reply","card":1,"product":"coat","topic":"price","askers":1,"text":"羊毛大衣：399元"}`,
    ],
    [`skipped line 2: "announce": must be true or false`],
  )
}
