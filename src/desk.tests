import json
import unicode
import ./messages { Message }
import ./samples {
  announcement, answered, answered_with, comment, fact, feature, merge, sample_show,
}
import ./stock { Level }

pub fn desk_with_coat(start: MonotonicTime) -> Desk {
  var desk = Desk.new(sample_show())
  desk.handle(feature("coat", 0), start)
  desk
}

fn Desk.ask(edit self, viewers: Str, text: Text, now: MonotonicTime) {
  for viewer in viewers.words() { @handle(comment(viewer, 5, text), now) }
}

fn Desk.try_event(edit self, event: Event, now: MonotonicTime) -> Refusal? {
  @handle(event, now) catch refusal { return refusal }
  none
}

// Makes the one check that's due, which is answered after `delay`.
fn Desk.check_stock(edit self, now: MonotonicTime, delay: Duration, available: Int?) {
  [check] = @start_checks(now) else panic("one check is due")
  level = available.map(units => Level { available: units, valid_for_ms: none })
  @record_check(Checked { check, level }, now + delay)
}

fn Desk.send_reply(edit self, now: MonotonicTime) -> Text? {
  draft = try @next_reply(now)
  @mark_sent(draft, now)
  "{draft.reply.text} {draft.reply.askers}"
}

fn Desk.rows(edit self, now: MonotonicTime) -> List<Text>? {
  (try @redraw(now)).cards.map(row => "{row.caption} {row.askers}")
}

fn Desk.expired_askers(edit self, now: MonotonicTime) -> List<List<Text>> {
  @expire(now).map(handoff => handoff.askers.map(asker => asker.viewer))
}

// ## The studio's reports

test "a resent report doesn't put an old product back on air" {
  start = Clock.monotonic()
  var desk = desk_with_coat(start)
  desk.handle(feature("tea", 60_000), start)
  desk.handle(feature("coat", 0), start)
  desk.handle(comment("ann", 65_000, "多少钱"), start)
  expect desk.send_reply(start) == "西湖龙井：128元一罐 1"
}

// ## Expiry

test "a card lasts while its product is on air, and then waits for delayed viewers" {
  start = Clock.monotonic()
  var desk = desk_with_coat(start)
  desk.handle(comment("ann", 5, "尺码"), start)
  expect desk.expire(start + 1h).is_empty()

  desk.handle(feature("tea", 3_600_000), start + 1h)
  desk.handle(feature("kettle", 3_610_000), start + 1h + 10s)
  desk.handle(comment("bo", 3_599_000, "尺码"), start + 1h + 20s)
  expect desk.expire(start + 1h + 29_999ms).is_empty()
  expect desk.expired_askers(start + 1h + 30s) == [["ann", "bo"]]
  expect desk.close().is_empty()
}

test "a card is kept if its product comes back in time" {
  start = Clock.monotonic()
  var desk = desk_with_coat(start)
  desk.handle(comment("ann", 5, "尺码"), start)
  desk.handle(feature(none, 1000), start + 1s)
  desk.handle(feature("coat", 2000), start + 2s)
  expect desk.expire(start + 1h).is_empty()
}

test "a question about a product that's long gone still reaches support" {
  start = Clock.monotonic()
  var desk = desk_with_coat(start)
  desk.handle(feature("tea", 1000), start + 1s)
  desk.handle(comment("ann", 5, "尺码"), start + 1h)
  expect desk.expire(start + 1h + 29s).is_empty()
  expect desk.expired_askers(start + 1h + 30s) == [["ann"]]
}

// ## The host's screen

test "the screen has the product on air first, then the most askers, then the oldest card" {
  start = Clock.monotonic()
  var desk = desk_with_coat(start)
  desk.ask("ann bo cy", "龙井苦吗", start)
  desk.ask("ann ann ann ann", "起球吗", start)
  desk.ask("bo", "掉色吗", start)
  desk.ask("ann bo", "尺码", start)
  expect desk.rows(start) == some(["尺码 2", "起球吗 1", "掉色吗 1"])

  desk.handle(feature("tea", 1000), start + 1s)
  expect desk.rows(start + 1s) == some(["龙井苦吗 3", "尺码 2", "起球吗 1"])
}

test "the screen holds still for a second, but a closed card leaves it at once" {
  start = Clock.monotonic()
  var desk = desk_with_coat(start)
  desk.ask("ann", "尺码", start)
  expect desk.rows(start) == some(["尺码 1"])

  desk.ask("bo", "尺码", start)
  expect desk.rows(start + 999ms) is none
  expect desk.rows(start + 1s) == some(["尺码 2"])

  desk.handle(answered(1), start + 1s)
  expect desk.rows(start + 1s) == some([])
  expect desk.rows(start + 1h) is none
}

// The worker reads the clock again for each step, so a card can expire after `expire` has run.
test "an expired card leaves the screen at once, even before it has gone to support" {
  start = Clock.monotonic()
  var desk = desk_with_coat(start)
  desk.ask("ann", "龙井苦吗", start)
  expect desk.rows(start + each(0s, 29_500ms)) == some(["龙井苦吗 1"])
  expect desk.rows(start + 29_999ms) is none
  expect desk.rows(start + 30s) == some([])
  expect desk.expired_askers(start + 30s) == [["ann"]]
}

test "an answered card doesn't go to support, and a second tap closes no other" {
  start = Clock.monotonic()
  var desk = desk_with_coat(start)
  desk.ask("ann", "尺码", start)
  desk.handle(answered(1), start)
  desk.ask("bo", "尺码", start)
  desk.handle(answered(1), start)
  expect desk.close().map(handoff => (handoff.card, handoff.askers.size)) == [(2, 1)]
}

test "the screen keeps the first asker's words" {
  start = Clock.monotonic()
  var desk = desk_with_coat(start)
  desk.ask("ann", "尺码准吗", start)
  desk.ask("bo ann", "有XL吗", start)
  expect desk.rows(start) == some(["尺码准吗 2"])
}

test "a part may end at a space, or have the stops that make it a question, and is cut to fit" {
  (text, row): (Text, Text) = each(
    ("会起球吗\u{3000} 多少钱", "会起球吗"),
    ("多少钱？？ 起球！？", "起球！？"),
    ("多少钱？请问，\n谢谢", "请问， 谢谢"),
    ("多少钱？{"长".repeat(100)}吗", "{"长".repeat(19)}…"),
  )
  start = Clock.monotonic()
  var desk = desk_with_coat(start)
  desk.ask("ann", text, start)
  expect desk.rows(start) == some(["{row} 1"])
}

test "a long question is cut to fit the screen" {
  start = Clock.monotonic()
  var desk = desk_with_coat(start)
  desk.ask("ann", "{"长".repeat(100)}吗", start)
  expect desk.rows(start) == some(["{"长".repeat(19)}… 1"])
}

test "line breaks in a question don't push the other cards off the screen" {
  start = Clock.monotonic()
  var desk = desk_with_coat(start)
  desk.ask("ann", "起球{"\n".repeat(300)}吗", start)
  expect desk.rows(start) == some(["起球 吗 1"])
}

test "whatever a viewer types, the host sees one short line, and support gets it all" (
  before: Text,
  after: Text,
) {
  text = "{before} 尺码{each("", "\r\n", "\t", "\u{1b}[2J", "\u{2028}", "\u{202e}")} {after}"
  start = Clock.monotonic()
  var desk = desk_with_coat(start)
  desk.ask("ann", text, start)

  caption = (desk.redraw(start) else panic("the host is asked")).cards[0].caption
  expect not caption.is_blank() and unicode.display_width(caption) <= 40
  expect not caption.chars.any(char => char.is_unsafe_to_print())
  expect desk.close()[0].askers[0].question == text
}

// Most of these change their length when case and width are dropped.
table Part  | text: Str            | has_row: Bool {
  pills     | "会起球吗"           | true
  wide      | "是Ｖ领的吗"         | true
  longer    | "㍿ Straße好吗"      | true
  composed  | "cafe\u{301}色吗"    | true
  number    | "穿１，２００次行吗" | true
  accent    | "¨是啥"              | true
  named     | "大衣 ＡＢ重吗"      | true
  price     | "１号多少钱"         | false
  only_asks | "…请问😭"            | false
}

table Stop | text: Str {
  narrow   | "?"
  wide     | "，"
  small    | "﹗"
  period   | "｡"
  double   | "⁉\u{fe0f}"
}

test "each row on no topic has just its own part, as typed, wherever that is in the comment" (
  before: List<(Part, Stop)>,
  after: List<(Part, Stop)>,
) {
  parts = before + [(Part.price, Stop.wide)] + after
  space = each("", " ", "\u{3000}\n")
  text = parts.map(((part, stop)) => "{space}{part.text}{stop.text}{space}").join("")
  var expected = Map<Part, Text>()
  for (part, stop) in parts {
    if part.has_row and not expected.has(part) { expected[part] = "{part.text}{stop.text} 1" }
  }

  start = Clock.monotonic()
  var desk = Desk.new(Show { ..sample_show(), screen_cards: 20 })
  desk.handle(feature("coat", 0), start)
  desk.ask("ann", text, start)
  expect (desk.rows(start) else []) == expected.values()
  expect desk.close().all(handoff => handoff.askers[0].question == text)
}

// ## Handoffs

// The first three are on one topic, and the others are one question on none.
table Remark | text: Str {
  fit        | "尺码偏大吗"
  fit_again  | "尺码偏大吗？"
  sleeves    | "XL的袖子多长"
  pills      | "起球吗"
  pills_too  | "起球吗？"
}

// An asker as support reads them.
data Received is json.Json { viewer: Text, question: Text, later: List<Text>? }

test "support gets each viewer once, with all that they said on a topic, once and in order" (
  comments: List<(Bool, Remark)>,
) {
  start = Clock.monotonic()
  var desk = desk_with_coat(start), said = Map<Text?, Map<Text, List<Text>>>()
  for (is_ann, remark) in comments {
    viewer = if is_ann { "ann" } else { "bo" }
    topic: Text? = if remark is :pills | :pills_too { none } else { "size" }
    desk.ask(viewer, remark.text, start)
    said.get_or_insert(topic, Map()).get_or_insert(viewer, []).push_unique(remark.text)
  }

  desk.handle(feature("tea", 1000), start)
  handoffs = if each(false, true) { desk.close() } else { desk.expire(start + 1h) }
  expect handoffs.map(handoff => handoff.topic) == said.keys()
  for handoff in handoffs {
    expected = said[handoff.topic].map((viewer, words) => {
      has_later = handoff.topic is not none and words.size > 1
      Received { viewer, question: words[0], later: if has_later { words[1..] } else { none } }
    })

    sent = json.parse(Message.handoff(handoff).line())
    expect sent.at("askers").decode<List<Received>>() == expected
  }
}

// ## Replies

test "known facts are answered in turn, the most asked first, and never reach the host" {
  start = Clock.monotonic()
  var desk = desk_with_coat(start)
  desk.ask("ann ann ann", "包邮吗", start)
  desk.ask("bo cy", "多少钱", start)
  expect desk.rows(start) is none

  expect desk.send_reply(start) == "羊毛大衣：直播价399元 2"
  expect desk.send_reply(start + 1999ms) is none
  expect desk.send_reply(start + 2s) == "羊毛大衣：48小时内发货，全国包邮 1"
  expect desk.close().is_empty()
}

test "one viewer's questions on the product on air don't keep 500 delayed viewers waiting" {
  start = Clock.monotonic()
  var desk = desk_with_coat(start)
  for card in 1..=8 {
    desk.ask("ann", "{card}岁能穿吗", start)
    desk.handle(answered_with(card, "能穿"), start)
  }

  for card in 1..=8 { desk.ask("ann", "{card}岁能穿吗", start) }
  desk.handle(feature("tea", 1000), start)
  desk.handle(feature("coat", 60_000), start)
  for viewer in 0..500 { desk.handle(comment("v{viewer}", 50_000, "多少钱"), start) }
  expect desk.send_reply(start) == "西湖龙井：128元一罐 500"
  expect desk.send_reply(start + 2s) == "羊毛大衣：能穿 1"
}

test "viewers who ask just after a reply share the next one" {
  start = Clock.monotonic()
  var desk = desk_with_coat(start)
  desk.ask("ann", "多少钱", start)
  expect desk.send_reply(start) is not none

  desk.ask("bo cy", "多少钱", start + 1s)
  desk.ask("di", "龙井多少钱", start + 1s)
  expect desk.send_reply(start + 2s) == "西湖龙井：128元一罐 1"
  expect desk.send_reply(start + 14_999ms) is none
  expect desk.send_reply(start + 15s) == "羊毛大衣：直播价399元 2"
}

test "a fact that this product lacks is left to the host" {
  start = Clock.monotonic()
  var desk = desk_with_coat(start)
  desk.ask("ann", "水壶多少钱", start)
  expect desk.send_reply(start) is none and not desk.has_replies_waiting(start)
  expect desk.rows(start) == some(["水壶多少钱 1"])
}

// ## Changing answers

test "a fact replaces the show file's answer as given, for its own product and topic alone" {
  start = Clock.monotonic()
  var desk = desk_with_coat(start)
  desk.handle(fact("coat", "price", " 359元\n"), start)
  expect desk.send_reply(start) is none

  desk.ask("ann", "1号2号多少钱", start)
  desk.ask("ann", "包邮吗", start)
  expect desk.send_reply(start) == "羊毛大衣： 359元\n 1"
  expect desk.send_reply(start + 2s) == "羊毛大衣：48小时内发货，全国包邮 1"
  expect desk.send_reply(start + 4s) == "西湖龙井：128元一罐 1"
}

test "an open card goes to the host when its answer is withdrawn, and back when it has one" {
  start = Clock.monotonic()
  var desk = desk_with_coat(start)
  desk.ask("ann", "多少钱", start)
  desk.handle(fact("coat", "price", each("", " \t\r\n", "\u{3000}\u{a0}", "\u{200b}")), start)
  expect desk.send_reply(start) is none and not desk.has_replies_waiting(start)
  expect desk.rows(start) == some(["多少钱 1"])

  desk.handle(fact("coat", "price", "359元"), start + 1s)
  expect desk.rows(start + 1s) == some([])
  expect desk.send_reply(start + 1s) == "羊毛大衣：359元 1"
}

test "a blank in the show file is no answer either" {
  var show = sample_show()
  show.products[0].facts["price"] = each("", " \t\r\n", "\u{3000}\u{a0}", "\u{200b}")
  start = Clock.monotonic()
  var desk = Desk.new(show)
  desk.ask("ann", "1号多少钱", start)
  expect desk.send_reply(start) is none and not desk.has_replies_waiting(start)
  expect desk.rows(start) == some(["1号多少钱 1"])
}

test "no change to an answer shortens or restarts a gap" {
  start = Clock.monotonic()
  var desk = desk_with_coat(start)
  desk.ask("ann", "多少钱", start)
  expect desk.send_reply(start) is not none

  desk.ask("bo", "多少钱，尺码", start)
  desk.handle(fact("coat", "price", ""), start + 1s)
  desk.handle(fact("coat", "price", "359元"), start + 1s)
  desk.handle(fact("coat", "size", "尺码标准"), start + 1s)
  expect desk.send_reply(start + 1999ms) is none
  expect desk.send_reply(start + 2s) == "羊毛大衣：尺码标准 1"
  expect desk.send_reply(start + 14_999ms) is none
  expect desk.send_reply(start + 15s) == "羊毛大衣：359元 1"
}

test "the host's text answers that wording for that product, however its card closed" {
  start = Clock.monotonic()
  var desk = desk_with_coat(start)
  desk.ask("ann", "龙井苦吗", start)
  match each("still open", "answered", "expired", "replied to") {
    "answered" => desk.handle(answered(1), start)
    "expired" => expect desk.expired_askers(start + 30s) == [["ann"]]
    "replied to" => {
      desk.handle(answered_with(1, "有点苦"), start)
      desk.ask("ann", "龙井苦吗", start)
      expect desk.send_reply(start) == "西湖龙井：有点苦 1"
    }
    else => {}
  }

  later = start + 1h
  desk.handle(answered_with(1, "不苦"), later)
  desk.ask("bo", "苦吗", later)
  desk.ask("cy", "龙井很苦吗", later)
  desk.ask("di", "２号，苦吗？", later)
  expect desk.rows(later) == some(["苦吗 1", "龙井很苦吗 1"])
  expect desk.send_reply(later) == "西湖龙井：不苦 1"
  expect desk.send_reply(later + 1m) is none
}

test "a wording has a gap of its own" {
  start = Clock.monotonic()
  var desk = desk_with_coat(start)
  desk.ask("ann", "起球吗", start)
  desk.ask("ann", "掉色吗", start)
  desk.handle(answered_with(1, "不起球"), start)
  desk.handle(answered_with(2, "不掉色"), start)
  desk.ask("bo", "起球吗", start)
  expect desk.send_reply(start) == "羊毛大衣：不起球 1"

  desk.ask("cy di", "起球吗", start)
  desk.ask("cy", "掉色吗", start)
  desk.handle(answered_with(3, "基本不起球"), start + 1s)
  expect desk.send_reply(start + 2s) == "羊毛大衣：不掉色 1"
  expect desk.send_reply(start + 14_999ms) is none
  expect desk.send_reply(start + 15s) == "羊毛大衣：基本不起球 2"
}

test "a text that can't be saved is refused, and its card still closes" {
  (product, asked, refusal): (Text?, Text, Refusal) = each(
    ("coat", "有货吗", :on_stock),
    ("hat", "多少钱", :unknown_product("hat")),
    (none, "起球吗", :no_product),
  )
  start = Clock.monotonic()
  var desk = Desk.new(sample_show(), has_stock_service: false)
  desk.handle(feature(product, 0), start)
  desk.ask("ann", asked, start)
  expect desk.try_event(answered_with(1, each("好", "")), start) == refusal

  desk.ask("bo", asked, start)
  expect desk.send_reply(start) is none
  expect desk.close().map(handoff => handoff.card) == [2]
}

test "a text for a number that hasn't been given isn't kept for the card that gets it" {
  start = Clock.monotonic()
  var desk = desk_with_coat(start)
  expect desk.handle(answered_with(each(1, Int.max_value()), "好"), start) fails :unknown_card(_)
  expect desk.handle(answered(1), start) succeeds

  desk.ask("ann", "起球吗", start)
  expect desk.rows(start) == some(["起球吗 1"])
}

// ## Announcements

test "announcements go first and in order, at the usual pace, whichever product is on air" {
  start = Clock.monotonic()
  var desk = desk_with_coat(start)
  desk.ask("ann bo", "包邮吗", start)
  desk.ask("cy", "多少钱", start)
  desk.handle(announcement("tea", "price", "99元"), start)
  desk.handle(announcement("kettle", "shipping", "包邮"), start)
  desk.handle(announcement("coat", "price", "359元"), start)
  expect desk.send_reply(start) == "西湖龙井：99元 0"
  expect desk.send_reply(start + 1999ms) is none
  expect desk.send_reply(start + 2s)?.ends_with("：包邮 0") == true
  expect desk.send_reply(start + 4s) == "羊毛大衣：359元 1"
  expect desk.send_reply(start + 6s) == "羊毛大衣：48小时内发货，全国包邮 2"
  expect desk.send_reply(start + 1h) is none and not desk.has_replies_waiting(start + 1h)
}

test "an announcement waits out its question's gap, and only later announcements wait with it" {
  start = Clock.monotonic()
  var desk = desk_with_coat(start)
  desk.ask("ann", "多少钱", start)
  expect desk.send_reply(start) is not none

  desk.handle(announcement("coat", "price", "359元"), start)
  desk.handle(announcement("tea", "price", "99元"), start)
  desk.ask("bo cy", "龙井多少钱", start)
  desk.ask("di", "包邮吗", start)
  expect desk.send_reply(start + 2s) == "羊毛大衣：48小时内发货，全国包邮 1"
  expect desk.send_reply(start + 14_999ms) is none
  expect desk.send_reply(start + 15s) == "羊毛大衣：359元 0"
  expect desk.send_reply(start + 17s) == "西湖龙井：99元 2"
  expect desk.send_reply(start + 1h) is none
}

test "after an announcement, asking or announcing again waits for its question's gap" {
  (again, askers) =
    each((comment("ann", 5, "多少钱"), 1), (announcement("coat", "price", "359元"), 0))
  start = Clock.monotonic()
  var desk = desk_with_coat(start)
  desk.handle(announcement("coat", "price", "359元"), start)
  expect desk.send_reply(start) == "羊毛大衣：359元 0"

  desk.handle(again, start + 1s)
  expect desk.send_reply(start + 14_999ms) is none
  expect desk.send_reply(start + 15s) == "羊毛大衣：359元 {askers}"
}

test "a waiting announcement lasts only while its text is the answer" {
  (change, expected): (Event, List<Text>) = each(
    (fact("coat", "price", "359元"), ["羊毛大衣：359元 0", "西湖龙井：99元 0"]),
    (announcement("coat", "price", "359元"), ["羊毛大衣：359元 0", "西湖龙井：99元 0"]),
    (announcement("coat", "price", "339元"), ["西湖龙井：99元 0", "羊毛大衣：339元 0"]),
    (fact("coat", "price", "399元"), ["西湖龙井：99元 0"]),
    (answered_with(1, "399元"), ["西湖龙井：99元 0"]),
    (fact("coat", "price", ""), ["西湖龙井：99元 0"]),
    (announcement("coat", "price", "\u{200b}"), ["西湖龙井：99元 0"]),
  )
  start = Clock.monotonic()
  var desk = desk_with_coat(start)
  desk.ask("ann", "多少钱", start)
  desk.handle(answered(1), start)
  desk.handle(announcement("coat", "price", "359元"), start)
  desk.handle(announcement("tea", "price", "99元"), start)
  desk.handle(change, start)
  expect [0s, 2s, 1h].filter_map(later => desk.send_reply(start + later)) == expected
  expect not desk.has_replies_waiting(start + 1h)
}

test "an announcement has whichever card is open when it's written" {
  start = Clock.monotonic()
  var desk = desk_with_coat(start)
  desk.ask("ann", "龙井多少钱", start)
  desk.handle(announcement("tea", "price", "99元"), start)
  if each(false, true) { desk.handle(answered(1), start) } else { _ = desk.expire(start + 30s) }
  later = start + 30s
  expect desk.next_reply(later).map(draft => (draft.reply.card, draft.reply.askers)) == (none, 0)

  desk.ask("bo cy", "龙井贵吗", later)
  desk.handle(merge(2, 1), later)
  expect desk.next_reply(later)?.reply.card == 3
  expect desk.send_reply(later) == "西湖龙井：99元 2"
  expect desk.close().is_empty()
}

// ## Merging

test "a merged card leaves the screen at once, and its askers count once on the other" {
  start = Clock.monotonic()
  var desk = desk_with_coat(start)
  desk.ask("ann bo", "起球吗", start)
  desk.ask("cy bo", "容易起球吗", start)
  expect desk.rows(start) == some(["起球吗 2", "容易起球吗 2"])

  desk.handle(merge(2, 1), start)
  expect desk.rows(start) == some(["起球吗 3"])

  desk.ask("cy di", "多少钱？容易起球吗？起球吗？", start)
  expect desk.rows(start + 1s) == some(["起球吗 4"])
}

test "merged askers get the open card's deadline, or else a new card's" {
  (is_open, expiry) = each((true, 30s), (false, 50s))
  start = Clock.monotonic()
  var desk = desk_with_coat(start)
  desk.ask("ann", "龙井苦吗", start)
  desk.ask("bo", "龙井涩吗", start + 10s)
  if not is_open { desk.handle(answered(1), start + 10s) }
  desk.handle(merge(2, 1), start + 20s)
  expect desk.expire(start + expiry - 1ms).is_empty()
  expect desk.expired_askers(start + expiry).map(askers => askers.join(" "))
    == [if is_open { "ann bo" } else { "bo" }]
  expect desk.close().is_empty()
}

test "a merged wording loses its own answer, and goes by the other question's gap" {
  start = Clock.monotonic()
  var desk = desk_with_coat(start)
  desk.ask("ann", "多少钱", start)
  expect desk.send_reply(start) is not none

  desk.ask("bo", "贵吗", start)
  desk.handle(answered_with(2, "不贵"), start)
  desk.ask("cy", "贵吗", start)
  desk.handle(merge(3, 1), start + 1s)
  expect desk.send_reply(start + 14_999ms) is none
  expect desk.send_reply(start + 15s) == "羊毛大衣：直播价399元 1"

  desk.handle(answered_with(2, ""), start + 15s)
  desk.ask("di", "贵吗", start + 15s)
  expect desk.send_reply(start + 1h) is none
  expect desk.rows(start + 1h) == some(["贵吗 1"])
}

test "a wording that's merged into stock gets the service's count, and never a saved one" {
  start = Clock.monotonic()
  var desk = desk_with_coat(start)
  desk.ask("ann", "有货吗", start)
  desk.ask("bo", "还剩几件呢", start)
  desk.handle(answered_with(2, "还剩5件"), start)
  desk.ask("cy", "还剩几件呢", start)
  desk.handle(merge(3, 1), start)
  expect desk.handle(answered_with(each(2, 3), "还剩4件"), start) fails :on_stock
  expect desk.send_reply(start) is none

  desk.check_stock(start, 0s, 3)
  expect desk.send_reply(start) == "羊毛大衣：有货，还剩3件 2"
}

test "a closed card isn't merged, and nor is a newer one with its wording" {
  start = Clock.monotonic()
  var desk = desk_with_coat(start)
  desk.ask("ann", "起球吗", start)
  desk.ask("bo", "掉色吗", start)
  desk.handle(answered(2), start)
  desk.ask("cy", "掉色吗", start)
  desk.handle(each(merge(2, 1), merge(3, 2), merge(3, 3)), start)
  expect desk.close().map(handoff => (handoff.card, handoff.askers.size)) == [(1, 1), (3, 1)]
}

test "a merge is refused before it's ignored" {
  (card, into, refusal): (Int, Int, Refusal) = each(
    (4, 1, :unknown_card(4)),
    (1, 4, :unknown_card(4)),
    (2, 1, :opened_on_topic(2)),
    (2, 2, :opened_on_topic(2)),
    (1, 3, :different_products),
  )
  start = Clock.monotonic()
  var desk = desk_with_coat(start)
  for text in ["起球吗", "尺码", "龙井苦吗"] { desk.ask("ann", text, start) }
  if each(false, true) { _ = desk.close() }
  expect desk.try_event(merge(card, into), start) == refusal
}

// ## Stock

test "a stock answer that expires while it waits for its turn is checked again" {
  start = Clock.monotonic()
  var desk = desk_with_coat(start)
  desk.ask("ann", "有货吗", start)
  desk.check_stock(start, 8s, 7)
  desk.ask("bo cy", "多少钱", start + 8s)
  expect desk.send_reply(start + 8s) == "羊毛大衣：直播价399元 2"
  expect desk.send_reply(start + 10s) is none

  desk.check_stock(start + 10s, 1s, 0)
  expect desk.send_reply(start + 11s) == "羊毛大衣：暂时没货了 1"
}

test "the host sees a new stock question only while the service is failing" {
  start = Clock.monotonic()
  var desk = desk_with_coat(start)
  desk.ask("ann", "有货吗", start)
  expect desk.rows(start) is none

  desk.check_stock(start, 1s, none)
  expect desk.rows(start + 1s) == some(["有货吗 1"])

  desk.check_stock(start + 6s, 1s, 7)
  expect desk.send_reply(start + 7s) == "羊毛大衣：有货，还剩7件 1"
  expect desk.rows(start + 7s) == some([])
}

test "a stock card that has waited stock_life stays before the host, and can still get a count" {
  start = Clock.monotonic()
  var desk = desk_with_coat(start)
  desk.ask("ann", "有货吗", start)
  desk.ask("ann bo", "有货吗", start + 5s)
  expect desk.rows(start + 9999ms) is none
  expect desk.rows(start + 10s) == some(["有货吗 2"])
  expect desk.has_replies_waiting(start + 10s)

  desk.check_stock(start + 10s, 1s, 7)
  expect desk.rows(start + 11s) is none
  expect desk.send_reply(start + 11s) == "羊毛大衣：有货，还剩7件 2"
  expect desk.rows(start + 11s) == some([])
}

test "its wait counts from when it opened or its gap ended, whichever is later" {
  (asked, shown) = each((1s, 25s), (20s, 30s))
  start = Clock.monotonic()
  var desk = desk_with_coat(start)
  desk.ask("ann", "有货吗", start)
  desk.check_stock(start, 0s, 7)
  expect desk.send_reply(start) is not none

  if each(false, true) {
    desk.ask("bo", "还剩几件呢", start)
    desk.handle(merge(2, 1), start + asked)
  } else {
    desk.ask("bo", "有货吗", start + asked)
  }

  expect desk.rows(start + shown - 1ms) is none
  expect desk.redraw(start + shown)?.cards.map(row => row.topic) == some(["stock"])
}

test "stock is checked for the most askers first, then the product on air, then the oldest card" {
  start = Clock.monotonic()
  var desk = desk_with_coat(start)
  desk.ask("ann", "水壶龙井大衣有货吗", start)
  (more, expected): (Str, List<Text>) =
    each(("", ["coat", "kettle", "tea"]), ("bo", ["tea", "coat", "kettle"]))
  desk.ask(more, "龙井有货吗", start)
  expect desk.start_checks(start).map(check => check.product) == expected
}

test "stock isn't checked until it could be sent, or for no product" {
  start = Clock.monotonic()
  var desk = desk_with_coat(start)
  desk.ask("ann", "有货吗", start)
  desk.check_stock(start, 0s, 7)
  expect desk.send_reply(start) is not none

  desk.ask("bo", "有货吗", start)
  desk.handle(feature(none, 1000), start)
  desk.handle(comment("cy", 1000, "有货吗"), start)
  expect desk.start_checks(start + 14s).is_empty()
  expect desk.start_checks(start + 15s).map(check => check.product) == ["coat"]
}
