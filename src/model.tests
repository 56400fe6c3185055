// Plays generated shows on the desk and on a plain model, which calls none of the desk's code. The
// model counts whole seconds.
import random
import ./desk { Desk }
import ./messages { Event, Handoff }
import ./samples {
  announcement, answered, answered_with, comment, fact, feature, merge, sample_show,
}
import ./show { Show, Timing }
import ./stock { Check, Checked, Level }

type Person = ann | bo | cy

// The show file has no hat, so it can't be named.
table Item | keyword: Str | title: Str {
  coat     | "1号"        | "羊毛大衣"
  tea      | "龙井"       | "西湖龙井"
  hat      | ""           | ""
}

fn is_listed(item: Item?) -> Bool { item is some(:coat | :tea) }

table Theme | words: Str {
  price     | "多少钱"
  shipping  | "包邮吗"
  stock     | "有货吗"
  size      | "尺码"
  other     | "好不好呢"
  smell     | "有味道吗"
  gift      | "能送人吗"
  origin    | "哪里产的"
}

fn Theme.is_topic(self) -> Bool { self is :price | :shipping | :stock | :size }

fn Theme.topic(self) -> Text? {
  if @is_topic() { @name } else { none }
}

table Span | seconds: Int {
  instant  | 0
  second   | 1
  short    | 4
  long     | 15
}

type Step =
  | present(Item?)
  | resend(back: u8)
  | ask(Person, lag: Span, named: Item?, Theme)
  | ask_after_price(Person, named: Item?, Theme)
  | host_answers
  | host_saves(card: u8, is_blank: Bool)
  | host_merges(card: u8, into: u8)
  | set_fact(Item, Theme, is_blank: Bool)
  | announce(Item, Theme, is_blank: Bool)
  | repeat_fact(back: u8, is_announced: Bool)
  | stock_answers(is_up: Bool)
  | pass(Span)

type Seconds = Int where 1 <= it <= 40
type Life = Int where 2 <= it <= 40
type Slots = Int where 1 <= it <= 8

// The defaults are those in README.md.
data Rules {
  screen_cards: Slots = 3,
  linger: Seconds = 30,
  reply_gap: Seconds = 2,
  repeat_gap: Seconds = 15,
  stock_life: Life = 10,
}

fn Rules.show(self) -> Show {
  seconds = Timing {
    linger: 1s * @linger,
    reply_gap: 1s * @reply_gap,
    repeat_gap: 1s * @repeat_gap,
    stock_life: 1s * @stock_life,
  }

  Show { ..sample_show(), screen_cards: @screen_cards, seconds }
}

data Note {
  id: Int,
  item: Item?,
  theme: Theme,
  people: List<Person>,
  comments: List<(Person, Text)>,
  row: Text,  // the words that the host sees
  opened: Int,
  off_air_since: Int?,
}

// A reply. An announcement that nobody is waiting for has no note.
data Post { item: Item?, theme: Theme, note: Note? }

data Model {
  rules: Rules,
  pictures: List<Item?> = [none],    // what was on air in each second so far
  reports: List<(Item?, Int)> = [],  // those that were accepted, with the second that each starts
  notes: List<Note> = [],
  made: List<(Item?, Theme)> = [],  // what each note was opened on
  merges: List<(Item?, Theme, Theme)> = [],
  texts: List<(Item?, Theme, Text)> = [  // all that were saved, oldest first
    (:coat, :price, "直播价399元"),
    (:coat, :shipping, "48小时内发货，全国包邮"),
    (:tea, :price, "128元一罐"),
  ],
  announced: List<(Item?, Theme, Text)> = [],  // those that are still to be sent
  replies: List<(Post, Int)> = [],  // with when it was sent
  stock: List<(Item, Int?)> = [],  // each answer, with when it was asked for, or none if it failed
}

fn Model.now(self) -> Int { @pictures.size - 1 }
fn Model.on_air(self) -> Item? { @pictures[@now()] }

fn Model.present(edit self, item: Item?, from: Int) {
  if @reports.find_last_where(report => report == (item, from)) is some(earlier)
      and not @reports[earlier + 1..].any(((_, start)) => start <= from) {
    return
  }

  @reports.push((item, from))
  now = @now()
  for second in from..=now { @pictures[second] = item }
  for edit note in @notes {
    if note.item == item { note.off_air_since = none }
    if note.item != item and note.off_air_since is none { note.off_air_since = now }
  }
}

fn Model.counts_as(self, item: Item?, asked: Theme) -> Theme {
  var theme = asked
  for (merged_item, from, into) in @merges {
    if merged_item == item and from == theme { theme = into }
  }

  theme
}

fn Model.ask(edit self, person: Person, item: Item?, asked: Theme, words: Text, part: Text) {
  theme = @counts_as(item, asked)
  if edit @notes.first_where(note => note.item == item and note.theme == theme) is some(note) {
    if theme.is_topic() or not note.people.has(person) {
      note.comments.push_unique((person, words))
    }

    note.people.push_unique(person)
    return
  }

  @made.push((item, theme))
  off_air_since = if item == @on_air() { none } else { some(@now()) }
  comments: List<(Person, Text)> = [(person, words)]
  row = if theme.is_topic() { words } else { part }
  opened = @now()
  @notes.push(Note {
    id: @made.size,
    item,
    theme,
    people: [person],
    comments,
    row,
    opened,
    off_air_since,
  })
}

// These four return false for a refusal.
fn Model.save(edit self, item: Item?, theme: Theme, text: Text) -> Bool {
  if not is_listed(item) or theme == :stock { return false }
  @texts.push((item, theme, text))
  @announced.retain(each => each.0 != item or each.1 != theme or each.2 == text)
  true
}

fn Model.fact(edit self, item: Item?, theme: Theme, text: Text, is_announced: Bool) -> Bool {
  if not theme.is_topic() or not @save(item, theme, text) { return false }
  if is_announced and text != " " { @announced.push_unique((item, theme, text)) }
  true
}

fn Model.answer(edit self, id: Int, text: Text) -> Bool {
  @notes.retain(note => note.id != id)
  (item, theme) = @made.get(id - 1) else return false
  @save(item, @counts_as(item, theme), text)
}

fn Model.merge(edit self, id: Int, into_id: Int) -> Bool {
  (item, theme) = @made.get(id - 1) else return false
  (into_item, into_theme) = @made.get(into_id - 1) else return false
  if theme.is_topic() or item != into_item { return false }

  into = @counts_as(item, into_theme)
  if theme != into and @notes.find_where(note => note.id == id) is some(at) {
    @merges.push((item, theme, into))
    merged = @notes.remove(at)
    for (person, words) in merged.comments { @ask(person, item, into, words, merged.row) }
  }

  true
}

fn Model.reply_order(self) -> List<Note> {
  on_air_first =
    @notes.filter(note => note.item == @on_air()) + @notes.filter(note => note.item != @on_air())
  on_air_first.sorted_by(note => -note.people.size)
}

fn Model.screen_order(self) -> List<Note> {
  most_asked = @notes.sorted_by(note => -note.people.size)
  most_asked.filter(note => note.item == @on_air())
    + most_asked.filter(note => note.item != @on_air())
}

fn Model.text_for(self, item: Item?, theme: Theme) -> Text? {
  (_, _, text) = try @texts.last_where(each => each.0 == item and each.1 == theme)
  if text == " " { none } else { text }
}

fn Model.is_fresh(self, asked: Int) -> Bool { @now() - asked < @rules.stock_life - 1 }

fn Model.is_repeat(self, item: Item?, theme: Theme) -> Bool {
  @replies.any(((sent, time)) => {
    sent.item == item and sent.theme == theme and @now() - time < @rules.repeat_gap
  })
}

fn Model.announced_text(self, item: Item?, theme: Theme) -> Text? {
  (try @announced.first_where(each => each.0 == item and each.1 == theme)).2
}

fn Model.next_reply(self) -> Post? {
  if @replies.any(((_, time)) => @now() - time < @rules.reply_gap) { return none }
  if @announced.first() is some((item, theme, _)) and not @is_repeat(item, theme) {
    open = @notes.filter(note => note.item == item and note.theme == theme)
    return Post { item, theme, note: open.first() }
  }

  for note in @reply_order() {
    (item, theme) = (note.item, note.theme)
    if @is_repeat(item, theme) or @announced_text(item, theme) is not none { continue }
    has_count = theme == :stock
      and @stock.last_where(each => item == each.0) is some((_, some(asked)))
      and @is_fresh(asked)
    if @text_for(item, theme) is not none or has_count { return Post { item, theme, note } }
  }

  none
}

// It counts from when the note opened or its subject's gap ended, whichever is later.
fn Model.seconds_waited(self, note: Note) -> Int {
  var since = note.opened
  for (sent, time) in @replies {
    if sent.item == note.item and sent.theme == note.theme {
      since = max(since, time + @rules.repeat_gap)
    }
  }

  @now() - since
}

fn Model.screen(self) -> List<Note> {
  copy @screen_order()
    .filter(note => {
      if note.theme == :stock and is_listed(note.item) {
        @stock.last_where(((item, _)) => note.item == item) is some((_, none))
          or @seconds_waited(note) >= @rules.stock_life
      } else {
        @text_for(note.item, note.theme) is none
      }
    })
    .first_items(@rules.screen_cards)
}

type Studio {
  start: MonotonicTime,
  desk: Desk,
  model: Model,
  checks: List<(Check, Int)>,
  rows: List<(Int, Int, Text)>,
}

fn Studio.now(self) -> MonotonicTime { @start + 1s * @model.now() }

fn Studio.report(edit self, item: Item?, from: Int) {
  @desk.handle(feature(item.map(each => copy each.name), from * 1000), @now())
  @model.present(item, from)
}

fn Studio.accepts(edit self, event: Event) -> Bool {
  @desk.handle(event, @now()) catch _ { return false }
  true
}

// Half of the choices are open cards. The rest are any number up to the next one to be given.
fn Studio.card(self, choice: u8) -> Int {
  if choice % 2 == 0 and not @model.notes.is_empty() {
    @model.notes[choice / 2 % @model.notes.size].id
  } else {
    1 + choice / 2 % (@model.made.size + 1)
  }
}

// No two new answers are alike, so a reply shows which one it came from.
fn Studio.new_text(self, is_blank: Bool) -> Text {
  if is_blank { " " } else { "answer {@model.texts.size}" }
}

fn Studio.send_fact(edit self, item: Item, theme: Theme, text: Text, is_announced: Bool) {
  event = if is_announced {
    announcement(item.name, theme.name, text)
  } else {
    fact(item.name, theme.name, text)
  }

  expect @accepts(event) == @model.fact(item, theme, text, is_announced)
}

fn Studio.play(edit self, step: Step) {
  now = @now()
  match step {
    :present(item) => @report(item, @model.now())
    :resend(back) => if @model.reports.last_items(back % 8 + 1).first() is some((item, from)) {
      @report(item, from)
    }
    :ask(person, lag, named, theme) => {
      watched = max(@model.now() - lag.seconds, 0)
      words = "{named?.keyword else ""}{theme.words}"
      @desk.handle(comment(person.name, watched * 1000, words), now)
      item = if is_listed(named) { named } else { @model.pictures[watched] }
      @model.ask(person, item, theme, words, words)
    }
    :ask_after_price(person, named, theme) => {
      words = "{named?.keyword else ""}多少钱？{theme.words}！"
      @desk.handle(comment(person.name, @model.now() * 1000, words), now)
      item = if is_listed(named) { named } else { @model.on_air() }
      @model.ask(person, item, :price, words, words)
      @model.ask(person, item, theme, words, "{theme.words}！")
    }
    :host_answers => if @rows.first() is some((id, _, _)) {
      @desk.handle(answered(id), now)
      @model.notes.retain(note => note.id != id)
    }
    :host_saves(card, is_blank) => {
      id = @card(card)
      text = @new_text(is_blank)
      expect @accepts(answered_with(id, text)) == @model.answer(id, text)
    }
    :host_merges(card, into) => {
      (id, into_id) = (@card(card), @card(into))
      expect @accepts(merge(id, into_id)) == @model.merge(id, into_id)
    }
    :set_fact(item, theme, is_blank) => @send_fact(item, theme, @new_text(is_blank), false)
    :announce(item, theme, is_blank) => @send_fact(item, theme, @new_text(is_blank), true)
    :repeat_fact(back, is_announced) => {
      if @model.texts.last_items(back % 4 + 1).first() is some((some(item), theme, text)) {
        @send_fact(item, theme, text, is_announced)
      }
    }
    :stock_answers(is_up) => if @checks.pop() is some((check, asked)) {
      level = if is_up { some(Level { available: 7, valid_for_ms: none }) } else { none }
      @desk.record_check(Checked { check, level }, now)
      item = Item.from_name(check.product) else panic("only items are checked")
      @model.stock.push((item, if is_up and @model.is_fresh(asked) { asked } else { none }))
    }
    :pass(span) => for _ in 0..span.seconds { @pass_a_second() }
  }
}

fn Studio.pass_a_second(edit self) {
  @model.pictures.push(@model.on_air())
  now = @now()
  second = @model.now()

  expired = @model.notes.filter(note => note.off_air_since == second - @model.rules.linger)
  @model.notes.retain(note => not expired.has(note))
  expect @desk.expire(now).map(handoff => summary(handoff)).sorted()
    == expired.map(note => note.summary())

  draft = @desk.next_reply(now)
  expected = @model.next_reply()
  expect draft.map(each => (each.reply.card, each.reply.askers))
    == expected.map(post => (post.note?.id, post.note?.people.size else 0))
  if draft is some(sent) and expected is some(post) {
    (item, theme) = (post.item, post.theme)
    answer =
      @model.announced_text(item, theme) else @model.text_for(item, theme) else "有货，还剩7件"
    expect sent.reply.text == "{item?.title else ""}：{answer}"
    expect sent.reply.topic == theme.topic()
    @desk.mark_sent(sent, now)
    @model.replies.push((post, second))
    @model.notes.retain(note => note != post.note)
    @model.announced.retain(each => each.0 != item or each.1 != theme)
  }

  expect @desk.has_announcements() != @model.announced.is_empty()

  checks = @desk.start_checks(now)
  checked = checks.map(check => Item.from_name(check.product))
  expect checked
    == @model.reply_order()
      .filter(note => note.theme == :stock and checked.has(note.item))
      .map(note => note.item)
  for check in checks { @checks.push((check, second)) }
  if @desk.redraw(now) is some(view) {
    @rows = view.cards.map(row => (row.card, row.askers, row.caption))
  }

  expect @rows == @model.screen().map(note => (note.id, note.people.size, note.row))
}

fn Note.summary(self) -> (Int, Text) {
  askers = @people.map(person => {
    "{person.name} {@comments.filter(each => each.0 == person).map(each => each.1)}"
  })

  (@id, "{@item?.name else "-"} {@theme.topic() else "-"} {askers}")
}

fn summary(handoff: Handoff) -> (Int, Text) {
  askers =
    handoff.askers.map(asker => "{asker.viewer} {List.filled(1, asker.question) + asker.later}")
  (handoff.card, "{handoff.product else "-"} {handoff.topic else "-"} {askers}")
}

fn compare(show: Show, rules: Rules, steps: [Step]) {
  var studio = Studio {
    start: Clock.monotonic(),
    desk: Desk.new(show),
    model: Model { rules },
    checks: [],
    rows: [],
  }

  // Generated lists are short, so the steps are played several times over.
  for _ in 0..4 {
    for step in steps { studio.play(step) }
    studio.pass_a_second()
  }

  expect studio.desk.close().map(handoff => summary(handoff)).sorted()
    == studio.model.notes.map(note => note.summary())
}

test "the desk agrees with a plain model" (steps: List<Step>) {
  compare(sample_show(), Rules {}, steps)
}

test "it does so with any settings" (rules: Rules, steps: List<Step>) {
  compare(rules.show(), rules, steps)
}

fn pick<T: Copy>(edit rng: random.Rng, choices: [T]) -> T { choices[rng.below(choices.size)] }

fn busy_step(edit rng: random.Rng) -> Step {
  item: Item? = Item.all.get(rng.below(Item.all.size + 1))
  match rng.below(13) {
    0 => :present(item)
    1 => :host_answers
    2 => :stock_answers(rng.below(3) > 0)
    3 | 4 => :pass(pick(edit rng, Span.all))
    5 => :resend(u8(rng.below(8)))
    6 | 7 => :ask_after_price(pick(edit rng, Person.all), item, pick(edit rng, Theme.all))
    else => {
      :ask(pick(edit rng, Person.all), pick(edit rng, Span.all), item, pick(edit rng, Theme.all))
    }
  }
}

// Most merges between two cards at random are refused, so there are many of them.
fn host_step(edit rng: random.Rng) -> Step {
  match rng.below(12) {
    0 => :set_fact(pick(edit rng, Item.all), pick(edit rng, Theme.all), rng.below(3) == 0)
    1 | 2 => :host_saves(u8(rng.below(256)), rng.below(3) == 0)
    else => :host_merges(u8(rng.below(256)), u8(rng.below(256)))
  }
}

fn announcing_step(edit rng: random.Rng) -> Step {
  if rng.below(3) == 0 { return :repeat_fact(u8(rng.below(4)), rng.below(2) == 0) }
  :announce(pick(edit rng, Item.all), pick(edit rng, Theme.all), rng.below(6) == 0)
}

// Short shows seldom fill the screen, or have replies waiting for their turn.
test "it does so in a long, busy show" {
  var rng = random.new(each(0..20))
  (has_changes, has_announcements) = each((false, false), (true, false), (true, true))
  rules = Rules {
    screen_cards: 1 + rng.below(8),
    linger: 1 + rng.below(40),
    reply_gap: 1 + rng.below(6),
    repeat_gap: 1 + rng.below(30),
    stock_life: 2 + rng.below(20),
  }

  var steps = List<Step>()
  for _ in 0..80 {
    steps.push(busy_step(edit rng))
    if has_changes { steps.push(host_step(edit rng)) }
    if has_announcements { steps.push(announcing_step(edit rng)) }
  }

  compare(rules.show(), rules, steps)
}
