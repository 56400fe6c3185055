// These tests run the real main on a simulated machine. The runs whose whole output is given
// are in whole_runs.tests.
import json
import server/scenarios {
  CommandResult, FakeResponse, HostProcess, PeerRequest, PeerResponse, Peers, peer_address,
  run_command, set_peer, start_command, wait, write_file,
}
import unix { SignalKind }
import ./messages { Event, Handoff, Message, Reply }
import ./samples { announcement, answered, comment, fact, feature, sample_show, show_file }
import ./show { Product, Timing }

// Each answer's count is its number among the calls, so a reply shows which call it came from.
// A test may set `body` to have another answer.
shared type Warehouse { calls: List<(Text, Moment)> = [], body: Text? = none }

Warehouse is Peers {
  fn respond(edit self, request: PeerRequest) -> FakeResponse {
    ["GET", "stock", product] = request.route else return FakeResponse { status: 404 }
    @calls.push((product, request.at))
    FakeResponse { body: @body else "\{\"available\": {@calls.size}\}", delay_ms: 3000 }
  }
}

with scenarios
with Peers = Warehouse {}

const readme: [u8] = embed "../README.md"
const demo_feed: [u8] = embed "../demo/feed.jsonl"

pub const empty_screen = `{"type":"screen","cards":[]}`

pub const no_service_notice =
  "question-cards: STOCK_URL isn't set, so stock questions go to the host\n"

// ## Driving the worker

fn with_studio(scene: fn()) {
  variables: [Str] = ["STOCK_URL={peer_address("stock")}"]
  scenarios.run(
    main,
    autostart: false,
    settings: variables,
    files: [("show.json", show_file)],
    scene,
  )
}

pub fn without_stock_service(scene: fn()) {
  scenarios.run(main, autostart: false, files: [("show.json", show_file)], scene)
}

fn start_with(show: Show) -> HostProcess {
  write_file("other.json", json.encode(show))
  start_command("other.json")
}

fn lines_of(events: [Event]) -> Text { events.map(event => "{json.encode(event)}\n").join("") }

fn type_events(worker: HostProcess, events: [Event]) { worker.type_text(lines_of(events)) }

// ## Reading what it wrote

fn printed(worker: HostProcess) -> List<Message> {
  worker.stdout().lines().map(line => json.decode<Message>(line))
}

fn replies(worker: HostProcess) -> List<Reply> {
  printed(worker).filter_map(message => if message is :reply(each) { each } else { none })
}

fn handoffs_in(messages: [Message]) -> List<Handoff> {
  messages.filter_map(message => if message is :handoff(each) { each } else { none })
}

fn handoffs(worker: HostProcess) -> List<Handoff> { handoffs_in(printed(worker)) }

fn rescued(worker: HostProcess) -> List<Handoff> {
  handoffs_in(worker.stderr().lines().filter_map(line => json.try_decode<Message>(line)))
}

fn shows(message: Message, topic: Str) -> Bool {
  message is :screen(view) and view.cards.any(row => row.topic == topic)
}

// Returns each reply that's printed before the worker ends, with when it was first seen.
fn watch_replies(worker: HostProcess) -> List<(Reply, Moment)> {
  var seen = List<(Reply, Moment)>()
  loop {
    has_ended = worker.wait_for_exit(250ms) is not none
    for reply in replies(worker)[seen.size..] { seen.push((reply, Clock.now())) }
    if has_ended { return seen }
  }
}

// A reply may go out between two viewers' comments, so this adds up each subject's cards.
fn askers_served(worker: HostProcess) -> List<Int> {
  var served = Map<(Text?, Text?), Int>()
  for reply in replies(worker) {
    served.get_or_insert((reply.product, reply.topic), 0) += reply.askers
  }

  for handoff in handoffs(worker) + rescued(worker) {
    served.get_or_insert((handoff.product, handoff.topic), 0) += handoff.askers.size
  }

  served.values()
}

// ## Starting

test "the demo prints what README.md shows" {
  without_stock_service(() => {
    run = run_command("show.json", input: demo_feed)
    expect run.exit_code == 0 and run.stderr == no_service_notice
    block = run.stdout.lines().map(line => "    {line}\n").join("")
    expect readme.contains("prints this:\n\n{block}\n")
  })
}

test "a show file that's missing or wrong is refused" {
  with_studio(() => {
    expect run_command("show.json") == CommandResult { stdout: "{empty_screen}\n" }
    expect run_command("missing.json").exit_code == 2

    write_file("typo.json", `{"products": [], "topics": [], "topcs": []}`)
    expect run_command("typo.json").exit_code == 2

    write_file("bad.json", `{"products": [{"id": "hat", "name": ""}], "topics": []}`)
    expect run_command("bad.json") == CommandResult {
      exit_code: 2,
      stderr: "question-cards: \"hat\" has a blank name or keyword\n",
    }
  })
}

test "the worker doesn't start with a STOCK_URL that's wrong" {
  variables: [Str] = ["STOCK_URL=warehouse"]
  files = [("show.json", show_file)]
  scenarios.run(main, autostart: false, settings: variables, files: files, () => {
    run = run_command("show.json")
    expect run.exit_code == 2 and run.stdout.is_empty() and run.stderr.contains("STOCK_URL")
  })
}

test "a run that follows a kill clears the cards that were left on the screen" {
  with_studio(() => {
    killed = start_command("show.json")
    type_events(killed, [comment("ann", 5, "尺码准吗")])
    wait(1s)
    killed.signal(:kill)
    expect shows(printed(killed).last() else panic("it drew the card"), "size")

    worker = start_command("show.json")
    wait(50ms)
    expect worker.stdout().lines() == [empty_screen]
  })
}

test "whatever a run reads, it first clears the screen, and that delays no card" {
  input = each("", "not json\n", lines_of([answered(1)]), lines_of([comment("bo", 5, "1号多少钱")]))
  with_studio(() => {
    worker = start_command("show.json")
    worker.type_text(input)
    type_events(worker, [comment("ann", 5, "尺码")])
    wait(150ms)
    expect worker.stdout().lines().first() == empty_screen
    expect printed(worker).any(message => shows(message, "size"))
  })
}

// ## Reading the feed

test "a line may arrive in pieces, with a pause inside a character" {
  line = lines_of([comment("ann", 5, "尺码")])
  with_studio(() => {
    worker = start_command("show.json")
    worker.type_bytes(line.bytes[..line.size - 5])
    wait(1s)
    worker.type_bytes(line.bytes[line.size - 5..])
    worker.close_input()
    expect worker.wait_for_exit(1s) == 0
    expect handoffs(worker).map(handoff => handoff.topic) == ["size"]
  })
}

test "a position with a fraction is rounded down" {
  input = [
    `{"type":"feature","position_ms":0,"product":"coat"}`,
    `{"type":"feature","position_ms":60000.5,"product":"tea"}`,
    `{"type":"comment","viewer":"ann","position_ms":60000.25,"text":"尺码"}`,
    `{"type":"comment","viewer":"bo","position_ms":59999.9,"text":"尺码"}`,
  ]
  with_studio(() => {
    worker = start_command("show.json")
    worker.type_text(input.join("\n"))
    worker.close_input()
    expect worker.wait_for_exit(1s) == 0
    expect handoffs(worker).map(handoff => (handoff.product, handoff.askers[0].viewer))
      == [("tea", "ann"), ("coat", "bo")]
  })
}

test "a bad line is reported, and the show goes on" {
  bad_line = each(
    "not json",
    `{"type":"dance"}`,
    `{"type":"comment","viewer":"bo","position_ms":-1,"text":"尺码"}`,
    `{"type":"comment","viewer":"","position_ms":1,"text":"尺码"}`,
  )
  input = "{lines_of([feature("coat", 0)])}\n{bad_line}\n{lines_of([comment("ann", 5, "尺码")])}"
  with_studio(() => {
    run = run_command("show.json", input: input)
    expect run.exit_code == 1 and run.stderr.starts_with("question-cards: skipped line 3: ")
    expect run.stdout.contains(
      `"product":"coat","topic":"size","reason":"show_ended","askers":[{"viewer":"ann","question":"尺码"}]`
    )
  })
}

test "the line after a bad one is read, even if it comes with the end of the input" {
  input = "{"not json\n".repeat(3)}{json.encode(comment("ann", 5, "尺码"))}"
  with_studio(() => {
    run = run_command("show.json", input: input)
    expect run.stderr.lines().size == 3 and run.stdout.contains(`"viewer":"ann"`)
  })
}

test "a product that the show file lacks is reported, and keeps its viewers' questions" {
  with_studio(() => {
    worker = start_command("show.json")
    type_events(worker, [
      feature("coat", 0),
      feature("hat", 1000),
      feature("hat", 1000),
      comment("ann", 999, "多少钱"),
      comment("bo", 1000, "多少钱，有货吗"),
    ])
    wait(5s)
    worker.close_input()
    expect worker.wait_for_exit(1s) == 1
    expect worker.stderr() == "question-cards: line 2: the show has no product hat\n"
    expect replies(worker).map(reply => (reply.product, reply.askers)) == [("coat", 1)]
    expect printed(worker).any(message => shows(message, "price") and shows(message, "stock"))
    expect handoffs(worker).map(handoff => (handoff.product, handoff.topic))
      == [("hat", "price"), ("hat", "stock")]
    expect Peers.calls.is_empty()
  })
}

test "a fact that's refused is logged with its line number, and changes nothing" {
  (refused, message) = each(
    (`"product":"coat","topic":"price"`, "skipped line 3: "),
    (`"product":"coat","topic":"price","text":null`, "skipped line 3: "),
    (`"product":"coat","topic":"stock","text":"5件"`, "line 3: an answer about stock "),
    (`"product":"coat","topic":"stock","text":""`, "line 3: an answer about stock "),
    (`"product":"hat","topic":"price","text":"59元"`, "line 3: the show has no product hat"),
    (`"product":"coat","topic":"color","text":"红"`, "line 3: the show has no topic color"),
  )
  asked = lines_of([feature("coat", 0), comment("ann", 5, "多少钱，有货吗")])
  without_stock_service(() => {
    run = run_command("show.json", input: "{asked}\{\"type\":\"fact\",{refused}\}\n")
    expect run.exit_code == 1 and run.stderr.contains("question-cards: {message}")
    expect run.stdout == run_command("show.json", input: asked).stdout
  })
}

test "an answer whose text is null changes no answer, and one that isn't text is a bad line" {
  (text, exit_code, askers) = each(("null", 0, 1), ("5", 1, 2))
  input = [
    lines_of([feature("coat", 0), comment("ann", 5, "多少钱")]),
    "\{\"type\":\"answered\",\"card\":1,\"text\":{text}\}\n",
    lines_of([comment("bo", 5, "多少钱")]),
  ]
  with_studio(() => {
    run = run_command("show.json", input: input.join(""))
    expect run.exit_code == exit_code
    expect run.stdout.contains("\"askers\":{askers},\"text\":\"羊毛大衣：直播价399元\"")
  })
}

// ## The host and support

test "the host sees a card, and answers it" {
  with_studio(() => {
    worker = start_command("show.json")
    type_events(worker, [feature("coat", 0), comment("ann", 5, "尺码准吗")])
    wait(1s)
    worker.type_text(`{"type":"answered","card":1}`)
    worker.close_input()
    expect worker.wait_for_exit(1s) == 0
    expect worker.stdout().lines() == [
      empty_screen,
      `{"type":"screen","cards":[{"card":1,"product":"coat","topic":"size","question":"尺码准吗","askers":1}]}`,
      `{"type":"screen","cards":[]}`,
    ]
  })
}

test "support gets each unanswered card with its askers" {
  input = [
    `{"type":"feature","product":"coat","position_ms":0}`,
    `{"type":"feature","product":"tea","position_ms":60000}`,
    `{"type":"comment","viewer":"ann","position_ms":55000,"text":"尺码准吗"}`,
    `{"type":"comment","viewer":"bo","position_ms":61000,"text":"1号有XL吗"}`,
    `{"type":"comment","viewer":"ann","position_ms":56000,"text":"尺码！"}`,
    `{"type":"comment","viewer":"cy","position_ms":61000,"text":"苦不苦？"}`,
  ]
  with_studio(() => {
    run = run_command("show.json", input: input.join("\n"))
    expect run.exit_code == 0
    expect run.stdout.lines().filter(line => line.contains("handoff")) == [
      `{"type":"handoff","card":1,"product":"coat","topic":"size","reason":"show_ended","askers":[{"viewer":"ann","question":"尺码准吗","later":["尺码！"]},{"viewer":"bo","question":"1号有XL吗"}]}`,
      `{"type":"handoff","card":2,"product":"tea","reason":"show_ended","askers":[{"viewer":"cy","question":"苦不苦？"}]}`,
    ]
  })
}

test "support gets a viewer's later words on a topic" {
  input = lines_of([comment("ann", 1, "尺码偏大吗"), comment("ann", 2, "XL的袖子多长")])
  with_studio(() => {
    expect run_command("show.json", input: input).stdout
      .contains(`"askers":[{"viewer":"ann","question":"尺码偏大吗","later":["XL的袖子多长"]}]`)
  })
}

test "a card expires on time while the feed is silent" {
  with_studio(() => {
    worker = start_command("show.json")
    type_events(worker, [feature("coat", 0), comment("ann", 5, "尺码"), feature("tea", 9000)])
    wait(29s)
    expect handoffs(worker).is_empty()
    wait(2s)
    expect handoffs(worker).map(handoff => handoff.reason) == [:expired]
  })
}

test "cards that expire together all reach support" {
  with_studio(() => {
    worker = start_command("show.json")
    type_events(worker, [feature("coat", 0)])
    for number in 0..30 {
      type_events(worker, [comment("v{number}", 5, "{number}斤能穿吗")])
    }

    type_events(worker, [feature("tea", 9000)])
    wait(31s)
    expect handoffs(worker).map(handoff => handoff.askers.map(asker => asker.viewer))
      == List.filled_by(30, number => List.filled(1, "v{number}"))
  })
}

// ## The last replies

test "the last replies keep their pace after the feed ends" {
  with_studio(() => {
    worker = start_command("show.json")
    type_events(worker, [
      feature("tea", 0),
      comment("ann", 5, "多少钱"),
      comment("bo", 5, "1号多少钱"),
    ])
    worker.close_input()
    wait(1900ms)
    expect worker.stdout().lines() == [
      empty_screen,
      `{"type":"reply","card":1,"product":"tea","topic":"price","askers":1,"text":"西湖龙井：128元一罐"}`,
    ]
    expect worker.wait_for_exit(1s) == 0
    expect replies(worker).map(reply => reply.product) == ["tea", "coat"]
  })
}

test "a reply whose turn doesn't come before the end goes to support" {
  linger = each(30s, 5s, 45s)
  with_studio(() => {
    worker = start_with(Show { ..sample_show(), seconds: Timing { linger, reply_gap: 1h } })
    type_events(worker, [feature("coat", 0), comment("ann", 5, "多少钱，包邮吗")])
    worker.close_input()
    expect worker.wait_for_exit(linger - 1s) is none
    expect worker.wait_for_exit(2s) == 0
    expect replies(worker).map(reply => reply.topic) == ["price"]
    expect handoffs(worker).map(handoff => handoff.topic) == ["shipping"]
  })
}

test "a reply that's waiting for its turn gives the price as it is by then" {
  with_studio(() => {
    worker = start_command("show.json")
    type_events(worker, [feature("coat", 0), comment("ann", 5, "多少钱")])
    wait(1s)
    type_events(worker, [comment("bo", 5, "多少钱")])
    wait(13s)
    type_events(worker, [fact("coat", "price", "359元")])
    worker.close_input()
    expect worker.wait_for_exit(2s) == 0
    expect replies(worker).map(reply => reply.text) == ["羊毛大衣：直播价399元", "羊毛大衣：359元"]
  })
}

test "announcements go on after the feed ends, even once the cards have gone to support" {
  is_stopped = each(false, true)
  with_studio(() => {
    worker = start_with(Show { ..sample_show(), seconds: Timing { linger: 5s } })
    type_events(worker, [feature("coat", 0), comment("ann", 5, "多少钱，尺码")])
    wait(1s)
    type_events(worker, [
      announcement("coat", "price", "359元"),
      announcement("tea", "price", "99元"),
    ])
    worker.close_input()
    expect worker.wait_for_exit(6s) is none
    expect handoffs(worker).map(handoff => handoff.topic) == ["size"]
    expect worker.stdout().lines().last() == empty_screen

    expect worker.wait_for_exit(7900ms) is none and replies(worker).size == 1
    if is_stopped {
      worker.signal(:term)
      expect worker.wait_for_exit(50ms) == 143 and replies(worker).size == 1
    } else {
      expect worker.wait_for_exit(3s) == 0
      expect replies(worker)[1..].map(reply => reply.text) == ["羊毛大衣：359元", "西湖龙井：99元"]
    }
  })
}

// ## Stock

test "with no stock service, the host gets the stock questions, and nothing waits for one" {
  without_stock_service(() => {
    worker = start_command("show.json")
    type_events(worker, [feature("coat", 0), comment("ann", 5, "有货吗")])
    wait(200ms)
    expect printed(worker).any(message => shows(message, "stock"))

    wait(1m)
    type_events(worker, [comment("bo", 5, "多少钱"), comment("cy", 5, "2号有货吗")])
    worker.close_input()
    expect worker.wait_for_exit(1s) == 0
    expect replies(worker).map(reply => reply.topic) == ["price"]
    expect handoffs(worker).map(handoff => handoff.topic) == ["stock", "stock"]
    expect worker.stderr() == no_service_notice
  })
}

test "many viewers share one stock check, and products are checked side by side" {
  with_studio(() => {
    worker = start_command("show.json")
    type_events(worker, [feature("coat", 0), comment("ann", 5, "龙井有货吗")])
    for viewer in 0..50 { type_events(worker, [comment("v{viewer}", 5, "有货吗")]) }
    wait(5800ms)
    expect replies(worker).map(reply => (reply.product, reply.askers)) == [("coat", 50), ("tea", 1)]
    expect Peers.calls.size == 2
    for index, reply in replies(worker) {
      (product, asked_at) = Peers.calls[index]
      expect reply.product == product
      expect reply.expires_at is some(expiry) and Clock.now() < expiry <= asked_at + 10s
    }
  })
}

test "the service gets four calls at once, and no more" {
  var show = sample_show()
  for id in ["hat", "cup", "pen"] { show.products.push(Product { id, name: id }) }
  with_studio(() => {
    worker = start_with(show)
    type_events(worker, [comment("ann", 5, "1号2号11号hat cup pen有货吗")])
    wait(2s)
    expect Peers.calls.size == 4
    wait(15s)
    expect replies(worker).map(reply => reply.product).sorted()
      == ["coat", "cup", "hat", "kettle", "pen", "tea"]
  })
}

test "a longer stock_life lets a slower service answer" {
  with_studio(() => {
    set_peer("stock", :slow(12s))
    worker = start_with(Show { ..sample_show(), seconds: Timing { stock_life: 20s } })
    type_events(worker, [comment("ann", 5, "1号有货吗")])
    wait(16s)
    expect replies(worker).map(reply => reply.topic) == ["stock"]
  })
}

test "a reply has the service's count, and expires when the service says" {
  with_studio(() => {
    Peers.body = `{"available": 1200, "valid_for_ms": 5000}`
    worker = start_command("show.json")
    type_events(worker, [comment("ann", 5, "1号有货吗")])
    wait(4s)
    [reply] = replies(worker) else panic("it's answered once")
    (_, asked_at) = Peers.calls[0]
    expect reply.text == "羊毛大衣：有货，还剩1200件"
    expect reply.expires_at is some(expiry) and asked_at + 4900ms < expiry <= asked_at + 5s
  })
}

test "an answer that's wrong, or too short-lived to send, leaves the question to the host" {
  body = each(
    "<html>",
    `{}`,
    `{"available": -1}`,
    `{"available": 1.5}`,
    `{"available": 7, "valid_for_ms": 3900}`,
    `{"available": 7, "valid_for_ms": -9223372036854775808}`,
  )
  with_studio(() => {
    Peers.body = body
    worker = start_command("show.json")
    type_events(worker, [comment("ann", 5, "1号有货吗")])
    wait(4s)
    expect replies(worker).is_empty() and printed(worker).any(message => shows(message, "stock"))
  })
}

test "a broken stock service holds up nothing else, and is used again when it recovers" {
  fault: PeerResponse = each(:stall, :down, :drop, :status(500), :status(404), :slow(6500ms))
  with_studio(() => {
    set_peer("stock", fault)
    worker = start_command("show.json")
    type_events(worker, [feature("coat", 0), comment("ann", 5, "有货吗")])
    wait(1s)
    type_events(worker, [comment("bo", 5, "多少钱"), comment("cy", 5, "尺码")])
    wait(1200ms)
    expect replies(worker).map(reply => reply.topic) == ["price"]
    expect printed(worker).any(message => shows(message, "size"))

    wait(9s)
    expect replies(worker).size == 1 and printed(worker).any(message => shows(message, "stock"))

    expect worker.stderr().lines().all(line => line.starts_with("question-cards: can't check"))

    set_peer("stock", :ok)
    wait(10s)
    expect replies(worker).map(reply => reply.topic) == ["price", "stock"]
  })
}

// Each count is only fresh between two turns, and the other replies take every turn.
test "in a busy show, the host sees a stock question whose counts all miss their turn" {
  var show = sample_show()
  for number in 100..120 {
    facts: Map<Text, Text> = Map.of_pairs([("price", "{number}元")])
    show.products.push(Product { id: "p{number}", name: "商品{number}号", facts })
  }

  with_studio(() => {
    Peers.body = `{"available": 7, "valid_for_ms": 5000}`
    worker = start_with(show)
    type_events(worker, [
      feature("coat", 0),
      comment("ann", 5, "商品100号商品101号商品102号多少钱"),
    ])
    for second in 1..=12 {
      wait(500ms)
      if second == 2 {
        type_events(worker, List.filled_by(500, viewer => comment("v{viewer}", 5, "有货吗")))
      }

      wait(500ms)
      type_events(worker, [comment("bo", 5, "商品{102 + second}号多少钱")])
    }

    expect replies(worker).map(reply => reply.topic) == List.filled(6, some("price"))
    expect printed(worker).any(message => shows(message, "stock"))
  })
}

test "a stock card that the host has been shown still gets its count after the feed ends" {
  with_studio(() => {
    worker = start_with(Show { ..sample_show(), seconds: Timing { reply_gap: 15s } })
    type_events(worker, [feature("coat", 0), comment("ann", 5, "多少钱，有货吗")])
    worker.close_input()
    wait(11s)
    expect shows(printed(worker).last() else panic("it drew the card"), "stock")
    expect worker.wait_for_exit(5s) == 0
    expect replies(worker).map(reply => reply.topic) == ["price", "stock"]
    expect handoffs(worker).is_empty()
  })
}

// ## Signals and a broken output

test "a signal passes every open card to support, even in the middle of a stock check" {
  has_feed_ended = each(false, true)
  (signal, exit_code) = each((SignalKind.term, 143), (SignalKind.int, 130), (SignalKind.hup, 129))
  with_studio(() => {
    worker = start_command("show.json")
    type_events(worker, [feature("coat", 0), comment("ann", 5, "有货吗"), comment("bo", 5, "尺码")])
    if has_feed_ended { worker.close_input() }
    wait(1s)
    worker.signal(signal)
    expect worker.wait_for_exit(1s) == exit_code
    expect handoffs(worker).map(handoff => handoff.topic) == ["stock", "size"]
    expect worker.stdout().lines().last() == `{"type":"screen","cards":[]}`
  })
}

test "if the output closes, the open cards are left on standard error" {
  has_feed_ended = each(false, true)
  with_studio(() => {
    worker = start_command("show.json")
    type_events(worker, [feature("coat", 0), comment("ann", 5, "尺码"), comment("bo", 5, "起球吗")])
    wait(500ms)
    worker.close_output()
    if has_feed_ended {
      worker.close_input()
    } else {
      type_events(worker, [comment("cy", 5, "尺码")])
    }

    expect worker.wait_for_exit(2s) == 3
    expect rescued(worker).map(handoff => handoff.askers.map(asker => asker.viewer).join(" "))
      == [if has_feed_ended { "ann" } else { "ann cy" }, "bo"]
  })
}

test "a handoff on standard error is still JSON, whatever its asker's name holds" {
  viewer = "ann{each('\u{202e}', '\u{2028}', '\u{7f}', '\u{9b}', '\u{1b}', '\u{10fe80}', '😭')}"
  with_studio(() => {
    worker = start_command("show.json")
    worker.close_output()
    type_events(worker, [comment(viewer, 5, "尺码")])
    expect worker.wait_for_exit(2s) == 3
    expect rescued(worker).map(handoff => handoff.askers[0].viewer) == [viewer]
  })
}

// ## Simulated faults

// Two viewers ask nine questions each, and the feed ends.
fn play_rush() -> (HostProcess, List<(Reply, Moment)>) {
  worker = start_command("show.json")
  type_events(worker, [feature("coat", 0)])
  for viewer in ["ann", "bo"] {
    type_events(worker, [comment(viewer, 5, "1号2号11号多少钱，有货吗，包邮吗")])
  }

  worker.close_input()
  (worker, watch_replies(worker))
}

// One viewer waits for stock, and another for an answer that the studio then announces.
fn play_announcements() -> HostProcess {
  worker = start_command("show.json")
  type_events(worker, [
    feature("coat", 0),
    announcement("tea", "price", "99元"),
    comment("ann", 5, "有货吗"),
    comment("bo", 5, "尺码"),
  ])
  wait(1s)
  type_events(worker, [announcement("coat", "size", "尺码标准")])
  worker.close_input()
  _ = watch_replies(worker)
  worker
}

test "whatever fails, no stock answer is stale and nobody is served twice" {
  with_studio(() => {
    set_peer("stock", :flaky(40))
    (worker, seen) = simulate(play_rush)
    expect askers_served(worker).all(askers => askers <= 2)
    for (reply, time) in seen {
      if reply.topic != "stock" { continue }
      number =
        reply.text.cut_text("还剩").1?.trim_suffix("件").to_int() else panic("it has a count")
      (product, counted_at) = Peers.calls[number - 1]
      expect reply.product == product and time < counted_at + 10s
    }
  })
}

// Open cards are only in memory, so they're lost at a kill, or if both outputs give errors.
test "whatever the stock service and the network do, every question is served" {
  with_studio(() => {
    set_peer("stock", :flaky(40))
    (worker, _) = simulate(except: [:crash, :power_loss, :error], play_rush)
    expect askers_served(worker) == List.filled(9, 2)
  })
}

test "whatever the stock service and the network do, each announcement is written once" {
  with_studio(() => {
    set_peer("stock", :flaky(40))
    worker = simulate(except: [:crash, :power_loss, :error], play_announcements)
    announced = replies(worker).filter(reply => reply.topic != "stock")
    expect announced.map(reply => (reply.text, reply.askers))
      == [("西湖龙井：99元", 0), ("羊毛大衣：尺码标准", 1)]
  })
}
