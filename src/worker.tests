// These tests write to a reader that stalls, which a simulated machine can't do.
import ./desk { desk_with_coat }
import ./output { Lost }
import ./samples { announcement, comment }
import ./stock { Level }

// It takes this long to make room for each line.
type SlowReader { stall: Duration }

SlowReader is Stdout {
  forward write, flush

  fn write_unbuffered(self, _data: [u8], _more_ms: Int) -> Stdout.write_unbuffered {
    if tasks.sleep(@stall) is :woke { :done } else { :timed_out }
  }
}

// Any stock that's asked about has just been counted.
fn desk_asked(text: Text) -> Desk {
  var desk = desk_with_coat(Clock.monotonic())
  desk.handle(comment("ann", 5, text), Clock.monotonic())
  for check in desk.start_checks(Clock.monotonic()) {
    level = Level { available: 7, valid_for_ms: none }
    desk.record_check(Checked { check, level }, Clock.monotonic())
  }

  desk
}

test "a stock answer waits for the reader, but not into its last second" {
  (stall, is_sent) = each((8900ms, true), (9100ms, false), (1h, false))
  var desk = desk_asked("有货吗")
  with Stdout = SlowReader { stall } {
    reply(edit desk)
    expect Stdout.write_unbuffered.calls.map(call => call.result == :done) == [is_sent]
  }

  expect desk.close().is_empty() == is_sent
}

test "a fact waits as long as it takes, and the gap runs from when the reader took it" {
  var desk = desk_asked("多少钱，包邮吗")
  with Stdout = SlowReader { stall: 1h } { reply(edit desk) }
  expect desk.next_reply(Clock.monotonic() + 1900ms) is none
  expect desk.next_reply(Clock.monotonic() + 2s)?.reply.topic == "shipping"
}

test "a handoff waits as long as it takes" {
  var desk = desk_asked("尺码，包邮吗")
  with Stdout = SlowReader { stall: 1h } {
    hand_over(desk.close())
    expect Stdout.write_unbuffered.calls.map(call => call.result == :done) == [true, true]
  }
}

test "an announcement waits until it has been written, and is written once" {
  var desk = desk_asked("多少钱")
  desk.handle(announcement("coat", "price", "359元"), Clock.monotonic())
  with Stdout = SlowReader { stall: 1h } {
    Stdout.write_unbuffered.answer_next(:timed_out)
    for _ in 0..4 {
      reply(edit desk)
      _ = tasks.sleep(1m)
    }

    expect Stdout.write_unbuffered.calls.map(call => call.result == :done) == [false, true]
  }

  expect not desk.has_replies_waiting(Clock.monotonic()) and desk.close().is_empty()
}

test "a reply that's only partly written leaves its card open" {
  var desk = desk_asked(each("多少钱", "有货吗"))
  with Stdout = SlowReader { stall: 0s } {
    Stdout.write_unbuffered.answer_next(:torn(5))
    expect reply(edit desk) fails Lost {}
  }

  expect desk.close().size == 1
}
