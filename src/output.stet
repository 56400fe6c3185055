// Writes messages to standard output, whose reader may be slow.
import io
import tasks
import ./messages { Handoff, Message }
import ./stock { delivery_time }

pub type Lost {}

// Waits for as long as the reader takes, but only for a few seconds after a signal.
pub fn send(message: Message) {
  claim succeeds == send_within(message, _) returned true
  claim before send_within(_, _) { not send_within returned true }

  is_sent = send_within(message, forever) or as_cleanup(() => send_within(message, forever))
  if not is_sent { fail Lost {} }
}

// These cards have already closed, so any that can't be sent have to be rescued.
pub fn hand_over(handoffs: [Handoff]) {
  // They're sent in order, each once, and the rest are rescued from the one that fails.
  claim before send(message) {
    handoffs.get(send.calls.size) is some(next) and message == :handoff(next)
  }

  claim if succeeds {
    send.calls.size == handoffs.size and send never failed and rescue never called
  } else {
    rescue called
  }

  claim before rescue(rest) { send failed _ and rest == handoffs[send.calls.size - 1..] }

  for index, handoff in handoffs {
    send(:handoff(handoff)) catch e {
      rescue(handoffs[index..])
      fail e
    }
  }
}

// Leaves handoffs on standard error, where an operator can still find them.
pub fn rescue(handoffs: [Handoff]) {
  for handoff in handoffs {
    io.print_error(escape_unprintable(Message.handoff(handoff).line().trim_end()))
  }
}

// `io.print_error` would escape these characters in a way that JSON doesn't allow.
fn escape_unprintable(json: Str) -> Text {
  var escaped = ""
  for char in json.chars {
    if char.is_unsafe_to_print() {
      for unit in "{char}".to_utf16() { escaped.add("\\u{unit.hex(4)}") }
    } else {
      escaped.push_char(char)
    }
  }

  escaped
}

// Returns false, with nothing written, if the reader has no room for the message in time. A line
// that has been begun gets `delivery_time` more to finish.
pub fn send_within(message: Message, timeout: Duration) -> Bool {
  claim (succeeds and result) == Stdout.write_unbuffered returned :done

  line = message.line()
  match tasks.limit_waits(timeout, () => Stdout.write_unbuffered(line, delivery_time.ms())) {
    :done => true
    :timed_out | :canceled => false
    :torn(_) | :failed(_) | :malformed => fail Lost {}
  }
}
