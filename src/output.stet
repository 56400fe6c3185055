// Writes messages to standard output, whose reader may be slow.
import tasks
import ./messages { Message }
import ./stock { delivery_time }

pub type Lost {}

// Waits for as long as the reader takes.
pub fn send(message: Message) {
  if not send_within(message, forever) { fail Lost {} }
}

// Returns false, with nothing written, if the reader has no room for the message in time. A line
// that has been begun gets `delivery_time` more to finish.
pub fn send_within(message: Message, timeout: Duration) -> Bool {
  line = message.line()
  match tasks.limit_waits(timeout, () => Stdout.write_unbuffered(line, delivery_time.ms())) {
    :done => true
    :timed_out | :canceled => false
    :torn(_) | :failed(_) | :malformed => fail Lost {}
  }
}
