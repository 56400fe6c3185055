// Reads the events on standard input.
import io
import json
import streams
import system
import tasks
import ./desk { Desk }
import ./messages { Event }

pub unique type Feed {
  lines: streams.LineReader,
  pub readonly has_ended: Bool = false,
  pub readonly had_errors: Bool = false,
}

pub fn Feed.new() -> Feed { Feed { lines: streams.LineReader.new(system.no_limit) } }

// Waits up to `timeout` for more input, and gives each whole line of it to the desk. One bad line
// mustn't stop a live show, so it's reported and skipped.
pub fn Feed.read_into(edit self, edit desk: Desk, timeout: Duration) {
  var chunk = tasks.limit_waits(timeout, () => @read_chunk())
  now = Clock.monotonic()
  while (@lines.next_from_buffer(edit chunk, @has_ended) catch _ { panic("lines have no limit") }) {
    if @lines.line().trim().is_empty() { continue }
    event = json.decode<Event>(@lines.line()) catch e {
      Log.line("question-cards: skipped line {@lines.number}: {e}")
      @had_errors = true
      continue
    }

    if event is :feature(feature)
        and feature.product is some(id)
        and not desk.has_product(id)
        and not desk.is_resent(feature) {
      Log.line("question-cards: line {@lines.number}: the show has no product {id}")
      @had_errors = true
    }

    desk.handle(event, now) catch refusal {
      Log.line("question-cards: line {@lines.number}: {refusal}")
      @had_errors = true
    }
  }
}

fn Feed.read_chunk(edit self) -> List<u8> {
  chunk = io.read_stdin_chunk() catch e {
    if e.reason is :busy | :canceled { return [] }
    Log.line("question-cards: {e}")
    @had_errors = true
    none
  }

  @has_ended = chunk is none
  chunk else []
}
