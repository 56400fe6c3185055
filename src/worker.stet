// The loop that owns the desk, feeds it and writes out what it decides.
import io
import ./desk { Desk }
import ./feed { Feed }
import ./messages { Message }
import ./show { Show }

pub table Ending | exit_code: u8 {
  clean          | 0
  bad_input      | 1
  lost_output    | 3
}

// The desk's timers are looked at this often, however quiet or busy the feed is.
const tick = 100ms

pub fn run(take show: Show) -> Ending {
  var desk = Desk.new(show), feed = Feed.new()
  serve(edit desk, edit feed) catch e {
    Log.line("question-cards: output was lost: {e}")
    return :lost_output
  }

  if feed.had_errors { :bad_input } else { :clean }
}

fn serve(edit desk: Desk, edit feed: Feed) {
  while not feed.has_ended {
    next_tick = Clock.monotonic() + tick
    while not feed.has_ended and Clock.monotonic() < next_tick {
      feed.read_into(edit desk, next_tick - Clock.monotonic())
    }

    for handoff in desk.expire(Clock.monotonic()) { send(:handoff(handoff)) }
    redraw(edit desk)
  }

  for handoff in desk.close() { send(:handoff(handoff)) }
  redraw(edit desk)
}

fn redraw(edit desk: Desk) {
  if desk.redraw(Clock.monotonic()) is some(view) { send(:screen(view)) }
}

fn send(message: Message) { io.write_stdout(message.line()) }
