// The loop that owns the desk, feeds it and writes out what it decides.
import io
import tasks
import ./desk { Desk }
import ./feed { Feed }
import ./messages { Message }
import ./show { Show }

pub table Ending | exit_code: u8 {
  clean          | 0
  bad_input      | 1
  lost_output    | 3
}

// The desk's timers are looked at this often, however quiet or busy the feed is.
const tick = 100ms

pub fn run(show: Show) -> Ending {
  var desk = Desk.new(show), feed = Feed.new()
  serve(edit desk, edit feed, show.seconds.linger) catch e {
    Log.line("question-cards: output was lost: {e}")
    return :lost_output
  }

  if feed.had_errors { :bad_input } else { :clean }
}

fn serve(edit desk: Desk, edit feed: Feed, linger: Duration) {
  while not feed.has_ended {
    read_for_a_tick(edit desk, edit feed)
    publish(edit desk)
  }

  // The last replies keep their pace, for as long as any card would have lingered.
  closing_time = Clock.monotonic() + linger
  while desk.has_replies_waiting()
      and Clock.monotonic() < closing_time
      and tasks.sleep(tick) is :woke {
    publish(edit desk)
  }

  for handoff in desk.close() { send(:handoff(handoff)) }
  redraw(edit desk)
}

fn read_for_a_tick(edit desk: Desk, edit feed: Feed) {
  next_tick = Clock.monotonic() + tick
  while not feed.has_ended and Clock.monotonic() < next_tick {
    feed.read_into(edit desk, next_tick - Clock.monotonic())
  }
}

// Each step reads the clock again, since the one before may have waited for a slow reader.
fn publish(edit desk: Desk) {
  for handoff in desk.expire(Clock.monotonic()) { send(:handoff(handoff)) }
  reply(edit desk)
  redraw(edit desk)
}

fn reply(edit desk: Desk) {
  draft = desk.next_reply(Clock.monotonic()) else return
  send(:reply(draft.reply))
  desk.mark_sent(draft, Clock.monotonic())
}

fn redraw(edit desk: Desk) {
  if desk.redraw(Clock.monotonic()) is some(view) { send(:screen(view)) }
}

fn send(message: Message) { io.write_stdout(message.line()) }
