// The loop that owns the desk, feeds it and writes out what it decides.
import client
import tasks
import ./desk { Desk }
import ./feed { Feed }
import ./messages { Reply, View }
import ./output { hand_over, rescue, send, send_within }
import ./show { Show }
import ./stock { Check, Checked, delivery_time }
import ./stock_service { Finished, Pending, Service, new_queue }

pub table Ending | exit_code: u8 {
  clean          | 0
  bad_input      | 1
  lost_output    | 3
}

// The desk's timers are looked at this often, however quiet or busy the feed is.
const tick = 100ms

// Runs until the feed ends or this task is canceled, and leaves no card open.
pub fn run(show: Show, service: Service?) -> Ending {
  var desk = Desk.new(show, has_stock_service: service is not none), feed = Feed.new()
  with Pending = new_queue<Check>(),
      Finished = new_queue<Checked>(),
      Http = client.new_pool(quiet: true) {
    tasks.cancel_when(
      () => serve(edit desk, edit feed, show.seconds.linger),
      () => if service is some(found) { found.work() } else { _ = tasks.sleep(forever) },
    ) catch _ {
      Log.line("question-cards: can't write to standard output")
      read_last_lines(edit desk, edit feed)
      rescue(desk.close())
      return :lost_output
    }
  }

  if feed.had_errors { :bad_input } else { :clean }
}

fn serve(edit desk: Desk, edit feed: Feed, linger: Duration) {
  // A run numbers its cards from 1, so it takes no event while a killed run's may be on the screen.
  claim before Feed.read_into(_, _, _) {
    any send(message) returned _ { message is :screen(view) and view.cards.is_empty() }
  }

  claim if succeeds { Desk.close called }
  claim after Desk.close returned open { hand_over(open) called }

  // This isn't one of the desk's redraws, since the first cards would then have to wait a second.
  send(:screen(View { cards: [] }))
  while is_live(feed) {
    read_for_a_tick(edit desk, edit feed)
    publish(edit desk)
  }

  read_last_lines(edit desk, edit feed)

  // The last replies keep their pace, for as long as any card would have lingered.
  closing_time = Clock.monotonic() + linger
  while desk.has_replies_waiting(Clock.monotonic())
      and Clock.monotonic() < closing_time
      and tasks.sleep(tick) is :woke {
    publish(edit desk)
  }

  hand_over(desk.close())
  redraw(edit desk)

  // Support can't take an announcement over, so those that are left are still sent.
  while desk.has_announcements() and tasks.sleep(tick) is :woke { reply(edit desk) }
}

fn is_live(feed: Feed) -> Bool { not feed.has_ended and not tasks.is_canceled() }

fn read_for_a_tick(edit desk: Desk, edit feed: Feed) {
  next_tick = Clock.monotonic() + tick
  while is_live(feed) and Clock.monotonic() < next_tick {
    feed.read_into(edit desk, next_tick - Clock.monotonic())
  }
}

// Lines pile up unread while the worker waits for a slow reader, and a stop mustn't lose them. One
// tick is enough to empty a pipe, and a feed that goes on can't put the stop off.
fn read_last_lines(edit desk: Desk, edit feed: Feed) {
  tasks.uncanceled(forever, () => read_for_a_tick(edit desk, edit feed))
}

// Each step reads the clock again, since the one before may have waited for a slow reader.
fn publish(edit desk: Desk) {
  claim after Desk.expire returned expired { hand_over(expired) called }

  hand_over(desk.expire(Clock.monotonic()))
  for checked in stock_service.collect() { desk.record_check(checked, Clock.monotonic()) }
  reply(edit desk)
  for check in desk.start_checks(Clock.monotonic()) { stock_service.submit(check) }
  redraw(edit desk)
}

// If a slow reader would make a stock answer late, it's held back, and its card stays open.
fn reply(edit desk: Desk) {
  // It writes the desk's draft, and gives up on a stock answer a second before that expires.
  claim before send_within(message, timeout) {
    any Desk.next_reply(_, now) returned some(draft) {
      message is :reply(sent)
        and sent == Reply { ..draft.reply, expires_at: sent.expires_at }
        and (sent.expires_at is none) == (draft.expires_at is none)
        and if draft.expires_at is some(deadline) { timeout <= deadline - now - 1s }
    }
  }

  // It takes no event between choosing a reply and writing it, so the answer can't have changed.
  claim Desk.handle never called

  // The card closes, and the gaps start, exactly when the reply has been written.
  claim send_within.calls.size <= 1
  claim after send_within returned true { Desk.mark_sent called }
  claim before Desk.mark_sent(_, draft, _) {
    send_within returned true and last Desk.next_reply returned some(chosen) and chosen == draft
  }

  wall_time = Clock.now()
  now = Clock.monotonic()
  draft = desk.next_reply(now) else return
  life = draft.expires_at.map(deadline => deadline - now)
  message = Reply { ..draft.reply, expires_at: life.map(left => wall_time + left) }
  if send_within(:reply(message), life.map(left => left - delivery_time) else forever) {
    desk.mark_sent(draft, Clock.monotonic())
  }
}

fn redraw(edit desk: Desk) {
  if desk.redraw(Clock.monotonic()) is some(view) { send(:screen(view)) }
}
