// Spaces replies out, so that they don't flood the chat.
import ./show { Timing }
import ./subject { Subject }

pub type Pace {
  pub readonly timing: Timing,
  next_reply: MonotonicTime = MonotonicTime.distant_past(),
  next_repeat: Map<Subject, MonotonicTime> = Map(),
}

pub fn Pace.new(timing: Timing) -> Pace { Pace { timing } }

pub fn Pace.has_slot(self, now: MonotonicTime) -> Bool { now >= @next_reply }

// A subject rests after its reply, while the viewers who ask next gather on one new card.
pub fn Pace.is_resting(self, subject: Subject, now: MonotonicTime) -> Bool {
  @next_repeat.get(subject) is some(time) and now < time
}

// Returns when the subject's latest rest ends, or ended.
pub fn Pace.rest_end(self, subject: Subject) -> MonotonicTime {
  claim every now: MonotonicTime { @is_resting(subject, now) == (now < result) }

  @next_repeat.get(subject) else MonotonicTime.distant_past()
}

pub fn Pace.record(edit self, subject: Subject, now: MonotonicTime) {
  claim every later: MonotonicTime { @has_slot(later) == (later >= now + @timing.reply_gap) }
  claim every later: MonotonicTime {
    @is_resting(subject, later) == (later < now + @timing.repeat_gap)
  }

  // No other subject's rest is cut short or begun.
  claim every other: Subject {
    every later: MonotonicTime {
      other == subject or @is_resting(other, later) == (old self).is_resting(other, later)
    }
  }

  @next_reply = now + @timing.reply_gap
  @next_repeat[subject] = now + @timing.repeat_gap
}
