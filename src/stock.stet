// What the stock service has said about each product, and how long that can be believed.
import json { Json }
import time

// The service is slow, so it's asked no more than this many things at once.
pub const max_checks = 4

// An answer isn't sent in its last second, so that it's still good when it reaches the chat.
pub const delivery_time = 1s

const retry_gap = 5s

pub type Units = Int where it >= 0

// The service's answer. It may promise less time than the show allows.
pub data Level is Json { available: Units, valid_for_ms: time.Milliseconds? }

pub data Check { product: Text, asked_at: MonotonicTime }

// `level` is none if the service gave no usable answer.
pub data Checked { check: Check, level: Level? }

pub data Count { available: Units, expires_at: MonotonicTime }

fn Count.is_fresh(self, now: MonotonicTime) -> Bool { now + delivery_time < @expires_at }

type Outcome = counted(Count) | failed(retry_at: MonotonicTime)

pub type Stock {
  pub readonly fresh_for: Duration,
  checking: Set<Text> = Set(),
  latest: Map<Text, Outcome> = Map(),
}
  claim @checking.size <= max_checks

pub fn Stock.new(fresh_for: Duration) -> Stock { Stock { fresh_for } }

pub fn Stock.fresh_count(self, product: Str, now: MonotonicTime) -> Count? {
  claim if result is some(count) { now + 1s < count.expires_at }

  if @latest.get(product) is some(:counted(count)) and count.is_fresh(now) { count } else { none }
}

pub fn Stock.is_failing(self, product: Str) -> Bool { @latest.get(product) is some(:failed(_)) }

// Returns a check to make, if the product needs one and the service has room for it.
pub fn Stock.start_check(edit self, product: Text, now: MonotonicTime) -> Check? {
  claim if result is some(check) { check.product == product and check.asked_at == now }
  claim identical(@latest, old @latest)

  if @fresh_count(product, now) is not none { return none }
  if @latest.get(product) is some(:failed(retry_at)) and now < retry_at { return none }
  if @checking.size >= max_checks or not @checking.add(product) { return none }
  Check { product, asked_at: now }
}

// Whether the product's count is now this answer's, and only while the answer is young enough.
pub spec fn Stock.goes_by(self, checked: Checked, life: Duration) -> Bool {
  every later: MonotonicTime {
    if @fresh_count(checked.check.product, later) is some(count) {
      checked.level is some(level)
        and count.available == level.available
        and later < count.expires_at <= checked.check.asked_at + life
        and if level.valid_for_ms is some(promised) {
          count.expires_at <= checked.check.asked_at + promised
        }
    }
  }
}

pub spec fn Stock.has_same_count(self, before: Stock, product: Text) -> Bool {
  @latest.get(product) == before.latest.get(product)
}

// An answer that comes too late to send counts as a failure.
pub fn Stock.record(edit self, checked: Checked, now: MonotonicTime) {
  claim @goes_by(checked, @fresh_for)
  claim every other: Text {
    other == checked.check.product or @has_same_count(old self, other)
  }

  // The product either has a count to send, or is failing, which puts its card before the host.
  claim @is_failing(checked.check.product) == (@fresh_count(checked.check.product, now) is none)

  // An answer with over a second to live is always taken.
  claim if checked.level is some(level) {
    ends = checked.check.asked_at + min(level.valid_for_ms else @fresh_for, @fresh_for)
    @is_failing(checked.check.product) == (ends <= now + 1s)
  }

  @checking.swap_remove(checked.check.product)
  @latest[checked.check.product] = match @count_of(checked) {
    some(count) if count.is_fresh(now) => :counted(count)
    else => :failed(now + retry_gap)
  }
}

// The service may have counted as soon as it was asked, so its answer ages from then.
fn Stock.count_of(self, checked: Checked) -> Count? {
  level = try checked.level
  lifetime = if level.valid_for_ms is some(promised) {
    min(promised, @fresh_for)
  } else {
    @fresh_for
  }

  Count { available: level.available, expires_at: checked.check.asked_at + lifetime }
}

pub fn Count.words(self) -> Text {
  // It gives the exact count, and never says that a product in stock has run out.
  claim (result == "暂时没货了") == (@available == 0)
  claim if @available > 0 { result == "有货，还剩{@available}件" }

  if @available == 0 { "暂时没货了" } else { "有货，还剩{@available}件" }
}
