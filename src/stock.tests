// Asks about the coat at `start`, and gets this answer after `delay`.
fn after_check(start: MonotonicTime, delay: Duration, level: Level?) -> Stock {
  var stock = Stock.new(10s)
  check = stock.start_check("coat", start) else panic("nothing is known yet")
  stock.record(Checked { check, level }, start + delay)
  stock
}

fn seven(valid_for: Duration?) -> Level { Level { available: 7, valid_for_ms: valid_for } }

test "an answer ages from when it was asked for, and is then asked for again" {
  start = Clock.monotonic()
  var stock = after_check(start, 6s, seven(each(none, some(1h), some(forever))))
  expect stock.fresh_count("coat", start + 8999ms)
    == Count { available: 7, expires_at: start + 10s }
  expect stock.start_check("coat", start + 8999ms) is none

  expect stock.fresh_count("coat", start + 9s) is none and not stock.is_failing("coat")
  expect stock.start_check("coat", start + 9s) is not none
}

test "the service can shorten its answer's life" {
  start = Clock.monotonic()
  expect after_check(start, 1s, seven(3s)).fresh_count("coat", start + 1s)?.expires_at == start + 3s
}

test "no answer, or one that has already expired, is a failure that's retried after a pause" {
  start = Clock.monotonic()
  level: Level? = each(none, some(seven(2s)), some(seven(-1s)))
  var stock = after_check(start, 2s, level)
  expect stock.is_failing("coat") and stock.fresh_count("coat", start + 2s) is none
  expect stock.start_check("coat", start + 6999ms) is none
  expect stock.start_check("coat", start + 7s) is not none
}

test "a product has one check at a time, and the service has four" {
  var stock = Stock.new(10s)
  started =
    ["a", "a", "b", "c", "d", "e"].filter_map(id => stock.start_check(id, Clock.monotonic()))
  expect started.map(check => check.product) == ["a", "b", "c", "d"]
}
