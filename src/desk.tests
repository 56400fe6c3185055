import ./samples { comment, feature, sample_show }

fn desk_with_coat(start: MonotonicTime) -> Desk {
  var desk = Desk.new(sample_show())
  desk.handle(feature("coat", 0), start)
  desk
}

fn Desk.expired_askers(edit self, now: MonotonicTime) -> List<List<Text>> {
  @expire(now).map(handoff => handoff.askers.map(asker => asker.viewer))
}

// ## Expiry

test "a card lasts while its product is on air, and then waits for delayed viewers" {
  start = Clock.monotonic()
  var desk = desk_with_coat(start)
  desk.handle(comment("ann", 5, "尺码"), start)
  expect desk.expire(start + 1h).is_empty()

  desk.handle(feature("tea", 3_600_000), start + 1h)
  desk.handle(feature("kettle", 3_610_000), start + 1h + 10s)
  desk.handle(comment("bo", 3_599_000, "尺码"), start + 1h + 20s)
  expect desk.expire(start + 1h + 29_999ms).is_empty()
  expect desk.expired_askers(start + 1h + 30s) == [["ann", "bo"]]
  expect desk.close().is_empty()
}

test "a card is kept if its product comes back in time" {
  start = Clock.monotonic()
  var desk = desk_with_coat(start)
  desk.handle(comment("ann", 5, "尺码"), start)
  desk.handle(feature(none, 1000), start + 1s)
  desk.handle(feature("coat", 2000), start + 2s)
  expect desk.expire(start + 1h).is_empty()
}

test "a question about a product that's long gone still reaches support" {
  start = Clock.monotonic()
  var desk = desk_with_coat(start)
  desk.handle(feature("tea", 1000), start + 1s)
  desk.handle(comment("ann", 5, "尺码"), start + 1h)
  expect desk.expire(start + 1h + 29s).is_empty()
  expect desk.expired_askers(start + 1h + 30s) == [["ann"]]
}
