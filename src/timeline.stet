// Which product was in the picture at each point of the stream.
import ./position { Position }

// `product` is none during a break.
data Cue { from: Position, product: Text? }

pub type Timeline { cues: List<Cue> = [] }

pub fn Timeline.new() -> Timeline {
  claim every position: Position { result.product_at(position) is none }

  Timeline {}
}

// Whether this report has been accepted, and none since then starts at or before it.
pub spec fn Timeline.has_uncorrected(self, product: Text?, from: Position) -> Bool {
  any at, cue in @cues {
    cue.product == product
      and cue.from == from
      and every later in at + 1..@cues.size { @cues[later].from > from }
  }
}

pub fn Timeline.is_resent(self, product: Text?, from: Position) -> Bool {
  claim result == @has_uncorrected(product, from)

  @cue_at(from) is some(cue) and cue.product == product and cue.from == from
}

// The newest report wins from its position onward, so the studio can correct an earlier one.
pub fn Timeline.feature(edit self, product: Text?, from: Position) {
  claim every position: Position {
    @product_at(position)
      == if position >= from { product } else { (old self).product_at(position) }
  }

  claim @on_air() == product

  @cues.push(Cue { from, product })
}

pub fn Timeline.product_at(self, position: Position) -> Text? { (try @cue_at(position)).product }

fn Timeline.cue_at(self, position: Position) -> read Cue? {
  @cues.last_where(cue => cue.from <= position)
}

// The product that the host is presenting now, which viewers will see a little later.
pub fn Timeline.on_air(self) -> Text? { (try @cues.last()).product }

test "a product is in the picture from its own position until the next one's" {
  var timeline = Timeline.new()
  timeline.feature("coat", 1000)
  timeline.feature("tea", 5000)
  timeline.feature(none, 9000)

  expect timeline.product_at(999) is none
  expect timeline.product_at(each(1000, 4999)) == "coat"
  expect timeline.product_at(5000) == "tea"
  expect timeline.product_at(each(9000, Int.max_value())) is none
  expect timeline.on_air() is none
}

test "a position mistyped far in the future is mended by the next report" {
  var timeline = Timeline.new()
  timeline.feature("coat", 0)
  timeline.feature("tea", 5_000_000_000)
  timeline.feature("kettle", 5000)

  expect timeline.product_at(4999) == "coat"
  expect timeline.product_at(each(5000, 5_000_000_000)) == "kettle"
  expect timeline.on_air() == "kettle"
}
