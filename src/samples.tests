// The show and the events that most tests use.
import json
import ./messages { Answered, Event, Fact, Feature, Merge }
import ./questions { Comment }
import ./show { Show }

pub const show_file: [u8] = embed "../demo/show.json"

pub fn sample_show() -> Show {
  json.decode<Show>(show_file) catch _ { panic("the demo is valid") }
}

pub fn feature(product: Text?, position_ms: Int) -> Event {
  :feature(Feature { product, position_ms })
}

pub fn comment(viewer: Text, position_ms: Int, text: Text) -> Event {
  :comment(Comment { viewer, position_ms, text })
}

pub fn answered(card: Int) -> Event { :answered(Answered { card }) }

pub fn fact(product: Text, topic: Text, text: Text) -> Event {
  :fact(Fact { product, topic, text })
}

pub fn announcement(product: Text, topic: Text, text: Text) -> Event {
  :fact(Fact { product, topic, text, announce: true })
}

pub fn answered_with(card: Int, text: Text) -> Event { :answered(Answered { card, text }) }

pub fn merge(card: Int, into: Int) -> Event { :merge(Merge { card, into }) }
