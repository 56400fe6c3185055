// The show that most tests use.
import json
import ./show { Show }

pub const show_file: [u8] = embed "../demo/show.json"

pub fn sample_show() -> Show {
  json.decode<Show>(show_file) catch _ { panic("the demo is valid") }
}
