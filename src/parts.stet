// Where a comment is cut into parts, each of which may ask its own question.
import unicode
import ./keywords { Passage, first_char, last_char }

// Folding has left one width of each.
fn is_stop(char: Char) -> Bool { char is '?' | '!' | ',' | ';' | '。' }

fn is_chinese(char: Char) -> Bool { unicode.script(char) == :han }

fn is_break_between(before: Str, after: Str) -> Bool {
  previous = last_char(before) else return false
  next = first_char(after) else return false
  if previous.is_space() {
    return is_chinese(next) and last_char(unicode.trim(before)) is some(char) and is_chinese(char)
  }

  is_stop(previous)
    and not (unicode.is_digit(next)
      and last_char(before[..before.size - previous.utf8_size()]) is some(char)
      and unicode.is_digit(char))
}

// Returns the offset at which each part ends.
pub fn part_ends(comment: Passage) -> List<Size> {
  var ends = List<Size>()
  for (at, _) in unicode.char_indices(comment.text) {
    if not is_break_between(comment.text[..at], comment.text[at..]) { continue }
    if comment.keyword_at(at) is some(keyword) and keyword.start < at { continue }
    ends.push(at)
  }

  ends.push(comment.text.size)
  ends
}

pub fn is_only_stops(part: Passage) -> Bool {
  part.text.chars.all(char => is_stop(char) or char.is_space())
}
