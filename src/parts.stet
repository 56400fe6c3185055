// Where a comment is cut into parts, each of which may ask its own question.
import unicode
import ./chars { first_char, is_chinese, is_stop, last_char }
import ./keywords { Passage }

fn is_break_between(before: Str, after: Str) -> Bool {
  previous = last_char(before) else return false
  next = first_char(after) else return false
  if previous.is_space() {
    return is_chinese(next) and last_char(unicode.trim(before)) is some(char) and is_chinese(char)
  }

  is_stop(previous)
    and not (unicode.is_digit(next)
      and last_char(before[..before.size - previous.utf8_size()]) is some(char)
      and unicode.is_digit(char))
}

pub fn parts_of(comment: Passage) -> List<Passage> {
  claim every part in result {
    every id in part.mentions.products { comment.mentions.products.has(id) }
  }

  var parts = List<Passage>(), start: Size = 0
  for (at, _) in unicode.char_indices(comment.text) {
    if not is_break_between(comment.text[..at], comment.text[at..]) { continue }
    if comment.keyword_at(at) is some(keyword) and keyword.start < at { continue }
    parts.push(comment.between(start, at))
    start = at
  }

  parts.push(comment.between(start, comment.text.size))
  parts
}

// Returns the parts that come after the last topic's, and after any more stops that end it.
pub fn tail_of(parts: [Passage]) -> [Passage] {
  last = parts.find_last_where(part => not part.mentions.topics.is_empty()) else return []
  after = parts[last + 1..]
  after[(after.find_where(part => not is_only_stops(part)) else after.size)..]
}

fn is_only_stops(part: Passage) -> Bool {
  part.text.chars.all(char => is_stop(char) or char.is_space())
}

// Returns each of these passages of `folded` as it was typed in `text`.
pub fn as_typed(passages: [Passage], text: Str, folded: Str) -> List<Str> {
  from text
  claim result.size == passages.size

  // Finding the landmarks is slow, and most comments have no cut to look up.
  if passages.all(passage => passage.text.size == folded.size) {
    return List.filled(passages.size, text)
  }

  original = Original.new(text, folded)
  List.filled_by(passages.size, at => original.part(passages[at]))
}

// Spaces aside, every cut comes just after one of these. Folding a character gives the same ones
// wherever it stands, so they show where a cut falls in the comment as it was typed.
fn is_landmark(char: Char) -> Bool { is_stop(char) or is_chinese(char) }

// A comment as it was typed, with where each landmark ends in it and in its folded text.
type Original { text: Str, typed_ends: List<Size>, folded_ends: List<Size>, folded_size: Size }

fn Original.new(text: Str, folded: Str) -> Original {
  from text

  var typed_ends = List<Size>(), end: Size = 0
  for grapheme in unicode.graphemes(text) {
    end += grapheme.size
    typed_ends.grow_by(unicode.nfkc(grapheme).chars.filter(is_landmark).size, end)
  }

  folded_ends: List<Size> = unicode.char_indices(folded)
    .filter_map(((at, char)) => if is_landmark(char) { at + char.utf8_size() } else { none })
  Original { text, typed_ends, folded_ends, folded_size: folded.size }
}

// Returns a part as it was typed, or a run of them. It may have spaces around it.
fn Original.part(self, part: Passage) -> Str {
  from self

  end = part.start + part.text.size
  head = if end == @folded_size { @text } else { @text[..@offset_of(end)] }
  head[@offset_of(part.start)..]
}

fn Original.offset_of(self, cut: Size) -> Size {
  passed = @folded_ends.partition_point(end => end <= cut)
  if passed == 0 { 0 } else { @typed_ends[passed - 1] }
}
