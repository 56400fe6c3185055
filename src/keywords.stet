// Finds the show's keywords in a comment. Chinese has no spaces, so this searches for substrings.
import extra/multi_search
import ./chars { Run, first_char, last_char, run_of }
import ./show { Meaning, Show }

pub type Keywords { searcher: multi_search.Searcher, meanings: List<Meaning> }

// What a comment names, each once, in the order that it was first named.
// `rest` is its text with a space in place of each keyword.
pub data Mentions { products: List<Text> = [], topics: List<Text> = [], rest: Text = "" }

// A keyword that was found between these offsets.
pub data Hit { start: Size, end: Size, meaning: Meaning }

// A comment's folded text, or a stretch of it, with its keywords in order.
pub type Passage {
  pub readonly text: Str,
  pub readonly start: Size,  // its offset in the whole comment's folded text
  hits: List<Hit>,
  pub readonly mentions: Mentions,
  keyword_spaces: List<Size>,  // the offset in `mentions.rest` of each hit's space
}
  claim every id: Text {
    @mentions.products.has(id) == any hit in @hits { hit.meaning == :product(id) }
  }

pub fn Keywords.new(show: Show) -> Keywords {
  vocabulary = show.vocabulary()
  words = vocabulary.keys()
  searcher = multi_search.compile(words.map(word => word.bytes), :overlapping, ignore_case: false)
    else panic("no keyword is blank, and they fit in memory")
  Keywords { searcher, meanings: vocabulary.values() }
}

// A decimal point or a month joins two runs into one number, as in "1.5" and "1月2".
table joins(left: Run?, mark: Char, right: Run?) -> Bool {
  some(:digits)             | '.'  | some(:digits)             => true
  some(:digits | :numerals) | '月' | some(:digits | :numerals) => true
  _                         | _    | _                         => false
}

// Whether a keyword can't begin or end at this offset. It keeps "1号" from being found in "21号".
fn splits_a_word(text: Str, offset: Int) -> Bool {
  before = last_char(text[..offset]) else return false
  after = first_char(text[offset..]) else return false
  (run_of(before) is some(run) and run_of(after) == run)
    or (last_char(text[..offset - before.utf8_size()]) is some(earlier)
      and joins(run_of(earlier), before, run_of(after)))
    or (first_char(text[offset + after.utf8_size()..]) is some(later)
      and joins(run_of(before), after, run_of(later)))
}

// Returns each offset where the text has this word, other than inside a longer one. Both have been
// folded.
pub fn word_starts(text: Str, word: Str) -> List<Size> {
  var starts = List<Size>(), from = 0
  while text.bytes[from..].find_bytes(word) is some(skipped) {
    start = from + skipped
    if not splits_a_word(text, start) and not splits_a_word(text, start + word.size) {
      starts.push(start)
    }

    from = start + 1
  }

  starts
}

// Where keywords overlap, the first one wins, and then the longest. `text` has been folded.
pub fn Keywords.find(self, text: Str) -> Passage {
  var found = List<multi_search.Match>()
  @searcher.each_end(text, (end, index) => {
    start = end - @searcher.needle_size(index)
    if not splits_a_word(text, start) and not splits_a_word(text, end) {
      found.push(multi_search.Match { start, end, index })
    }
  })

  found.sort_by(each => (each.start, -each.end))
  var hits = List<Hit>()
  for each in found {
    if hits.last() is some(last) and each.start < last.end { continue }
    hits.push(Hit { start: each.start, end: each.end, meaning: @meanings[each.index] })
  }

  Passage.of(text, 0, hits)
}

fn Passage.of(text: Str, start: Size, take hits: List<Hit>) -> Passage {
  var mentions = Mentions {}, keyword_spaces = List<Size>(), covered = 0
  for hit in hits {
    mentions.rest.add(text[covered..hit.start])
    keyword_spaces.push(mentions.rest.size)
    mentions.rest.push(' ')
    covered = hit.end
    match hit.meaning {
      :product(id) => mentions.products.push_unique(id)
      :topic(name) => mentions.topics.push_unique(name)
    }
  }

  mentions.rest.add(text[covered..])
  Passage { text, start, hits, mentions, keyword_spaces }
}

// Returns the keyword that the byte at this offset belongs to.
pub fn Passage.keyword_at(self, offset: Int) -> read Hit? {
  hit = try @hits.get(@hits.partition_point(each => each.end <= offset))
  if hit.start <= offset { hit } else { none }
}

// Whether this offset in `mentions.rest` has a space that stands for a keyword.
pub fn Passage.is_keyword_space(self, offset: Int) -> Bool {
  @keyword_spaces.get(@keyword_spaces.partition_point(space => space < offset)) == offset
}

// Neither offset may be inside a keyword.
pub fn Passage.between(self, start: Size, end: Size) -> Passage {
  claim every id in result.mentions.products { @mentions.products.has(id) }

  first = @hits.partition_point(hit => hit.start < start)
  past = @hits.partition_point(hit => hit.start < end)
  hits =
    @hits[first..past].map(hit => Hit { ..hit, start: hit.start - start, end: hit.end - start })
  Passage.of(@text[start..end], @start + start, hits)
}
