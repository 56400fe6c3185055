// The wording of a question on no topic, which decides whose card it shares.
import unicode
import ./chars { is_mark, is_minus, starts_number }
import ./keywords { Mentions, Passage }
import ./subject { About }

spec fn is_letter_or_number(char: Char) -> Bool {
  unicode.is_letter(char)
    or unicode.category(char) is :decimal_number | :letter_number | :other_number
}

spec fn letters_and_numbers(text: Str) -> [Char] {
  text.char_list().filter(char => is_letter_or_number(char))
}

// Whether its wording has just the letters and numbers that the passage has outside its keywords.
pub spec fn spells(about: About, passage: Mentions) -> Bool {
  about is :wording(wording) | :comparison(_, wording)
    and letters_and_numbers(wording) == letters_and_numbers(passage.rest)
}

// Returns what a passage on no topic is known by.
pub fn about_of(passage: Passage) -> About {
  claim spells(result, passage.mentions)

  wording = wording_of(passage)
  if passage.mentions.products.size > 1 {
    :comparison(passage.mentions.products, wording)
  } else {
    :wording(wording)
  }
}

// Keeps the letters and numbers, and the marks that belong to a number, as in "1-2岁" and "-5度". A
// minus sign reaches its number across spaces and marks, but not across a keyword's space.
fn wording_of(passage: Passage) -> Text {
  claim letters_and_numbers(result) == letters_and_numbers(passage.mentions.rest)

  text = passage.mentions.rest
  var wording = "", marks = "", follows_digit = false, follows_minus = false, at = 0
  for char in text.chars {
    invariant letters_and_numbers(wording) + letters_and_numbers(_rest) == letters_and_numbers(text)
    invariant letters_and_numbers(marks).is_empty()

    if follows_minus and passage.is_keyword_space(at) { follows_minus = false }
    at += char.utf8_size()
    if is_mark(char) {
      marks.push_char(char)
      if is_minus(char) { follows_minus = true }
      continue
    }

    spec kept = letters_and_numbers(wording)
    is_digit = unicode.is_digit(char)
    if is_digit and follows_digit {
      wording.add(marks)
    } else if follows_minus and starts_number(char) {
      wording.push('-')
    }

    prove letters_and_numbers(wording) == kept
    wording.push_char(char)
    prove letters_and_numbers(wording) == kept + [char]
    marks.clear()
    follows_digit = is_digit
    follows_minus = false
  }

  wording
}
