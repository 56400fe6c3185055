// The kinds of character in a comment. Its text has been folded, so each has one case and width.
import unicode

pub fn first_char(text: Str) -> Char? { text.chars.first() }
pub fn last_char(text: Str) -> Char? { text.last_bytes(4).chars.last() }

pub fn is_chinese(char: Char) -> Bool { unicode.script(char) == :han }

// Some numbers aren't digits, such as 〇 and ❶. Chinese numerals such as 五 count as letters.
fn is_number(char: Char) -> Bool {
  unicode.category(char) is :decimal_number | :letter_number | :other_number
}

// Spaces, symbols and emoji are all marks.
pub fn is_mark(char: Char) -> Bool { not unicode.is_letter(char) and not is_number(char) }

pub fn is_stop(char: Char) -> Bool { char is '?' | '!' | ',' | ';' | '。' }
pub fn is_minus(char: Char) -> Bool { char is '-' | '−' | '–' | '—' | '➖' }

// The two lists of Chinese numerals differ on purpose. A minus sign counts before any numeral, or
// "-伍度" would get the answer for "伍度".
const all_numerals = "零一二两三四五六七八九十廿卅百千万亿壹贰叁肆伍陆柒捌玖拾佰仟兩貳參陸萬億"

// But a run hides the keywords at its edge, and the rarer numerals also begin and end names. With
// 陆 in this list, "陆羽茶" wouldn't be found in "双十一陆羽茶".
const everyday_numerals = "零一二两三四五六七八九十百千万"

pub fn starts_number(char: Char) -> Bool { is_number(char) or all_numerals.chars.has(char) }

// The kinds of character that run together into one number or word.
pub type Run = digits | numerals | letters

pub fn run_of(char: Char) -> Run? {
  match char {
    '0'..='9' => :digits
    'a'..='z' => :letters
    else => if everyday_numerals.chars.has(char) { :numerals } else { none }
  }
}
