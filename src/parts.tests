import ./keywords { Keywords }
import ./samples { sample_show }
import ./show { fold }

fn typed_parts(keywords: Keywords, text: Str) -> List<Text> {
  folded = fold(text)
  as_typed(parts_of(keywords.find(folded)), text, folded).map(part => copy part)
}

expect typed_parts(Keywords.new(sample_show()), " ") == [" "]

test "the parts of any comment, as typed, make up the whole of it" (pieces: List<Text>) {
  text = pieces.join(each("", "？", "好 吗", "‼"))
  expect typed_parts(Keywords.new(sample_show()), text).join("") == text
}

test "no character that folding changes moves a later part" {
  keywords = Keywords.new(sample_show())
  for code in 0..0x30000 {
    char = Char.of(u32(code)) else continue
    if fold("{char}") == "{char}" { continue }
    parts = typed_parts(keywords, "{char}e{char}好{char}？起球吗？好{char}")
    expect parts.has("起球吗？")
  }
}
