// Comparing text that people have typed.
import unicode

// Puts the text on one line, with single spaces between its words. Control characters count as
// spaces, so that whatever has been read is safe to print.
pub fn tidy(text: Str) -> Text {
  unicode
    .split_where(text, c => c.is_space() or c.is_unsafe_to_print())
    .filter(word => not word.is_empty())
    .join(" ")
}

// Two texts have the same key if they differ only in case, in spacing or by a final full stop.
// Other punctuation counts, since "x < 1" isn't "x > 1".
pub fn key(text: Str) -> Text { unicode.name_key(tidy(text).trim_suffix(".")) }

const filler_words: Set<Text> = Set.of(
  "a an and as at by for from in into is its of on or the their to with".words()
    .map(word => "{word}")
)

// The words that carry a text's meaning, roughly, and without a plural's s. They're only used to
// suggest matches, so a wrong guess here can't hide a gap.
pub fn terms(text: Str) -> Set<Text> {
  folded = key(text)
  var found = Set<Text>()
  for word in unicode.split_where(
    folded,
    c => c.is_space() or unicode.is_punctuation_or_symbol(c),
  ) {
    if word.is_empty() or filler_words.has(word) { continue }
    found.add(if word.size > 3 { word.trim_suffix("s") } else { word })
  }

  found
}

expect tidy(" Add\r\n  fractions\u{a0}") == "Add fractions"
expect tidy("a\u{1b}b\u{202e}") == "a b"
expect key("Add  FRACTIONS.") == key("add fractions")
expect key("Cafe\u{301}") == key("café")
expect key("Solve x < 1") != key("Solve x > 1")
expect terms("Find the areas of 2D shapes (area)").keys().join(" ") == "find area 2d shape"
