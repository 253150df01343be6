// Comparing text that people have typed.
import unicode

// Puts the text on one line, with single spaces between its words. Control characters count as
// spaces, so that whatever has been read is safe to print. Invisible ones, which come with pasted
// text, are dropped unless they shape a word's letters.
pub fn tidy(text: Str) -> Text {
  shown = without(text, c => is_invisible(c) and not shapes_letters(c))
  unicode
    .split_where(shown, c => c.is_space() or c.is_unsafe_to_print())
    .filter(word => word.chars.any(c => not is_invisible(c)))
    .join(" ")
}

// Leaves the text as it was typed, but for control characters other than tabs and line breaks.
// Those could command a terminal, and become spaces.
pub fn printable(text: Str) -> Text {
  unicode
    .split_where(text, c => unicode.category(c) == :control and c is not '\t' | '\n' | '\r')
    .join(" ")
}

// Two texts have the same key if they differ only in case, in spacing, by a final full stop or by
// invisible characters. Other punctuation counts, since "x < 1" isn't "x > 1".
pub fn key(text: Str) -> Text {
  unicode.name_key(tidy(without(text, is_invisible)).trim_suffix("."))
}

fn without(text: Str, is_dropped: fn(Char) -> Bool) -> Text {
  unicode.split_where(text, is_dropped).join("")
}

fn is_invisible(c: Char) -> Bool { unicode.is_default_ignorable(c) }

// The joiners of Persian and Indian scripts, and the marks that choose a letter's variant.
fn shapes_letters(c: Char) -> Bool {
  c is '\u{200c}' | '\u{200d}' or unicode.category(c) == :nonspacing_mark
}

const filler_words: Set<Text> = Set.of(
  "a an and as at by for from in into is its of on or the their to with".words()
    .map(word => "{word}")
)

// The stems of the words that carry a text's meaning, roughly. They're only used to suggest
// matches, and never make one certain. A text with no such words is its own term, so that it's
// still like itself.
pub fn terms(text: Str) -> Set<Text> {
  folded = key(text)
  var found = Set<Text>()
  for word in unicode.split_where(
    folded,
    c => c.is_space() or unicode.is_punctuation_or_symbol(c),
  ) {
    if word.is_empty() or filler_words.has(word) { continue }
    found.add(stem(word))
  }

  if found.is_empty() { found.add(folded) }
  found
}

// What a word shares with its regular English plural. Some unrelated words share one too, such as
// plan and plane. That's the safer mistake, since a match that isn't suggested can hide a gap.
fn stem(word: Str) -> Text {
  bare = word.trim_end_chars(ascii_set("es"))

  // A very short word keeps its first letter as it is. Otherwise "e" and "s" would both have
  // an empty stem, and the letter i would be read as y.
  if bare.size <= 1 { return word[..1] }

  if bare.strip_suffix("i") is some(start) { return "{start}y" }    // properties
  if bare.ends_with("zz") { return "{bare.trim_end_chars("z")}z" }  // quizzes
  bare
}

expect tidy(" Add\r\n  fractions\u{a0}") == "Add fractions"
expect tidy("a\u{1b}b\u{202e}") == "a b"
expect key("Add  FRACTIONS.") == key("add fractions")
expect key("Cafe\u{301}") == key("café")
expect key("Solve x < 1") != key("Solve x > 1")
expect terms("Find the areas of 2D shapes (area)").keys().join(" ") == "find area 2d shap"
expect terms("e es s i y").keys().join(" ") == "e s i y"
