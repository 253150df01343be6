// Comparing text that people have typed.
import unicode

// Puts the text on one line, with single spaces between its words.
pub fn tidy(text: Str) -> Text { unicode.words(text).join(" ") }

// Two texts have the same key if they differ only in case, in spacing or by a final full stop.
// Other punctuation counts, since "x < 1" isn't "x > 1".
pub fn key(text: Str) -> Text { unicode.name_key(tidy(text).trim_suffix(".")) }

expect tidy(" Add\r\n  fractions\u{a0}") == "Add fractions"
expect key("Add  FRACTIONS.") == key("add fractions")
expect key("Cafe\u{301}") == key("café")
expect key("Solve x < 1") != key("Solve x > 1")
