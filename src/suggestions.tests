import ./matching
import ./model { plurals_of }
import ./samples { curriculum_of }

fn suggested(old_rows: Str, new_rows: Str) -> Text {
  both = curriculum_of(old_rows, new_rows)
  matching.pair_goals(both).matches
    .filter_map(pair => {
      :uncertain(percent) = pair.basis else return none
      "{both.topic_of(pair.old_goal).name} {percent}% {both.topic_of(pair.new_goal).name}"
    })
    .join(", ")
}

test "goals that share half of their terms are suggested" {
  expect suggested("7,A,Add fractions", "8,B,Add a fraction") == "A 100% B"
  expect suggested("7,A,Add fractions", "8,B,Add decimals") == "A 50% B"
  expect suggested("7,A,Add fractions", "8,B,Add long decimals") == ""
  expect suggested("7,A,of the", "8,B,to the") == ""
}

test "less will do in topics of the same name" {
  expect suggested("7,A,Add fractions", "8,A,Add long decimals") == "A 40% A"
}

test "each goal gets its likeliest match, so a goal that was split gets several" {
  expect suggested("7,A,Add and subtract fractions", "7,B,Add fractions\n8,C,Subtract fractions")
    == "A 80% B, A 80% C"
  expect suggested(
    "7,A,Add fractions\n7,B,Add decimals",
    "7,C,Add two decimals\n7,D,Add two fractions",
  ) == "A 80% D, B 80% C"
}

test "the same wording is uncertain if several topics have it, and ties go to the nearest grade" {
  expect suggested(
    "7,A,Solve problems\n10,B,Solve problems",
    "9,C,Solve problems\n8,D,Solve problems",
  ) == "A 100% D, B 100% C"
}

test "a goal that has its own match isn't suggested for another" {
  expect suggested("7,A,Add fractions", "7,B,Add fractions\n8,C,Add unlike fractions") == ""
}

test "the same wording is offered before another that has the same terms" {
  expect suggested(
    "7,A,Convert decimals to fractions\n7,B,Convert fractions to decimals\n"
      + "9,C,Convert decimals to fractions\n9,D,Convert fractions to decimals",
    "8,E,Convert decimals to fractions\n8,F,Convert fractions to decimals",
  ) == "A 100% E, B 100% F, C 100% E, D 100% F"
}

test "the same wording is offered even if it has no terms" {
  expect suggested("7,A,+ and -\n8,B,+ and -", "8,C,+ and -") == "A 100% C, B 100% C"
}

// Between them, these spell every kind of ending that a noun can have.
type Sound = b | ch | e | i | o | s | sh | x | y | z

// `suggested` leaves out certain matches, so this also shows that a plural doesn't make one.
test "any word is offered its regular plural" (ending: List<Sound>) {
  word = each("e", "s", "k", "é") + ending.map(sound => sound.name).join("")
  for plural in plurals_of(word) {
    expect suggested("7,A,Draw a {word}", "8,B,Draw {plural}") == "A 100% B"
    expect suggested("7,A,Draw {plural}", "8,B,Draw a {word}") == "A 100% B"
  }
}
