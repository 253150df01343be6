import ./samples { alternating, changeover_of }

// The lines about repeats, for a class that takes grades 7 and 8 under the old syllabus.
fn repeats_of(old_rows: Str, new_rows: Str, reviews: Str) -> List<Text> {
  changeover = changeover_of(old_rows, new_rows, reviews: reviews)
  class = Journey(changeover, 2025)
  repeat_entries(class, class.repeats()).map(entry => "{entry.heading}: {entry.line}")
}

test "a combined goal isn't called already taught when just one of its parts was" {
  expect repeats_of("8,A,x\n9,B,y", "9,C,x and y", "8,A,x,9,C,x and y,same\n9,B,y,9,C,x and y,same")
    == ["C (new grade 9), already taught in A (old grade 8): x and y [in part: x]"]
}

test "two parts from one topic don't give the same line twice" {
  expect repeats_of("8,A,x\n8,A,y", "9,C,x and y", "8,A,x,9,C,x and y,same\n8,A,y,9,C,x and y,same")
    == [
      "C (new grade 9), already taught in A (old grade 8): x and y [in part: x]",
      "C (new grade 9), already taught in A (old grade 8): x and y [in part: y]",
    ]
}

test "each part of a goal that was split is wholly a repeat" {
  expect repeats_of("8,A,x and y", "9,C,x\n7,B,y", "8,A,x and y,9,C,x,same\n8,A,x and y,7,B,y,same")
    == ["C (new grade 9), already taught in A (old grade 8): x"]
}

test "a topic's lessons in different grades have different headings" {
  // Only x is a gap, but B needs y too, a year before the class would meet it.
  old_rows = "7,A,x\n7,A,y\n10,B,z\n12,End,leave"
  changeover = changeover_of(old_rows, "11,A,y", "old,B,A", alternating)
  class = Journey(changeover, 2025)
  expect lesson_entries(class, booking.book(class, Map())) == [
    Entry { heading: "1. At the start of grade 8, in 2026: A (old grade 7)", line: "x" },
    Entry { heading: "2. At the start of grade 10, in 2028: A (old grade 7)", line: "y" },
  ]
}

test "a topic's goals that waited keep their order, even if another topic comes between them" {
  // x and z are gaps, due in grade 8. The class would meet y in grade 10, but C needs it in 9.
  years = "7,2030\n8,2025\n9,2025\n10,2030\n11,2025"
  new_rows = "7,A,x\n7,A,y\n7,B,z\n9,C,w\n11,End,leave"
  class = Journey(changeover_of("10,A,y", new_rows, "new,C,A", years), 2025)
  expect lesson_entries(class, booking.book(class, Map.of_pairs([(8, 0)]))) == [
    Entry { heading: "1. At the start of grade 9, in 2027: A (new grade 7)", line: "x" },
    Entry { heading: "2. At the start of grade 9, in 2027: B (new grade 7)", line: "z" },
    Entry { heading: "3. At the start of grade 9, in 2027: A (new grade 7)", line: "y" },
  ]
}
