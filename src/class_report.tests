import ./samples { alternating, changeover_of }

// The lines about repeats, for a class that takes grades 7 and 8 under the old syllabus.
fn repeats_of(old_rows: Str, new_rows: Str, reviews: Str) -> List<Text> {
  changeover = changeover_of(old_rows, new_rows, reviews: reviews)
  class = Journey(changeover, 2025)
  repeat_entries(class, class.repeats()).map(entry => "{entry.heading}: {entry.line}")
}

test "a combined goal isn't called already taught when just one of its parts was" {
  expect repeats_of("8,A,x\n9,B,y", "9,C,x and y", "8,A,x,9,C,x and y,same\n9,B,y,9,C,x and y,same")
    == ["C (new grade 9), already taught in A (old grade 8): x and y [in part: x]"]
}

test "two parts from one topic don't give the same line twice" {
  expect repeats_of("8,A,x\n8,A,y", "9,C,x and y", "8,A,x,9,C,x and y,same\n8,A,y,9,C,x and y,same")
    == [
      "C (new grade 9), already taught in A (old grade 8): x and y [in part: x]",
      "C (new grade 9), already taught in A (old grade 8): x and y [in part: y]",
    ]
}

test "each part of a goal that was split is wholly a repeat" {
  expect repeats_of("8,A,x and y", "9,C,x\n7,B,y", "8,A,x and y,9,C,x,same\n8,A,x and y,7,B,y,same")
    == ["C (new grade 9), already taught in A (old grade 8): x"]
}

test "a topic's lessons in different grades have different headings" {
  // Only x is a gap, but B needs y too, a year before the class would meet it.
  old_rows = "7,A,x\n7,A,y\n10,B,z\n12,End,leave"
  changeover = changeover_of(old_rows, "11,A,y", "old,B,A", alternating)
  class = Journey(changeover, 2025)
  expect lesson_entries(class, bridging.plan(class)) == [
    Entry { heading: "1. At the start of grade 8, in 2026: A (old grade 7)", line: "x" },
    Entry { heading: "2. At the start of grade 10, in 2028: A (old grade 7)", line: "y" },
  ]
}
