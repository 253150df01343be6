import ./samples { back_to_old, changeover_of }

fn gaps_of(changeover: Changeover, start_year: Int = 2025) -> Text {
  Journey(changeover, start_year)
    .gaps()
    .map(goal => changeover.curriculum.goals[goal].wording)
    .join(" ")
}

fn repeats_of(changeover: Changeover, start_year: Int = 2025) -> Text {
  Journey(changeover, start_year)
    .repeats()
    .map(pair => changeover.curriculum.goals[pair.old_goal].wording)
    .join(" ")
}

test "a topic that moves from grade 9 to grade 8 is missed by just one class" {
  moved = changeover_of("9,A,x", "8,A,x")
  start_year = each(2020..2030)
  expect gaps_of(moved, start_year) == if start_year == 2025 { "x" } else { "" }
  expect repeats_of(moved, start_year) == ""
}

test "a topic that moves from grade 8 to grade 9 is repeated by just one class" {
  moved = changeover_of("8,A,x", "9,A,x")
  start_year = each(2020..2030)
  expect repeats_of(moved, start_year) == if start_year == 2025 { "x" } else { "" }
  expect gaps_of(moved, start_year) == ""
}

test "only the part of a split or combined topic that moved is missed" {
  expect gaps_of(changeover_of("9,A,x\n9,A,y", "8,B,x\n9,C,y")) == "x"
  expect gaps_of(changeover_of("7,A,x\n9,B,y", "8,C,x\n8,C,y")) == "y"
}

test "an uncertain match neither closes a gap nor makes a repeat" {
  similar = changeover_of("7,A,Add like fractions", "8,A,Add fractions\n9,A,Add unlike fractions")
  expect similar.pairing.matches.count(pair => not pair.is_certain()) == 2
  expect gaps_of(similar) == "Add fractions" and repeats_of(similar) == ""
}

test "a class is owed the syllabus that it finishes under" {
  expect gaps_of(changeover_of("9,A,dropped", "8,B,added")) == "added"
  expect gaps_of(changeover_of("8,A,dropped", "9,B,added", years: back_to_old)) == "dropped"
}

fn missing_of(changeover: Changeover) -> Text {
  Journey(changeover, 2025)
    .missing_prerequisites()
    .map(missing => "{changeover.curriculum.goals[missing.goal].wording} in {missing.needed_in}")
    .join(", ")
}

test "a missed prerequisite is listed once, for the first grade that needs it" {
  expect missing_of(changeover_of("9,A,x", "8,A,x\n9,B,y", "new,Last,A\nnew,B,A")) == "x in 9"
}

test "a prerequisite isn't missing if it was met under the other syllabus, or is in the same grade" {
  expect missing_of(changeover_of("7,A,x", "8,A,x\n9,B,y", "new,B,A")) == ""
  expect missing_of(changeover_of("", "9,B,y\n9,A,x", "new,B,A")) == ""
}

test "a prerequisite's own prerequisites are needed too" {
  expect missing_of(changeover_of("8,B,y", "7,A,x\n8,B,y\n9,C,z", "new,C,B\nnew,B,A")) == "x in 9"
}

test "a prerequisite that's taught too late is missing, though it's not a gap" {
  late = changeover_of("8,A,x\n9,B,y", "10,A,x", "old,B,A", "7,2025\n8,2025\n9,2030\n10,2025")
  expect missing_of(late) == "x in 9" and gaps_of(late) == ""
}

test "the old syllabus's prerequisites only matter to a class that studies its topics" {
  expect missing_of(changeover_of("8,A,x\n9,B,y", "", "old,B,A")) == ""
  expect missing_of(changeover_of("8,A,x\n9,B,y", "", "old,B,A", back_to_old)) == "x in 9"
}

test "a part that's no longer suggested makes no gap, even with a row that has no verdict" {
  // Subtracting has a likelier match, so it's only offered to F, and only until F has a certain
  // one.
  old_rows = "7,A,Add simple fractions\n9,S,Subtract fractions"
  new_rows = "7,F,Add and subtract fractions\n9,G,Subtract a fraction"
  expect changeover_of(old_rows, new_rows).pairing.matches.count(pair => not pair.is_certain()) == 3

  whole = "7,F,Add and subtract fractions"
  reviews = "7,A,Add simple fractions,{whole},same\n9,S,Subtract fractions,{whole},"
  expect gaps_of(changeover_of(old_rows, new_rows, reviews: reviews)) == ""
}
