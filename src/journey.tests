import ./samples { back_to_old, changeover_of }

fn gaps_of(changeover: Changeover, start_year: Int = 2025) -> Text {
  Journey(changeover, start_year)
    .gaps()
    .map(goal => changeover.curriculum.goals[goal].wording)
    .join(" ")
}

fn repeats_of(changeover: Changeover, start_year: Int = 2025) -> Text {
  Journey(changeover, start_year)
    .repeats()
    .map(pair => changeover.curriculum.goals[pair.old_goal].wording)
    .join(" ")
}

test "a topic that moves from grade 9 to grade 8 is missed by just one class" {
  moved = changeover_of("9,A,x", "8,A,x")
  start_year = each(2020..2030)
  expect gaps_of(moved, start_year) == if start_year == 2025 { "x" } else { "" }
  expect repeats_of(moved, start_year) == ""
}

test "a topic that moves from grade 8 to grade 9 is repeated by just one class" {
  moved = changeover_of("8,A,x", "9,A,x")
  start_year = each(2020..2030)
  expect repeats_of(moved, start_year) == if start_year == 2025 { "x" } else { "" }
  expect gaps_of(moved, start_year) == ""
}

test "only the part of a split or combined topic that moved is missed" {
  expect gaps_of(changeover_of("9,A,x\n9,A,y", "8,B,x\n9,C,y")) == "x"
  expect gaps_of(changeover_of("7,A,x\n9,B,y", "8,C,x\n8,C,y")) == "y"
}

test "a class is owed the syllabus that it finishes under" {
  expect gaps_of(changeover_of("9,A,dropped", "8,B,added")) == "added"
  expect gaps_of(changeover_of("8,A,dropped", "9,B,added", years: back_to_old)) == "dropped"
}
