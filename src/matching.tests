import ./samples { curriculum_of }

fn place(curriculum: Curriculum, goal: Size) -> Text {
  topic = curriculum.topic_of(goal)
  "{topic.grade} {topic.name}"
}

fn certain(old_rows: Str, new_rows: Str) -> Text {
  both = curriculum_of(old_rows, new_rows)
  pair_goals(both).matches
    .filter(pair => pair.is_certain())
    .map(pair => "{place(both, pair.old_goal)} = {place(both, pair.new_goal)}")
    .join(", ")
}

test "goals match by their wording, whatever their topics are called" {
  expect certain("9,Sums,Add fractions", "8,Fractions,add  fractions.") == "9 Sums = 8 Fractions"
  expect certain("9,Sums,Add fractions", "9,Sums,Add like fractions") == ""
}

test "a goal that several topics use only matches in a topic of the same name" {
  twice = "7,Ratio,Solve problems\n8,Area,Solve problems"
  expect certain(twice, "7,Area,Solve problems") == "8 Area = 7 Area"
  expect certain(twice, "7,Volume,Solve problems") == ""
  expect certain("7,Volume,Solve problems", twice) == ""
}

test "a goal that a topic has in several grades only matches if they're unchanged" {
  twice = "7,Area,Solve problems\n8,Area,Solve problems"
  expect certain(twice, twice) == "7 Area = 7 Area, 8 Area = 8 Area"
  expect certain(twice, "6,Area,Solve problems\n7,Area,Solve problems") == ""
  expect certain(twice, "8,Area,Solve problems") == ""
}
