const old_rows =
  "8,Powers,Square\n7,Ratio,Share\n7,Fractions,Add\n8,Fractions,Divide\n7,ratio,Scale"

fn read_rows(old_goals: Str, prerequisites: Str) -> Curriculum {
  read_curriculum(
    "grade,topic,goal\n{old_goals}",
    "grade,topic,goal\n7,Ratio,Share",
    "syllabus,topic,prerequisite,topic_grade,prerequisite grade\n{prerequisites}",
  )
}

// Each topic with its prerequisites, or else the mistake.
fn topics(prerequisites: Str) -> Text {
  read = read_rows(old_rows, prerequisites) catch problem { return problem.describe() }
  read.topics
    .map(topic => "{topic.edition.word} {topic.grade} {topic.name} {topic.needs}")
    .join("; ")
}

test "topics are in order of grade, and then as they were given" {
  expect topics("")
    == "old 7 Ratio []; old 7 Fractions []; old 8 Powers []; old 8 Fractions []; new 7 Ratio []"
}

test "a topic gathers its goals from any rows, and has each once" {
  goals = read_rows("{old_rows}\n7,Ratio,share.", "").goals
  expect goals.map(goal => "{goal.topic} {goal.wording}").join(", ")
    == "0 Share, 0 Scale, 1 Add, 2 Square, 3 Divide, 4 Share"
}

test "a prerequisite comes before the topics that need it" {
  expect topics(
    "Old,ratio,Fractions,,7\nold,Powers,Fractions,8,8\nold,Powers,Ratio\nold,Powers,Ratio"
  )
    == "old 7 Fractions []; old 7 Ratio [0]; old 8 Fractions []; old 8 Powers [2, 1]; new 7 Ratio []"
}

test "a prerequisite has to name one topic of its own syllabus" {
  row = "prerequisites.csv, row 2:"
  expect topics("both,Powers,Ratio") == "{row} the syllabus must be old or new, not \"both\""
  expect topics("new,Ratio,Fractions") == "{row} new.csv has no topic \"Fractions\""
  expect topics("old,Powers,Ratio,9") == "{row} old.csv has no topic \"Powers\" in grade 9"
  expect topics("old,Powers,Fractions")
    == "{row} old.csv has \"Fractions\" in several grades, so say which in a column \"prerequisite grade\""
}

test "a syllabus has to be able to meet its own prerequisites" {
  expect topics("old,Ratio,Powers")
    == `prerequisites.csv, row 2: "Ratio" is in grade 7, so it can't need "Powers", which isn't until grade 8`
  circle = "prerequisites.csv: the old syllabus goes in a circle in grade 7:"
  expect topics("old,Ratio,Ratio") == circle + ` "Ratio" needs "Ratio"`
  expect topics("old,Ratio,Fractions,,7\nold,Fractions,Ratio,7")
    == circle + ` "Ratio" needs "Fractions" needs "Ratio"`
}

test "an empty syllabus is refused" {
  expect read_rows("", "") fails Problem { file: "old.csv", message: "it has no goals", .. }
}

test "a column of grades can't be there twice, though it's optional" {
  column = each("topic grade", "prerequisite grade")
  goals = "grade,topic,goal\n7,A,x"
  heading = "syllabus,topic,prerequisite,{column},{column}"
  expect read_curriculum(goals, goals, heading) fails Problem { row: some(1), .. }
}
