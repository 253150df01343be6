import ./samples { curriculum_of }
import ./sheet { Problem }

const heading = "syllabus,grade,topic,from grade"

// Each waived topic and its from grade, or else the mistake.
fn waivers_of(text: Str) -> Text {
  both = curriculum_of("1,Time,x\n2,Money,y", "1,Time,x\n2,Time,y\n2,Shapes,z")
  waivers = read(text, both) catch problem { return problem.describe() }
  waivers
    .map((topic, waiver) => {
      from = if waiver.from_grade is some(grade) { " from {grade}" } else { "" }
      both.topics[topic].label() + from
    })
    .join(", ")
}

test "a file with no rows waives nothing" {
  expect waivers_of(each(heading, "syllabus,grade,topic\n,,\n")) == ""
}

test "from grade may be blank or left out" {
  text = each("{heading}\nnew,1,Time,", "{heading}\nnew,1,Time", "syllabus,grade,topic\nnew,1,Time")
  expect waivers_of(text) == "Time (new grade 1)"
}

test "or it may be any grade, even one outside the syllabuses" {
  grade = each(0, 1, 2, 3, 99)
  expect waivers_of("{heading}\nnew,2,Time,{grade}") == "Time (new grade 2) from {grade}"
}

test "namesakes in another syllabus or grade are different topics" {
  expect waivers_of("{heading}\nnew,2,Time,\nold,1,Time,2\nnew,1,Time,3")
    == "Time (new grade 2), Time (old grade 1) from 2, Time (new grade 1) from 3"
}

test "the file may be as untidy as any other" {
  expect waivers_of("Topic;Why;From_Grade;Grade;Syllabus\n\n SHA\u{ad}PES. ;too late;4;2;New")
    == "Shapes (new grade 2) from 4"
}

test "a topic that isn't in that syllabus and grade is refused" {
  (row, mistake) = each(
    ("new,2,Money", `new.csv has no topic "Money" in grade 2`),
    ("old,2,Time", `old.csv has no topic "Time" in grade 2`),
    ("new,12,Time", `new.csv has no topic "Time" in grade 12`),
  )
  expect waivers_of("{heading}\n{row}") == "waivers.csv, row 2: {mistake}"
}

test "so is one that's listed twice, even if the rows agree" {
  again = each("new,1,Time,", "new,1,time.,4")
  expect waivers_of("{heading}\nnew,1,Time,\n{again}")
    == "waivers.csv, row 3: Time (new grade 1) is listed twice"
}

test "the file's other mistakes are refused like any file's" {
  (row, mistake) = each(
    ("both,1,Time,", `the syllabus must be old or new, not "both"`),
    ("new,,Time,", "the grade is blank"),
    ("new,1,,", "the topic is blank"),
    ("new,1,Time,100", `the from grade must be a number from 0 to 99, not "100"`),
    ("new,1,Time,-1", `the from grade must be a number from 0 to 99, not "-1"`),
    ("new,1,Time,K", `the from grade must be a number from 0 to 99, not "K"`),
  )
  expect waivers_of("{heading}\n{row}") == "waivers.csv, row 2: {mistake}"
}

test "and so is a heading that's missing or wrong" {
  text = each("", "new,1,Time", "syllabus,topic", "{heading},from grade")
  expect read(text, curriculum_of("1,Time,x", "1,Time,x")) fails Problem { file: "waivers.csv", .. }
}
