fn schedule_from(rows: Str) -> Schedule {
  Changeover.read(Sources {
    old_syllabus: "grade,topic,goal\n9,A,x",
    new_syllabus: "grade,topic,goal\n7,A,x",
    prerequisites: "syllabus,topic,prerequisite",
    switch_years: "grade,year\n{rows}",
  }).schedule
}

test "the schedule spans the grades of both syllabuses, and no more" {
  read = schedule_from("12,2040\n9,2027\n8,2027\n7,2027\n1,2020")
  expect read.first_grade == 7 and read.last_grade == 9
  expect read.caught_start_years() == [2025, 2026]
}

test "each grade has exactly one switch year" {
  expect schedule_from("7,2027\n9,2027") fails Problem {
    message: "there's no year for grade 8",
    ..,
  }

  expect schedule_from("7,2027\n7,2028") fails Problem { message: "grade 7 is listed twice", .. }
}

test "a grade that neither syllabus has needs no year yet" {
  other = each("11,", "11,undecided", "11,2028\n11,2029")
  expect schedule_from("7,2027\n8,2027\n9,2027\n{other}").caught_start_years() == [2025, 2026]
}
