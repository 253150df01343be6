import ./sheet { Problem }

const grades_7_to_9 = Schedule { first_grade: 7, last_grade: 9, switch_years: Map() }

// The grades and limits of the class that takes grade 7 in this year, or else the mistake.
fn limits_of(text: Str, start_year: Int = 2026) -> Text {
  limits = read(text, grades_7_to_9) catch problem { return problem.describe() }
  limits.for_class(Cohort { schedule: grades_7_to_9, start_year })
    .map((grade, limit) => "{limit} in {grade}")
    .join(", ")
}

test "a grade has a limit only if a row gives it one" {
  expect limits_of("grade,limit") == ""
  expect limits_of("Limit;Grade\n9999;9\n0;7") == "0 in 7, 9999 in 9"
}

test "a row with a year holds for that year alone, and overrides the one without" {
  rows = each("8,,1\n8,2027,3\n9,2027,0", "9,2027,0\n8,2027,3\n8,,1")
  expect limits_of("grade,year,limit\n{rows}", 2025) == "1 in 8, 0 in 9"
  expect limits_of("grade,year,limit\n{rows}", 2026) == "3 in 8"
  expect limits_of("grade,year,limit\n{rows}", 2027) == "1 in 8"
}

test "grades outside the syllabuses are ignored" {
  other = each("6,,4", "10,2029,4", "12,,", "12,soon,many", "12,,1\n12,,2")
  expect limits_of("grade,year,limit\n{other}\n7,,2") == "2 in 7"
}

test "two rows for one grade and year are refused, even if they agree" {
  expect limits_of("grade,year,limit\n7,,2\n7,2027,1\n7,2027,1")
    == "limits.csv, row 4: grade 7 is listed twice for 2027"
  expect limits_of("grade,limit\n7,2\n7,2")
    == "limits.csv, row 3: grade 7 is listed twice with no year"
}

test "a limit is a whole number from 0 to 9999" {
  cell = each("-1", "10000", "1.5", "none", "99999999999999999999")
  expect limits_of("grade,limit\n7,{cell}")
    == "limits.csv, row 2: the limit must be a whole number from 0 to 9999, not \"{cell}\""
}

test "the file's other mistakes are refused like any file's" {
  expect limits_of("grade,limit\n7,") == "limits.csv, row 2: the limit is blank"
  expect limits_of("grade,year\n7,2027") == "limits.csv, row 1: there's no column called \"limit\""
  text = each("", "grade,limit\nK,1", "grade,year,limit\n7,27,1", "grade,year,year,limit")
  expect read(text, grades_7_to_9) fails Problem { file: "limits.csv", .. }
}

test "a column of notes needs the year column beside it, but one with no heading doesn't" {
  expect limits_of("grade,limit,notes,Year\n7,2,agreed") == "2 in 7"
  expect limits_of("grade,,limit,\n7,,2,") == "2 in 7"
  expect read("grade,limit,notes\n7,2,agreed", grades_7_to_9) fails Problem { row: some(1), .. }
}
