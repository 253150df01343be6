fn from_grade_7(years: [Year]) -> Schedule {
  var switch_years = Map<Int, Year>()
  for at, year in years { switch_years[7 + at] = year }
  Schedule { first_grade: 7, last_grade: 6 + years.size, switch_years }
}

fn path(schedule: Schedule, start_year: Int) -> Text {
  cohort = Cohort { schedule, start_year }
  [7, 8, 9].map(grade => cohort.edition_in(grade).word).join(" ")
}

test "a switch in one year catches every class that's partway through" {
  schedule = from_grade_7([2027, 2027, 2027])
  expect schedule.caught_start_years() == [2025, 2026]
  expect path(schedule, 2024) == "old old old"
  expect path(schedule, 2025) == "old old new"
  expect path(schedule, 2026) == "old new new"
  expect path(schedule, 2027) == "new new new"
}

test "a switch that moves up with one class catches nobody" {
  expect from_grade_7([2027, 2028, 2029]).caught_start_years() == []
  expect from_grade_7([2027]).caught_start_years() == []
}

test "a class can go back to the old syllabus" {
  schedule = from_grade_7([2027, 2030, 2029])
  expect schedule.caught_start_years() == [2027, 2028]
  expect path(schedule, 2027) == "new old new"
}

type NearYear = Int where 2025 <= it <= 2032

test "the caught classes are those that meet both syllabuses" (
  a: NearYear,
  b: NearYear,
  c: NearYear,
) {
  schedule = from_grade_7([a, b, c])
  caught = schedule.caught_start_years()
  for start_year in 2015..2040 {
    met = path(schedule, start_year)
    expect caught.has(start_year) == (met.contains("old") and met.contains("new"))
  }
}
