// When each grade switches syllabus, and so which syllabus each class of pupils meets in each
// grade.

pub type Grade = Int where 0 <= it <= 99

// A school year, by the calendar year in which it begins.
pub type Year = Int where 1000 <= it <= 9999

pub table Edition | word: Str {
  outgoing        | "old"
  incoming        | "new"
}

// The grades that pupils pass through, and the first year in which each uses the new syllabus.
pub data Schedule { first_grade: Grade, last_grade: Grade, switch_years: Map<Int, Year> }
  where first_grade <= last_grade

// The pupils who take the schedule's first grade in `start_year`, and move up a grade each year.
pub data Cohort { schedule: Schedule, start_year: Int }

pub fn Cohort.year_in(self, grade: Int) -> Int { @start_year + grade - @schedule.first_grade }

pub fn Cohort.edition_in(self, grade: Int) -> Edition {
  // A grade uses the new syllabus from its switch year on, and never before.
  claim (result == :incoming) == @schedule.has_switched(@start_year, grade)

  has_switched = @schedule.switch_years.get(grade) is some(year) and @year_in(grade) >= year
  if has_switched { :incoming } else { :outgoing }
}

pub fn Cohort.final_edition(self) -> Edition { @edition_in(@schedule.last_grade) }

// Whether a grade has switched by the time that the cohort of this start year takes it.
pub spec fn Schedule.has_switched(self, start_year: Int, grade: Int) -> Bool {
  @switch_years.get(grade) is some(year) and start_year + (grade - @first_grade) >= year
}

// The start years of the cohorts that meet both syllabuses, in order.
pub fn Schedule.caught_start_years(self) -> List<Int> {
  // No cohort that changes syllabus between two grades is overlooked.
  claim every start_year: Int {
    every a in @first_grade..=@last_grade {
      every b in @first_grade..=@last_grade {
        if @has_switched(start_year, a) and not @has_switched(start_year, b) {
          result.has(start_year)
        }
      }
    }
  }

  // Each one that's listed does meet both, and is listed once.
  claim every start_year in result {
    (any grade in @first_grade..=@last_grade { @has_switched(start_year, grade) })
      and any grade in @first_grade..=@last_grade { not @has_switched(start_year, grade) }
  }

  claim every at in 1..result.size { result[at - 1] < result[at] }

  // For each grade, the start year of the first cohort to take it under the new syllabus.
  var firsts = List<Int>()
  for grade in @first_grade..@last_grade + 1 {
    invariant firsts.size == grade - @first_grade
    invariant every done in @first_grade..grade {
      @switch_years.get(done) == firsts[done - @first_grade] + (done - @first_grade)
    }

    year = @switch_years.get(grade) else panic("every grade has a switch year")
    firsts.push(year - (grade - @first_grade))
  }

  earliest = firsts.min() else panic("there's at least one grade")
  latest = firsts.max() else panic("there's at least one grade")

  caught = List.filled_by(latest - earliest, offset => earliest + offset)
  prove every year in earliest..latest { caught[year - earliest] == year and caught.has(year) }
  caught
}
