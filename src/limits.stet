// How many goals can be bridged in each grade in one year.
import ./schedule { Cohort, Schedule }
import ./sheet { Columns, Row }

pub const limits_file = "limits.csv"

const columns = Columns { required: ["grade", "limit"], required_with_notes: "year" }

pub type Limit = Int where 0 <= it <= 9999

// `usual` is by grade. `exceptions` is by grade and year, and overrides it.
pub data Limits { usual: Map<Int, Limit> = Map(), exceptions: Map<(Int, Int), Limit> = Map() }

// The limits that one class meets, by grade. A grade with no limit is left out.
pub type ClassLimits = Map<Int, Limit>

// Like switch.csv, the file may list more grades than the syllabuses have.
pub fn read(text: Str, schedule: Schedule) -> Limits {
  var limits = Limits {}
  for row in sheet.read(limits_file, text, columns).rows {
    grade = row.grade("grade")
    if not schedule.first_grade <= grade <= schedule.last_grade { continue }
    if row.optional_text("year") is none {
      if limits.usual.has(grade) {
        fail row.problem("grade {grade} is listed twice with no year")
      }

      limits.usual[grade] = limit_in(row)
    } else {
      year = row.year("year")
      if limits.exceptions.has((grade, year)) {
        fail row.problem("grade {grade} is listed twice for {year}")
      }

      limits.exceptions[(grade, year)] = limit_in(row)
    }
  }

  limits
}

fn limit_in(row: Row) -> Limit {
  row.whole_number("limit", number => Limit.of(number), "be a whole number from 0 to 9999")
}

// The limit on a grade, in the year that a class takes it.
pub spec fn Limits.on(self, cohort: Cohort, grade: Int) -> Limit? {
  year = cohort.start_year + (grade - cohort.schedule.first_grade)
  for_year = @exceptions.get((grade, year))
  if for_year is none { @usual.get(grade) } else { for_year }
}

pub fn Limits.for_class(self, cohort: Cohort) -> ClassLimits {
  spec first = cohort.schedule.first_grade
  claim every grade in first..=cohort.schedule.last_grade {
    result.get(grade) == @on(cohort, grade)
  }

  var found: ClassLimits = Map()
  for grade in cohort.schedule.first_grade..cohort.schedule.last_grade + 1 {
    invariant every done in first..grade { found.get(done) == @on(cohort, done) }
    invariant every done, _ in found { done < grade }

    limit = @exceptions.get((grade, cohort.year_in(grade))) else @usual.get(grade)
    if limit is some(count) { found[grade] = count }
  }

  found
}
