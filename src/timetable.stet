// The sheet that `changeover timetable` prints.
import ./booked_class { BookedClass }
import ./booking
import ./changeover { Changeover }
import ./curriculum { Curriculum }
import ./sheet { Cell }
import ./waiting { Booking }

// The column "lesson" has the number of the goal's session, as in the report.
const columns: List<Str> = [
  "year", "grade", "lesson", "syllabus", "topic grade", "topic", "goal", "latest year",
  "over limit",
]

data Row { year: Int, latest_year: Int, session: Int, booked: Booking }

// A row for each goal that any class is bridged in.
pub fn render(changeover: Changeover) -> Text {
  var rows = List<Row>()
  for start_year in changeover.schedule.caught_start_years() {
    BookedClass { class, bookings, .. } = BookedClass(changeover, start_year)
    for session in booking.sessions(class, bookings) {
      for booked in session.bookings {
        year = class.cohort.year_in(booked.grade)
        latest_year = class.cohort.year_in(booked.request.latest)
        rows.push(Row { year, latest_year, session: session.number, booked })
      }
    }
  }

  // Only one class takes a grade in a year, and the sort is stable, so that keeps the report's
  // order.
  rows.sort_by(row => (row.year, row.booked.grade))
  sheet.write(add_row => {
    add_row(columns.map(column => general(column)))
    for row in rows { add_row(row.cells(changeover.curriculum)) }
  })
}

fn Row.cells(self, curriculum: Curriculum) -> List<Cell> {
  topic = curriculum.topic_of(@booked.request.goal)
  [
    general("{@year}"),
    general("{@booked.grade}"),
    general("{@session}"),
    general(topic.edition.word),
    general("{topic.grade}"),
    Cell { text: topic.name, format: :words },
    Cell { text: curriculum.goals[@booked.request.goal].wording, format: :words },
    general("{@latest_year}"),
    general(if @booked.is_over_limit { "yes" } else { "" }),
  ]
}

fn general(text: Str) -> Cell { Cell { text, format: :general } }
