// The sheet that `changeover timetable` prints.
import ./booking
import ./changeover { Changeover }
import ./journey { Journey }
import ./limits { Limits }
import ./sheet { Cell }
import ./waiting { Booking }

const columns: List<Str> = [
  "year", "grade", "lesson", "syllabus", "topic grade", "topic", "goal", "latest year",
  "over limit",
]

data Row { year: Int, grade: Int, cells: List<Cell> }

// A row for each goal that any class is bridged in.
pub fn render(changeover: Changeover) -> Text {
  limits = changeover.limits else Limits {}
  var rows = List<Row>()
  for start_year in changeover.schedule.caught_start_years() {
    class = Journey(changeover, start_year)
    bookings = booking.book(class, limits.for_class(class.cohort))
    for (number, together) in booking.numbered_lessons(class, bookings) {
      for each in together { rows.push(row_for(class, number, each)) }
    }
  }

  // Only one class takes a grade in a year, and the sort is stable, so that keeps the report's
  // order.
  rows.sort_by(row => (row.year, row.grade))
  sheet.write([columns.map(column => general(column))] + rows.map(row => row.cells))
}

fn row_for(class: Journey, number: Int, booked: Booking) -> Row {
  year = class.cohort.year_in(booked.grade)
  topic = class.curriculum.topic_of(booked.request.goal)
  cells: List<Cell> = [
    general("{year}"),
    general("{booked.grade}"),
    general("{number}"),
    general(topic.edition.word),
    general("{topic.grade}"),
    Cell { text: topic.name, format: :words },
    Cell { text: class.curriculum.goals[booked.request.goal].wording, format: :words },
    general("{class.cohort.year_in(booked.request.latest)}"),
    general(if booked.is_over_limit { "yes" } else { "" }),
  ]

  Row { year, grade: booked.grade, cells }
}

fn general(text: Str) -> Cell { Cell { text, format: :general } }
