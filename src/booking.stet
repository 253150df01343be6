// Fits a class's bridging lessons into its teaching time, without making any of them too late.
import ./bridging { Lesson }
import ./journey { Journey }
import ./limits { ClassLimits }
import ./waiting { Booking, Request }

// Returns the goals in the order in which to teach them.
pub fn book(class: Journey, limits: ClassLimits) -> List<Booking> {
  waiting.fit(requests_for(class, bridging.plan(class)), limits)
}

// Goals of one topic that are taught together make one lesson. They're numbered from 1.
pub fn numbered_lessons(class: Journey, bookings: [Booking]) -> List<(Int, List<Booking>)> {
  lessons =
    bookings.chunks_by(each => (each.grade, class.curriculum.goals[each.request.goal].topic))
  List.filled_by(lessons.size, at => (at + 1, copy lessons[at]))
}

// Finds each lesson's latest grade.
fn requests_for(class: Journey, lessons: [Lesson]) -> List<Request> {
  first = class.cohort.schedule.first_grade
  can_wait = List.filled_by(
    class.cohort.schedule.last_grade + 1 - first,
    offset => can_wait_past(class, first + offset),
  )

  var requests = List<Request>()
  for position, lesson in lessons {
    topic = class.curriculum.goals[lesson.goal].topic
    var latest = lesson.grade
    while can_wait[latest - first][topic] { latest += 1 }
    requests.push(Request { position, goal: lesson.goal, earliest: lesson.grade, latest })
  }

  requests
}

// A flag for each topic, which is set if a lesson on it can be put off from this grade to the next.
fn can_wait_past(class: Journey, grade: Int) -> List<Bool> {
  cohort = class.cohort
  if grade == cohort.schedule.last_grade
      or cohort.edition_in(grade + 1) != cohort.edition_in(grade) {
    return List.filled(class.curriculum.topics.size, false)
  }

  class.curriculum.prerequisites_of(class.studied_in(grade)).map(is_needed => not is_needed)
}
