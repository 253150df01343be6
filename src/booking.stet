// Fits a class's bridging lessons into its teaching time, without making any of them too late.
part booking_lemmas

import ./bridging
import ./curriculum
import ./journey { Journey }
import ./lesson_rules {
  Lesson, can_follow, has_covered, has_met, is_in_order, is_ready_for, leaves_no_gap,
  precedes_dependents,
}
import ./limits { ClassLimits }
import ./waiting {
  Booking, Request, is_allowed, is_listed_in_order, is_over_only_if_needed, waits_only_if_needed,
}
import ./waived_gaps { can_bridge, must_fill }

// Whether a lesson on a goal can't be put off past this grade.
pub spec fn must_stop(class: Journey, grade: Int, goal: Int) -> Bool {
  class.needs_by(grade, goal)
    or grade == class.cohort.schedule.last_grade
    or class.is_under_syllabus_of(goal, grade) != class.is_under_syllabus_of(goal, grade + 1)
}

// Whether a request is for one of the lessons without limits, and runs from that lesson's grade to
// the first that it can't be put off past.
pub spec fn is_request_for(class: Journey, lessons: [Lesson], request: Request) -> Bool {
  request.position < lessons.size
    and request.goal == lessons[request.position].goal
    and request.earliest == lessons[request.position].grade
    and request.latest <= class.cohort.schedule.last_grade
    and must_stop(class, request.latest, request.goal)
    and (every grade in request.earliest..request.latest {
      not must_stop(class, grade, request.goal)
    })
    and every grade in request.earliest..=request.latest {
      class.is_under_syllabus_of(request.goal, grade)
    }
}

// Whether each lesson without limits is booked once, no sooner and by its latest grade, and nothing
// else is booked.
pub spec fn books_just(class: Journey, lessons: [Lesson], bookings: [Booking]) -> Bool {
  bookings.all_distinct(each => each.request.position)
    and (every at in 0..lessons.size {
      any each in bookings { each.request.position == at }
    })
    and every each in bookings {
      is_request_for(class, lessons, each.request)
        and each.request.earliest <= each.grade <= each.request.latest
    }
}

pub spec fn as_lessons(bookings: [Booking]) -> [Lesson] {
  bookings.map(each => Lesson { goal: each.request.goal, grade: each.grade })
}

// Whether a goal fills a gap that isn't waived, or is needed by its grade's topics, or by such a
// gap that isn't filled sooner. That's looser than `is_needed_at_once`, since the gap may have
// waited.
pub spec fn is_needed_then_or_later(class: Journey, bookings: [Booking], booking: Booking) -> Bool {
  must_fill(class, booking.request.goal)
    or class.needs_by(booking.grade, booking.request.goal)
    or any other in bookings {
      other.grade >= booking.grade
        and must_fill(class, other.request.goal)
        and class.curriculum.goal_depends_on(other.request.goal, booking.request.goal)
    }
}

// Returns the goals in the order in which to teach them.
pub fn book(class: Journey, limits: ClassLimits) -> List<Booking> {
  spec first = class.cohort.schedule.first_grade
  spec last = class.cohort.schedule.last_grade
  claim if bridging.plan(class) returns unlimited { books_just(class, unlimited, result) }
  claim every grade, limit in limits { waiting.load(result, grade) <= limit }
  claim waits_only_if_needed(result, limits) and is_over_only_if_needed(result, limits)
  claim is_listed_in_order(result)
  claim waiting.has_fewest_over(result, limits)

  // Waiting does no harm. The lessons still keep the rules that they keep without limits.
  claim is_in_order(class, as_lessons(result))
  claim precedes_dependents(class, as_lessons(result))
  claim every grade in first..=last { is_ready_for(class, as_lessons(result), grade) }
  claim leaves_no_gap(class, as_lessons(result))
  claim every each in result { is_needed_then_or_later(class, result, each) }

  unlimited = bridging.plan(class)
  requests = requests_for(class, unlimited)
  bookings = waiting.fit(requests, limits)
  proof all_are_booked(class, unlimited, requests, bookings)
  proof order_is_kept(class, unlimited, bookings, limits)
  proof bookings_are_in_order(class, unlimited, bookings)
  proof bookings_are_in_time(class, unlimited, bookings)
  proof bookings_are_needed(class, unlimited, bookings)
  bookings
}

// A lesson is one goal. Neighboring lessons on one topic in one grade make a session, which the
// report and the timetable give one number, counting from 1.
pub data Session { number: Int, bookings: List<Booking> }

pub fn sessions(class: Journey, bookings: [Booking]) -> List<Session> {
  runs = bookings.chunks_by(each => (each.grade, class.curriculum.goals[each.request.goal].topic))
  List.filled_by(runs.size, at => Session { number: at + 1, bookings: copy runs[at] })
}

spec fn are_requests_for(class: Journey, lessons: [Lesson], requests: [Request]) -> Bool {
  requests.size == lessons.size and every at, request in requests {
    request.position == at and is_request_for(class, lessons, request)
  }
}

// Finds each lesson's latest grade.
fn requests_for(class: Journey, lessons: [Lesson]) -> List<Request> {
  proved require every lesson in lessons {
    class.cohort.schedule.first_grade <= lesson.grade <= class.cohort.schedule.last_grade
      and can_bridge(class, lesson.grade, lesson.goal)
  }

  claim are_requests_for(class, lessons, result)

  first = class.cohort.schedule.first_grade
  can_wait = List.filled_by(
    class.cohort.schedule.last_grade + 1 - first,
    offset => can_wait_past(class, first + offset),
  )

  var requests = List<Request>()
  for position, lesson in lessons {
    invariant requests.size == position
    invariant every at, request in requests {
      request.position == at and is_request_for(class, lessons, request)
    }

    topic = class.curriculum.goals[lesson.goal].topic
    var latest = lesson.grade
    while can_wait[latest - first][topic] {
      invariant lesson.grade <= latest <= class.cohort.schedule.last_grade
      invariant every grade in lesson.grade..latest { not must_stop(class, grade, lesson.goal) }
      invariant every grade in lesson.grade..=latest {
        class.is_under_syllabus_of(lesson.goal, grade)
      }

      latest += 1
    }

    requests.push(Request { position, goal: lesson.goal, earliest: lesson.grade, latest })
  }

  requests
}

// A flag for each topic, which is set if a lesson on it can be put off from this grade to the next.
fn can_wait_past(class: Journey, grade: Int) -> List<Bool> {
  claim result.size == class.curriculum.topics.size
  claim every at, goal in class.curriculum.goals {
    if class.curriculum.topics[goal.topic].grade < grade {
      result[goal.topic] == not must_stop(class, grade, at)
    }
  }

  cohort = class.cohort
  if grade == cohort.schedule.last_grade
      or cohort.edition_in(grade + 1) != cohort.edition_in(grade) {
    return List.filled(class.curriculum.topics.size, false)
  }

  class.curriculum.prerequisites_of(class.studied_in(grade)).map(flag => not flag)
}
