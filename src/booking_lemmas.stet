// Why letting goals wait keeps the rules that bridging.plan proves of the lessons without limits.
part of booking

proof fn all_are_booked(
  class: Journey,
  lessons: [Lesson],
  requests: [Request],
  bookings: [Booking],
) {
  require are_requests_for(class, lessons, requests)
  require is_permutation(bookings.map(each => each.request), requests)
  require every each in bookings { each.request.earliest <= each.grade <= each.request.latest }
  claim books_just(class, lessons, bookings)
}

spec fn is_of_other_syllabus(class: Journey, goal: Int, other: Int) -> Bool {
  class.curriculum.is_goal_of(:incoming, goal) != class.curriculum.is_goal_of(:incoming, other)
}

// Whether each lesson keeps ahead of those that depend on it, and those of the other syllabus.
spec fn keeps_order(class: Journey, bookings: [Booking]) -> Bool {
  every each in bookings {
    every later in bookings {
      if each.request.position < later.request.position
          and (class.curriculum.goal_depends_on(later.request.goal, each.request.goal)
            or is_of_other_syllabus(class, later.request.goal, each.request.goal)) {
        each.grade <= later.grade
      }
    }
  }
}

// What the lemmas below take from the lessons without limits, and from booking them.
spec fn is_booked_plan(class: Journey, lessons: [Lesson], bookings: [Booking]) -> Bool {
  is_in_order(class, lessons)
    and (every lesson in lessons { can_bridge(class, lesson.grade, lesson.goal) })
    and books_just(class, lessons, bookings)
    and is_listed_in_order(bookings)
}

// Whatever needs a lesson needs its prerequisites too, so they're at least as urgent.
proof fn order_is_kept(
  class: Journey,
  lessons: [Lesson],
  bookings: [Booking],
  limits: ClassLimits,
) {
  require is_booked_plan(class, lessons, bookings), waits_only_if_needed(bookings, limits)
  claim keeps_order(class, bookings)

  prove every each in bookings {
    every later in bookings {
      if each.request.position < later.request.position {
        each.request.earliest <= later.request.earliest
      }
    }
  }

  prove every each in bookings {
    every later in bookings {
      if each.request.position < later.request.position
          and class.curriculum.goal_depends_on(later.request.goal, each.request.goal) {
        each.request.latest <= later.request.latest
      }
    }
  } by {
    prerequisite_must_stop(class, later.request.latest, later.request.goal, each.request.goal)
  }
}

proof fn prerequisite_must_stop(class: Journey, grade: Int, goal: Int, prerequisite: Int) {
  claim if class.curriculum.goal_depends_on(goal, prerequisite) and must_stop(class, grade, goal) {
    must_stop(class, grade, prerequisite)
  }

  if class.curriculum.goal_depends_on(goal, prerequisite) {
    spec own = class.curriculum.goals[goal].topic
    spec needed = class.curriculum.goals[prerequisite].topic
    prove every topic in 0..class.curriculum.topics.size {
      if class.curriculum.depends_on(topic, own) { class.curriculum.depends_on(topic, needed) }
    } by {
      // A topic that needs the goal needs its prerequisite too.
      curriculum.dependence_is_transitive(class.curriculum, topic, own, needed)
    }
  }
}

// A goal's coverage turns only on the goal itself, and on goals of the other syllabus.
proof fn coverage_carries(
  class: Journey,
  goal: Int,
  before: [Lesson],
  grade: Int,
  after: [Lesson],
  new_grade: Int,
) {
  require every other in 0..class.curriculum.goals.size {
    if (other == goal or is_of_other_syllabus(class, goal, other))
        and has_met(class, before, grade, other) {
      has_met(class, after, new_grade, other)
    }
  }

  claim if has_covered(class, before, grade, goal) { has_covered(class, after, new_grade, goal) }
}

proof fn bookings_are_in_order(class: Journey, lessons: [Lesson], bookings: [Booking]) {
  require is_booked_plan(class, lessons, bookings), keeps_order(class, bookings)
  claim is_in_order(class, as_lessons(bookings))

  spec booked = as_lessons(bookings)
  prove every at, lesson in booked { can_follow(class, booked[..at], lesson) } by {
    booking_is_new(class, lessons, bookings, at)
    booking_is_prepared(class, lessons, bookings, at)
  }
}

// While a goal waits, the class meets nothing of the other syllabus, so nothing comes to cover it.
proof fn booking_is_new(class: Journey, lessons: [Lesson], bookings: [Booking], at: Int) {
  require is_booked_plan(class, lessons, bookings), 0 <= at < bookings.size
  claim not has_covered(
    class,
    as_lessons(bookings)[..at],
    bookings[at].grade,
    bookings[at].request.goal,
  )

  spec request = bookings[at].request
  spec grade = bookings[at].grade
  spec before = lessons[..request.position]
  spec earlier = as_lessons(bookings)[..at]
  prove every each in bookings[..at] {
    if each.request.goal == request.goal
        or is_of_other_syllabus(class, request.goal, each.request.goal) {
      each.request.position < request.position
        and has_met(class, before, request.earliest, each.request.goal)
    }
  }

  coverage_carries(class, request.goal, earlier, grade, before, request.earliest)
}

proof fn booking_is_prepared(class: Journey, lessons: [Lesson], bookings: [Booking], at: Int) {
  require is_booked_plan(class, lessons, bookings),
    keeps_order(class, bookings),
    0 <= at < bookings.size
  claim every goal in 0..class.curriculum.goals.size {
    if class.curriculum.goal_depends_on(bookings[at].request.goal, goal) {
      has_covered(class, as_lessons(bookings)[..at], bookings[at].grade, goal)
    }
  }

  spec request = bookings[at].request
  spec grade = bookings[at].grade
  spec before = lessons[..request.position]
  spec earlier = as_lessons(bookings)[..at]

  // Each earlier lesson that could help to cover a prerequisite is still earlier.
  prove every index, each in bookings {
    if each.request.position < request.position
        and (class.curriculum.goal_depends_on(request.goal, each.request.goal)
          or is_of_other_syllabus(class, request.goal, each.request.goal)) {
      index < at and has_met(class, earlier, grade, each.request.goal)
    }
  }

  prove every goal in 0..class.curriculum.goals.size {
    if class.curriculum.goal_depends_on(request.goal, goal) {
      has_covered(class, earlier, grade, goal)
    }
  } by {
    if class.curriculum.goal_depends_on(request.goal, goal) {
      coverage_carries(class, goal, before, request.earliest, earlier, grade)
    }
  }
}

// No lesson waits past a grade that needs it, or out of its syllabus, or past the last grade.
proof fn bookings_are_in_time(class: Journey, lessons: [Lesson], bookings: [Booking]) {
  require books_just(class, lessons, bookings)

  spec last = class.cohort.schedule.last_grade
  claim every grade in 0..=last {
    if is_ready_for(class, lessons, grade) { is_ready_for(class, as_lessons(bookings), grade) }
  }

  claim every goal in 0..class.curriculum.goals.size {
    if has_covered(class, lessons, last + 1, goal) {
      has_covered(class, as_lessons(bookings), last + 1, goal)
    }
  }

  spec booked = as_lessons(bookings)

  prove every grade in 0..=last + 1 {
    every goal in 0..class.curriculum.goals.size {
      if (grade > last or class.needs_by(grade, goal))
          and has_covered(class, lessons, grade, goal) {
        has_covered(class, booked, grade, goal)
      }
    }
  } by {
    if grade > last or class.needs_by(grade, goal) {
      coverage_carries(class, goal, lessons, grade, booked, grade)
    }
  }
}

proof fn bookings_are_needed(class: Journey, lessons: [Lesson], bookings: [Booking]) {
  require is_booked_plan(class, lessons, bookings), keeps_order(class, bookings)
  require every lesson in lessons { bridging.is_needed_at_once(class, lessons, lesson) }
  claim every each in bookings { is_needed_then_or_later(class, bookings, each) }

  bridging.dependents_come_later(class, lessons)
  prove every each in bookings { is_needed_then_or_later(class, bookings, each) } by {
    prove bridging.is_needed_at_once(class, lessons, lessons[each.request.position])
  }
}
