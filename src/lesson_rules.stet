// The rules that a class's bridging lessons must keep, with or without limits.
import ./journey { Journey }
import ./waived_gaps { is_waived_gap }

// A goal to teach at the start of a grade, ahead of that year's topics.
pub data Lesson { goal: Size, grade: Int }

// Whether the class has met a goal, by these lessons or its ordinary ones, when a grade's topics
// begin.
pub spec fn has_met(class: Journey, lessons: [Lesson], grade: Int, goal: Int) -> Bool {
  class.meets_before(grade, goal)
    or any lesson in lessons { lesson.goal == goal and lesson.grade <= grade }
}

// Whether what it has met by then covers the goal.
pub spec fn has_covered(class: Journey, lessons: [Lesson], grade: Int, goal: Int) -> Bool {
  class.pairing.covers(goal, other => has_met(class, lessons, grade, other))
}

// Whether a lesson can follow these. It has to be in one of the class's grades, teach something
// that the class hasn't covered, and come after all of its prerequisites.
pub spec fn can_follow(class: Journey, earlier: [Lesson], lesson: Lesson) -> Bool {
  lesson.goal < class.curriculum.goals.size
    and class.cohort.schedule.first_grade <= lesson.grade <= class.cohort.schedule.last_grade
    and (every other in earlier { other.grade <= lesson.grade })
    and not has_covered(class, earlier, lesson.grade, lesson.goal)
    and every goal in 0..class.curriculum.goals.size {
      if class.curriculum.goal_depends_on(lesson.goal, goal) {
        has_covered(class, earlier, lesson.grade, goal)
      }
    }
}

pub spec fn is_in_order(class: Journey, lessons: [Lesson]) -> Bool {
  every at, lesson in lessons { can_follow(class, lessons[..at], lesson) }
}

// Whether no lesson comes after an ordinary topic or another lesson that depends on it.
pub spec fn precedes_dependents(class: Journey, lessons: [Lesson]) -> Bool {
  every at, lesson in lessons {
    (every grade in class.cohort.schedule.first_grade..lesson.grade {
      not class.needs_by(grade, lesson.goal)
    })
      and every earlier in lessons[..at] {
        not class.curriculum.goal_depends_on(earlier.goal, lesson.goal)
      }
  }
}

// Whether the class has covered all that this grade's topics need when they begin.
pub spec fn is_ready_for(class: Journey, lessons: [Lesson], grade: Int) -> Bool {
  every goal in 0..class.curriculum.goals.size {
    if class.needs_by(grade, goal) { has_covered(class, lessons, grade, goal) }
  }
}

// Whether the class leaves school with no gap, except those that staff waived for it.
pub spec fn leaves_no_gap(class: Journey, lessons: [Lesson]) -> Bool {
  last = class.cohort.schedule.last_grade
  every goal in 0..class.curriculum.goals.size {
    if class.is_under_syllabus_of(goal, last) and not is_waived_gap(class, goal) {
      has_covered(class, lessons, last + 1, goal)
    }
  }
}
