// Why the rules that hold grade by grade in `plan` hold of the whole plan.
part of bridging

// No lesson teaches what the class had covered by an earlier grade.
proof fn lessons_are_new(class: Journey, lessons: [Lesson]) {
  require is_in_order(class, lessons)
  claim every lesson in lessons {
    every grade in 0..lesson.grade { not has_covered(class, lessons, grade, lesson.goal) }
  }

  prove every at, lesson in lessons {
    every grade in 0..lesson.grade { not has_covered(class, lessons, grade, lesson.goal) }
  } by {
    prove every goal: Int {
      if has_met(class, lessons, grade, goal) { has_met(class, lessons[..at], lesson.grade, goal) }
    }
  }
}

// What's covered stays covered a grade later, and lessons take nothing away from it.
proof fn coverage_lasts(class: Journey, lessons: [Lesson], grade: Int) {
  claim every goal in 0..class.curriculum.goals.size {
    if has_covered(class, lessons, grade, goal) or class.covers_before(grade + 1, goal) {
      has_covered(class, lessons, grade + 1, goal)
    }
  }
}

// A lesson's prerequisites were covered before it, so none of them can have a later lesson.
pub proof fn dependents_come_later(class: Journey, lessons: [Lesson]) {
  require is_in_order(class, lessons)
  claim every at, lesson in lessons {
    every earlier in lessons[..at] {
      not class.curriculum.goal_depends_on(earlier.goal, lesson.goal)
    }
  }
}
