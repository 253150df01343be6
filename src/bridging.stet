// Plans the extra lessons that fill a class's gaps and supply its missing prerequisites.
part bridging_lemmas

import ./journey { Journey }
import ./lesson_rules {
  Lesson, has_covered, has_met, is_in_order, is_ready_for, leaves_no_gap, precedes_dependents,
}
import ./waived_gaps { can_bridge, is_waived, must_fill }

// Whether a goal is a gap that isn't waived, and its time has come.
pub spec fn is_ripe(class: Journey, grade: Int, goal: Int) -> Bool {
  must_fill(class, goal) and can_bridge(class, grade, goal)
}

pub spec fn has_filled_gaps(class: Journey, lessons: [Lesson], grade: Int) -> Bool {
  every goal in 0..class.curriculum.goals.size {
    if is_ripe(class, grade, goal) { has_covered(class, lessons, grade, goal) }
  }
}

// Whether a lesson fills a gap that isn't waived, or else one of that grade's topics depends on it,
// or a lesson that fills such a gap in that grade does.
pub spec fn is_needed_at_once(class: Journey, lessons: [Lesson], lesson: Lesson) -> Bool {
  must_fill(class, lesson.goal)
    or class.needs_by(lesson.grade, lesson.goal)
    or any other in lessons {
      other.grade == lesson.grade
        and must_fill(class, other.goal)
        and class.curriculum.goal_depends_on(other.goal, lesson.goal)
    }
}

// Returns the lessons in the order in which to teach them. A waived gap gets one only if it's a
// prerequisite, since waiving it doesn't teach it.
pub fn plan(class: Journey) -> List<Lesson> {
  spec first = class.cohort.schedule.first_grade
  spec last = class.cohort.schedule.last_grade
  claim is_in_order(class, result)
  claim precedes_dependents(class, result)
  claim every grade in first..=last { is_ready_for(class, result, grade) }
  claim leaves_no_gap(class, result)
  claim every lesson in result { is_needed_at_once(class, result, lesson) }

  // A gap that isn't waived is filled in the first later grade that's under its syllabus. No lesson
  // is sooner than that, no such gap is still open after it, and so its lesson is no later.
  claim every lesson in result { can_bridge(class, lesson.grade, lesson.goal) }
  claim every grade in first..=last { has_filled_gaps(class, result, grade) }
  claim every lesson in result {
    every grade in first..lesson.grade { not is_ripe(class, grade, lesson.goal) }
  }

  var is_to_fill = List.filled(class.curriculum.goals.size, false)
  gaps = class.gaps()
  for at, goal in gaps {
    invariant is_to_fill.size == class.curriculum.goals.size and every other, flag in is_to_fill {
      flag == (gaps[..at].has(other) and must_fill(class, other))
    }

    is_to_fill[goal] = not is_waived(class, goal)
  }

  var lessons = List<Lesson>()
  for grade in class.cohort.schedule.first_grade..class.cohort.schedule.last_grade + 1 {
    invariant is_in_order(class, lessons) and every lesson in lessons { lesson.grade < grade }
    invariant every done in first..grade { is_ready_for(class, lessons, done) }
    invariant every done in first..grade { has_filled_gaps(class, lessons, done) }
    invariant every lesson in lessons { can_bridge(class, lesson.grade, lesson.goal) }
    invariant every lesson in lessons { is_needed_at_once(class, lessons, lesson) }

    add_lessons(class, grade, is_to_fill, edit lessons)
  }

  proof dependents_come_later(class, lessons)
  proof lessons_are_new(class, lessons)
  proof coverage_lasts(class, lessons, last)
  lessons
}

spec fn are_gaps_to_fill(class: Journey, is_to_fill: [Bool]) -> Bool {
  is_to_fill.size == class.curriculum.goals.size
    and every goal, flag in is_to_fill { flag == must_fill(class, goal) }
}

spec fn is_flagged_covered(class: Journey, is_met: [Bool], goal: Int) -> Bool {
  class.pairing.covers(goal, other => is_met.get(other) == true)
}

// Adds the lessons for the start of one grade. Goals are numbered so that prerequisites come first,
// so taking them in order is all that it takes to order the lessons.
fn add_lessons(class: Journey, grade: Int, is_to_fill: [Bool], edit lessons: List<Lesson>) {
  proved require are_gaps_to_fill(class, is_to_fill)
  proved require class.cohort.schedule.first_grade <= grade <= class.cohort.schedule.last_grade
  proved require is_in_order(class, lessons) and every lesson in lessons { lesson.grade < grade }
  claim is_in_order(class, lessons) and every lesson in lessons { lesson.grade <= grade }
  claim every lesson in old lessons { lessons.has(lesson) }
  claim is_ready_for(class, lessons, grade)
  claim has_filled_gaps(class, lessons, grade)
  claim every lesson in lessons {
    (old lessons).has(lesson)
      or (can_bridge(class, lesson.grade, lesson.goal)
        and is_needed_at_once(class, lessons, lesson))
  }

  var is_met = class.taught_before(grade)
  for at, lesson in lessons {
    invariant is_met.size == is_to_fill.size
      and every goal, flag in is_met { flag == has_met(class, lessons[..at], grade, goal) }

    is_met[lesson.goal] = true
  }

  is_due = goals_due(class, grade, is_to_fill, is_met)
  spec was_met = is_met
  for goal in 0..class.curriculum.goals.size {
    invariant is_met.size == is_to_fill.size
      and every other, flag in is_met { flag == has_met(class, lessons, grade, other) }
    invariant is_in_order(class, lessons) and every lesson in lessons { lesson.grade <= grade }
    invariant every lesson in old lessons { lessons.has(lesson) }
    invariant every lesson in lessons {
      (old lessons).has(lesson) or (lesson.grade == grade and is_due[lesson.goal])
    }

    // The lessons of one grade are all of one syllabus, so none of them covers another's goal.
    invariant every other, flag in is_met {
      flag == was_met[other] or (other < goal and is_due[other])
    }

    invariant every done in 0..goal {
      if is_due[done] and not is_flagged_covered(class, was_met, done) {
        any lesson in lessons { lesson.goal == done and lesson.grade == grade }
      }
    }

    invariant every done in 0..goal {
      if is_due[done] { has_covered(class, lessons, grade, done) }
    }

    prove if is_due[goal] {
      every other in class.pairing.counterparts[goal] { not is_due[other] }
    }

    prove if is_due[goal] {
      every other in class.pairing.lookalikes[goal] { not is_due[other] }
    }

    if is_due[goal] and not class.pairing.is_covered(goal, other => is_met[other]) {
      lessons.push(Lesson { goal, grade })
      is_met[goal] = true
    }
  }

  // Lessons only add to what's covered.
  prove every goal in 0..is_to_fill.size {
    if is_flagged_covered(class, was_met, goal) { has_covered(class, lessons, grade, goal) }
  }
}

// Flags the goals that the class must have covered before this grade's topics begin. Those are the
// gaps to fill whose time has come, and the prerequisites of those gaps and of the grade's topics.
fn goals_due(class: Journey, grade: Int, is_to_fill: [Bool], is_met: [Bool]) -> List<Bool> {
  spec count = class.curriculum.goals.size
  proved require are_gaps_to_fill(class, is_to_fill) and is_met.size == count
  claim result.size == count
  claim every goal in 0..count {
    if result[goal] { can_bridge(class, grade, goal) }
  }

  claim every goal in 0..count {
    if class.needs_by(grade, goal) { result[goal] }
  }

  claim every goal in 0..count {
    if is_ripe(class, grade, goal) { result[goal] or is_flagged_covered(class, is_met, goal) }
  }

  claim every goal in 0..count {
    every other in 0..count {
      if result[goal] and class.curriculum.goal_depends_on(goal, other) { result[other] }
    }
  }

  claim every goal in 0..count {
    if result[goal] and not must_fill(class, goal) and not class.needs_by(grade, goal) {
      any gap in 0..count {
        result[gap]
          and must_fill(class, gap)
          and not is_flagged_covered(class, is_met, gap)
          and class.curriculum.goal_depends_on(gap, goal)
      }
    }
  }

  curriculum = class.curriculum
  is_owed_now = class.cohort.edition_in(grade) == class.cohort.final_edition()
  is_due_gap = List.filled_by(curriculum.goals.size, goal => {
    is_owed_now
      and is_to_fill[goal]
      and curriculum.topic_of(goal).grade < grade
      and not class.pairing.is_covered(goal, other => is_met[other])
  })

  var is_wanted = class.studied_in(grade)
  for at, goal in curriculum.goals {
    invariant every done in 0..at {
      if is_due_gap[done] { is_wanted[curriculum.goals[done].topic] }
    }

    invariant every index, topic in curriculum.topics {
      (if topic.grade == grade and class.is_in_force(topic) { is_wanted[index] })
        and (if is_wanted[index] {
          topic.grade <= grade
            and (topic.edition == :incoming)
              == class.cohort.schedule.has_switched(class.cohort.start_year, grade)
        })
    }

    invariant every index, topic in curriculum.topics {
      if is_wanted[index] and not (topic.grade == grade and class.is_in_force(topic)) {
        any gap in 0..at { is_due_gap[gap] and curriculum.goals[gap].topic == index }
      }
    }

    if is_due_gap[at] { is_wanted[goal.topic] = true }
  }

  is_prerequisite = curriculum.prerequisites_of(is_wanted)
  List.filled_by(curriculum.goals.size, goal => {
    is_due_gap[goal]
      or (is_prerequisite[curriculum.goals[goal].topic] and curriculum.topic_of(goal).grade < grade)
  })
}
