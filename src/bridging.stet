// Plans the extra lessons that fill a class's gaps and supply its missing prerequisites.
import ./journey { Journey }

// A goal to teach at the start of a grade, ahead of that year's topics.
pub data Lesson { goal: Size, grade: Int }

// Whether the class has met a goal, by these lessons or its ordinary ones, when a grade's topics
// begin.
pub spec fn has_met(class: Journey, lessons: [Lesson], grade: Int, goal: Int) -> Bool {
  class.meets_before(grade, goal)
    or any lesson in lessons { lesson.goal == goal and lesson.grade <= grade }
}

// Whether what it has met by then covers the goal.
pub spec fn has_covered(class: Journey, lessons: [Lesson], grade: Int, goal: Int) -> Bool {
  class.pairing.covers(goal, other => has_met(class, lessons, grade, other))
}

// Whether a lesson can follow these. It has to be in one of the class's grades, teach something
// that the class hasn't covered, and come after all of its prerequisites.
pub spec fn can_follow(class: Journey, earlier: [Lesson], lesson: Lesson) -> Bool {
  lesson.goal < class.curriculum.goals.size
    and class.cohort.schedule.first_grade <= lesson.grade <= class.cohort.schedule.last_grade
    and (every other in earlier { other.grade <= lesson.grade })
    and not has_covered(class, earlier, lesson.grade, lesson.goal)
    and every goal in 0..class.curriculum.goals.size {
      if class.curriculum.goal_depends_on(lesson.goal, goal) {
        has_covered(class, earlier, lesson.grade, goal)
      }
    }
}

pub spec fn is_in_order(class: Journey, lessons: [Lesson]) -> Bool {
  every at, lesson in lessons { can_follow(class, lessons[..at], lesson) }
}

// Whether the class has covered all that this grade's topics need when they begin.
pub spec fn is_ready_for(class: Journey, lessons: [Lesson], grade: Int) -> Bool {
  every goal in 0..class.curriculum.goals.size {
    if class.needs_by(grade, goal) { has_covered(class, lessons, grade, goal) }
  }
}

// Whether a goal may be bridged in this grade, which has to be after its own and under its
// syllabus. Any sooner, and that syllabus might not be in use yet, or the pupils might be younger
// than it intends.
pub spec fn can_bridge(class: Journey, grade: Int, goal: Int) -> Bool {
  class.is_under_syllabus_of(goal, grade)
    and class.curriculum.topics[class.curriculum.goals[goal].topic].grade < grade
}

pub spec fn is_first_chance(class: Journey, grade: Int, goal: Int) -> Bool {
  can_bridge(class, grade, goal) and every sooner in class.cohort.schedule.first_grade..grade {
    not can_bridge(class, sooner, goal)
  }
}

// Whether a goal is a gap that staff waived for this class.
pub spec fn is_waived_gap(class: Journey, goal: Int) -> Bool {
  if not class.is_gap(goal) { return false }
  waiver = class.waivers.get(class.curriculum.goals[goal].topic) else return false
  from_grade = waiver.from_grade else return true
  any grade in from_grade..=class.cohort.schedule.last_grade { is_first_chance(class, grade, goal) }
}

// Whether a goal is a gap that they didn't waive.
pub spec fn must_fill(class: Journey, goal: Int) -> Bool {
  class.is_gap(goal) and not is_waived_gap(class, goal)
}

// Whether it's such a gap, and its time has come.
pub spec fn is_ripe(class: Journey, grade: Int, goal: Int) -> Bool {
  must_fill(class, goal) and can_bridge(class, grade, goal)
}

pub spec fn has_filled_gaps(class: Journey, lessons: [Lesson], grade: Int) -> Bool {
  every goal in 0..class.curriculum.goals.size {
    if is_ripe(class, grade, goal) { has_covered(class, lessons, grade, goal) }
  }
}

// Whether a lesson fills a gap that isn't waived, or else one of that grade's topics depends on it,
// or a lesson that fills such a gap in that grade does.
pub spec fn is_needed(class: Journey, lessons: [Lesson], lesson: Lesson) -> Bool {
  must_fill(class, lesson.goal)
    or class.needs_by(lesson.grade, lesson.goal)
    or any other in lessons {
      other.grade == lesson.grade
        and must_fill(class, other.goal)
        and class.curriculum.goal_depends_on(other.goal, lesson.goal)
    }
}

pub fn is_waived(class: Journey, gap: Size) -> Bool {
  claim if class.is_gap(gap) { result == is_waived_gap(class, gap) }

  waiver = class.waivers.get(class.curriculum.goals[gap].topic) else return false
  from_grade = waiver.from_grade else return true
  first_chance(class, gap) >= from_grade
}

fn first_chance(class: Journey, gap: Size) -> Int {
  claim result <= class.cohort.schedule.last_grade and is_first_chance(class, result, gap)

  topic = class.curriculum.topic_of(gap)
  for grade in topic.grade + 1..class.cohort.schedule.last_grade + 1 {
    if class.cohort.edition_in(grade) == topic.edition { return grade }
  }

  panic("the last grade is under a gap's syllabus, and isn't the gap's own")
}

// Returns the lessons in the order in which to teach them. A waived gap gets one only if it's a
// prerequisite, since waiving it doesn't teach it.
pub fn plan(class: Journey) -> List<Lesson> {
  spec first = class.cohort.schedule.first_grade
  spec last = class.cohort.schedule.last_grade
  claim is_in_order(class, result)
  claim every grade in first..=last { is_ready_for(class, result, grade) }
  claim every lesson in result { is_needed(class, result, lesson) }

  // No lesson comes after an ordinary topic or another lesson that depends on it.
  claim every lesson in result {
    every grade in first..lesson.grade { not class.needs_by(grade, lesson.goal) }
  }

  claim every at, lesson in result {
    every earlier in result[..at] {
      not class.curriculum.goal_depends_on(earlier.goal, lesson.goal)
    }
  }

  // The class leaves school with no gap, except those that staff waived for it.
  claim every goal in 0..class.curriculum.goals.size {
    if class.is_under_syllabus_of(goal, last) and not is_waived_gap(class, goal) {
      has_covered(class, result, last + 1, goal)
    }
  }

  // A gap that isn't waived is filled in the first later grade that's under its syllabus. No lesson
  // is sooner than that, no such gap is still open after it, and so its lesson is no later.
  claim every lesson in result { can_bridge(class, lesson.grade, lesson.goal) }
  claim every grade in first..=last { has_filled_gaps(class, result, grade) }
  claim every lesson in result {
    every grade in first..lesson.grade { not is_ripe(class, grade, lesson.goal) }
  }

  var is_to_fill = List.filled(class.curriculum.goals.size, false)
  gaps = class.gaps()
  for at, goal in gaps {
    invariant is_to_fill.size == class.curriculum.goals.size and every other, flag in is_to_fill {
      flag == (gaps[..at].has(other) and must_fill(class, other))
    }

    is_to_fill[goal] = not is_waived(class, goal)
  }

  var lessons = List<Lesson>()
  for grade in class.cohort.schedule.first_grade..class.cohort.schedule.last_grade + 1 {
    invariant is_in_order(class, lessons) and every lesson in lessons { lesson.grade < grade }
    invariant every done in first..grade { is_ready_for(class, lessons, done) }
    invariant every done in first..grade { has_filled_gaps(class, lessons, done) }
    invariant every lesson in lessons { can_bridge(class, lesson.grade, lesson.goal) }
    invariant every lesson in lessons { is_needed(class, lessons, lesson) }

    add_lessons(class, grade, is_to_fill, edit lessons)
  }

  proof dependents_come_later(class, lessons)
  proof lessons_are_new(class, lessons)
  proof coverage_lasts(class, lessons, last)
  lessons
}

// No lesson teaches what the class had covered by an earlier grade.
proof fn lessons_are_new(class: Journey, lessons: [Lesson]) {
  require is_in_order(class, lessons)
  claim every lesson in lessons {
    every grade in 0..lesson.grade { not has_covered(class, lessons, grade, lesson.goal) }
  }

  prove every at, lesson in lessons {
    every grade in 0..lesson.grade { not has_covered(class, lessons, grade, lesson.goal) }
  } by {
    prove every goal: Int {
      if has_met(class, lessons, grade, goal) { has_met(class, lessons[..at], lesson.grade, goal) }
    }
  }
}

// What's covered stays covered a grade later, and lessons take nothing away from it.
proof fn coverage_lasts(class: Journey, lessons: [Lesson], grade: Int) {
  claim every goal in 0..class.curriculum.goals.size {
    if has_covered(class, lessons, grade, goal) or class.covers_before(grade + 1, goal) {
      has_covered(class, lessons, grade + 1, goal)
    }
  }
}

// A lesson's prerequisites were covered before it, so none of them can have a later lesson.
pub proof fn dependents_come_later(class: Journey, lessons: [Lesson]) {
  require is_in_order(class, lessons)
  claim every at, lesson in lessons {
    every earlier in lessons[..at] {
      not class.curriculum.goal_depends_on(earlier.goal, lesson.goal)
    }
  }
}

spec fn are_gaps_to_fill(class: Journey, is_to_fill: [Bool]) -> Bool {
  is_to_fill.size == class.curriculum.goals.size
    and every goal, flag in is_to_fill { flag == must_fill(class, goal) }
}

spec fn is_flagged_covered(class: Journey, is_met: [Bool], goal: Int) -> Bool {
  class.pairing.covers(goal, other => is_met.get(other) == true)
}

// Adds the lessons for the start of one grade. Goals are numbered so that prerequisites come first,
// so taking them in order is all that it takes to order the lessons.
fn add_lessons(class: Journey, grade: Int, is_to_fill: [Bool], edit lessons: List<Lesson>) {
  proved require are_gaps_to_fill(class, is_to_fill)
  proved require class.cohort.schedule.first_grade <= grade <= class.cohort.schedule.last_grade
  proved require is_in_order(class, lessons) and every lesson in lessons { lesson.grade < grade }
  claim is_in_order(class, lessons) and every lesson in lessons { lesson.grade <= grade }
  claim every lesson in old lessons { lessons.has(lesson) }
  claim is_ready_for(class, lessons, grade)
  claim has_filled_gaps(class, lessons, grade)
  claim every lesson in lessons {
    (old lessons).has(lesson)
      or (can_bridge(class, lesson.grade, lesson.goal) and is_needed(class, lessons, lesson))
  }

  var is_met = class.taught_before(grade)
  for at, lesson in lessons {
    invariant is_met.size == is_to_fill.size
      and every goal, flag in is_met { flag == has_met(class, lessons[..at], grade, goal) }

    is_met[lesson.goal] = true
  }

  is_due = goals_due(class, grade, is_to_fill, is_met)
  spec was_met = is_met
  for goal in 0..class.curriculum.goals.size {
    invariant is_met.size == is_to_fill.size
      and every other, flag in is_met { flag == has_met(class, lessons, grade, other) }
    invariant is_in_order(class, lessons) and every lesson in lessons { lesson.grade <= grade }
    invariant every lesson in old lessons { lessons.has(lesson) }
    invariant every lesson in lessons {
      (old lessons).has(lesson) or (lesson.grade == grade and is_due[lesson.goal])
    }

    // The lessons of one grade are all of one syllabus, so none of them covers another's goal.
    invariant every other, flag in is_met {
      flag == was_met[other] or (other < goal and is_due[other])
    }

    invariant every done in 0..goal {
      if is_due[done] and not is_flagged_covered(class, was_met, done) {
        any lesson in lessons { lesson.goal == done and lesson.grade == grade }
      }
    }

    invariant every done in 0..goal {
      if is_due[done] { has_covered(class, lessons, grade, done) }
    }

    prove if is_due[goal] {
      every other in class.pairing.counterparts[goal] { not is_due[other] }
    }

    prove if is_due[goal] {
      every other in class.pairing.lookalikes[goal] { not is_due[other] }
    }

    if is_due[goal] and not class.pairing.is_covered(goal, other => is_met[other]) {
      lessons.push(Lesson { goal, grade })
      is_met[goal] = true
    }
  }

  // Lessons only add to what's covered.
  prove every goal in 0..is_to_fill.size {
    if is_flagged_covered(class, was_met, goal) { has_covered(class, lessons, grade, goal) }
  }
}

// Flags the goals that the class must have covered before this grade's topics begin. Those are the
// gaps to fill whose time has come, and the prerequisites of those gaps and of the grade's topics.
fn goals_due(class: Journey, grade: Int, is_to_fill: [Bool], is_met: [Bool]) -> List<Bool> {
  spec count = class.curriculum.goals.size
  proved require are_gaps_to_fill(class, is_to_fill) and is_met.size == count
  claim result.size == count
  claim every goal in 0..count {
    if result[goal] { can_bridge(class, grade, goal) }
  }

  claim every goal in 0..count {
    if class.needs_by(grade, goal) { result[goal] }
  }

  claim every goal in 0..count {
    if is_ripe(class, grade, goal) { result[goal] or is_flagged_covered(class, is_met, goal) }
  }

  claim every goal in 0..count {
    every other in 0..count {
      if result[goal] and class.curriculum.goal_depends_on(goal, other) { result[other] }
    }
  }

  claim every goal in 0..count {
    if result[goal] and not must_fill(class, goal) and not class.needs_by(grade, goal) {
      any gap in 0..count {
        result[gap]
          and must_fill(class, gap)
          and not is_flagged_covered(class, is_met, gap)
          and class.curriculum.goal_depends_on(gap, goal)
      }
    }
  }

  curriculum = class.curriculum
  is_owed_now = class.cohort.edition_in(grade) == class.cohort.final_edition()
  is_due_gap = List.filled_by(curriculum.goals.size, goal => {
    is_owed_now
      and is_to_fill[goal]
      and curriculum.topic_of(goal).grade < grade
      and not class.pairing.is_covered(goal, other => is_met[other])
  })

  var is_wanted = class.studied_in(grade)
  for at, goal in curriculum.goals {
    invariant every done in 0..at {
      if is_due_gap[done] { is_wanted[curriculum.goals[done].topic] }
    }

    invariant every index, topic in curriculum.topics {
      (if topic.grade == grade and class.is_in_force(topic) { is_wanted[index] })
        and (if is_wanted[index] {
          topic.grade <= grade
            and (topic.edition == :incoming)
              == class.cohort.schedule.has_switched(class.cohort.start_year, grade)
        })
    }

    invariant every index, topic in curriculum.topics {
      if is_wanted[index] and not (topic.grade == grade and class.is_in_force(topic)) {
        any gap in 0..at { is_due_gap[gap] and curriculum.goals[gap].topic == index }
      }
    }

    if is_due_gap[at] { is_wanted[goal.topic] = true }
  }

  is_prerequisite = curriculum.prerequisites_of(is_wanted)
  List.filled_by(curriculum.goals.size, goal => {
    is_due_gap[goal]
      or (is_prerequisite[curriculum.goals[goal].topic] and curriculum.topic_of(goal).grade < grade)
  })
}
