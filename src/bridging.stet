// Plans the extra lessons that fill a class's gaps and supply its missing prerequisites.
import ./journey { Journey }

// A goal to teach at the start of a grade, ahead of that year's topics.
pub data Lesson { goal: Size, grade: Int }

// Returns the lessons in the order in which to teach them.
pub fn plan(class: Journey) -> List<Lesson> {
  var is_gap = List.filled(class.curriculum.goals.size, false)
  for goal in class.gaps() { is_gap[goal] = true }

  var lessons = List<Lesson>()
  for grade in class.cohort.schedule.first_grade..class.cohort.schedule.last_grade + 1 {
    add_lessons(class, grade, is_gap, edit lessons)
  }

  lessons
}

// Adds the lessons for the start of one grade. Goals are numbered so that prerequisites come first,
// so taking them in order is all that it takes to order the lessons.
fn add_lessons(class: Journey, grade: Int, is_gap: [Bool], edit lessons: List<Lesson>) {
  var has_met = class.taught_before(grade)
  for lesson in lessons { has_met[lesson.goal] = true }

  is_due = goals_due(class, grade, is_gap, has_met)
  for goal in 0..class.curriculum.goals.size {
    if is_due[goal] and not class.pairing.is_covered(goal, has_met) {
      lessons.push(Lesson { goal, grade })
      has_met[goal] = true
    }
  }
}

// Flags the goals that the class must have covered before this grade's topics begin. Those are the
// gaps whose time has come, and the prerequisites of those gaps and of the grade's topics.
fn goals_due(class: Journey, grade: Int, is_gap: [Bool], has_met: [Bool]) -> List<Bool> {
  curriculum = class.curriculum

  // A gap is filled in the first later grade that's under its syllabus. Any sooner, and that
  // syllabus might not be in use yet, or the pupils might be younger than it intends.
  is_owed_now = class.cohort.edition_in(grade) == class.cohort.final_edition()
  is_due_gap = List.filled_by(curriculum.goals.size, goal => {
    is_owed_now
      and is_gap[goal]
      and curriculum.topic_of(goal).grade < grade
      and not class.pairing.is_covered(goal, has_met)
  })

  var is_wanted = class.studied_in(grade)
  for at, goal in curriculum.goals {
    if is_due_gap[at] { is_wanted[goal.topic] = true }
  }

  is_needed = curriculum.prerequisites_of(is_wanted)
  List.filled_by(curriculum.goals.size, goal => {
    is_due_gap[goal]
      or (is_needed[curriculum.goals[goal].topic] and curriculum.topic_of(goal).grade < grade)
  })
}
