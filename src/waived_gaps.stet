// When a class can first bridge a gap, and so whether staff have waived that gap for it.
import ./journey { Journey }

// Whether a goal may be bridged in this grade, which has to be after its own and under its
// syllabus. Any sooner, and that syllabus might not be in use yet, or the pupils might be younger
// than it intends.
pub spec fn can_bridge(class: Journey, grade: Int, goal: Int) -> Bool {
  class.is_under_syllabus_of(goal, grade)
    and class.curriculum.topics[class.curriculum.goals[goal].topic].grade < grade
}

pub spec fn is_first_chance(class: Journey, grade: Int, goal: Int) -> Bool {
  can_bridge(class, grade, goal) and every sooner in class.cohort.schedule.first_grade..grade {
    not can_bridge(class, sooner, goal)
  }
}

// Whether a goal is a gap that staff waived for this class.
pub spec fn is_waived_gap(class: Journey, goal: Int) -> Bool {
  if not class.is_gap(goal) { return false }
  waiver = class.waivers.get(class.curriculum.goals[goal].topic) else return false
  from_grade = waiver.from_grade else return true
  any grade in from_grade..=class.cohort.schedule.last_grade { is_first_chance(class, grade, goal) }
}

// Whether a goal is a gap that they didn't waive.
pub spec fn must_fill(class: Journey, goal: Int) -> Bool {
  class.is_gap(goal) and not is_waived_gap(class, goal)
}

pub fn is_waived(class: Journey, gap: Size) -> Bool {
  claim if class.is_gap(gap) { result == is_waived_gap(class, gap) }

  waiver = class.waivers.get(class.curriculum.goals[gap].topic) else return false
  from_grade = waiver.from_grade else return true
  first_chance(class, gap) >= from_grade
}

fn first_chance(class: Journey, gap: Size) -> Int {
  claim result <= class.cohort.schedule.last_grade and is_first_chance(class, result, gap)

  topic = class.curriculum.topic_of(gap)
  for grade in topic.grade + 1..class.cohort.schedule.last_grade + 1 {
    if class.cohort.edition_in(grade) == topic.edition { return grade }
  }

  panic("the last grade is under a gap's syllabus, and isn't the gap's own")
}
