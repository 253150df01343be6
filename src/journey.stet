// Follows one class through school, to find the goals that it meets, misses and repeats.
import ./changeover { Changeover }
import ./curriculum { Curriculum }
import ./pairing { Match, Pairing }
import ./schedule { Cohort }

pub data Journey { curriculum: read Curriculum, pairing: read Pairing, cohort: Cohort }
  where pairing.counterparts.size == curriculum.goals.size,
    every topic in curriculum.topics {
      cohort.schedule.first_grade <= topic.grade <= cohort.schedule.last_grade
    }

pub fn Journey.new(changeover: Changeover, start_year: Int) -> Journey {
  Journey {
    curriculum: changeover.curriculum,
    pairing: changeover.pairing,
    cohort: Cohort { schedule: changeover.schedule, start_year },
  }
}

pub fn Journey.studies(self, topic: Size) -> Bool {
  @cohort.edition_in(@curriculum.topics[topic].grade) == @curriculum.topics[topic].edition
}

pub fn Journey.is_taught(self, goal: Size) -> Bool { @studies(@curriculum.goals[goal].topic) }

// A flag for each topic, which is set if the class studies it in this grade.
pub fn Journey.studied_in(self, grade: Int) -> List<Bool> {
  List.filled_by(
    @curriculum.topics.size,
    topic => @curriculum.topics[topic].grade == grade and @studies(topic),
  )
}

// A flag for each goal, which is set if the class is taught it in an earlier grade than this one.
pub fn Journey.taught_before(self, grade: Int) -> List<Bool> {
  List.filled_by(
    @curriculum.goals.size,
    goal => @curriculum.topic_of(goal).grade < grade and @is_taught(goal),
  )
}

// The goals of the syllabus that the class finishes under, which its ordinary lessons never cover.
pub fn Journey.gaps(self) -> List<Size> {
  taught = @taught_before(@cohort.schedule.last_grade + 1)
  owed = @cohort.final_edition()
  var gaps = List<Size>()
  for goal in 0..@curriculum.goals.size {
    if @curriculum.topic_of(goal).edition == owed and not @pairing.is_covered(goal, taught) {
      gaps.push(goal)
    }
  }

  gaps
}

// The goals that the class is taught under both syllabuses.
pub fn Journey.repeats(self) -> List<Match> {
  @pairing.matches.filter(
    pair => pair.is_certain() and @is_taught(pair.old_goal) and @is_taught(pair.new_goal)
  )
}

// A goal that the class hasn't covered by the first grade in which a topic depends on it.
pub data MissingPrerequisite { goal: Size, needed_in: Int }

// What's missing if there are no bridging lessons. A prerequisite in the same grade as its topic is
// taught that year, under the same syllabus, so it's never missing.
pub fn Journey.missing_prerequisites(self) -> List<MissingPrerequisite> {
  var missing = List<MissingPrerequisite>(), is_listed = List.filled(@curriculum.goals.size, false)
  for grade in @cohort.schedule.first_grade..@cohort.schedule.last_grade + 1 {
    taught = @taught_before(grade)
    is_needed = @curriculum.prerequisites_of(@studied_in(grade))
    for goal in 0..@curriculum.goals.size {
      is_due = is_needed[@curriculum.goals[goal].topic] and @curriculum.topic_of(goal).grade < grade
      if is_due and not is_listed[goal] and not @pairing.is_covered(goal, taught) {
        missing.push(MissingPrerequisite { goal, needed_in: grade })
        is_listed[goal] = true
      }
    }
  }

  missing
}

// For each topic, the topics that name it as a prerequisite and that the class studies in this
// grade, or else needs for one that it does.
pub fn Journey.dependents_in(self, grade: Int) -> List<List<Size>> {
  is_studied = @studied_in(grade)
  is_needed = @curriculum.prerequisites_of(is_studied)
  var dependents = List.filled(@curriculum.topics.size, List<Size>())
  for at, topic in @curriculum.topics {
    if not is_studied[at] and not is_needed[at] { continue }
    for need in topic.needs { dependents[need].push(at) }
  }

  dependents
}
