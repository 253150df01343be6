// Follows one class through school, to find the goals that it meets, misses and repeats.
import ./changeover { Changeover }
import ./curriculum { Curriculum }
import ./pairing { Match, Pairing }
import ./schedule { Cohort }

pub data Journey { curriculum: read Curriculum, pairing: read Pairing, cohort: Cohort }
  where pairing.counterparts.size == curriculum.goals.size,
    every topic in curriculum.topics {
      cohort.schedule.first_grade <= topic.grade <= cohort.schedule.last_grade
    }

pub fn Journey.new(changeover: Changeover, start_year: Int) -> Journey {
  Journey {
    curriculum: changeover.curriculum,
    pairing: changeover.pairing,
    cohort: Cohort { schedule: changeover.schedule, start_year },
  }
}

pub fn Journey.studies(self, topic: Size) -> Bool {
  @cohort.edition_in(@curriculum.topics[topic].grade) == @curriculum.topics[topic].edition
}

pub fn Journey.is_taught(self, goal: Size) -> Bool { @studies(@curriculum.goals[goal].topic) }

// A flag for each goal, which is set if the class is taught it in an earlier grade than this one.
pub fn Journey.taught_before(self, grade: Int) -> List<Bool> {
  List.filled_by(
    @curriculum.goals.size,
    goal => @curriculum.topic_of(goal).grade < grade and @is_taught(goal),
  )
}

// The goals of the syllabus that the class finishes under, which its ordinary lessons never cover.
pub fn Journey.gaps(self) -> List<Size> {
  taught = @taught_before(@cohort.schedule.last_grade + 1)
  owed = @cohort.final_edition()
  var gaps = List<Size>()
  for goal in 0..@curriculum.goals.size {
    if @curriculum.topic_of(goal).edition == owed and not @pairing.is_covered(goal, taught) {
      gaps.push(goal)
    }
  }

  gaps
}

// The goals that the class is taught under both syllabuses.
pub fn Journey.repeats(self) -> List<Match> {
  @pairing.matches.filter(
    pair => pair.is_certain() and @is_taught(pair.old_goal) and @is_taught(pair.new_goal)
  )
}
