// Follows one class through school, to find the goals that it meets, misses and repeats.
import ./changeover { Changeover }
import ./curriculum { Curriculum, Topic }
import ./pairing { Match, Pairing }
import ./schedule { Cohort }
import ./waivers { Waivers }

pub data Journey {
  curriculum: read Curriculum,
  pairing: read Pairing,
  waivers: read Waivers,
  cohort: Cohort,
}
  where pairing.counterparts.size == curriculum.goals.size,
    every pair in pairing.matches {
      curriculum.topic_of(pair.old_goal).edition != curriculum.topic_of(pair.new_goal).edition
    },
    every topic in curriculum.topics {
      cohort.schedule.first_grade <= topic.grade <= cohort.schedule.last_grade
    }

pub fn Journey.new(changeover: Changeover, start_year: Int) -> Journey {
  Journey {
    curriculum: changeover.curriculum,
    pairing: changeover.pairing,
    waivers: changeover.waivers,
    cohort: Cohort { schedule: changeover.schedule, start_year },
  }
}

pub fn Journey.studies(self, topic: Size) -> Bool {
  @cohort.edition_in(@curriculum.topics[topic].grade) == @curriculum.topics[topic].edition
}

pub fn Journey.is_taught(self, goal: Size) -> Bool { @studies(@curriculum.goals[goal].topic) }

// Whether a topic's syllabus is in force for its grade in the year that the class takes that grade.
pub spec fn Journey.is_in_force(self, topic: Topic) -> Bool {
  (topic.edition == :incoming) == @cohort.schedule.has_switched(@cohort.start_year, topic.grade)
}

pub spec fn Journey.meets_before(self, grade: Int, goal: Int) -> Bool {
  if not 0 <= goal < @curriculum.goals.size { return false }
  topic = @curriculum.topics[@curriculum.goals[goal].topic]
  topic.grade < grade and @is_in_force(topic)
}

// Whether the class's ordinary lessons cover a goal before this grade.
pub spec fn Journey.covers_before(self, grade: Int, goal: Int) -> Bool {
  @pairing.covers(goal, other => @meets_before(grade, other))
}

// Whether a goal's syllabus is the one that the class takes this grade under.
pub spec fn Journey.is_under_syllabus_of(self, goal: Int, grade: Int) -> Bool {
  0 <= goal < @curriculum.goals.size
    and @curriculum.is_goal_of(:incoming, goal)
      == @cohort.schedule.has_switched(@cohort.start_year, grade)
}

pub spec fn Journey.is_gap(self, goal: Int) -> Bool {
  last = @cohort.schedule.last_grade
  @is_under_syllabus_of(goal, last) and not @covers_before(last + 1, goal)
}

// A flag for each topic, which is set if the class studies it in this grade.
pub fn Journey.studied_in(self, grade: Int) -> List<Bool> {
  List.filled_by(
    @curriculum.topics.size,
    topic => @curriculum.topics[topic].grade == grade and @studies(topic),
  )
}

// A flag for each goal, which is set if the class is taught it in an earlier grade than this one.
pub fn Journey.taught_before(self, grade: Int) -> List<Bool> {
  claim result.size == @curriculum.goals.size
  claim every goal, is_taught in result { is_taught == @meets_before(grade, goal) }

  List.filled_by(
    @curriculum.goals.size,
    goal => @curriculum.topic_of(goal).grade < grade and @is_taught(goal),
  )
}

// The goals of the syllabus that the class finishes under, which its ordinary lessons never cover.
pub fn Journey.gaps(self) -> List<Size> {
  claim every goal in result { goal < @curriculum.goals.size }
  claim every goal in 0..@curriculum.goals.size { result.has(goal) == @is_gap(goal) }

  taught = @taught_before(@cohort.schedule.last_grade + 1)
  owed = @cohort.final_edition()
  var gaps = List<Size>()
  for goal in 0..@curriculum.goals.size {
    invariant every listed in gaps { listed < goal and @is_gap(listed) }
    invariant every done in 0..goal {
      if @is_gap(done) { gaps.has(done) }
    }

    if @curriculum.topic_of(goal).edition == owed
        and not @pairing.is_covered(goal, other => taught[other]) {
      gaps.push(goal)
    }
  }

  gaps
}

// The goals that the class is taught under both syllabuses.
pub fn Journey.repeats(self) -> List<Match> {
  spec end = @cohort.schedule.last_grade + 1
  claim every pair: Match {
    result.has(pair)
      == (@pairing.matches.has(pair)
        and pair.basis is not :uncertain(_)
        and @meets_before(end, pair.old_goal)
        and @meets_before(end, pair.new_goal))
  }

  @pairing.matches.filter(
    pair => pair.is_certain() and @is_taught(pair.old_goal) and @is_taught(pair.new_goal)
  )
}

// A goal that the class hasn't covered by the first grade in which a topic depends on it.
pub data MissingPrerequisite { goal: Size, needed_in: Int }

// Whether a topic that the class studies in this grade depends on a goal of an earlier grade.
pub spec fn Journey.needs_by(self, grade: Int, goal: Int) -> Bool {
  0 <= goal < @curriculum.goals.size
    and @curriculum.topics[@curriculum.goals[goal].topic].grade < grade
    and any at, topic in @curriculum.topics {
      topic.grade == grade
        and @is_in_force(topic)
        and @curriculum.depends_on(at, @curriculum.goals[goal].topic)
    }
}

pub spec fn Journey.lacks(self, grade: Int, goal: Int) -> Bool {
  @needs_by(grade, goal) and not @covers_before(grade, goal)
}

// What's missing if there are no bridging lessons.
pub fn Journey.missing_prerequisites(self) -> List<MissingPrerequisite> {
  // All that's listed is missing, and all that's missing is listed by the time that it's needed.
  claim every each in result { @lacks(each.needed_in, each.goal) }
  claim every grade in @cohort.schedule.first_grade..@cohort.schedule.last_grade + 1 {
    every goal in 0..@curriculum.goals.size {
      if @lacks(grade, goal) { is_listed_by(result, grade, goal) }
    }
  }

  // Each goal is listed once, and so for the first grade that needs it.
  claim result.all_distinct(each => each.goal)

  var missing = List<MissingPrerequisite>(), is_listed = List.filled(@curriculum.goals.size, false)
  for grade in @cohort.schedule.first_grade..@cohort.schedule.last_grade + 1 {
    invariant every goal, flag in is_listed {
      if flag { is_listed_by(missing, grade, goal) }
    }

    for at, is_lacking in @lacking_in(grade) {
      invariant every goal, flag in is_listed {
        if flag { is_listed_by(missing, grade, goal) }
      }

      invariant missing.all_distinct(each => each.goal)
        and every each in missing { each.goal < is_listed.size and is_listed[each.goal] }

      if is_lacking and not is_listed[at] {
        missing.push(MissingPrerequisite { goal: at, needed_in: grade })
        is_listed[at] = true
      }
    }
  }

  missing
}

spec fn is_listed_by(missing: [MissingPrerequisite], grade: Int, goal: Int) -> Bool {
  any each in missing { each.goal == goal and each.needed_in <= grade }
}

// A class that's left out of the report loses nothing by it.
pub proof fn unlisted_class_needs_nothing(class: Journey) {
  spec schedule = class.cohort.schedule
  claim if schedule.caught_start_years() returns listed
      and not listed.has(class.cohort.start_year) {
    (every goal in 0..class.curriculum.goals.size {
      not class.is_gap(goal) and every grade in schedule.first_grade..=schedule.last_grade {
        not class.lacks(grade, goal)
      }
    })
      and every pair in class.pairing.matches {
        not class.meets_before(schedule.last_grade + 1, pair.old_goal)
          or not class.meets_before(schedule.last_grade + 1, pair.new_goal)
      }
  }
}

// Waivers hide nothing and teach nothing. Whatever they are, a class has the same gaps, repeats and
// missing prerequisites.
pub proof fn waivers_hide_nothing(class: Journey, other: Journey) {
  require identical(other.curriculum, class.curriculum),
    identical(other.pairing, class.pairing),
    identical(other.cohort, class.cohort)
  claim every goal: Int { class.is_gap(goal) == other.is_gap(goal) }
  claim every grade: Int {
    every goal: Int {
      class.meets_before(grade, goal) == other.meets_before(grade, goal)
        and class.lacks(grade, goal) == other.lacks(grade, goal)
    }
  }
}

// Flags the goals that this grade's topics need and the class hasn't covered. A prerequisite in the
// same grade as its topic is taught that year, under the same syllabus, so it's never lacking.
fn Journey.lacking_in(self, grade: Int) -> List<Bool> {
  claim result.size == @curriculum.goals.size
  claim every goal, is_lacking in result { is_lacking == @lacks(grade, goal) }

  taught = @taught_before(grade)
  is_needed = @curriculum.prerequisites_of(@studied_in(grade))
  List.filled_by(@curriculum.goals.size, goal => {
    is_needed[@curriculum.goals[goal].topic]
      and @curriculum.topic_of(goal).grade < grade
      and not @pairing.is_covered(goal, other => taught[other])
  })
}

// For each topic, the topics that name it as a prerequisite and that the class studies in this
// grade, or else needs for one that it does.
pub fn Journey.dependents_in(self, grade: Int) -> List<List<Size>> {
  is_studied = @studied_in(grade)
  is_needed = @curriculum.prerequisites_of(is_studied)
  var dependents = List.filled(@curriculum.topics.size, List<Size>())
  for at, topic in @curriculum.topics {
    if not is_studied[at] and not is_needed[at] { continue }
    for need in topic.needs { dependents[need].push(at) }
  }

  dependents
}
