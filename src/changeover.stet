// Everything that staff supply, read and checked.
import ./curriculum { Curriculum }
import ./limits { Limits }
import ./matching
import ./pairing { Pairing, are_same }
import ./reviews { Reviews }
import ./schedule { Schedule, Year }
import ./sheet { Columns, Problem }
import ./syllabus_files
import ./waivers { Waivers }
import ./wording

pub const switch_file = "switch.csv"

// The text of each input file.
pub data Sources {
  old_syllabus: Text,
  new_syllabus: Text,
  prerequisites: Text,
  switch_years: Text,
  reviews: Text? = none,
  limits: Text? = none,
  waivers: Text? = none,
}

pub data Changeover {
  curriculum: Curriculum,
  reviews: Reviews,
  pairing: Pairing,
  schedule: Schedule,
  limits: Limits,
  has_limits_file: Bool,  // A file with no rows limits nothing, but the report still shows that.
  waivers: Waivers,
}
  where pairing.counterparts.size == curriculum.goals.size,
    every topic in curriculum.topics { schedule.first_grade <= topic.grade <= schedule.last_grade }

pub fn Changeover.read(sources: Sources) -> Changeover {
  // No two goals stand in for each other unless staff said that they're the same, or else they
  // have the same wording and staff didn't say that they're different.
  claim if succeeds {
    every pair in result.pairing.matches {
      goals = result.curriculum.goals
      if pair.basis is not :uncertain(_) {
        match result.reviews.verdicts.get((pair.old_goal, pair.new_goal)) {
          some(verdict) => verdict == :same
          none =>
            wording.key(goals[pair.old_goal].wording) == wording.key(goals[pair.new_goal].wording)
        }
      }
    }
  }

  // Coverage tells a goal's parts apart by their own wordings.
  claim if succeeds {
    every at, goal in result.curriculum.goals {
      result.pairing.wordings[at] == wording.key(goal.wording)
    }
  }

  // Every verdict that was read takes effect.
  claim if succeeds {
    every pair, verdict in result.reviews.verdicts {
      are_same(result.pairing.matches, pair.0, pair.1) == (verdict == :same)
    }
  }

  both = syllabus_files.read_curriculum(
    sources.old_syllabus, sources.new_syllabus, sources.prerequisites,
  )
  reviewed = if sources.reviews is some(text) { reviews.read(text, both) } else { Reviews {} }
  schedule = read_schedule(sources.switch_years, both)
  Changeover {
    limits: if sources.limits is some(text) { limits.read(text, schedule) } else { Limits {} },
    has_limits_file: sources.limits is not none,
    waivers: if sources.waivers is some(text) { waivers.read(text, both) } else { Map() },
    schedule,
    pairing: matching.pair_goals(both, reviewed.verdicts),
    reviews: reviewed,
    curriculum: both,
  }
}

// The file may list more grades than the syllabuses have, so that every subject can copy one file.
fn read_schedule(text: Str, curriculum: Curriculum) -> Schedule {
  grades = curriculum.topics.map(topic => topic.grade)
  first_grade = grades.min() else panic("an empty syllabus is refused")
  last_grade = grades.max() else panic("an empty syllabus is refused")

  var switch_years = Map<Int, Year>()
  for row in sheet.read(switch_file, text, Columns { required: ["grade", "year"] }).rows {
    grade = row.grade("grade")
    if not first_grade <= grade <= last_grade { continue }
    if switch_years.has(grade) { fail row.problem("grade {grade} is listed twice") }
    switch_years[grade] = row.year("year")
  }

  for grade in first_grade..=last_grade {
    if not switch_years.has(grade) {
      fail Problem { file: switch_file, message: "there's no year for grade {grade}" }
    }
  }

  Schedule { first_grade, last_grade, switch_years }
}
