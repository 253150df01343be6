// Compares what the program works out for random changeovers with what the model does. The last
// section checks that those changeovers are varied enough for that to mean something.
import ./booking
import ./bridging
import ./changeover { Changeover }
import ./curriculum { Topic }
import ./journey { Journey }
import ./model { Model, Slot, likeness, namesake_grades, start_years }
import ./worlds { Aim, Unit, plain, random_world }

// The program's results, in the model's terms

fn unit_of(topic: Topic) -> Unit {
  Unit { syllabus: topic.edition.word, grade: topic.grade, name: plain(topic.name) }
}

// The aim that each of the program's goals stands for.
pub fn aims_in(changeover: Changeover) -> List<Aim> {
  changeover.curriculum.goals.map(goal => {
    Aim { unit: unit_of(changeover.curriculum.topics[goal.topic]), wording: plain(goal.wording) }
  })
}

pub fn uncertain_in(changeover: Changeover) -> List<(Aim, Aim)> {
  aims = aims_in(changeover)
  changeover.pairing.matches
    .filter(pair => pair.basis is :uncertain(_))
    .map(pair => (aims[pair.old_goal], aims[pair.new_goal]))
}

// A random world's model, and what the program reads from its files.
pub fn model_and_changeover(seed: u64) -> (Model, Changeover) {
  world = random_world(seed)
  changeover = Changeover.read(world.sources(seed))
  (Model(world, uncertain_in(changeover)), changeover)
}

// Lets two lists be compared without regard to their order.
pub fn listed<T: Shown>(items: [T]) -> List<Text> { items.map(item => "{item}").sorted() }

// Reading, matches, findings and lessons

fn check_reading(model: Model, changeover: Changeover) {
  topics = changeover.curriculum.topics
  needs = topics.flat_map(topic => topic.needs.map(need => (unit_of(topic), unit_of(topics[need]))))
  expect listed(topics.map(unit_of)) == listed(model.world.units)
  expect listed(needs) == listed(model.world.needs)
  expect listed(aims_in(changeover)) == listed(model.world.aims)
  expect Map.of_pairs(
    changeover.waivers.map(
      (at, waiver) => (unit_of(topics[at]), waiver.from_grade.map(grade => Int(grade)))
    )
  ) == model.world.waivers
  expect changeover.schedule.caught_start_years()
    == start_years.filter(year => model.is_caught(year))
}

fn check_matches(model: Model, changeover: Changeover) {
  aims = aims_in(changeover)
  var certain = List<(Aim, Aim)>()
  for found in changeover.pairing.matches {
    pair = (aims[found.old_goal], aims[found.new_goal])
    if found.basis is :uncertain(_) {
      expect not model.same.has(pair) and not model.world.verdicts.has(pair)
    } else {
      certain.push(pair)
    }
  }

  expect listed(certain) == listed(model.same)
}

// Each aim is offered all of its likeliest, and nothing else is offered.
fn check_suggestions(model: Model, changeover: Changeover) {
  aims = aims_in(changeover)
  for found in changeover.pairing.matches {
    :uncertain(percent) = found.basis else continue
    expect percent == likeness(aims[found.old_goal], aims[found.new_goal])
  }

  expected = model.world.aims_of("old")
      .flat_map(from => model.likeliest(from).map(to => (from, to)))
    + model.world.aims_of("new").flat_map(to => model.likeliest(to).map(from => (from, to)))
  expect listed(uncertain_in(changeover)) == listed(Set.of(expected).keys())
}

fn check_findings(model: Model, changeover: Changeover, start_year: Int) {
  aims = aims_in(changeover)
  class = Journey(changeover, start_year)
  gaps = class.gaps().map(goal => aims[goal])
  repeats = class.repeats().map(pair => (aims[pair.old_goal], aims[pair.new_goal]))
  missing = class.missing_prerequisites().map(each => (aims[each.goal], each.needed_in))
  expect listed(gaps) == listed(model.gaps(start_year))
  expect listed(repeats) == listed(model.repeats(start_year))
  expect listed(missing) == listed(model.missing(start_year))
  expect model.is_caught(start_year)
    or (gaps.is_empty() and repeats.is_empty() and missing.is_empty())
}

// Each lesson is an aim and its grade, with no limits.
pub fn check_lessons(model: Model, start_year: Int, lessons: [(Aim, Int)]) {
  expect listed(lessons) == listed(model.lessons(start_year))
  check_schooling(model, start_year, lessons, may_wait: false)
}

// Takes the class through school with these lessons, to see that they keep the rules whatever the
// model would have planned.
fn check_schooling(model: Model, start_year: Int, lessons: [(Aim, Int)], may_wait: Bool) {
  expect lessons.map(lesson => lesson.1).is_sorted()
    and lessons.all(lesson => model.grades.has(lesson.1))

  gaps = model.gaps_to_fill(start_year)
  var met = List<Aim>()
  for grade in model.grades {
    bridged = lessons.filter(lesson => lesson.1 == grade).map(lesson => lesson.0)
    taught = model.taught_in(start_year, grade)
    put_off = lessons.filter(lesson => may_wait and lesson.1 > grade).map(lesson => lesson.0)
    for aim in bridged {
      expect aim.unit.syllabus == model.syllabus_for(start_year, grade) and aim.unit.grade < grade
      expect not model.covers(met, aim)
      expect model.needed_for([aim]).all(need => model.covers(met, need))
      expect not met.any(earlier => model.depends_on(earlier.unit, aim.unit))
      expect gaps.has(aim)
        or (bridged + taught + put_off).any(later => model.depends_on(later.unit, aim.unit))
      met.push(aim)
    }

    met += taught
    expect model.needed_for(taught).all(need => model.covers(met, need))
  }

  waived = model.gaps(start_year).filter(gap => model.is_waived(start_year, gap))
  expect model.world.aims_of(model.final_syllabus(start_year))
    .all(aim => model.covers(met, aim) or waived.has(aim))
}

// Returns how many lessons the world's classes had.
fn check_world(seed: u64) -> Int {
  (model, changeover) = model_and_changeover(seed)
  check_reading(model, changeover)
  check_matches(model, changeover)
  check_suggestions(model, changeover)

  aims = aims_in(changeover)
  var lesson_count = 0
  for start_year in start_years {
    check_findings(model, changeover, start_year)
    lessons = bridging.plan(Journey(changeover, start_year))
    check_lessons(model, start_year, lessons.map(lesson => (aims[lesson.goal], lesson.grade)))
    lesson_count += lessons.size
  }

  lesson_count
}

test "every class's findings and lessons agree with the model" (seed: u64) {
  set_time_limit(120s)
  _ = check_world(seed)
}

// Limits

// Returns how many goals waited, and how many were over the limit.
fn check_waiting(seed: u64) -> (Int, Int) {
  world = random_world(seed)
  changeover = Changeover.read(world.sources_with_limits(seed))
  model = Model(world, uncertain_in(changeover))
  expect changeover.has_limits_file
  aims = aims_in(changeover)
  var waited = 0, over = 0
  for start_year in start_years {
    class = Journey(changeover, start_year)
    lessons = bridging.plan(class).map(lesson => (aims[lesson.goal], lesson.grade))
    slots = booking.book(class, changeover.limits.for_class(class.cohort)).map(each => Slot {
      aim: aims[each.request.goal],
      grade: each.grade,
      latest: each.request.latest,
      is_over: each.is_over_limit,
    })

    expect slots == model.slots(start_year, lessons)
    expect listed(slots.map(slot => slot.aim)) == listed(lessons.map(lesson => lesson.0))
    check_schooling(model, start_year, slots.map(slot => (slot.aim, slot.grade)), may_wait: true)
    waited += slots.count(slot => not lessons.has((slot.aim, slot.grade)))
    over += slots.count(slot => slot.is_over)
  }

  (waited, over)
}

test "with limits, goals wait as the model's do, and keep the rules" (seed: u64) {
  set_time_limit(120s)
  _ = check_waiting(seed)
}

// How varied the random changeovers are

test "the random worlds do need bridging" {
  expect List.filled_by(10, seed => check_world(u64(seed))).sum() > 100
}

test "the random limits do make goals wait, and put some over" {
  counts = List.filled_by(10, seed => check_waiting(u64(seed)))
  expect counts.sum(each => each.0) > 50 and counts.sum(each => each.1) > 50
}

test "the random waivers hold for some classes and not others, and some waived gaps are needed" {
  set_time_limit(120s)

  // For each gap whose unit has a row: whether that has a from grade, whether the gap is waived,
  // and whether it's bridged.
  var kinds = Set<(Bool, Bool, Bool)>()
  for seed in 0..60 {
    (model, _) = model_and_changeover(u64(seed))
    for start_year in start_years {
      bridged = model.lessons(start_year).map(lesson => lesson.0)
      for gap in model.gaps(start_year) {
        from_grade = model.world.waivers.get(gap.unit) else continue
        kinds.add((from_grade is not none, model.is_waived(start_year, gap), bridged.has(gap)))
      }
    }
  }

  expect kinds.count(((_, is_waived, _)) => is_waived) == 4 and kinds.has((true, false, true))
}

test "the random worlds have every kind of grade range, and of repeated wording" {
  models = List.filled_by(40, seed => Model(random_world(u64(seed))))
  expect models.any(model => model.grades.has(0)) and models.any(model => model.grades.has(99))
  expect models.any(model => model.grades.size == 1) and models.any(model => model.grades.size == 6)
  expect models.any(model => model.taught_in(2040, model.grades[0]).is_empty())

  // For each two aims that are worded the same and have no verdict: whether their units have the
  // same name, whether the old one's has that wording in several grades, and whether they match.
  var kinds = Set<(Bool, Bool, Bool)>()
  for model in models {
    for from in model.world.aims_of("old") {
      for to in model.world.aims_of("new") {
        if from.wording != to.wording or model.world.verdicts.has((from, to)) { continue }
        is_in_several_grades = namesake_grades(model.world, from).size > 1
        kinds.add(
          (from.unit.name == to.unit.name, is_in_several_grades, model.same.has((from, to)))
        )
      }
    }
  }

  expect kinds.size == 7 and not kinds.has((false, true, true))
}

test "the random worlds have goals that were taught twice, and ones that are half reviewed" {
  set_time_limit(120s)

  // For each aim that a class meets a certain match of, and not the aim itself: whether it meets
  // them all, whether there may be other parts, and whether it covers the aim.
  var kinds = Set<(Bool, Bool, Bool)>()
  for seed in 0..60 {
    (model, _) = model_and_changeover(u64(seed))
    for start_year in start_years {
      taught = model.taught(start_year)
      for aim in model.world.aims {
        certain = model.counterparts(aim)
        if taught.has(aim) or not certain.any(other => taught.has(other)) { continue }
        meets_all = certain.all(other => taught.has(other))
        kinds.add((meets_all, not model.possible_parts(aim).is_empty(), model.covers(taught, aim)))
      }
    }
  }

  expect kinds.size == 7 and not kinds.has((true, false, false))
}
