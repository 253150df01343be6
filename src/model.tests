// Checks random changeovers against a slow model of the rules in NOTES.md. The model knows topics
// and goals only by their names, grades and wording, and shares no code with the program.
import ./booking
import ./bridging
import ./changeover { Changeover }
import ./curriculum { Topic }
import ./journey { Journey }
import ./samples { plurals_of }
import ./worlds { Aim, Unit, World, plain, random_world }

// The rules

pub data Model {
  world: World,
  grades: List<Int>,
  same: List<(Aim, Aim)>,  // An old aim and a new one that are certainly the same.
  uncertain: List<(Aim, Aim)>,
}

// The uncertain matches are the program's own, since the model is slow to find them.
// check_suggestions checks them.
pub fn Model.new(world: World, uncertain: [(Aim, Aim)] = []) -> Model {
  used = world.units.map(unit => unit.grade).sorted()
  var same = List<(Aim, Aim)>()
  for from in world.aims_of("old") {
    for to in world.aims_of("new") {
      if is_certain(world, from, to) { same.push((from, to)) }
    }
  }

  grades = List.filled_by(used[used.size - 1] - used[0] + 1, at => used[0] + at)
  Model { world, grades, same, uncertain }
}

fn is_certain(world: World, from: Aim, to: Aim) -> Bool {
  if world.verdicts.get((from, to)) is some(verdict) { return verdict == "same" }
  is_certain_unreviewed(world, from, to)
}

fn is_certain_unreviewed(world: World, from: Aim, to: Aim) -> Bool {
  if from.wording != to.wording { return false }
  if world.aims.count(aim => aim.wording == from.wording) == 2 { return true }
  if from.unit.name != to.unit.name { return false }

  before = namesake_grades(world, from)
  after = namesake_grades(world, to)
  (before.size == 1 and after.size == 1) or (before == after and from.unit.grade == to.unit.grade)
}

// The grades in which an aim's syllabus has its wording, in a unit of the same name as its own.
fn namesake_grades(world: World, aim: Aim) -> List<Int> {
  world.aims_of(aim.unit.syllabus)
    .filter(other => other.wording == aim.wording and other.unit.name == aim.unit.name)
    .map(other => other.unit.grade)
    .sorted()
}

// The percentage of two aims' words that they share. The filler words are those of worlds.tests.
fn likeness(aim: Aim, other: Aim) -> Int {
  if aim.wording == other.wording { return 100 }
  [own, others] = [aim, other].map(each => {
    each.wording.words().filter(word => word is not "a" | "the" | "to" | "and" | "+" | "-")
  }) else panic("there are two")

  200 * own.count(word => others.any(each => are_one_word(word, each))) / (own.size + others.size)
}

fn are_one_word(word: Str, other: Str) -> Bool {
  word == other or plurals_of(word).has(other) or plurals_of(other).has(word)
}

// The aims that staff are offered for one that has no certain match. They're equally likely.
fn Model.likeliest(self, aim: Aim) -> List<Aim> {
  if not @counterparts(aim).is_empty() { return [] }
  open = @world.aims.filter(other => {
    other.unit.syllabus != aim.unit.syllabus
      and likeness(aim, other) >= (if other.unit.name == aim.unit.name { 25 } else { 50 })
      and not @is_judged(aim, other)
      and not @counterparts(other).any(same => is_certain_unreviewed(@world, other, same))
  })

  open.filter(other => open.all(rival => rank(aim, rival) <= rank(aim, other)))
}

fn rank(aim: Aim, other: Aim) -> (Bool, Int, Bool, Int) {
  distance = (aim.unit.grade - other.unit.grade).abs()
  (aim.wording == other.wording, likeness(aim, other), aim.unit.name == other.unit.name, -distance)
}

fn Model.is_judged(self, aim: Aim, other: Aim) -> Bool {
  @world.verdicts.has((aim, other)) or @world.verdicts.has((other, aim))
}

pub fn Model.syllabus_for(self, start_year: Int, grade: Int) -> Text {
  if start_year + (grade - @grades[0]) >= @world.switch_years[grade] { "new" } else { "old" }
}

fn Model.final_syllabus(self, start_year: Int) -> Text {
  @syllabus_for(start_year, @grades[@grades.size - 1])
}

pub fn Model.taught_in(self, start_year: Int, grade: Int) -> List<Aim> {
  @world.aims_of(@syllabus_for(start_year, grade)).filter(aim => aim.unit.grade == grade)
}

fn paired_with(pairs: [(Aim, Aim)], aim: Aim) -> List<Aim> {
  pairs.filter(pair => pair.0 == aim).map(pair => pair.1)
    + pairs.filter(pair => pair.1 == aim).map(pair => pair.0)
}

pub fn Model.counterparts(self, aim: Aim) -> List<Aim> { paired_with(@same, aim) }

pub fn Model.lookalikes(self, aim: Aim) -> List<Aim> { paired_with(@uncertain, aim) }

// The uncertain matches of any other wording than the certain ones'.
pub fn Model.possible_parts(self, aim: Aim) -> List<Aim> {
  @lookalikes(aim).filter(other => @counterparts(aim).all(same => same.wording != other.wording))
}

// Those of `aims` whose wording the class hasn't met in any of them.
pub fn of_unmet_wordings(met: [Aim], aims: [Aim]) -> List<Aim> {
  aims.filter(aim => not aims.any(other => other.wording == aim.wording and met.has(other)))
}

pub fn Model.covers(self, met: [Aim], aim: Aim) -> Bool {
  if met.has(aim) { return true }
  certain = @counterparts(aim)
  certain.size > 0
    and of_unmet_wordings(met, certain).is_empty()
    and of_unmet_wordings(met, @possible_parts(aim)).is_empty()
}

fn Model.depends_on(self, unit: Unit, other: Unit) -> Bool {
  @world.needs.any(((from, need)) => from == unit and (need == other or @depends_on(need, other)))
}

pub fn Model.needed_for(self, aims: [Aim]) -> List<Aim> {
  units = Set.of(aims.map(aim => aim.unit))
  needed = @world.units.filter(other => units.any(unit => @depends_on(unit, other)))
  @world.aims.filter(aim => needed.has(aim.unit))
}

pub fn Model.taught(self, start_year: Int) -> List<Aim> {
  @grades.flat_map(grade => @taught_in(start_year, grade))
}

pub fn Model.gaps(self, start_year: Int) -> List<Aim> {
  taught = @taught(start_year)
  @world.aims_of(@final_syllabus(start_year)).filter(aim => not @covers(taught, aim))
}

pub fn Model.repeats(self, start_year: Int) -> List<(Aim, Aim)> {
  taught = @taught(start_year)
  @same.filter(pair => taught.has(pair.0) and taught.has(pair.1))
}

// Each missing prerequisite, with the first grade that needs it.
pub fn Model.missing(self, start_year: Int) -> List<(Aim, Int)> {
  var met = List<Aim>(), missing = List<(Aim, Int)>()
  for grade in @grades {
    taught = @taught_in(start_year, grade)
    met += taught
    for need in @needed_for(taught) {
      if not @covers(met, need) and not missing.any(each => each.0 == need) {
        missing.push((need, grade))
      }
    }
  }

  missing
}

// A gap is bridged in the first later grade that's under its syllabus.
fn Model.grade_to_fill(self, start_year: Int, gap: Aim) -> Int {
  @grades.first_where(
    grade => grade > gap.unit.grade and @syllabus_for(start_year, grade) == gap.unit.syllabus
  ) else panic("the last grade is under a gap's syllabus, and isn't the gap's own")
}

// That grade is the class's first chance.
pub fn Model.is_waived(self, start_year: Int, gap: Aim) -> Bool {
  @world.waivers.any((unit, from_grade) => {
    unit == gap.unit
      and (from_grade is none
        or (from_grade is some(from) and from <= @grade_to_fill(start_year, gap)))
  })
}

fn Model.gaps_to_fill(self, start_year: Int) -> List<Aim> {
  @gaps(start_year).filter(gap => not @is_waived(start_year, gap))
}

// Each aim to bridge and its grade, in no particular order within that grade.
pub fn Model.lessons(self, start_year: Int) -> List<(Aim, Int)> {
  gaps = @gaps_to_fill(start_year)
  var met = List<Aim>(), lessons = List<(Aim, Int)>()
  for grade in @grades {
    due = gaps.filter(gap => @grade_to_fill(start_year, gap) == grade and not @covers(met, gap))
    taught = @taught_in(start_year, grade)
    met += taught
    lacking = @needed_for(due + taught).filter(need => not @covers(met, need) and not due.has(need))
    met += due + lacking
    lessons += (due + lacking).map(aim => (aim, grade))
  }

  lessons
}

pub fn Model.limit_for(self, start_year: Int, grade: Int) -> Int? {
  rows = @world.limits.filter(row => row.grade == grade)
  year = start_year + (grade - @grades[0])
  row = rows.first_where(each => each.year == year) else rows.first_where(each => each.year is none)
  row?.limit
}

// The latest grade of an aim that's bridged in `due` when there are no limits.
pub fn Model.latest_grade(self, start_year: Int, aim: Aim, due: Int) -> Int {
  @grades.first_where(grade => {
    grade >= due
      and (@taught_in(start_year, grade).any(later => @depends_on(later.unit, aim.unit))
        or grade == @grades[@grades.size - 1]
        or @syllabus_for(start_year, grade + 1) != @syllabus_for(start_year, grade))
  }) else panic("there's a last grade")
}

pub data Slot { aim: Aim, grade: Int, latest: Int, is_over: Bool = false }

// `lessons` are those without limits, in the program's order, which the model leaves open.
pub fn Model.unlimited_slots(self, start_year: Int, lessons: [(Aim, Int)]) -> List<Slot> {
  lessons.map(((aim, grade)) => Slot { aim, grade, latest: @latest_grade(start_year, aim, grade) })
}

// The same lessons once they have waited for room, a grade at a time.
pub fn Model.slots(self, start_year: Int, lessons: [(Aim, Int)]) -> List<Slot> {
  unlimited = @unlimited_slots(start_year, lessons)
  var slots = List<Slot>()
  for grade in @grades {
    limit = @limit_for(start_year, grade) else lessons.size
    open =
      unlimited.filter(slot => slot.grade <= grade and not slots.any(done => done.aim == slot.aim))

    var taken = List<Slot>()
    for slot in open.sorted_by(each => each.latest) {
      if taken.size < limit or slot.latest == grade { taken.push(slot) }
    }

    for at, slot in open.filter(each => taken.has(each)) {
      slots.push(Slot { ..slot, grade, is_over: at >= limit })
    }
  }

  slots
}

// These include every class that a random world can catch, and one more at each end.
pub const start_years: List<Int> = List.filled_by(13, at => 2019 + at)

pub fn Model.is_caught(self, start_year: Int) -> Bool {
  @grades.any(grade => @syllabus_for(start_year, grade) != @final_syllabus(start_year))
}

// Comparing

fn unit_of(topic: Topic) -> Unit {
  Unit { syllabus: topic.edition.word, grade: topic.grade, name: plain(topic.name) }
}

// The aim that each of the program's goals stands for.
pub fn aims_in(changeover: Changeover) -> List<Aim> {
  changeover.curriculum.goals.map(goal => {
    Aim { unit: unit_of(changeover.curriculum.topics[goal.topic]), wording: plain(goal.wording) }
  })
}

pub fn uncertain_in(changeover: Changeover) -> List<(Aim, Aim)> {
  aims = aims_in(changeover)
  changeover.pairing.matches
    .filter(pair => pair.basis is :uncertain(_))
    .map(pair => (aims[pair.old_goal], aims[pair.new_goal]))
}

// A random world's model, and what the program reads from its files.
pub fn model_and_changeover(seed: u64) -> (Model, Changeover) {
  world = random_world(seed)
  changeover = Changeover.read(world.sources(seed))
  (Model(world, uncertain_in(changeover)), changeover)
}

// Lets two lists be compared without regard to their order.
pub fn listed<T: Shown>(items: [T]) -> List<Text> { items.map(item => "{item}").sorted() }

fn Model.check_reading(self, changeover: Changeover) {
  topics = changeover.curriculum.topics
  needs = topics.flat_map(topic => topic.needs.map(need => (unit_of(topic), unit_of(topics[need]))))
  expect listed(topics.map(unit_of)) == listed(@world.units)
  expect listed(needs) == listed(@world.needs)
  expect listed(aims_in(changeover)) == listed(@world.aims)
  expect Map.of_pairs(
    changeover.waivers.map(
      (at, waiver) => (unit_of(topics[at]), waiver.from_grade.map(grade => Int(grade)))
    )
  ) == @world.waivers
  expect changeover.schedule.caught_start_years() == start_years.filter(year => @is_caught(year))
}

fn Model.check_matches(self, changeover: Changeover) {
  aims = aims_in(changeover)
  var certain = List<(Aim, Aim)>()
  for found in changeover.pairing.matches {
    pair = (aims[found.old_goal], aims[found.new_goal])
    if found.basis is :uncertain(_) {
      expect not @same.has(pair) and not @world.verdicts.has(pair)
    } else {
      certain.push(pair)
    }
  }

  expect listed(certain) == listed(@same)
}

// Each aim is offered all of its likeliest, and nothing else is offered.
fn Model.check_suggestions(self, changeover: Changeover) {
  aims = aims_in(changeover)
  for found in changeover.pairing.matches {
    :uncertain(percent) = found.basis else continue
    expect percent == likeness(aims[found.old_goal], aims[found.new_goal])
  }

  expected = @world.aims_of("old").flat_map(from => @likeliest(from).map(to => (from, to)))
    + @world.aims_of("new").flat_map(to => @likeliest(to).map(from => (from, to)))
  expect listed(uncertain_in(changeover)) == listed(Set.of(expected).keys())
}

fn Model.check_findings(self, changeover: Changeover, start_year: Int) {
  aims = aims_in(changeover)
  class = Journey(changeover, start_year)
  gaps = class.gaps().map(goal => aims[goal])
  repeats = class.repeats().map(pair => (aims[pair.old_goal], aims[pair.new_goal]))
  missing = class.missing_prerequisites().map(each => (aims[each.goal], each.needed_in))
  expect listed(gaps) == listed(@gaps(start_year))
  expect listed(repeats) == listed(@repeats(start_year))
  expect listed(missing) == listed(@missing(start_year))
  expect @is_caught(start_year) or (gaps.is_empty() and repeats.is_empty() and missing.is_empty())
}

// Each lesson is an aim and its grade, with no limits.
pub fn Model.check_lessons(self, start_year: Int, lessons: [(Aim, Int)]) {
  expect listed(lessons) == listed(@lessons(start_year))
  @check_schooling(start_year, lessons, may_wait: false)
}

// Takes the class through school with these lessons, to see that they keep the rules whatever the
// model would have planned.
fn Model.check_schooling(self, start_year: Int, lessons: [(Aim, Int)], may_wait: Bool) {
  expect lessons.map(lesson => lesson.1).is_sorted()
    and lessons.all(lesson => @grades.has(lesson.1))

  gaps = @gaps_to_fill(start_year)
  var met = List<Aim>()
  for grade in @grades {
    bridged = lessons.filter(lesson => lesson.1 == grade).map(lesson => lesson.0)
    taught = @taught_in(start_year, grade)
    put_off = lessons.filter(lesson => may_wait and lesson.1 > grade).map(lesson => lesson.0)
    for aim in bridged {
      expect aim.unit.syllabus == @syllabus_for(start_year, grade) and aim.unit.grade < grade
      expect not @covers(met, aim)
      expect @needed_for([aim]).all(need => @covers(met, need))
      expect not met.any(earlier => @depends_on(earlier.unit, aim.unit))
      expect gaps.has(aim)
        or (bridged + taught + put_off).any(later => @depends_on(later.unit, aim.unit))
      met.push(aim)
    }

    met += taught
    expect @needed_for(taught).all(need => @covers(met, need))
  }

  waived = @gaps(start_year).filter(gap => @is_waived(start_year, gap))
  expect @world.aims_of(@final_syllabus(start_year))
    .all(aim => @covers(met, aim) or waived.has(aim))
}

// Returns how many lessons the world's classes had.
fn check_world(seed: u64) -> Int {
  (model, changeover) = model_and_changeover(seed)
  model.check_reading(changeover)
  model.check_matches(changeover)
  model.check_suggestions(changeover)

  aims = aims_in(changeover)
  var lesson_count = 0
  for start_year in start_years {
    model.check_findings(changeover, start_year)
    lessons = bridging.plan(Journey(changeover, start_year))
    model.check_lessons(start_year, lessons.map(lesson => (aims[lesson.goal], lesson.grade)))
    lesson_count += lessons.size
  }

  lesson_count
}

test "every class's findings and lessons agree with the model" (seed: u64) {
  set_time_limit(120s)
  _ = check_world(seed)
}

test "the random worlds do need bridging" {
  expect List.filled_by(10, seed => check_world(u64(seed))).sum() > 100
}

// The matches that are offered, and then each class's gaps.
fn offers_and_gaps(changeover: Changeover) -> List<List<Text>> {
  aims = aims_in(changeover)
  [listed(uncertain_in(changeover))]
    + start_years.map(year => listed(Journey(changeover, year).gaps().map(goal => aims[goal])))
}

test "the order of the rows changes no suggestion, and no class's gaps" (seed: u64, order: u64) {
  set_time_limit(120s)
  world = random_world(seed)
  expect offers_and_gaps(Changeover.read(world.sources(order)))
    == offers_and_gaps(Changeover.read(world.sources(seed +% 1)))
}

// Returns how many goals waited, and how many were over the limit.
fn check_waiting(seed: u64) -> (Int, Int) {
  world = random_world(seed)
  changeover = Changeover.read(world.sources_with_limits(seed))
  model = Model(world, uncertain_in(changeover))
  expect changeover.has_limits_file
  aims = aims_in(changeover)
  var waited = 0, over = 0
  for start_year in start_years {
    class = Journey(changeover, start_year)
    lessons = bridging.plan(class).map(lesson => (aims[lesson.goal], lesson.grade))
    slots = booking.book(class, changeover.limits.for_class(class.cohort)).map(each => Slot {
      aim: aims[each.request.goal],
      grade: each.grade,
      latest: each.request.latest,
      is_over: each.is_over_limit,
    })

    expect slots == model.slots(start_year, lessons)
    expect listed(slots.map(slot => slot.aim)) == listed(lessons.map(lesson => lesson.0))
    model.check_schooling(start_year, slots.map(slot => (slot.aim, slot.grade)), may_wait: true)
    waited += slots.count(slot => not lessons.has((slot.aim, slot.grade)))
    over += slots.count(slot => slot.is_over)
  }

  (waited, over)
}

test "with limits, goals wait as the model's do, and keep the rules" (seed: u64) {
  set_time_limit(120s)
  _ = check_waiting(seed)
}

test "the random limits do make goals wait, and put some over" {
  counts = List.filled_by(10, seed => check_waiting(u64(seed)))
  expect counts.sum(each => each.0) > 50 and counts.sum(each => each.1) > 50
}

test "the random waivers hold for some classes and not others, and some waived gaps are needed" {
  set_time_limit(120s)

  // For each gap whose unit has a row: whether that has a from grade, whether the gap is waived,
  // and whether it's bridged.
  var kinds = Set<(Bool, Bool, Bool)>()
  for seed in 0..60 {
    (model, _) = model_and_changeover(u64(seed))
    for start_year in start_years {
      bridged = model.lessons(start_year).map(lesson => lesson.0)
      for gap in model.gaps(start_year) {
        from_grade = model.world.waivers.get(gap.unit) else continue
        kinds.add((from_grade is not none, model.is_waived(start_year, gap), bridged.has(gap)))
      }
    }
  }

  expect kinds.count(((_, is_waived, _)) => is_waived) == 4 and kinds.has((true, false, true))
}

test "the random worlds have every kind of grade range, and of repeated wording" {
  models = List.filled_by(40, seed => Model(random_world(u64(seed))))
  expect models.any(model => model.grades.has(0)) and models.any(model => model.grades.has(99))
  expect models.any(model => model.grades.size == 1) and models.any(model => model.grades.size == 6)
  expect models.any(model => model.taught_in(2040, model.grades[0]).is_empty())

  // For each two aims that are worded the same and have no verdict: whether their units have the
  // same name, whether the old one's has that wording in several grades, and whether they match.
  var kinds = Set<(Bool, Bool, Bool)>()
  for model in models {
    for from in model.world.aims_of("old") {
      for to in model.world.aims_of("new") {
        if from.wording != to.wording or model.world.verdicts.has((from, to)) { continue }
        is_in_several_grades = namesake_grades(model.world, from).size > 1
        kinds.add(
          (from.unit.name == to.unit.name, is_in_several_grades, model.same.has((from, to)))
        )
      }
    }
  }

  expect kinds.size == 7 and not kinds.has((false, true, true))
}

test "the random worlds have goals that were taught twice, and ones that are half reviewed" {
  set_time_limit(120s)

  // For each aim that a class meets a certain match of, and not the aim itself: whether it meets
  // them all, whether there may be other parts, and whether it covers the aim.
  var kinds = Set<(Bool, Bool, Bool)>()
  for seed in 0..60 {
    (model, _) = model_and_changeover(u64(seed))
    for start_year in start_years {
      taught = model.taught(start_year)
      for aim in model.world.aims {
        certain = model.counterparts(aim)
        if taught.has(aim) or not certain.any(other => taught.has(other)) { continue }
        meets_all = certain.all(other => taught.has(other))
        kinds.add((meets_all, not model.possible_parts(aim).is_empty(), model.covers(taught, aim)))
      }
    }
  }

  expect kinds.size == 7 and not kinds.has((true, false, false))
}
