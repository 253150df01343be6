// A slow model of the rules in README.md and NOTES.md. It knows topics and goals only as the plain
// lists of worlds.tests, and shares no code with the program, so import nothing else here.
// compared.tests and printed.tests check the program against it.
import ./worlds { Aim, Unit, World }

pub data Model {
  world: World,
  grades: List<Int>,
  same: List<(Aim, Aim)>,  // An old aim and a new one that are certainly the same.
  uncertain: List<(Aim, Aim)>,
}

// The uncertain matches are the program's own, since the model is slow to find them.
// check_suggestions, in compared.tests, checks them.
pub fn Model.new(world: World, uncertain: [(Aim, Aim)] = []) -> Model {
  used = world.units.map(unit => unit.grade).sorted()
  var same = List<(Aim, Aim)>()
  for from in world.aims_of("old") {
    for to in world.aims_of("new") {
      if is_certain(world, from, to) { same.push((from, to)) }
    }
  }

  grades = List.filled_by(used[used.size - 1] - used[0] + 1, at => used[0] + at)
  Model { world, grades, same, uncertain }
}

fn is_certain(world: World, from: Aim, to: Aim) -> Bool {
  if world.verdicts.get((from, to)) is some(verdict) { return verdict == "same" }
  is_certain_unreviewed(world, from, to)
}

fn is_certain_unreviewed(world: World, from: Aim, to: Aim) -> Bool {
  if from.wording != to.wording { return false }
  if world.aims.count(aim => aim.wording == from.wording) == 2 { return true }
  if from.unit.name != to.unit.name { return false }

  before = namesake_grades(world, from)
  after = namesake_grades(world, to)
  (before.size == 1 and after.size == 1) or (before == after and from.unit.grade == to.unit.grade)
}

// The grades in which an aim's syllabus has its wording, in a unit of the same name as its own.
pub fn namesake_grades(world: World, aim: Aim) -> List<Int> {
  world.aims_of(aim.unit.syllabus)
    .filter(other => other.wording == aim.wording and other.unit.name == aim.unit.name)
    .map(other => other.unit.grade)
    .sorted()
}

// The percentage of two aims' words that they share. The filler words are those of worlds.tests.
pub fn likeness(aim: Aim, other: Aim) -> Int {
  if aim.wording == other.wording { return 100 }
  [own, others] = [aim, other].map(each => {
    each.wording.words().filter(word => word is not "a" | "the" | "to" | "and" | "+" | "-")
  }) else panic("there are two")

  200 * own.count(word => others.any(each => are_one_word(word, each))) / (own.size + others.size)
}

fn are_one_word(word: Str, other: Str) -> Bool {
  word == other or plurals_of(word).has(other) or plurals_of(other).has(word)
}

// The ways in which English spells a word's regular plural.
pub fn plurals_of(word: Str) -> List<Text> {
  ends_in = ["s", "x", "z", "ch", "sh", "o", "y"].first_where(end => word.ends_with(end))
  match ends_in else "" {
    "s" | "x" | "sh" => ["{word}es"]
    "z" => ["{word}es", "{word}zes"]                  // waltzes, quizzes
    "ch" | "o" => ["{word}es", "{word}s"]             // inches, epochs, heroes, ratios
    "y" => ["{word.trim_suffix("y")}ies", "{word}s"]  // properties, days
    else => ["{word}s"]
  }
}

// The aims that staff are offered for one that has no certain match. They're equally likely.
pub fn Model.likeliest(self, aim: Aim) -> List<Aim> {
  if not @counterparts(aim).is_empty() { return [] }
  open = @world.aims.filter(other => {
    other.unit.syllabus != aim.unit.syllabus
      and likeness(aim, other) >= (if other.unit.name == aim.unit.name { 25 } else { 50 })
      and not @is_judged(aim, other)
      and not @counterparts(other).any(same => is_certain_unreviewed(@world, other, same))
  })

  open.filter(other => open.all(rival => rank(aim, rival) <= rank(aim, other)))
}

fn rank(aim: Aim, other: Aim) -> (Bool, Int, Bool, Int) {
  distance = (aim.unit.grade - other.unit.grade).abs()
  (aim.wording == other.wording, likeness(aim, other), aim.unit.name == other.unit.name, -distance)
}

fn Model.is_judged(self, aim: Aim, other: Aim) -> Bool {
  @world.verdicts.has((aim, other)) or @world.verdicts.has((other, aim))
}

pub fn Model.syllabus_for(self, start_year: Int, grade: Int) -> Text {
  if start_year + (grade - @grades[0]) >= @world.switch_years[grade] { "new" } else { "old" }
}

pub fn Model.final_syllabus(self, start_year: Int) -> Text {
  @syllabus_for(start_year, @grades[@grades.size - 1])
}

pub fn Model.taught_in(self, start_year: Int, grade: Int) -> List<Aim> {
  @world.aims_of(@syllabus_for(start_year, grade)).filter(aim => aim.unit.grade == grade)
}

fn paired_with(pairs: [(Aim, Aim)], aim: Aim) -> List<Aim> {
  pairs.filter(pair => pair.0 == aim).map(pair => pair.1)
    + pairs.filter(pair => pair.1 == aim).map(pair => pair.0)
}

pub fn Model.counterparts(self, aim: Aim) -> List<Aim> { paired_with(@same, aim) }

pub fn Model.lookalikes(self, aim: Aim) -> List<Aim> { paired_with(@uncertain, aim) }

// The uncertain matches of any other wording than the certain ones'.
pub fn Model.possible_parts(self, aim: Aim) -> List<Aim> {
  @lookalikes(aim).filter(other => @counterparts(aim).all(same => same.wording != other.wording))
}

// Those of `aims` whose wording the class hasn't met in any of them.
pub fn of_unmet_wordings(met: [Aim], aims: [Aim]) -> List<Aim> {
  aims.filter(aim => not aims.any(other => other.wording == aim.wording and met.has(other)))
}

pub fn Model.covers(self, met: [Aim], aim: Aim) -> Bool {
  if met.has(aim) { return true }
  certain = @counterparts(aim)
  certain.size > 0
    and of_unmet_wordings(met, certain).is_empty()
    and of_unmet_wordings(met, @possible_parts(aim)).is_empty()
}

pub fn Model.depends_on(self, unit: Unit, other: Unit) -> Bool {
  @world.needs.any(((from, need)) => from == unit and (need == other or @depends_on(need, other)))
}

pub fn Model.needed_for(self, aims: [Aim]) -> List<Aim> {
  units = Set.of(aims.map(aim => aim.unit))
  needed = @world.units.filter(other => units.any(unit => @depends_on(unit, other)))
  @world.aims.filter(aim => needed.has(aim.unit))
}

pub fn Model.taught(self, start_year: Int) -> List<Aim> {
  @grades.flat_map(grade => @taught_in(start_year, grade))
}

pub fn Model.gaps(self, start_year: Int) -> List<Aim> {
  taught = @taught(start_year)
  @world.aims_of(@final_syllabus(start_year)).filter(aim => not @covers(taught, aim))
}

pub fn Model.repeats(self, start_year: Int) -> List<(Aim, Aim)> {
  taught = @taught(start_year)
  @same.filter(pair => taught.has(pair.0) and taught.has(pair.1))
}

// Each missing prerequisite, with the first grade that needs it.
pub fn Model.missing(self, start_year: Int) -> List<(Aim, Int)> {
  var met = List<Aim>(), missing = List<(Aim, Int)>()
  for grade in @grades {
    taught = @taught_in(start_year, grade)
    met += taught
    for need in @needed_for(taught) {
      if not @covers(met, need) and not missing.any(each => each.0 == need) {
        missing.push((need, grade))
      }
    }
  }

  missing
}

// A gap is bridged in the first later grade that's under its syllabus.
fn Model.grade_to_fill(self, start_year: Int, gap: Aim) -> Int {
  @grades.first_where(
    grade => grade > gap.unit.grade and @syllabus_for(start_year, grade) == gap.unit.syllabus
  ) else panic("the last grade is under a gap's syllabus, and isn't the gap's own")
}

// That grade is the class's first chance.
pub fn Model.is_waived(self, start_year: Int, gap: Aim) -> Bool {
  @world.waivers.any((unit, from_grade) => {
    unit == gap.unit
      and (from_grade is none
        or (from_grade is some(from) and from <= @grade_to_fill(start_year, gap)))
  })
}

pub fn Model.gaps_to_fill(self, start_year: Int) -> List<Aim> {
  @gaps(start_year).filter(gap => not @is_waived(start_year, gap))
}

// Each aim to bridge and its grade, in no particular order within that grade.
pub fn Model.lessons(self, start_year: Int) -> List<(Aim, Int)> {
  gaps = @gaps_to_fill(start_year)
  var met = List<Aim>(), lessons = List<(Aim, Int)>()
  for grade in @grades {
    due = gaps.filter(gap => @grade_to_fill(start_year, gap) == grade and not @covers(met, gap))
    taught = @taught_in(start_year, grade)
    met += taught
    lacking = @needed_for(due + taught).filter(need => not @covers(met, need) and not due.has(need))
    met += due + lacking
    lessons += (due + lacking).map(aim => (aim, grade))
  }

  lessons
}

pub fn Model.limit_for(self, start_year: Int, grade: Int) -> Int? {
  rows = @world.limits.filter(row => row.grade == grade)
  year = start_year + (grade - @grades[0])
  row = rows.first_where(each => each.year == year) else rows.first_where(each => each.year is none)
  row?.limit
}

// The latest grade of an aim that's bridged in `due` when there are no limits.
pub fn Model.latest_grade(self, start_year: Int, aim: Aim, due: Int) -> Int {
  @grades.first_where(grade => {
    grade >= due
      and (@taught_in(start_year, grade).any(later => @depends_on(later.unit, aim.unit))
        or grade == @grades[@grades.size - 1]
        or @syllabus_for(start_year, grade + 1) != @syllabus_for(start_year, grade))
  }) else panic("there's a last grade")
}

pub data Slot { aim: Aim, grade: Int, latest: Int, is_over: Bool = false }

// `lessons` are those without limits, in the program's order, which the model leaves open.
pub fn Model.unlimited_slots(self, start_year: Int, lessons: [(Aim, Int)]) -> List<Slot> {
  lessons.map(((aim, grade)) => Slot { aim, grade, latest: @latest_grade(start_year, aim, grade) })
}

// The same lessons once they have waited for room, a grade at a time.
pub fn Model.slots(self, start_year: Int, lessons: [(Aim, Int)]) -> List<Slot> {
  unlimited = @unlimited_slots(start_year, lessons)
  var slots = List<Slot>()
  for grade in @grades {
    limit = @limit_for(start_year, grade) else lessons.size
    open =
      unlimited.filter(slot => slot.grade <= grade and not slots.any(done => done.aim == slot.aim))

    var taken = List<Slot>()
    for slot in open.sorted_by(each => each.latest) {
      if taken.size < limit or slot.latest == grade { taken.push(slot) }
    }

    for at, slot in open.filter(each => taken.has(each)) {
      slots.push(Slot { ..slot, grade, is_over: at >= limit })
    }
  }

  slots
}

// These include every class that a random world can catch, and one more at each end.
pub const start_years: List<Int> = List.filled_by(13, at => 2019 + at)

pub fn Model.is_caught(self, start_year: Int) -> Bool {
  @grades.any(grade => @syllabus_for(start_year, grade) != @final_syllabus(start_year))
}
