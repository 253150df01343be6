// Checks random changeovers against a slow model of the rules in NOTES.md. The model knows goals
// only by their wording and topics by their names, and shares no code with the program.
import random
import ./bridging
import ./changeover { Changeover, Sources }
import ./journey { Journey }
import ./samples { reviews_heading }

const grades = [7, 8, 9, 10]

data Unit { syllabus: Text, grade: Int, name: Text, needs: List<Text> }
data Aim { unit: Unit, wording: Text }

data World {
  units: List<Unit> = [],
  aims: List<Aim> = [],
  switch_years: List<Int> = [],
  same: List<(Aim, Aim)> = [],  // An old goal and a new one that are certainly the same.
  reviews: Text = "",
}

fn Aim.cells(self) -> Text { "{@unit.grade},{@unit.name},{@wording}" }

// Making a world

fn random_world(seed: u64) -> World {
  var rng = random.new(seed), world = World {}
  world.switch_years = grades.map(_ => 2025 + rng.below(7))
  for syllabus in ["old", "new"] { world.add_units(syllabus, edit rng) }

  for unit in copy world.units { world.aims.push(Aim { unit, wording: "own {unit.name}" }) }
  for idea in 0..10 { world.add_shared_goal(idea, edit rng) }
  for _ in 0..3 {
    pair = (world.random_aim("old", edit rng), world.random_aim("new", edit rng))
    if pair.0.wording != pair.1.wording and not world.same.has(pair) { world.confirm(pair) }
  }

  rng.shuffle(edit world.aims)
  world
}

// The first four units give each grade one.
fn World.add_units(edit self, syllabus: Str, edit rng: random.Rng) {
  for at in 0..8 {
    grade = grades[if at < 4 { at } else { rng.below(4) }]
    var needs = List<Text>()
    for other in @units {
      if other.syllabus == syllabus and other.grade <= grade and rng.below(4) == 0 {
        needs.push(other.name)
      }
    }

    @units.push(Unit { syllabus, grade, name: "{syllabus}{at}", needs })
  }
}

fn World.add_shared_goal(edit self, idea: Int, edit rng: random.Rng) {
  is_reworded = rng.below(3) == 0
  from = Aim { unit: @units[rng.below(8)], wording: "idea{idea}" }
  to = Aim {
    unit: @units[8 + rng.below(8)],
    wording: if is_reworded { "the idea{idea}" } else { "idea{idea}" },
  }

  @aims += [from, to]
  match rng.below(5) {
    0 => @confirm((from, to))
    1 => @reviews += "{from.cells()},{to.cells()},different\n"
    else => if not is_reworded { @same.push((from, to)) }
  }
}

fn World.confirm(edit self, pair: (Aim, Aim)) {
  row = "{pair.0.cells()},{pair.1.cells()}"
  if @reviews.contains("{row},different") { return }
  @reviews += "{row},same\n"
  @same.push(pair)
}

fn World.random_aim(self, syllabus: Str, edit rng: random.Rng) -> Aim {
  choices = @aims.filter(aim => aim.unit.syllabus == syllabus)
  choices[rng.below(choices.size)]
}

fn World.syllabus_csv(self, syllabus: Str) -> Text {
  "grade,topic,goal\n"
    + @aims.filter(aim => aim.unit.syllabus == syllabus).map(aim => aim.cells()).join("\n")
}

fn World.sources(self) -> Sources {
  needs = @units.flat_map(unit => unit.needs.map(need => "{unit.syllabus},{unit.name},{need}"))
  years = grades.map(grade => "{grade},{@switch_years[grade - 7]}")
  Sources {
    old_syllabus: @syllabus_csv("old"),
    new_syllabus: @syllabus_csv("new"),
    prerequisites: "syllabus,topic,prerequisite\n{needs.join("\n")}",
    switch_years: "grade,year\n{years.join("\n")}",
    reviews: "{reviews_heading}\n{@reviews}",
  }
}

// The rules

fn World.syllabus_for(self, start_year: Int, grade: Int) -> Text {
  if start_year + (grade - 7) >= @switch_years[grade - 7] { "new" } else { "old" }
}

fn World.taught_in(self, start_year: Int, grade: Int) -> List<Aim> {
  @aims.filter(
    aim => aim.unit.grade == grade and aim.unit.syllabus == @syllabus_for(start_year, grade)
  )
}

fn World.covers(self, met: [Aim], aim: Aim) -> Bool {
  others = @same.filter(pair => pair.0 == aim).map(pair => pair.1)
    + @same.filter(pair => pair.1 == aim).map(pair => pair.0)
  met.has(aim) or (others.size > 0 and others.all(other => met.has(other)))
}

fn World.depends_on(self, unit: Unit, other: Unit) -> Bool {
  unit.needs.has(other.name)
    or @units.any(between => unit.needs.has(between.name) and @depends_on(between, other))
}

fn World.needed_for(self, aim: Aim) -> List<Aim> {
  @aims.filter(other => @depends_on(aim.unit, other.unit))
}

// Comparing

fn World.aim_of(self, changeover: Changeover, goal: Size) -> Aim {
  name = changeover.curriculum.topic_of(goal).name
  wording = changeover.curriculum.goals[goal].wording
  @aims.first_where(aim => aim.unit.name == name and aim.wording == wording)
    else panic("an unknown goal")
}

fn listed(aims: [Aim]) -> List<Text> { aims.map(aim => aim.cells()).sorted() }

// Returns the model's gaps.
fn World.check_findings(self, changeover: Changeover, start_year: Int) -> List<Aim> {
  var met = List<Aim>(), missing = Map<Text, Int>()
  for grade in grades {
    taught = @taught_in(start_year, grade)
    met += taught
    for need in taught.flat_map(aim => @needed_for(aim)) {
      if not @covers(met, need) and not missing.has(need.cells()) { missing[need.cells()] = grade }
    }
  }

  gaps = @aims.filter(
    aim => aim.unit.syllabus == @syllabus_for(start_year, 10) and not @covers(met, aim)
  )
  repeats = @same.filter(pair => met.has(pair.0) and met.has(pair.1))

  class = Journey(changeover, start_year)
  expect listed(class.gaps().map(goal => @aim_of(changeover, goal))) == listed(gaps)
  expect class.repeats().size == repeats.size
  for pair in class.repeats() {
    expect repeats.has((@aim_of(changeover, pair.old_goal), @aim_of(changeover, pair.new_goal)))
  }

  found = class.missing_prerequisites()
  expect found.size == missing.size
  expect Map.of(found, each => (@aim_of(changeover, each.goal).cells(), each.needed_in)) == missing

  if not changeover.schedule.caught_start_years().has(start_year) {
    expect gaps.is_empty() and repeats.is_empty() and missing.is_empty()
  }

  gaps
}

// Takes the class through school with its bridging lessons, and returns how many it had.
fn World.check_lessons(self, changeover: Changeover, start_year: Int, gaps: [Aim]) -> Int {
  lessons = bridging.plan(Journey(changeover, start_year))
  expect lessons.map(lesson => lesson.grade).is_sorted()
    and lessons.all(lesson => grades.has(lesson.grade))

  var met = List<Aim>()
  for grade in grades {
    bridged = lessons
      .filter(lesson => lesson.grade == grade)
      .map(lesson => @aim_of(changeover, lesson.goal))
    taught = @taught_in(start_year, grade)
    for aim in bridged {
      expect aim.unit.syllabus == @syllabus_for(start_year, grade) and aim.unit.grade < grade
      expect not @covers(met, aim)
      expect @needed_for(aim).all(need => @covers(met, need))
      expect not met.any(earlier => @depends_on(earlier.unit, aim.unit))
      expect gaps.has(aim) or (bridged + taught).any(later => @depends_on(later.unit, aim.unit))
      met.push(aim)
    }

    met += taught
    expect taught.all(aim => @needed_for(aim).all(need => @covers(met, need)))
  }

  expect @aims.all(aim => aim.unit.syllabus != @syllabus_for(start_year, 10) or @covers(met, aim))
  lessons.size
}

fn check_world(seed: u64) -> Int {
  world = random_world(seed)
  changeover = Changeover.read(world.sources())
  var lesson_count = 0
  for start_year in 2021..=2031 {
    gaps = world.check_findings(changeover, start_year)
    lesson_count += world.check_lessons(changeover, start_year, gaps)
  }

  lesson_count
}

test "every class's findings and lessons agree with the model" (seed: u64) {
  set_time_limit(120s)
  _ = check_world(seed)
}

test "the random worlds do need bridging" {
  expect List.filled_by(10, seed => check_world(u64(seed))).sum() > 100
}
