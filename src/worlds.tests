// Random changeovers, as plain lists and as the files that staff would supply.
import random
import ./changeover { Sources }
import ./samples { reviews_heading }

// A topic and a goal, under names that can't be mistaken for the program's own types.
pub data Unit { syllabus: Text, grade: Int, name: Text }
pub data Aim { unit: Unit, wording: Text }

pub fn Aim.cells(self) -> Text { "{@unit.grade},{@unit.name},{@wording}" }

pub data LimitRow { grade: Int, year: Int?, limit: Int }

pub data World {
  units: List<Unit> = [],
  aims: List<Aim> = [],
  needs: List<(Unit, Unit)> = [],           // A unit and one of its prerequisites.
  verdicts: Map<(Aim, Aim), Text> = Map(),  // On an old aim and a new one.
  switch_years: Map<Int, Int> = Map(),
  limits: List<LimitRow> = [],
  waivers: Map<Unit, Int?> = Map(),  // Each has its from grade, if it has one.
}

// Real syllabuses use the same few names and wordings in grade after grade. Some wordings have
// the same words as another, some have a few of them, and one has none.
const common_names: List<Text> = ["number", "shape"]

const common_wordings: List<Text> = [
  "solve problems",
  "problems to solve",
  "explain a method",
  "explain each hard problem",
  "+ and -",
]

// A row of cells, as the program writes it for a spreadsheet. That would run "+ and -" as a
// formula, unless it has a ' before it.
pub fn with_marks(row: Str) -> Text { row.replace(",+", ",'+") }

// A world has from one to six grades, anywhere from 0 to 99. Either syllabus may skip some of them.
pub fn random_world(seed: u64) -> World {
  var rng = random.new(seed), world = World {}
  span = pick([1, 2, 3, 4, 4, 4, 5, 6], edit rng)
  lowest = pick([0, 1, 7, 100 - span], edit rng)
  grades = List.filled_by(span, at => lowest + at)
  for grade in grades { world.switch_years[grade] = 2025 + rng.below(7) }

  for at in 0..8 { world.add_old_and_new_unit(at, grades, edit rng) }
  for idea in 0..10 { world.add_shared_aim(idea, edit rng) }
  for _ in 0..3 { world.add_random_verdicts(edit rng) }

  world.add_combined_aim("angles and boxes", ["angle", "box"], edit rng)
  world.add_combined_aim("classes and properties", ["class", "property"], edit rng)

  // Staff may have given no prerequisites for one syllabus, or for either.
  for syllabus in ["old", "new"] {
    if rng.below(6) == 0 { world.needs.retain(((unit, _)) => unit.syllabus != syllabus) }
  }

  for grade in grades { world.add_limits(grade, edit rng) }

  if rng.below(2) == 0 { world.add_waivers(grades, edit rng) }

  world
}

fn pick<T: Copy>(choices: [T], edit rng: random.Rng) -> T { choices[rng.below(choices.size)] }

// The new unit often has the old one's name or grade, and usually has its common wordings.
fn World.add_old_and_new_unit(edit self, at: Int, grades: [Int], edit rng: random.Rng) {
  name = if rng.below(3) == 0 { "unit{at}" } else { pick(common_names, edit rng) }
  from = Unit { syllabus: "old", grade: pick(grades, edit rng), name }
  to = Unit {
    syllabus: "new",
    grade: if rng.below(3) == 0 { pick(grades, edit rng) } else { from.grade },
    name: if rng.below(4) == 0 { "renamed{at}" } else { name },
  }

  wordings = common_wordings.filter(_ => rng.below(5) < 2)
  for unit in [from, to] {
    if not @units.has(unit) { @add_unit(unit, edit rng) }
    for wording in wordings {
      if rng.below(6) > 0 { @aims.push_unique(Aim { unit, wording }) }
    }

    // Without an aim of its own, a unit may be wholly covered by the other syllabus.
    if rng.below(2) == 0 or not @aims.any(aim => aim.unit == unit) {
      @aims.push(Aim { unit, wording: "{unit.syllabus}{at}" })
    }
  }
}

// Within a grade, a unit only needs those that were made before it, so there's no circle.
fn World.add_unit(edit self, unit: Unit, edit rng: random.Rng) {
  for other in @units {
    if other.syllabus != unit.syllabus or rng.below(4) > 0 { continue }
    @needs.push(if other.grade <= unit.grade { (unit, other) } else { (other, unit) })
  }

  @units.push(unit)
}

fn World.add_shared_aim(edit self, idea: Int, edit rng: random.Rng) {
  from = Aim { unit: pick(@units_of("old"), edit rng), wording: "idea{idea}" }
  to = Aim {
    unit: pick(@units_of("new"), edit rng),
    wording: if rng.below(3) == 0 { "the idea{idea}" } else { "idea{idea}" },
  }

  @aims += [from, to]
  if rng.below(5) < 2 {
    @verdicts[(from, to)] = pick(["same", "different"], edit rng)
  }
}

// Confirms any two aims, which splits or combines those that already have a match. It also judges
// two that have the same wording, whether or not they would match without that.
fn World.add_random_verdicts(edit self, edit rng: random.Rng) {
  @verdicts[(pick(@aims_of("old"), edit rng), pick(@aims_of("new"), edit rng))] = "same"

  from = pick(@aims_of("old"), edit rng)
  alike = @aims_of("new").filter(aim => aim.wording == from.wording)
  if not alike.is_empty() {
    @verdicts[(from, pick(alike, edit rng))] = pick(["same", "different"], edit rng)
  }
}

// One syllabus has an aim in two parts, each of which it may teach twice. Staff confirm only some.
fn World.add_combined_aim(edit self, wording: Str, parts: [Str], edit rng: random.Rng) {
  is_old = rng.below(2) == 0
  (own, other) = if is_old { ("old", "new") } else { ("new", "old") }
  whole = Aim { unit: pick(@units_of(own), edit rng), wording }
  @aims.push(whole)
  for side in parts {
    for _ in 0..1 + rng.below(2) {
      part = Aim { unit: pick(@units_of(other), edit rng), wording: side }
      @aims.push_unique(part)
      if rng.below(2) == 0 {
        @verdicts[if is_old { (whole, part) } else { (part, whole) }] = "same"
      }
    }
  }
}

// Most limits are tight enough to make goals wait.
fn World.add_limits(edit self, grade: Int, edit rng: random.Rng) {
  choices = [0, 0, 1, 1, 2, 3, 5, 8, 9999]
  if rng.below(5) > 0 {
    @limits.push(LimitRow { grade, year: none, limit: pick(choices, edit rng) })
  }

  for year in 2024..2034 {
    if rng.below(4) == 0 {
      @limits.push(LimitRow { grade, year, limit: pick(choices, edit rng) })
    }
  }
}

fn World.add_waivers(edit self, grades: [Int], edit rng: random.Rng) {
  for unit in @units {
    match rng.below(5) {
      0 => @waivers.put(unit, none)
      1 => @waivers.put(unit, pick(grades, edit rng))
      2 => @waivers.put(unit, pick([0, 99, unit.grade, min(unit.grade + 2, 99)], edit rng))
      else => {}
    }
  }
}

fn World.units_of(self, syllabus: Str) -> List<Unit> {
  @units.filter(unit => unit.syllabus == syllabus)
}

pub fn World.aims_of(self, syllabus: Str) -> List<Aim> {
  @aims.filter(aim => aim.unit.syllabus == syllabus)
}

// The files are as untidy as NOTES.md allows. Their rows are in any order, some are there twice,
// and names and goals vary in case, in spacing, by a final full stop and by invisible characters.
pub fn World.sources(self, seed: u64) -> Sources {
  var rng = random.new(seed)
  old_rows = @aims_of("old").map(aim => typed_cells(aim, edit rng))
  new_rows = @aims_of("new").map(aim => typed_cells(aim, edit rng))
  needs = @needs.map(((unit, need)) => {
    "{unit.syllabus},{@naming_cells(unit, edit rng)},{@naming_cells(need, edit rng)}"
  })

  reviews = @undecided_rows(edit rng) + @verdicts.map(((from, to), verdict) => {
    "{typed_cells(from, edit rng)},{typed_cells(to, edit rng)},{typed(verdict, edit rng)}"
  })

  needs_heading = "syllabus,topic,topic grade,prerequisite,prerequisite grade"
  Sources {
    old_syllabus: untidy_file("grade,topic,goal", old_rows, edit rng),
    new_syllabus: untidy_file("grade,topic,goal", new_rows, edit rng),
    prerequisites: untidy_file(needs_heading, needs, edit rng),
    switch_years: laid_out("grade,year", @switch_rows(edit rng), edit rng),
    reviews: untidy_file(reviews_heading, reviews, edit rng),
    waivers: if @waivers.is_empty() { none } else { @waivers_file(edit rng) },
  }
}

fn World.waivers_file(self, edit rng: random.Rng) -> Text {
  var rows = @waivers.map((unit, from_grade) => {
    from = if from_grade is some(grade) { "{grade}" } else { "" }
    "{typed(unit.syllabus, edit rng)},{unit.grade},{typed(unit.name, edit rng)},{from}"
  })

  rng.shuffle(edit rows)
  laid_out("syllabus,grade,topic,from grade", rows, edit rng)
}

// The same files, and limits.csv too. It may have rows for other subjects' grades.
pub fn World.sources_with_limits(self, seed: u64) -> Sources {
  var rng = random.new(seed)
  var rows = @limits.map(row => {
    "{row.grade},{if row.year is some(year) { "{year}" } else { "" }},{row.limit}"
  })

  for _ in 0..rng.below(3) { rows.push("50,{pick(other_years, edit rng)},1") }
  rng.shuffle(edit rows)
  Sources { ..@sources(seed), limits: laid_out("grade,year,limit", rows, edit rng) }
}

// Rows of reviews.csv with no verdict. Some are about goals that are gone, or aren't filled in.
fn World.undecided_rows(self, edit rng: random.Rng) -> List<Text> {
  var rows: List<Text> = ["3,time,read a clock,4,time,tell the time,", "k,,count,,,,", ",,,,,,"]
  for from in @aims_of("old") {
    for to in @aims_of("new") {
      if to.wording.contains(from.wording) and rng.below(6) == 0 {
        rows.push("{typed_cells(from, edit rng)},{typed_cells(to, edit rng)},")
      }
    }
  }

  rows
}

fn untidy_file(heading: Str, rows: [Text], edit rng: random.Rng) -> Text {
  var all_rows = rows + rows.filter(_ => rng.below(10) == 0)
  rng.shuffle(edit all_rows)
  laid_out(heading, all_rows, edit rng)
}

// The file may serve other subjects too, whose grades have any years, or none.
fn World.switch_rows(self, edit rng: random.Rng) -> List<Text> {
  var rows = @switch_years.map((grade, year) => "{grade},{year}")
  for _ in 0..rng.below(4) {
    grade = pick([0, 6, 13, 50, 99], edit rng)
    if not @switch_years.has(grade) { rows.push("{grade},{pick(other_years, edit rng)}") }
  }

  rng.shuffle(edit rows)
  rows
}

const other_years: List<Text> = ["2020", "2040", "", "undecided"]
const unused_headings: List<Text> = ["notes", "Notes", "source"]
const odd_notes: List<Text> = ["Two  spaces.", "two\nlines", "say \"same\"", "=1+2", "3-4", "'90s"]
pub const separators: List<Text> = [",", ";", "\t", "|"]

// Adds columns that the program has no use for, and puts all of the columns in any order. The file
// has any separator and some blank rows, and its notes may be full of another separator.
fn laid_out(heading: Str, rows: [Text], edit rng: random.Rng) -> Text {
  var grid = [cells_in(heading)] + rows.map(row => cells_in(row))
  mark = pick(separators, edit rng)
  odd = pick(odd_notes, edit rng)
  notes = ["", "", "7", "read{mark} checked", "read{mark} checked{mark} agreed", odd]
  for _ in 0..rng.below(4) {
    for at in 0..grid.size {
      grid[at].push(if at == 0 { pick(unused_headings, edit rng) } else { pick(notes, edit rng) })
    }
  }

  var order = List.filled_by(grid[0].size, at => at)
  rng.shuffle(edit order)
  separator = pick(separators, edit rng)
  var lines = List<Text>()
  for cells in grid {
    if rng.below(4) == 0 { lines.push(pick(["", " ", separator.repeat(2)], edit rng)) }
    lines.push(order.map(at => quoted(cells[at], separator)).join(separator))
  }

  lines.join("\n")
}

fn quoted(cell: Str, separator: Str) -> Text {
  needs_quotes = cell.contains(separator) or cell.has('\n') or cell.has('"')
  if needs_quotes { "\"{cell.replace("\"", "\"\"")}\"" } else { cell }
}

fn cells_in(row: Str) -> List<Text> { row.split(',').map(cell => "{cell}") }

fn typed_cells(aim: Aim, edit rng: random.Rng) -> Text {
  "{aim.unit.grade},{typed(aim.unit.name, edit rng)},{typed(aim.wording, edit rng)}"
}

// A unit's name and grade. The grade may be left blank if the name is enough.
fn World.naming_cells(self, unit: Unit, edit rng: random.Rng) -> Text {
  is_unique = @units_of(unit.syllabus).count(other => other.name == unit.name) == 1
  grade = if is_unique and rng.below(2) == 0 { "" } else { "{unit.grade}" }
  "{typed(unit.name, edit rng)},{grade}"
}

const invisibles: List<Text> = ["\u{200b}", "\u{ad}", "\u{200e}", "\u{feff}"]

fn typed(text: Str, edit rng: random.Rng) -> Text {
  match rng.below(8) {
    0 => text.upper_ascii()
    1 => " {text.replace(" ", "  ")} "
    2 => "{text}."
    3 => {
      at = rng.below(text.size + 1)
      "{text[..at]}{pick(invisibles, edit rng)}{text[at..]}"
    }
    else => text
  }
}

// Undoes all of that.
pub fn untyped(text: Str) -> Text {
  var shown = plain(text)
  for invisible in invisibles { shown = shown.replace(invisible, "") }
  shown.words().list().join(" ")
}

// Undoes what's left of that in the program's results, which keep the first spelling that was read.
pub fn plain(text: Str) -> Text { text.lower_ascii().replace(".", "") }
