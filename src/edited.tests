// Edits the files of random changeovers as staff might, and checks what that mustn't change. They
// reorder rows, misspell a heading, waive topics, save a review sheet and confirm a certain match.
import csv
import random
import ./changeover { Changeover, Sources }
import ./class_report
import ./compared { aims_in, listed, uncertain_in }
import ./journey { Journey }
import ./model { Model, start_years }
import ./pairs_report
import ./report_parts { Details, Report }
import ./reviews
import ./samples { reviews_heading }
import ./timetable
import ./worlds { random_world, separators, untyped, with_marks }

// What the commands print, apart from the review sheet.
fn results_of(sources: Sources) -> List<Text> {
  changeover = Changeover.read(sources)
  [pairs_report.render(changeover), class_report.render(changeover), timetable.render(changeover)]
}

// The order of rows

// The matches that are offered, and then each class's gaps.
fn offers_and_gaps(changeover: Changeover) -> List<List<Text>> {
  aims = aims_in(changeover)
  [listed(uncertain_in(changeover))]
    + start_years.map(year => listed(Journey(changeover, year).gaps().map(goal => aims[goal])))
}

test "the order of the rows changes no suggestion, and no class's gaps" (seed: u64, order: u64) {
  set_time_limit(120s)
  world = random_world(seed)
  expect offers_and_gaps(Changeover.read(world.sources(order)))
    == offers_and_gaps(Changeover.read(world.sources(seed +% 1)))
}

// Headings

// A copy of a file for each of its headings, with a slip in that one.
fn misspellings(text: Str) -> List<Text> {
  lines = text.lines()
  heading = lines.first_where(line => line.contains("grade")) else panic("it has a heading")
  separator = separators.first_where(each => heading.contains(each)) else panic("it has columns")
  names = heading.split_text(separator).map(name => "{name}")
  List.filled_by(names.size, at => {
    text.replace(heading, (names[..at] + ["{names[at]}x"] + names[at + 1..]).join(separator))
  })
}

test "a slip in any heading of any file is refused, or else changes no result" (seed: u64) {
  set_time_limit(120s)
  given = random_world(seed).sources_with_limits(seed)
  var slips = misspellings(given.old_syllabus).map(text => Sources { ..given, old_syllabus: text })
    + misspellings(given.new_syllabus).map(text => Sources { ..given, new_syllabus: text })
    + misspellings(given.prerequisites).map(text => Sources { ..given, prerequisites: text })
    + misspellings(given.switch_years).map(text => Sources { ..given, switch_years: text })
  if given.reviews is some(file) {
    slips += misspellings(file).map(text => Sources { ..given, reviews: text })
  }

  if given.limits is some(file) {
    slips += misspellings(file).map(text => Sources { ..given, limits: text })
  }

  if given.waivers is some(file) {
    slips += misspellings(file).map(text => Sources { ..given, waivers: text })
  }

  expected = results_of(given)
  for slip in slips {
    results = results_of(slip) catch _ { continue }
    expect results == expected
  }
}

// Waivers

// All that the report says of each class, apart from its lessons.
fn findings_of(sources: Sources) -> List<Details> {
  Report(class_report.render(Changeover.read(sources))).classes
    .map(details => Details { ..details, lessons: "" })
}

test "waiving every topic hides no finding, and marks every gap" (seed: u64) {
  set_time_limit(120s)
  world = random_world(seed)
  without = Sources { ..world.sources(seed), waivers: none }
  rows = world.units.map(unit => "{unit.syllabus},{unit.grade},{unit.name}\n")
  waived = Sources { ..without, waivers: "syllabus,grade,topic\n{rows.join("")}" }

  var expected = findings_of(without)
  for edit details in expected {
    details.gaps = details.gaps.lines()
      .map(line => if line.starts_with("    - ") { "{line} [waived]" } else { "{line}" })
      .join("\n")
  }

  expect findings_of(waived) == expected
}

// The review sheet

// A row of a review sheet: its goals and verdict in plain spelling, and its other cells exactly.
data SheetRow { goals: Text, verdict: Text, notes: List<Text> }

// The heading and the rows of a sheet, whatever its layout.
fn sheet_rows(text: Str) -> List<SheetRow> {
  heading =
    text.lines().first_where(line => line.contains("verdict")) else panic("it has a heading")
  separator = separators.first_where(each => heading.contains(each)) else panic("it has columns")
  grid = csv.rows(text, csv.Separator(separator[0])).filter(cells => cells.size >= 7)
  columns =
    reviews_heading.split(',').map(name => grid[0].find("{name}") else panic("it has {name}"))
  others = List.filled_by(grid[0].size, at => at).filter(at => not columns.has(at))
  grid.map(cells => SheetRow {
    goals: columns[..6].map(at => untyped(cells[at])).join(","),
    verdict: untyped(cells[columns[6]]),
    notes: others.map(at => cells[at]),
  })
}

// The row as a new sheet writes it. A note that starts with = could run as a formula too.
fn SheetRow.marked(self) -> SheetRow {
  SheetRow {
    goals: with_marks(@goals),
    verdict: @verdict,
    notes: @notes.map(note => if note.starts_with("=") { "'{note}" } else { note }),
  }
}

fn next_sheet(changeover: Changeover) -> Text {
  reviews.write(changeover.curriculum, changeover.reviews, changeover.pairing.matches)
}

test "the review sheet keeps every verdict and note, and saving it changes nothing" (seed: u64) {
  set_time_limit(120s)
  var sources = random_world(seed).sources(seed)
  before = Changeover.read(sources)
  given = sheet_rows(sources.reviews else panic("a world has reviews"))
  kept = given.filter(row => row.verdict != "" or row.notes.any(note => note != ""))
  open = uncertain_in(before)
    .map(((from, to)) => SheetRow {
      goals: "{from.cells()},{to.cells()}",
      verdict: "",
      notes: given[0].notes.map(_ => ""),
    })
    .filter(row => kept.all(other => other.goals != row.goals))

  sheet = next_sheet(before)
  expect csv.rows(sheet, ',')[0][..7].join(",") == reviews_heading
  expect sheet_rows(sheet) == (kept + open).map(row => row.marked())

  sources.reviews = sheet
  after = Changeover.read(sources)
  expect class_report.render(after) == class_report.render(before)
  expect timetable.render(after) == timetable.render(before)
  expect pairs_report.render(after) == pairs_report.render(before)
  expect next_sheet(after) == sheet
}

test "confirming matches that are already certain changes no result" (seed: u64) {
  set_time_limit(120s)
  world = random_world(seed)
  var rows = world.verdicts.map(((from, to), verdict) => "{from.cells()},{to.cells()},{verdict}")
  before = Sources {
    ..world.sources_with_limits(seed),
    reviews: "{reviews_heading}\n{rows.join("\n")}",
  }

  var rng = random.new(seed)
  for (from, to) in Model(world).same {
    if world.verdicts.has((from, to)) or rng.below(3) == 0 { continue }
    rows.insert(rng.below(rows.size + 1), "{from.cells()},{to.cells()},same")
  }

  after = Sources { ..before, reviews: "{reviews_heading}\n{rows.join("\n")}" }
  expect results_of(after) == results_of(before)

  [old_sheet, new_sheet] = [before, after].map(
    each => sheet_rows(next_sheet(Changeover.read(each)))
  ) else panic("there are two")
  expect new_sheet[1..=rows.size].map(row => "{row.goals},{row.verdict}")
    == rows.map(row => with_marks(row))
  expect new_sheet[1 + rows.size..] == old_sheet[1 + world.verdicts.size..]
}
