// Reads back the report, the timetable and the table of pairs that are printed for random
// changeovers, and checks every line against the model.
import csv
import ./changeover { Changeover }
import ./class_report
import ./compared { check_lessons, listed, model_and_changeover }
import ./model { Model, Slot, of_unmet_wordings, start_years }
import ./pairs_report
import ./report_parts { Details, Item, Report, items_in, rows_in }
import ./timetable
import ./worlds { Aim, Unit, plain, random_world, with_marks }

fn label(unit: Unit) -> Text { "{unit.name} ({unit.syllabus} grade {unit.grade})" }

fn labels(aims: [Aim]) -> Text {
  Set.of(aims.map(aim => label(aim.unit))).keys().sorted().join(", ")
}

// The report

fn gap_item(model: Model, start_year: Int, gap: Aim) -> Item {
  taught = model.taught(start_year)
  certain = model.counterparts(gap)
  missed = of_unmet_wordings(taught, certain)
  alike = model.lookalikes(gap).filter(other => taught.has(other))
  reason = if not missed.is_empty() {
    "also misses {labels(missed)}"
  } else if not certain.is_empty() {
    "may also need {labels(of_unmet_wordings(taught, model.possible_parts(gap)))}, not yet reviewed"
  } else if not alike.is_empty() {
    "uncertain match with {labels(alike)}, not counted"
  } else {
    "no certain match in the other syllabus"
  }

  mark = if model.is_waived(start_year, gap) { " [waived]" } else { "" }
  Item { heading: label(gap.unit), line: "{gap.wording} [{reason}]{mark}" }
}

fn repeat_item(model: Model, pair: (Aim, Aim)) -> Item {
  (first, again) = if pair.0.unit.grade < pair.1.unit.grade { pair } else { (pair.1, pair.0) }
  part = if model.covers([first], again) { "" } else { " [in part: {first.wording}]" }
  Item {
    heading: "{label(again.unit)}, already taught in {label(first.unit)}",
    line: again.wording + part,
  }
}

fn missing_item(model: Model, start_year: Int, need: Aim, grade: Int) -> Item {
  taught = model.taught_in(start_year, grade)
  dependents =
    (taught + model.needed_for(taught)).filter(aim => model.world.needs.has((aim.unit, need.unit)))
  Item {
    heading: "{label(need.unit)}, needed by grade {grade} for {labels(dependents)}",
    line: need.wording,
  }
}

// Finds the aim and the grade that each item stands for, and checks its number and its year.
fn lessons_in(model: Model, start_year: Int, items: [Item]) -> List<(Aim, Int)> {
  var lessons = List<(Aim, Int)>()
  for at, together in items.chunks_by(item => item.heading) {
    for item in together {
      for years_on, grade in model.grades {
        start = "{at + 1} at the start of grade {grade}, in {start_year + years_on}: "
        topic = item.heading.strip_prefix(start) else continue
        for aim in model.world.aims {
          if aim.wording == item.line and label(aim.unit) == topic { lessons.push((aim, grade)) }
        }
      }
    }
  }

  expect lessons.size == items.size
  lessons
}

fn check_class(model: Model, start_year: Int, details: Details) {
  expect details.name == "starts grade {model.grades[0]} in {start_year} =="
  expect rows_in(details.path) == [
    "grade {model.grades.map(grade => "{grade}").join(" ")}",
    "year {model.grades.map(grade => "{start_year + grade - model.grades[0]}").join(" ")}",
    "syllabus {model.grades.map(grade => model.syllabus_for(start_year, grade)).join(" ")}",
  ]

  expect listed(items_in(details.gaps, "gaps"))
    == listed(model.gaps(start_year).map(gap => gap_item(model, start_year, gap)))
  expect listed(items_in(details.repeats, "repeats"))
    == listed(model.repeats(start_year).map(pair => repeat_item(model, pair)))
  expect listed(items_in(details.missing, "missing prerequisites")) == listed(
    model.missing(start_year).map(((need, grade)) => missing_item(model, start_year, need, grade))
  )

  // The lessons have to keep the rules in the order in which they're printed.
  check_lessons(
    model,
    start_year,
    lessons_in(model, start_year, items_in(details.lessons, "bridging lessons")),
  )
}

fn summary_row(model: Model, start_year: Int) -> Text {
  "starts grade {model.grades[0]} in {start_year} {model.gaps(start_year).size} "
    + "{model.repeats(start_year).size} {model.missing(start_year).size} "
    + "{model.lessons(start_year).size}"
}

// The paragraphs between the summary and the first class.
fn remarks_for(model: Model) -> List<Text> {
  uncertain_count = model.uncertain.size
  var lines = List<Text>()
  if uncertain_count > 0 {
    noun = if uncertain_count == 1 { "match" } else { "matches" }
    lines.push(
      "not counted as coverage: {uncertain_count} uncertain {noun} (see changeover review)"
    )
  }

  needs = model.world.needs
  if not needs.is_empty() and needs.all(((unit, _)) => unit.syllabus == "old") {
    lines.push(
      "no prerequisites were given for the new syllabus, so its lessons may be out of order"
    )
  }

  lines
}

test "the printed report says just what the model does" (seed: u64) {
  set_time_limit(120s)
  (model, changeover) = model_and_changeover(seed)
  report = plain(class_report.render(changeover))
  caught = start_years.filter(year => model.is_caught(year))
  if caught.is_empty() {
    expect report == "no class meets both syllabuses, so none needs bridging\n"
    return
  }

  Report { summary, remarks, classes } = Report(report)
  expect summary[1..] == caught.map(year => summary_row(model, year))
  expect remarks == remarks_for(model)
  expect classes.size == caught.size
  for at, start_year in caught { check_class(model, start_year, classes[at]) }
}

// Limits and the timetable

// Each caught class's lessons, in the order in which a report without limits lists them.
fn lessons_by_class(model: Model, report: Str) -> List<(Int, List<(Aim, Int)>)> {
  classes = Report(report).classes
  caught = start_years.filter(year => model.is_caught(year))
  List.filled_by(caught.size, at => {
    items = items_in(classes[at].lessons, "bridging lessons")
    (caught[at], lessons_in(model, caught[at], items))
  })
}

// A lesson's number goes up whenever the grade or the unit changes.
fn numbered(slots: [Slot]) -> List<(Int, Slot)> {
  var listing = List<(Int, Slot)>(), number = 0
  for at, slot in slots {
    if at == 0 or slots[at - 1].grade != slot.grade or slots[at - 1].aim.unit != slot.aim.unit {
      number += 1
    }

    listing.push((number, slot))
  }

  listing
}

fn year_of(model: Model, start_year: Int, grade: Int) -> Int {
  start_year + grade - model.grades[0]
}

// Compares a class's details with those that it has without limits.
fn check_limited_class(
  model: Model,
  start_year: Int,
  slots: [Slot],
  now: Details,
  before: Details,
) {
  expect now.name == before.name and now.findings() == before.findings()

  limits = model.grades.map(grade => {
    if model.limit_for(start_year, grade) is some(limit) { "{limit}" } else { "-" }
  })

  counts = model.grades.map(grade => "{slots.count(slot => slot.grade == grade)}")
  expect rows_in(now.path)
    == rows_in(before.path) + ["limit {limits.join(" ")}", "bridged {counts.join(" ")}"]

  expect items_in(now.lessons, "bridging lessons") == numbered(slots).map(((number, slot)) => Item {
    heading: "{number} at the start of grade {slot.grade}, "
      + "in {year_of(model, start_year, slot.grade)}: {label(slot.aim.unit)}",
    line: if slot.is_over { "{slot.aim.wording} [over the limit]" } else { slot.aim.wording },
  })
}

test "limits change the report's lessons as the model says, and none of its findings" (seed: u64) {
  set_time_limit(120s)
  (model, changeover) = model_and_changeover(seed)
  without = plain(class_report.render(changeover))
  report = plain(class_report.render(Changeover.read(model.world.sources_with_limits(seed))))
  classes = lessons_by_class(model, without)
  if classes.is_empty() {
    expect report == without
    return
  }

  (now, before) = (Report(report), Report(without))
  expect now.classes.size == before.classes.size
  expect now.remarks == remarks_for(model)

  var summary: List<Text> = ["class gaps repeats missing prerequisites to bridge over limit"]
  for at, (start_year, lessons) in classes {
    slots = model.slots(start_year, lessons)
    summary.push("{summary_row(model, start_year)} {slots.count(slot => slot.is_over)}")
    check_limited_class(model, start_year, slots, now.classes[at], before.classes[at])
  }

  expect now.summary == summary
}

fn timetable_row(model: Model, start_year: Int, number: Int, slot: Slot) -> Text {
  "{year_of(model, start_year, slot.grade)},{slot.grade},{number},{slot.aim.unit.syllabus},"
    + "{with_marks(slot.aim.cells())},{year_of(model, start_year, slot.latest)},"
    + (if slot.is_over { "yes" } else { "" })
}

test "the timetable has just the report's lessons, with or without limits" (seed: u64) {
  set_time_limit(120s)
  (model, unlimited) = model_and_changeover(seed)
  limited = Changeover.read(model.world.sources_with_limits(seed))
  classes = lessons_by_class(model, plain(class_report.render(unlimited)))
  for has_limits in [false, true] {
    var expected = List<(Int, Int, Text)>()
    for (start_year, lessons) in classes {
      slots = if has_limits {
        model.slots(start_year, lessons)
      } else {
        model.unlimited_slots(start_year, lessons)
      }

      for (number, slot) in numbered(slots) {
        year = year_of(model, start_year, slot.grade)
        expected.push((year, slot.grade, timetable_row(model, start_year, number, slot)))
      }
    }

    printed = csv.rows(timetable.render(if has_limits { limited } else { unlimited }), ',')
    expect printed[1..].map(cells => plain(cells.join(",")))
      == expected.sorted_by(row => (row.0, row.1)).map(row => row.2)
  }
}

// The table of pairs

fn partners(model: Model, unit: Unit) -> List<Unit> {
  model.world.units.filter(other => shared_aims(model, unit, other) > 0)
}

fn shared_aims(model: Model, unit: Unit, other: Unit) -> Int {
  model.world.aims.count(
    aim => aim.unit == unit and model.counterparts(aim).any(same => same.unit == other)
  )
}

fn share(model: Model, unit: Unit, count: Int) -> Text {
  "{unit.grade} {unit.name} {count} of {model.world.aims.count(aim => aim.unit == unit)}"
}

fn pair_row(model: Model, from: Unit, to: Unit) -> Text {
  change = match (partners(model, from).size > 1, partners(model, to).size > 1) {
    (true, true) => "split and combined"
    (true, false) => "split"
    (false, true) => "combined"
    (false, false) => if from.grade == to.grade { "same grade" } else { "moved" }
  }

  "{change} {share(model, from, shared_aims(model, from, to))} "
    + share(model, to, shared_aims(model, to, from))
}

test "the printed pairs are the topics that certainly share goals" (seed: u64) {
  set_time_limit(120s)
  model = Model(random_world(seed))
  var expected = List<Text>()
  for unit in model.world.units {
    others = partners(model, unit)
    if others.is_empty() {
      expected.push("{unit.syllabus} only {share(model, unit, 0)}")
    }

    if unit.syllabus == "old" {
      expected += others.map(other => pair_row(model, unit, other))
    }
  }

  printed = plain(pairs_report.render(Changeover.read(model.world.sources(seed))))
  expect rows_in(printed.cut_text("\n\n").0)[1..].sorted() == expected.sorted()
}
