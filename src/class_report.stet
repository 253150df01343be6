// The text that `changeover report` prints.
import unicode
import ./booking
import ./changeover { Changeover }
import ./curriculum { Curriculum }
import ./journey { Journey, MissingPrerequisite }
import ./limits { ClassLimits }
import ./pairing { Match }
import ./schedule { Cohort }
import ./waiting { Booking }
import ./waived_gaps

data Findings {
  gaps: List<Size>,
  repeats: List<Match>,
  missing: List<MissingPrerequisite>,
  limits: ClassLimits?,  // This is none if staff gave no file of limits.
  bookings: List<Booking>,
}

// A summary of the classes that meet both syllabuses, and then the details of each.
pub fn render(changeover: Changeover) -> Text {
  start_years = changeover.schedule.caught_start_years()
  if start_years.is_empty() {
    return "No class meets both syllabuses, so none needs bridging.\n"
  }

  var summary: List<List<Text>> = [
    ["Class", "Gaps", "Repeats", "Missing prerequisites", "To bridge"],
  ]
  if changeover.limits is not none { summary[0].push("Over limit") }

  var details = ""
  for start_year in start_years {
    class = Journey(changeover, start_year)
    limits = changeover.limits.map(given => given.for_class(class.cohort))
    found = Findings {
      gaps: class.gaps(),
      repeats: class.repeats(),
      missing: class.missing_prerequisites(),
      limits,
      bookings: booking.book(class, limits else Map()),
    }

    var counts: List<Int> = [
      found.gaps.size,
      found.repeats.size,
      found.missing.size,
      found.bookings.size,
    ]
    if limits is not none {
      counts.push(found.bookings.count(each => each.is_over_limit))
    }

    summary.push([class_name(class.cohort)] + counts.map(count => "{count}"))
    details += class_details(class, found)
  }

  "These classes meet both syllabuses. The numbers count learning goals.\n\n"
    + unicode.format_table(summary, [:left, :right, :right, :right, :right, :right])
    + review_reminder(changeover)
    + prerequisites_warning(changeover.curriculum)
    + details
}

fn review_reminder(changeover: Changeover) -> Text {
  count = changeover.pairing.matches.count(pair => not pair.is_certain())
  if count == 0 { return "" }
  "\nNot counted as coverage: {count.with_noun("uncertain match", "uncertain matches")} (see changeover review).\n"
}

// The new syllabus doesn't borrow the old one's prerequisites, so its lessons weren't checked.
fn prerequisites_warning(curriculum: Curriculum) -> Text {
  if not curriculum.has_prerequisites(:outgoing) or curriculum.has_prerequisites(:incoming) {
    return ""
  }

  "\nNo prerequisites were given for the new syllabus, so its lessons may be out of order.\n"
}

fn class_name(cohort: Cohort) -> Text {
  "Starts grade {cohort.schedule.first_grade} in {cohort.start_year}"
}

fn class_details(class: Journey, found: Findings) -> Text {
  "\n== {class_name(class.cohort)} ==\n\n"
    + path_table(class.cohort, found)
    + section("Gaps", gap_entries(class, found.gaps))
    + section("Repeats", repeat_entries(class, found.repeats))
    + section("Missing prerequisites", missing_entries(class, found.missing))
    + section("Bridging lessons", lesson_entries(class, found.bookings))
}

fn path_table(cohort: Cohort, found: Findings) -> Text {
  var rows: List<List<Text>> = [["Grade"], ["Year"], ["Syllabus"]]
  if found.limits is not none { rows += [["Limit"], ["Bridged"]] }

  for grade in cohort.schedule.first_grade..=cohort.schedule.last_grade {
    rows[0].push("{grade}")
    rows[1].push("{cohort.year_in(grade)}")
    rows[2].push(cohort.edition_in(grade).word)
    limits = found.limits else continue
    rows[3].push(if limits.get(grade) is some(limit) { "{limit}" } else { "-" })
    rows[4].push("{found.bookings.count(each => each.grade == grade)}")
  }

  unicode.format_table(rows, [])
}

// A line about one goal, and the heading that it's listed under.
data Entry { heading: Text, line: Text }

fn section(title: Str, entries: [Entry]) -> Text {
  if entries.is_empty() { return "\n{title}: none\n" }

  var text = "\n{title}\n"
  for heading, under in entries.group_by(entry => entry.heading) {
    text += "  {heading}\n"
    for entry in under { text += "    - {entry.line}\n" }
  }

  text
}

// Names a goal's topic, as in "Fractions (old grade 7)".
fn place(curriculum: Curriculum, goal: Size) -> Text { curriculum.topic_of(goal).label() }

fn gap_entries(class: Journey, gaps: [Size]) -> List<Entry> {
  gaps.map(goal => {
    mark = if waived_gaps.is_waived(class, goal) { " [waived]" } else { "" }
    Entry {
      heading: place(class.curriculum, goal),
      line: "{class.curriculum.goals[goal].wording} [{why_missed(class, goal)}]{mark}",
    }
  })
}

fn why_missed(class: Journey, goal: Size) -> Text {
  missed = class.pairing.missed_parts(goal, other => class.is_taught(other))
  lookalikes = class.pairing.lookalikes[goal].filter(other => class.is_taught(other))
  if not missed.is_empty() {
    "also misses {places(class.curriculum, missed)}"
  } else if not class.pairing.counterparts[goal].is_empty() {
    unreviewed = class.pairing.missed_possible_parts(goal, other => class.is_taught(other))
    "may also need {places(class.curriculum, unreviewed)}, not yet reviewed"
  } else if not lookalikes.is_empty() {
    "uncertain match with {places(class.curriculum, lookalikes)}, not counted"
  } else {
    "no certain match in the other syllabus"
  }
}

fn places(curriculum: Curriculum, goals: [Size]) -> Text {
  Set.of(goals.map(goal => place(curriculum, goal))).keys().join(", ")
}

fn repeat_entries(class: Journey, repeats: [Match]) -> List<Entry> {
  curriculum = class.curriculum
  in_order = repeats
    .map(pair => {
      is_old_first =
        curriculum.topic_of(pair.old_goal).grade < curriculum.topic_of(pair.new_goal).grade
      if is_old_first { (pair.old_goal, pair.new_goal) } else { (pair.new_goal, pair.old_goal) }
    })
    .sorted_by(((_, again)) => again)

  in_order.map(((first, again)) => Entry {
    heading: "{place(curriculum, again)}, already taught in {place(curriculum, first)}",
    line: repeat_line(class, first, again),
  })
}

// Staff who saw a goal called taught, when just one part of it was, could skip it and so leave a
// gap.
fn repeat_line(class: Journey, first: Size, again: Size) -> Text {
  goals = class.curriculum.goals
  if class.pairing.is_covered(again, other => other == first) { return goals[again].wording }
  "{goals[again].wording} [in part: {goals[first].wording}]"
}

fn missing_entries(class: Journey, missing: [MissingPrerequisite]) -> List<Entry> {
  var entries = List<Entry>()
  for grade, due in missing.group_by(each => each.needed_in) {
    dependents = class.dependents_in(grade)
    for topic, goals in due
        .map(each => class.curriculum.goals[each.goal])
        .group_by(goal => goal.topic) {
      needed_for = dependents[topic].map(at => class.curriculum.topics[at].label()).join(", ")
      heading = "{class.curriculum.topics[topic].label()}, needed by grade {grade} for {needed_for}"
      for goal in goals { entries.push(Entry { heading, line: goal.wording }) }
    }
  }

  entries
}

fn lesson_entries(class: Journey, bookings: [Booking]) -> List<Entry> {
  var entries = List<Entry>()
  for session in booking.sessions(class, bookings) {
    first = session.bookings[0]
    start = "At the start of grade {first.grade}, in {class.cohort.year_in(first.grade)}"
    heading = "{session.number}. {start}: {place(class.curriculum, first.request.goal)}"
    for each in session.bookings {
      mark = if each.is_over_limit { " [over the limit]" } else { "" }
      entries.push(Entry {
        heading,
        line: class.curriculum.goals[each.request.goal].wording + mark,
      })
    }
  }

  entries
}
