// The text that `changeover report` prints.
import unicode
import ./booked_class { BookedClass }
import ./booking
import ./changeover { Changeover }
import ./curriculum { Curriculum }
import ./journey { Journey, MissingPrerequisite }
import ./pairing { Match }
import ./schedule { Cohort }
import ./waiting { Booking }
import ./waived_gaps

data Findings { gaps: List<Size>, repeats: List<Match>, missing: List<MissingPrerequisite> }

// The columns of the summary, after the class's name.
table Count  | heading: Str {
  gaps       | "Gaps"
  repeats    | "Repeats"
  missing    | "Missing prerequisites"
  to_bridge  | "To bridge"
  over_limit | "Over limit"
}

// The rows of the table of a class's path through school, which has a column for each grade.
table PathRow | heading: Str {
  grade       | "Grade"
  year        | "Year"
  syllabus    | "Syllabus"
  limit       | "Limit"
  bridged     | "Bridged"
}

data Layout { counts: List<Count>, path_rows: List<PathRow> }

const with_limits = Layout { counts: Count.all, path_rows: PathRow.all }

const without_limits = Layout {
  counts: [:gaps, :repeats, :missing, :to_bridge],
  path_rows: [:grade, :year, :syllabus],
}

// A summary of the classes that meet both syllabuses, and then the details of each.
pub fn render(changeover: Changeover) -> Text {
  start_years = changeover.schedule.caught_start_years()
  if start_years.is_empty() {
    return "No class meets both syllabuses, so none needs bridging.\n"
  }

  layout = if changeover.has_limits_file { with_limits } else { without_limits }
  var summary: List<List<Text>> = [["Class"] + layout.counts.map(count => "{count.heading}")]
  var details = ""
  for start_year in start_years {
    booked = BookedClass(changeover, start_year)
    class = booked.class
    found = Findings {
      gaps: class.gaps(),
      repeats: class.repeats(),
      missing: class.missing_prerequisites(),
    }

    counts = layout.counts.map(count => "{count.of_class(found, booked.bookings)}")
    summary.push([class_name(class.cohort)] + counts)
    details += class_details(booked, found, layout)
  }

  "These classes meet both syllabuses. The numbers count learning goals.\n\n"
    + unicode.format_table(summary, [:left, :right, :right, :right, :right, :right])
    + review_reminder(changeover)
    + prerequisites_warning(changeover.curriculum)
    + details
}

fn Count.of_class(self, found: Findings, bookings: [Booking]) -> Int {
  match self {
    :gaps => found.gaps.size
    :repeats => found.repeats.size
    :missing => found.missing.size
    :to_bridge => bookings.size
    :over_limit => bookings.count(each => each.is_over_limit)
  }
}

fn review_reminder(changeover: Changeover) -> Text {
  count = changeover.pairing.matches.count(pair => not pair.is_certain())
  if count == 0 { return "" }
  "\nNot counted as coverage: {count.with_noun("uncertain match", "uncertain matches")} (see changeover review).\n"
}

// The new syllabus doesn't borrow the old one's prerequisites, so its lessons weren't checked.
fn prerequisites_warning(curriculum: Curriculum) -> Text {
  if not curriculum.has_prerequisites(:outgoing) or curriculum.has_prerequisites(:incoming) {
    return ""
  }

  "\nNo prerequisites were given for the new syllabus, so its lessons may be out of order.\n"
}

fn class_name(cohort: Cohort) -> Text {
  "Starts grade {cohort.schedule.first_grade} in {cohort.start_year}"
}

fn class_details(booked: BookedClass, found: Findings, layout: Layout) -> Text {
  class = booked.class
  "\n== {class_name(class.cohort)} ==\n\n"
    + path_table(booked, layout.path_rows)
    + section("Gaps", gap_entries(class, found.gaps))
    + section("Repeats", repeat_entries(class, found.repeats))
    + section("Missing prerequisites", missing_entries(class, found.missing))
    + section("Bridging lessons", lesson_entries(class, booked.bookings))
}

fn path_table(booked: BookedClass, rows: [PathRow]) -> Text {
  schedule = booked.class.cohort.schedule
  cells = rows.map(row => {
    var line: List<Text> = [row.heading]
    for grade in schedule.first_grade..=schedule.last_grade { line.push(row.cell(booked, grade)) }
    line
  })

  unicode.format_table(cells, [])
}

fn PathRow.cell(self, booked: BookedClass, grade: Int) -> Text {
  match self {
    :grade => "{grade}"
    :year => "{booked.class.cohort.year_in(grade)}"
    :syllabus => booked.class.cohort.edition_in(grade).word
    :limit => if booked.limits.get(grade) is some(limit) { "{limit}" } else { "-" }
    :bridged => "{booked.bookings.count(each => each.grade == grade)}"
  }
}

// A line about one goal, and the heading that it's listed under.
data Entry { heading: Text, line: Text }

fn section(title: Str, entries: [Entry]) -> Text {
  if entries.is_empty() { return "\n{title}: none\n" }

  var text = "\n{title}\n"
  for heading, under in entries.group_by(entry => entry.heading) {
    text += "  {heading}\n"
    for entry in under { text += "    - {entry.line}\n" }
  }

  text
}

// Names a goal's topic, as in "Fractions (old grade 7)".
fn place(curriculum: Curriculum, goal: Size) -> Text { curriculum.topic_of(goal).label() }

fn gap_entries(class: Journey, gaps: [Size]) -> List<Entry> {
  gaps.map(goal => {
    mark = if waived_gaps.is_waived(class, goal) { " [waived]" } else { "" }
    Entry {
      heading: place(class.curriculum, goal),
      line: "{class.curriculum.goals[goal].wording} [{why_missed(class, goal)}]{mark}",
    }
  })
}

fn why_missed(class: Journey, goal: Size) -> Text {
  missed = class.pairing.missed_parts(goal, other => class.is_taught(other))
  lookalikes = class.pairing.lookalikes[goal].filter(other => class.is_taught(other))
  if not missed.is_empty() {
    "also misses {places(class.curriculum, missed)}"
  } else if not class.pairing.counterparts[goal].is_empty() {
    unreviewed = class.pairing.missed_possible_parts(goal, other => class.is_taught(other))
    "may also need {places(class.curriculum, unreviewed)}, not yet reviewed"
  } else if not lookalikes.is_empty() {
    "uncertain match with {places(class.curriculum, lookalikes)}, not counted"
  } else {
    "no certain match in the other syllabus"
  }
}

fn places(curriculum: Curriculum, goals: [Size]) -> Text {
  Set.of(goals.map(goal => place(curriculum, goal))).keys().join(", ")
}

fn repeat_entries(class: Journey, repeats: [Match]) -> List<Entry> {
  curriculum = class.curriculum
  in_order = repeats
    .map(pair => {
      is_old_first =
        curriculum.topic_of(pair.old_goal).grade < curriculum.topic_of(pair.new_goal).grade
      if is_old_first { (pair.old_goal, pair.new_goal) } else { (pair.new_goal, pair.old_goal) }
    })
    .sorted_by(((_, again)) => again)

  in_order.map(((first, again)) => Entry {
    heading: "{place(curriculum, again)}, already taught in {place(curriculum, first)}",
    line: repeat_line(class, first, again),
  })
}

// Staff who saw a goal called taught, when just one part of it was, could skip it and so leave a
// gap.
fn repeat_line(class: Journey, first: Size, again: Size) -> Text {
  goals = class.curriculum.goals
  if class.pairing.is_covered(again, other => other == first) { return goals[again].wording }
  "{goals[again].wording} [in part: {goals[first].wording}]"
}

fn missing_entries(class: Journey, missing: [MissingPrerequisite]) -> List<Entry> {
  var entries = List<Entry>()
  for grade, due in missing.group_by(each => each.needed_in) {
    dependents = class.dependents_in(grade)
    for topic, goals in due
        .map(each => class.curriculum.goals[each.goal])
        .group_by(goal => goal.topic) {
      needed_for = dependents[topic].map(at => class.curriculum.topics[at].label()).join(", ")
      heading = "{class.curriculum.topics[topic].label()}, needed by grade {grade} for {needed_for}"
      for goal in goals { entries.push(Entry { heading, line: goal.wording }) }
    }
  }

  entries
}

fn lesson_entries(class: Journey, bookings: [Booking]) -> List<Entry> {
  var entries = List<Entry>()
  for session in booking.sessions(class, bookings) {
    first = session.bookings[0]
    start = "At the start of grade {first.grade}, in {class.cohort.year_in(first.grade)}"
    heading = "{session.number}. {start}: {place(class.curriculum, first.request.goal)}"
    for each in session.bookings {
      mark = if each.is_over_limit { " [over the limit]" } else { "" }
      entries.push(Entry {
        heading,
        line: class.curriculum.goals[each.request.goal].wording + mark,
      })
    }
  }

  entries
}
