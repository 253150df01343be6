// Reads the two syllabuses and their prerequisites.
import ./curriculum { Circle, Curriculum, Outline, Topic, can_need }
import ./schedule { Edition }
import ./sheet { Columns, Problem, Row }
import ./wording

pub const prerequisites_file = "prerequisites.csv"

pub table syllabus_file(edition: Edition) -> Str {
  :outgoing => "old.csv"
  :incoming => "new.csv"
}

const syllabus_columns = Columns { required: ["grade", "topic", "goal"] }

const prerequisites_columns = Columns {
  required: ["syllabus", "topic", "prerequisite"],
  optional: ["topic grade", "prerequisite grade"],
}

// The topics that have been read so far. Several grades may each have a topic of the same name.
type Draft { outlines: List<Outline> = [], by_name: Map<(Edition, Text), List<Size>> = Map() }

pub fn read_curriculum(old_text: Str, new_text: Str, prerequisites_text: Str) -> Curriculum {
  var draft = Draft {}
  draft.add_syllabus(:outgoing, old_text)
  draft.add_syllabus(:incoming, new_text)
  rows = sheet.read(prerequisites_file, prerequisites_text, prerequisites_columns).rows
  for row in rows { draft.add_prerequisite(row) }

  Curriculum.of(draft.outlines) catch circle { fail circle_problem(circle) }
}

fn Draft.add_syllabus(edit self, edition: Edition, text: Str) {
  file = syllabus_file(edition)
  rows = sheet.read(file, text, syllabus_columns).rows
  if rows.is_empty() { fail Problem { file, message: "it has no goals" } }

  var seen = Set<(Size, Text)>()
  for row in rows {
    at = @find_or_add(Topic { edition, grade: row.grade("grade"), name: row.text("topic") })
    goal = row.text("goal")
    if seen.add((at, wording.key(goal))) { @outlines[at].goals.push(goal) }
  }
}

fn Draft.find_or_add(edit self, topic: Topic) -> Size {
  edit namesakes = @by_name.get_or_insert((topic.edition, wording.key(topic.name)), [])
  for at in namesakes {
    if @outlines[at].topic.grade == topic.grade { return at }
  }

  at = @outlines.size
  namesakes.push(at)
  @outlines.push(Outline { topic, goals: [] })
  at
}

fn Draft.add_prerequisite(edit self, row: Row) {
  edition = row.edition("syllabus")
  dependent = @find(row, edition, "topic")
  need = @find(row, edition, "prerequisite")

  topic = @outlines[dependent].topic
  prerequisite = @outlines[need].topic
  if not can_need(topic, prerequisite) {
    fail row.problem(
      "\"{topic.name}\" is in grade {topic.grade}, so it can't need "
        + "\"{prerequisite.name}\", which isn't until grade {prerequisite.grade}"
    )
  }

  @outlines[dependent].topic.needs.push_unique(need)
}

// Finds the topic that a column names. Its grade is only needed to tell it from a namesake.
fn Draft.find(self, row: Row, edition: Edition, column: Str) -> Size {
  name = row.text(column)
  file = syllabus_file(edition)
  namesakes = @by_name.get((edition, wording.key(name)))
    else fail row.problem("{file} has no topic \"{name}\"")

  grade_column = "{column} grade"
  if row.optional_text(grade_column) is none {
    [only] = namesakes else fail row.problem(
      "{file} has \"{name}\" in several grades, so say which in a column \"{grade_column}\""
    )

    return only
  }

  grade = row.grade(grade_column)
  namesakes.first_where(at => @outlines[at].topic.grade == grade)
    else fail row.problem("{file} has no topic \"{name}\" in grade {grade}")
}

fn circle_problem(circle: Circle) -> Problem {
  first = circle.topics[0]
  chain = (circle.topics + [first]).map(topic => "\"{topic.name}\"").join(" needs ")
  Problem {
    file: prerequisites_file,
    message: "the {first.edition.word} syllabus goes in a circle in grade {first.grade}: {chain}",
  }
}
