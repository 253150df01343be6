// The sheet on which staff say whether two goals are the same.
import csv
import ./curriculum { Curriculum }
import ./pairing { Match }
import ./schedule { Edition }
import ./sheet { Cell, Columns, Row }
import ./wording

pub const reviews_file = "reviews.csv"

const columns: List<Str> = [
  "old grade", "old topic", "old goal", "new grade", "new topic", "new goal", "verdict",
]

pub type Verdict = same | different

// The verdict on each old goal and new goal that have one.
pub type Verdicts = Map<(Size, Size), Verdict>

// A goal's syllabus, its grade, and the keys of its topic's name and its own wording.
data Address { edition: Edition, grade: Int, topic: Text, goal: Text }

// What staff have decided, and all that the next sheet has to keep.
pub data Reviews {
  verdicts: Verdicts = Map(),
  note_headings: List<Text> = [],
  kept: List<KeptRow> = [],
}

// A row that has a verdict or a note. `pair` is its two goals, if the syllabuses have them.
pub data KeptRow { pair: (Size, Size)?, cells: List<Cell> }

// A row with a blank verdict hasn't been reviewed yet. It decides nothing, and is never refused.
pub fn read(text: Str, curriculum: Curriculum) -> Reviews {
  claim if succeeds {
    every pair, _ in result.verdicts { curriculum.is_old_and_new(pair.0, pair.1) }
  }

  var goals = Map<Address, Size>()
  for at, goal in curriculum.goals {
    invariant every address, listed in goals { curriculum.is_goal_of(address.edition, listed) }

    topic = curriculum.topic_of(at)
    goals[
      Address {
        edition: topic.edition,
        grade: topic.grade,
        topic: wording.key(topic.name),
        goal: wording.key(goal.wording),
      }
    ] = at
  }

  given = sheet.read(reviews_file, text, Columns { required: columns })
  var verdicts: Verdicts = Map(), kept = List<KeptRow>()
  for row in given.rows {
    word = row.optional_text("verdict") else {
      if row.notes.any(note => not note.is_empty()) { kept.push(undecided(row, curriculum, goals)) }
      continue
    }

    verdict = Verdict.from_name(wording.key(word))
      else fail row.problem("the verdict must be same, different or blank, not \"{word}\"")
    pair = find_pair(row, goals)
    if verdicts.get_or_insert(pair, verdict) != verdict {
      fail row.problem("an earlier row gives these goals the opposite verdict")
    }

    kept.push(KeptRow { pair, cells: row_cells(curriculum, pair, verdict.name, row.notes) })
  }

  Reviews { verdicts, note_headings: given.note_headings, kept }
}

fn undecided(row: Row, curriculum: Curriculum, goals: Map<Address, Size>) -> KeptRow {
  pair = find_pair(row, goals) catch _ {
    typed = columns.map(column => "{row.optional_text(column) else ""}")
    return KeptRow { pair: none, cells: (typed + row.notes).map(text => as_typed(text)) }
  }

  KeptRow { pair, cells: row_cells(curriculum, pair, "", row.notes) }
}

// The ' that stops a spreadsheet from running or changing a cell can't be told from one that's part
// of a name, such as '1984' by Orwell. So a cell can be read in two ways.
type Reading = without_marks | as_spelled

fn Reading.key(self, cell: Str) -> Text {
  match self {
    :without_marks => wording.key(csv.unescape_formula(cell))
    :as_spelled => wording.key(cell)
  }
}

// The row is first read as `write` would mean it, so a saved sheet always names its own goals.
// Failing that, staff typed some or all of it.
fn find_pair(row: Row, goals: Map<Address, Size>) -> (Size, Size) {
  read_pair(row, [:without_marks], goals) catch _ {
    read_pair(row, [:as_spelled, :without_marks], goals)
  }
}

fn read_pair(row: Row, readings: [Reading], goals: Map<Address, Size>) -> (Size, Size) {
  (find_goal(row, :outgoing, readings, goals), find_goal(row, :incoming, readings, goals))
}

fn find_goal(row: Row, edition: Edition, readings: [Reading], goals: Map<Address, Size>) -> Size {
  claim if succeeds {
    any address, goal in goals { address.edition == edition and goal == result }
  }

  grade = row.grade("{edition.word} grade")
  topic = row.text("{edition.word} topic")
  goal = row.text("{edition.word} goal")
  for of_topic in readings {
    for of_goal in readings {
      address = Address { edition, grade, topic: of_topic.key(topic), goal: of_goal.key(goal) }
      if goals.get(address) is some(found) { return found }
    }
  }

  fail row.problem("\"{topic}\" in {edition.word} grade {grade} has no goal \"{goal}\"")
}

// Writes the kept rows and then the other uncertain matches, so the sheet can replace the last one.
pub fn write(curriculum: Curriculum, reviews: Reviews, matches: [Match]) -> Text {
  headings = columns.map(column => "{column}") + reviews.note_headings
  listed = Set.of(reviews.kept.filter_map(row => row.pair))
  no_notes: List<Text> = reviews.note_headings.map(_ => "")
  sheet.write(add_row => {
    add_row(headings.map(text => as_typed(text)))
    for row in reviews.kept { add_row(row.cells) }

    for found in matches {
      pair = (found.old_goal, found.new_goal)
      if not found.is_certain() and not listed.has(pair) {
        add_row(row_cells(curriculum, pair, "", no_notes))
      }
    }
  })
}

fn row_cells(
  curriculum: Curriculum,
  pair: (Size, Size),
  verdict: Str,
  notes: [Text],
) -> List<Cell> {
  var cells = List<Cell>()
  for goal in [pair.0, pair.1] {
    topic = curriculum.topic_of(goal)
    cells += [
      Cell { text: "{topic.grade}", format: :general },
      Cell { text: topic.name, format: :words },
      Cell { text: curriculum.goals[goal].wording, format: :words },
    ]
  }

  cells + [Cell { text: verdict, format: :general }] + notes.map(text => as_typed(text))
}

// A cell that's written as it was read, except that a formula gains a '. The marks are taken off
// first, or each sheet would add more. :codes puts back a leading one, such as that of '90s.
fn as_typed(text: Str) -> Cell {
  Cell {
    text: csv.unescape_formula(text),
    format: if text.starts_with("'") { :codes } else { :general },
  }
}
