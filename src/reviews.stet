// The sheet on which staff say whether two goals are the same.
import csv
import ./curriculum { Curriculum }
import ./pairing { Match }
import ./schedule { Edition }
import ./sheet { Row }
import ./wording

pub const reviews_file = "reviews.csv"

const columns: List<Str> = [
  "old grade", "old topic", "old goal", "new grade", "new topic", "new goal", "verdict",
]

pub type Verdict = same | different

// The verdict on each old goal and new goal that have one.
pub type Verdicts = Map<(Size, Size), Verdict>

// A goal's syllabus, its grade, and the keys of its topic's name and its own wording.
data Address { edition: Edition, grade: Int, topic: Text, goal: Text }

// A row with a blank verdict hasn't been reviewed yet, and is skipped.
pub fn read(text: Str, curriculum: Curriculum) -> Verdicts {
  claim if succeeds {
    every pair, _ in result { curriculum.is_old_and_new(pair.0, pair.1) }
  }

  var goals = Map<Address, Size>()
  for at, goal in curriculum.goals {
    invariant every address, listed in goals { curriculum.is_goal_of(address.edition, listed) }

    topic = curriculum.topic_of(at)
    goals[
      Address {
        edition: topic.edition,
        grade: topic.grade,
        topic: wording.key(topic.name),
        goal: wording.key(goal.wording),
      }
    ] = at
  }

  var verdicts: Verdicts = Map()
  for row in sheet.read(reviews_file, text, columns) {
    word = row.optional_text("verdict") else continue
    verdict = Verdict.from_name(wording.key(word))
      else fail row.problem("the verdict must be same, different or blank, not \"{word}\"")
    pair = (find_goal(row, :outgoing, goals), find_goal(row, :incoming, goals))
    if verdicts.get_or_insert(pair, verdict) != verdict {
      fail row.problem("an earlier row gives these goals the opposite verdict")
    }
  }

  verdicts
}

fn find_goal(row: Row, edition: Edition, goals: Map<Address, Size>) -> Size {
  claim if succeeds {
    any address, goal in goals { address.edition == edition and goal == result }
  }

  grade = row.grade("{edition.word} grade")
  topic = csv.unescape_formula(row.text("{edition.word} topic"))
  goal = csv.unescape_formula(row.text("{edition.word} goal"))
  goals.get(Address { edition, grade, topic: wording.key(topic), goal: wording.key(goal) })
    else fail row.problem("\"{topic}\" in {edition.word} grade {grade} has no goal \"{goal}\"")
}

// Writes the verdicts so far and then the uncertain matches, so the sheet can replace the last one.
pub fn write(curriculum: Curriculum, verdicts: Verdicts, matches: [Match]) -> Text {
  var writer = csv.Writer.for_people(',', [:general, :words, :words, :general, :words, :words])
  writer.write_row(columns.map(column => "{column}"))
  for (old_goal, new_goal), verdict in verdicts {
    writer.write_row(row_cells(curriculum, old_goal, new_goal, verdict.name))
  }

  for pair in matches {
    if not pair.is_certain() {
      writer.write_row(row_cells(curriculum, pair.old_goal, pair.new_goal, ""))
    }
  }

  "\u{feff}{writer.take_text()}"  // Without this mark, Excel garbles letters that aren't ASCII.
}

fn row_cells(curriculum: Curriculum, old_goal: Size, new_goal: Size, verdict: Str) -> List<Text> {
  var cells = List<Text>()
  for goal in [old_goal, new_goal] {
    topic = curriculum.topic_of(goal)
    cells += ["{topic.grade}", topic.name, curriculum.goals[goal].wording]
  }

  cells.push(verdict)
  cells
}
