// Finds the two goals that a row of the review sheet is about.
//
// The ' that stops a spreadsheet from running or changing a cell can't be told from one that's part
// of a name, such as '1984' by Orwell. So a cell can be read with its marks or without them.
import csv
import ./curriculum { Curriculum }
import ./schedule { Edition }
import ./sheet { Row }
import ./wording

// A goal's syllabus, its grade, and the keys of its topic's name and its own wording.
data Address { edition: Edition, grade: Int, topic: Text, goal: Text }

fn Address.new(edition: Edition, grade: Int, topic: Str, goal: Str) -> Address {
  Address { edition, grade, topic: wording.key(topic), goal: wording.key(goal) }
}

pub type GoalIndex { goals: Map<Address, Size> }

pub spec fn GoalIndex.lists(self, edition: Edition, goal: Int) -> Bool {
  any address, listed in @goals { address.edition == edition and listed == goal }
}

pub fn GoalIndex.new(curriculum: Curriculum) -> GoalIndex {
  claim every edition: Edition {
    every goal: Int {
      if result.lists(edition, goal) { curriculum.is_goal_of(edition, goal) }
    }
  }

  var goals = Map<Address, Size>()
  for at, goal in curriculum.goals {
    topic = curriculum.topic_of(at)
    goals[Address(topic.edition, topic.grade, topic.name, goal.wording)] = at
  }

  GoalIndex { goals }
}

// The row is first read as `reviews.write` would mean it, so a saved sheet always names its own
// goals. Failing that, staff typed some or all of it.
pub fn GoalIndex.pair_named_by(self, row: Row) -> (Size, Size) {
  claim if succeeds { @lists(:outgoing, result.0) and @lists(:incoming, result.1) }

  if @without_marks(row, :outgoing) is some(old_goal)
      and @without_marks(row, :incoming) is some(new_goal) {
    return (old_goal, new_goal)
  }

  (@in_any_spelling(row, :outgoing), @in_any_spelling(row, :incoming))
}

fn GoalIndex.without_marks(self, row: Row, edition: Edition) -> Size? {
  claim if succeeds and result is some(found) { @lists(edition, found) }

  (grade, topic, goal) = goal_cells(row, edition)
  try @goals.get(Address(edition, grade, csv.unescape_formula(topic), csv.unescape_formula(goal)))
}

// Takes the topic and the goal each as it's spelled, or else without its marks.
fn GoalIndex.in_any_spelling(self, row: Row, edition: Edition) -> Size {
  claim if succeeds { @lists(edition, result) }

  (grade, topic, goal) = goal_cells(row, edition)
  for topic_name in spellings(topic) {
    for goal_wording in spellings(goal) {
      address = Address(edition, grade, topic_name, goal_wording)
      if @goals.get(address) is some(found) { return found }
    }
  }

  fail row.problem("\"{topic}\" in {edition.word} grade {grade} has no goal \"{goal}\"")
}

fn spellings(cell: Str) -> List<Text> { [cell, csv.unescape_formula(cell)] }

// A row's grade, topic and goal in one syllabus.
fn goal_cells(row: Row, edition: Edition) -> (Int, Str, Str) {
  match edition {
    :outgoing => (row.grade("old grade"), row.text("old topic"), row.text("old goal"))
    :incoming => (row.grade("new grade"), row.text("new topic"), row.text("new goal"))
  }
}
