// The sheet on which staff say whether two goals are the same.
import csv
import ./curriculum { Curriculum }
import ./goal_index { GoalIndex }
import ./pairing { Match, Verdict, Verdicts }
import ./sheet { Cell, Columns, Row }
import ./wording

pub const reviews_file = "reviews.csv"

const columns: List<Str> = [
  "old grade", "old topic", "old goal", "new grade", "new topic", "new goal", "verdict",
]

// What staff have decided, and all that the next sheet has to keep.
pub data Reviews {
  verdicts: Verdicts = Map(),
  note_headings: List<Text> = [],
  kept: List<KeptRow> = [],
}

// A row that has a verdict or a note. `pair` is its two goals, if the syllabuses have them.
pub data KeptRow { pair: (Size, Size)?, cells: List<Cell> }

// A row with a blank verdict hasn't been reviewed yet. It decides nothing, and is never refused.
pub fn read(text: Str, curriculum: Curriculum) -> Reviews {
  claim if succeeds {
    every pair, _ in result.verdicts { curriculum.is_old_and_new(pair.0, pair.1) }
  }

  index = GoalIndex(curriculum)
  given = sheet.read(reviews_file, text, Columns { required: columns })
  var verdicts: Verdicts = Map(), kept = List<KeptRow>()
  for row in given.rows {
    word = row.optional_text("verdict") else {
      if row.notes.any(note => not note.is_empty()) { kept.push(undecided(row, curriculum, index)) }
      continue
    }

    verdict = Verdict.from_name(wording.key(word))
      else fail row.problem("the verdict must be same, different or blank, not \"{word}\"")
    pair = index.pair_named_by(row)
    if verdicts.get_or_insert(pair, verdict) != verdict {
      fail row.problem("an earlier row gives these goals the opposite verdict")
    }

    kept.push(KeptRow { pair, cells: row_cells(curriculum, pair, verdict.name, row.notes) })
  }

  Reviews { verdicts, note_headings: given.note_headings, kept }
}

fn undecided(row: Row, curriculum: Curriculum, index: GoalIndex) -> KeptRow {
  pair = index.pair_named_by(row) catch _ {
    typed = columns.map(column => "{row.optional_text(column) else ""}")
    return KeptRow { pair: none, cells: (typed + row.notes).map(text => as_typed(text)) }
  }

  KeptRow { pair, cells: row_cells(curriculum, pair, "", row.notes) }
}

// Writes the kept rows and then the other uncertain matches, so the sheet can replace the last one.
pub fn write(curriculum: Curriculum, reviews: Reviews, matches: [Match]) -> Text {
  headings = columns.map(column => "{column}") + reviews.note_headings
  listed = Set.of(reviews.kept.filter_map(row => row.pair))
  no_notes: List<Text> = reviews.note_headings.map(_ => "")
  sheet.write(add_row => {
    add_row(headings.map(text => as_typed(text)))
    for row in reviews.kept { add_row(row.cells) }

    for found in matches {
      pair = (found.old_goal, found.new_goal)
      if not found.is_certain() and not listed.has(pair) {
        add_row(row_cells(curriculum, pair, "", no_notes))
      }
    }
  })
}

fn row_cells(
  curriculum: Curriculum,
  pair: (Size, Size),
  verdict: Str,
  notes: [Text],
) -> List<Cell> {
  var cells = List<Cell>()
  for goal in [pair.0, pair.1] {
    topic = curriculum.topic_of(goal)
    cells += [
      Cell { text: "{topic.grade}", format: :general },
      Cell { text: topic.name, format: :words },
      Cell { text: curriculum.goals[goal].wording, format: :words },
    ]
  }

  cells + [Cell { text: verdict, format: :general }] + notes.map(text => as_typed(text))
}

// A cell that's written as it was read, except that a formula gains a '. The marks are taken off
// first, or each sheet would add more. :codes puts back a leading one, such as that of '90s.
fn as_typed(text: Str) -> Cell {
  Cell {
    text: csv.unescape_formula(text),
    format: if text.starts_with("'") { :codes } else { :general },
  }
}
