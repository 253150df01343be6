import ./matching
import ./samples { curriculum_of, reviews_heading }

// The matches that follow from these rows, or else the mistake.
fn matches_after(rows: Str) -> Text {
  both = curriculum_of(
    "7,A,Add fractions\n7,A,Draw",
    "7,B,Add two fractions\n8,C,Add three long fractions\n9,D,Draw",
  )
  reviewed = read("{reviews_heading}\n{rows}", both) catch problem { return problem.describe() }
  matching.pair_goals(both, reviewed.verdicts).matches
    .map(
      pair => "{both.topic_of(pair.new_goal).name} {if pair.is_certain() { "yes" } else { "maybe" }}"
    )
    .join(", ")
}

const a_and_b = "7,A,Add fractions,7,B,Add two fractions"

test "only a verdict makes a suggestion certain, or removes it" {
  expect matches_after("") == "D yes, B maybe, C maybe"
  expect matches_after("{a_and_b},") == "D yes, B maybe, C maybe"
  expect matches_after("{a_and_b},Same\n{a_and_b},same") == "D yes, B yes, C maybe"
  expect matches_after("{a_and_b},different") == "D yes, C maybe"
}

test "a verdict overrules the wording" {
  expect matches_after("7,A,Draw,9,D,Draw,different") == "B maybe, C maybe"
  expect matches_after("7,A,Draw,9,D,Draw,same") == "D yes, B maybe, C maybe"
  expect matches_after("7,A,Draw,7,B,Add two fractions,same") == "D yes, B yes, B maybe, C maybe"
}

test "a verdict that's unclear, contradicted or out of date is refused" {
  expect matches_after("{a_and_b},probably")
    == `reviews.csv, row 2: the verdict must be same, different or blank, not "probably"`
  expect matches_after("{a_and_b},same\n{a_and_b},different")
    == "reviews.csv, row 3: an earlier row gives these goals the opposite verdict"
  expect matches_after("7,A,Draw,8,D,Draw,same")
    == `reviews.csv, row 2: "D" in new grade 8 has no goal "Draw"`
}

test "the sheet reads back, whatever a spreadsheet would make of its text" {
  text = each("=1+2", "-x, \"y\"", "'=a", "'a", "007", "a; @b", "a,'=b", "भिन्न")
  row = "7,\"{text.replace("\"", "\"\"")}\",\"{text.replace("\"", "\"\"")}\""
  both = curriculum_of(row, row)
  verdict = each(Verdict.all)
  blank = write(both, Reviews {}, [Match { old_goal: 0, new_goal: 1, basis: :uncertain(100) }])
  var filled = csv.rows(blank, ',')
  filled[1][6] = verdict.name
  reviewed = read(csv_text(filled), both)
  expect reviewed.verdicts == Map.of_pairs([((0, 1), verdict)])
  expect read(write(both, reviewed, []), both).verdicts == reviewed.verdicts
}

fn csv_text(rows: [List<Text>]) -> Text {
  var writer = csv.Writer.for_programs(',')
  for row in rows { writer.write_row(row) }
  writer.take_text()
}

// The cells that a new sheet has for two goals, up to their verdict.
fn cells_on_sheet(both: Curriculum, old_goal: Size, new_goal: Size) -> List<Text> {
  sheet = write(both, Reviews {}, [Match { old_goal, new_goal, basis: :uncertain(100) }])
  copy csv.rows(sheet, ',')[1][..6]
}

fn pair_named(both: Curriculum, cells: List<Text>) -> (Size, Size) {
  read("{reviews_heading}\n{csv_text([cells + ["same"]])}", both).verdicts.keys()[0]
}

test "any name is accepted as its syllabus spells it, or as the sheet does" (
  topic: List<Piece>,
  goal: List<Piece>,
) {
  start = each("", "'", "'-")
  names = [topic, goal].map(pieces => "{start}{pieces.map(piece => piece.text).join("")}1")
  typed: List<Text> = ["7", names[0], names[1]]
  both = curriculum_of(csv_text([typed]), csv_text([typed]))

  var cells = cells_on_sheet(both, 0, 1)
  for at in [1, 2, 4, 5] {
    if each(false, true) { cells[at] = typed[at % 3] }
  }

  expect pair_named(both, cells) == (0, 1)
}

test "the sheet's rows name their own goals, even among names that differ by just a mark" {
  names = ["=a", "'=a", "''=a", "a,-b", "a,'-b"]
  rows = csv_text(names.flat_map(topic => names.map(goal => ["7", "{topic}", "{goal}"])))
  both = curriculum_of(rows, rows)
  for goal in 0..25 {
    expect pair_named(both, cells_on_sheet(both, goal, 49 - goal)) == (goal, 49 - goal)
  }
}

test "a row that the sheet can't have written names the goals that it spells" {
  both = curriculum_of("7,A,=a\n7,A,'=a", "7,B,'-b\n7,B,c")
  expect pair_named(both, ["7", "A", "'=a", "7", "B", "'-b"]) == (1, 2)
  expect pair_named(both, ["7", "A", "'=a", "7", "B", "c"]) == (0, 3)
}

test "a name that isn't found is quoted as it was typed" {
  expect matches_after("7,'1984' by Orwell,'-ing,9,D,Draw,same")
    == `reviews.csv, row 2: "'1984' by Orwell" in old grade 7 has no goal "'-ing"`
}

// The sheet that follows this one, when no match is uncertain.
fn next_sheet(text: Str) -> Text {
  both = curriculum_of("7,A,x", "7,B,y")
  write(both, read(text, both), [])
}

// What becomes of a note, from one sheet to the next and from then on.
fn note_after(note: Str) -> Text {
  row = each("7,A,x,7,B,y,same", "7,A,x,7,B,y,", "7,A,gone,7,B,y,")
  sheet = next_sheet("{reviews_heading},notes\n{row},\"{note.replace("\"", "\"\"")}\"")
  expect next_sheet(sheet) == sheet
  csv.rows(sheet, ',')[1][7]
}

test "a note keeps its text" {
  note = each(" a  b ", "a\r\n\nb\tc", "2027-05-01", "007", "'007", "'tis", "'=a", "a\u{200f}ב")
  expect note_after(note) == note
}

test "but can't run as a formula, or command a terminal" {
  expect note_after("=1+2") == "'=1+2"
  expect note_after("ask\n- panel B") == "ask\n'- panel B"
  expect note_after("a\u{1b}[2J\u{9b}b") == "a [2J b"
}

test "no note loses a character, or changes again in a later sheet" (pieces: List<Piece>) {
  note = pieces.map(piece => piece.text).join("") + "x"
  kept = note_after(note)
  expect kept.replace("'", "") == note.replace("'", "") and kept.count("'") >= note.count("'")
}

table Piece  | text: Str {
  mark       | "'"
  quote      | "\""
  equals     | "="
  minus      | "-"
  digit      | "0"
  letter     | "a"
  space      | " "
  comma      | ","
  semicolon  | ";"
  line_break | "\n"
}

test "a column with no heading isn't kept, and one with no text is" {
  expect next_sheet("Seen_by,,{reviews_heading},notes,\n,,7,a,X.,7,B,y,Same\n ,,7,A,x,7,B,y,, ")
    == "\u{feff}{reviews_heading},Seen_by,notes\r\n7,A,x,7,B,y,same,,\r\n"
  expect next_sheet("notes,{reviews_heading}") == "\u{feff}{reviews_heading},notes\r\n"
}
