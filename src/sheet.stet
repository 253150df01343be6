// Reads a CSV file that was saved from a spreadsheet, and says where its mistakes are. Writes one
// for a spreadsheet to open.
import csv
import ./schedule { Edition, Grade, Year }
import ./wording

// A mistake in one of the input files. `row` is the number that a spreadsheet shows.
pub data Problem { file: Text, row: Int? = none, message: Text }

pub fn Problem.describe(self) -> Text {
  if @row is some(row) { "{@file}, row {row}: {@message}" } else { "{@file}: {@message}" }
}

// Staff may add columns of their own, which the program doesn't use. Their cells are notes.
pub data Sheet { note_headings: List<Text>, rows: List<Row> }

pub type Row {
  file: Text,
  pub readonly number: Int,
  cells: Map<Text, Text>,
  pub readonly notes: List<Text>,  // One for each of the sheet's note headings, as it was typed.
}

pub fn Row.problem(self, message: Str) -> Problem { Problem { file: @file, row: @number, message } }

// Returns none if the cell is blank, or the sheet has no such column.
pub fn Row.optional_text(self, column: Str) -> Str? { try @cells.get(column) }

pub fn Row.text(self, column: Str) -> Str {
  @optional_text(column) else fail @problem("the {column} is blank")
}

pub fn Row.grade(self, column: Str) -> Grade {
  cell = @text(column)
  if cell.to_int() is some(number) and Grade.of(number) is some(grade) { return grade }
  fail @problem("the {column} must be a number from 0 to 99, not \"{cell}\"")
}

pub fn Row.edition(self, column: Str) -> Edition {
  cell = @text(column)
  Edition.all.first_where(each => each.word == wording.key(cell))
    else fail @problem("the {column} must be old or new, not \"{cell}\"")
}

pub fn Row.year(self, column: Str) -> Year {
  cell = @text(column)
  if cell.to_int() is some(number) and Year.of(number) is some(year) { return year }
  fail @problem("the {column} must have four digits, such as 2027, not \"{cell}\"")
}

// Returns the rows under the heading, leaving out blank ones. The heading must name all of
// `columns`, in any order. It may name the `optional` ones, and others that aren't used.
//
// `narrowed_by` is an optional column too, but without it the rows hold more widely. So if it's
// missing, the heading may name no unused column, which could be that one misspelled.
pub fn read(
  file: Str,
  text: Str,
  columns: [Str],
  optional: [Str] = [],
  narrowed_by: Str? = none,
) -> List<Row> {
  read_whole(file, text, columns, optional, narrowed_by).rows
}

// The same, with the headings of the notes.
pub fn read_whole(
  file: Str,
  text: Str,
  columns: [Str],
  optional: [Str] = [],
  narrowed_by: Str? = none,
) -> Sheet {
  lines = read_lines(file, text, separator_of(text, columns))
  heading = lines.first() else fail Problem {
    file,
    message: "it's empty, but needs a heading row with: {columns.join(", ")}",
  }

  names = heading.column_names()
  var used = columns + optional
  if narrowed_by is some(column) { used.push(column) }
  if heading_mistake(names, columns, used) is some(message) {
    fail Problem { file, row: heading.number, message }
  }

  note_columns = List
    .filled_by(names.size, at => at)
    .filter(at => not names[at].is_empty() and not used.has(names[at]))
  if narrowed_by is some(column) and not names.has(column) and note_columns.first() is some(at) {
    fail Problem {
      file,
      row: heading.number,
      message: "the column \"{heading.cells[at]}\" is unknown, and there's no column called "
        + "\"{column}\". Adding that column, even blank, allows columns of notes",
    }
  }

  var rows = List<Row>()
  for line in lines[1..] {
    var row = Row { file, number: line.number, cells: Map(), notes: line.notes_in(note_columns) }
    for at, cell in line.cells {
      if cell.is_empty() { continue }

      // Such a cell is usually the rest of a sentence that was cut at a comma.
      name = names.get(at) else ""
      if name.is_empty() {
        fail row.problem("\"{cell}\" is under no heading. Text with a comma must be in quotes")
      }

      // So is one that was pushed into an unused column, leaving the row with a cell too many.
      if line.cells.size > names.size and not used.has(name) {
        fail row.problem("it has more cells than the heading. Text with a comma must be in quotes")
      }

      row.cells[name] = cell
    }

    rows.push(row)
  }

  Sheet { note_headings: heading.notes_in(note_columns), rows }
}

fn heading_mistake(names: [Text], columns: [Str], used: [Str]) -> Text? {
  var seen = Set<Text>()
  for name in names {
    if used.has(name) and not seen.add(name) { return "two columns are called \"{name}\"" }
  }

  missing = try columns.first_where(column => not seen.has(column))
  "there's no column called \"{missing}\""
}

// `cells` has been tidied, and `typed` hasn't.
data Line { number: Int, cells: List<Text>, typed: List<Text> }

// A row may leave off its last cells, which are then blank.
fn Line.notes_in(self, columns: [Int]) -> List<Text> {
  columns.map(at => {
    if at < @cells.size and not @cells[at].is_empty() { wording.printable(@typed[at]) } else { "" }
  })
}

fn Line.column_names(self) -> List<Text> { @cells.map(cell => wording.key(cell.replace("_", " "))) }

// The heading decides, since goals may be full of commas and semicolons. A guess from the other
// rows only settles a tie, as when there's no heading.
fn separator_of(text: Str, columns: [Str]) -> csv.Separator {
  separators: List<csv.Separator> = [csv.guess_separator(text), ',', ';', '\t', '|']
  separators.max_by(separator => columns_found(text, separator, columns))
    else panic("there's a separator")
}

fn columns_found(text: Str, separator: csv.Separator, columns: [Str]) -> Int {
  var reader = csv.reader(text, separator)
  heading = (next_line(edit reader) catch _ { return 0 }) else return 0
  heading.column_names().count(name => columns.has(name))
}

fn read_lines(file: Str, text: Str, separator: csv.Separator) -> List<Line> {
  var reader = csv.reader(text, separator), lines = List<Line>()
  loop {
    line = next_line(edit reader) catch e { fail Problem { file, message: "{e}" } }
    lines.push(line else return lines)
  }
}

// Skips blank rows.
fn next_line(edit reader: csv.Reader) -> Line? {
  while reader.next() {
    cells = reader.row.map(cell => wording.tidy(cell))
    if cells.any(cell => not cell.is_empty()) {
      return Line { number: reader.row_number, cells, typed: reader.row }
    }
  }

  none
}

// The format decides whether the text is written with a ', to stop a spreadsheet from changing it.
pub data Cell { text: Text, format: csv.ColumnFormat }

// `fill` is given a function that adds a row.
pub fn write(fill: fn(fn([Cell]))) -> Text {
  var writer = csv.Writer.for_people(',')
  fill(cells => {
    // There are no nulls, but only this call takes a format for each cell.
    writer.write_row_with_nulls(cells.map(cell => cell.text), [], cells.map(cell => cell.format))
  })

  "\u{feff}{writer.take_text()}"  // Without this mark, Excel garbles letters that aren't ASCII.
}
