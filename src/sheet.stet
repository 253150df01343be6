// Reads a CSV file that was saved from a spreadsheet, and says where its mistakes are. Writes one
// for a spreadsheet to open.
import csv
import ./schedule { Edition, Grade, Year }
import ./wording

// A mistake in one of the input files. `row` is the number that a spreadsheet shows.
pub data Problem { file: Text, row: Int? = none, message: Text }

pub fn Problem.describe(self) -> Text {
  if @row is some(row) { "{@file}, row {row}: {@message}" } else { "{@file}: {@message}" }
}

// Staff may add columns of their own, which the program doesn't use. Their cells are notes.
pub data Sheet { note_headings: List<Text>, rows: List<Row> }

pub type Row {
  file: Text,
  pub readonly number: Int,
  cells: Map<Text, Text>,
  pub readonly notes: List<Text>,  // One for each of the sheet's note headings, as it was typed.
}

pub fn Row.problem(self, message: Str) -> Problem { Problem { file: @file, row: @number, message } }

// Returns none if the cell is blank, or the sheet has no such column.
pub fn Row.optional_text(self, column: Str) -> Str? { try @cells.get(column) }

pub fn Row.text(self, column: Str) -> Str {
  @optional_text(column) else fail @problem("the {column} is blank")
}

// `convert` returns none for a number that's out of range. `rule` words that range for the message.
pub fn Row.whole_number<T>(self, column: Str, convert: fn(Int) -> T?, rule: Str) -> T {
  cell = @text(column)
  if cell.to_int() is some(number) and convert(number) is some(value) { return value }
  fail @problem("the {column} must {rule}, not \"{cell}\"")
}

pub fn Row.grade(self, column: Str) -> Grade {
  @whole_number(column, number => Grade.of(number), "be a number from 0 to 99")
}

pub fn Row.year(self, column: Str) -> Year {
  @whole_number(column, number => Year.of(number), "have four digits, such as 2027")
}

pub fn Row.edition(self, column: Str) -> Edition {
  cell = @text(column)
  Edition.all.first_where(each => each.word == wording.key(cell))
    else fail @problem("the {column} must be old or new, not \"{cell}\"")
}

// The columns that the program uses in one kind of file. They may be in any order.
pub data Columns {
  required: List<Str>,
  optional: List<Str> = [],

  // An optional column, but one that a file with notes must have. Without it the rows hold more
  // widely, so it mustn't be taken for notes if it's misspelled.
  required_with_notes: Str? = none,
}

fn Columns.has(self, name: Str) -> Bool {
  @required.has(name) or @optional.has(name) or @required_with_notes == name
}

// Reads the rows under the heading, leaving out blank ones.
pub fn read(file: Str, text: Str, columns: Columns) -> Sheet {
  lines = read_lines(file, text, separator_of(text, columns.required))
  top = lines.first() else fail Problem {
    file,
    message: "it's empty, but needs a heading row with: {columns.required.join(", ")}",
  }

  heading = Heading(top, columns)
  if heading.mistake() is some(message) { fail Problem { file, row: top.number, message } }

  var rows = List<Row>()
  for line in lines[1..] {
    if heading.stray_comma_in(line) is some(message) {
      fail Problem { file, row: line.number, message }
    }

    rows.push(heading.row(file, line))
  }

  Sheet { note_headings: top.notes_in(heading.note_columns), rows }
}

type Heading {
  line: read Line,
  columns: read Columns,
  names: List<Text>,        // The key of each cell, which is empty for a column with no heading.
  note_columns: List<Int>,  // The positions of the names that the program doesn't use.
}

fn Heading.new(line: Line, columns: Columns) -> Heading {
  names = line.column_names()
  note_columns = List
    .filled_by(names.size, at => at)
    .filter(at => not names[at].is_empty() and not columns.has(names[at]))
  Heading { line, columns, names, note_columns }
}

fn Heading.mistake(self) -> Text? {
  var seen = Set<Text>()
  for name in @names {
    if @columns.has(name) and not seen.add(name) { return "two columns are called \"{name}\"" }
  }

  if @columns.required.first_where(column => not seen.has(column)) is some(missing) {
    return "there's no column called \"{missing}\""
  }

  if @columns.required_with_notes is some(missing)
      and not seen.has(missing)
      and @note_columns.first() is some(at) {
    return "the column \"{@line.cells[at]}\" is unknown, and there's no column called "
      + "\"{missing}\". Adding that column, even blank, allows columns of notes"
  }

  none
}

// Looks for the rest of a sentence that was cut at a comma. It's usually under no heading, or else
// was pushed into a column of notes, leaving the line with a cell too many.
fn Heading.stray_comma_in(self, line: Line) -> Text? {
  for at, cell in line.cells {
    if cell.is_empty() { continue }
    if at >= @names.size or @names[at].is_empty() {
      return "\"{cell}\" is under no heading. Text with a comma must be in quotes"
    }

    if line.cells.size > @names.size and not @columns.has(@names[at]) {
      return "it has more cells than the heading. Text with a comma must be in quotes"
    }
  }

  none
}

// The line must have no stray comma, so that all of its text is under a name.
fn Heading.row(self, file: Str, line: Line) -> Row {
  var cells = Map<Text, Text>()
  for at, cell in line.cells {
    if not cell.is_empty() { cells[@names[at]] = cell }
  }

  Row { file, number: line.number, cells, notes: line.notes_in(@note_columns) }
}

// `cells` has been tidied, and `typed` hasn't.
data Line { number: Int, cells: List<Text>, typed: List<Text> }

// A row may leave off its last cells, which are then blank.
fn Line.notes_in(self, columns: [Int]) -> List<Text> {
  columns.map(at => {
    if at < @cells.size and not @cells[at].is_empty() { wording.printable(@typed[at]) } else { "" }
  })
}

fn Line.column_names(self) -> List<Text> { @cells.map(cell => wording.key(cell.replace("_", " "))) }

// The heading decides, since goals may be full of commas and semicolons. A guess from the other
// rows only settles a tie, as when there's no heading.
fn separator_of(text: Str, columns: [Str]) -> csv.Separator {
  separators: List<csv.Separator> = [csv.guess_separator(text), ',', ';', '\t', '|']
  separators.max_by(separator => columns_found(text, separator, columns))
    else panic("there's a separator")
}

fn columns_found(text: Str, separator: csv.Separator, columns: [Str]) -> Int {
  var reader = csv.reader(text, separator)
  heading = (next_line(edit reader) catch _ { return 0 }) else return 0
  heading.column_names().count(name => columns.has(name))
}

fn read_lines(file: Str, text: Str, separator: csv.Separator) -> List<Line> {
  var reader = csv.reader(text, separator), lines = List<Line>()
  loop {
    line = next_line(edit reader) catch e { fail Problem { file, message: "{e}" } }
    lines.push(line else return lines)
  }
}

// Skips blank rows.
fn next_line(edit reader: csv.Reader) -> Line? {
  while reader.next() {
    cells = reader.row.map(cell => wording.tidy(cell))
    if cells.any(cell => not cell.is_empty()) {
      return Line { number: reader.row_number, cells, typed: reader.row }
    }
  }

  none
}

// The format decides whether the text is written with a ', to stop a spreadsheet from changing it.
pub data Cell { text: Text, format: csv.ColumnFormat }

// `fill` is given a function that adds a row.
pub fn write(fill: fn(fn([Cell]))) -> Text {
  var writer = csv.Writer.for_people(',')
  fill(cells => {
    // There are no nulls, but only this call takes a format for each cell.
    writer.write_row_with_nulls(cells.map(cell => cell.text), [], cells.map(cell => cell.format))
  })

  "\u{feff}{writer.take_text()}"  // Without this mark, Excel garbles letters that aren't ASCII.
}
