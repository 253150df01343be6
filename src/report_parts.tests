// Takes a printed report apart, so that tests can name its parts.

// `summary` has the table's rows, with its heading first. `remarks` has the paragraphs between that
// and the first class. A report that has no class has neither.
pub data Report { summary: List<Text> = [], remarks: List<Text> = [], classes: List<Details> = [] }

// The paragraphs about one class.
pub data Details { name: Text, path: Text, gaps: Text, repeats: Text, missing: Text, lessons: Text }

pub fn Report.new(text: Str) -> Report {
  (top, some(classes)) = text.cut_text("\n== ") else return Report {}
  (_introduction, some(rest)) = top.cut_text("\n\n") else panic("a report has a summary")
  (summary, remarks) = rest.cut_text("\n\n")
  Report {
    summary: rows_in(summary),
    remarks: if remarks is some(given) { paragraphs_in(given) } else { [] },
    classes: classes.split_text("\n== ").map(details_in),
  }
}

fn details_in(text: Str) -> Details {
  [name, path, gaps, repeats, missing, lessons] =
    paragraphs_in(text) else panic("a class has a name, a path and four sections")
  Details { name, path, gaps, repeats, missing, lessons }
}

pub fn Details.findings(self) -> List<Text> { [@gaps, @repeats, @missing] }

fn paragraphs_in(text: Str) -> List<Text> {
  text.trim_suffix("\n").split_text("\n\n").map(each => "{each}")
}

// The rows of a table, with one space between their cells.
pub fn rows_in(table: Str) -> List<Text> {
  table.lines().map(line => line.words().list().join(" "))
}

// A line about a goal, and the heading that it's under.
pub data Item { heading: Text, line: Text }

pub fn items_in(section: Str, title: Str) -> List<Item> {
  if section == "{title}: none" { return [] }
  lines = section.lines()
  expect lines[0] == title and lines.size > 1

  var items = List<Item>(), heading = ""
  for line in lines[1..] {
    if line.strip_prefix("    - ") is some(goal) {
      items.push(Item { heading, line: with_sorted_labels(goal) })
    } else {
      heading = with_sorted_labels(line.trim())
    }
  }

  items
}

// No rule gives the order of the topics that one line names.
fn with_sorted_labels(line: Str) -> Text {
  for lead in [" for ", "[also misses ", "[may also need ", "[uncertain match with "] {
    (before, some(rest)) = line.cut_text(lead) else continue
    (names, some(after)) = rest.cut_last(')') else continue
    return "{before}{lead}{"{names})".split_text(", ").list().sorted().join(", ")}{after}"
  }

  line
}
