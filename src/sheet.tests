fn goals(text: Str) -> Text {
  {
    rows = read("a.csv", text, Columns { required: ["grade", "goal"] }).rows
    rows.map(row => "{row.number}: {row.grade("grade")} {row.text("goal")}").join("; ")
  } catch problem {
    problem.describe()
  }
}

test "columns are found by name, and others are ignored" {
  expect goals("Notes, GOAL ,Grade\nx,Add,7\n,\"Add, then\n subtract\",8\n")
    == "2: 7 Add; 3: 8 Add, then subtract"
}

test "what spreadsheets write is accepted" {
  expect goals("\u{feff}grade,goal,,\r\n,,,\r\n\r\n7,Add,,\r\n") == "4: 7 Add"
  expect goals("grade;goal\n7;Add, then subtract\n") == "2: 7 Add, then subtract"
  expect goals("grade,goal\n") == ""
}

test "a mistake in the layout is reported" {
  expect goals("") == "a.csv: it's empty, but needs a heading row with: grade, goal"
  expect goals("grade,aim\n") == `a.csv, row 1: there's no column called "goal"`
  expect goals("grade,goal,Goal\n") == `a.csv, row 1: two columns are called "goal"`
  expect goals("grade,goal\n7,Add, then subtract\n")
    == `a.csv, row 2: "then subtract" is under no heading. Text with a comma must be in quotes`
  expect goals("grade,goal\n7,\"Add\n") == "a.csv: a quote isn't closed, on line 2"
}

test "a mistake in a cell is reported" {
  expect goals("grade,goal\n7\n") == "a.csv, row 2: the goal is blank"
  grade = each("K", "-1", "100", "7.5", "99999999999999999999")
  expect goals("grade,goal\n{grade},Add\n")
    == "a.csv, row 2: the grade must be a number from 0 to 99, not \"{grade}\""
}

test "a year has four digits" {
  rows = read("a.csv", "year\n2027\n27\n2027-28\n", Columns { required: ["year"] }).rows
  expect rows[0].year("year") == 2027
  expect rows[each(1, 2)].year("year") fails Problem { .. }
}

test "two columns that aren't used may have the same name" {
  expect goals("grade,notes,goal,Notes\n7,x,Add,y\n") == "2: 7 Add"
}

// The row has a cell for each column, and a comma inside one of them that's missing its quotes.
test "a stray comma is refused, whatever the columns" {
  heading = each(
    "topic,goal",
    "topic,goal,notes",
    "topic,notes,goal",
    "notes,topic,goal",
    "goal,topic,notes",
    "topic,goal,notes,source",
    "topic,notes,goal,source",
    "topic,goal,notes,",
  )
  names = heading.split(',').list()
  var cells = names.map(name => {
    is_filled = name is "topic" | "goal" or (not name.is_empty() and each(false, true))
    if is_filled { "some {name}" } else { "" }
  })

  at = each(0..cells.size)
  if cells[at].is_empty() { return }
  cells[at] += each(", and more", ",and more", ", more, and more")

  text = "{heading}\n{cells.join(",")}"
  expect read("a.csv", text, Columns { required: ["topic", "goal"] }) fails Problem {
    row: some(2),
    ..,
  }
}

test "a comma at the end of a row does no harm, if no text can have been cut" {
  expect goals("grade,goal\n7,Add,\n") == "2: 7 Add"
  expect goals("grade,goal,notes\n7,Add,,\n") == "2: 7 Add"
  expect read("a.csv", "goal,grade\nAdd,7,\n", Columns {
    required: ["goal"],
    optional: ["grade"],
  }).rows.size == 1
}

test "semicolons in the goals aren't taken for the separator" {
  expect goals("grade,goal\n \n7,Add; halve; round\n8,Add; halve\n")
    == "3: 7 Add; halve; round; 4: 8 Add; halve"
  expect goals("grade,goal\n7,Add; halve\n8,Add; halve, round\n9,Add; halve, round\n9,Add; round\n")
    == `a.csv, row 3: "round" is under no heading. Text with a comma must be in quotes`
}

test "a file with no heading is told so, whatever its separator" {
  expect goals("7;\"Add; halve\"\n8;Round\n") == `a.csv, row 1: there's no column called "grade"`
}
