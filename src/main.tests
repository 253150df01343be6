// These tests run the real main on a simulated machine, which has the example in the folder "in".
import server/scenarios { CommandResult, run_command, start_command, write_file }
import ./samples { reviews_heading }

const old_csv: [u8] = embed "../example/old.csv"
const new_csv: [u8] = embed "../example/new.csv"
const prerequisites_csv: [u8] = embed "../example/prerequisites.csv"
const switch_csv: [u8] = embed "../example/switch.csv"
const expected_pairs: [u8] = embed "../test/expected/pairs.txt"
const expected_report: [u8] = embed "../test/expected/report.txt"

fn with_example(scene: fn()) {
  files: List<(Str, [u8])> = [
    ("in/old.csv", old_csv),
    ("in/new.csv", new_csv),
    ("in/prerequisites.csv", prerequisites_csv),
    ("in/switch.csv", switch_csv),
  ]
  scenarios.run(main, autostart: false, files: files, scene)
}

test "pairs shows how the example's topics changed" with scenarios {
  with_example(() => {
    expect run_command("pairs in") == CommandResult { stdout: expected_pairs.utf8_lossy() }
  })
}

test "report lists what each of the example's classes needs" with scenarios {
  with_example(() => {
    expect run_command("report in") == CommandResult { stdout: expected_report.utf8_lossy() }
  })
}

const back_and_forth = embed "../test/back_and_forth/"
const expected_back_and_forth: [u8] = embed "../test/expected/back_and_forth.txt"

// Both classes finish under the old syllabus. One has lessons in two grades, and its lesson on
// Fractions needs the one on Decimals, which old.csv lists later.
test "report follows classes that go back and forth between the syllabuses" with scenarios {
  scenarios.run(main, autostart: false, () => {
    for (name, contents) in back_and_forth { write_file("in/{name}", contents) }
    expect run_command("report in")
      == CommandResult { stdout: expected_back_and_forth.utf8_lossy() }
  })
}

test "confirming a match on the review sheet closes its gap" with scenarios {
  with_example(() => {
    triangles = "8,Triangles,Find the area of a triangle,8,Area,Calculate the area of a triangle,"
    blank = run_command("review in").stdout
    expect blank.lines().size == 3 and blank.lines()[1] == triangles

    write_file("in/reviews.csv", blank)
    expect run_command("report in") == CommandResult { stdout: expected_report.utf8_lossy() }

    filled = blank.replace(triangles, "{triangles}same")
    write_file("in/reviews.csv", filled)
    report = run_command("report in").stdout
    expect report.contains("Starts grade 7 in 2025     3 ") and not report.contains("area of a")
    expect report.contains("Not counted as coverage: 1 uncertain match (")
    expect run_command("review in") == CommandResult { stdout: filled }

    write_file("in/reviews.csv", filled.replace(",\r\n", ",same\r\n"))
    expect not run_command("report in").stdout.contains("uncertain")
  })
}

test "report says so if no class is caught" with scenarios {
  with_example(() => {
    write_file("in/switch.csv", "grade,year\n7,2027\n8,2028\n9,2029\n10,2030\n")
    expect run_command("report in")
      == CommandResult { stdout: "No class meets both syllabuses, so none needs bridging.\n" }
  })
}

test "control characters in a file don't reach the terminal" with scenarios {
  with_example(() => {
    write_file("in/new.csv", new_csv.utf8_lossy() + "7,Odd\u{1b}[2J,Clear\u{1b}[2J\n")
    for command in ["pairs in", "report in"] {
      output = run_command(command).stdout
      expect output.contains("Odd [2J") and not output.contains("\u{1b}")
    }
  })
}

test "a mistake in a file exits with 1, and prints no results" with scenarios {
  with_example(() => {
    write_file("in/new.csv", "grade,topic,goal\n7,,Add\n")
    expect run_command("pairs in")
      == CommandResult { exit_code: 1, stderr: "changeover: new.csv, row 2: the topic is blank\n" }
  })
}

test "so does a mistake in limits.csv, whatever the command" with scenarios {
  command = each("pairs", "review", "report")
  (text, mistake) = each(
    ("grade,year,limit\n7,,2\n7,2027,1\n7,2027,3\n", "row 4: grade 7 is listed twice for 2027"),
    ("grade,limit\n7,-1\n", `row 2: the limit must be a whole number from 0 to 9999, not "-1"`),
  )
  with_example(() => {
    write_file("in/limits.csv", text)
    expect run_command("{command} in")
      == CommandResult { exit_code: 1, stderr: "changeover: limits.csv, {mistake}\n" }
  })
}

test "a file that can't be read, or a wrong command, exits with 2" with scenarios {
  with_example(() => {
    expect run_command("pairs x")
      == CommandResult { exit_code: 2, stderr: "changeover: x/old.csv: no such file or folder\n" }
    expect run_command("pair in").exit_code == 2
    expect run_command("--help").stdout.contains("usage")
  })
}

test "a reader that goes away ends the tool with 141" with scenarios {
  with_example(() => {
    process = start_command("pairs in")
    process.close_output()
    expect process.wait_for_exit(1m) == 141
  })
}

test "a goal that's cut at a comma is refused, even beside a column of notes" with scenarios {
  with_example(() => {
    with_notes = new_csv.utf8_lossy().replace("\n", ",\n").replace("goal,\n", "goal,notes\n")
    write_file("in/new.csv", with_notes.replace("a bar chart", "a bar chart, and a pie chart"))
    result = run_command("report in")
    expect result.exit_code == 1 and result.stdout == ""
    expect result.stderr.contains("new.csv, row 11:") and result.stderr.contains("be in quotes")
  })
}

// Runs a command on syllabuses of grades 4 and 5, which both switch in 2027. The syllabuses and the
// prerequisites are given as rows with no heading.
fn output_of(
  command: Str,
  old_rows: Str,
  new_rows: Str,
  prerequisites: Str = "",
  reviews: Str = reviews_heading,
) -> Text {
  var result = CommandResult {}
  scenarios.run(main, autostart: false, () => {
    write_file("in/old.csv", "grade,topic,goal\n{old_rows}")
    write_file("in/new.csv", "grade,topic,goal\n{new_rows}")
    write_file("in/prerequisites.csv", "syllabus,topic,prerequisite\n{prerequisites}")
    write_file("in/switch.csv", "grade,year\n4,2027\n5,2027\n")
    write_file("in/reviews.csv", reviews)
    result = run_command("{command} in")
  })

  expect result.exit_code == 0 and result.stderr == ""
  result.stdout
}

// The whole report on those syllabuses, given its one class's counts and sections.
fn report_of(counts: [Int], remark: Str, sections: [Str]) -> Text {
  [gaps, repeats, missing, lessons] = counts else panic("the summary has four counts")
  paragraphs: List<Text> = [
    "These classes meet both syllabuses. The numbers count learning goals.",
    "Class                   Gaps  Repeats  Missing prerequisites  To bridge\n"
      + "Starts grade 4 in 2026     {gaps}        {repeats}                      {missing}          {lessons}",
    remark,
    "== Starts grade 4 in 2026 ==",
    "Grade     4     5\nYear      2026  2027\nSyllabus  old   new",
    sections.join("\n\n"),
  ]
  paragraphs.filter(paragraph => not paragraph.is_empty()).join("\n\n") + "\n"
}

const nothing_found: List<Str> = [
  "Gaps: none",
  "Repeats: none",
  "Missing prerequisites: none",
  "Bridging lessons: none",
]

test "report warns if only the old syllabus has prerequisites" with scenarios {
  rows = "4,Angles,Measure an angle\n5,Fractions,Add fractions"
  warning = "No prerequisites were given for the new syllabus, so its lessons may be out of order."
  (prerequisites, remark) = each(
    ("old,Fractions,Angles", warning),
    ("old,Fractions,Angles\nnew,Fractions,Angles", ""),
    ("new,Fractions,Angles", ""),
    ("", ""),
  )
  expect output_of("report", rows, rows, prerequisites)
    == report_of([0, 0, 0, 0], remark, nothing_found)
}

const parts = "4,Fractions,Add fractions\n5,More fractions,Subtract fractions"
const combined = "4,Fractions,Add and subtract fractions\n5,Mixed numbers,Rewrite a mixed number"
const adding = "4,Fractions,Add fractions,4,Fractions,Add and subtract fractions"
const subtracting = "5,More fractions,Subtract fractions,4,Fractions,Add and subtract fractions"
const one_uncertain = "Not counted as coverage: 1 uncertain match (see changeover review)."

fn lesson_on(topic: Str, goal: Str) -> Text {
  "Bridging lessons\n  1. At the start of grade 5, in 2027: {topic} (new grade 4)\n    - {goal}"
}

test "a half-filled sheet doesn't hide a gap" with scenarios {
  reviews = "{reviews_heading}\n{adding},same\n{subtracting},\n"
  expect output_of("report", parts, combined, "new,Mixed numbers,Fractions", reviews)
    == report_of([1, 0, 1, 1], one_uncertain, [
      "Gaps\n  Fractions (new grade 4)\n    - Add and subtract fractions "
        + "[may also need More fractions (old grade 5), not yet reviewed]",
      "Repeats: none",
      "Missing prerequisites\n"
        + "  Fractions (new grade 4), needed by grade 5 for Mixed numbers (new grade 5)\n"
        + "    - Add and subtract fractions",
      lesson_on("Fractions", "Add and subtract fractions"),
    ])
}

test "nor does it make one, if the class meets the part that's not yet reviewed" with scenarios {
  old_rows =
    "4,Fractions,Add fractions\n4,More fractions,Subtract fractions\n5,Angles,Measure an angle"
  expect output_of("report", old_rows, combined, reviews: "{reviews_heading}\n{adding},same")
    == report_of([0, 0, 0, 0], one_uncertain, nothing_found)
}

test "a repeat is only in part while another part is not yet reviewed" with scenarios {
  new_rows = "4,Angles,Measure an angle\n5,Fractions,Add and subtract fractions"
  reviews =
    "{reviews_heading}\n4,Fractions,Add fractions,5,Fractions,Add and subtract fractions,same"
  expect output_of("report", parts, new_rows, reviews: reviews)
    == report_of([1, 1, 0, 1], one_uncertain, [
      "Gaps\n  Angles (new grade 4)\n    - Measure an angle [no certain match in the other syllabus]",
      "Repeats\n  Fractions (new grade 5), already taught in Fractions (old grade 4)\n"
        + "    - Add and subtract fractions [in part: Add fractions]",
      "Missing prerequisites: none",
      lesson_on("Angles", "Measure an angle"),
    ])
}

const taught_twice = "4,Fractions,Add fractions\n5,Fractions,Add fractions"
const taught_once = "4,Fractions,Add fractions\n5,Angles,Measure an angle"

fn confirming(old_grades: [Int]) -> Text {
  rows = old_grades.map(grade => "{grade},Fractions,Add fractions,4,Fractions,Add fractions,same")
  "{reviews_heading}\n{rows.join("\n")}"
}

test "a goal that was taught twice is covered by meeting it once" with scenarios {
  expect output_of("report", taught_twice, taught_once, reviews: confirming([4, 5]))
    == report_of([0, 0, 0, 0], "", nothing_found)
}

test "but not if the one that the class meets is an uncertain match" with scenarios {
  expect output_of("report", taught_twice, taught_once, reviews: confirming([5]))
    == report_of([1, 0, 0, 1], one_uncertain, [
      "Gaps\n  Fractions (new grade 4)\n    - Add fractions [also misses Fractions (old grade 5)]",
      "Repeats: none",
      "Missing prerequisites: none",
      lesson_on("Fractions", "Add fractions"),
    ])
}

test "a gap's note leaves out a part that the class met in another grade" with scenarios {
  revising = "5,Revision,Add fractions,4,Fractions,Add and subtract fractions"
  reviews = "{reviews_heading}\n{adding},same\n{revising},same\n{subtracting},same"
  expect output_of("report", "5,Revision,Add fractions\n{parts}", combined, reviews: reviews)
    == report_of([1, 0, 0, 1], "", [
      "Gaps\n  Fractions (new grade 4)\n"
        + "    - Add and subtract fractions [also misses More fractions (old grade 5)]",
      "Repeats: none",
      "Missing prerequisites: none",
      lesson_on("Fractions", "Add and subtract fractions"),
    ])
}

test "a new sheet keeps staff's own columns, and the rows that have text in them" with scenarios {
  gone = "3,Time,Read a clock,4,Time,Tell the time"
  reviews = [
    "Checked by,{reviews_heading},Notes",
    "Panel B,{gone},,\"dropped, we think\"",
    ",{subtracting},,",
    "Panel A,{adding},same,agreed in May",
  ].join("\n")
  expect output_of("review", parts, combined, reviews: reviews)
    == [
      "\u{feff}{reviews_heading},Checked by,Notes\r\n",
      "{gone},,Panel B,\"dropped, we think\"\r\n",
      "{adding},same,Panel A,agreed in May\r\n",
      "{subtracting},,,\r\n",
    ].join("")
}
