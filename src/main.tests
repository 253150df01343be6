// These tests run the real main on a simulated machine. After the helpers and the folders that they
// share come the findings, reviews, limits, the timetable, waivers, and then refusals and exit
// codes.
import server/scenarios { CommandResult, run_command, start_command, write_file }
import ./samples { reviews_heading }

// Helpers

// The text of each of a folder's files, by name.
data Folder { files: Map<Text, Text> }

const waivers_heading = "syllabus,grade,topic,from grade"
const all_in_2027 = "3,2027\n4,2027\n5,2027\n9,2027\n10,2027"

// Each of the four required files is given as rows with no heading.
fn Folder.new(
  old_rows: Str,
  new_rows: Str,
  prerequisites: Str = "",
  years: Str = all_in_2027,
) -> Folder {
  Folder { files: Map() }
    .plus("old.csv", "grade,topic,goal\n{old_rows}")
    .plus("new.csv", "grade,topic,goal\n{new_rows}")
    .plus("prerequisites.csv", "syllabus,topic,prerequisite\n{prerequisites}")
    .switching(years)
}

fn Folder.of(files: [(Str, [u8])]) -> Folder {
  Folder { files: Map.of(files, ((name, contents)) => ("{name}", contents.utf8_lossy())) }
}

// A copy that has this file, in place of any with the same name.
fn Folder.plus(self, name: Str, text: Str) -> Folder {
  var folder = self
  folder.files[name] = text
  folder
}

fn Folder.switching(self, years: Str) -> Folder { @plus("switch.csv", "grade,year\n{years}") }

fn Folder.waiving(self, rows: Str) -> Folder { @plus("waivers.csv", "{waivers_heading}\n{rows}") }

fn Folder.reviewed(self, rows: Str) -> Folder { @plus("reviews.csv", "{reviews_heading}\n{rows}") }

// Plays a scene on a machine that has this folder as "in".
fn Folder.open(self, scene: fn()) {
  scenarios.run(main, autostart: false, () => {
    for name, text in @files { write_file("in/{name}", text) }
    scene()
  })
}

fn Folder.run(self, command: Str) -> CommandResult {
  var result = CommandResult {}
  @open(() => { result = run_command("{command} in") })
  result
}

// What a command prints. It has to succeed, with no message.
fn Folder.output(self, command: Str) -> Text {
  result = @run(command)
  expect result.exit_code == 0 and result.stderr == ""
  result.stdout
}

const expected_files = embed "../test/expected/"

// Each report that a test expects is a file in test/expected/.
fn expected(name: Str) -> Text {
  (_, contents) = expected_files.first_where(file => file.0 == "{name}.txt")
    else panic("test/expected/ has no {name}.txt")
  contents.utf8_lossy()
}

fn timetable_of(rows: [Str]) -> Text {
  heading = "year,grade,lesson,syllabus,topic grade,topic,goal,latest year,over limit"
  "\u{feff}{heading}\r\n" + rows.map(row => "{row}\r\n").join("")
}

fn sheet_of(rows: [Text]) -> Text {
  "\u{feff}{reviews_heading}\r\n" + rows.map(row => "{row}\r\n").join("")
}

// Folders that several sections use

const old_csv: [u8] = embed "../example/old.csv"
const new_csv: [u8] = embed "../example/new.csv"
const prerequisites_csv: [u8] = embed "../example/prerequisites.csv"
const switch_csv: [u8] = embed "../example/switch.csv"

const example = Folder.of([
  ("old.csv", old_csv),
  ("new.csv", new_csv),
  ("prerequisites.csv", prerequisites_csv),
  ("switch.csv", switch_csv),
])

// Two old goals are the parts of one new goal. `adding` and `subtracting` are their rows on a
// sheet.
const parts = "4,Fractions,Add fractions\n5,More fractions,Subtract fractions"
const combined = "4,Fractions,Add and subtract fractions\n5,Mixed numbers,Rewrite a mixed number"
const adding = "4,Fractions,Add fractions,4,Fractions,Add and subtract fractions"
const subtracting = "5,More fractions,Subtract fractions,4,Fractions,Add and subtract fractions"

// Counting and Angles swap grades, and Turns is new.
const swapped = Folder(
  old_rows: "4,Counting,Count in tens\n5,Angles,Measure an angle",
  new_rows: "4,Angles,Measure an angle\n4,Turns,Name a quarter turn\n5,Counting,Count in tens",
)

// Three topics move down to grade 6. One class misses them, and needs one of them by grade 8.
const moved_down = Folder(
  old_rows: """
    6,Integers,Add negative numbers
    7,Charts,Draw a bar chart
    7,Charts,Read a pie chart
    8,Expressions,Collect like terms
    8,Expressions,Expand a bracket
    8,Angles,Measure an angle
    9,Equations,Solve a linear equation
    """,
  new_rows: """
    6,Integers,Add negative numbers
    6,Charts,Draw a bar chart
    6,Charts,Read a pie chart
    6,Expressions,Collect like terms
    6,Expressions,Expand a bracket
    6,Angles,Measure an angle
    7,Ratio,Share in a ratio
    8,Equations,Solve a linear equation
    9,Chance,List all outcomes
    """,
  prerequisites: "new,Equations,Expressions",
  years: "6,2027\n7,2027\n8,2028\n9,2029",
)

// The class takes grades 5, 6 and 8 under the new syllabus.
const old_again_in_7 = "4,2027\n5,2027\n6,2028\n7,2030\n8,2030"

// Pairs and findings

test "pairs shows how the example's topics changed" with scenarios {
  expect example.output("pairs") == expected("pairs")
}

test "pairs labels every kind of change, and lists an uncertain match apart" with scenarios {
  folder = Folder(
    old_rows: """
      7,Number,Add fractions
      7,Number,Round decimals
      8,Charts,Draw a bar chart
      8,Angles,Measure an angle
      9,Equations,Solve a linear equation
      9,Triangles,Find the area of a triangle
      """,
    new_rows: """
      7,Fractions,Add fractions
      8,Data,Round decimals
      8,Data,Draw a bar chart
      8,Angles,Measure an angle
      8,Equations,Solve a linear equation
      9,Area,Calculate the area of a triangle
      """,
    years: "7,2027\n8,2027\n9,2027",
  )
  expect folder.output("pairs") == expected("pairs_of_every_kind")
}

test "report lists what each of the example's classes needs" with scenarios {
  expect example.output("report") == expected("report")
}

const back_and_forth = embed "../test/back_and_forth/"

// Both classes finish under the old syllabus. One has lessons in two grades, and its lesson on
// Fractions needs the one on Decimals, which old.csv lists later.
test "report follows classes that go back and forth between the syllabuses" with scenarios {
  expect Folder.of(back_and_forth).output("report") == expected("back_and_forth")
}

test "report says so if no class is caught" with scenarios {
  folder = each(
    example.switching("7,2027\n8,2028\n9,2029\n10,2030\n"),
    swapped.switching("4,2027\n5,2028"),
  )
  expect folder.output("report") == "No class meets both syllabuses, so none needs bridging.\n"
}

test "each file may have its own separator, order of columns and spelling" with scenarios {
  folder = Folder.of([
    (
      "old.csv",
      "Goal;Grade;Topic;Notes\r\nCount in tens;4;Number;\r\n\r\n"
        + "Round, then estimate;5;Number;moved down\r\n",
    ),
    (
      "new.csv",
      "grade|topic|goal\n4|Number|count in  tens.\n"
        + "4|NUMBER|Round, then estimate\n5|Number|Divide by ten\n",
    ),
    (
      "prerequisites.csv",
      "syllabus,topic,topic grade,prerequisite,prerequisite_grade\nNew,number,5,Number,4\n",
    ),
    ("switch.csv", "year\tgrade\n2027\t4\n2027\t5\nundecided\t12\n"),
  ])
  expect folder.output("report") == expected("untidy_files")
}

test "control characters in a file don't reach the terminal" with scenarios {
  folder = example.plus("new.csv", new_csv.utf8_lossy() + "7,Odd\u{1b}[2J,Clear\u{1b}[2J\n")
  output = folder.output(each("pairs", "report", "timetable"))
  expect output.contains("Odd [2J") and not output.contains("\u{1b}")
}

test "report warns if only the old syllabus has prerequisites" with scenarios {
  rows = "4,Angles,Measure an angle\n5,Fractions,Add fractions"
  (prerequisites, report) = each(
    ("old,Fractions,Angles", "only_old_prerequisites"),
    ("old,Fractions,Angles\nnew,Fractions,Angles", "nothing_found"),
    ("new,Fractions,Angles", "nothing_found"),
    ("", "nothing_found"),
  )
  expect Folder(rows, rows, prerequisites).output("report") == expected(report)
}

// The review sheet

test "confirming a match on the review sheet closes its gap" with scenarios {
  example.open(() => {
    triangles = "8,Triangles,Find the area of a triangle,8,Area,Calculate the area of a triangle,"
    blank = run_command("review in").stdout
    expect blank.lines().size == 3 and blank.lines()[1] == triangles

    write_file("in/reviews.csv", blank)
    expect run_command("report in") == CommandResult { stdout: expected("report") }

    filled = blank.replace(triangles, "{triangles}same")
    write_file("in/reviews.csv", filled)
    report = run_command("report in").stdout
    expect report.contains("Starts grade 7 in 2025     3 ") and not report.contains("area of a")
    expect report.contains("Not counted as coverage: 1 uncertain match (")
    expect run_command("review in") == CommandResult { stdout: filled }

    write_file("in/reviews.csv", filled.replace(",\r\n", ",same\r\n"))
    expect not run_command("report in").stdout.contains("uncertain")
  })
}

test "a review sheet with no rows decides nothing" with scenarios {
  command = each("report", "review", "timetable")
  expect example.reviewed("").output(command) == example.output(command)
}

test "a new sheet keeps staff's own columns, and the rows that have text in them" with scenarios {
  gone = "3,Time,Read a clock,4,Time,Tell the time"
  reviews = [
    "Checked by,{reviews_heading},Notes",
    "Panel B,{gone},,\"dropped, we think\"",
    ",{subtracting},,",
    "Panel A,{adding},same,agreed in May",
  ].join("\n")
  expect Folder(parts, combined).plus("reviews.csv", reviews).output("review")
    == [
      "\u{feff}{reviews_heading},Checked by,Notes\r\n",
      "{gone},,Panel B,\"dropped, we think\"\r\n",
      "{adding},same,Panel A,agreed in May\r\n",
      "{subtracting},,,\r\n",
    ].join("")
}

test "review offers each word its plural" with scenarios {
  words = [
    ("Angle", "Angles"),
    ("Box", "Boxes"),
    ("Class", "Classes"),
    ("Property", "Properties"),
    ("Inch", "Inches"),
    ("Case", "Cases"),
  ]
  old_rows = words.map(((one, _)) => "4,Words,{one}").join("\n")
  new_rows = words.map(((_, many)) => "5,Terms,{many}").join("\n")
  expect Folder(old_rows, new_rows).output("review")
    == sheet_of(words.map(((one, many)) => "4,Words,{one},5,Terms,{many},"))
}

test "review offers all the goals that tie in the nearest grade" with scenarios {
  skills = [(3, "words"), (4, "dates"), (4, "prices")]
  old_rows = skills.map(((grade, what)) => "{grade},Reading,Read and write {what}")
  new_rows = skills.map(((grade, what)) => "{grade},Reading,Read and write simple {what}")
  confirmed = List.filled_by(3, at => "{old_rows[at]},{new_rows[at]},same")
  roman = "5,Roman,Read and write Roman numerals"
  folder = Folder("{old_rows.join("\n")}\n{roman}", new_rows.join("\n"))
  expect folder.plus("reviews.csv", sheet_of(confirmed)).output("review")
    == sheet_of(confirmed + ["{roman},{new_rows[1]},", "{roman},{new_rows[2]},"])
}

test "a row is accepted if it spells a name with apostrophes as the syllabus does" with scenarios {
  goal = each("'-ing' endings", "'=' means equal", "'90s music", "\"Use '+','-' and '='\"")
  old_rows = ["9,'1984' by Orwell,Discuss the novel", "9,Spelling,{goal}"]
  new_rows = ["9,Dystopia,Analyse a theme", "9,Grammar,Form the present participle"]
  reviews = sheet_of(["{old_rows[0]},{new_rows[0]},same", "{old_rows[1]},{new_rows[1]},same"])
  folder = Folder(old_rows.join("\n"), "{new_rows.join("\n")}\n10,Poetry,Recite a sonnet")
  expect folder.plus("reviews.csv", reviews).output("report")
    == expected("nothing_found_in_grades_9_and_10")
}

// What verdicts do to the findings

test "a half-filled sheet doesn't hide a gap" with scenarios {
  folder = Folder(parts, combined, "new,Mixed numbers,Fractions")
  expect folder.reviewed("{adding},same\n{subtracting},\n").output("report")
    == expected("half_reviewed")
}

test "nor does it make one, if the class meets the part that's not yet reviewed" with scenarios {
  old_rows =
    "4,Fractions,Add fractions\n4,More fractions,Subtract fractions\n5,Angles,Measure an angle"
  expect Folder(old_rows, combined).reviewed("{adding},same").output("report")
    == expected("half_reviewed_no_gap")
}

test "a repeat is only in part while another part is not yet reviewed" with scenarios {
  new_rows = "4,Angles,Measure an angle\n5,Fractions,Add and subtract fractions"
  reviews = "4,Fractions,Add fractions,5,Fractions,Add and subtract fractions,same"
  expect Folder(parts, new_rows).reviewed(reviews).output("report") == expected("repeat_in_part")
}

const taught_twice = "4,Fractions,Add fractions\n5,Fractions,Add fractions"
const taught_once = "4,Fractions,Add fractions\n5,Angles,Measure an angle"

fn confirming(old_grades: [Int]) -> Text {
  rows = old_grades.map(grade => "{grade},Fractions,Add fractions,4,Fractions,Add fractions,same")
  rows.join("\n")
}

test "a goal that was taught twice is covered by meeting it once" with scenarios {
  expect Folder(taught_twice, taught_once).reviewed(confirming([4, 5])).output("report")
    == expected("nothing_found")
}

test "but not if the one that the class meets is an uncertain match" with scenarios {
  expect Folder(taught_twice, taught_once).reviewed(confirming([5])).output("report")
    == expected("met_only_uncertainly")
}

test "a gap's note leaves out a part that the class met in another grade" with scenarios {
  revising = "5,Revision,Add fractions,4,Fractions,Add and subtract fractions"
  reviews = "{adding},same\n{revising},same\n{subtracting},same"
  expect Folder("5,Revision,Add fractions\n{parts}", combined).reviewed(reviews).output("report")
    == expected("part_met_in_another_grade")
}

test "a plural doesn't hide a part that's not yet reviewed" with scenarios {
  old_rows = "4,Equations,Solve an equation\n5,Inequalities,Solve an inequality"
  whole = "Solve equations and inequalities"
  reviews = "4,Equations,Solve an equation,4,Algebra,{whole},same"
  expect Folder(old_rows, "4,Algebra,{whole}").reviewed(reviews).output("report")
    == expected("plural_part")
}

test "a gap is reported whichever of two tied goals is listed first" with scenarios {
  old_rows = "4,Adding,Add fractions\n5,Subtracting,Subtract fractions"
  reviews = "4,Adding,Add fractions,4,Fractions,Add and subtract fractions,same"
  (mixed, both) = ("4,Mixed,Subtract mixed fractions", "4,Fractions,Add and subtract fractions")
  (new_rows, report) =
    each(("{mixed}\n{both}", "tied_part_last"), ("{both}\n{mixed}", "tied_part_first"))
  expect Folder(old_rows, new_rows).reviewed(reviews).output("report") == expected(report)
}

test "agreeing with a certain match makes no gap, and the next sheet keeps the row" with scenarios {
  new_rows = "4,Fractions,Add fractions"
  old_rows = "{new_rows}\n5,Mixed,Add mixed fractions"
  reviews = sheet_of(["{new_rows},{new_rows},same"])
  folder = Folder(old_rows, new_rows).plus("reviews.csv", reviews)
  waived = folder.plus("waivers.csv", "{waivers_heading},reason\nold,5,Mixed,,No longer examined\n")
  expect each(folder, waived).output("report") == expected("nothing_found")
  expect folder.output("review") == reviews
}

test "rejecting a match of the same wording makes a gap" with scenarios {
  (from, to) = ("4,Fractions,Solve word problems", "4,Decimals,Solve word problems")
  folder = Folder("{from}\n5,Angles,Measure an angle", "{to}\n5,Angles,Measure an angle")
  expect folder.reviewed("{from},{to},different").output("report")
    == expected("same_wording_rejected")
}

test "a goal's confirmed parts are listed in the order of their rows" with scenarios {
  folder = Folder(
    old_rows: "4,Lines,Draw a line\n4,Circles,Draw a circle\n"
      + "5,Adding,Add fractions\n5,Subtracting,Subtract fractions",
    new_rows: "4,Fractions,Add and subtract fractions\n5,Shapes,Draw lines and circles",
  )
  reviews = """
    5,Subtracting,Subtract fractions,4,Fractions,Add and subtract fractions,same
    5,Adding,Add fractions,4,Fractions,Add and subtract fractions,same
    4,Circles,Draw a circle,5,Shapes,Draw lines and circles,same
    4,Lines,Draw a line,5,Shapes,Draw lines and circles,same
    """
  expect folder.reviewed(reviews).output("report") == expected("parts_in_order_of_reviews")
}

// Limits

test "report spreads the lessons over the grades that have room" with scenarios {
  expect moved_down.plus("limits.csv", "grade,limit\n7,1\n8,2\n9,2\n").output("report")
    == expected("within_limits")
}

test "report marks and counts the goals that are over the limit" with scenarios {
  expect moved_down.plus("limits.csv", "grade,limit\n7,0\n8,1\n9,2\n").output("report")
    == expected("over_limits")
}

test "a file of limits with no rows adds just the column and the two rows" with scenarios {
  expect moved_down.plus("limits.csv", "grade,limit\n").output("report")
    == moved_down.output("report")
      .replace("To bridge\n", "To bridge  Over limit\n")
      .replace("   5\n", "   5           0\n")
      .replace("new\n", "new\nLimit     -     -     -     -\nBridged   0     5     0     0\n")
}

test "no lesson waits past a change of syllabus, though a later grade has room" with scenarios {
  later = "5,Money,Give change\n6,Time,Read a clock\n7,Mass,Weigh in grams\n8,Maps,Use a scale"
  shapes = "4,Shapes,Name a polygon\n4,Shapes,Find a mirror line\n4,Shapes,Sort solids"
  folder = Folder(
    old_rows: "4,Counting,Count in tens\n{later}",
    new_rows: "{shapes}\n{later}",
    years: old_again_in_7,
  )

  expect folder.plus("limits.csv", "grade,limit\n5,1\n6,1\n8,5\n").output("report")
    == expected("no_wait_past_change")
}

// The timetable

const all_at_once = moved_down.switching("6,2027\n7,2027\n8,2027\n9,2027")

test "timetable lists every class's lessons by year and grade" with scenarios {
  expect all_at_once.output("timetable") == timetable_of([
    "2027,7,1,new,6,Charts,Draw a bar chart,2029,",
    "2027,7,1,new,6,Charts,Read a pie chart,2029,",
    "2027,7,2,new,6,Expressions,Collect like terms,2028,",
    "2027,7,2,new,6,Expressions,Expand a bracket,2028,",
    "2027,7,3,new,6,Angles,Measure an angle,2029,",
    "2027,8,1,new,6,Expressions,Collect like terms,2027,",
    "2027,8,1,new,6,Expressions,Expand a bracket,2027,",
    "2027,8,2,new,6,Angles,Measure an angle,2028,",
    "2027,8,3,new,7,Ratio,Share in a ratio,2028,",
    "2027,9,1,new,7,Ratio,Share in a ratio,2027,",
    "2027,9,2,new,8,Equations,Solve a linear equation,2027,",
  ])
}

test "timetable follows each year's own limits" with scenarios {
  limits = "grade,year,limit\n7,,1\n8,,1\n8,2027,3\n9,2027,0\n12,,4\n"
  expect all_at_once.plus("limits.csv", limits).output("timetable") == timetable_of([
    "2027,7,1,new,6,Expressions,Collect like terms,2028,",
    "2027,8,1,new,6,Expressions,Collect like terms,2027,",
    "2027,8,1,new,6,Expressions,Expand a bracket,2027,",
    "2027,8,2,new,6,Angles,Measure an angle,2028,",
    "2027,9,1,new,7,Ratio,Share in a ratio,2027,yes",
    "2027,9,2,new,8,Equations,Solve a linear equation,2027,yes",
    "2028,8,2,new,6,Expressions,Expand a bracket,2028,",
    "2028,9,3,new,7,Ratio,Share in a ratio,2028,",
    "2029,9,3,new,6,Charts,Draw a bar chart,2029,",
    "2029,9,3,new,6,Charts,Read a pie chart,2029,",
    "2029,9,4,new,6,Angles,Measure an angle,2029,",
  ])
}

test "a prerequisite may be bridged a year before the lesson that needs it" with scenarios {
  folder = Folder(
    old_rows: "4,Counting,Count in tens\n7,Factors,List the factors of a number",
    new_rows: "4,Factors,List the factors of a number\n4,Primes,Recognize a prime\n"
      + "5,Money,Give change\n6,Time,Read a clock\n8,Maps,Use a scale",
    prerequisites: "new,Primes,Factors",
    years: old_again_in_7,
  )

  expect folder.plus("limits.csv", "grade,limit\n5,1\n6,1\n").output("timetable") == timetable_of([
    "2027,5,1,new,4,Factors,List the factors of a number,2028,",
    "2028,6,2,new,4,Primes,Recognize a prime,2028,",
  ])
}

test "with no lessons, or no class that's caught, timetable has only its heading" with scenarios {
  folder = each(
    moved_down.plus("old.csv", moved_down.files["new.csv"]),
    moved_down.switching("6,2027\n7,2028\n8,2029\n9,2030"),
  )
  limited = folder.plus("limits.csv", "grade,limit\n7,0")
  expect each(folder, limited).output("timetable") == timetable_of([])
}

// As on the review sheet, a row that has a guarded cell is quoted throughout.
test "timetable quotes its text, and guards it from a spreadsheet" with scenarios {
  (given, row) = each(
    ("=1+2,=3+4", `"2027","5","1","new","4","'=1+2","'=3+4","2027",""`),
    ("1-2,3-4", `"2027","5","1","new","4","'1-2","'3-4","2027",""`),
    (`Café,"Add, then ""check"""`, `2027,5,1,new,4,Café,"Add, then ""check""",2027,`),
  )
  expect Folder("5,Angles,Measure an angle", "4,{given}").output("timetable") == timetable_of([row])
}

test "a guarded row doesn't change how the next is quoted, or marked as over" with scenarios {
  angles = "5,Angles,Measure an angle"
  folder = Folder(angles, "4,Signs,=1+2 is a sum\n4,Signs,\"Add, then check\"\n{angles}")
  expect folder.plus("limits.csv", "grade,limit\n5,1\n").output("timetable") == timetable_of([
    `"2027","5","1","new","4","Signs","'=1+2 is a sum","2027",""`,
    `2027,5,1,new,4,Signs,"Add, then check",2027,yes`,
  ])
}

// Waivers

// Patterns is new, Time moves down a grade and gains a goal, and Money moves up one.
const new_patterns = Folder(
  old_rows: """
    1,Counting,Count to twenty
    2,Money,Give change from a dollar
    3,Time,Read an analog clock
    4,Fractions,Compare simple fractions
    """,
  new_rows: """
    1,Counting,Count to twenty
    1,Patterns,Continue a bead pattern
    1,Patterns,Sort blocks by color
    2,Time,Read an analog clock
    2,Time,Name the months in order
    3,Money,Give change from a dollar
    4,Fractions,Compare simple fractions
    """,
  prerequisites: "new,Fractions,Counting",
  years: "1,2027\n2,2027\n3,2027\n4,2027",
)

const one_a_grade = "grade,limit\n2,1\n3,1\n4,1\n"

test "report lists, counts and marks a waived gap, and gives it no lesson" with scenarios {
  expect new_patterns.plus("waivers.csv", "syllabus,grade,topic\nnew,1,Patterns\n").output("report")
    == expected("waived_for_all")
}

test "with from grade, a class that can bridge it sooner still does" with scenarios {
  expect new_patterns.waiving("new,1,Patterns,3\n").output("report")
    == expected("waived_from_grade")
}

test "a gap that isn't waived may still wait past from grade" with scenarios {
  folder = new_patterns.plus("limits.csv", one_a_grade).waiving("new,1,Patterns,3\n")
  expect folder.output("timetable") == timetable_of([
    "2027,2,1,new,1,Patterns,Continue a bead pattern,2029,",
    "2027,3,1,new,2,Time,Read an analog clock,2028,",
    "2027,4,1,new,2,Time,Name the months in order,2027,",
    "2028,3,2,new,1,Patterns,Sort blocks by color,2029,",
    "2028,4,2,new,2,Time,Name the months in order,2028,",
  ])
}

test "a waived gap uses none of a limit" with scenarios {
  waivers = "new,1,PATTERNS,\nnew,2,time,4\nnew,3,Money,\n"
  expect new_patterns.plus("limits.csv", one_a_grade).waiving(waivers).output("report")
    == expected("waived_with_limits")
}

test "a gap in the old syllabus can be waived too" with scenarios {
  folder = new_patterns.switching("1,2027\n2,2027\n3,2027\n4,2029")
  expect folder.waiving("old,3,Time,\nnew,3,Money,\n").output("report")
    == expected("waived_old_topic")
}

test "a file with no rows, or a row for a topic with no gap, changes nothing" with scenarios {
  waivers = each("", "new,1,Counting,\nold,3,Time,")
  expect new_patterns.waiving(waivers).output("report") == new_patterns.output("report")
  expect new_patterns.waiving(waivers).output("timetable") == timetable_of([
    "2027,2,1,new,1,Patterns,Continue a bead pattern,2029,",
    "2027,2,1,new,1,Patterns,Sort blocks by color,2029,",
    "2027,3,1,new,1,Patterns,Continue a bead pattern,2028,",
    "2027,3,1,new,1,Patterns,Sort blocks by color,2028,",
    "2027,3,2,new,2,Time,Read an analog clock,2028,",
    "2027,3,2,new,2,Time,Name the months in order,2028,",
    "2027,4,1,new,1,Patterns,Continue a bead pattern,2027,",
    "2027,4,1,new,1,Patterns,Sort blocks by color,2027,",
    "2027,4,2,new,2,Time,Name the months in order,2027,",
  ])
}

test "a waived gap that a topic needs is marked, and is still missing and bridged" with scenarios {
  folder =
    moved_down.plus("limits.csv", "grade,limit\n7,1\n8,2\n9,2\n").waiving("new,6,Expressions,\n")
  expect folder.output("report") == expected("waived_but_needed")
  expect folder.output("timetable") == timetable_of([
    "2027,7,1,new,6,Charts,Draw a bar chart,2029,",
    "2028,8,2,new,6,Expressions,Collect like terms,2028,",
    "2028,8,2,new,6,Expressions,Expand a bracket,2028,",
    "2029,9,3,new,6,Charts,Read a pie chart,2029,",
    "2029,9,4,new,6,Angles,Measure an angle,2029,",
  ])
}

// Refusals and exit codes

test "a mistake in a file exits with 1, and prints no results" with scenarios {
  expect example.plus("new.csv", "grade,topic,goal\n7,,Add\n").run("pairs")
    == CommandResult { exit_code: 1, stderr: "changeover: new.csv, row 2: the topic is blank\n" }
}

test "so does a mistake in limits.csv, whatever the command" with scenarios {
  command = each("pairs", "review", "report", "timetable")
  (text, mistake) = each(
    ("grade,year,limit\n7,,2\n7,2027,1\n7,2027,3\n", "row 4: grade 7 is listed twice for 2027"),
    ("grade,limit\n7,-1\n", `row 2: the limit must be a whole number from 0 to 9999, not "-1"`),
  )
  expect example.plus("limits.csv", text).run(command)
    == CommandResult { exit_code: 1, stderr: "changeover: limits.csv, {mistake}\n" }
}

test "and so does one in waivers.csv" with scenarios {
  command = each("pairs", "review", "report", "timetable")
  (rows, mistake) = each(
    ("new,8,Ratio,", `row 2: new.csv has no topic "Ratio" in grade 8`),
    ("new,7,Ratio,8\nnew,7,ratio,9", "row 3: Ratio (new grade 7) is listed twice"),
  )
  expect example.waiving("{rows}\n").run(command)
    == CommandResult { exit_code: 1, stderr: "changeover: waivers.csv, {mistake}\n" }
}

test "a misspelled heading that would change what the rows mean is refused" with scenarios {
  command = each("pairs", "review", "report", "timetable")
  (file, text, unknown, missing) = each(
    ("waivers.csv", "syllabus,grade,topic,from-grade\nnew,8,Area,10\n", "from-grade", "from grade"),
    ("limits.csv", "grade,school year,limit\n9,2031,0\n", "school year", "year"),
    ("waivers.csv", "Why,syllabus,grade,topic,who\n", "Why", "from grade"),
    ("limits.csv", "grade,,limit,Agreed_By,notes\n", "Agreed_By", "year"),
  )
  expect example.plus(file, text).run(command) == CommandResult {
    exit_code: 1,
    stderr: "changeover: {file}, row 1: the column \"{unknown}\" is unknown, and there's no "
      + "column called \"{missing}\". Adding that column, even blank, allows columns of notes\n",
  }
}

test "a goal that's cut at a comma is refused, even beside a column of notes" with scenarios {
  with_notes = new_csv.utf8_lossy().replace("\n", ",\n").replace("goal,\n", "goal,notes\n")
  with_comma = with_notes.replace("a bar chart", "a bar chart, and a pie chart")
  result = example.plus("new.csv", with_comma).run("report")
  expect result.exit_code == 1 and result.stdout == ""
  expect result.stderr.contains("new.csv, row 11:") and result.stderr.contains("be in quotes")
}

test "prerequisites that go in a circle are refused" with scenarios {
  circle = "syllabus,topic,prerequisite\nnew,Angles,Turns\nnew,Turns,Angles\n"
  expect swapped.plus("prerequisites.csv", circle).run("report") == CommandResult {
    exit_code: 1,
    stderr: "changeover: prerequisites.csv: the new syllabus goes in a circle in grade 4: "
      + "\"Angles\" needs \"Turns\" needs \"Angles\"\n",
  }
}

test "even pairs needs switch.csv" with scenarios {
  var folder = copy swapped
  folder.files.retain((name, _) => name != "switch.csv")
  expect folder.run("pairs")
    == CommandResult { exit_code: 2, stderr: "changeover: in/switch.csv: no such file or folder\n" }
}

test "a file that can't be read, or a wrong command, exits with 2" with scenarios {
  example.open(() => {
    expect run_command("pairs x")
      == CommandResult { exit_code: 2, stderr: "changeover: x/old.csv: no such file or folder\n" }
    expect run_command("pair in").exit_code == 2
    expect run_command("--help").stdout.contains("usage")
  })
}

test "a reader that goes away ends the tool with 141" with scenarios {
  example.open(() => {
    process = start_command("pairs in")
    process.close_output()
    expect process.wait_for_exit(1m) == 141
  })
}
