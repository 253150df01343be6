import ./changeover { Changeover }
import ./samples { alternating, back_to_old, changeover_of }

fn lessons_of(changeover: Changeover, start_year: Int = 2025) -> Text {
  plan(Journey(changeover, start_year))
    .map(lesson => "{changeover.curriculum.goals[lesson.goal].wording} in {lesson.grade}")
    .join(", ")
}

test "a gap is filled once, when the class joins the syllabus that has it" {
  moved = changeover_of("10,A,x", "7,A,x")
  expect lessons_of(moved, 2023) == "" and lessons_of(moved, 2027) == ""
  expect lessons_of(moved, 2024) == "x in 10"
  expect lessons_of(moved, 2025) == "x in 9"
  expect lessons_of(moved, 2026) == "x in 8"
}

test "a lesson has only the goals that the class lacks" {
  expect lessons_of(changeover_of("7,A,x\n9,B,y", "8,C,x\n8,C,y")) == "y in 9"
}

test "lessons follow their prerequisites, whatever order they were given in" {
  chain = changeover_of("", "8,C,z\n8,A,x\n8,B,y", "new,C,B\nnew,B,A")
  expect lessons_of(chain) == "x in 9, y in 9, z in 9"
}

test "a prerequisite that would come too late is brought forward" {
  late = changeover_of("8,A,x\n9,B,y", "10,A,x", "old,B,A", "7,2025\n8,2025\n9,2030\n10,2025")
  expect lessons_of(late) == "x in 9"
}

test "so is the prerequisite of a bridging lesson" {
  // The class takes grades 7 and 9 under the old syllabus, so x isn't a gap, but comes after y.
  late = changeover_of("9,A,x", "7,A,x\n7,B,y", "new,B,A", "7,2030\n8,2025\n9,2030\n10,2025")
  expect lessons_of(late) == "x in 8, y in 8"
}

test "a class that finishes under the old syllabus is bridged into that" {
  expect lessons_of(changeover_of("8,A,x", "9,A,x", "", back_to_old)) == "x in 9"
}

test "a goal that both syllabuses need is bridged only once" {
  both = changeover_of("8,A,x\n9,B,y", "9,A,x", "old,B,A", "7,2025\n8,2025\n9,2030\n10,2025")
  expect lessons_of(both) == "x in 9"
}

test "a dropped goal is bridged only if a topic needs it" {
  years = "7,2025\n8,2025\n9,2030\n10,2025"
  expect lessons_of(changeover_of("8,A,x\n9,B,y", "", "", years)) == ""
  expect lessons_of(changeover_of("8,A,x\n9,B,y", "", "old,B,A", years)) == "x in 9"
}

test "each gap waits for the first later grade that's under its syllabus, and no longer" {
  // The class takes grades 8 and 10 under the new syllabus.
  years = "7,2030\n8,2025\n9,2030\n10,2025"
  expect lessons_of(changeover_of("", "7,A,x\n9,B,y", "", years)) == "x in 8, y in 10"
}

test "a gap that another lesson has closed gets none of its own" {
  // The class takes grades 7 and 9 under the new syllabus. The old x would be due in grade 10.
  years = "7,2025\n8,2030\n9,2025\n10,2030"
  expect lessons_of(changeover_of("9,A,x", "8,A,x\n9,C,z", "new,C,A", years)) == "x in 9"
}

test "a gap that another lesson has closed doesn't bring its prerequisites forward" {
  // The old x needs w, which the class will meet in grade 11.
  old_rows = "7,W,w\n9,A,x\n12,End,leave"
  closed = changeover_of(old_rows, "8,A,x\n9,C,z\n11,W,w", "new,C,A\nold,A,W", alternating)
  expect lessons_of(closed) == "x in 9"
}

test "an invisible character in a topic's name doesn't part a goal from its topic" {
  pasted = changeover_of("", "8,B,z\n8,A,x\n8,A\u{200b},y", "new,B,A")
  expect lessons_of(pasted) == "x in 9, y in 9, z in 9"
}

test "nor does one in a goal make it a gap" {
  goal = each("Add frac\u{ad}tions (x)", "Add fractions (\u{200e}x\u{200e})")
  expect lessons_of(changeover_of("8,A,{goal}", "8,A,Add fractions (x)")) == ""
}

test "a waived gap gets no lesson, and the other gaps still do" {
  expect lessons_of(changeover_of("", "7,A,x\n7,A,y\n7,B,z", waivers: "new,7,A,")) == "z in 9"
}

test "from grade waives it for just the classes whose first chance is then or later" {
  added = changeover_of("", "7,A,x", waivers: "new,7,A,9")
  expect lessons_of(added, 2026) == "x in 8"
  expect lessons_of(added, 2025) == "" and lessons_of(added, 2024) == ""
}

test "the first chance is after the topic's own grade, and under its syllabus" {
  // The class takes grade 7 under the new syllabus too, but that's too soon.
  from = each(0, 7, 8, 9, 10, 11, 12, 99)
  late = changeover_of("11,End,leave", "11,End,leave\n8,A,x", "", alternating, "", "new,8,A,{from}")
  expect lessons_of(late) == if from <= 9 { "" } else { "x in 9" }
}

test "a waived gap doesn't bring its prerequisites forward" {
  years = "7,2030\n8,2025\n9,2030\n10,2025"
  expect lessons_of(changeover_of("9,A,x", "7,A,x\n7,B,y", "new,B,A", years, "", "new,7,B,")) == ""
}

test "nor does it waive a gap that it needs" {
  expect lessons_of(changeover_of("", "7,A,x\n7,B,y", "new,B,A", waivers: "new,7,B,")) == "x in 9"
}

test "a waived gap is still bridged for a lesson that needs it, unless that's waived too" {
  rows = "7,A,x\n8,B,y"
  expect lessons_of(changeover_of("", rows, "new,B,A", waivers: "new,7,A,")) == "x in 9, y in 9"
  expect lessons_of(changeover_of("", rows, "new,B,A", waivers: "new,7,A,\nnew,8,B,")) == ""
}

test "and for a topic that needs it, even indirectly, in the first grade that does" {
  needed = changeover_of("", "7,A,x\n8,B,y", "new,Last,B\nnew,B,A", waivers: "new,7,A,\nnew,8,B,")
  expect lessons_of(needed) == "x in 10, y in 10"
}

test "a waived gap doesn't cover its match in the other syllabus" {
  // The class takes grades 8 and 10 under the old syllabus, and the new x would be due in grade 9.
  old_rows = "9,A,x\n10,B,y\n11,End,leave"
  (waivers, lessons) = each(("", "x in 9"), ("new,8,A,", "x in 10"))
  expect lessons_of(changeover_of(old_rows, "8,A,x", "old,B,A", alternating, "", waivers))
    == lessons
}
