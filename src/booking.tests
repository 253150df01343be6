import ./changeover { Changeover }
import ./samples { changeover_of }

// Each goal's grade, for the class of 2025, when there's no room in any grade.
fn latest_of(changeover: Changeover) -> Text {
  no_room: ClassLimits = Map.of_pairs([(7, 0), (8, 0), (9, 0), (10, 0)])
  book(Journey(changeover, 2025), no_room)
    .map(each => "{changeover.curriculum.goals[each.request.goal].wording} in {each.grade}")
    .join(", ")
}

// The class takes only grade 7 under the old syllabus.
const early_switch = "7,2026\n8,2026\n9,2026\n10,2026"

test "a goal that nothing needs may wait until the last grade" {
  expect latest_of(changeover_of("", "7,A,x", "", early_switch)) == "x in 10"
}

test "it may not wait past a topic that needs it, directly or indirectly" {
  rows = "7,C,z\n7,A,x\n7,B,y\n9,D,w"
  expect latest_of(changeover_of("", rows, "new,D,B\nnew,B,A", early_switch))
    == "x in 9, y in 9, z in 10"
}

test "even if the class met the topic between them under the other syllabus" {
  rows = "7,A,x\n7,B,y\n9,D,w"
  expect latest_of(changeover_of("7,B,y", rows, "new,D,B\nnew,B,A", early_switch)) == "x in 9"
}

test "nor past a change of syllabus, though the class comes back to it" {
  expect latest_of(changeover_of("", "7,A,x", "", "7,2030\n8,2025\n9,2030\n10,2025")) == "x in 8"
}
