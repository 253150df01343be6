// Helpers that let a test give its input as rows of CSV, with no headings.
import ./curriculum { Curriculum }
import ./syllabus_files

pub fn curriculum_of(old_rows: Str, new_rows: Str, prerequisites: Str = "") -> Curriculum {
  syllabus_files.read_curriculum(
    "grade,topic,goal\n{old_rows}",
    "grade,topic,goal\n{new_rows}",
    "syllabus,topic,prerequisite\n{prerequisites}",
  )
}
