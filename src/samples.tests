// Helpers that let a test give its input as rows of CSV, with no headings.
import ./changeover { Changeover, Sources }
import ./curriculum { Curriculum }
import ./syllabus_files

pub const reviews_heading = "old grade,old topic,old goal,new grade,new topic,new goal,verdict"

pub fn curriculum_of(old_rows: Str, new_rows: Str, prerequisites: Str = "") -> Curriculum {
  syllabus_files.read_curriculum(
    "grade,topic,goal\n{old_rows}",
    "grade,topic,goal\n{new_rows}",
    "syllabus,topic,prerequisite\n{prerequisites}",
  )
}

// With the default years, the class of 2025 takes grades 7 and 8 under the old syllabus, and the
// rest under the new.
pub fn changeover_of(
  old_rows: Str,
  new_rows: Str,
  prerequisites: Str = "",
  years: Str = "7,2027\n8,2027\n9,2027\n10,2027",
  reviews: Str = "",
  waivers: Str = "",
) -> Changeover {
  // Both syllabuses span grades 7 to 10, whatever else they have.
  ends = "7,First,begin\n10,Last,end"
  Changeover.read(Sources {
    old_syllabus: "grade,topic,goal\n{ends}\n{old_rows}",
    new_syllabus: "grade,topic,goal\n{ends}\n{new_rows}",
    prerequisites: "syllabus,topic,prerequisite\n{prerequisites}",
    switch_years: "grade,year\n{years}",
    reviews: "{reviews_heading}\n{reviews}",
    waivers: "syllabus,grade,topic,from grade\n{waivers}",
  })
}

// With these years, the class of 2025 takes grades 7 and 8 under the new syllabus, and the rest
// under the old.
pub const back_to_old = "7,2025\n8,2025\n9,2030\n10,2030"

// With these years, the class of 2025 takes grades 7, 9 and 11 under the new syllabus, and grades
// 8, 10 and 12 under the old.
pub const alternating = "7,2025\n8,2040\n9,2025\n10,2040\n11,2025\n12,2040"
