// The topics whose gaps staff have said aren't worth bridging.
import ./curriculum { Curriculum }
import ./schedule { Edition, Grade }
import ./sheet { Columns }
import ./syllabus_files { syllabus_file }
import ./wording

pub const waivers_file = "waivers.csv"

const columns = Columns {
  required: ["syllabus", "grade", "topic"],
  required_with_notes: "from grade",
}

// It holds for a class whose first chance to bridge the topic is in `from_grade` or later. With
// none, it holds for every class.
pub data Waiver { from_grade: Grade? }

// By topic.
pub type Waivers = Map<Size, Waiver>

pub fn read(text: Str, curriculum: Curriculum) -> Waivers {
  var topics = Map<(Edition, Int, Text), Size>()
  for at, topic in curriculum.topics {
    topics[(topic.edition, topic.grade, wording.key(topic.name))] = at
  }

  var waivers: Waivers = Map()
  for row in sheet.read(waivers_file, text, columns).rows {
    edition = row.edition("syllabus")
    grade = row.grade("grade")
    name = row.text("topic")
    topic = topics.get((edition, grade, wording.key(name)))
      else fail row.problem("{syllabus_file(edition)} has no topic \"{name}\" in grade {grade}")
    if waivers.has(topic) {
      fail row.problem("{curriculum.topics[topic].label()} is listed twice")
    }

    is_for_all = row.optional_text("from grade") is none
    waivers[topic] = Waiver { from_grade: if is_for_all { none } else { row.grade("from grade") } }
  }

  waivers
}
