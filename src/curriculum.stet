// The topics and learning goals of both syllabuses. Each is known by its position in its list.
import graph
import ./schedule { Edition, Grade }

// `needs` has the topic's direct prerequisites.
pub data Topic { edition: Edition, grade: Grade, name: Text, needs: List<Size> = [] }

pub fn Topic.label(self) -> Text { "{@name} ({@edition.word} grade {@grade})" }

pub data Goal { topic: Size, wording: Text }

// A topic comes after its prerequisites, and goals are in the order of their topics. So to teach
// goals in this order is to teach each after its prerequisites.
pub data Curriculum { topics: List<Topic>, goals: List<Goal> }
  where every at, topic in topics {
    every need in topic.needs { need < at and can_need(topic, topics[need]) }
  },
    every goal in goals { goal.topic < topics.size },
    every at in 1..goals.size { goals[at - 1].topic <= goals[at].topic }

pub fn can_need(topic: Topic, prerequisite: Topic) -> Bool {
  prerequisite.edition == topic.edition and prerequisite.grade <= topic.grade
}

pub fn Curriculum.topic_of(self, goal: Size) -> read Topic { @topics[@goals[goal].topic] }

// Given a flag for each topic, flags all that those topics need, directly or through others.
pub fn Curriculum.prerequisites_of(self, is_wanted: [Bool]) -> List<Bool> {
  require is_wanted.size == @topics.size

  var is_needed = List.filled(@topics.size, false)
  for at in reverse 0..@topics.size {
    if not is_wanted[at] and not is_needed[at] { continue }
    for need in @topics[at].needs { is_needed[need] = true }
  }

  is_needed
}

// A topic as staff gave it, whose prerequisites are positions among the other outlines.
pub data Outline { topic: Topic, goals: List<Text> }

// Each of these topics needs the next, and the last needs the first.
pub data Circle { topics: List<Topic> }

// Orders the topics by syllabus and grade, and within a grade so that prerequisites come first.
pub fn Curriculum.of(outlines: [Outline]) -> Curriculum {
  needs = graph.Graph.of(outlines, (edges, outline) => {
    for need in outline.topic.needs { edges.add(need) }
  })

  var order = needs.reverse_toposort() catch cycle {
    fail Circle { topics: cycle.nodes.map(at => outlines[at].topic) }
  }

  // This is stable, and no prerequisite is in a later grade, so they still come first.
  order.sort_by(at => (Int(outlines[at].topic.edition), outlines[at].topic.grade))

  var position = List.filled(outlines.size, Size(0))
  for to, from in order { position[from] = to }

  var topics = List<Topic>(), goals = List<Goal>()
  for from in order {
    outline = outlines[from]
    for wording in outline.goals { goals.push(Goal { topic: topics.size, wording }) }
    topics.push(Topic { ..outline.topic, needs: outline.topic.needs.map(need => position[need]) })
  }

  Curriculum { topics, goals }
}
