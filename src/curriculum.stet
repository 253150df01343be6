// The topics and learning goals of both syllabuses. Each is known by its position in its list.
import graph
import ./schedule { Edition, Grade }

// `needs` has the topic's direct prerequisites.
pub data Topic { edition: Edition, grade: Grade, name: Text, needs: List<Size> = [] }

pub fn Topic.label(self) -> Text { "{@name} ({@edition.word} grade {@grade})" }

pub data Goal { topic: Size, wording: Text }

// A topic comes after its prerequisites, and goals are in the order of their topics. So to teach
// goals in this order is to teach each after its prerequisites.
pub data Curriculum { topics: List<Topic>, goals: List<Goal> }
  where every at, topic in topics {
    every need in topic.needs { need < at and can_need(topic, topics[need]) }
  },
    every goal in goals { goal.topic < topics.size },
    every at in 1..goals.size { goals[at - 1].topic <= goals[at].topic }

pub fn can_need(topic: Topic, prerequisite: Topic) -> Bool {
  prerequisite.edition == topic.edition and prerequisite.grade <= topic.grade
}

pub fn Curriculum.topic_of(self, goal: Size) -> read Topic { @topics[@goals[goal].topic] }

pub fn Curriculum.has_prerequisites(self, edition: Edition) -> Bool {
  @topics.any(topic => topic.edition == edition and not topic.needs.is_empty())
}

// Whether these are a goal of the old syllabus and a goal of the new one, in that order.
pub spec fn Curriculum.is_old_and_new(self, old_goal: Int, new_goal: Int) -> Bool {
  @is_goal_of(:outgoing, old_goal) and @is_goal_of(:incoming, new_goal)
}

pub spec fn Curriculum.is_goal_of(self, edition: Edition, goal: Int) -> Bool {
  0 <= goal < @goals.size and @topics[@goals[goal].topic].edition == edition
}

// Whether a topic needs another, directly or through others.
pub spec fn Curriculum.depends_on(self, topic: Int, other: Int) -> Bool {
  decreases topic
  claim if result {
    0 <= other < topic and can_need(@topics[topic], @topics[other])
  }

  0 <= topic < @topics.size
    and any need in @topics[topic].needs { need == other or @depends_on(need, other) }
}

// A goal depends on every goal of each topic that its own topic depends on.
pub spec fn Curriculum.goal_depends_on(self, goal: Int, other: Int) -> Bool {
  claim if result { other < goal }

  0 <= goal < @goals.size
    and 0 <= other < @goals.size
    and @depends_on(@goals[goal].topic, @goals[other].topic)
}

// Given a flag for each topic, flags all that those topics need, directly or through others.
pub fn Curriculum.prerequisites_of(self, is_wanted: [Bool]) -> List<Bool> {
  require is_wanted.size == @topics.size
  claim result.size == @topics.size
  claim every other in 0..@topics.size { result[other] == @any_depends_on(is_wanted, other) }
  claim every topic in 0..@topics.size {
    every other in 0..@topics.size {
      if result[topic] and @depends_on(topic, other) { result[other] }
    }
  }

  var is_needed = List.filled(@topics.size, false)
  for at in reverse 0..@topics.size {
    // Prerequisites come before their topics, so one pass from the end reaches them all.
    invariant is_needed.size == @topics.size and @has_needs_from(at, is_wanted, is_needed)
    invariant every other in 0..@topics.size {
      if is_needed[other] { @any_depends_on(is_wanted, other) }
    }

    if not is_wanted[at] and not is_needed[at] { continue }
    prove every need in @topics[at].needs { @any_depends_on(is_wanted, need) } by {
      prove every topic in 0..@topics.size {
        if @depends_on(topic, at) { @depends_on(topic, need) }
      } by {
        dependence_is_transitive(self, topic, at, need)
      }
    }

    for need in @topics[at].needs { is_needed[need] = true }
  }

  prove every topic in 0..@topics.size {
    every other in 0..@topics.size {
      if (is_wanted[topic] or is_needed[topic]) and @depends_on(topic, other) { is_needed[other] }
    }
  } by {
    indirect_needs_are_flagged(self, is_wanted, is_needed, topic)
  }

  is_needed
}

pub spec fn Curriculum.any_depends_on(self, is_wanted: [Bool], other: Int) -> Bool {
  any topic in 0..is_wanted.size { is_wanted[topic] and @depends_on(topic, other) }
}

// Whether each flagged topic from `first` on has its direct prerequisites flagged as needed.
spec fn Curriculum.has_needs_from(self, first: Int, is_wanted: [Bool], is_needed: [Bool]) -> Bool {
  is_wanted.size == @topics.size and is_needed.size == @topics.size and every at, topic in @topics {
    if at >= first and (is_wanted[at] or is_needed[at]) {
      every need in topic.needs { is_needed[need] }
    }
  }
}

pub proof fn dependence_is_transitive(curriculum: Curriculum, a: Int, b: Int, c: Int) {
  decreases a
  claim if curriculum.depends_on(a, b) and curriculum.depends_on(b, c) {
    curriculum.depends_on(a, c)
  }

  if curriculum.depends_on(a, b) and curriculum.depends_on(b, c) {
    prove every need in curriculum.topics[a].needs {
      if curriculum.depends_on(need, b) { curriculum.depends_on(need, c) }
    } by {
      dependence_is_transitive(curriculum, need, b, c)
    }
  }
}

proof fn indirect_needs_are_flagged(
  curriculum: Curriculum,
  is_wanted: [Bool],
  is_needed: [Bool],
  topic: Int,
) {
  require curriculum.has_needs_from(0, is_wanted, is_needed), 0 <= topic < curriculum.topics.size
  decreases topic
  claim every other in 0..curriculum.topics.size {
    if (is_wanted[topic] or is_needed[topic]) and curriculum.depends_on(topic, other) {
      is_needed[other]
    }
  }

  prove every need in curriculum.topics[topic].needs {
    every other in 0..curriculum.topics.size {
      if is_needed[need] and curriculum.depends_on(need, other) { is_needed[other] }
    }
  } by {
    indirect_needs_are_flagged(curriculum, is_wanted, is_needed, need)
  }
}

// A topic as staff gave it, whose prerequisites are positions among the other outlines.
pub data Outline { topic: Topic, goals: List<Text> }

// Each of these topics needs the next, and the last needs the first.
pub data Circle { topics: List<Topic> }

// Orders the topics by syllabus and grade, and within a grade so that prerequisites come first.
pub fn Curriculum.of(outlines: [Outline]) -> Curriculum {
  // Only the order changes. No topic, goal or prerequisite is lost, added or given to another
  // topic.
  claim if succeeds {
    any position: List<Size> { result.is_arranged_from(outlines, position) }
  }

  order = teaching_order(outlines)
  position = positions_in(order)
  var topics = List<Topic>(), goals = List<Goal>()
  for to, from in order {
    invariant topics.size == to and every goal in goals { goal.topic < to }
    invariant every done in 0..to {
      is_moved(outlines[order[done]].topic, position, topics[done])
        and wordings_in(goals, done) == outlines[order[done]].goals
    }

    outline = outlines[from]
    goals += outline.goals.map(wording => Goal { topic: to, wording })
    topics.push(Topic { ..outline.topic, needs: outline.topic.needs.map(need => position[need]) })
  }

  arranged = Curriculum { topics, goals }
  prove arranged.is_arranged_from(outlines, position)  // These are the claim's positions.
  arranged
}

// Whether each outline has a topic to itself at its position, with just its goals and its
// prerequisites, and there are no other topics.
pub spec fn Curriculum.is_arranged_from(self, outlines: [Outline], position: [Size]) -> Bool {
  @topics.size == outlines.size
    and position.size == outlines.size
    and position.all_distinct(to => to)
    and every from, to in position {
      to < @topics.size
        and is_moved(outlines[from].topic, position, @topics[to])
        and wordings_in(@goals, to) == outlines[from].goals
    }
}

// Whether a topic is as it was given, apart from the new positions of its prerequisites.
pub spec fn is_moved(given: Topic, position: [Size], topic: Topic) -> Bool {
  topic.edition == given.edition
    and topic.grade == given.grade
    and topic.name == given.name
    and topic.needs.size == given.needs.size
    and every at, need in given.needs { need < position.size and topic.needs[at] == position[need] }
}

pub spec fn wordings_in(goals: [Goal], topic: Int) -> [Text] {
  goals.filter(goal => goal.topic == topic).map(goal => goal.wording)
}

fn teaching_order(outlines: [Outline]) -> List<u32> {
  claim if succeeds { result.size == outlines.size and has_every_position(result) }

  needs = graph.Graph.of(outlines, (edges, outline) => {
    for need in outline.topic.needs { edges.add(need) }
  })

  var order = needs.reverse_toposort() catch cycle {
    fail Circle { topics: cycle.nodes.map(at => outlines[at].topic) }
  }

  // This is stable, and no prerequisite is in a later grade, so they still come first.
  order.sort_by(at => (Int(outlines[at].topic.edition), outlines[at].topic.grade))
  order
}

spec fn has_every_position(order: [u32]) -> Bool {
  every from in 0..order.size {
    any each in order { each == from }
  }
}

fn positions_in(order: [u32]) -> List<Size> {
  proved require has_every_position(order)
  claim result.size == order.size
  claim every from, to in result { to < order.size and order[to] == from }

  var position = List.filled(order.size, Size(0))
  for to, from in order { position[from] = to }
  position
}
