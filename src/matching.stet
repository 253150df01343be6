// Finds which goals of the old syllabus match goals of the new one.
import ./curriculum { Curriculum }
import ./pairing { Match, Pairing, Verdicts, are_same }
import ./schedule { Edition }
import ./suggestions
import ./wording

// A verdict from staff overrules whatever the wording suggests. One that agrees with a match of
// wording leaves that match just as it was.
pub fn pair_goals(curriculum: Curriculum, verdicts: Verdicts = Map()) -> Pairing {
  proved require every pair, _ in verdicts { curriculum.is_old_and_new(pair.0, pair.1) }
  claim result.counterparts.size == curriculum.goals.size
  claim every at, goal in curriculum.goals { result.wordings[at] == wording.key(goal.wording) }
  claim every pair in result.matches { curriculum.is_old_and_new(pair.old_goal, pair.new_goal) }

  // Only the verdict `same`, or else a clear match of wording, earns a certain basis.
  spec keys = keys_of(curriculum)
  claim every pair in result.matches {
    pair.basis is :uncertain(_) or is_earned(keys, verdicts, pair)
  }

  // Two goals that are the only candidates for each other do match, unless staff have judged them.
  claim every old_goal in 0..keys.size {
    every new_goal in 0..keys.size {
      if are_only_candidates(keys, old_goal, new_goal) and not verdicts.has((old_goal, new_goal)) {
        are_same(result.matches, old_goal, new_goal)
      }
    }
  }

  // Unless staff reject that match, neither goal is offered another, which could make it a gap.
  claim every old_goal in 0..keys.size {
    every new_goal in 0..keys.size {
      if are_only_candidates(keys, old_goal, new_goal)
          and not is_rejected(verdicts, old_goal, new_goal) {
        every pair in result.matches {
          if pair.basis is :uncertain(_) { pair.old_goal != old_goal and pair.new_goal != new_goal }
        }
      }
    }
  }

  // Staff have the last word, either way.
  claim every pair, verdict in verdicts {
    are_same(result.matches, pair.0, pair.1) == (verdict == :same)
  }

  goal_keys = keys_of(curriculum)
  certain = certain_matches(goal_keys, verdicts)
  Pairing(
    goal_keys.map(key => key.wording),
    certain + suggestions.suggest(curriculum, certain, verdicts),
  )
}

pub spec fn is_rejected(verdicts: Verdicts, old_goal: Int, new_goal: Int) -> Bool {
  verdicts.get((old_goal, new_goal)) is some(:different)
}

// Whether a match has a certain basis, which its wording or its verdict gives it.
pub spec fn is_earned(keys: [GoalKey], verdicts: Verdicts, pair: Match) -> Bool {
  match pair.basis {
    :same_wording => is_clear_match(keys, pair.old_goal, pair.new_goal)
      and not is_rejected(verdicts, pair.old_goal, pair.new_goal)
    :confirmed => verdicts.get((pair.old_goal, pair.new_goal)) is some(:same)
    :uncertain(_) => false
  }
}

fn certain_matches(keys: [GoalKey], verdicts: Verdicts) -> List<Match> {
  claim every pair in result { is_earned(keys, verdicts, pair) }
  claim every old_goal in 0..keys.size {
    every new_goal in 0..keys.size {
      if are_only_candidates(keys, old_goal, new_goal)
          and not is_rejected(verdicts, old_goal, new_goal) {
        any pair in result {
          pair.old_goal == old_goal and pair.new_goal == new_goal and pair.basis == :same_wording
        }
      }
    }
  }

  claim every pair, verdict in verdicts {
    if verdict == :same { has_pair(result, pair.0, pair.1) }
  }

  var certain = same_wording_matches(keys)
    .filter(pair => verdicts.get((pair.old_goal, pair.new_goal)) is not some(:different))
  by_wording = Set.of(certain.map(pair => (pair.old_goal, pair.new_goal)))
  for (old_goal, new_goal), verdict in verdicts {
    if verdict == :same and not by_wording.has((old_goal, new_goal)) {
      certain.push(Match { old_goal, new_goal, basis: :confirmed })
    }
  }

  certain
}

// All that a goal is compared by. `topic` and `wording` are keys, and not the text that was typed.
pub data GoalKey { edition: Edition, grade: Int, topic: Text, wording: Text }

pub fn keys_of(curriculum: Curriculum) -> List<GoalKey> {
  claim result.size == curriculum.goals.size
  claim every at, goal in curriculum.goals {
    topic = curriculum.topics[goal.topic]
    result[at].edition == topic.edition
      and result[at].grade == topic.grade
      and result[at].topic == wording.key(topic.name)
      and result[at].wording == wording.key(goal.wording)
  }

  curriculum.goals.map(goal => {
    topic = curriculum.topics[goal.topic]
    GoalKey {
      edition: topic.edition,
      grade: topic.grade,
      topic: wording.key(topic.name),
      wording: wording.key(goal.wording),
    }
  })
}

// Whether an old goal and a new one have the same wording, and it's clear that they go together.
pub spec fn is_clear_match(keys: [GoalKey], old_goal: Int, new_goal: Int) -> Bool {
  are_only_candidates(keys, old_goal, new_goal) or are_unmoved(keys, old_goal, new_goal)
}

pub spec fn have_same_wording(keys: [GoalKey], old_goal: Int, new_goal: Int) -> Bool {
  0 <= old_goal < keys.size
    and 0 <= new_goal < keys.size
    and keys[old_goal].edition == :outgoing
    and keys[new_goal].edition == :incoming
    and keys[old_goal].wording == keys[new_goal].wording
}

// Whether they have the same wording, and any other goal that has it too is ruled out because their
// topics share a name and its topic doesn't.
pub spec fn are_only_candidates(keys: [GoalKey], old_goal: Int, new_goal: Int) -> Bool {
  have_same_wording(keys, old_goal, new_goal) and every at, other in keys {
    if other.wording == keys[old_goal].wording and at != old_goal and at != new_goal {
      keys[old_goal].topic == keys[new_goal].topic and other.topic != keys[old_goal].topic
    }
  }
}

// Whether they have one grade and one topic name, and topics of that name have their wording in
// just the same grades in both syllabuses.
pub spec fn are_unmoved(keys: [GoalKey], old_goal: Int, new_goal: Int) -> Bool {
  if not have_same_wording(keys, old_goal, new_goal) { return false }
  from = keys[old_goal]
  from.grade == keys[new_goal].grade and from.topic == keys[new_goal].topic and every key in keys {
    if key.wording == from.wording and key.topic == from.topic { has_twin(keys, key) }
  }
}

// Whether the other syllabus has this goal in the same grade, and in a topic of the same name.
pub spec fn has_twin(keys: [GoalKey], key: GoalKey) -> Bool {
  any other in keys {
    other.edition != key.edition
      and other.grade == key.grade
      and other.topic == key.topic
      and other.wording == key.wording
  }
}

// Goals that have something in common, from each syllabus, in order of grade.
data Sides { old_goals: List<Size> = [], new_goals: List<Size> = [] }

fn Sides.is_one_to_one(self) -> Bool { @old_goals.size == 1 and @new_goals.size == 1 }

fn Sides.pairs(self) -> List<Match> {
  require @old_goals.size == @new_goals.size

  List.filled_by(@old_goals.size, at => {
    Match { old_goal: @old_goals[at], new_goal: @new_goals[at], basis: :same_wording }
  })
}

// A syllabus may use a goal such as "Solve word problems" in many topics, to mean different things.
// Such a goal only matches within topics of the same name. If there are several of those too, it
// only matches if it's in the same grades as before.
fn same_wording_matches(keys: [GoalKey]) -> List<Match> {
  claim are_clear(keys, result)
  claim has_only_candidates(keys, result, _ => true)

  all_goals = List.filled_by(keys.size, goal => Size(goal))
  prove every goal in 0..keys.size { all_goals[goal] == goal and all_goals.has(goal) }
  var matches = List<Match>()
  by_wording = group(keys, all_goals, key => key.wording)
  for text, alike in by_wording {
    invariant has_only_candidates(keys, matches, key => not _rest.has(key.wording))

    matches += matches_among(keys, alike, proof_only(text))
  }

  matches
}

// Pairs up the goals that have one wording.
fn matches_among(keys: [GoalKey], alike: Sides, text: ProofOnly<Text>) -> List<Match> {
  proved require alike.are_just(keys, goal => keys[goal].wording == text)
  claim are_clear(keys, result)
  claim has_only_candidates(keys, result, key => key.wording == text)

  if alike.is_one_to_one() { return alike.pairs() }

  var matches = List<Match>()
  by_topic = group(keys, alike.old_goals + alike.new_goals, key => key.topic)
  for name, namesakes in by_topic {
    invariant has_only_candidates(
      keys,
      matches,
      key => key.wording == text and not _rest.has(key.topic),
    )

    prove namesakes.are_just(keys, goal => keys[goal].wording == text and keys[goal].topic == name)
    is_unmoved = grades(keys, namesakes.old_goals) == grades(keys, namesakes.new_goals)
    if namesakes.is_one_to_one() or is_unmoved {
      proof namesakes_are_clear(keys, namesakes, text, name)
      matches += namesakes.pairs()
    }
  }

  matches
}

fn group(keys: [GoalKey], goals: [Size], text_of: fn(GoalKey) -> Text) -> Map<Text, Sides> {
  proved require goals.all_distinct(goal => goal) and every goal in goals { goal < keys.size }
  claim are_grouped(keys, goals, text_of, result)

  var groups = Map<Text, Sides>()
  for at, goal in goals {
    invariant are_grouped(keys, goals[..at], text_of, groups)

    edit sides = groups.get_or_insert(text_of(keys[goal]), Sides {})
    match keys[goal].edition {
      :outgoing => sides.old_goals.push(goal)
      :incoming => sides.new_goals.push(goal)
    }
  }

  groups
}

fn grades(keys: [GoalKey], goals: [Size]) -> List<Int> { goals.map(goal => keys[goal].grade) }

// The rest only serves the proofs.

spec fn has_pair(matches: [Match], old_goal: Int, new_goal: Int) -> Bool {
  any pair in matches { pair.old_goal == old_goal and pair.new_goal == new_goal }
}

// Whether each chosen old goal that has an only candidate is matched with it.
spec fn has_only_candidates(
  keys: [GoalKey],
  matches: [Match],
  is_chosen: fn(GoalKey) -> Bool,
) -> Bool {
  every old_goal, key in keys {
    every new_goal in 0..keys.size {
      if is_chosen(key) and are_only_candidates(keys, old_goal, new_goal) {
        has_pair(matches, old_goal, new_goal)
      }
    }
  }
}

spec fn are_clear(keys: [GoalKey], matches: [Match]) -> Bool {
  every pair in matches {
    pair.basis == :same_wording and is_clear_match(keys, pair.old_goal, pair.new_goal)
  }
}

// Whether these are just the goals that pass a test, each on its own syllabus's side.
spec fn Sides.are_just(self, keys: [GoalKey], belongs: fn(Int) -> Bool) -> Bool {
  (every goal in @old_goals {
    goal < keys.size and keys[goal].edition == :outgoing and belongs(goal)
  })
    and (every goal in @new_goals {
      goal < keys.size and keys[goal].edition == :incoming and belongs(goal)
    })
    and @old_goals.all_distinct(goal => goal)
    and @new_goals.all_distinct(goal => goal)
    and every goal in 0..keys.size {
      if belongs(goal) { @old_goals.has(goal) or @new_goals.has(goal) }
    }
}

proof fn namesakes_are_clear(keys: [GoalKey], sides: Sides, text: Text, name: Text) {
  require sides.are_just(keys, goal => keys[goal].wording == text and keys[goal].topic == name)
  require sides.old_goals.size == sides.new_goals.size
  require sides.old_goals.size == 1
    or every at, goal in sides.old_goals { keys[goal].grade == keys[sides.new_goals[at]].grade }
  claim every at, goal in sides.old_goals { is_clear_match(keys, goal, sides.new_goals[at]) }
}

spec fn are_grouped(
  keys: [GoalKey],
  goals: [Size],
  text_of: fn(GoalKey) -> Text,
  groups: Map<Text, Sides>,
) -> Bool {
  (every goal in goals { goal < keys.size and groups.has(text_of(keys[goal])) })
    and every text, sides in groups {
      sides.are_just(keys, goal => goals.has(goal) and text_of(keys[goal]) == text)
    }
}
