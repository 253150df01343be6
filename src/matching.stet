// Finds which goals of the old syllabus match goals of the new one.
import ./curriculum { Curriculum }
import ./pairing { Match, Pairing }
import ./reviews { Verdicts }
import ./suggestions
import ./wording

// A verdict from staff overrules whatever the wording suggests.
pub fn pair_goals(curriculum: Curriculum, verdicts: Verdicts = Map()) -> Pairing {
  var certain = same_wording_matches(curriculum)
    .filter(pair => not verdicts.has((pair.old_goal, pair.new_goal)))
  for (old_goal, new_goal), verdict in verdicts {
    if verdict == :same {
      certain.push(Match { old_goal, new_goal, basis: :confirmed })
    }
  }

  Pairing(curriculum.goals.size, certain + suggestions.suggest(curriculum, certain, verdicts))
}

// Goals that have something in common, from each syllabus, in order of grade.
data Sides { old_goals: List<Size> = [], new_goals: List<Size> = [] }

fn Sides.is_one_to_one(self) -> Bool { @old_goals.size == 1 and @new_goals.size == 1 }

fn Sides.pairs(self) -> List<Match> {
  require @old_goals.size == @new_goals.size

  List.filled_by(@old_goals.size, at => {
    Match { old_goal: @old_goals[at], new_goal: @new_goals[at], basis: :same_wording }
  })
}

// A syllabus may use a goal such as "Solve word problems" in many topics, to mean different things.
// Such a goal only matches within topics of the same name. If there are several of those too, it
// only matches if it's in the same grades as before.
fn same_wording_matches(curriculum: Curriculum) -> List<Match> {
  all_goals = List.filled_by(curriculum.goals.size, goal => Size(goal))
  var matches = List<Match>()
  for alike in group(curriculum, all_goals, goal => curriculum.goals[goal].wording) {
    if alike.is_one_to_one() {
      matches += alike.pairs()
      continue
    }

    for namesakes in group(
      curriculum,
      alike.old_goals + alike.new_goals,
      goal => curriculum.topic_of(goal).name,
    ) {
      is_unmoved =
        grades(curriculum, namesakes.old_goals) == grades(curriculum, namesakes.new_goals)
      if namesakes.is_one_to_one() or is_unmoved { matches += namesakes.pairs() }
    }
  }

  matches
}

fn group(curriculum: Curriculum, goals: [Size], text_of: fn(Size) -> Text) -> List<Sides> {
  var groups = Map<Text, Sides>()
  for goal in goals {
    edit sides = groups.get_or_insert(wording.key(text_of(goal)), Sides {})
    match curriculum.topic_of(goal).edition {
      :outgoing => sides.old_goals.push(goal)
      :incoming => sides.new_goals.push(goal)
    }
  }

  groups.values()
}

fn grades(curriculum: Curriculum, goals: [Size]) -> List<Int> {
  goals.map(goal => Int(curriculum.topic_of(goal).grade))
}
