// Which goals of the two syllabuses are the same, and so when meeting one covers another.

pub type Basis =
  | same_wording
  | confirmed                // Staff said that they're the same.
  | uncertain(percent: Int)  // This much of their wording is alike.

pub data Match { old_goal: Size, new_goal: Size, basis: Basis }

pub fn Match.is_certain(self) -> Bool { @basis is :same_wording | :confirmed }

pub spec fn are_same(matches: [Match], goal: Int, other: Int) -> Bool {
  any pair in matches {
    pair.basis is not :uncertain(_)
      and ((pair.old_goal == goal and pair.new_goal == other)
        or (pair.new_goal == goal and pair.old_goal == other))
  }
}

// `counterparts` has a list for each goal, of the goals that it certainly matches.
pub type Pairing { pub readonly matches: List<Match>, pub readonly counterparts: List<List<Size>> }
  // An uncertain match never makes a counterpart, and a certain one always does.
  claim every goal, others in @counterparts {
    every other in others {
      other < @counterparts.size and are_same(@matches, goal, other)
    }
  }
  claim every pair in @matches {
    pair.old_goal < @counterparts.size
      and pair.new_goal < @counterparts.size
      and (pair.basis is :uncertain(_)
        or (@counterparts[pair.old_goal].has(pair.new_goal)
          and @counterparts[pair.new_goal].has(pair.old_goal)))
  }

pub fn Pairing.new(goal_count: Size, matches: [Match]) -> Pairing {
  require every pair in matches { pair.old_goal < goal_count and pair.new_goal < goal_count }
  claim result.matches == matches and result.counterparts.size == goal_count

  var counterparts = List.filled(goal_count, List<Size>())
  for pair in matches {
    if not pair.is_certain() { continue }
    counterparts[pair.old_goal].push(pair.new_goal)
    counterparts[pair.new_goal].push(pair.old_goal)
  }

  Pairing { matches, counterparts }
}

// Whether pupils who have met the flagged goals have covered this one. A goal with several
// counterparts may be their sum, so it takes all of them to cover it.
pub fn Pairing.is_covered(self, goal: Size, has_met: [Bool]) -> Bool {
  // Nothing but a certain match with a goal that was met can stand in for the goal itself.
  claim if result and not has_met[goal] {
    any other in 0..has_met.size { has_met[other] and are_same(@matches, goal, other) }
  }

  others = @counterparts[goal]
  has_met[goal] or (not others.is_empty() and others.all(other => has_met[other]))
}
