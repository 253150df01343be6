// Which goals of the two syllabuses are the same, and so when meeting one covers another.

// What staff said of an old goal and a new one.
pub type Verdict = same | different

// The verdict on each old goal and new goal that have one.
pub type Verdicts = Map<(Size, Size), Verdict>

pub type Basis =
  | same_wording
  | confirmed                // Staff said that they're the same, and the wording alone wouldn't.
  | uncertain(percent: Int)  // This much of their wording is alike.

pub data Match { old_goal: Size, new_goal: Size, basis: Basis }

pub fn Match.is_certain(self) -> Bool { @basis is :same_wording | :confirmed }

pub spec fn are_same(matches: [Match], goal: Int, other: Int) -> Bool {
  any pair in matches {
    pair.basis is not :uncertain(_)
      and ((pair.old_goal == goal and pair.new_goal == other)
        or (pair.new_goal == goal and pair.old_goal == other))
  }
}

pub spec fn may_be_same(matches: [Match], goal: Int, other: Int) -> Bool {
  any pair in matches {
    pair.basis is :uncertain(_)
      and ((pair.old_goal == goal and pair.new_goal == other)
        or (pair.new_goal == goal and pair.old_goal == other))
  }
}

// The last three lists have an item for each goal.
pub type Pairing {
  pub readonly matches: List<Match>,
  pub readonly wordings: List<Text>,            // The key of its wording.
  pub readonly counterparts: List<List<Size>>,  // The goals that it certainly matches.
  pub readonly lookalikes: List<List<Size>>,    // Its uncertain matches.
}
  claim @wordings.size == @counterparts.size and @lookalikes.size == @counterparts.size

  // An uncertain match never makes a counterpart, and a certain one always does.
  claim every goal, others in @counterparts {
    every other in others {
      other < @counterparts.size and are_same(@matches, goal, other)
    }
  }
  claim every pair in @matches {
    pair.old_goal < @counterparts.size
      and pair.new_goal < @counterparts.size
      and (pair.basis is :uncertain(_)
        or (@counterparts[pair.old_goal].has(pair.new_goal)
          and @counterparts[pair.new_goal].has(pair.old_goal)))
  }

  // The lookalikes are just the uncertain matches.
  claim every goal, others in @lookalikes {
    every other in others {
      other < @lookalikes.size and may_be_same(@matches, goal, other)
    }
  }
  claim every pair in @matches {
    if pair.basis is :uncertain(_) {
      @lookalikes[pair.old_goal].has(pair.new_goal)
        and @lookalikes[pair.new_goal].has(pair.old_goal)
    }
  }

pub fn Pairing.new(take wordings: List<Text>, matches: [Match]) -> Pairing {
  require every pair in matches {
    pair.old_goal < wordings.size and pair.new_goal < wordings.size
  }

  claim result.matches == matches and result.wordings == old wordings

  var counterparts = List.filled(wordings.size, List<Size>())
  var lookalikes = List.filled(wordings.size, List<Size>())
  for pair in matches {
    edit lists = if pair.is_certain() { counterparts } else { lookalikes }
    lists[pair.old_goal].push(pair.new_goal)
    lists[pair.new_goal].push(pair.old_goal)
  }

  Pairing { matches, wordings, counterparts, lookalikes }
}

// The rule of coverage. A goal that isn't met needs certain matches, one met of each wording. Each
// other wording among its uncertain matches may prove to be another part, so one of those too.
pub spec fn Pairing.covers(self, goal: Int, has_met: fn(Int) -> Bool) -> Bool {
  if not 0 <= goal < @wordings.size { return false }
  certain = @counterparts[goal]
  uncertain = @lookalikes[goal]
  has_met(goal)
    or (certain.size > 0
      and (every part in certain { @has_wording_of(part, certain, has_met) })
      and every part in uncertain {
        @has_wording_of(part, certain, _ => true) or @has_wording_of(part, uncertain, has_met)
      })
}

// Whether any of these goals passes a test, and is worded as `part` is.
pub spec fn Pairing.has_wording_of(
  self,
  part: Int,
  goals: [Size],
  passes: fn(Int) -> Bool,
) -> Bool {
  any goal in goals { passes(goal) and @wordings.get(goal) == @wordings.get(part) }
}

pub fn Pairing.is_covered(self, goal: Size, has_met: fn(Int) -> Bool) -> Bool {
  require goal < @wordings.size
  claim result == @covers(goal, has_met)

  // Nothing but a certain match with a goal that was met can stand in for the goal itself.
  claim if result and not has_met(goal) {
    any other in 0..@wordings.size { has_met(other) and are_same(@matches, goal, other) }
  }

  // No gap is hidden. The pupils have met the wording of all that may be a part of the goal.
  claim if result and not has_met(goal) {
    every part in 0..@wordings.size {
      if are_same(@matches, goal, part) or may_be_same(@matches, goal, part) {
        any other in 0..@wordings.size { has_met(other) and @wordings[other] == @wordings[part] }
      }
    }
  }

  // No gap is false. If all of a goal's matches are worded alike, any certain one is enough.
  claim every met in 0..@wordings.size {
    if has_met(met) and are_same(@matches, goal, met) and not result {
      any part in 0..@wordings.size {
        (are_same(@matches, goal, part) or may_be_same(@matches, goal, part))
          and @wordings[part] != @wordings[met]
      }
    }
  }

  has_met(goal)
    or (not @counterparts[goal].is_empty()
      and @missed_parts(goal, has_met).is_empty()
      and @missed_possible_parts(goal, has_met).is_empty())
}

// A goal's certain matches, of each wording that the pupils haven't met in any of them.
pub fn Pairing.missed_parts(self, goal: Size, has_met: fn(Int) -> Bool) -> List<Size> {
  require goal < @wordings.size
  claim result.is_empty()
    == every part in @counterparts[goal] { @has_wording_of(part, @counterparts[goal], has_met) }

  certain = @counterparts[goal]
  @worded_unlike(certain, certain, has_met)
}

// The same for its uncertain matches, leaving out those that are worded as a certain one is.
pub fn Pairing.missed_possible_parts(self, goal: Size, has_met: fn(Int) -> Bool) -> List<Size> {
  require goal < @wordings.size
  claim result.is_empty() == every part in @lookalikes[goal] {
    @has_wording_of(part, @counterparts[goal], _ => true)
      or @has_wording_of(part, @lookalikes[goal], has_met)
  }

  uncertain = @lookalikes[goal]
  @worded_unlike(@worded_unlike(uncertain, @counterparts[goal], _ => true), uncertain, has_met)
}

// Those of `parts` whose wording isn't that of any of `goals` that passes a test.
fn Pairing.worded_unlike(
  self,
  parts: [Size],
  goals: [Size],
  passes: fn(Int) -> Bool,
) -> List<Size> {
  proved require every part in parts { part < @wordings.size }
  proved require every goal in goals { goal < @wordings.size }
  claim every part in result { parts.has(part) and not @has_wording_of(part, goals, passes) }
  claim every part in parts { result.has(part) or @has_wording_of(part, goals, passes) }

  if parts.is_empty() { return [] }
  var known = Set<Str>()
  for goal in goals {
    if passes(goal) { known.add(@wordings[goal]) }
  }

  parts.filter(part => not known.has(@wordings[part]))
}

// Whatever is covered would still be covered if there were no uncertain matches at all.
pub proof fn uncertain_matches_cover_nothing(pairing: Pairing, without: Pairing, met: [Int]) {
  require without.wordings == pairing.wordings
  require without.matches == pairing.matches.filter(pair => pair.basis is not :uncertain(_))
  claim every goal in 0..pairing.wordings.size {
    if pairing.covers(goal, other => met.has(other)) {
      without.covers(goal, other => met.has(other))
    }
  }

  prove every goal, others in pairing.counterparts {
    every other in others { without.counterparts[goal].has(other) }
  }

  prove every goal, others in without.counterparts {
    every other in others { pairing.counterparts[goal].has(other) }
  }

  prove every others in without.lookalikes { others.size == 0 }
}
