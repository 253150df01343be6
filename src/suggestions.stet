// Suggests matches between goals that are worded alike, for staff to review.
import ./curriculum { Curriculum }
import ./pairing { Match, Verdicts }
import ./schedule { Edition }
import ./wording

// How alike two goals must be. Topics of the same name are good evidence in themselves.
const least_percent = 50
const least_percent_for_namesakes = 25

data Candidate { goal: Size, grade: Int, topic_key: Text, key: Text, terms: Set<Text> }

// Each goal with no certain match gets the likeliest goals of the other syllabus, if any is alike
// enough. A goal that has a match with the same wording is spoken for, and isn't suggested.
pub fn suggest(curriculum: Curriculum, certain: [Match], verdicts: Verdicts) -> List<Match> {
  // However alike two goals are, a suggestion is only ever uncertain.
  claim every pair in result { pair.basis is :uncertain(_) }
  claim every pair in result { curriculum.is_old_and_new(pair.old_goal, pair.new_goal) }

  // No goal that's matched by its wording is suggested for another.
  claim every pair in result {
    every taken in certain {
      if taken.basis == :same_wording {
        pair.old_goal != taken.old_goal and pair.new_goal != taken.new_goal
      }
    }
  }

  matched = goals_in(certain)
  spoken_for = goals_in(certain.filter(pair => pair.basis == :same_wording))
  old_pool = Pool(curriculum, :outgoing, spoken_for)
  new_pool = Pool(curriculum, :incoming, spoken_for)

  var percents = Map<(Size, Size), Int>()
  for seeker in old_pool.candidates {
    if matched.has(seeker.goal) { continue }
    for (goal, percent) in new_pool.likeliest(seeker, other => verdicts.has((seeker.goal, other))) {
      percents[(seeker.goal, goal)] = percent
    }
  }

  for seeker in new_pool.candidates {
    invariant every pair, _ in percents { curriculum.is_old_and_new(pair.0, pair.1) }
    invariant every pair, _ in percents {
      not spoken_for.has(pair.0) and not spoken_for.has(pair.1)
    }

    if matched.has(seeker.goal) { continue }
    for (goal, percent) in old_pool.likeliest(seeker, other => verdicts.has((other, seeker.goal))) {
      percents[(goal, seeker.goal)] = percent
    }
  }

  percents.keys()
    .sorted()
    .map(pair => Match { old_goal: pair.0, new_goal: pair.1, basis: :uncertain(percents[pair]) })
}

fn goals_in(matches: [Match]) -> Set<Size> {
  claim every pair in matches { result.has(pair.old_goal) and result.has(pair.new_goal) }

  Set.of(matches.map(pair => pair.old_goal) + matches.map(pair => pair.new_goal))
}

// One syllabus's candidates, and for each term, the positions of those that have it.
type Pool { candidates: List<Candidate> = [], with_term: Map<Text, List<Size>> = Map() }

fn Pool.new(curriculum: Curriculum, edition: Edition, spoken_for: Set<Size>) -> Pool {
  claim every each in result.candidates {
    curriculum.is_goal_of(edition, each.goal) and not spoken_for.has(each.goal)
  }

  var pool = Pool {}
  for at, goal in curriculum.goals {
    topic = curriculum.topic_of(at)
    if topic.edition != edition or spoken_for.has(at) { continue }
    terms = wording.terms(goal.wording)
    for term in terms {
      pool.with_term.get_or_insert(term, []).push(pool.candidates.size)
    }

    pool.candidates.push(Candidate {
      goal: at,
      grade: topic.grade,
      topic_key: wording.key(topic.name),
      key: wording.key(goal.wording),
      terms,
    })
  }

  pool
}

// Returns goals, each with the percentage of its terms and the seeker's that they share. A tie goes
// to the same wording, then to a topic of the same name, and then to the nearest grade. Goals that
// still tie are all returned, since the order of the rows mustn't choose between them.
fn Pool.likeliest(self, seeker: Candidate, is_reviewed: fn(Size) -> Bool) -> List<(Size, Int)> {
  claim every found in result {
    any each in @candidates { each.goal == found.0 }
  }

  var shared = List.filled(@candidates.size, 0)
  for term in seeker.terms {
    for at in @with_term.get(term) else continue { shared[at] += 1 }
  }

  var best = List<(Size, Int)>(), best_rank = (0, false, false, 0)
  for at, other in @candidates {
    if shared[at] == 0 { continue }
    percent = 200 * shared[at] / (seeker.terms.size + other.terms.size)
    if percent < best_rank.0 { continue }  // This spares most goals the comparisons of text below.
    is_namesake = other.topic_key == seeker.topic_key
    if percent < if is_namesake { least_percent_for_namesakes } else { least_percent } { continue }

    is_same_wording = percent == 100 and other.key == seeker.key
    rank = (percent, is_same_wording, is_namesake, -(other.grade - seeker.grade).abs())
    if rank < best_rank or is_reviewed(other.goal) { continue }
    if rank > best_rank { best.clear() }
    best.push((other.goal, percent))
    best_rank = rank
  }

  best
}
