// Suggests matches between goals that are worded alike, for staff to review.
import ./curriculum { Curriculum }
import ./pairing { Match, Verdicts }
import ./schedule { Edition }
import ./wording

// How alike two goals must be. Topics of the same name are good evidence in themselves.
const least_percent = 50
const least_percent_for_namesakes = 25

data Candidate { goal: Size, grade: Int, topic_key: Text, key: Text, terms: Set<Text> }

// How likely a match is. Ranks are compared field by field, and the greater is the likelier.
data Rank {
  percent: Int,  // How much of their terms the goals share.
  is_same_wording: Bool,
  is_namesake: Bool,  // Whether their topics have the same name.
  nearness: Int,  // This is 0 in the same grade, and one less for each grade that they're apart.
}

Rank is Ordered

// Any match that's alike enough outranks this.
const no_match = Rank { percent: 0, is_same_wording: false, is_namesake: false, nearness: 0 }

// Each goal with no certain match gets the likeliest goals of the other syllabus, if any is alike
// enough. A goal that has a match with the same wording is spoken for, and isn't suggested.
pub fn suggest(curriculum: Curriculum, certain: [Match], verdicts: Verdicts) -> List<Match> {
  // However alike two goals are, a suggestion is only ever uncertain.
  claim every pair in result { pair.basis is :uncertain(_) }
  claim every pair in result { curriculum.is_old_and_new(pair.old_goal, pair.new_goal) }

  // No goal that's matched by its wording is suggested for another.
  claim every pair in result {
    every taken in certain {
      if taken.basis == :same_wording {
        pair.old_goal != taken.old_goal and pair.new_goal != taken.new_goal
      }
    }
  }

  matched = goals_in(certain)
  spoken_for = goals_in(certain.filter(pair => pair.basis == :same_wording))
  old_pool = Pool(curriculum, :outgoing, spoken_for)
  new_pool = Pool(curriculum, :incoming, spoken_for)

  var percents = Map<(Size, Size), Int>()
  old_pool.seek_in(new_pool, (seeker, found) => (seeker, found), matched, verdicts, edit percents)
  new_pool.seek_in(old_pool, (seeker, found) => (found, seeker), matched, verdicts, edit percents)
  percents.keys()
    .sorted()
    .map(pair => Match { old_goal: pair.0, new_goal: pair.1, basis: :uncertain(percents[pair]) })
}

fn goals_in(matches: [Match]) -> Set<Size> {
  claim every pair in matches { result.has(pair.old_goal) and result.has(pair.new_goal) }

  Set.of(matches.map(pair => pair.old_goal) + matches.map(pair => pair.new_goal))
}

// One syllabus's candidates, and for each term, the positions of those that have it.
type Pool { candidates: List<Candidate> = [], with_term: Map<Text, List<Size>> = Map() }

fn Pool.new(curriculum: Curriculum, edition: Edition, spoken_for: Set<Size>) -> Pool {
  claim every each in result.candidates {
    curriculum.is_goal_of(edition, each.goal) and not spoken_for.has(each.goal)
  }

  var pool = Pool {}
  for at, goal in curriculum.goals {
    topic = curriculum.topic_of(at)
    if topic.edition != edition or spoken_for.has(at) { continue }
    terms = wording.terms(goal.wording)
    for term in terms {
      pool.with_term.get_or_insert(term, []).push(pool.candidates.size)
    }

    pool.candidates.push(Candidate {
      goal: at,
      grade: topic.grade,
      topic_key: wording.key(topic.name),
      key: wording.key(goal.wording),
      terms,
    })
  }

  pool
}

// Offers each of this pool's goals that isn't matched its likeliest in the other pool.
// `old_and_new` puts the old goal of the two first, so a match that's found from both sides is
// listed once. It's a parameter so that the search, which is the slowest step, needn't test the
// syllabus.
fn Pool.seek_in(
  self,
  other: Pool,
  old_and_new: fn(Size, Size) -> (Size, Size),
  matched: Set<Size>,
  verdicts: Verdicts,
  edit percents: Map<(Size, Size), Int>,
) {
  claim every pair, _ in percents {
    (old percents).has(pair) or any seeker in @candidates {
      any found in other.candidates { pair == old_and_new(seeker.goal, found.goal) }
    }
  }

  for seeker in @candidates {
    if matched.has(seeker.goal) { continue }
    likeliest = other.likeliest(seeker, goal => verdicts.has(old_and_new(seeker.goal, goal)))
    for (goal, percent) in likeliest { percents[old_and_new(seeker.goal, goal)] = percent }
  }
}

// Returns the goals of the highest rank, each with its percentage. Goals that tie are all returned,
// since the order of the rows mustn't choose between them.
fn Pool.likeliest(self, seeker: Candidate, is_reviewed: fn(Size) -> Bool) -> List<(Size, Int)> {
  claim every found in result {
    any each in @candidates { each.goal == found.0 }
  }

  var shared = List.filled(@candidates.size, 0)
  for term in seeker.terms {
    for at in @with_term.get(term) else continue { shared[at] += 1 }
  }

  var best = List<(Size, Int)>(), best_rank = no_match
  for at, other in @candidates {
    if shared[at] == 0 { continue }
    percent = 200 * shared[at] / (seeker.terms.size + other.terms.size)

    // This spares most goals the comparisons of text below.
    if percent < best_rank.percent { continue }
    is_namesake = other.topic_key == seeker.topic_key
    if percent < if is_namesake { least_percent_for_namesakes } else { least_percent } { continue }

    rank = Rank {
      percent,
      is_same_wording: percent == 100 and other.key == seeker.key,
      is_namesake,
      nearness: -(other.grade - seeker.grade).abs(),
    }

    if rank < best_rank or is_reviewed(other.goal) { continue }
    if rank != best_rank {
      best.clear()
      best_rank = rank
    }

    best.push((other.goal, percent))
  }

  best
}
