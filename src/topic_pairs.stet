// Pairs old topics with new ones, by the goals that they certainly share.
import ./curriculum { Curriculum }
import ./pairing { Pairing }

pub table Change     | label: Str {
  same_grade         | "same grade"
  moved              | "moved"
  split              | "split"
  combined           | "combined"
  split_and_combined | "split and combined"
  old_only           | "old only"
  new_only           | "new only"
}

// One topic of a pair, and how many of its goals the other topic has too.
pub data Share { topic: Size, shared_goals: Int, all_goals: Int }

// A topic that was split or combined is in several pairs. One with no partner is in a pair alone.
pub data TopicPair { change: Change, from: Share?, to: Share? }

table change_of(is_split: Bool, is_combined: Bool, has_moved: Bool) -> Change {
  true  | true  | _     => :split_and_combined
  true  | false | _     => :split
  false | true  | _     => :combined
  false | false | true  => :moved
  false | false | false => :same_grade
}

// Returns the pairs in the order of their old topics, and then the new topics that have no partner.
pub fn pair_topics(curriculum: Curriculum, pairing: Pairing) -> List<TopicPair> {
  tallies = tally(curriculum, pairing)
  var pairs = List<TopicPair>()
  for at, topic in curriculum.topics {
    own = tallies[at]
    if own.shared_with.is_empty() {
      alone = Share { topic: at, shared_goals: 0, all_goals: own.goal_count }
      pairs.push(match topic.edition {
        :outgoing => TopicPair { change: :old_only, from: alone, to: none }
        :incoming => TopicPair { change: :new_only, from: none, to: alone }
      })
    }

    if topic.edition == :incoming { continue }
    for partner in own.shared_with.keys().sorted() {
      other = tallies[partner]
      has_moved = topic.grade != curriculum.topics[partner].grade
      pairs.push(TopicPair {
        change: change_of(own.shared_with.size > 1, other.shared_with.size > 1, has_moved),
        from: Share {
          topic: at,
          shared_goals: own.shared_with[partner],
          all_goals: own.goal_count,
        },
        to: Share {
          topic: partner,
          shared_goals: other.shared_with[at],
          all_goals: other.goal_count,
        },
      })
    }
  }

  pairs
}

// How many goals a topic has, and how many of them have a counterpart in each other topic.
data Tally { goal_count: Int = 0, shared_with: Map<Size, Int> = Map() }

fn tally(curriculum: Curriculum, pairing: Pairing) -> List<Tally> {
  var tallies = List.filled(curriculum.topics.size, Tally {})
  for at, goal in curriculum.goals {
    edit own = tallies[goal.topic]
    own.goal_count += 1
    partners = Set.of(pairing.counterparts[at].map(other => curriculum.goals[other].topic))
    for partner in partners { own.shared_with.increment(partner) }
  }

  tallies
}
