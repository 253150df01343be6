import ./matching
import ./samples { curriculum_of }

fn side(curriculum: Curriculum, share: Share?) -> Text {
  known = share else return "-"
  "{curriculum.topics[known.topic].name} {known.shared_goals}/{known.all_goals}"
}

fn pairs(old_rows: Str, new_rows: Str) -> Text {
  both = curriculum_of(old_rows, new_rows)
  pair_topics(both, matching.pair_goals(both))
    .map(pair => "{pair.change.label}: {side(both, pair.from)} > {side(both, pair.to)}")
    .join(", ")
}

test "a topic is paired by its goals, and not by its name" {
  expect pairs("8,A,x\n8,A,y", "8,B,x") == "same grade: A 1/2 > B 1/1"
  expect pairs("9,A,x", "8,A,x") == "moved: A 1/1 > A 1/1"
  expect pairs("8,A,x", "8,A,y") == "old only: A 0/1 > -, new only: - > A 0/1"
}

test "a topic may be split, combined or both" {
  expect pairs("8,A,x\n8,A,y", "7,B,x\n9,C,y") == "split: A 1/2 > B 1/1, split: A 1/2 > C 1/1"
  expect pairs("7,A,x\n9,B,y", "8,C,x\n8,C,y") == "combined: A 1/1 > C 1/2, combined: B 1/1 > C 1/2"
  expect pairs("7,A,x\n7,A,y\n8,B,z", "7,C,x\n8,D,y\n8,D,z")
    == "split: A 1/2 > C 1/1, split and combined: A 1/2 > D 1/2, combined: B 1/1 > D 1/2"
}
