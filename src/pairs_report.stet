// The text that `changeover pairs` prints.
import unicode
import ./changeover { Changeover }
import ./curriculum { Curriculum }
import ./topic_pairs { Share }

pub fn render(changeover: Changeover) -> Text {
  topic_table(changeover) + uncertain_list(changeover)
}

fn topic_table(changeover: Changeover) -> Text {
  var rows: List<List<Text>> = [
    ["Change", "Grade", "Old topic", "Goals", "Grade", "New topic", "Goals"],
  ]
  for pair in topic_pairs.pair_topics(changeover.curriculum, changeover.pairing) {
    var row: List<Text> = [pair.change.label]
    row += share_cells(changeover.curriculum, pair.from)
    row += share_cells(changeover.curriculum, pair.to)
    rows.push(row)
  }

  unicode.format_table(rows, [])
}

fn share_cells(curriculum: Curriculum, side: Share?) -> List<Text> {
  share = side else return ["", "", ""]
  topic = curriculum.topics[share.topic]
  ["{topic.grade}", topic.name, "{share.shared_goals} of {share.all_goals}"]
}

fn uncertain_list(changeover: Changeover) -> Text {
  var list = ""
  for pair in changeover.pairing.matches {
    :uncertain(percent) = pair.basis else continue
    list += "\n  {percent}% alike\n"
    for goal in [pair.old_goal, pair.new_goal] {
      topic = changeover.curriculum.topic_of(goal)
      list += "    {topic.label()}: {changeover.curriculum.goals[goal].wording}\n"
    }
  }

  if list.is_empty() {
    ""
  } else {
    "\nUncertain matches, which don't count as coverage:\n{list}"
  }
}
