import ./matching
import ./samples { curriculum_of, reviews_heading }

// The matches that follow from these rows, or else the mistake.
fn matches_after(rows: Str) -> Text {
  both = curriculum_of(
    "7,A,Add fractions\n7,A,Draw",
    "7,B,Add two fractions\n8,C,Add three long fractions\n9,D,Draw",
  )
  verdicts = read("{reviews_heading}\n{rows}", both) catch problem { return problem.describe() }
  matching.pair_goals(both, verdicts).matches
    .map(
      pair => "{both.topic_of(pair.new_goal).name} {if pair.is_certain() { "yes" } else { "maybe" }}"
    )
    .join(", ")
}

const a_and_b = "7,A,Add fractions,7,B,Add two fractions"

test "only a verdict makes a suggestion certain, or removes it" {
  expect matches_after("") == "D yes, B maybe, C maybe"
  expect matches_after("{a_and_b},") == "D yes, B maybe, C maybe"
  expect matches_after("{a_and_b},Same\n{a_and_b},same") == "D yes, B yes, C maybe"
  expect matches_after("{a_and_b},different") == "D yes, C maybe"
}

test "a verdict overrules the wording" {
  expect matches_after("7,A,Draw,9,D,Draw,different") == "B maybe, C maybe"
  expect matches_after("7,A,Draw,9,D,Draw,same") == "D yes, B maybe, C maybe"
  expect matches_after("7,A,Draw,7,B,Add two fractions,same") == "D yes, B yes, B maybe, C maybe"
}

test "a verdict that's unclear, contradicted or out of date is refused" {
  expect matches_after("{a_and_b},probably")
    == `reviews.csv, row 2: the verdict must be same, different or blank, not "probably"`
  expect matches_after("{a_and_b},same\n{a_and_b},different")
    == "reviews.csv, row 3: an earlier row gives these goals the opposite verdict"
  expect matches_after("7,A,Draw,8,D,Draw,same")
    == `reviews.csv, row 2: "D" in new grade 8 has no goal "Draw"`
}

test "the sheet reads back, whatever a spreadsheet would make of its text" {
  text = each("=1+2", "-x, \"y\"", "'=a", "'a", "007", "a; @b", "a,'=b", "भिन्न")
  row = "7,\"{text.replace("\"", "\"\"")}\",\"{text.replace("\"", "\"\"")}\""
  both = curriculum_of(row, row)
  verdicts: Verdicts = Map.of_pairs([((0, 1), each(Verdict.all))])
  expect read(write(both, verdicts, []), both) == verdicts
}
