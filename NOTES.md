# Notes

## Open questions about the spec

1. **Which goals is a class owed?** The spec doesn't say what a gap is when a goal is in just one
   syllabus. A class is owed every goal of the syllabus under which it takes its last grade. A goal
   that's only in the other syllabus is bridged only if a topic that the class studies needs it.
   So if the last grade switches late, a class that took every other grade under the new syllabus is
   bridged in all that it dropped, even if the old one has no topics in that grade. Staff could
   instead say which syllabus is owed.
2. **When is a match certain?** Only when two goals have the same wording and it's clear which goes
   with which, or when staff have confirmed it. Similar wording is never enough, however close.
   But a vague goal such as "Solve word problems" does match between unrelated topics, if each
   syllabus has it once, and it isn't on the review sheet. Such matches could be listed for review.
3. **Does a topic need its prerequisites' prerequisites?** Yes, even if the class met the topic in
   between under the other syllabus. That may plan a lesson too many, but never one too few.
4. **Should there be a verdict `part`?** `same` means both "the whole goal" and "one of its parts".
   If staff confirm "Add fractions" for "Add and subtract fractions", and leave "Subtract fractions"
   blank, the first alone covers it and a gap is hidden. If a goal was taught in two grades and they
   confirm both, a class must meet both, and may get a false gap. A second verdict would tell these
   apart. Or an open suggestion could stop a confirmed goal from being covered.
5. **Should a topic inherit the prerequisites of the one that it's paired with?** It doesn't. If
   only the old syllabus says that Equations needs Expressions, their lessons under the new one may
   come in either order, and no missing prerequisite is listed.
6. **Should case count?** It doesn't, so "Write the letter A" and "Write the letter a" match, and in
   one topic they're one goal. Goals that differ in case could be uncertain matches instead.
7. **Should the command save the review sheet itself?** It only prints, so sending its output
   straight to reviews.csv loses every verdict. The sheet also leaves out columns that staff added,
   and their own rows that have no verdict yet.

## Rules that must always hold

1. A goal counts as taught only if the class meets it under the syllabus in force for its grade
   that year.
2. An uncertain match never counts as coverage. Only the same wording or the verdict `same` makes a
   match certain, and a pair marked `different` is never certain.
3. No class that's caught between the syllabuses is overlooked, and none of its gaps, repeats or
   missing prerequisites is left out.
4. A bridging lesson comes after its own prerequisites.
5. A bridging lesson comes before anything that depends on it.
6. With its bridging lessons, a class leaves school with no gap.
7. No bridging lesson teaches what the class has already covered.
8. Every bridging lesson fills a gap, or is a prerequisite of something that's taught in its grade.
9. No goal or prerequisite that staff gave is lost, or put under another topic.

## Other rules

- A class moves up one grade a year, from the lowest grade in either syllabus to the highest.
  switch.csv needs a year for each of those, and its other grades are ignored.
- The report has only the classes that meet both syllabuses.
- A gap is bridged at the start of the first later grade that the class takes under the gap's
  syllabus. Any other lesson is given at the start of the first grade that needs it. There's no
  limit on the lessons in one year.
- Gaps, repeats and missing prerequisites describe the class with no bridging. A goal that's bridged
  because it would come too late isn't listed as a repeat.
- A goal that combines several is listed and counted as a repeat once for each part that the class
  was taught earlier, with that part's wording.
- A missing prerequisite is listed once, for the first grade that needs it.
- To need a topic is to need all of its goals. A topic has only the prerequisites that its own
  syllabus gives it, and not those of the topic that it's paired with.
- A prerequisite in the same grade as its topic is taken to be taught first. One in a later grade,
  or a circle of them, is refused.
- Names and goals are compared without regard to case, extra spaces, a final full stop or invisible
  characters such as soft hyphens. A goal that's listed twice in one topic counts once.
- If several topics of one syllabus have a goal with the same wording, it only matches within topics
  of the same name. If there are several of those too, their grades must be unchanged.
- A goal with no certain match is offered the likeliest goal of the other syllabus, leaving out
  those matched by the same wording. They must share half of their words, or a quarter if their
  topics have the same name. One with its very wording comes first. Only English filler words and
  plurals are set aside.
- A verdict on a goal that's no longer in its syllabus is refused, and so are opposite verdicts.
- Columns may be in any order, and unknown ones and blank rows are ignored. A cell under no heading
  is refused, and so is a row that has more cells than the heading and text in an unknown column.
  Both are signs of a comma that's missing its quotes. There's no such sign if the row also leaves
  off its last cell, so then the rest of its text is read as that cell.
- Cells may be separated by commas, semicolons, tabs or bars, whichever the heading row uses.
- Only the first mistake is reported.
- A file that's a link out of the folder is refused, so each subject needs its own switch.csv. If
  reviews.csv is misnamed, or is a broken link within the folder, there are no verdicts.
