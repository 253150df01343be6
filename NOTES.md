# Notes

## Open questions about the spec

- **Should the report list a goal's confirmed parts in the syllabus's order?** In `[also misses …]`
  and under Repeats, they follow their first rows in reviews.csv. So a second `same` row for a pair,
  put above the first, can change that order, though no finding or lesson (rule 16). Sorting them
  would reword reports that are right today, so for now they stay as they are.

## Rules that must always hold

1. A goal counts as taught only if the class meets it under the syllabus in force for its grade
   that year.
2. An uncertain match never counts as coverage. Only the same wording or the verdict `same` makes a
   match certain, and a pair marked `different` is never certain. Whatever is covered would still be
   covered if there were no uncertain matches at all.
3. No class that's caught between the syllabuses is overlooked, and none of its gaps, repeats or
   missing prerequisites is left out.
4. A bridging lesson comes after its own prerequisites.
5. A bridging lesson comes before anything that depends on it.
6. With its bridging lessons, a class leaves school with no gap, except those that staff waived for
   it.
7. No bridging lesson teaches what the class has already covered.
8. Every bridging lesson fills a gap that isn't waived, or is a prerequisite of a topic in its
   grade, or of a lesson that fills such a gap in that grade or a later one.
9. No goal or prerequisite that staff gave is lost, or put under another topic.
10. Saving a new sheet as reviews.csv loses no verdict or note, and changes no result.
11. Whatever the limits, a class is bridged in the same goals, each once. None is sooner than it is
    without limits, or later than its latest grade.
12. No other way of letting goals wait, up to their latest grades, puts fewer over the limits.
13. The timetable and the report give the same lessons.
14. A waiver never hides a gap, and never counts as having taught it.
15. Reordering the rows of a syllabus never changes which matches are offered, or which gaps a class
    has.
16. Confirming a match that's already certain changes no result.
17. A waived gap is still bridged, as a prerequisite, if a topic that the class studies or another
    of its lessons needs it.

## Other rules

- A class moves up one grade a year, from the lowest grade in either syllabus to the highest.
  switch.csv needs a year for each of those, and its other grades are ignored.
- The report has only the classes that meet both syllabuses. Any year of four digits is accepted, so
  a mistyped 9999 gives thousands of them.
- A class is owed every goal of the syllabus under which it takes its last grade. A goal that's only
  in the other syllabus is bridged only if a topic that the class studies needs it. So if the last
  grade switches late, a class that took every other grade under the new syllabus is bridged in all
  that it dropped, even if the old one has no topics in that grade.
- A class covers a goal that it doesn't meet exactly when the goal has certain matches and the class
  meets one of them of each wording, and it also meets one of each other wording among the goal's
  uncertain matches. That holds for gaps, missing prerequisites and lessons alike.
- A gap's `[also misses …]` leaves out the wordings that the class has met in a certain match. If
  only uncertain matches are lacking, it ends `[may also need …, not yet reviewed]` instead, with
  the topics of each wording that's unmet.
- A gap's first chance is the first grade after its own that the class takes under its syllabus.
  Without limits, it's bridged at the start of that grade, unless it's waived. Any other lesson is
  given at the start of the first grade that needs it.
- A row of waivers.csv waives a class's gaps in its topic if it has no `from grade`, or their first
  chance is in that grade or later, whatever the limits. It waives nothing in a topic that's paired
  with that one, or that needs it, or that it needs.
- A waived gap that's bridged as a prerequisite is still marked `[waived]` under Gaps. Its lesson is
  counted, limited and timetabled like any other.
- waivers.csv is read by every command. A topic that isn't in that syllabus and grade is refused,
  even if the grade is outside the syllabuses. So is a topic that's listed twice, even if the rows
  agree, and a file with no heading row.
- With limits, a goal may wait from there until its latest grade. That's the first one in which a
  topic that the class studies needs it, or after which the class changes syllabus or leaves.
- Each grade takes the goals that are due or waiting, earliest latest grade first, and then in their
  order without limits, until it's full. A goal in its latest grade is taken even so.
- A grade's goals are listed in their order without limits, and those after the limit are over it.
  Neighbors from one topic share a number. So a topic has two numbers in one grade if its goals fell
  due in different grades, and another topic's come between them.
- limits.csv is read by every command. A row for a grade below or above all those of the syllabuses
  is ignored, whatever its year and limit. A grade between them counts, even if it has no topics.
  A blank limit is refused, and so is a file with no heading row.
- Gaps, repeats and missing prerequisites describe the class with no bridging. A goal that's bridged
  because it would come too late isn't listed as a repeat.
- A goal is listed and counted as a repeat once for each certain match that the class was taught
  earlier. It's marked `[in part: …]` exactly when that earlier goal alone wouldn't cover it.
- A missing prerequisite is listed once, for the first grade that needs it.
- To need a topic is to need all of its goals, and its prerequisites too, even if the class met that
  topic under the other syllabus.
- A topic has only the prerequisites that its own syllabus gives it, and not those of the topic that
  it's paired with. If the old syllabus has prerequisites and the new one has none, the report says
  so above the first class's heading. With no class to report, it doesn't.
- A prerequisite in the same grade as its topic is taken to be taught first. One in a later grade,
  or a circle of them, is refused.
- Names and goals are compared without regard to case, extra spaces, a final full stop or invisible
  characters such as soft hyphens. So "Write the letter A" and "Write the letter a" match. A goal
  that's listed twice in one topic counts once.
- Similar wording is never enough for a certain match, however close. The same wording is, if each
  syllabus has it once, even for a vague goal such as "Solve word problems" in unrelated topics.
  Such a match isn't offered for review.
- If several topics of one syllabus have a goal with the same wording, it only matches within topics
  of the same name. If there are several of those too, their grades must be unchanged.
- A goal with no certain match is offered the likeliest goals of the other syllabus, leaving out
  those matched by the same wording, even if that match is marked `same` too. They must share half
  of their words, or a quarter if their topics have the same name. Only English filler words and
  regular plurals are set aside. Among goals that are equally alike, to a whole percent, its very
  wording comes first, then a topic of the same name, and then the nearest grade. Those that still
  tie are all offered.
- Confirming one part of a goal withdraws the matches that the goal itself was offered, unless the
  other goal is offered it too. A withdrawn match makes no gap.
- A verdict on a goal that's no longer in its syllabus is refused, and so are opposite verdicts.
- A row of reviews.csv is first read without the `'` marks that a sheet adds. If that doesn't name
  two goals, each topic and goal is taken as it's spelled, or else without its marks. So if a topic
  has both `=a` and `'=a`, write `''=a` for the second, as the sheet does. A name that isn't found
  is quoted as the row has it.
- A new sheet has the other named columns of reviews.csv after `verdict`, in order. It begins with
  each row that has a verdict or text in one of those, in order, even a duplicate. Then come the
  other uncertain matches. A row with no verdict decides nothing, and is kept even if its goals are
  gone. Goals that are still there are spelled as in their syllabuses.
- Notes and their headings keep their text, with its spacing and line breaks. But what could run as
  a formula gains a `'`, once, and control characters other than tabs and line breaks become spaces.
- `review` only prints, so sending its output straight to reviews.csv loses all that was there.
- Columns may be in any order, and unknown ones and blank rows change no result. A cell under no
  heading is refused, and so is a row that has more cells than the heading and text in an unknown
  column. Both are signs of a comma that's missing its quotes. There's no such sign if the row also
  leaves off its last cell, so then the rest of its text is read as that cell.
- If waivers.csv has no `from grade` column, or limits.csv no `year` column, the first unknown
  column that has a heading is refused, even with no rows. A missing required column comes first.
- Cells may be separated by commas, semicolons, tabs or bars, whichever the heading row uses.
- Only the first mistake is reported.
- A file that's a link out of the folder is refused, so each subject needs its own switch.csv. If
  reviews.csv, limits.csv or waivers.csv is misnamed, or is a broken link within the folder, there
  are no verdicts, no limits or no waivers.
