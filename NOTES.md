# Notes

## Rules that must always hold

1. A goal counts as taught only if the class meets it under the syllabus in force for its grade
   that year.
2. An uncertain match never counts as coverage. Only the same wording or the verdict `same` makes a
   match certain, and a pair marked `different` is never certain. Whatever is covered would still be
   covered if there were no uncertain matches at all.
3. No class that's caught between the syllabuses is overlooked, and none of its gaps, repeats or
   missing prerequisites is left out.
4. A bridging lesson comes after its own prerequisites, and before anything that depends on it. It
   never teaches what the class has already covered.
5. With its bridging lessons, a class leaves school with no gap, except those that staff waived for
   it. Every lesson fills a gap that isn't waived, or is a prerequisite of a topic in its grade, or
   of a lesson that fills such a gap in that grade or a later one. A waiver never hides a gap, never
   counts as having taught it, and waives nothing in a topic that's paired with its own, needs it or
   is needed by it. So a waived gap is still bridged, as a prerequisite, if a topic that the class
   studies or another of its lessons needs it. That lesson is counted, limited and timetabled like
   any other.
6. Whatever the limits, a class is bridged in the same goals, each once. None is sooner than it is
   without limits, or later than its latest grade, and no other way of letting them wait that long
   puts fewer over the limits. Each grade takes the goals that are due or waiting, earliest latest
   grade first and then in their order without limits, until it's full. It lists its goals in their
   order without limits, and those after the limit are over it.
7. The timetable and the report give the same lessons.
8. No goal or prerequisite that staff gave is lost, or put under another topic.
9. Reordering the rows of a syllabus never changes which matches are offered, or which gaps a class
   has.
10. Saving a new sheet as reviews.csv loses no verdict or note, and changes no result.
11. Confirming a match that's already certain changes no result.

## Other rules

### Classes and their findings

- switch.csv needs a year for every grade from the lowest in either syllabus to the highest, and its
  other grades are ignored. Any year of four digits is accepted, so a mistyped 9999 gives thousands
  of classes.
- A goal that's only in the syllabus that a class doesn't finish under is bridged only if a topic
  that the class studies needs it. If the last grade switches late, a class that took every other
  grade under the new syllabus is bridged in all that it dropped, even if the old one has no topics
  in that grade.
- Gaps, repeats and missing prerequisites describe the class with no bridging. A goal that's bridged
  because it would come too late isn't listed as a repeat.
- A gap's `[also misses …]` leaves out the wordings that the class has met in a certain match. If
  only uncertain matches are lacking, its `[may also need …]` has the topics of each unmet wording.
- A goal is listed and counted as a repeat once for each certain match that the class was taught
  earlier. It's marked `[in part: …]` exactly when that earlier goal alone wouldn't cover it.
- A goal's confirmed parts are listed in the order of their first rows in reviews.csv. That order
  isn't a "result" in rule 11, on confirming a certain match.
- To need a topic is to need all of its goals, and its prerequisites too, even if the class met that
  topic under the other syllabus. A missing prerequisite is listed once, for the first grade that
  needs it.
- The warning that only the old syllabus has prerequisites is above the first class's heading. With
  no class to report, there's no warning.

### Lessons

- Without limits, a gap that isn't waived is bridged at its first chance, unless other lessons have
  covered it by then. Any other lesson is given at the start of the first grade that needs it.
- Neighboring goals from one topic share a number. So a topic has two numbers in one grade if its
  goals fell due in different grades, and another topic's come between them.

### Matches

- Names and goals are compared without regard to case, extra spaces, a final full stop or invisible
  characters such as soft hyphens. So "Write the letter A" and "Write the letter a" match. A goal
  that's listed twice in one topic counts once.
- The same wording is a certain match if each syllabus has it once, even for a vague goal such as
  "Solve word problems" in unrelated topics. Such a match isn't offered for review. If several
  topics of one syllabus have the wording, it only matches within topics of the same name. If there
  are several of those too, their grades must be unchanged.
- A goal's likeliest matches leave out the goals that are matched by the same wording, even if that
  match is marked `same` too. They must share half of their words with it, or a quarter if their
  topics have the same name. Only English filler words and regular plurals are set aside. Among
  goals that are equally alike, to a whole percent, its very wording comes first, then a topic of
  the same name, and then the nearest grade.

### The review sheet

- A verdict on a goal that's no longer in its syllabus is refused, and so are opposite verdicts.
- A row is first read without the `'` marks that a sheet adds. If that doesn't name two goals, each
  topic and goal is taken as it's spelled, or else without its marks. So if a topic has both `=a`
  and `'=a`, write `''=a` for the second, as the sheet does. A name that isn't found is quoted as
  the row has it.
- A new sheet keeps staff's rows and columns in order, even a duplicate row, and then has the other
  uncertain matches. A row with a note and no verdict decides nothing, and is kept even if its goals
  are gone. Goals that are still there are spelled as in their syllabuses.
- Notes and their headings keep their text, with its spacing and line breaks. But what could run as
  a formula gains a `'`, once, and control characters other than tabs and line breaks become spaces.

### Reading the files

- Every command reads every file. A file with no heading row is refused, even an optional one. Only
  the first mistake is reported.
- Cells may be separated by commas, semicolons, tabs or bars, whichever the heading row uses.
- Columns may be in any order, and unknown ones and blank rows change no result. A cell under no
  heading is refused, and so is a row that has more cells than the heading and text in an unknown
  column. Both are signs of a comma that's missing its quotes. There's no such sign if the row also
  leaves off its last cell, so then the rest of its text is read as that cell.
- If waivers.csv has no `from grade` column, or limits.csv no `year` column, the first unknown
  column that has a heading is refused, even with no rows. A missing required column comes first.
- A prerequisite in a later grade than its topic is refused, and so is a circle of them.
- In limits.csv, a row for a grade below or above all those of the syllabuses is ignored, whatever
  its year and limit. A grade between them counts, even if it has no topics. A blank limit is
  refused.
- In waivers.csv, a topic that isn't in that syllabus and grade is refused, even if the grade is
  outside the syllabuses. So is a topic that's listed twice, even if the rows agree.
- A file that's a link out of the folder is refused, so each subject needs its own switch.csv. If
  reviews.csv, limits.csv or waivers.csv is misnamed, or is a broken link within the folder, there
  are no verdicts, no limits or no waivers.
