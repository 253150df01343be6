# Syllabus Changeover Gaps

When a topic moves from grade 9 to grade 8, the pupils caught between the two syllabuses may never
study it. `changeover` pairs the old and new topics by their learning goals, follows each class
through school, and lists its gaps, repeats, missing prerequisites and bridging lessons.

## Running it

    stet build -o tmp/changeover
    tmp/changeover pairs example      # which topics moved, or were split or combined
    tmp/changeover review example     # the uncertain matches, as a sheet to fill in
    tmp/changeover report example     # what each class misses or repeats, and how to bridge it
    tmp/changeover timetable example  # every class's bridging lessons, as one sheet

Part of the report for one class:

    Grade     7     8     9     10
    Year      2026  2027  2028  2029
    Syllabus  old   new   new   new

    Gaps
      Expressions (new grade 7)
        - Simplify an expression by collecting like terms [also misses Expressions (old grade 8)]
    ...
    Bridging lessons
      1. At the start of grade 8, in 2027: Expressions (new grade 7)
        - Simplify an expression by collecting like terms

It only reads files. It exits with 0 when it has printed its results, whether or not there are gaps,
1 for a mistake in a file, 2 for a wrong command or a file that it can't read, and 3 if it couldn't
write its output. If a pipe closes early, as with `| head`, it exits quietly with 141.

## What to supply

A folder like [example/](example), of CSV files in UTF-8, each with a heading row.

| File | Columns | Has a row for |
|-|-|-|
| old.csv, new.csv | grade, topic, goal | each learning goal |
| prerequisites.csv | syllabus, topic, prerequisite | each topic that another needs, in the `old` or the `new` syllabus. It may have no rows |
| switch.csv | grade, year | each grade, with the first year in which it uses the new syllabus |
| reviews.csv (optional) | see below | each match that staff have reviewed |
| limits.csv (optional) | grade, limit, and optionally year | each grade that has only so much time for bridging |
| waivers.csv (optional) | syllabus, grade, topic, and optionally from grade | each topic whose gaps aren't worth bridging |

A grade is a number from 0 to 99, so write kindergarten as 0. Write the school year 2027–28 as 2027.
If several grades have a topic of the same name, tell them apart in prerequisites.csv with the
columns `topic grade` and `prerequisite grade`. Give each syllabus its own prerequisites, since one
never borrows the other's. The report warns you if only the old one has any.

You can add columns of notes to any file. But limits.csv must then have its `year` column, and
waivers.csv its `from grade`, even if blank, so that a misspelled heading isn't taken for notes.

## Reviewing uncertain matches

Goals with the same wording match, unless several topics share it and it's unclear which goes with
which. Those, and goals with similar wording, are *uncertain* matches. They never count as coverage,
so a goal that depends on one stays a gap until staff confirm it.

In suggesting matches, a word and its regular English plural count as one, as with box and boxes, or
property and properties. The rule ignores any e's and s's at the end of a word, and then reads a
final i as y, and zz as z. So it joins some unrelated words, such as plan and plane, and **it misses
irregular plurals,** such as vertex and vertices, or half and halves. Add a row for such a match
yourself. A plural never makes a match certain.

A goal with no certain match is offered its likeliest one, or all of those that tie. So **many goals
that are worded alike make a long sheet.** If one grade of each syllabus has "Solve word problems"
in 30 topics, and none of them keeps its name, that's 900 rows.

1. Run `tmp/changeover review example > tmp/sheet.csv`. Don't send it straight to reviews.csv, which
   your shell would empty first.
2. In the `verdict` column, write `same` or `different`, or leave it blank. You can add rows for
   matches that weren't suggested, or to reject one whose wording is the same. Spell their topics
   and goals as the syllabuses do. Writing `same` for a match that's already certain changes no
   result.
3. Save the sheet in the folder as reviews.csv. The next sheet begins with your rows that have a
   verdict or a note, and keeps any named columns that you added, after `verdict`.

If a goal was split, or several were combined, write `same` for each part. **`same` on goals of
different wordings means that together they make up the whole,** so where the parts don't add up,
write `different`. To cover the whole, a class must meet a confirmed goal of each wording, so a goal
that was taught in two grades need only be met once. A repeat of one part is marked `[in part: …]`.

An uncertain match of another wording may prove to be one more part. Until you've reviewed it, a
class that misses it has a gap, marked `[may also need …, not yet reviewed]`. But a blank row only
has that effect while it's still suggested. Once you confirm one part, another stays suggested only
if it has no certain match, and the whole goal is among its likeliest. So review a goal's parts
together.

## Fitting the lessons into the teaching time

Without limits, each goal is bridged in the first year that it can be. To spread them out, say in
limits.csv how many goals a grade can bridge in one year, from 0 to 9999. **Limits count goals, not
hours.** A row with a year holds for that year alone, and overrides the grade's row without one.
Where no row applies, there's no limit.

    grade,year,limit
    9,,2
    10,,2
    10,2028,1

A class is bridged in the same goals as before, but each may wait until its *latest grade*: the
first in which one of the class's topics needs it, or else the class's last. **No lesson waits past
a change of syllabus,** even if a later grade has room. Each grade takes its most urgent goals
first. A goal that has reached its latest grade is taken even past the limit, and is marked.

With that file in a copy of example/, the summary gains the column `Over limit`, and one class has:

    Grade     7     8     9     10
    Year      2025  2026  2027  2028
    Syllabus  old   old   new   new
    Limit     -     -     2     1
    Bridged   0     0     2     2
    ...
    Bridging lessons
      1. At the start of grade 9, in 2027: Linear equations (new grade 8)
        - Solve a linear equation in one unknown
        - Write an equation for a word problem
      2. At the start of grade 10, in 2028: Area (new grade 8)
        - Calculate the area of a triangle
      3. At the start of grade 10, in 2028: Right triangles (new grade 8)
        - Find a missing side with Pythagoras' theorem [over the limit]

## Waiving a gap

To let classes leave school without a topic's goals, list the topic in waivers.csv. If `from grade`
is blank or left out, the row holds for every class. Otherwise it holds for a class whose *first
chance* to bridge the topic is in that grade or later. That's the first grade after the topic's own
that the class takes under the topic's syllabus, whatever the limits. So a gap that isn't waived may
still wait past `from grade`.

    syllabus,grade,topic,from grade
    new,8,Area,9

With that file in a copy of example/, the class that starts in 2025 still has four gaps, but only
three goals to bridge:

    Gaps
      ...
      Area (new grade 8)
        - Calculate the area of a triangle [uncertain match with Triangles (old grade 8), not counted] [waived]

A waived gap gets no lesson to fill it, so it uses none of a limit and isn't in the timetable. But
**a waiver doesn't count as teaching.** If one of the class's topics or other lessons needs the
goal, it's still bridged, as a prerequisite, though it's marked `[waived]` under Gaps. In example/,
waiving Right triangles only puts its lesson off until grade 10, when Trigonometry needs it.

## The timetable

`timetable` prints the report's lessons for a spreadsheet, with or without limits.csv. It has a row
for each goal, by year and then by grade. `lesson` is the report's number, the next three columns
say where the goal comes from, and `latest year` is when the class takes the goal's latest grade.
With the limits above, and no waivers:

    year,grade,lesson,syllabus,topic grade,topic,goal,latest year,over limit
    2027,8,1,new,7,Expressions,Simplify an expression by collecting like terms,2027,
    2027,9,1,new,8,Linear equations,Solve a linear equation in one unknown,2027,
    2027,9,1,new,8,Linear equations,Write an equation for a word problem,2027,
    2028,10,2,new,8,Area,Calculate the area of a triangle,2028,
    2028,10,3,new,8,Right triangles,Find a missing side with Pythagoras' theorem,2028,yes

## What's proved, and what's tested

Proved for any topics, verdicts, switch years, limits and waivers, whenever the program returns an
answer:

- **Ordering.** Putting the topics in teaching order keeps every one, with just its own goals and
  its own prerequisites.
- **Matches.** A pair of goals marked `same` is always a certain match, and one marked `different`
  never is. With no verdict, a match is certain only if the goals have the same wording and clearly
  go together, as NOTES.md defines that. It always is if no other goal has that wording, or if
  their topics share a name and no other goal under that name has it. In those two cases, neither
  goal has an uncertain match, whether the pair is marked `same` or has no verdict.
- **Coverage.** A goal counts as taught exactly when its syllabus is in force for its grade in the
  year that the class takes that grade. Any other goal is covered exactly when it has certain
  matches, and the class meets one of each wording among them, and one of each other wording among
  its uncertain matches. Parts that are worded alike count as one, even in different topics.
  Whatever is covered would still be covered with no uncertain matches.
- **Classes.** The classes that are followed are exactly those that meet both syllabuses. No other
  class has a gap, a repeat or a missing prerequisite.
- **Findings.** A class's gaps are exactly the goals that it doesn't cover, in the syllabus under
  which it takes its last grade. Its repeats are exactly the certain matches of which it's taught
  both goals. Its missing prerequisites are found exactly, including indirect ones, and each once,
  for the first grade that needs it.
- **Waivers.** A gap is waived exactly when its topic has a row with no `from grade`, or with one
  that's no later than the class's first chance. Whatever the waivers, a class is taught the same
  goals in its ordinary lessons, and has the same gaps, repeats and missing prerequisites.
- **The order of lessons.** A bridging lesson comes after the class has covered its prerequisites,
  and before any lesson or topic that depends on it.
- **Enough lessons.** With them, a class starts each grade having covered all that the grade's
  topics need from earlier grades, waived or not. It leaves school with no gap, except those that
  staff waived for it.
- **No needless lesson.** Each one fills a gap that isn't waived, or is a prerequisite of one of
  that grade's topics, or of a lesson that fills such a gap then or later. None teaches a goal that
  the class has already covered. But a goal that one syllabus lists in two grades or topics counts
  as two, so a class may be bridged in both.
- **The grade of a lesson.** It's later than the goal's own grade, and under the goal's syllabus.
  Without limits, a gap that isn't waived has its lesson in the first such grade, unless other
  lessons have covered it by then.
- **Waiting.** A class is bridged in just the same goals as without limits, each once, no sooner,
  and by its latest grade. A goal waits only past a grade that's full of goals at least as urgent.
  Within a grade, the goals stay in the order that they have without limits.
- **Limits.** A year's own limit overrides the grade's usual one. The goals that are marked as over
  are exactly those listed after their grade's limit is used up, and they're in their latest grade.
  No other way of letting goals wait, up to their latest grades, puts fewer over. Giving a lesson
  sooner isn't tried, so a waiver that puts a prerequisite off can push it over a limit.

In all of these, a topic needs only what prerequisites.csv says for its own syllabus. A prerequisite
in the topic's own grade is assumed to be taught first.

The proofs start from the topics, verdicts, years, limits and waivers as they were read, and stop at
the lists of findings and lessons. So these are only tested:

- Reading the files, and refusing their mistakes.
- That a new review sheet keeps every verdict and note, and that saving it changes no result.
- Which differences of case, spacing, punctuation and invisible characters still count as the same
  wording.
- That a goal is matched grade by grade, if both syllabuses have it in the same several grades,
  under one topic name.
- Which uncertain matches to suggest, including plurals and ties. If staff confirm one part of a
  goal, and another part is neither suggested nor confirmed, a gap in that part goes unreported.
- That reordering a syllabus's rows changes no suggestion or gap, and that confirming a match that's
  already certain changes no result.
- Labeling topics as split or combined.
- Handing each class and its limits to the proved steps, and all that's printed. That includes the
  summary's counts, the notes in brackets such as `[waived]`, numbering the lessons, and that the
  timetable and the report give the same ones.

Random changeovers are compared with a slow model of the rules. They have up to six grades, anywhere
from 0 to 99, with untidy files, and with names and wordings that recur. The model checks what was
read, the certain and the suggested matches, the findings and each lesson's grade, with and without
random limits and waivers. It also reads back the printed report, the timetable, the table of pairs
and the review sheet, which is then saved and used. With 24,000 goals in each syllabus, a command
takes a few seconds, or about ten if every goal was reworded. Each million uncertain matches adds
about a second, and some 250 MB of memory.

Checked on every run: that each topic is ordered after its prerequisites, and that its grade is one
of those that a class is followed through.

[NOTES.md](NOTES.md) has the choices that were made where the spec is silent.
