# Syllabus Changeover Gaps

`changeover` is a command for curriculum staff who are replacing a school syllabus. When a topic
moves from grade 9 to grade 8, the pupils who are caught between the old syllabus and the new one
may never study it. You supply both syllabuses, their prerequisites and the year in which each grade
switches. The command finds what those pupils will miss or repeat, and the extra lessons they need.

## The words that it uses

- A syllabus has *topics* in each grade, and each topic has learning *goals*.
- A *class* is the pupils who start in the same year. It moves up one grade a year, from the lowest
  grade in either syllabus to the highest, and takes each under the syllabus that's in force then.
- A class *covers* a goal if it's taught that goal, or what certainly matches it in the other
  syllabus.
- A *gap* is a goal that a class never covers, in the syllabus under which it takes its last grade.
- A *repeat* is a goal that a class is taught under both syllabuses.
- A *missing prerequisite* is a goal that a class hasn't covered by the time that a topic needs it.
- A *bridging lesson* teaches a gap or a prerequisite at the start of a grade, before its topics.

## Running it

The main job is the report. To build the program and run it on the folder [example/](example), type
these in the project's folder:

    stet build -o tmp/changeover
    tmp/changeover report example

The report begins with a summary of the classes that meet both syllabuses:

    These classes meet both syllabuses. The numbers count learning goals.

    Class                   Gaps  Repeats  Missing prerequisites  To bridge
    Starts grade 7 in 2025     4        1                      3          4
    Starts grade 7 in 2026     1        1                      1          1

    Not counted as coverage: 2 uncertain matches (see changeover review).

Then it gives the details of each class. The second one takes grade 7 just before Expressions moves
down to it from grade 8, and so never studies that topic:

    == Starts grade 7 in 2026 ==

    Grade     7     8     9     10
    Year      2026  2027  2028  2029
    Syllabus  old   new   new   new

    Gaps
      Expressions (new grade 7)
        - Simplify an expression by collecting like terms [also misses Expressions (old grade 8)]

    Repeats
      Percent (new grade 8), already taught in Ratio and percent (old grade 7)
        - Find a percentage of an amount

    Missing prerequisites
      Expressions (new grade 7), needed by grade 8 for Linear equations (new grade 8)
        - Simplify an expression by collecting like terms

    Bridging lessons
      1. At the start of grade 8, in 2027: Expressions (new grade 7)
        - Simplify an expression by collecting like terms

Three more commands read the same folder:

    tmp/changeover pairs example      # shows which topics moved, or were split or combined
    tmp/changeover review example     # prints the uncertain matches, as a sheet to fill in
    tmp/changeover timetable example  # prints every class's bridging lessons, as one sheet

The program never changes a file. It exits with 0 when it has printed its results, whether or not
there are gaps, 1 for a mistake in a file, 2 for a wrong command or a file that it can't read, and 3
if it couldn't write its output. If a pipe closes early, as with `| head`, it exits quietly with
141.

## What to supply

Make a folder like [example/](example), of CSV files in UTF-8, each with a heading row. **Each
subject needs its own folder,** since two subjects in one file can cover each other's goals.

| File | Columns | Has a row for |
|-|-|-|
| old.csv, new.csv | grade, topic, goal | each learning goal |
| prerequisites.csv | syllabus, topic, prerequisite | each topic that another needs, in the `old` or the `new` syllabus. It may have no rows |
| switch.csv | grade, year | each grade, with the first year in which it uses the new syllabus |
| reviews.csv (optional) | see below | each match that staff have reviewed |
| limits.csv (optional) | grade, limit, and optionally year | each grade that has only so much time for bridging |
| waivers.csv (optional) | syllabus, grade, topic, and optionally from grade | each topic whose gaps aren't worth bridging |

A grade is a number from 0 to 99, so write kindergarten as 0. Write the school year 2027–28 as 2027.
If several grades have a topic of the same name, tell them apart in prerequisites.csv with the
columns `topic grade` and `prerequisite grade`.

Give each syllabus its own prerequisites, since one never borrows the other's. The report warns you
if only the old one has any, but **one row of new prerequisites silences that warning.** A
prerequisite in its topic's own grade is assumed to be taught first.

You can add columns of notes to any file. But limits.csv must then have its `year` column, and
waivers.csv its `from grade`, even if blank, so that a misspelled heading isn't taken for notes.

If you type a file by hand, **don't use ditto marks.** Two of them are read as the quotes around one
cell, which can swallow a row with no warning.

## Reviewing uncertain matches

Goals with the same wording match, unless several topics share it and it's unclear which goes with
which. Those, and goals with similar wording, are *uncertain* matches. They never count as coverage,
so a goal that depends on one stays a gap until staff confirm it.

Case is ignored in comparing goals. That joins German ß with ss, so Maße matches Masse, and it
doesn't join Turkish I with ı.

In suggesting matches, a word and its regular English plural count as one, as with box and boxes, or
property and properties. The rule ignores any e's and s's at the end of a word, and then reads a
final i as y, and zz as z. So it joins some unrelated words, such as plan and plane, and **it misses
irregular plurals,** such as vertex and vertices, or half and halves. Add a row for such a match
yourself. A plural never makes a match certain.

A goal with no certain match is offered its likeliest one, or all of those that tie. So **many goals
that are worded alike make a long sheet.** If one grade of each syllabus has "Solve word problems"
in 30 topics, and none of them keeps its name, that's 900 rows.

1. Run `tmp/changeover review example > tmp/sheet.csv`. Don't send it straight to reviews.csv, which
   your shell would empty first.
2. In the `verdict` column, write `same` or `different`, or leave it blank. You can add rows for
   matches that weren't suggested, or to reject one whose wording is the same. Spell their topics
   and goals as the syllabuses do. Writing `same` for a match that's already certain changes no
   result.
3. Save the sheet in the folder as reviews.csv. The next sheet begins with your rows that have a
   verdict or a note, and keeps any named columns that you added, after `verdict`.

Rejecting a suggestion can bring up the next likeliest, so a review may take several sheets.

If a goal was split, or several were combined, write `same` for each part. **`same` on goals of
different wordings means that together they make up the whole,** so where the parts don't add up,
write `different`. To cover the whole, a class must meet a confirmed goal of each wording, so a goal
that was taught in two grades need only be met once. Parts that are worded alike count as one, even
in different topics. A repeat of one part is marked `[in part: …]`.

An uncertain match of another wording may prove to be one more part. Until you've reviewed it, a
class that meets no uncertain match of that wording has a gap, marked
`[may also need …, not yet reviewed]`. But a blank row only has that effect while it's still
suggested. Once you confirm one part, another stays suggested only if it has no certain match, and
the whole goal is among its likeliest. **A gap in a part that's neither suggested nor confirmed goes
unreported,** so review a goal's parts together.

## Fitting the lessons into the teaching time

Without limits, each gap is bridged in the first year that it can be. To spread them out, say in
limits.csv how many goals a grade can bridge in one year, from 0 to 9999. **Limits count goals, not
hours.** A row with a year holds for that year alone, and overrides the grade's row without one.
Where no row applies, there's no limit, so **a limit for a mistyped year is ignored,** with no
warning.

    grade,year,limit
    9,,2
    10,,2
    10,2028,1

A class is bridged in the same goals as before, but each may wait until its *latest grade*: the
first in which one of the class's topics needs it, or else the class's last. **No lesson waits past
a change of syllabus,** even if a later grade has room. Each grade takes its most urgent goals
first. A goal that has reached its latest grade is taken even past the limit, and is marked.

With that file in a copy of example/, the summary gains the column `Over limit`, and one class has:

    Grade     7     8     9     10
    Year      2025  2026  2027  2028
    Syllabus  old   old   new   new
    Limit     -     -     2     1
    Bridged   0     0     2     2
    ...
    Bridging lessons
      1. At the start of grade 9, in 2027: Linear equations (new grade 8)
        - Solve a linear equation in one unknown
        - Write an equation for a word problem
      2. At the start of grade 10, in 2028: Area (new grade 8)
        - Calculate the area of a triangle
      3. At the start of grade 10, in 2028: Right triangles (new grade 8)
        - Find a missing side with Pythagoras' theorem [over the limit]

## Waiving a gap

To let classes leave school without a topic's goals, list the topic in waivers.csv. If `from grade`
is blank or left out, the row holds for every class. Otherwise it holds for a class whose *first
chance* to bridge the topic is in that grade or later. That's the first grade after the topic's own
that the class takes under the topic's syllabus, whatever the limits. So a gap that isn't waived may
still wait past `from grade`.

    syllabus,grade,topic,from grade
    new,8,Area,9

With that file in a copy of example/, the class that starts in 2025 still has four gaps, but only
three goals to bridge:

    Gaps
      ...
      Area (new grade 8)
        - Calculate the area of a triangle [uncertain match with Triangles (old grade 8), not counted] [waived]

A waived gap gets no lesson to fill it, so it uses none of a limit and isn't in the timetable. But
**a waiver doesn't count as teaching.** If one of the class's topics or other lessons needs the
goal, it's still bridged, as a prerequisite, though it's marked `[waived]` under Gaps. In example/,
waiving Right triangles only puts its lesson off until grade 10, when Trigonometry needs it.
Giving such a lesson sooner isn't tried, so a waiver can push it over a limit.

## The timetable

`timetable` prints the report's lessons for a spreadsheet, with or without limits.csv. It has a row
for each goal, by year and then by grade. `lesson` is the report's number, the next three columns
say where the goal comes from, and `latest year` is when the class takes the goal's latest grade.
With the limits above and no waivers, it prints this:

    year,grade,lesson,syllabus,topic grade,topic,goal,latest year,over limit
    2027,8,1,new,7,Expressions,Simplify an expression by collecting like terms,2027,
    2027,9,1,new,8,Linear equations,Solve a linear equation in one unknown,2027,
    2027,9,1,new,8,Linear equations,Write an equation for a word problem,2027,
    2028,10,2,new,8,Area,Calculate the area of a triangle,2028,
    2028,10,3,new,8,Right triangles,Find a missing side with Pythagoras' theorem,2028,yes

## What's proved, and what's tested

These are proved for any topics, verdicts, switch years, limits and waivers, whenever the program
returns an answer:

- **Topics.** Putting them in teaching order keeps each one, with just its goals and prerequisites.
- **Matches.** A pair marked `same` is always certain, and one marked `different` never is. With no
  verdict, only the same wording can be certain, and it is if no other goal has that wording.
- **Coverage.** A goal is taught only under the syllabus in force for its grade that year. Any other
  goal is covered just when it has certain matches, and the class meets one of each wording among
  them, and one of each other wording among its uncertain matches. So those never add coverage.
- **Findings.** Every class that meets both syllabuses is followed, and no other misses or repeats
  anything. Gaps, repeats and missing prerequisites are found exactly, and no waiver changes them.
- **Lessons.** Each is in a later grade than its goal's own, under that goal's syllabus. It comes
  after its prerequisites, and before whatever depends on it. With them, a class starts each grade
  having covered what that needs from earlier ones, and leaves with no gap that isn't waived.
- **No needless lesson.** Each fills a gap that isn't waived, or is a prerequisite of a topic or of
  such a lesson. None teaches what the class has already covered. But a goal that one syllabus lists
  in two grades or topics counts as two, so a class may be bridged in both.
- **Waivers.** A gap is waived just when its topic has a row that holds for the class.
- **Limits.** A class is bridged in the same goals as without them, no sooner, and by their latest
  grades. A goal waits only past a full grade, and no other way of waiting puts fewer goals over.

The proofs start from the files as they were read, and stop at the lists of findings and lessons. So
these are only tested:

- The files are read correctly, their mistakes are refused, and the right spellings count as one.
- A goal that one topic name has in the same several grades of both syllabuses is matched by grade.
- The right uncertain matches are suggested, and topics are rightly labeled as split or combined.
- A new review sheet keeps every verdict and note. Saving it changes no result, and nor does
  confirming a certain match. Reordering a syllabus's rows changes no suggestion or gap.
- Each class and its limits are handed to the proved steps, and the results are printed correctly,
  with the same lessons in the timetable and the report.

The tests compare the results and the printed output with a slow model of the rules, on random
changeovers of up to six grades with untidy files. Every run also checks that each topic is ordered
after its prerequisites, and that its grade is one of those that a class is followed through.

[NOTES.md](NOTES.md) has the rules that must always hold, and the details that aren't given here.

## Speed

With 24,000 goals in each syllabus, a command takes a few seconds, or about ten if every goal was
reworded. Each million uncertain matches adds about a second, and some 250 MB of memory.
