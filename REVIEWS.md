# Reviews

## 2027-01-09, at d24430d

**No bug found.** Some cases that follow the rules could still hurt a user, and are listed below.

### What I tried

All of it went through the built program.

- 10,000 random changeovers of up to eight grades, with verdicts, limits, waivers and classes that
  change syllabus several times. The summary's counts and the timetable agreed with a model that I
  wrote from NOTES.md. It took the program's word for which matches to suggest.
- 12,000 review sheets with quotes, formula signs, line breaks and invisible characters in their
  goals and notes, each saved and used again. No verdict or note was lost, and no result changed.
- Files that were empty, cut short, pasted in twice, linked, misnamed, not UTF-8, or the program's
  own output. Text that looks like a heading, a formula or the mark `[waived]`.
- Size. 24,000 goals in each syllabus took 5 to 14 s when all were reworded. A chain of 100,000
  prerequisites took 1 s, and a mistyped year of 9999 took 5 s on 2,000 goals.

### For the owner to decide

Each exits with 0, and warns of nothing. Unless example/ is named, grades 4 and 5 switch in 2027,
and the class is that of 2026.

1. **A misspelled optional heading changes what its rows mean.** In example/, give waivers.csv the
   heading `syllabus,grade,topic,from-grade` and the row `new,8,Area,10`. The class of 2025, whose
   first chance is grade 9, loses its lesson on Area. Likewise, `9,2031,0` under
   `grade,school year,limit` limits grade 9 in every year. Should these files refuse unknown columns?
2. **Two parts with the same wording count as one, which hides a gap.** Old Fractions (grade 4) and
   old Decimals (grade 5) each have "Solve word problems". Staff mark both `same` as new grade 4's
   "Solve word problems with fractions and decimals". The class never meets the one on decimals, but
   has "Gaps: none". Should parts in topics of different names each be needed?
3. **A waiver can put a class over a limit.** In example/, with limits.csv `grade,limit` and `10,0`,
   no goal is over. Waive `new,8,Right triangles`, and its lesson moves from grade 9, which has no
   limit, to grade 10, where it's over. May a waived prerequisite be bridged from its first chance?
   This goes with the open question in NOTES.md.
4. **A class can be bridged twice in one wording, in the year that it's taught it anyway.** Old grade
   6 has "Add fractions", and so have new grades 4, 5 and 6, all marked `same`. With grade 6 switching
   in 2027 too, the class of 2025 gets two lessons on it at the start of grade 6, which then teaches
   it. Both use up a limit. Should one lesson do?
5. **Ignoring case goes wrong in German and Turkish.** "Maße bestimmen" (dimensions) is a certain
   match for "Masse bestimmen" (mass), which hides a gap, and in one topic the second is dropped.
   "IŞIK KAYNAĞI" and "Işık kaynağı" differ only in case, but give a gap, and aren't suggested.
6. **Two stray quotes can swallow rows of a file that's typed by hand.** With ditto marks, the rows
   `4,",Subtract` and `4,",Multiply` are read as one goal, Multiply, in the topic `,Subtract 4,`.
   It's valid CSV, but Subtract is never bridged. Should a line break in a topic's name be refused?
7. **A file named Waivers.csv is ignored,** as is a broken link to waivers.csv. NOTES.md says the
   same of limits and reviews. Should the report say which optional files it read?

These still happen too, but earlier tickets settled them as built:

- Confirming "Add fractions" for "Add and subtract fractions" hides the gap in "Take one fraction
  from another", if that isn't suggested. A blank row that staff add for it changes nothing.
- "Solve word problems" in old Fractions covers the same words in new Decimals, with no review.
- Under `grade,topic,goal,notes`, the row `4,S,Find the mean, range` gives the goal "Find the mean".
- A class whose last grade switches late is bridged in what the new syllabus dropped.
- `review FOLDER > FOLDER/reviews.csv` loses every verdict.

## 2027-01-09, at d9ae648

**Two bugs found,** both in places that the review above didn't check. Unless example/ is named,
every grade switches in 2027, there are no prerequisites, and the class is that of 2026.

### Bugs

1. **Plurals in -ies and -es aren't set aside, so a match isn't suggested, and a gap can be hidden.**

       old.csv      4,Equations,Solve an equation
                    5,Inequalities,Solve an inequality
       new.csv      4,Algebra,Solve equations and inequalities
       reviews.csv  4,Equations,Solve an equation,4,Algebra,Solve equations and inequalities,same

   - Right answer: NOTES.md says that English filler words and plurals are set aside. So both old
     goals are equally like the new one, and `review` should offer both. With just the first
     confirmed, the class, which never meets inequalities, has a gap that ends
     `[may also need Inequalities (old grade 5), not yet reviewed]`, and a lesson. The program gives
     just that if the old goal is worded "Solve inequalities".
   - What it did: without reviews.csv, `review` offers only the first goal. With that confirmed,
     `report` says "Gaps: none", mentions no uncertain match, and exits with 0.
   - Likewise, the one-word goals "angle" and "angles" are suggested, but not "property" and
     "properties", "box" and "boxes", or "class" and "classes".

2. **A correct row that staff add to reviews.csv is refused, if its topic or goal starts with an
   apostrophe and has a digit, or a sign such as `-` or `=` next.**

       old.csv      9,'1984' by Orwell,Discuss the novel
       new.csv      9,Dystopia,Analyse a theme
       reviews.csv  9,'1984' by Orwell,Discuss the novel,9,Dystopia,Analyse a theme,same

   - Right answer: the verdict is accepted. README.md lets staff add rows for matches that weren't
     suggested, and this one spells both goals exactly as their syllabuses do.
   - What it did: it exits with 1, and says `reviews.csv, row 2: "1984' by Orwell" in old grade 9
     has no goal "Discuss the novel"`. The goals `'-ing' endings`, `'=' means equal`, `'90s music`
     and `Use '+','-' and '='` are refused too.
   - Nothing is lost. `''-ing' endings`, with the apostrophe doubled, is accepted, but nothing tells
     staff so. waivers.csv accepts such a name as it's spelled.

### What I tried

All of it went through the built program.

- 10,000 random changeovers against a new model, which checked which matches are suggested, the
  whole table of pairs, and the text of every gap, repeat and missing prerequisite, with its heading
  and its note in brackets. All agreed. They had no plurals, and no `same` on a match that was
  already certain. I tried those by hand.
- Rows added to reviews.csv by hand, rows in another order, and a review repeated until it's empty.
- Other line endings, inch marks, mixed separators, odd paths to the folder, a loop of links, and a
  full or closed output. Bad input was refused, except that U+0085 and U+2028 aren't line endings,
  so a waivers.csv that uses them is read as a heading with no rows.
- Other large shapes: 99 grades, 340,000 prerequisites, 8,000 goals of one wording, a goal with 8,000
  parts, and a million blank rows. None took over 5 s. A file of 2,000 goals with all of a
  spreadsheet's 16,384 columns took 2 s, but 1.5 GB of memory.

### For the owner to decide

Each exits with 0.

1. **Agreeing with a certain match can give a false gap.** Old and new grade 4 both have "Add
   fractions", and old grade 5 has "Add mixed fractions". The class has no gap. Add a row that marks
   the two "Add fractions" `same`, as staff would by pasting in their own table of matches. Now it's
   a gap, `[may also need …]`, with a lesson. The tests' model does this too, but NOTES.md says that
   goals matched by the same wording aren't offered. Should such a verdict change nothing?
2. **The order of rows can decide whether there's a gap.** Old grade 4 has "Add fractions", and old
   grade 5 "Subtract fractions". New grade 4 has "Add and subtract fractions", confirmed for the
   first, and "Subtract mixed fractions" in another topic. In that order both new goals are gaps.
   Swap the two rows, and the first isn't, though the class never subtracts. The two tie as the
   likeliest match, and only the earlier is offered. Should every tied match be offered?
3. **Rejecting a suggestion can just move a false gap to another goal.** Ten goals "Read and write
   X" in old grade 4 are confirmed as "Read and write simple X" in new grade 4. Old grade 5's "Read
   and write Roman numerals" was dropped. It's offered for one of the ten at a time, which is then a
   gap with a lesson, so it takes ten sheets to clear. Should staff be able to say that a goal has
   no match?
4. **One row of new prerequisites silences the warning.** In example/, keep only the old rows of
   prerequisites.csv and `new,Expressions,Integers`, and limit grade 9 to 0. The class of 2025 is
   bridged in Linear equations a year after Simultaneous equations, which needed it in the old
   syllabus, and nothing warns of it. Should the report name the prerequisites that weren't carried
   over?
5. **A limit for a mistyped year is ignored.** In example/, `9,2072,0` under `grade,year,limit`
   leaves grade 9 with no limit in 2027. Should a row that no class meets be mentioned?
6. **Two subjects in one file cover each other.** With a column `subject`, "Interpret a graph" in old
   Physics covers the same words in new Biology, since the column is ignored. Should README.md say
   that each subject needs its own folder?
