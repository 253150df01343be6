# Reviews

## 2027-01-09, at d24430d

**No bug found.** Some cases that follow the rules could still hurt a user, and are listed below.

### What I tried

All of it went through the built program.

- 10,000 random changeovers of up to eight grades, with verdicts, limits, waivers and classes that
  change syllabus several times. The summary's counts and the timetable agreed with a model that I
  wrote from NOTES.md. It took the program's word for which matches to suggest.
- 12,000 review sheets with quotes, formula signs, line breaks and invisible characters in their
  goals and notes, each saved and used again. No verdict or note was lost, and no result changed.
- Files that were empty, cut short, pasted in twice, linked, misnamed, not UTF-8, or the program's
  own output. Text that looks like a heading, a formula or the mark `[waived]`.
- Size. 24,000 goals in each syllabus took 5 to 14 s when all were reworded. A chain of 100,000
  prerequisites took 1 s, and a mistyped year of 9999 took 5 s on 2,000 goals.

### For the owner to decide

Each exits with 0, and warns of nothing. Unless example/ is named, grades 4 and 5 switch in 2027,
and the class is that of 2026.

1. **A misspelled optional heading changes what its rows mean.** In example/, give waivers.csv the
   heading `syllabus,grade,topic,from-grade` and the row `new,8,Area,10`. The class of 2025, whose
   first chance is grade 9, loses its lesson on Area. Likewise, `9,2031,0` under
   `grade,school year,limit` limits grade 9 in every year. Should these files refuse unknown columns?
2. **Two parts with the same wording count as one, which hides a gap.** Old Fractions (grade 4) and
   old Decimals (grade 5) each have "Solve word problems". Staff mark both `same` as new grade 4's
   "Solve word problems with fractions and decimals". The class never meets the one on decimals, but
   has "Gaps: none". Should parts in topics of different names each be needed?
3. **A waiver can put a class over a limit.** In example/, with limits.csv `grade,limit` and `10,0`,
   no goal is over. Waive `new,8,Right triangles`, and its lesson moves from grade 9, which has no
   limit, to grade 10, where it's over. May a waived prerequisite be bridged from its first chance?
   This goes with the open question in NOTES.md.
4. **A class can be bridged twice in one wording, in the year that it's taught it anyway.** Old grade
   6 has "Add fractions", and so have new grades 4, 5 and 6, all marked `same`. With grade 6 switching
   in 2027 too, the class of 2025 gets two lessons on it at the start of grade 6, which then teaches
   it. Both use up a limit. Should one lesson do?
5. **Ignoring case goes wrong in German and Turkish.** "Maße bestimmen" (dimensions) is a certain
   match for "Masse bestimmen" (mass), which hides a gap, and in one topic the second is dropped.
   "IŞIK KAYNAĞI" and "Işık kaynağı" differ only in case, but give a gap, and aren't suggested.
6. **Two stray quotes can swallow rows of a file that's typed by hand.** With ditto marks, the rows
   `4,",Subtract` and `4,",Multiply` are read as one goal, Multiply, in the topic `,Subtract 4,`.
   It's valid CSV, but Subtract is never bridged. Should a line break in a topic's name be refused?
7. **A file named Waivers.csv is ignored,** as is a broken link to waivers.csv. NOTES.md says the
   same of limits and reviews. Should the report say which optional files it read?

These still happen too, but earlier tickets settled them as built:

- Confirming "Add fractions" for "Add and subtract fractions" hides the gap in "Take one fraction
  from another", if that isn't suggested. A blank row that staff add for it changes nothing.
- "Solve word problems" in old Fractions covers the same words in new Decimals, with no review.
- Under `grade,topic,goal,notes`, the row `4,S,Find the mean, range` gives the goal "Find the mean".
- A class whose last grade switches late is bridged in what the new syllabus dropped.
- `review FOLDER > FOLDER/reviews.csv` loses every verdict.
