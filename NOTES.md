# Notes

## Open questions about the spec

1. **Which goals is a class owed?** The spec doesn't say what a gap is when a goal is in just one
   syllabus. A class is owed every goal of the syllabus under which it takes its last grade. A goal
   that's only in the other syllabus is bridged only if a topic that the class studies needs it.
2. **When is a match certain?** Only when two goals have the same wording and it's clear which goes
   with which, or when staff have confirmed it. Similar wording is never enough, however close.
3. **Does a topic need its prerequisites' prerequisites?** Yes, even if the class met the topic in
   between under the other syllabus. That may plan a lesson too many, but never one too few.

## Rules that must always hold

1. A goal counts as taught only if the class meets it under the syllabus in force for its grade
   that year.
2. An uncertain match never counts as coverage.
3. No class that's caught between the syllabuses is overlooked, and none of its gaps, repeats or
   missing prerequisites is left out.
4. A bridging lesson comes after its own prerequisites.
5. A bridging lesson comes before anything that depends on it.
6. With its bridging lessons, a class leaves school with no gap.
7. No bridging lesson teaches what the class has already covered.
