#!/bin/sh
# Runs the built program, $PROGRAM, on more than a state's whole curriculum: 12 grades, with 6,000
# topics and 24,000 goals in each syllabus, and one chain of prerequisites through all the topics.
set -eu

# The new syllabus has every topic one grade earlier, except in grade 1. It also rewords every
# second goal, with words that all goals share, which is the slowest case for suggesting matches.
mkdir in
awk 'BEGIN {
  print "grade,topic,goal" > "in/old.csv"
  print "grade,topic,goal" > "in/new.csv"
  print "syllabus,topic,prerequisite" > "in/prerequisites.csv"
  print "grade,year" > "in/switch.csv"
  for (grade = 1; grade <= 12; grade++) print grade ",2027" > "in/switch.csv"
  for (topic = 0; topic < 6000; topic++) {
    grade = 1 + int(topic / 500)
    for (goal = 0; goal < 4; goal++) {
      text = "Explain and apply idea t" topic "g" goal
      print grade ",T" topic "," text > "in/old.csv"
      print (grade > 1 ? grade - 1 : 1) ",T" topic "," text (goal % 2 ? " well" : "") > "in/new.csv"
    }
    if (topic > 0) print "old,T" topic ",T" topic - 1 "\nnew,T" topic ",T" topic - 1 > "in/prerequisites.csv"
  }
}'

expect_count() {
  count=$(grep -c -- "$2" "$1" || true)
  [ "$count" = "$3" ] || { echo "expected $3 of '$2' in $1, but got $count"; exit 1; }
}

"$PROGRAM" pairs in > pairs
expect_count pairs '^moved ' 5500
expect_count pairs '% alike' 12000

"$PROGRAM" review in > sheet
tr -d '\r' < sheet | sed '1s/$/,notes/; s/,$/,same,agreed/' > in/reviews.csv
expect_count in/reviews.csv ',same,agreed$' 12000
"$PROGRAM" review in | tr -d '\r' | cmp - in/reviews.csv

# With every match confirmed, each class misses just the one grade's topics that moved past it.
"$PROGRAM" report in > report
expect_count report '^Starts grade 1 in 20[12][0-9]  *2000  *0  *[0-9]*  *2000$' 11
expect_count report 'At the start of grade' 5500

"$PROGRAM" timetable in > timetable
expect_count timetable '^2027,' 22000

# Each of those goals is needed in the grade that it's due, so with limits none of them can wait.
awk 'BEGIN { print "grade,limit"; for (grade = 1; grade <= 12; grade++) print grade ",500" }' > in/limits.csv
"$PROGRAM" report in > report
expect_count report '^Starts grade 1 in .*  2000  *1500$' 11

# Waiving every topic spares only the class that switches in grade 12, which has no new topic to
# need its gaps.
awk -F, 'NR == 1 { print "syllabus,grade,topic,from grade" } NR > 1 && !seen[$2]++ { print "new," $1 "," $2 ",7" }' in/new.csv > waivers.csv
sed 's/,7$/,/' waivers.csv > in/waivers.csv
"$PROGRAM" report in > report
expect_count report '^Starts grade 1 in .*  2000  *1500$' 10
expect_count report '^Starts grade 1 in 2016  *2000  *0  *0  *0  *0$' 1
expect_count report '] \[waived\]$' 22000
rm in/waivers.csv

# With no prerequisites they can wait. A class with n grades left has room for 500n of its 2,000.
echo syllabus,topic,prerequisite > in/prerequisites.csv
"$PROGRAM" report in > report
expect_count report '^    - .* \[over the limit\]$' 3000
"$PROGRAM" timetable in > timetable
expect_count timetable ',new,' 22000
expect_count timetable ',yes' 3000

# And they can be waived. From grade 7, that leaves the five classes that switch in grades 2 to 6.
cp waivers.csv in/waivers.csv
"$PROGRAM" report in > report
expect_count report '] \[waived\]$' 12000
"$PROGRAM" timetable in > timetable
expect_count timetable ',new,' 10000

# A thousand goals of one wording in each syllabus all tie, so every pair of them is offered.
mkdir alike
cp in/switch.csv in/prerequisites.csv alike
for side in old new; do
  awk -v side=$side 'BEGIN {
    print "grade,topic,goal\n5,Angles,Measure an angle"
    for (topic = 0; topic < 1000; topic++) print "4," side topic ",Solve word problems"
  }' > alike/$side.csv
done
"$PROGRAM" review alike > sheet
expect_count sheet '^4,old' 1000000
"$PROGRAM" report alike > report
expect_count report '^Starts grade 4 in 2026  *1000  *0  *0  *1000$' 1
