#!/bin/sh
# Sorts a lecture course's term with the built program: by default 300 students, each with 10
# assignments of 2 pages. Every tenth student then sends one page again, and another one late.
set -eu

students=${STUDENTS:-300}
mkdir -p course/uploads
cd course

awk -v students="$students" 'BEGIN {
  print "id" > "roster.csv"
  for (s = 1; s <= students; s++) print "student" s > "roster.csv"
  print "id,due,zone,pieces" > "assignments.csv"
  for (a = 1; a <= 10; a++) print "week" a ",2027-01-05,UTC,page1;page2" > "assignments.csv"
  print "file,sender,received" > "uploads.csv"
}'

# send STEP PAGE DAY: every STEPth student sends this page of every assignment on this day.
send() {
  awk -v students="$students" -v step="$1" -v page="$2" -v day="$3" 'BEGIN {
    for (a = 1; a <= 10; a++) for (s = step; s <= students; s += step) {
      file = "week" a " page" page " s" s " d" day ".txt"
      print file > ("uploads/" file)
      close("uploads/" file)
      print file ",student" s ",2027-01-0" day " 12:00"
    }
  }' >> uploads.csv
}

send 1 1 3
send 1 2 3
"$PROGRAM" sort . > ../first.txt
tr -d , < ../first.txt | grep -qF "Copied $((students * 20)) files and moved 0."

send 10 1 4
send 10 2 6
"$PROGRAM" sort . > ../second.txt
tr -d , < ../second.txt | grep -qF "Copied $((students * 2)) files and moved $students."
grep -qF "week10: $students complete, 0 late, 0 missing; $((students / 10)) with" ../second.txt
[ "$(wc -l < gradebook.csv)" -eq $((students * 10 + 1)) ]

# Every student then sends a page that can't be placed, and the teacher corrects them all.
send 1 9 5
code=0
"$PROGRAM" doubts . > ../doubts.csv || code=$?
[ "$code" = 1 ]
[ "$(wc -l < ../doubts.csv)" -eq $((students * 10 + 1)) ]
sed 's/,,,,/,,page2,,/' ../doubts.csv > corrections.csv
"$PROGRAM" sort . > ../third.txt
tr -d , < ../third.txt | grep -qF "Copied $((students * 10)) files and moved $((students * 10))."

# Every student then sends a page late. Closing the assignments moves those to history.
send 1 1 8
"$PROGRAM" sort . > ../fourth.txt
grep -qF "week10: $students complete, 0 late, 0 missing; $students with" ../fourth.txt
sed '1s/$/,closes/; 2,$s/$/,2027-01-07/' assignments.csv > ../closing.csv
mv ../closing.csv assignments.csv
"$PROGRAM" sort . > ../fifth.txt
tr -d , < ../fifth.txt | grep -qF "Copied 0 files and moved $((students * 10))."
grep -qF "week10: $students complete, 0 late, 0 missing; $((students / 10)) with" ../fifth.txt

# The download then loses the first day's uploads. Only a student who sent that page again on time
# has nothing to restore.
cp uploads.csv ../whole.csv
grep -v ' d3\.txt' ../whole.csv > uploads.csv
code=0
"$PROGRAM" sort . 2> ../lost.txt || code=$?
[ "$code" = 2 ]
[ "$(wc -l < ../lost.txt)" -eq $((students * 9)) ]
cp ../whole.csv uploads.csv

# The teacher then puts a week's copies among the next week's.
cp -R marking/week1/. marking/week2
code=0
"$PROGRAM" sort . 2> ../misplaced.txt || code=$?
[ "$code" = 2 ]
[ "$(grep -c 'marking/week2/.* no sort filed' ../misplaced.txt)" -eq $((students * 2)) ]
