#!/bin/sh
# Runs the built program, $PROGRAM, on a copy of the example course. It starts in an empty folder.
set -eu

cp -R "$(dirname "$0")/../example" course

"$PROGRAM" preview course > preview.txt
grep -qF 'essay: 1 complete, 0 late, 2 missing; 1 with an alternative' preview.txt
grep -qF 'lab: 1 complete, 1 late, 1 missing; 0 with an alternative' preview.txt
diff -r "$(dirname "$0")/../example" course

"$PROGRAM" sort course > sorted.txt
diff course/marking/essay/ann/page1_*.txt 'course/uploads/essay/ann page 1.txt'
diff course/marking/essay/ann/page2_*.txt course/uploads/essay/ann.txt
diff course/alternatives/essay/ann/page2_*.txt 'course/uploads/essay/ann page 2.txt'
diff course/history/essay/ann/page1_*.txt course/uploads/essay/ann.txt

printf '\357\273\277' > expected.csv
cat >> expected.csv <<'END'
assignment,student,name,status,due,received,minutes_late,late_pieces,missing_pieces,alternatives,marked,mark,doubtful
essay,ann,Ann Lee,complete,2027-01-05 17:00,2027-01-05 16:40,,,,page2: essay/ann page 2.txt,no,,
essay,bob,Bob Roy,missing,2027-01-05 17:00,2027-01-05 11:30,,,page2,,no,,
"essay","cat","Cat Diaz","missing","2027-01-05 17:00","","","","page1; page2","","no","",""
lab,ann,Ann Lee,late,2027-01-06 23:59,2027-01-07 07:45,466,data,,,no,,
lab,bob,Bob Roy,complete,2027-01-08 23:59,2027-01-07 07:45,,,,,no,,
"lab","cat","Cat Diaz","missing","2027-01-06 23:59","","","","report; data","","no","",""
END
tr -d '\r' < course/gradebook.csv | diff expected.csv -

# A sheet that the teacher made private stays so, and its new marks aren't left open in the archive.
chmod 600 course/gradebook.csv
printf 'student,assignment,mark\nann,essay,distinction\n' > course/marks.csv
(umask 022 && "$PROGRAM" sort course > marked.txt)
modes=$(grep -l distinction course/gradebook.csv course/history/_sheets/* | while read -r sheet; do
  ls -l "$sheet" | cut -c 1-10
done)
[ "$(echo $modes)" = '-rw------- -rw-------' ]

# The record repeats uploads.csv, and is as private as that.
chmod 600 course/uploads.csv
rm course/.filed
(umask 022 && "$PROGRAM" sort course > again.txt)
[ "$(ls -l course/.filed | cut -c 1-10)" = '-rw-------' ]

# A link among the uploads can't bring another file into a marking folder.
ln -s ../roster.csv course/uploads/link.txt
echo 'link.txt,cat,2027-01-05 10:00' >> course/uploads.csv
code=0
"$PROGRAM" sort course 2> errors.txt || code=$?
[ "$code" = 2 ]
grep -qF "isn't a file in uploads/" errors.txt
