#!/bin/sh
# Runs the built program, $PROGRAM, on a copy of the example course. It starts in an empty folder.
set -eu

cp -R "$(dirname "$0")/../example" course

"$PROGRAM" preview course > preview.txt
grep -qF 'essay: 1 complete, 0 late, 2 missing; 1 with an alternative' preview.txt
grep -qF 'lab: 1 complete, 1 late, 1 missing; 0 with an alternative' preview.txt
diff -r "$(dirname "$0")/../example" course
