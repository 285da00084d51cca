# Reviews

## 2027-01-08, at 356624f
Two bugs were found. Neither deletes a file, and neither is in `closes`.

**Tried on the built program, with nothing wrong**
- 2,000 sorts of 250 random courses against a separate model, mixing `closes`, extensions, choices, marks, groups and ties, on both sides of each deadline.
- Offsets, a leap second, 24:00, the years 0 and 9999, and mistaken `closes` cells.
- File names with control characters, formulas and bytes that aren't UTF-8. An unclosed quote, bare CRs, a cut .filed, links in place of tables and folders, and `doubts` piped into corrections.csv.
- 2,000 students with 80,000 uploads and 40,000 marks: a preview or a later sort takes 3 to 7 s. The first sort was killed midway, and two more, started together, finished it with one copy of each upload.

Below, the roster is ann and bob, the times are in January 2027, and assignments.csv is:

    id,due,zone,pieces,closes
    essay,2027-01-05 17:00,UTC,page1;page2,2027-01-07

### Bug 1: losing an on-time upload goes unnoticed if its copy is on another shelf, and a late one takes its place
**Input**
1. Ann sends `essay page1.txt` on the 4th. Sort, and add notes.txt to marking/essay/ann.
2. She sends `essay page2.txt` on the 5th at 10:00, and `essay page2 new.txt` on the 6th at 10:00. Sort. Both wait in alternatives/, the on-time one counts, and the sheet says `complete`.
3. Take `essay page2.txt` out of uploads/ and uploads.csv, and sort.
4. Move her marking folder away to mark the work again, as README.md says to, and sort.

**Right answer:** a refusal, by step 4 at the latest. NOTES.md's rule 9 is that losing an on-time upload never lets a late one take its place in a marking folder, however many sorts come between. By rule 5 she isn't to be called late. README.md only promises the refusal for a copy in marking/, but neither rule has that exception.

**What it did:** every sort exits with 0 and gives no warning. Step 3 changes her row to `late`, by 1020 minutes. Step 4 moves the late page into marking/, while the on-time copy still lies in alternatives/.

It happens from history/ too. With page1 as the only piece, choose a late upload over an on-time one, and sort. Then lose the on-time one, take the choice back, and list a second late one. The sort files that unchosen late upload, and exits with 0.

### Bug 2: renaming a copy to another piece's name doesn't mark the work, and the sort takes the file away
**Input**
1. Ann sends `essay page1.txt` on the 4th at 10:00. Sort.
2. It's really her second page, so in marking/essay/ann rename `page1_2027-01-04_100000_HASH.txt` to `page2_2027-01-04_100000_HASH.txt`.
3. She sends `essay page1 new.txt` on the 5th at 10:00. Sort.

**Right answer:** the folder stays as the teacher left it. README.md says that work is marked once you "edit, rename or add a file" there, and NOTES.md that such a file never moves. A refusal would do too: README.md promises one for a file with the time, hash and bytes of an upload that counts only for another student or piece.

**What it did:** it exits with 0, moves the renamed file to history/, and puts the new page1 in the folder. The sheet has `no` under `marked`. Swapping the piece names of two copies is undone in the same way. So is adding a file: a copy of Ann's page that the teacher puts in marking/essay/bob goes to history/essay/bob.

### Gaps for the owner to decide
Each was seen, and could hurt a user. They aren't counted as bugs, since the documents allow them or an owner could have wanted them. None gives a warning unless it says so.

**Not spelled out in the documents**
1. **A copy that's put beside a marked PDF takes over.** Keep only a commented PDF of Ann's on-time page, and copy her too-late one in from history/ to compare them. The sheet goes from `complete` to `late`, by 5340 minutes, with no choice made.
2. **A marked copy that's moved into a subfolder is forgotten.** Move a page that was 10 minutes late into marking/essay/ann/done/. When she sends it again next morning, `minutes_late` becomes 960.
3. **An editor's lock file marks the work,** as Word's `~$…` and LibreOffice's `.~lock.…#` do. While it's there, a newer on-time page waits in alternatives/, and a page that has become too late stays and counts.
4. **An empty marks.csv, as a failed save can leave, takes back every mark.** The next sort replaces the pages of work that was only marked there.
5. **A new assignment can stop the course with a misleading reason.** Add one called `report` after `lab/report.pdf` was filed. The run is refused, saying that the upload is "no longer listed, or has changed", and to restore it or take the copy out. Only `doubts` shows that it needs a correction.
6. **Copies of private uploads aren't private.** With uploads/ and uploads.csv readable by their owner alone, the copies and the first sheet get the default permissions.

**Named in README.md or NOTES.md**

7. **A misspelt heading is skipped.** With `close` for `closes`, a page that's sent after the answers goes into the marking folder.
8. **A too-late upload that's already in a marked folder counts,** ahead of a late one that came before the closing. This is NOTES.md's open question.
9. **Any sender can replace a student's page** by listing them as a member. Bob's newer file superseded Ann's own, and only the preview says who sent it.
10. **Two files for a one-piece assignment supersede each other,** even `front.jpg` and `back.jpg` sent together. One goes to history/, and the work is `complete`.
11. **Changing a download's ending marks the work,** as from .jpeg to .jpg. A newer on-time page then never reaches the folder.
12. **Changing `page1` to `Page1` after marking changes the sheet.** It describes a version that wasn't marked, and `minutes_late` became 960 for a page that was 10 minutes late.
13. **A name that's another student's id gives that student the credit,** and the sender is `missing`.
14. **A file's name can mislead.** `lab 2 of 3.pdf` completes lab2, and leaves lab missing.
15. **Without .filed, a twin hides a loss,** and a later sort files a late page in the on-time one's place. The message for a damaged .filed offers taking it out, and doesn't mention that.
16. **A doubtful upload that came after `closes` still turns `missing` into `check`,** though it could only count by a choice. The upload is reported.
