# Reviews
Bugs 1 to 5 below have been fixed, and the owner has chosen to leave the gaps as they are.

## 2027-01-08, at 356624f
Two bugs were found. Neither deletes a file, and neither is in `closes`.

**Tried on the built program, with nothing wrong**
- 2,000 sorts of 250 random courses against a separate model, mixing `closes`, extensions, choices, marks, groups and ties, on both sides of each deadline.
- Offsets, a leap second, 24:00, the years 0 and 9999, and mistaken `closes` cells.
- File names with control characters, formulas and bytes that aren't UTF-8. An unclosed quote, bare CRs, a cut .filed, links in place of tables and folders, and `doubts` piped into corrections.csv.
- 2,000 students with 80,000 uploads and 40,000 marks: a preview or a later sort takes 3 to 7 s. The first sort was killed midway, and two more, started together, finished it with one copy of each upload.

Below, the roster is ann and bob, the times are in January 2027, and assignments.csv is:

    id,due,zone,pieces,closes
    essay,2027-01-05 17:00,UTC,page1;page2,2027-01-07

### Bug 1: losing an on-time upload goes unnoticed if its copy is on another shelf, and a late one takes its place
**Input**
1. Ann sends `essay page1.txt` on the 4th. Sort, and add notes.txt to marking/essay/ann.
2. She sends `essay page2.txt` on the 5th at 10:00, and `essay page2 new.txt` on the 6th at 10:00. Sort. Both wait in alternatives/, the on-time one counts, and the sheet says `complete`.
3. Take `essay page2.txt` out of uploads/ and uploads.csv, and sort.
4. Move her marking folder away to mark the work again, as README.md says to, and sort.

**Right answer:** a refusal, by step 4 at the latest. NOTES.md's rule 9 is that losing an on-time upload never lets a late one take its place in a marking folder, however many sorts come between. By rule 5 she isn't to be called late. README.md only promises the refusal for a copy in marking/, but neither rule has that exception.

**What it did:** every sort exits with 0 and gives no warning. Step 3 changes her row to `late`, by 1020 minutes. Step 4 moves the late page into marking/, while the on-time copy still lies in alternatives/.

It happens from history/ too. With page1 as the only piece, choose a late upload over an on-time one, and sort. Then lose the on-time one, take the choice back, and list a second late one. The sort files that unchosen late upload, and exits with 0.

### Bug 2: renaming a copy to another piece's name doesn't mark the work, and the sort takes the file away
**Input**
1. Ann sends `essay page1.txt` on the 4th at 10:00. Sort.
2. It's really her second page, so in marking/essay/ann rename `page1_2027-01-04_100000_HASH.txt` to `page2_2027-01-04_100000_HASH.txt`.
3. She sends `essay page1 new.txt` on the 5th at 10:00. Sort.

**Right answer:** the folder stays as the teacher left it. README.md says that work is marked once you "edit, rename or add a file" there, and NOTES.md that such a file never moves. A refusal would do too: README.md promises one for a file with the time, hash and bytes of an upload that counts only for another student or piece.

**What it did:** it exits with 0, moves the renamed file to history/, and puts the new page1 in the folder. The sheet has `no` under `marked`. Swapping the piece names of two copies is undone in the same way. So is adding a file: a copy of Ann's page that the teacher puts in marking/essay/bob goes to history/essay/bob.

### Gaps for the owner to decide
Each was seen, and could hurt a user. They aren't counted as bugs, since the documents allow them or an owner could have wanted them. None gives a warning unless it says so.

**Not spelled out in the documents**
1. **A copy that's put beside a marked PDF takes over.** Keep only a commented PDF of Ann's on-time page, and copy her too-late one in from history/ to compare them. The sheet goes from `complete` to `late`, by 5340 minutes, with no choice made.
2. **A marked copy that's moved into a subfolder is forgotten.** Move a page that was 10 minutes late into marking/essay/ann/done/. When she sends it again next morning, `minutes_late` becomes 960.
3. **An editor's lock file marks the work,** as Word's `~$…` and LibreOffice's `.~lock.…#` do. While it's there, a newer on-time page waits in alternatives/, and a page that has become too late stays and counts.
4. **An empty marks.csv, as a failed save can leave, takes back every mark.** The next sort replaces the pages of work that was only marked there.
5. **A new assignment can stop the course with a misleading reason.** Add one called `report` after `lab/report.pdf` was filed. The run is refused, saying that the upload is "no longer listed, or has changed", and to restore it or take the copy out. Only `doubts` shows that it needs a correction.
6. **Copies of private uploads aren't private.** With uploads/ and uploads.csv readable by their owner alone, the copies and the first sheet get the default permissions.

**Named in README.md or NOTES.md**

7. **A misspelt heading is skipped.** With `close` for `closes`, a page that's sent after the answers goes into the marking folder.
8. **A too-late upload that's already in a marked folder counts,** ahead of a late one that came before the closing. This is NOTES.md's open question.
9. **Any sender can replace a student's page** by listing them as a member. Bob's newer file superseded Ann's own, and only the preview says who sent it.
10. **Two files for a one-piece assignment supersede each other,** even `front.jpg` and `back.jpg` sent together. One goes to history/, and the work is `complete`.
11. **Changing a download's ending marks the work,** as from .jpeg to .jpg. A newer on-time page then never reaches the folder.
12. **Changing `page1` to `Page1` after marking changes the sheet.** It describes a version that wasn't marked, and `minutes_late` became 960 for a page that was 10 minutes late.
13. **A name that's another student's id gives that student the credit,** and the sender is `missing`.
14. **A file's name can mislead.** `lab 2 of 3.pdf` completes lab2, and leaves lab missing.
15. **Without .filed, a twin hides a loss,** and a later sort files a late page in the on-time one's place. The message for a damaged .filed offers taking it out, and doesn't mention that.
16. **A doubtful upload that came after `closes` still turns `missing` into `check`,** though it could only count by a choice. The upload is reported.

## 2027-01-08, at ec78896
A second look, where the review above didn't look. Three more bugs were found, and none deletes a file. The numbers go on from that review's, whose bugs are still open.

**Tried on the built program, with nothing wrong**
- About 29,000 sorts of 1,200 random courses, in which the teacher renames, converts, edits, drags and deletes copies, renames downloads, and adds and removes corrections and marks. Each preview's summary matched its sort's, a second sort changed nothing, no file was lost, and no edited or renamed one moved.
- A course inside uploads/ and inside a marking folder, a copy sent back as an upload, and links in place of .sorting, a copy and the course.
- An upload cut short, a copy marked and the sheet edited while a sort was copying. Each stopped the sort, and no edit was lost.
- Deadlines at a clock change, zone tags, AM/PM and mistaken zones.
- 40,000 doubtful uploads, 20,000 extensions with 10,000 choices, 20,000 students, 3,000 attempts at one piece, and a group of 500. No run took over 4 s, and the doubts took the most memory, 640 MB.

The roster, the times and assignments.csv are as above, unless it says otherwise.

### Bug 3: a file that's named exactly for its piece is filed as another piece
**Input**
1. The assignment is `lab,2027-01-05 17:00,UTC,pre-lab report;report`.
2. Ann sends `lab/report.txt` on the 3rd and `lab/pre-lab report.txt` on the 4th, with `pieces` blank. Sort.

**Right answer:** both are in her marking folder and she's `complete`, as happens if the assignment is called `week1`. Setting the second file aside would do too, since NOTES.md says that a name that fits two pieces isn't guessed at. By rule 5 she isn't to be called missing. README.md warns that names can mislead, but these are the teacher's own names for the pieces.

**What it did:** it exits with 0 and gives no warning. The pre-lab report is filed as `report`, her real report goes to history/, and she's `missing` the pre-lab report. Likewise for an assignment `final` with `draft;final draft`, where `final/final draft.txt` supersedes the draft.

### Bug 4: a marked copy is forgotten if its new name has a second piece in it
**Input**
1. Ann sends `essay.txt`, listed with the pieces `page1;page2`, on the 5th at 17:10. Sort, which copies it once for each piece.
2. Mark the whole essay in the first copy, and rename it from `page1_2027-01-05_171000_HASH.txt` to `page1 and page2_2027-01-05_171000_HASH.txt`.
3. She sends `essay new.txt`, with the same pieces, on the 6th at 09:00. Sort.

**Right answer:** `minutes_late` stays 10. The name still holds the piece, time and hash, so by README.md the file stands for page1's copy, which isn't made again. Rule 10 says that such a renaming never changes a piece's lateness.

**What it did:** it exits with 0, `minutes_late` becomes 960, and the marked page1 is copied again, into history/. So it goes if the only file that's kept is a PDF of that name, or `page1_page2_….pdf`. With a space in place of the underscore before the time, the answer is 10.

### Bug 5: a lost upload isn't noticed if its renamed copy mentions another piece
**Input**
1. Ann sends `essay page1.txt` and `essay page2.txt` on the 4th, and `essay page1 new.txt` on the 6th at 09:00. Sort.
2. In her marking folder, rename `page1_TIME_HASH.txt` to `page1 better than page2_TIME_HASH.txt`. Sort. The file stands for page1's copy, and she's `complete`.
3. Take `essay page1.txt` out of uploads/ and uploads.csv, and sort.

**Right answer:** a refusal, as there is with `done page1_…`. README.md promises one if a marking folder holds a file that stands for a lost upload's copy. Unlike in bug 1, the file is in marking/.

**What it did:** it exits with 0, and her row goes from `complete` to `late`, by 960 minutes. With the pieces `page1;page10`, the name `page1 see page10 TIME_HASH.txt` does the same.

### Gaps for the owner to decide
As above, each was seen, and none gives a warning unless it says so.

**Not spelled out in the documents**

17. **An upload for an assignment that isn't listed yet can replace another's.** With only a one-piece `essay` listed, `essay2/ann.txt` sends Ann's real essay to history/.
18. **A file's ending can name a piece.** With the pieces `1;2;3`, `essay/recording.mp3` supersedes her piece 3.
19. **A choice or a correction passes to a new upload with the same file name.** If a download overwrites a file that `-` ignores with Ann's real, on-time page, that's ignored too. If it overwrites a chosen late page with a too-late one, that's filed as chosen. A refusal comes first only if the old copy is in marking/, and taking it out, as the message offers, lets the new one in.
20. **Renaming a marked folder to `ann done` takes the marking back.** The next sort fills a new folder, and the sheet describes her newest version, as unmarked.
21. **A placeholder such as `-` in marks.csv is a mark.** If it's there before the first sort, the marking folder is never made, and the work is `complete` with every page in alternatives/. The sheet shows `'-`, and `''-` once it has been reused as marks.csv.
22. **Some files that no teacher wrote mark the work:** `Desktop.ini` with a capital, `ehthumbs.db`, a Mac's `Icon` file and `.ipynb_checkpoints/`. So does a copy that has been cut to nothing.
23. **A partner after a comma is dropped if the next column has a heading.** Under `members,notes`, an unquoted `ann,bob` gives Bob nothing.

**Named in README.md or NOTES.md**

24. **Dropping one of two pieces can replace the other.** Change `page1;page2` to `page1`, and take page2's copy out as the refusal says. A lone piece takes any file, so her newer `essay page2.txt` is filed as page1, and the real one goes to history/.
25. **A name that says it has two pieces counts for one.** `essay page 1 and 2.txt` is page1 alone. For an `essay` with the pieces `essay;bibliography`, `essay and bibliography.txt` is the bibliography alone. Both leave her `missing`.
26. **A student's own twin hides a loss, even with .filed.** If Ann sent the same bytes at the same time as page1 and as page2, losing page2's row sends its copy to history/, and a later sort files a late page2.
27. **Comments on an alternative stay behind when it's chosen.** The marking folder gets a clean copy, and the work isn't marked.
28. **An upload from a name that two students share leaves both `missing`,** not `check`. It's reported, but isn't on the sheet.
29. **In the hour that's repeated when clocks go back, an older page can win.** With no offsets, one sent at the second 01:10 is superseded by one sent at the first 01:50.
