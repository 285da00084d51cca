# Notes

## Rules that must always hold
1. A late upload never displaces an on-time piece, unless the teacher chose it. Losing the on-time upload from the download doesn't let it, whether the copy is in marking/, alternatives/ or history/, and however many sorts come between.
2. No sort puts a too-late upload into a marking folder, unless the teacher chose it.
3. Work that's already marked is never replaced. In a course with .filed, no sort undoes the teacher's renaming of a copy in marking/.
4. Every student is on the sheet exactly once for each assignment.
5. A group upload counts only for its listed members. A doubtful upload counts for nobody: it never makes work complete, and is never copied.
6. Nobody is called late or missing if they handed in every piece by their own deadline, unless the teacher chose or marked a late piece. Nor are they while a doubtful upload that concerns the work came by that deadline.
7. No upload, and nothing that the teacher wrote, is ever lost, even if a sort is cut short.
8. A preview changes nothing, and shows what a sort would do.
9. While the uploads are as they were, saving a copy in another format never stops a run, and in a marking folder it makes the work marked. Converting or renaming a piece's only marked copy, keeping its piece, time and hash, never changes its lateness, unless the file stands for two attempts.
10. Apart from `-`, an accepted correction gives the same folders and sheet as typing it into uploads.csv.

## Other rules

### Tables
- Ids, names, addresses and headings ignore case, and files' names don't. A name that two students share finds neither, and one that's also another student's id or address finds that other student, with no warning.
- Unknown columns are skipped. So are the spaces around a cell, unless a file's name has them too. A blank mark is no mark.
- A cell under a blank heading names a student if it, or an item of its `;` list, is an id, an address or a name on the roster, even a shared name. It's reported even if that student is a member already, or the row has `-`.

### Times
- Times are written year first. One with no offset is in the assignment's zone. Where a clock change gives it two meanings, it has the one that favors the student.
- A deadline lasts to the end of the day, minute or second that it names. So 17:00:59 is on time for 17:00, and a `closes` of `2027-01-05 17:00` is earlier than a `due` of `2027-01-05`.
- Of a student's extensions and the class's deadline, the latest holds. Each member of a group is judged by their own, so its upload may be late or too late for only some of them.
- Of two uploads with the same time, the one lower in uploads.csv is the newer.

### Uploads
- A file's name is matched by whole words and numbers, so `Page_02` is page2 and `page10` isn't page1. An assignment with one piece takes any file. A name that fits two pieces isn't guessed at. The 1 of `hw1` isn't piece 1, and `lab/2.pdf` is only for lab2 if there's no lab.
- An upload that's empty, or is named like a file manager's own, is set aside and reported. A file that uploads.csv doesn't list is reported too. An empty file isn't doubtful even if it's reported for its assignment.
- A group upload counts for its known members even if its sender, or another member, isn't on the roster. A partner needn't agree to be listed, so their newer on-time page supersedes a student's own. The preview names the sender.
- Only the newest late attempt is an alternative.
- A choice is for one student and one file, and holds against later uploads. A too-late upload that's chosen ranks as a chosen late one, so it waits in alternatives/ if the work is marked without it.

### Doubts and corrections
- `doubts` gives none of a preview's warnings. It prints files and senders exactly as uploads.csv has them, even one that a spreadsheet would run as a formula, such as `=scan.pdf`. Only on a terminal does it replace control characters, as a preview does.
- A correction may settle only part of a doubt, and the upload is then doubtful. Pieces for an upload whose assignment is unknown are accepted unchecked, and so is an assignment that lacks the pieces that uploads.csv gives.
- A correction is checked even if its file is empty or ignored. Its pieces replace a `-` in uploads.csv, and so does its own `-`. A warning about a corrected upload names its row of uploads.csv.
- A file that a correction ignores may be absent, have an unreadable time, or clash with another upload over a copy's name. But it's then lost, as it is if its time or bytes change.

### Marked work
- For marked work, the sheet describes the pieces in the marked folder. Of several versions there, one that the teacher edited counts, then a chosen one, then one that came on time, then one that isn't too late. A piece that isn't there in any form is judged as usual, and its copy goes to alternatives/.
- A file that stands for a copy ranks as an edited one. If two of a student's attempts have its piece, time and hash, it stands for both. An unchanged copy of such an attempt on another shelf goes to spares/.
- Such a file may have other words around or between the piece, time and hash. If the piece is apart from the time, it has to be there in whole words. If some piece is joined to the time as in a copy's name, the file's ending mentions none.
- The piece, time and hash keep their case. So once `page1` becomes `Page1`, a marked `page1_…` keeps its work marked, but that piece is judged as if it weren't.
- If only an upload's ending changes in the download, its old copy is taken for the teacher's, and makes the work marked.
- What a file manager leaves, such as .DS_Store, doesn't count as marking.

### Lost uploads
- A row keeps its upload's time if it gives the same moment, or is written as before under a corrected assignment or zone. But if it's rewritten with another hour and offset, its copy's name no longer fits, and passes for a lost upload's.
- A lost upload's copy in marking/ is refused even if a twin's would have the same name there. A blank isn't a sender that two uploads share.
- A file that a correction ignores doesn't hide the loss of its sender's twin, unless the last sort didn't record it, when it passes for that file renamed. A sort records the files that count, are too late, are doubtful or are ignored by a correction.
- A lost upload is remembered while its copy is on any shelf under its own name, edited or not, unless a twin that's an attempt at that piece shares the copy. So a loss that stopped nothing is refused later, if an extension makes it on time or the other on-time attempt goes.
- A lost upload's copy in history/ stops the run even if the upload had already stopped counting there, as when the student was taken off its group or its piece was corrected. It still has to have come on time, with no other on-time attempt.

### Folders and files
- Dragging a copy between shelves isn't a choice, and the next sort moves it back. A copy that's deleted is made again.
- A second copy in a marking folder is refused, and doesn't go to spares/, if another copy of the same bytes has vanished. That's how it looks when a copy is renamed to a piece or work for which its upload is superseded, or used to count. A copy that an unfinished sort was taking out isn't refused as the teacher's doing.
- The folders of a student or an assignment that's no longer listed are left alone. A former piece's copies stay where they are, on any shelf.
- Every version of the sheet is kept in history/_sheets/, and one that has no copy there counts as edited. The sheet guards a cell that would run as a formula with a `'`.
- A new sheet and its copy get the permissions of the one that's replaced. .filed gets those of uploads.csv whenever it changes.
