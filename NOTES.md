# Notes

## Rules that must always hold
1. A late upload never displaces an on-time piece, unless I chose it.
2. Work that I've already marked is never replaced.
3. Every student is on the sheet exactly once for each assignment.
4. A group upload counts only for its listed members.
5. Nobody who handed in every piece by their own deadline is called late or missing, unless I chose or marked a late piece.
6. No upload, and nothing that I wrote, is ever lost, even if a sort is cut short.
7. A preview changes nothing, and shows what a sort would do.
8. While the uploads are as they were, saving a copy in another format never stops a run. In a marking folder, it makes the work marked.
9. Losing an on-time upload from the download never lets a late one take its place, whether its copy is in marking/, alternatives/ or history/, however many sorts come between.
10. Renaming or converting a piece's only marked copy, keeping its piece, time and hash, never changes its lateness. The one exception is a file that stands for two attempts, as below.
11. Nobody's work is called late or missing while a doubtful upload that concerns it came by their deadline.
12. A doubtful upload gives no credit: it never makes work complete, and is never copied.
13. Apart from `-`, an accepted correction gives the same folders and sheet as typing it into uploads.csv.
14. No sort puts a too-late upload into a marking folder, unless I chose it.
15. In a course with .filed, no sort undoes my renaming of a copy in marking/.

## Other rules
- Work with only some of its pieces is `missing`, unless a doubt makes it `check`, and the sheet names them. So is work that isn't due yet, since the program never looks at today's date. A late piece that fills a gap makes the work `late`.
- A partner needn't agree to be listed, so their newer on-time page supersedes a student's own. The preview names the sender. Each member is judged by their own deadline.
- A deadline lasts to the end of the day, minute or second that it names, so 17:00:59 is on time for 17:00. `minutes_late` is rounded up.
- Times are written year first. One with no offset is in the assignment's zone. Where a clock change gives it two meanings, it has the one that favors the student.
- Of a student's extensions and the class's deadline, the latest holds.
- An upload is too late if it comes after both `closes` and the student's own deadline. So an extension past `closes` holds, and leaves no time for late work after it. A group's upload may be too late for only some of its members.
- `closes` and `due` are compared by their last instants, so `2027-01-05 17:00` is earlier than `2027-01-05`. `doubts` refuses a mistaken `closes` too.
- A too-late upload that's chosen ranks as a chosen late one, so it waits in alternatives/ if the work is marked without it.
- A too-late upload that's in a marked folder still counts, as when `closes` is added after the marking. Its copy stays, the preview remarks `too late`, and the sheet has the piece as late. The student's other attempts give the alternatives.
- If `closes` has a fraction of a second, and the same file comes on both sides of it within that second, the two share one copy, which goes where the earlier one belongs.
- Of two uploads with the same time, the one lower in uploads.csv is the newer.
- Only the newest late attempt is an alternative, and not if it has the same bytes as the one that counts.
- A choice is for one student and one file, and holds against later uploads. Two choices for one piece, or two marks for one work, are refused. A blank mark is no mark.
- For marked work, the sheet describes the pieces in the marked folder. Of several versions there, one that the teacher edited counts, then a chosen one, then one that came on time, then one that isn't too late. Files that stand for copies rank as edited ones. A piece that isn't there in either way is judged as usual, and its copy goes to alternatives/.
- A file that stands for a copy may have other words around or between the piece, time and hash, but each keeps its case. If the piece is apart from the time, it has to be there in whole words. If some piece is joined to the time as in a copy's name, the file's ending mentions none. An unchanged copy of that attempt on another shelf goes to spares/.
- Once `page1` becomes `Page1`, a marked `page1_…` keeps its work marked, but that piece is judged as if it weren't.
- If two of a student's attempts have a renamed copy's piece, time and hash, it stands for both, and they rank as two edited copies.
- An upload is set aside, and reported, if it's empty, if it's named like a file manager's own, if its assignment or piece can't be told, or if it counts for nobody on the roster. A file that uploads.csv doesn't list is reported too. Only the doubtful ones show on the sheet, and an empty file isn't doubtful even if it's reported for its assignment.
- `doubts` prints files and senders exactly as uploads.csv has them, even one that a spreadsheet would run as a formula, such as `=scan.pdf`. The sheet guards those with a `'`.
- `doubts` gives none of a preview's warnings. On a terminal it replaces control characters, as a preview does, but not when it's saved or piped.
- A correction may settle only part of a doubt, and the upload is then doubtful. Pieces for an upload whose assignment is unknown are accepted unchecked, and so is an assignment that lacks the pieces that uploads.csv gives.
- A correction is checked even if its file is empty or ignored. Its pieces replace a `-` in uploads.csv, and so does its own `-`. A warning about a corrected upload names its row of uploads.csv.
- A file that a correction ignores may be absent, have an unreadable time, or clash with another upload over a copy's name. But it's then lost, as it is if its time or bytes change. It doesn't hide the loss of its sender's twin, unless the last sort didn't record it, when it passes for that file renamed. A sort records the files that count, are too late, are doubtful or are ignored by a correction.
- A group upload counts for its known members even if its sender, or another member, isn't on the roster.
- A run is refused if a listed file is absent, is a link, is listed twice or has an unreadable time. Skipping such a row could let a late piece displace an on-time one.
- A row keeps its upload's time if it gives the same moment, or is written as before under a corrected assignment or zone. But if it's rewritten with another hour and offset, its copy's name no longer fits, and passes for a lost upload's. A lost upload's copy is refused even if it's renamed, as to `done page1_…`, or a twin's would have the same name there, and a blank isn't a sender that two uploads share.
- A lost upload is remembered while its copy is on any shelf under its own name, edited or not, unless a twin that's an attempt at that piece shares the copy. So a loss that stopped nothing is refused later, if an extension makes it on time or the other on-time attempt goes.
- A lost upload's copy in history/ stops the run even if the upload had already stopped counting there, as when the student was taken off its group or its piece was corrected. It still has to have come on time, with no other on-time attempt.
- .filed gets the permissions of uploads.csv whenever it changes. A run is refused if it's damaged.
- A file's name is matched by whole words and numbers, so `Page_02` is page2 and `page10` isn't page1. An assignment with one piece takes any file. A name that fits two pieces isn't guessed at. The 1 of `hw1` isn't piece 1, and `lab/2.pdf` is only for lab2 if there's no lab.
- Ids, names, addresses and headings ignore case, and files' names don't. A name that two students share finds neither, and one that's also another student's id or address finds that other student, with no warning. Unknown columns are skipped. So are the spaces around a cell, unless a file's name has them too.
- A cell under a blank heading names a student if it, or an item of its `;` list, is an id, an address or a name on the roster, even a shared name. It's reported even if that student is a member already, or the row has `-`.
- A copy is named for its piece, its time as uploads.csv gives it, and a hash of its bytes. An upload with several pieces is copied once for each. A run is refused if two uploads with different bytes have the same time, ending and short hash, since one could pass for the other. So it is if two for one assignment have the same bytes, ending and written time, but other offsets.
- If only an upload's ending changes in the download, its old copy is taken for the teacher's, and makes the work marked.
- Dragging a copy between shelves isn't a choice, and the next sort moves it back. A copy that's deleted is made again, and a second one, as a power cut can leave, goes to spares/.
- A second copy in a marking folder is refused, and doesn't go to spares/, if another copy of the same bytes has vanished. That's how it looks when a copy is renamed to a piece or work for which its upload is superseded, or used to count. A copy that an unfinished sort was taking out isn't refused as the teacher's doing.
- A file that the teacher changed or added never moves, on any shelf. What a file manager leaves, such as .DS_Store, doesn't count as marking.
- The folders of a student or an assignment that's no longer listed are left alone. If only an id's case changes, and the disk tells the two apart, the run is refused until its marking folder is renamed. A former piece's copies stay where they are, on any shelf.
- Every version of the sheet is kept in history/_sheets/. A sheet that has no copy there counts as edited. A new sheet and its copy get the permissions of the one that's replaced.
