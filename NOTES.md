# Notes

## Open questions
SPEC.md is a short brief. These are the choices that its owner is likeliest to want another way.

- **Should a late piece fill a gap?** It does, when nothing came on time for that piece, since it displaces nothing. The work is then `late`. Of several late tries, the newest counts.
- **What is work with only some of its pieces?** It's `missing`, and the sheet names the pieces. So is work that isn't due yet, since the program never looks at today's date.
- **Does a group upload count for a sender who isn't on its list?** No, since it counts "only for its listed members".
- **Must a partner agree to be listed?** No. A partner's newer on-time page supersedes a student's own. The preview names the sender, and the teacher can choose the other page.
- **Does one member's extension cover the group?** No. Each member is judged by their own deadline.
- **How does the program know that work is marked?** It has a mark in marks.csv, or its marking folder holds a file that the teacher changed or added.
- **Does "moves into history" take files out of the download?** No. The download is only read. Copies move between the folders that the program fills.

## Rules that must always hold
1. A late upload never displaces an on-time piece, unless I chose it.
2. Work that I've already marked is never replaced.
3. Every student is on the sheet exactly once for each assignment.
4. A group upload counts only for its listed members.
5. Nobody who handed in every piece by their own deadline is called late or missing, unless I chose or marked a late piece.
6. No upload, and nothing that I wrote, is ever lost, even if a sort is cut short.
7. A preview changes nothing, and shows what a sort would do.
