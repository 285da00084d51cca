import sha256
import ./copy_names { Written, is_tag }
import ./samples { essay }

fn class() -> Roster { Roster.read("id,email\nann,ann@x\nbob,\ncat,\n") }

// Reads one row about the only downloaded file.
fn heap_of(file: Str, rest_of_row: Str, contents: Str = "words", corrections: Str = "") -> Heap {
  download = Download { size: contents.size, digest: sha256.sha256(contents) }
  text = "file,sender,received,assignment,pieces,members\n{file},{rest_of_row}\n"
  read(text, corrections, Map.of_pairs([(Text(file), download)]), class(), [essay()])
}

fn outcome(file: Str, rest_of_row: Str, contents: Str = "words", corrections: Str = "") -> Text {
  heap = heap_of(file, rest_of_row, contents, corrections) catch refusal {
    return "refused: {refusal.problems.join("; ")}"
  }

  counts = heap.uploads.map(sent => "{sent.pieces.join("+")} for {sent.members.join("+")}")
  (counts + heap.warnings).join("; ").replace("uploads.csv, row 2: ", "")
}

const noon = "2027-01-05 12:00"

test "a sender and a time are enough" {
  expect outcome("essay p2.pdf", "ANN@x,{noon}") == "p2 for ann"
  tag = heap_of("essay p2.pdf", "ann,{noon}").uploads[0].tag
  expect tag == "2027-01-05_120000_dba36bff.pdf"
  expect is_tag(tag) and not is_tag(tag.replace(".pdf", " marked.pdf")) and not is_tag("notes.txt")
}

test "the columns win over the file's name" {
  expect outcome("p1.pdf", "ann,{noon},Essay,P2") == "p2 for ann"
  expect outcome(each("p (2).pdf", "p 1-2.pdf"), "ann,{noon},essay,p2") == "p2 for ann"
  expect outcome("all.pdf", "ann,{noon},essay,p1;p2") == "p1+p2 for ann"
}

test "a list of members is the whole list" {
  expect outcome("essay p1", "ann,{noon},,,bob;cat") == "p1 for bob+cat"
  expect outcome("essay p1", "a parent,{noon},,,bob") == "p1 for bob"
  expect outcome("essay p1", "ann,{noon},,,bob;dan")
    == `p1 for bob; "dan" isn't on the roster, so it counts only for the others`
  expect outcome("essay p1", "ann,{noon},,,dan")
    == `"essay p1" is set aside: "dan" isn't on the roster`
}

// What a cell under a blank heading may hold, and whether that names a student.
table Aside | text: Str       | names_student: Bool {
  empty     | ""              | false
  note      | "ask bob"       | false
  stranger  | "dan"           | false
  id        | " BOB "         | true
  address   | "bob@x"         | true
  full_name | "Bob Roy"       | true
  shared    | "Cat Lee"       | true
  listed    | "dan; bob; cat" | true
}

test "each cell under a blank heading is reported exactly if it names a student" (
  asides: [Aside; 3],
) {
  roster = Roster.read("id,name,email\nann,,\nbob,Bob Roy,bob@x\ncat,Cat Lee,\ncat2,Cat Lee,\n")
  pieces = each("p1", "-")
  [first, second, third] = asides.map(aside => aside.text) else panic("there are three")
  text = ",file,sender,received,pieces,notes, ,\n{first},essay,ann,{noon},{pieces},bob,{second},{third}\n"
  download = Download { size: 1, digest: sha256.sha256("?") }
  heap = read(text, "", Map.of_pairs([(Text("essay"), download)]), roster, [essay()])
  reported = asides.filter(aside => aside.names_student)
  expect heap.warnings.size == reported.size
  for at, aside in reported {
    expect heap.warnings[at].starts_with("uploads.csv, row 2: \"{aside.text.trim()}\"")
  }

  expect heap.uploads.flat_map(sent => sent.members).join(";")
    == if pieces == "-" { "" } else { "ann" }
}

test "an upload that can't be placed is set aside" {
  expect outcome("essay p1", "dan,{noon}").ends_with(`set aside: "dan" isn't on the roster`)
  expect outcome("p1", "ann,{noon}").contains("doesn't say which assignment")
  expect outcome("essay", "ann,{noon}").contains("doesn't say which piece")
  expect outcome("p1", "ann,{noon},poem").contains("no assignment called")
  expect outcome("p1", "ann,{noon},essay,p1;p3").contains("no piece called")
  expect outcome("essay p1", "ann,{noon}", contents: "").ends_with("set aside: it's empty")
  expect outcome("cat.jpg", "ann,{noon},,-") == ""
}

// Shows what a doubt needs, and whose work on which assignment it concerns.
fn doubted(file: Str, rest_of_row: Str, contents: Str = "words") -> Text {
  heap_of(file, rest_of_row, contents).doubts
    .map(doubt => "{doubt.needs.name}: {doubt.assignment else "?"} for {doubt.members.join("+")}")
    .join("; ")
}

test "a doubt needs the first cell that's unsettled, and concerns those it would count for" {
  expect doubted("scan", "dan,{noon}") == "assignment: ? for "
  expect doubted("essay p1", "ANN@x,{noon},poem") == "assignment: ? for ann"
  expect doubted("essay", "dan,{noon}") == "pieces: essay for "
  expect doubted("essay", "ann,{noon},,p1;p3,bob;dan;cat") == "pieces: essay for bob+cat"
  expect doubted("essay p1", "ann,{noon},,,dan") == "members: essay for "
}

test "files that count, and empty, ignored and a file manager's ones, aren't doubtful" {
  expect doubted("essay p1", "ann,{noon},,,bob;dan") == ""
  expect doubted(each("scan", "essay", "essay p1"), "dan,{noon}", contents: "") == ""
  expect doubted("scan", "ann,noon", contents: "") == ""
  expect doubted("scan", "ann,noon,,-") == ""
  expect doubted("._scan", "ann,noon") == ""
}

test "a doubtful upload is refused if its time is unreadable" {
  file = each("scan", "essay", "essay p1")
  expect outcome(file, "dan,noon").starts_with(`refused: uploads.csv, row 2: "noon" isn't a time`)
  expect outcome(file, "dan,") == "refused: uploads.csv, row 2: received is blank"
}

test "a damaged list is refused, with all of its mistakes" {
  expect outcome("essay p1", "ann,noon\nessay p1,ann,{noon}\n../x,ann,{noon}")
    == [
      `refused: uploads.csv, row 2: "noon" isn't a time, such as 2027-01-05 14:03`,
      `uploads.csv, row 3: "essay p1" is on an earlier row too`,
      `uploads.csv, row 4: "../x" isn't a file in uploads/`,
    ].join("; ")
}

fn corrected(file: Str, cells: Str, rows: Str) -> Text {
  outcome(file, "ann,{noon},{cells}", corrections: "file,assignment,pieces,members\n{rows}")
}

test "a correction's filled cells replace the row's, and its blank ones don't" {
  expect corrected("scan", "poem,p9,dan", "scan,Essay,P2,bob;ann@x") == "p2 for bob+ann"
  expect corrected("scan", "essay,p1,cat", " scan , , ,") == "p1 for cat"
  expect corrected("essay p1", ",-", "essay p1,,p2") == "p2 for ann"
  expect corrected("essay p1", ",-", "essay p1,,,bob") == ""
  expect corrected("essay p1", "", "essay p1,,-") == ""
}

test "a correction can't change a sender or a time" {
  corrections = "file,sender,received,\nessay p1,bob,2027-01-01 09:00,cat"
  expect heap_of("essay p1", "ann,{noon}", corrections: corrections)
    == heap_of("essay p1", "ann,{noon}")
}

test "a mistake in a correction is refused, even if its file is ignored" {
  (row, mistake) = each(
    ("Essay,,p1", `"Essay" isn't listed in uploads.csv`),
    (",,p1", "file is blank"),
    ("essay,poem", `there's no assignment called "poem"`),
    ("essay,poem,-", `there's no assignment called "poem"`),
    ("essay,,,bob;dan", `"dan" isn't on the roster`),
    ("essay,,-,dan", `"dan" isn't on the roster`),
    ("essay,,p1;p3", `essay has no piece called "p3"`),
    ("essay,,p1;-", `essay has no piece called "-"`),
  )
  expect corrected("essay", each("", ",-"), row) == "refused: corrections.csv, row 2: {mistake}"
}

test "each mistaken correction is named" {
  expect corrected("essay", "", "essay\nessay \npoem")
    == [
      `refused: corrections.csv, row 3: "essay" is on an earlier row too`,
      `corrections.csv, row 4: "poem" isn't listed in uploads.csv`,
    ].join("; ")
}

test "what a correction leaves unsettled is still the student's mistake" {
  expect corrected("scan", "", "scan,,p1")
    == `"scan" is set aside: its name doesn't say which assignment it's for`
  expect corrected("scan", ",p3", "scan,essay")
    == `"scan" is set aside: essay has no piece called "p3"`
  expect corrected("scan", ",,dan", "scan,essay,p1")
    == `"scan" is set aside: "dan" isn't on the roster`
}

test "no name or cell that a student sends can cause a panic" (file: Text, cell: Text) {
  _ = is_tag("2027-01-05_140309_{file}")
  _ = outcome("essay {file}", "{cell},{noon}")
  _ = outcome("essay p1.{file}", "ann,{noon}{cell}")
  _ = outcome("essay p1", "ann,{noon},,,{cell}")
}

// Otherwise its copy would pass for the teacher's, and its loss wouldn't be noticed.
test "whatever an upload is given is a tag" (at: Written, name: Text, contents: Text) {
  file = "work{each("", ".PDF", ".tar.gz", ".tar", ".{name}", ".tar.{name}")}"
  received = "{at.date()} {at.time(":")}{each("", ".5Z", "-12:00")}"
  heap = heap_of(file, "ann,{received},essay,p1", contents) catch _ { return }
  for sent in heap.uploads { expect is_tag(sent.tag) }
}

test "the first and last times, and those that roll over, give tags" {
  received =
    each("0000-01-01 00:00+14:00", "9999-12-31 24:00", "2016-12-31 23:59:60", "2028-02-28 24:00")
  expect is_tag(heap_of("essay p1", "ann,{received}").uploads[0].tag)
}
