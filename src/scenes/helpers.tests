// What the scenes share. A scene runs the real main on a simulated machine, where the course's
// folder is c.
import csv
import server/scenarios { main_host, read_file, remove_file, run_command, write_file }
import ../main { with_machine }

// A course's tables, before anything is sent.
pub data Setup {
  roster: Text = "id\nann\nbob\n",
  assignments: List<Text>,
  upload_columns: Text = "file,sender,received,assignment,pieces,members",
}

pub fn with_course(setup: Setup, scene: fn()) {
  with_machine(() => {
    write_file("c/roster.csv", setup.roster)
    set_assignments(setup.assignments)
    write_file("c/uploads.csv", "{setup.upload_columns}\n")
    scene()
  })
}

// The table only gets its optional column if a row has a cell for it.
pub fn set_assignments(rows: [Text]) {
  closes = if rows.any(row => row.count(",") == 4) { ",closes" } else { "" }
  write_file("c/assignments.csv", "id,due,zone,pieces{closes}\n{rows.join("\n")}\n")
}

pub const roster = "id,name,email\nann,Ann Lee,ann@x\nbob,Bob Roy,bob@x\n"
pub const essay = "essay,2027-01-05 17:00,Europe/London,p1;p2"

// Runs a scene in which Ann has sent both pages of the essay on time, and Bob nothing.
pub fn with_pages(scene: fn()) {
  with_course(Setup { roster, assignments: [essay] }, () => {
    send("first.txt", "ann@x,2027-01-04 09:00,essay,p1;p2")
    scene()
  })
}

const drafts = Setup {
  assignments: ["essay,2027-01-05 17:00,UTC,draft"],
  upload_columns: "file,sender,received,members",
}

// Runs a scene in which the essay has one piece, which Ann and Bob have both sent on time.
pub fn with_drafts(scene: fn()) {
  with_course(drafts, () => {
    send("essay/ann.docx", "ann,2027-01-04 09:00", contents: "Ann's essay\n")
    send("essay/bob.docx", "bob,2027-01-04 10:00", contents: "Bob's essay\n")
    scene()
  })
}

// The path of the copy of Ann's draft, without its ending.
pub const anns_draft = "c/marking/essay/ann/draft_2027-01-04_090000_af658c44"

// Runs a scene on a sorted course in which Ann and Bob sent the same bytes at the same time, and
// Bob sent his for Cat too.
pub fn with_twins(scene: fn()) {
  with_course(Setup { ..drafts, roster: "id\nann\nbob\ncat\n" }, () => {
    send("essay/ann.docx", "ann,2027-01-04 09:00,", contents: "Our essay\n")
    send("essay/bob.docx", "bob,2027-01-04 09:00,bob;cat", contents: "Our essay\n")
    expect sort_course() == """
      essay: 3 complete, 0 late, 0 missing; 0 with an alternative
      Copied 3 files and moved 0.
      Wrote gradebook.csv.

      """
    scene()
  })
}

pub const anns_twin = "c/marking/essay/ann/draft_2027-01-04_090000_07b51e58.docx"

pub fn edit_file(path: Str, from: Str, to: Str) {
  write_file(path, (read_file(path) else "").replace(from, to))
}

pub fn move_file(from: Str, to: Str) {
  contents = read_file(from) else panic("it isn't there to move")
  remove_file(from)
  write_file(to, contents)
}

// Adds an upload, whose contents are its name unless they're given.
pub fn send(file: Str, rest_of_row: Str, contents: Str? = none) {
  write_file("c/uploads/{file}", contents else file)
  list_upload("{file},{rest_of_row}")
}

pub fn list_upload(row: Str) {
  write_file("c/uploads.csv", "{read_file("c/uploads.csv") else ""}{row}\n")
}

// Takes an upload out of uploads.csv, and leaves its file.
pub fn unlist(file: Str) {
  rows = (read_file("c/uploads.csv") else "").lines().map(row => "{row}\n")
  write_file("c/uploads.csv", rows.filter(row => not row.starts_with("{file},")).join(""))
}

// Takes an upload out of the download altogether.
pub fn drop_upload(file: Str) {
  unlist(file)
  remove_file("c/uploads/{file}")
}

pub fn correct(rows: Str) {
  write_file("c/corrections.csv", "file,assignment,pieces,members\n{rows}")
}

pub fn give_mark(student: Str) {
  write_file("c/marks.csv", "student,assignment,mark\n{student},essay,B\n")
}

pub fn preview_course() -> Text {
  result = run_command("preview c")
  expect result.stderr == "" and result.exit_code == 0
  result.stdout
}

pub fn sort_course() -> Text {
  result = run_command("sort c")
  expect result.stderr == "" and result.exit_code == 0
  result.stdout
}

pub fn all_files() -> Map<Text, List<u8>> { main_host().edit_disk(disk => disk.files) }

// The paths of the files below this one, in order.
pub fn files_in(folder: Str) -> List<Text> {
  main_host()
    .edit_disk(disk => disk.files.keys())
    .filter(path => path.starts_with("c/{folder}/"))
    .sorted()
}

// What the files in a folder contain.
pub fn contents_of(folder: Str) -> Text {
  files_in(folder).map(path => read_file(path) else "?").join(" ")
}

pub fn sheet_rows() -> List<Text> {
  csv.rows(read_file("c/gradebook.csv") else "", ',')[1..].map(cells => cells.join(","))
}

// Expects a preview and a sort to be refused in the same words, and to change nothing. Returns
// those words.
pub fn refusal() -> Text {
  before = all_files()
  result = run_command("preview c")
  expect result.exit_code == 2 and result.stdout == ""
  expect run_command("sort c") == result
  expect all_files() == before
  result.stderr
}

// Why a copy stops a run.
pub table Objection | advice: Str {
  lost              | "is from an upload that's no longer listed, or has changed. Restore it, or take this copy out of the course"
  former_piece      | "is a copy of a piece that's been renamed or dropped. Restore the piece in assignments.csv, or take this copy out"
  misplaced         | "is a copy that no sort filed for this work and piece. Undo your change, or correct the upload in corrections.csv"
  displaced         | "came on time but no longer counts here, and a late upload would take its place. Restore its upload, choose the late one, or take this copy out"
}

pub fn complaint(objection: Objection, path: Str) -> Text {
  "homework: {path.trim_prefix("c/")} {objection.advice}\n"
}

// Expects just these files to stop a run.
pub fn expect_refusal(objection: Objection, paths: [Text]) {
  expect refusal() == paths.map(path => complaint(objection, path)).join("")
}

// The values that several subjects' tests draw.
pub type Who = ann | bob
pub type Page = p1 | p2
pub type Day = Int where 3 <= it <= 8  // The essay is due on the 5th.

// What the teacher may save a copy as, whose own ending is .txt.
pub table Format | ending: Str {
  pdf            | ".pdf"
  bare           | ""
  capitals       | ".TXT"
  archive        | ".tar.gz"
  added          | ".txt.pdf"
}

pub type Loss = unlisted | set_aside | other_bytes | other_time

pub fn lose_upload(file: Str, who: Who, page: Page, loss: Loss) {
  match loss {
    :unlisted => unlist(file)
    :set_aside => write_file("c/uploads/{file}", "")
    :other_bytes => write_file("c/uploads/{file}", "other words")
    :other_time => {
      unlist(file)
      send(file, "{who.name},2027-01-09 09:00,essay,{page.name}")
    }
  }
}

// What a row of either table says of an upload. Both assignments have both pages.
pub data Cells { task: Task?, pages: [Bool; 2], members: [Bool; 2] }
pub type Task = essay | lab

pub fn Cells.texts(self) -> List<Text> {
  [
    @task?.name else "",
    Page.all.filter(page => @pages[Int(page)]).map(page => page.name).join(";"),
    Who.all.filter(who => @members[Int(who)]).map(who => who.name).join(";"),
  ]
}

pub data Corrected { sender: Who?, day: Day, listed: Cells, correction: Cells }
pub type Corrections = List<Corrected> where it.size <= 5
